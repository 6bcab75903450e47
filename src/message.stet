// What the server asks and what the caller answers. PROTOCOL.md has the layouts.
import cursor { Cursor }
import ./alphabet { from_digits, to_digits }

pub const version: u8 = 1

// Why the server turned down a file, or ended the call.
pub table Refusal | code: u8 | message: Str {
  busy            | 1        | "the server is busy"
  unreliable      | 2        | "the line loses too many packets"
  confused        | 3        | "the other end broke the protocol"
}

pub type Request =
  | hello
  | next
  | hang_up(Refusal)  // This is the only one that isn't answered.

pub type Reply = hello(version: u8) | done

// The packet was intact, so its sender doesn't speak this protocol.
pub data Malformed {}

pub fn Request.encode(self) -> List<u8> {
  to_digits(match self {
    :hello => concat([[1]])
    :next => concat([[2]])
    :hang_up(refusal) => concat([[3, refusal.code]])
  })
}

fn read_request(edit input: Cursor) -> Request {
  match input.u8() {
    1 => :hello
    2 => :next
    3 => :hang_up(read_refusal(edit input))
    else => fail Malformed {}
  }
}

pub fn Reply.encode(self) -> List<u8> {
  to_digits(match self {
    :hello(spoken) => concat([[1, spoken]])
    :done => concat([[2]])
  })
}

fn read_reply(edit input: Cursor) -> Reply {
  match input.u8() {
    1 => :hello(input.u8())
    2 => :done
    else => fail Malformed {}
  }
}

pub fn decode_request(body: [u8]) -> Request? { decode(body, read_request) }

pub fn decode_reply(body: [u8]) -> Reply? { decode(body, read_reply) }

fn decode<T: Owned>(
  body: [u8],
  read_message: fn(edit Cursor) -> T fails cursor.Error | Malformed,
) -> T? {
  bytes = try from_digits(body)
  var input = cursor.new(bytes)
  message = read_message(edit input) catch _ { return none }
  if input.is_at_end() { message } else { none }
}

fn read_refusal(edit input: Cursor) -> Refusal {
  code = input.u8()
  Refusal.all.first_where(refusal => refusal.code == code) else fail Malformed {}
}
