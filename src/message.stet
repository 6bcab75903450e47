// What the server asks and what the caller answers. PROTOCOL.md has the layouts.
import cursor { Cursor }
import ./alphabet { all_bytes, bytes_where, from_digits, to_digits }
import ./inbox { FileSize, Prefix, Summary }
import ./lane { Lane, Unsafe, can_be_unsafe }
import ./packet { BodySize, Kind, Length, Packet, Tag }
import ./plan { Plan, Report, Room }
import ./quoting { Quoting }

pub const version: u8 = 4
pub const max_patterns = 16

// The counts of a file's 256 byte values are sent in pages.
pub const page_size = 16
pub const page_count = 16

pub type Page = Int where 0 <= it < page_count

// The counts are that page of the true ones for these bytes.
pub spec fn is_page_of(counts: [u32; page_size], page: Page, bytes: [u8]) -> Bool {
  every value: u8 {
    if value / page_size == page {
      counts[value % page_size] == bytes.count(byte => byte == value)
    }
  }
}

// Why the server turned down a file, or ended the call.
pub table Refusal | code: u8 | message: Literal {
  busy            | 1        | "the server is busy"
  unreliable      | 2        | "the line loses too many packets"
  confused        | 3        | "the other end broke the protocol"
  bad_name        | 4        | "that name isn't allowed"
  missing         | 5        | "there's no such file"
  too_large       | 6        | "the file is over 64 MiB"
  disk_failed     | 7        | "the server's disk failed"
  corrupt         | 8        | "the file doesn't match its check"
  exists          | 9        | "the server already has a file of that name"
  no_room         | 10       | "the server has no room for it"
  is_link         | 11       | "it's a symbolic link, which get doesn't replace"
}

pub Refusal is Shown {
  fn text(self) -> LogLine { "{@message}" }
}

pub type Name = Text where 1 <= it.size <= 255

// Test patterns: a run of each of these bytes.
pub data Patterns { run_length: BodySize, bytes: List<u8> } where bytes.size <= max_patterns

pub fn Patterns.packets(self, kind: Kind, number: u8) -> List<Packet> {
  @bytes.map(byte => Packet { kind, number, body: List.filled(@run_length, byte) })
}

pub type Request =
  | hello(challenge: Tag)
  | next
  | tally(round: u8)  // Which of the patterns with this number arrived?
  | send_patterns(Patterns)
  | findings(down: Lane, up: Lane)
  | offer(Summary)           // Here comes the file that you asked for.
  | hash(size: FileSize)     // What's the prefix of this size?
  | start(offset: FileSize)  // There was a part. The file goes on from its end, or else from 0.
  | plan(Plan)
  | count(offset: FileSize, Page)  // How often does each value occur from there on?
  | read(offset: FileSize, Room)  // Send the data packet that starts there.
  | recall  // What's your copy of the last data packet that you sent, or that arrived damaged?
  | finished(Report)
  | skipped  // The receiver already has the same bytes under that name.
  | refused(Refusal)
  | hang_up(Refusal)  // This is the only one that isn't answered.

// How much of the file the caller has, and where an earlier copy of this packet was damaged.
pub data Receipt { size: FileSize, damaged_at: u16? }

pub data Hello {
  version: u8,
  avoided: Unsafe,  // The caller knows that these bytes mustn't even be tried.
  challenge: Tag,   // Repeating the server's shows that this isn't left from an earlier call.
  tag: Tag,
}

pub type Reply =
  | hello(Hello)
  | done
  | ok
  | heard(List<u8>)
  | get(Name, existing: Prefix?)  // All of the file that the caller has under that name, if any.
  | put(Summary, Name)
  | counts([u32; page_size])
  | stored(Receipt)
  | prefix(Prefix)
  | recalled(List<u8>)
  | is_link  // The caller won't take the file that's offered.

// The packet was intact, so its sender doesn't speak this protocol.
pub data Malformed {}

pub fn Request.encode(self) -> List<u8> {
  to_digits(match self {
    :hello(challenge) => concat([[1], challenge.be_bytes()])
    :next => concat([[2]])
    :hang_up(refusal) => concat([[3, refusal.code]])
    :tally(round) => concat([[4, round]])
    :send_patterns(patterns) => concat([[5], u16(patterns.run_length).be_bytes(), patterns.bytes])
    :findings(down, up) => concat([[6], lane_bytes(down), lane_bytes(up)])
    :offer(summary) => concat([[7], summary_bytes(summary)])
    :plan(plan) => concat([[8], lane_bytes(plan.lane()), plan.quoting.escapes])
    :finished(report) => concat([[9], report_bytes(report)])
    :refused(refusal) => concat([[10, refusal.code]])
    :count(offset, page) => concat([[11], u32(offset).be_bytes(), [u8(page)]])
    :read(offset, room) => concat([[12], u32(offset).be_bytes(), u16(room).be_bytes()])
    :hash(size) => concat([[13], u32(size).be_bytes()])
    :start(offset) => concat([[14], u32(offset).be_bytes()])
    :skipped => concat([[15]])
    :recall => concat([[16]])
  })
}

fn read_request(edit input: Cursor) -> Request {
  match input.u8() {
    1 => :hello(read_tag(edit input))
    2 => :next
    3 => :hang_up(read_refusal(edit input))
    4 => :tally(input.u8())
    5 => :send_patterns(read_patterns(edit input))
    6 => :findings(read_lane(edit input), read_lane(edit input))
    7 => :offer(read_summary(edit input))
    8 => :plan(read_plan(edit input))
    9 => :finished(read_report(edit input))
    10 => :refused(read_refusal(edit input))
    11 => :count(read_file_size(edit input), Page.of(input.u8()) else fail Malformed {})
    12 => :read(read_file_size(edit input), Room.of(input.be16()) else fail Malformed {})
    13 => :hash(read_file_size(edit input))
    14 => :start(read_file_size(edit input))
    15 => :skipped
    16 => :recall
    else => fail Malformed {}
  }
}

pub fn Reply.encode(self) -> List<u8> {
  to_digits(match self {
    :hello(hello) => concat([
      [1, hello.version],
      unsafe_bytes(hello.avoided),
      hello.challenge.be_bytes(),
      hello.tag.be_bytes(),
    ])
    :done => concat([[2]])
    :ok => concat([[3]])
    :heard(bytes) => concat([[4], bytes])
    :get(name, none) => concat([[5], name.bytes])
    :stored(receipt) => concat([[6], receipt_bytes(receipt)])
    :put(summary, name) => concat([[7], summary_bytes(summary), name.bytes])
    :counts(counts) => concat([[8], counts.flat_map(count => copy count.be_bytes()[..])])
    :prefix(prefix) => concat([[9], prefix_bytes(prefix)])
    :get(name, some(existing)) => concat([[10], prefix_bytes(existing), name.bytes])
    :recalled(body) => concat([[11], body])
    :is_link => concat([[12]])
  })
}

fn read_reply(edit input: Cursor) -> Reply {
  spec rest = (old input).rest
  claim if rest.size == 42
      and rest[0] == 1
      and (every byte: u8 { can_be_unsafe(byte) or not has_bit(rest[2..34], byte) })
      and rest.be32(34) != 0
      and rest.be32(38) != 0 {
    succeeds
      and input.is_at_end()
      and result is :hello(hello)
      and every byte: u8 { hello.avoided.has(byte) == has_bit(rest[2..34], byte) }
  }

  match input.u8() {
    1 => :hello(Hello {
      version: input.u8(),
      avoided: read_unsafe(edit input),
      challenge: read_tag(edit input),
      tag: read_tag(edit input),
    })
    2 => :done
    3 => :ok
    4 => :heard(input.bytes(input.remaining()))
    5 => :get(read_name(edit input), none)
    6 => :stored(read_receipt(edit input))
    7 => :put(read_summary(edit input), read_name(edit input))
    8 => :counts(read_counts(edit input))
    9 => :prefix(read_prefix(edit input))
    10 => {
      existing = read_prefix(edit input)
      :get(read_name(edit input), existing)
    }
    11 => :recalled(input.bytes(input.remaining()))
    12 => :is_link
    else => fail Malformed {}
  }
}

pub fn decode_request(body: [u8]) -> Request? { decode(body, read_request) }

pub fn decode_reply(body: [u8]) -> Reply? { decode(body, read_reply) }

fn decode<T: Owned>(
  body: [u8],
  read_message: fn(edit Cursor) -> T fails cursor.Error | Malformed,
) -> T? {
  bytes = try from_digits(body)
  var input = cursor.new(bytes)
  message = read_message(edit input) catch _ { return none }
  if input.is_at_end() { message } else { none }
}

fn read_tag(edit input: Cursor) -> Tag { Tag.of(input.be32()) else fail Malformed {} }

fn read_refusal(edit input: Cursor) -> Refusal {
  code = input.u8()
  Refusal.all.first_where(refusal => refusal.code == code) else fail Malformed {}
}

fn read_patterns(edit input: Cursor) -> Patterns {
  run_length = BodySize.of(input.be16()) else fail Malformed {}
  if input.remaining() > max_patterns { fail Malformed {} }
  Patterns { run_length, bytes: input.bytes(input.remaining()) }
}

// One bit for each byte value, lowest first.
fn unsafe_bytes(unsafe: Unsafe) -> [u8; 32] {
  claim every byte: u8 { has_bit(result, byte) == unsafe.has(byte) }

  var bits = [u8(0); 32]
  for at, byte in all_bytes {
    invariant every value: u8 { has_bit(bits, value) == (value < at and unsafe.has(value)) }

    if unsafe.has(byte) { bits[byte / 8] |= u8(1) << (byte % 8) }
  }

  bits
}

fn has_bit(bits: [u8], byte: u8) -> Bool {
  bits.get(byte / 8) is some(eight) and ((eight >> (byte % 8)) & 1) == 1
}

fn read_unsafe(edit input: Cursor) -> Unsafe {
  spec rest = (old input).rest
  claim if rest.size >= 32
      and every byte: u8 { can_be_unsafe(byte) or not has_bit(rest[..32], byte) } {
    succeeds
      and input.rest == rest[32..]
      and every byte: u8 { result.has(byte) == has_bit(rest[..32], byte) }
  }

  bits = input.bytes(32)
  Unsafe.of(bytes_where(byte => has_bit(bits, byte))) else fail Malformed {}
}

// The server is told exactly the bytes that the caller avoids.
pub proof fn avoided_bytes_read_back(hello: Hello) {
  claim decode_reply(Reply.hello(hello).encode()) is some(:hello(heard))
    and every byte: u8 { heard.avoided.has(byte) == hello.avoided.has(byte) }

  bytes = [1, hello.version]
    + unsafe_bytes(hello.avoided)
    + hello.challenge.be_bytes()
    + hello.tag.be_bytes()
  prove alphabet.spells(Reply.hello(hello).encode(), bytes)
  prove every byte: u8 { has_bit(bytes[2..34], byte) == hello.avoided.has(byte) }
}

fn lane_bytes(lane: Lane) -> List<u8> {
  concat([unsafe_bytes(lane.unsafe), u16(lane.length).be_bytes()])
}

fn read_lane(edit input: Cursor) -> Lane {
  Lane { unsafe: read_unsafe(edit input), length: Length.of(input.be16()) else fail Malformed {} }
}

fn read_plan(edit input: Cursor) -> Plan {
  lane = read_lane(edit input)
  escapes = input.bytes(input.remaining())
  quoting = Quoting.of(lane.unsafe, escapes) else fail Malformed {}
  if quoting.escapes != escapes { fail Malformed {} }  // They have to be in ascending order.
  Plan { quoting, length: lane.length }
}

fn read_name(edit input: Cursor) -> Name {
  text = input.bytes(input.remaining()).utf8() else fail Malformed {}
  Name.of(text) else fail Malformed {}
}

fn read_file_size(edit input: Cursor) -> FileSize {
  FileSize.of(input.be32()) else fail Malformed {}
}

fn summary_bytes(summary: Summary) -> List<u8> {
  concat([u32(summary.size).be_bytes(), summary.check.be_bytes()])
}

fn read_summary(edit input: Cursor) -> Summary {
  Summary { size: read_file_size(edit input), check: input.be32() }
}

fn prefix_bytes(prefix: Prefix) -> List<u8> { concat([u32(prefix.size).be_bytes(), prefix.digest]) }

fn read_prefix(edit input: Cursor) -> Prefix {
  size = read_file_size(edit input)
  var digest = [u8(0); 32]
  for edit byte in digest { byte = input.u8() }

  Prefix { size, digest }
}

fn receipt_bytes(receipt: Receipt) -> List<u8> {
  var bytes = List<u8>()
  bytes.put_be32(u32(receipt.size))
  if receipt.damaged_at is some(at) { bytes.put_be16(at) }
  bytes
}

fn read_receipt(edit input: Cursor) -> Receipt {
  size = read_file_size(edit input)
  Receipt { size, damaged_at: if input.is_at_end() { none } else { input.be16() } }
}

fn read_counts(edit input: Cursor) -> [u32; page_size] {
  var counts = [u32(0); page_size]
  for edit count in counts { count = input.be32() }

  counts
}

fn report_bytes(report: Report) -> List<u8> {
  var bytes = List<u8>()
  for count in [report.size, report.extra, report.packets, report.resent, report.renegotiations] {
    bytes.put_be64(u64(count))
  }

  bytes
}

fn read_report(edit input: Cursor) -> Report {
  Report {
    size: read_total(edit input),
    extra: read_total(edit input),
    packets: read_total(edit input),
    resent: read_total(edit input),
    renegotiations: read_total(edit input),
  }
}

fn read_total(edit input: Cursor) -> Size { Size.of(input.be64()) else fail Malformed {} }
