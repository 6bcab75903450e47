// The server's end of the line. It sends one packet at a time, and sends it again until the caller
// answers. So the caller needs no timer, and only has to make its answers safe to repeat.
import tasks
import server/listener { Connection }
import ./flow { restart_allowed, xon }
import ./inbox { FileSize }
import ./lane { Unsafe, can_be_unsafe }
import ./message { Hello, Patterns, Receipt, Refusal, Reply, Request }
import ./packet { Arrival, Kind, Packet, Tag }
import ./plan { Room }

const max_request_tries = 30
const max_data_tries = 3
const max_silences = 6  // After this many timeouts in a row, the caller is taken to be gone.
const never_woken = tasks.Notify.new()

pub type Link {
  pub readonly timeout: Duration,
  pub readonly failures: Size = 0,  // tries that were damaged or timed out
  pub readonly damaged: List<u8> = [],  // the last exchange's latest damaged data, if it had any
  pub readonly tag: Tag? = none,  // The caller gives it in the greeting.
  challenge: Tag,  // The caller repeats it, to show that its answer isn't an earlier call's.
  reader: packet.Reader = packet.Reader(),
  number: u8,  // of the last packet sent
  silences: Size = 0,
  heard: List<u8> = [],  // the patterns that arrived during the last exchange
}

// The numbers start anywhere, so that they don't keep step with an earlier call's.
pub fn Link.new(timeout: Duration) -> Link {
  Link { timeout, challenge: packet.new_tag(), number: u8(Random.below(256)) }
}

// Apart from the allowed bytes, it has only digits and framing.
spec fn adds_nothing_to(allowed: [u8], wire: [u8]) -> Bool {
  every byte in wire { allowed.has(byte) or not can_be_unsafe(byte) }
}

// Finds the live caller among whatever a gateway shows of earlier calls, and takes on its tag.
pub fn Link.greet(edit self, edit connection: Connection) -> Hello {
  claim before Connection.send(_, wire) { adds_nothing_to([], wire) }
  claim if succeeds { result.challenge == old @challenge and @tag == result.tag }

  greeting = Request.hello(@challenge).encode()
  answer =
    @exchange(edit connection, :greeting, greeting, max_request_tries) else fail Refusal.unreliable
  hello = hello_in(answer) else panic("only a hello answers a greeting")
  @tag = hello.tag
  hello
}

// Returns the bytes that tell the caller why it's being hung up on.
pub fn goodbye(refusal: Refusal, tag: Tag?) -> List<u8> {
  claim adds_nothing_to([], result)

  kind: Kind = if tag is none { :greeting } else { :request }
  Packet { kind, number: 0, body: Request.hang_up(refusal).encode() }.encode(tag)
}

pub fn Link.ask(edit self, edit connection: Connection, request: Request) -> Reply {
  claim before Connection.send(_, wire) { adds_nothing_to([], wire) }

  @try_asking(edit connection, request, max_silences) else fail Refusal.unreliable
}

// Returns none after `silence_limit` timeouts in a row.
pub fn Link.try_asking(
  edit self,
  edit connection: Connection,
  request: Request,
  silence_limit: Size,
) -> Reply? {
  claim before Connection.send(_, wire) { adds_nothing_to([], wire) }

  answer = @exchange(edit connection, :request, request.encode(), max_request_tries, silence_limit)
  if @silences >= silence_limit { return none }
  reply_in(answer else fail Refusal.unreliable)
}

// Sends the patterns, and returns the bytes of those that reached the caller.
pub fn Link.probe_down(
  edit self,
  edit connection: Connection,
  patterns: Patterns,
  unsafe: Unsafe,
) -> List<u8> {
  claim before Connection.send(_, wire) {
    adds_nothing_to(patterns.bytes + restart_allowed(patterns.bytes, unsafe), wire)
  }

  claim before Connection.send(_, wire) { unsafe.has(xon) or not flow.leaves_paused(wire) }

  @number +%= 1
  connection.send(flow.encode(patterns.packets(:probe_down, @number), @tag, unsafe))
  tally = Request.tally(@number).encode()
  answer = @exchange(
    edit connection,
    :request,
    tally,
    max_request_tries,
    unsafe: unsafe,
    probed: patterns.bytes,
  )
  :heard(bytes) = reply_in(answer else fail Refusal.unreliable) else fail Refusal.confused
  bytes
}

// Has the caller send the patterns, and returns the bytes of those that arrived.
pub fn Link.probe_up(edit self, edit connection: Connection, patterns: Patterns) -> List<u8> {
  claim before Link.try_asking(_, _, request, _) {
    request == :send_patterns(patterns) or request is :tally(_)
  }

  // A pattern may take the answer with it, so the last try is kept to see if the caller is there.
  reply = @try_asking(edit connection, :send_patterns(patterns), max_silences - 1) else {
    @break_silence(edit connection)
    return []
  }

  if reply is not :ok { fail Refusal.confused }
  @heard
}

pub fn Link.tell(edit self, edit connection: Connection, request: Request) {
  if @ask(edit connection, request) is not :ok { fail Refusal.confused }
}

// A gateway may swallow a whole packet that it dislikes. So after timeouts, this asks something
// harmless, lest more tries of that packet make the caller seem to be gone.
pub fn Link.break_silence(edit self, edit connection: Connection) {
  if @silences > 0 { _ = @ask(edit connection, :tally(@number)) }
}

// Returns none if the packet won't go through.
pub fn Link.send_data(
  edit self,
  edit connection: Connection,
  body: [u8],
  unsafe: Unsafe,
) -> Receipt? {
  claim before Connection.send(_, wire) {
    adds_nothing_to(body + restart_allowed(body, unsafe), wire)
  }

  claim before Connection.send(_, wire) { unsafe.has(xon) or not flow.leaves_paused(wire) }

  answer = try @exchange(edit connection, :data_down, body, max_data_tries, unsafe: unsafe)
  :stored(receipt) = reply_in(answer) else fail Refusal.confused
  receipt
}

// Returns the body of the caller's data packet, or none if it won't come through.
pub fn Link.fetch_data(
  edit self,
  edit connection: Connection,
  offset: FileSize,
  room: Room,
) -> List<u8>? {
  claim before Connection.send(_, wire) { adds_nothing_to([], wire) }

  answer =
    try @exchange(edit connection, :request, Request.read(offset, room).encode(), max_data_tries)
  if answer.kind is not :data_up { fail Refusal.confused }
  answer.body
}

fn reply_in(answer: Packet) -> Reply {
  if answer.kind is not :reply { fail Refusal.confused }
  message.decode_reply(answer.body) else fail Refusal.confused
}

fn hello_in(answer: Packet) -> Hello? {
  if message.decode_reply(answer.body) is some(:hello(hello)) { hello } else { none }
}

// What an arrival shows of the try that's under way.
type Sign =
  | answer
  | damage
  | scrollback  // The try may be waiting behind what a gateway shows of earlier calls.
  | nothing

// The caller's naks of the scrollback that it's shown are leftovers too.
fn Link.judge_in_greeting(self, arrival: Arrival) -> Sign {
  arrived = arrival.packet
  if arrival.is_leftover { return :scrollback }
  if arrived.kind is not :greeting_reply { return :nothing }
  if arrival.is_intact and hello_in(arrived) is some(hello) {
    return if hello.challenge == @challenge { :answer } else { :nothing }
  }

  if arrived.number == @number { :damage } else { :nothing }
}

// This also notes the caller's patterns, and its damaged data.
fn Link.judge_in_call(edit self, arrival: Arrival, earlier_tries: u8) -> Sign {
  arrived = arrival.packet
  age = @number -% arrived.number
  if age > earlier_tries { return :nothing }
  match arrived.kind {
    :reply | :data_up if arrival.is_intact => :answer
    :reply | :data_up | :nak => {
      if arrived.kind is :data_up { @damaged = copy arrived.body }
      if age == 0 { :damage } else { :nothing }
    }
    :probe_up => {
      if arrival.is_intact and arrived.body.first() is some(byte) { @heard.push_unique(byte) }
      :nothing
    }
    :request | :probe_down | :data_down => :nothing  // an echo
    :greeting | :greeting_reply => :nothing
  }
}

// Returns the caller's answer, or none if every try failed. Each try has a new number, so that news
// of an earlier failure can't set off another try, but a late answer to any of them will do.
fn Link.exchange(
  edit self,
  edit connection: Connection,
  kind: Kind,
  body: [u8],
  tries: u8,
  silence_limit: Size = max_silences,  // It stops trying after this many timeouts in a row.
  unsafe: Unsafe = Unsafe(),           // This only matters if more than digits are sent.
  probed: [u8] = [],                   // the bytes of any patterns that were sent just before
) -> Packet? {
  claim before Connection.send(_, wire) {
    adds_nothing_to(body + restart_allowed(body + probed, unsafe), wire)
  }

  claim before Connection.send(_, wire) { unsafe.has(xon) or not flow.leaves_paused(wire) }

  claim if succeeds and kind is :greeting and result is some(answer) {
    hello_in(answer)?.challenge == old @challenge
  }

  @heard.clear()
  @damaged.clear()
  var failed_tries: u8 = 0
  while failed_tries < tries {
    @send(edit connection, kind, body, unsafe)
    deadline = Clock.monotonic() + @timeout
    var has_failed = false, is_scrolling = false
    while not has_failed and @receive(edit connection, deadline) is some(arrivals) {
      for arrival in arrivals {
        sign = if kind is :greeting {
          @judge_in_greeting(arrival)
        } else {
          @judge_in_call(arrival, failed_tries)
        }

        match sign {
          :answer => {
            @silences = 0
            return arrival.packet
          }
          :damage => has_failed = true
          :scrollback => is_scrolling = true
          :nothing => {}
        }
      }
    }

    // Silence may mean that the XON was lost.
    if not has_failed and flow.can_pause(body + probed) {
      restart = flow.restart(unsafe)
      if not restart.is_empty() { connection.send(restart) }
    }

    @silences = if has_failed or is_scrolling { 0 } else { @silences + 1 }
    if is_scrolling { continue }  // Such a try doesn't count.
    failed_tries += 1
    @failures += 1
    if @silences >= max_silences { fail Refusal.unreliable }
    if @silences >= silence_limit { break }
  }

  none
}

fn Link.send(edit self, edit connection: Connection, kind: Kind, body: [u8], unsafe: Unsafe) {
  @number +%= 1
  sent = Packet { kind, number: @number, body: copy body }
  connection.send(flow.encode([sent], @tag, unsafe))
}

// Returns none once the deadline has passed, even if the caller is still sending.
fn Link.receive(edit self, edit connection: Connection, deadline: MonotonicTime) -> List<Arrival>? {
  left = deadline - Clock.monotonic()
  if left <= 0s or connection.wait_for_input_or(never_woken, left, () => false) is not :input {
    return none
  }

  @reader.feed(connection.read_some(4 * packet.max_length), @tag)
}
