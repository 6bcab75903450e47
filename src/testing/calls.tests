// Calls between a Caller and the simulated server, which a test can take one exchange at a time.
import server/scenarios { read_file_bytes, wait, write_bytes, write_file }
import ../caller { Caller, Job, Outcome }
import ../lane { Direction, Unsafe }
import ../message
import ../packet { Packet, Tag }
import ../plan { Plan, Report }
import ./gateway { Channel }
import ./server { with_server }

// Every one has the same tag, so this won't do for calls that are shown each other's packets.
pub fn a_caller(take jobs: List<Job> = [], take avoided: Unsafe = Unsafe()) -> Caller {
  Caller(jobs, avoided, tag: 1)
}

pub data Call {
  caller: Caller = a_caller(),
  down: Channel = Channel {},  // to the caller
  up: Channel = Channel {},    // to the server
  echoes: Bool = false,
  time_per_byte: Duration = 0s,
  connection: Text = "caller",
  data_packets: Size = 0,  // sent by either end, including those sent again
  to_server: List<u8> = copy caller.knock.bytes,
}

// Sends what the caller has to say, and gives it whatever comes back.
pub fn Call.step(edit self) {
  if @down.has_paused { @to_server.clear() }
  said = replace(edit @to_server, [])
  wait(@time_per_byte * said.size)
  response = write_bytes(@connection, @up.carry(said), 30s)
  wait(@time_per_byte * response.bytes().size)
  if @echoes { @to_server = response.bytes() + @caller.feed(said) }
  if not @up.has_paused {
    @to_server.append(@caller.feed(@down.carry(response.bytes())))
  }

  if response.bytes().starts_with(":3") or @to_server.starts_with(":C") { @data_packets += 1 }
  if response.is_closed() and @caller.parting is some(refusal) { fail refusal }
  expect @caller.is_done or not response.is_closed()
}

pub fn Call.finish(edit self) {
  while not @caller.is_done { @step() }
}

// Stops when the server's data packet has reached the caller, or the caller's is about to be sent.
pub fn Call.run_until_data(edit self, packets: Size) {
  while @data_packets < packets { @step() }
}

pub fn Call.channel(edit self, direction: Direction) -> edit Channel {
  if direction is :down { @down } else { @up }
}

// Reads what either end of a call with this tag has sent.
pub fn packets_in(bytes: [u8], tag: Tag?) -> List<Packet> {
  var reader = packet.Reader()
  reader.feed(bytes, tag).map(arrival => arrival.packet)
}

// Replaces what the caller is about to say, and keeps its number.
pub fn say_instead(edit call: Call, kind: packet.Kind, body: [u8]) {
  number =
    packets_in(call.to_server, call.caller.tag).last()?.number else panic("it has an answer ready")
  call.to_server = Packet { kind, number, body }.encode(call.caller.tag)
}

pub fn findings_of(take call: Call) -> (Text, Text) {
  call.finish()
  (down, up) = call.caller.findings else panic("the server reports its findings")
  ("{down}", "{up}")
}

pub fn outcomes_of(edit call: Call) -> List<Outcome> {
  call.finish()
  call.caller.take_outcomes()
}

pub fn expect_received(edit call: Call, file: [u8]) -> Report {
  [:received(arrived, report, _)] = outcomes_of(edit call)[..] else panic("it was refused")
  expect arrived == file
  report
}

pub fn expect_sent(edit call: Call, name: Str, file: [u8]) -> Report {
  [:sent(report, _)] = outcomes_of(edit call)[..] else panic("it was refused")
  expect read_file_bytes("files/{name}") == copy file
  report
}

// Has `scenario` start on a call that moves the file, and checks that all of it then arrives.
pub fn move_file(
  direction: Direction,
  file: [u8],
  scenario: fn(edit Call),
  check: fn(Call, Report, Plan),
  avoided: Unsafe = Unsafe(),
) {
  with_server(() => {
    if direction is :down { write_file("files/a", file) }
    var call = Call {
      caller: a_caller([if direction is :down { :get("a") } else { :put("a", file) }], avoided),
    }

    scenario(edit call)
    match outcomes_of(edit call)[..] {
      [:received(arrived, report, plan)] => {
        expect arrived == file
        check(call, report, plan)
      }
      [:sent(report, plan)] => {
        expect read_file_bytes("files/a") == copy file
        check(call, report, plan)
      }
      else => panic("it was refused")
    }
  })
}

// Moves the pieces in one call, each as a file, and returns the last one's plan.
pub fn move_pieces(direction: Direction, channel: Channel, pieces: [List<u8>]) -> Plan {
  var jobs = List<Job>()
  for at, piece in pieces {
    if direction is :down { write_file("files/{at}", piece) }
    jobs.push(if direction is :down { :get("{at}") } else { :put("{at}", piece) })
  }

  var call = Call { caller: a_caller(jobs) }
  call.channel(direction) = channel
  match outcomes_of(edit call)[pieces.size - 1] {
    :received(_, _, plan) | :sent(_, plan) => plan
    :skipped | :refused(_) => panic("it wasn't moved")
  }
}

// What was sent from the last plan on, or for an upload, from the last page of counts before it.
pub fn sent_since_renegotiating(call: Call, direction: Direction) -> List<Packet> {
  wire = if direction is :down { call.down.offered } else { call.up.offered }
  sent = packets_in(wire, call.caller.tag)
  at = sent.find_last_where(one => one.kind is :request | :reply and one.body.starts_with("08"))
  sent[(at else panic("there's always a plan"))..]
}

// The different sets of unsafe bytes in the plans that the server has tried to send.
pub fn planned_unsafe(call: Call) -> List<Unsafe> {
  var sets = List<Unsafe>()
  for sent in packets_in(call.down.offered, call.caller.tag) {
    if sent.kind is :request and message.decode_request(sent.body) is some(:plan(plan)) {
      sets.push_unique(plan.quoting.unsafe)
    }
  }

  sets
}

// Has `scenario` start on a call that moves the file, and checks that it's then given up on, with
// no attempt at a plan that has another byte unsafe.
pub fn expect_no_blame(direction: Direction, file: [u8], scenario: fn(edit Call)) {
  with_server(() => {
    write_file("files/a", file)
    var call = Call {
      caller: a_caller([if direction is :down { :get("a") } else { :put("b", file) }]),
    }

    scenario(edit call)
    expect call.finish() fails :unreliable
    expect planned_unsafe(call).size == 1
  })
}
