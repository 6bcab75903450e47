// The caller's side of the protocol. It only answers, and the server makes every decision. Any
// request may come twice, since its answer may have been lost.
import ./lane { Lane, Unsafe }
import ./message { Refusal, Reply, Request }
import ./packet { Arrival, Packet }

// Wakes the server, which is silent until it hears something.
pub const knock = ":\r\n"

pub type Caller {
  avoided: Unsafe,
  reader: packet.Reader = packet.Reader(),
  tally: Tally = Tally {},
  pub readonly findings: (Lane, Lane)? = none,  // to the caller, and to the server
  pub readonly is_done: Bool = false,
}

// The patterns that arrived in the latest round of probing.
type Tally { round: u8 = 0, heard: List<u8> = [] }

fn Tally.turn_to(edit self, round: u8) {
  if round != @round { self = Tally { round } }
}

pub fn Caller.new(take avoided: Unsafe = Unsafe()) -> Caller { Caller { avoided } }

// Takes what has arrived from the server, and returns what to send back. It fails if the call is
// over before its time.
pub fn Caller.feed(edit self, bytes: [u8]) -> List<u8> fails Refusal {
  var output = List<u8>()
  for arrival in @reader.feed(bytes) {
    for answer in @answer(arrival) { output.append(answer.encode()) }
  }

  output
}

fn Caller.answer(edit self, arrival: Arrival) -> List<Packet> {
  Packet { kind, number, body } = arrival.packet
  match kind {
    :request | :data_down if not arrival.is_intact => [Packet { kind: :nak, number, body: [] }]
    :request => {
      request = message.decode_request(body) else fail Refusal.confused
      @answer_request(request, number)
    }
    :probe_down => {
      if arrival.is_intact and body.first() is some(byte) {
        @tally.turn_to(number)
        @tally.heard.push_unique(byte)
      }

      []
    }
    :data_down => []
    :reply | :probe_up | :data_up | :nak => []  // an echo
  }
}

fn Caller.answer_request(edit self, request: Request, number: u8) -> List<Packet> {
  // Numbers come round again, so a tally mustn't outlive its probing.
  if request is not :tally(_) { @tally.heard.clear() }

  var patterns = List<Packet>()
  reply: Reply = match request {
    :hello => :hello(message.version, @avoided)
    :tally(round) => {
      @tally.turn_to(round)
      :heard(@tally.heard)
    }
    :send_patterns(wanted) => {
      patterns = wanted.packets(:probe_up, number)
      :ok
    }
    :findings(down, up) => {
      @findings = (down, up)
      :ok
    }
    :next => {
      @is_done = true
      :done
    }
    :hang_up(refusal) => fail refusal
  }

  patterns + [Packet { kind: :reply, number, body: reply.encode() }]
}
