// The caller's side of the protocol. It only answers, and the server makes every decision. Any
// request may come twice, since its answer may have been lost.
import ./message { Refusal, Reply, Request }
import ./packet { Arrival, Packet }

// Wakes the server, which is silent until it hears something.
pub const knock = ":\r\n"

pub type Caller { reader: packet.Reader = packet.Reader(), pub readonly is_done: Bool = false }

pub fn Caller.new() -> Caller { Caller {} }

// Takes what has arrived from the server, and returns what to send back. It fails if the call is
// over before its time.
pub fn Caller.feed(edit self, bytes: [u8]) -> List<u8> fails Refusal {
  var output = List<u8>()
  for arrival in @reader.feed(bytes) {
    for answer in @answer(arrival) { output.append(answer.encode()) }
  }

  output
}

fn Caller.answer(edit self, arrival: Arrival) -> List<Packet> {
  Packet { kind, number, body } = arrival.packet
  match kind {
    :request | :data_down if not arrival.is_intact => [Packet { kind: :nak, number, body: [] }]
    :request => {
      request = message.decode_request(body) else fail Refusal.confused
      @answer_request(request, number)
    }
    :data_down | :probe_down => []
    :reply | :probe_up | :data_up | :nak => []  // an echo
  }
}

fn Caller.answer_request(edit self, request: Request, number: u8) -> List<Packet> {
  reply: Reply = match request {
    :hello => :hello(message.version)
    :next => {
      @is_done = true
      :done
    }
    :hang_up(refusal) => fail refusal
  }

  [Packet { kind: :reply, number, body: reply.encode() }]
}
