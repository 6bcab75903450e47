// Keeps XOFF from leaving a gateway paused. Nothing can warn that a gateway has begun to obey it,
// and no answer gets back once it has, so XON follows every XOFF.
import ./lane { Unsafe, can_be_unsafe, xoff, xon }
import ./packet { Packet, Tag }

// Where the top bit is cleared, these act as XON and XOFF do.
const xon_twin: u8 = 0x91
const xoff_twin: u8 = 0x93

pub fn can_pause(bytes: [u8]) -> Bool { bytes.has(xoff) or bytes.has(xoff_twin) }

// Returns the bytes that restart a gateway. They're a line of their own, so that they count toward
// no packet's length.
pub fn restart(unsafe: Unsafe) -> List<u8> {
  claim unsafe.is_absent_from(result)
  claim (unsafe.has(xon) or result.has(xon)) and not result.has(xoff)

  if not unsafe.has(xon) { return [xon, '\r', '\n'] }
  if not unsafe.has(xon_twin) { return [xon_twin, '\r', '\n'] }
  []
}

// Returns the bytes to send, with `restart` after each XOFF that no later packet undoes. An XON in
// the same packet won't do, since its line may be cut in between.
pub fn encode(packets: [Packet], tag: Tag, restart: [u8]) -> List<u8> {
  claim every byte in result {
    not can_be_unsafe(byte) or restart.has(byte) or packets.any(packet => packet.body.has(byte))
  }

  claim if restart.has(xon) and not restart.has(xoff) { not leaves_paused(result) }

  var wire = List<u8>()
  for at, packet in packets {
    invariant if restart.has(xon) and not restart.has(xoff) and leaves_paused(wire) {
      packets[at..].any(next => next.body.has(xon))
    }

    wire.append(packet.encode(tag))
    later = packets[at + 1..]
    if (packet.body.has(xoff) and not later.any(next => next.body.has(xon)))
        or (packet.body.has(xoff_twin) and not later.any(next => next.body.has(xon_twin))) {
      wire.extend(restart)
    }
  }

  wire
}

// They have an XOFF with no XON after it.
pub spec fn leaves_paused(wire: [u8]) -> Bool {
  any at, byte in wire { byte == xoff and not wire[at..].has(xon) }
}
