// Keeps XOFF from leaving a gateway paused. Nothing can warn that a gateway has begun to obey it,
// and no answer gets back once it has. So XON follows every XOFF, and where XON is unsafe, XOFF is
// ruled out too.
import ./lane { Unsafe, can_be_unsafe }
import ./packet { Packet, Tag }

// XOFF may pause a gateway until it gets XON.
pub const xon: u8 = 0x11
pub const xoff: u8 = 0x13

// Where the top bit is cleared, these act as XON and XOFF do.
const xon_twin: u8 = 0x91
const xoff_twin: u8 = 0x93

pub fn can_pause(bytes: [u8]) -> Bool { bytes.has(xoff) or bytes.has(xoff_twin) }

pub fn can_restart(bytes: [u8]) -> Bool { bytes.has(xon) or bytes.has(xon_twin) }

// XOFF isn't allowed where XON couldn't follow it.
pub spec fn rules_out_a_hang(unsafe: Unsafe) -> Bool { not unsafe.has(xon) or unsafe.has(xoff) }

// Returns all that's unsafe once these bytes have been found so, since XON takes XOFF with it.
pub fn rule_out(take unsafe: Unsafe, found: [u8] = []) -> Unsafe {
  claim every byte: u8 {
    result.has(byte)
      == ((old unsafe).has(byte) or found.has(byte) or (byte == xoff and result.has(xon)))
  }

  for byte in found { unsafe.add(byte) }

  if unsafe.has(xon) { unsafe.add(xoff) }
  unsafe
}

// Returns the bytes that restart a gateway. They're a line of their own, so that they count toward
// no packet's length.
pub fn restart(unsafe: Unsafe) -> List<u8> {
  claim unsafe.is_absent_from(result)
  claim (unsafe.has(xon) or result.has(xon)) and not result.has(xoff)

  if not unsafe.has(xon) { return [xon, '\r', '\n'] }
  if not unsafe.has(xon_twin) { return [xon_twin, '\r', '\n'] }
  []
}

// The one byte that may be sent after the payload to restart a gateway, if it can pause one.
pub spec fn restart_allowed(payload: [u8], unsafe: Unsafe) -> [u8] {
  if not payload.has(xoff) and not payload.has(xoff_twin) { return [] }
  if not unsafe.has(xon) { return [xon] }
  if not unsafe.has(xon_twin) { [xon_twin] } else { [] }
}

// Returns the bytes to send, with a restart after each XOFF that no later packet undoes. An XON in
// the same packet won't do, since its line may be cut in between.
pub fn encode(packets: [Packet], tag: Tag?, unsafe: Unsafe) -> List<u8> {
  claim every byte in result {
    not can_be_unsafe(byte)
      or packets.any(
        packet => packet.body.has(byte) or restart_allowed(packet.body, unsafe).has(byte)
      )
  }

  claim unsafe.has(xon) or not leaves_paused(result)

  var wire = List<u8>()
  for at, packet in packets {
    invariant if not unsafe.has(xon) and leaves_paused(wire) {
      packets[at..].any(next => next.body.has(xon))
    }

    wire.append(packet.encode(tag))
    later = packets[at + 1..]
    if (packet.body.has(xoff) and not later.any(next => next.body.has(xon)))
        or (packet.body.has(xoff_twin) and not later.any(next => next.body.has(xon_twin))) {
      wire.append(restart(unsafe))
    }
  }

  wire
}

// They have an XOFF with no XON after it.
pub spec fn leaves_paused(wire: [u8]) -> Bool {
  any at, byte in wire { byte == xoff and not wire[at..].has(xon) }
}
