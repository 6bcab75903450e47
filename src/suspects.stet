// Notices when failures cluster on one byte. This catches a byte that only fails now and then,
// which a few test patterns would miss.
//
// When a packet gets through on a later try, its receiver compares it with the damaged copy. The
// byte at the first difference gets a strike.
import ./lane { can_be_unsafe }

const strikes_kept = 16

// Noise strikes common bytes most often. So a byte is only blamed if the odds against noise giving
// it all of its strikes are this long.
const odds_to_blame = 1e9

// Returns none if one is just the start of the other, since no byte is to blame for a cut line.
pub fn first_difference(sent: [u8], damaged: [u8]) -> Size? {
  for at, byte in sent {
    if (try damaged.get(at)) != byte { return at }
  }

  none
}

// One in `odds` of the packet's bytes had this value.
type Strike { byte: u8, odds: F64 }

pub type Suspects { strikes: List<Strike> = [] }

pub fn Suspects.new() -> Suspects { Suspects {} }

// Notes where a packet's body was damaged. Returns the byte there if failures now cluster on it.
pub fn Suspects.strike(edit self, body: [u8], at: Size) -> u8? {
  require at < body.size

  claim if result is some(blamed) { blamed == body[at] and can_be_unsafe(blamed) }

  byte = body[at]
  if @strikes.size == strikes_kept { _ = @strikes.remove(0) }
  @strikes.push(Strike { byte, odds: F64(body.size) / F64(body.count(other => other == byte)) })

  var odds = 1.0
  for strike in @strikes {
    if strike.byte == byte { odds *= strike.odds }
  }

  if odds >= odds_to_blame and can_be_unsafe(byte) { byte } else { none }
}
