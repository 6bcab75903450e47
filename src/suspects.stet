// Notices when failures cluster on one byte. This catches a byte that only fails now and then,
// which a few test patterns would miss.
//
// When a packet gets through on a later try, its receiver compares it with the damaged copy. The
// byte at the first difference gets a strike.
//
// Strikes say little about a byte that fills the packets, since noise would strike it just as
// often. So such a byte is charged with its packets' failures, and enough of those put it on trial.
import ./alphabet
import ./cheapest
import ./lane { can_be_unsafe }

// Noise strikes common bytes most often. So a byte is only blamed for a few strikes if the odds
// against noise giving it all of them are this long. Noise would beat any odds in the end, so these
// have to be among the call's first strikes, and nearly all of them.
const odds_to_blame = 1e9
const max_first_strikes = 16
const max_first_strikes_elsewhere = 4

// Otherwise it has to get well over its share. Each strike gives its byte a point, and takes from
// every byte of the packet this many times its share of one. Noise gives a byte enough points less
// than once in a billion strikes.
const fair_shares = 3.0
const points_to_blame = 12.0

// A byte is common if it's at least one in this many of a packet's. Strikes will do for the rest.
const common_odds = 8

const failures_for_first_trial = 8

// Returns none if one is just the start of the other, since no byte is to blame for a cut line.
pub fn first_difference(sent: [u8], damaged: [u8]) -> Size? {
  for at, byte in sent {
    if (try damaged.get(at)) != byte { return at }
  }

  none
}

// One in `odds` of the packet's bytes had this value.
type Strike { byte: u8, odds: F64 }

// The failed tries of the packets in which a byte was common.
type Charges { failures: Size = 0, due_at: Size = failures_for_first_trial }

pub data Trial { byte: u8, failures: Size }

pub type Suspects {
  first_strikes: List<Strike> = [],
  points: [F64; 256] = [0.0; 256],
  charges: Map<u8, Charges> = Map(),
  uncharged: Size = 0,  // the failed tries since a packet last got through
}

pub fn Suspects.new() -> Suspects { Suspects {} }

// Notes where a packet's body was damaged. Returns the byte there if failures now cluster on it.
pub fn Suspects.strike(edit self, body: [u8], at: Size) -> u8? {
  require at < body.size

  claim if result is some(blamed) { blamed == body[at] and can_be_unsafe(blamed) }

  byte = body[at]
  counts = cheapest.count(body)
  if @first_strikes.size < max_first_strikes {
    @first_strikes.push(Strike { byte, odds: F64(body.size) / F64(counts[byte]) })
  }

  @points[byte] += 1.0
  for value, count in counts {
    @points[value] = max(@points[value] - fair_shares * F64(count) / F64(body.size), 0.0)
  }

  is_to_blame = cluster_on(@first_strikes, byte) or @points[byte] >= points_to_blame
  if is_to_blame and can_be_unsafe(byte) { byte } else { none }
}

fn cluster_on(strikes: [Strike], byte: u8) -> Bool {
  var odds = 1.0, elsewhere = 0
  for strike in strikes {
    if strike.byte == byte { odds *= strike.odds } else { elsewhere += 1 }
  }

  odds >= odds_to_blame and elsewhere <= max_first_strikes_elsewhere
}

pub fn Suspects.note_failures(edit self, failures: Size) { @uncharged += failures }

// Charges the failures that came before a packet to its common bytes, and returns the trials that
// are now due. Trials cost packets, so a byte's next is only due once its failures have doubled.
pub fn Suspects.charge(edit self, body: [u8]) -> List<Trial> {
  claim every trial in result { can_be_unsafe(trial.byte) }
  claim result.all_distinct(trial => trial.byte)

  failures = replace(edit @uncharged, 0)
  if failures == 0 { return [] }

  counts = cheapest.count(body)
  var trials = List<Trial>()
  for at, byte in alphabet.all_bytes {
    invariant trials.all_distinct(trial => trial.byte) and every trial in trials { trial.byte < at }

    if Int(counts[byte]) * common_odds < body.size or not can_be_unsafe(byte) { continue }
    edit charges = @charges.get_or_insert(byte, Charges {})
    charges.failures += failures
    if charges.failures >= charges.due_at {
      charges.due_at = 2 * charges.failures
      trials.push(Trial { byte, failures: charges.failures })
    }
  }

  trials
}
