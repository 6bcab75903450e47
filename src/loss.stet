// Finds the byte that a gateway swallows beside a certain neighbor.
//
// No test pattern shows such a byte. Nor does it get strikes, since its packet never gets through
// until the two are parted. So the ends compare their copies of a short packet that won't.
import ./lane { can_be_unsafe }
import ./packet
import ./plan { Plan }
import ./suspects

// A copy crosses the line in digits, so longer packets are left to be halved first.
pub const max_room = 15

// Enough for all of such a packet's body and check, and to show if anything was added to them.
pub const max_copy_size = 32

// A byte on the line, and the escape before it if it's the second of a pair.
pub data Victim { byte: u8, escape: u8? }

pub data Loss { victim: Victim, offset: Size }  // in the file

// The losses of one call, in one direction.
pub type Losses {
  latest: Loss? = none,         // until the transfer gets past it
  parted: Set<Victim> = Set(),  // These were lost until shorter packets got them through.
}

pub fn Losses.new() -> Losses { Losses {} }

// An offset only means something in its own file.
pub fn Losses.begin_file(edit self) { @latest = none }

pub fn Losses.note(edit self, loss: Loss) { @latest = loss }

// The file has been acknowledged up to this offset.
pub fn Losses.note_progress(edit self, offset: Size) {
  if @latest is some(loss) and loss.offset < offset {
    @parted.add(loss.victim)
    @latest = none
  }
}

pub fn Losses.was_parted(self, victim: Victim) -> Bool { @parted.has(victim) }

// Returns the first byte of a data packet's body that isn't in the damaged copy, if quoting could
// save it. The byte after something that a gateway adds isn't to blame.
pub fn find(plan: Plan, sent: [u8], damaged: [u8]) -> Loss? {
  claim if result is some(loss) { can_be_unsafe(loss.victim.byte) }

  at = try suspects.first_difference(sent, damaged)
  byte = sent[at]
  if not can_be_unsafe(byte) or damaged.size > sent.size + packet.check_size { return none }
  if plan.unpack(sent[..at]) is some(before) {
    return Loss { victim: Victim { byte, escape: none }, offset: before.offset + before.bytes.size }
  }

  before = try plan.unpack(try sent.slice(0, at - 1))
  Loss { victim: Victim { byte, escape: sent[at - 1] }, offset: before.offset + before.bytes.size }
}
