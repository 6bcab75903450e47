// Tells a sequence of bytes that a gateway dislikes from noise, or from a line that has died.
//
// A standoff begins when the sequence has failed all its tries in a short packet. The packet is
// then tried some more, among data packets that are all digits. They go in random order, so that no
// noise, however regular, can keep to one of the two.
import random
import ./lane { can_be_unsafe }

// Unless the sequence gets through, it ends at whichever of these the packets of digits reach
// first. Noise alone convicts about once in a million.
const passes_to_convict = 20
const failures_to_give_up = 10

pub type Standoff {
  pub readonly suspect: u8,
  passes: Size = 0,
  failures: Size = 0,
  rng: random.Rng = random.new(1),
}
  claim can_be_unsafe(@suspect)

// The suspect is the escape, or the second byte if the escape is a digit. Returns none if both are.
pub fn Standoff.over(sequence: [u8]) -> Standoff? {
  Standoff { suspect: try sequence.first_where(can_be_unsafe) }
}

pub type Move = try_sequence | convict | give_up

// Returns none if a packet of digits has to be tried first.
pub fn Standoff.next_move(edit self) -> Move? {
  if @passes == passes_to_convict { return :convict }
  if @failures == failures_to_give_up { return :give_up }
  if @rng.below(2) == 0 { :try_sequence } else { none }
}

pub fn Standoff.note_digits(edit self, have_passed: Bool) {
  if have_passed { @passes += 1 } else { @failures += 1 }
}
