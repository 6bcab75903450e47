// Says when noise is no longer an excuse for a test pattern that keeps failing.
//
// Each round of patterns goes with a pattern of every digit. The digits are known to be harmless,
// so the share of theirs that's lost is what noise does to any pattern.

const odds_to_rule_out = 1e6

// If even the digits hardly ever pass, more rounds would show nothing.
const max_rounds = 30

pub type Noise { rounds: Size = 0, sent: Size = 0, lost: Size = 0 }

pub fn Noise.new() -> Noise { Noise {} }

pub fn Noise.note_round(edit self, sent: Size, lost: Size) {
  @rounds += 1
  @sent += sent
  @lost += lost
}

// Could noise have failed a pattern in each of the rounds, and in the one that made it a suspect?
pub fn Noise.is_an_excuse(self) -> Bool {
  // One more loss is supposed, since a few patterns can all pass on a noisy line.
  odds_of_loss = F64(@sent + 1) / F64(@lost + 1)
  @rounds < max_rounds and odds_of_loss.powi(@rounds + 1) < odds_to_rule_out
}

test "the more of the digits are lost, the more rounds it takes to rule noise out" {
  (lost, rounds) = each((0, 3), (1, 5), (4, 10), (8, 20), (16, 30))
  var noise = Noise()
  while noise.is_an_excuse() { noise.note_round(16, lost) }

  expect noise.rounds == rounds
}
