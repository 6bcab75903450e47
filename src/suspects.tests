import ./alphabet { all_bytes }

expect first_difference("abcd", "abd") == 2 and first_difference("abcd", "axcd") == 1
expect first_difference("abcd", each("ab", "abcd", "abcde")) is none

test "four strikes on a byte of ordinary rarity are a cluster, even among others" {
  var suspects = Suspects()
  for at in [0x13, 1, 0x13, 2, 3, 0x13, 4] { expect suspects.strike(all_bytes, at) is none }

  expect suspects.strike(all_bytes, 0x13) == 0x13
}

test "strikes that are spread thinly are forgotten" {
  var suspects = Suspects()
  for turn in 0..1000 { expect suspects.strike(all_bytes, turn % 8) is none }
}

test "strikes alone don't blame a byte that fills the packets, and never a digit" {
  (body, at) = each((List.filled(200, u8(0)), 9), (copy all_bytes, Int(u8('7'))))
  var suspects = Suspects()
  for _ in 0..100 { expect suspects.strike(body, at) is none }
}

test "a packet's common bytes are due for trial at 8 failures, and each time that those double" {
  body = concat(["00000000", List.filled(8, u8(0xff)), List.filled(3, u8(0)), "xx.--"])
  var suspects = Suspects(), trials = List<Trial>()
  for _ in 0..10 {
    suspects.note_failures(1)
    suspects.note_failures(1)
    trials.append(suspects.charge(body))
    expect suspects.charge(body).is_empty()
  }

  expect trials.map(trial => (trial.byte, trial.failures))
    == [(0, 8), (0xff, 8), (0, 16), (0xff, 16)]
}
