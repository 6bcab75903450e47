import random
import ./alphabet { all_bytes }

expect first_difference("abcd", "abd") == 2 and first_difference("abcd", "axcd") == 1
expect first_difference("abcd", each("ab", "abcd", "abcde")) is none

test "four strikes on a byte of ordinary rarity are a cluster, even among others" {
  var suspects = Suspects()
  for at in [0x13, 1, 0x13, 2, 3, 0x13, 4] { expect suspects.strike(all_bytes, at) is none }

  expect suspects.strike(all_bytes, 0x13) == 0x13
}

test "strikes that are spread thinly are forgotten" {
  var suspects = Suspects()
  for turn in 0..1000 { expect suspects.strike(all_bytes, turn % 128) is none }
}

test "strikes alone don't blame a byte that fills the packets, and never a digit" {
  (body, at) = each((List.filled(200, u8(0)), 9), (copy all_bytes, Int(u8('7'))))
  var suspects = Suspects()
  for _ in 0..100 { expect suspects.strike(body, at) is none }
}

test "a packet's common bytes are due for trial at 8 failures, and each time that those double" {
  body = concat(["00000000", List.filled(8, u8(0xff)), List.filled(3, u8(0)), "xx.--"])
  var suspects = Suspects(), trials = List<Trial>()
  for _ in 0..10 {
    suspects.note_failures(1)
    suspects.note_failures(1)
    trials.append(suspects.charge(body))
    expect suspects.charge(body).is_empty()
  }

  expect trials.map(trial => (trial.byte, trial.failures))
    == [(0, 8), (0xff, 8), (0, 16), (0xff, 16)]
}

test "four strikes on a byte are no cluster in a file that noise has struck many times" {
  var suspects = Suspects()
  for at in 0x80..0x80 + each(5, 16, 100) { expect suspects.strike(all_bytes, at) is none }

  for _ in 0..4 { expect suspects.strike(all_bytes, 0x13) is none }
}

// Of a packet's bytes, each of these many values makes up an equal share.
fn body_of(values: Int) -> List<u8> { List.filled_by(256, at => u8(255 - at % values)) }

test "noise gets no byte blamed in as many strikes as the largest file may have" {
  set_time_limit(120s)
  body = body_of(each(4, 16, 128))
  var rng = random.new(1), suspects = Suspects()
  for _ in 0..130_000 { expect suspects.strike(body, rng.below(body.size)) is none }
}

test "a byte that fails amid noise is blamed, however much noise came first" (seed: u64) {
  (values, strikes_per_failure) = each((128, 1), (128, 10), (16, 2), (9, 1))
  body = body_of(values)
  var rng = random.new(seed), suspects = Suspects(), failures = 0
  for _ in 0..each(5, 200) { expect suspects.strike(body, rng.below(body.size)) is none }

  while suspects.strike(body, 0) is none {
    failures += 1
    expect failures < 25
    for _ in 1..strikes_per_failure {
      expect suspects.strike(body, rng.below(body.size)) is none | some(0xff)
    }
  }
}

test "when many bytes share the failures, each is blamed in the end, and no other" {
  var rng = random.new(1), suspects = Suspects(), blamed = Set<u8>()
  for _ in 0..2000 {
    if suspects.strike(all_bytes, 0x80 + rng.below(32)) is some(byte) { blamed.add(byte) }
  }

  expect blamed == Set.of(all_bytes[0x80..0xa0])
}
