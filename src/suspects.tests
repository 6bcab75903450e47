import ./alphabet { all_bytes }

expect first_difference("abcd", "abd") == 2 and first_difference("abcd", "axcd") == 1
expect first_difference("abcd", each("ab", "abcd", "abcde")) is none

test "four strikes on a byte of ordinary rarity are a cluster, even among others" {
  var suspects = Suspects()
  for at in [0x13, 1, 0x13, 2, 3, 0x13, 4] { expect suspects.strike(all_bytes, at) is none }

  expect suspects.strike(all_bytes, 0x13) == 0x13
}

test "strikes that are spread thinly are forgotten" {
  var suspects = Suspects()
  for turn in 0..1000 { expect suspects.strike(all_bytes, turn % 8) is none }
}

test "a byte that fills the packets isn't blamed, and nor is a digit" {
  (body, at) = each((List.filled(200, u8(0)), 9), (copy all_bytes, Int(u8('7'))))
  var suspects = Suspects()
  for _ in 0..100 { expect suspects.strike(body, at) is none }
}
