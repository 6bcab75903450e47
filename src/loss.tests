import ./cheapest
import ./lane { Unsafe }

// The escape is 00, and the body holds "a", CR, "7" and "b" from offset 16 on.
fn found_in(payload: Str) -> (u8, u8?, Size)? {
  plan = Plan { quoting: cheapest.choose(Unsafe(), cheapest.count("")), length: 80 }
  loss = try find(plan, "00000010a\0\u{2}7b", "00000010{payload}")
  (loss.victim.byte, loss.victim.escape, loss.offset)
}

expect found_in("\0\u{2}7b2F4E482B") == ('a', none, 16)
expect found_in("a\u{2}7b2F4E482B") == (0, none, 17)
expect found_in("a\07b2F4E482B") == (2, 0, 17)
expect found_in("a\0\u{2}7x2F4E482B") == ('b', none, 19)

test "no byte is to blame for a lost digit, a cut line, a damaged check or an added byte" {
  payload = each("a\0\u{2}b2F4E482B", "a\0", "a\0\u{2}7b2F4E482", "a\0\u{2}7xb2F4E482B")
  expect found_in(payload) is none
}

test "no copies that a caller gives make the search for a lost byte panic" (
  sent: List<u8>,
  at: u8,
) {
  plan = Plan { quoting: cheapest.choose(Unsafe(), cheapest.count("")), length: 80 }
  body = each("", "00000000").bytes + sent
  _ = find(plan, body, body.first_items(at) + [0xff])
}

test "a lost byte counts as parted once its own file has got past it" {
  victim = Victim { byte: 0x1b, escape: none }
  (is_same_file, offset) = (each(true, false), each(16, 17))
  var losses = Losses()
  losses.note(Loss { victim, offset: 16 })
  if not is_same_file { losses.begin_file() }
  losses.note_progress(offset)
  expect losses.was_parted(victim) == (is_same_file and offset == 17)
}
