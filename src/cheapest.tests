import ./alphabet { all_bytes }
import ./lane { can_be_unsafe }

fn unsafe_where(test: fn(u8) -> Bool) -> Unsafe {
  Unsafe.of(all_bytes.filter(byte => can_be_unsafe(byte) and test(byte))) else panic("filtered")
}

fn quoted_size(quoting: Quoting, file: [u8]) -> Size { quoting.fill(file, 2 * file.size).wire.size }

test "a line gets as few escapes as can spell every value" {
  (unsafe, needed) = each(
    (unsafe_where(_ => false), 1),
    (unsafe_where(byte => byte < 0x20), 1),
    (unsafe_where(byte => byte >= 0x80), 2),
    (unsafe_where(byte => byte is not ' '..='~'), 2),
    (unsafe_where(_ => true), 16),
  )
  expect choose(unsafe, count("")).escapes.size == needed
}

test "the escapes are bytes that the file hardly uses" {
  file = (all_bytes + all_bytes).filter(byte => byte != 'q') + "q".bytes
  expect choose(Unsafe(), count(file)).escapes == "q"
}

test "no other escapes are cheaper" (found: List<u8>, rest: List<u8>, rivals: List<u8>) {
  is_seven_bit = each(false, true)
  unsafe = unsafe_where(byte => found.has(byte) or (is_seven_bit and byte >= 0x80))
  file = all_bytes + rest
  cheapest = quoted_size(choose(unsafe, count(file)), file)
  safe_rivals = rivals.filter(byte => is_safe(unsafe, byte))
  for how_many in 0..=min(safe_rivals.size, 17) {
    if Quoting.of(unsafe, safe_rivals[..how_many]) is some(rival) {
      expect cheapest <= quoted_size(rival, file)
    }
  }
}

// Pairs are counted here from scratch, so that this doesn't rest on what `Quoting.of` accepts.
test "with one escape fewer, some value would have no spelling" {
  first_unsafe = each(0..=256)
  unsafe = unsafe_where(byte => byte >= first_unsafe)
  safe = all_bytes.count(byte => is_safe(unsafe, byte))
  fewer = choose(unsafe, count("")).escapes.size - 1
  expect (safe - fewer) + fewer * safe < 256
}
