import ./alphabet { all_bytes }
import ./lane { can_be_unsafe }

fn unsafe_among(bytes: [u8]) -> Unsafe {
  Unsafe.of(bytes.filter(can_be_unsafe)) else panic("they can all be unsafe")
}

fn quoting_of(unsafe: [u8], escapes: Str) -> Quoting {
  Quoting.of(unsafe_among(unsafe), escapes.bytes) else panic("the escapes will do")
}

// LF, CR, '#' and ':' are quoted, so they get the first four safe bytes.
expect quoting_of([], "#").fill("a\n\r#:", 99).wire == [u8('a'), '#', 0, '#', 1, '#', 2, '#', 3]

// An escape has to be safe, and one can't spell all that a 7-bit line needs.
expect Quoting.of(unsafe_among("#"), each("#", ":", "").bytes) is none
expect Quoting.of(unsafe_among(all_bytes[128..]), "#") is none

test "a pair that doesn't fit waits for the next packet" {
  quoting = quoting_of([], "#")
  expect quoting.fill("ab#c", 3) == Piece { wire: copy "ab".bytes, taken: 2 }
  expect quoting.fill("ab#c", 4).taken == 3
}

test "half of a pair, or a pair that spells nothing, isn't read" {
  expect quoting_of([], "#").unquote(each("ab#", "#z", "#\n")) is none
}

test "every value survives, on any line and in packets of any size" (found: List<u8>, extra: u8) {
  unsafe = unsafe_among(each(found, copy all_bytes))
  quoting = Quoting.of(unsafe, "0123456789ABCDEF") else panic("sixteen escapes are always enough")
  var received = List<u8>()
  while received.size < all_bytes.size {
    piece = quoting.fill(all_bytes[received.size..], 2 + Int(extra))
    expect piece.wire.all(byte => is_safe(unsafe, byte))
    received.append(quoting.unquote(piece.wire) else panic("a piece can be read by itself"))
  }

  expect received == all_bytes
}
