// Chooses the escapes that cost a file least.
//
// Each unsafe byte costs one extra byte whatever is chosen, and so does each of the file's bytes
// that happens to be an escape. So the cheapest choice is as few escapes as will do, and the
// rarest.
import ./alphabet { bytes_where }
import ./lane { Unsafe }
import ./quoting { Quoting, can_spell_all, is_safe, safe_count }

part proofs/cheapest

// How often each byte value occurs.
pub type Counts = [u32; 256]

pub spec fn are_counts_of(counts: Counts, bytes: [u8]) -> Bool {
  every value: u8 { counts[value] == bytes.count(byte => byte == value) }
}

pub fn count(bytes: [u8]) -> Counts {
  require bytes.size <= u32.max_value()

  claim are_counts_of(result, bytes)

  var counts = [u32(0); 256]
  for byte in bytes { counts[byte] += 1 }

  counts
}

pub fn choose(unsafe: Unsafe, counts: Counts) -> Quoting {
  claim identical(result.unsafe, unsafe)
  claim never panics

  // With any fewer escapes, some value would have no spelling.
  claim every fewer in 0..result.escapes.size { not can_spell_all(safe_count(unsafe), fewer) }

  // No safe byte that was passed over is rarer than an escape.
  claim every escape in result.escapes {
    every other: u8 {
      if is_safe(unsafe, other) and not result.escapes.has(other) {
        counts[escape] <= counts[other]
      }
    }
  }

  var rarest_first = bytes_where(byte => is_safe(unsafe, byte))
  proof digits_are_enough(unsafe, rarest_first)
  rarest_first.sort_by(byte => counts[byte])
  for how_many in 1..=rarest_first.size {
    invariant every fewer in 0..how_many { not can_spell_all(safe_count(unsafe), fewer) }
    invariant how_many <= 16

    if Quoting.of(copy unsafe, rarest_first[..how_many]) is some(quoting) { return quoting }
  }

  panic("the 16 digits are always safe, and they make 256 pairs")
}

// No other quoting for the same line makes the file shorter.
pub spec fn is_cheapest(quoting: Quoting, file: [u8]) -> Bool {
  every rival: Quoting {
    if identical(rival.unsafe, quoting.unsafe) { quoting.cost(file) <= rival.cost(file) }
  }
}
