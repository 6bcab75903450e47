// Chooses the escapes that cost a file least.
//
// Each unsafe byte costs one extra byte whatever is chosen, and so does each of the file's bytes
// that happens to be an escape. So the cheapest choice is as few escapes as will do, and the
// rarest.
import ./alphabet { bytes_where }
import ./lane { Unsafe }
import ./quoting { Quoting, is_safe }

// How often each byte value occurs.
pub type Counts = [u32; 256]

pub fn count(bytes: [u8]) -> Counts {
  require bytes.size <= u32.max_value()

  var counts = [u32(0); 256]
  for byte in bytes { counts[byte] += 1 }

  counts
}

pub fn choose(unsafe: Unsafe, counts: Counts) -> Quoting {
  claim every byte: u8 { result.unsafe.has(byte) == unsafe.has(byte) }

  // No safe byte that was passed over is rarer than an escape.
  claim every escape in result.escapes {
    every other: u8 {
      if is_safe(unsafe, other) and not result.escapes.has(other) {
        counts[escape] <= counts[other]
      }
    }
  }

  var rarest_first = bytes_where(byte => is_safe(unsafe, byte))
  rarest_first.sort_by(byte => counts[byte])
  for how_many in 1..=rarest_first.size {
    if Quoting.of(copy unsafe, rarest_first[..how_many]) is some(quoting) { return quoting }
  }

  panic("the 16 digits are always safe, and they make 256 pairs")
}
