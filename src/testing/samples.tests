// Files and sets of bytes that many tests use.
import random
import ../alphabet { all_bytes }
import ../lane { Unsafe }

pub type Suspect = u8 where lane.can_be_unsafe(it)

pub fn bytes_from(first: u8, last: u8) -> List<u8> {
  alphabet.bytes_where(byte => first <= byte <= last)
}

// Every control character but the line endings.
pub fn controls() -> List<u8> {
  bytes_from(0, 0x1f).filter(byte => byte is not '\r' | '\n') + [0x7f]
}

pub fn unsafe_of(bytes: [u8]) -> Unsafe { Unsafe.of(bytes) else panic("they can all be unsafe") }

// XOFF is unsafe wherever XON is.
pub fn with_xoff(avoided: [u8]) -> List<u8> {
  if avoided.has(0x11) { avoided + [0x13] } else { avoided }
}

// What a line should be found to need, if it does nothing else. If each high byte is avoided or a
// twin, there's no harmless way to learn that the top bit is kept.
pub fn avoided_or_high(avoided: [u8], clears_top_bit: Bool) -> Unsafe {
  may_clear =
    clears_top_bit or all_bytes[..0x80].all(low => avoided.has(low) or avoided.has(low + 0x80))
  unsafe_of(all_bytes.filter(byte => avoided.has(byte) or (may_clear and byte >= 0x80)))
}

pub fn letters(size: Size) -> List<u8> { List.filled_by(size, at => 'a' + u8(at % 25)) }

pub fn random_bytes(size: Size, seed: u64 = 1) -> List<u8> {
  var rng = random.new(seed), bytes = List<u8>()
  for _ in 0..size { bytes.push(u8(rng.below(256))) }

  bytes
}

pub fn all_ten_times() -> List<u8> { List.filled_by(2560, at => u8(at % 256)) }

pub fn all_without(bytes: [u8]) -> List<u8> { all_ten_times().filter(byte => not bytes.has(byte)) }

// These two have the same size and CRC-32.
pub fn old_image() -> List<u8> {
  concat(["version 1", [0x98, 0x8e, 0x8e, 0x7a], letters(100_000)])
}

pub fn new_image() -> List<u8> {
  concat(["version 2", [0x22, 0xdf, 0x87, 0xe3], letters(100_000)])
}
