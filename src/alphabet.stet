// The few bytes that the protocol relies on, whatever else a line does.

// Begins and ends each packet.
pub const mark: u8 = ':'

pub const all_bytes: List<u8> = List.filled_by(256, value => u8(value))

// Returns the byte values that pass the test, in ascending order.
pub fn bytes_where(test: pure fn(u8) -> Bool) -> List<u8> {
  claim every byte: u8 { result.has(byte) == test(byte) }
  claim is_ascending(result) and result.size <= 256
  claim result.size == range_list(0, 256).count(value => test(u8.wrap(value)))

  var bytes = List<u8>()
  for value in 0..256 {
    if test(u8(value)) { bytes.push(u8(value)) }
  }

  bytes
}

pub spec fn is_ascending(bytes: [u8]) -> Bool {
  every j in 0..bytes.size {
    every i in 0..j { bytes[i] < bytes[j] }
  }
}

// These frame the packets, so a file's own are always quoted.
pub fn is_framing(byte: u8) -> Bool { byte is ':' | '\r' | '\n' }

// Headers, checks and negotiations are written in these, so every line has to carry them.
pub fn is_digit(byte: u8) -> Bool { byte is '0'..='9' | 'A'..='F' }

fn digit_for(value: u8) -> u8 {
  require value < 16

  if value < 10 { '0' + value } else { 'A' + (value - 10) }
}

fn value_of(digit: u8) -> u8? {
  match digit {
    '0'..='9' => digit - '0'
    'A'..='F' => digit - 'A' + 10
    else => none
  }
}

// Each byte is two of the digits, the high one first.
pub spec fn spells(digits: [u8], bytes: [u8]) -> Bool {
  digits.size == 2 * bytes.size and every at, byte in bytes {
    value_of(digits[2 * at]) == byte / 16 and value_of(digits[2 * at + 1]) == byte % 16
  }
}

// Writes each byte as two digits.
pub fn to_digits(bytes: [u8]) -> List<u8> {
  claim result.size == 2 * bytes.size
  claim every byte in result { is_digit(byte) }
  claim spells(result, bytes)

  var digits = List<u8>()
  for byte in bytes {
    digits.push(digit_for(byte / 16))
    digits.push(digit_for(byte % 16))
  }

  digits
}

pub fn from_digits(digits: [u8]) -> List<u8>? {
  claim every written: [u8] {
    if spells(digits, written) { result == written }
  }

  if digits.size % 2 != 0 { return none }
  var bytes = List<u8>()
  for pair in digits.chunks(2) {
    bytes.push((try value_of(pair[0])) * 16 + (try value_of(pair[1])))
  }

  bytes
}

expect to_digits([0x00, 0x9f, 0xa0]) == "009FA0"
expect from_digits("9f") is none and from_digits("9") is none

test "digits read back" (bytes: List<u8>) { expect from_digits(to_digits(bytes)) == bytes }
