// What is known about one direction of a line.
import ./alphabet
import ./packet { Length }

pub table Direction | title: Str {
  down              | "to the caller"
  up                | "to the server"
}

// The protocol can't do without the other bytes, so it's no use finding fault with them.
pub fn can_be_unsafe(byte: u8) -> Bool {
  not alphabet.is_digit(byte) and not alphabet.is_framing(byte)
}

// The bytes that were found unsafe.
pub type Unsafe { bytes: Set<u8> = Set() }
  claim every byte in @bytes { can_be_unsafe(byte) }

pub fn Unsafe.new() -> Unsafe { Unsafe {} }

// Returns none if any of the bytes is one that the protocol needs.
pub fn Unsafe.of(bytes: [u8]) -> Unsafe? {
  claim (result is not none) == bytes.all(can_be_unsafe)
  claim if result is some(unsafe) {
    every byte: u8 { unsafe.has(byte) == bytes.has(byte) }
  }

  var unsafe = Unsafe()
  for byte in bytes {
    if not can_be_unsafe(byte) { return none }
    unsafe.bytes.add(byte)
  }

  unsafe
}

pub fn Unsafe.has(self, byte: u8) -> Bool { @bytes.has(byte) }

pub fn Unsafe.size(self) -> Size { @bytes.size }

// Whatever was found unsafe in `earlier` is still unsafe.
pub spec fn Unsafe.includes(self, earlier: Unsafe) -> Bool {
  every byte: u8 {
    if earlier.has(byte) { @has(byte) }
  }
}

pub spec fn Unsafe.is_absent_from(self, bytes: [u8]) -> Bool {
  every byte in bytes { not @has(byte) }
}

// To add what a line is found to need, use `flow.rule_out`.
pub fn Unsafe.add(edit self, byte: u8) {
  require can_be_unsafe(byte)

  claim every other: u8 { @has(other) == (other == byte or (old self).has(other)) }

  @bytes.add(byte)
}

pub fn Unsafe.add_all(edit self, more: Unsafe) {
  claim every byte: u8 { @has(byte) == (more.has(byte) or (old self).has(byte)) }

  @bytes.add_all(more.bytes)
}

pub fn Unsafe.has_all(self, other: Unsafe) -> Bool {
  claim result == @includes(other)

  @bytes.has_all(other.bytes)
}

pub Unsafe is Shown {
  // Lists the bytes in hex, as in "00-1f 7f".
  fn text(self) -> Text {
    var ranges = List<Text>()
    for run in alphabet.all_bytes.chunks_by(byte => @has(byte)) {
      if not @has(run[0]) { continue }
      (first, last) = (run[0].hex(2), run[run.size - 1].hex(2))
      ranges.push(if run.size == 1 { first } else { "{first}-{last}" })
    }

    if ranges.is_empty() { "none" } else { ranges.join(" ") }
  }
}

pub Unsafe is FromText {
  misfit = "must be bytes in hex, such as 00-08,1d, and not CR, LF, 0-9, A-F or a colon"

  fn read(text: Str) -> Unsafe? {
    if text == "none" { return Unsafe() }
    var bytes = List<u8>()
    for range in text.replace(",", " ").words() {
      (first, last) = range.cut('-')
      (low, high) = (try read_byte(first), try read_byte(last else first))
      if low > high { return none }
      bytes.append(alphabet.bytes_where(byte => low <= byte <= high))
    }

    Unsafe.of(bytes)
  }
}

fn read_byte(hex: Str) -> u8? { u8.of(try hex.parse_digits(16)) }

pub data Lane { unsafe: Unsafe, length: Length }

pub Lane is Shown {
  fn text(self) -> Text { "packets of up to {@length} bytes, unsafe bytes: {@unsafe}" }
}

expect "{Unsafe.of([0x7f, 2, 0, 1, 0xff]) else panic("none is needed")}" == "00-02 7f ff"
expect Unsafe.of([0, each('7', 'F', ':', '\n')]) is none
expect Unsafe.read("1d,11-13") == Unsafe.of([0x11, 0x12, 0x13, 0x1d])
expect Unsafe.read(each("100", "13-11", "0-", "00-1f", "x")) is none

test "a list of unsafe bytes reads back" (unsafe: Unsafe) {
  expect Unsafe.read("{unsafe}") == unsafe
}
