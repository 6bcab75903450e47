// Numbered, checked packets, and how to find them among whatever else a terminal sends.
//
//     :  kind (1 digit)  number (2 digits)  body  CRC-32 (8 digits)  :  CR LF
import crc
import ./alphabet { from_digits, is_digit, is_framing, mark, to_digits }

// Lengths count a line's bytes from mark to mark, without its ending.
pub const min_length = 32
pub const max_length = 1024

pub type Length = Int where min_length <= it <= max_length

pub const header_size = 3
pub const check_size = 8

// The part of a packet's length that isn't its body.
pub const overhead = 2 + header_size + check_size

pub type BodySize = Int where 1 <= it <= max_length - overhead

// Each call has a tag, which is mixed into its packets' checks, so that no other call's can pass.
// It's never 0, since that would pass what older builds have left on a line.
pub type Tag = u32 where it > 0

pub fn new_tag() -> Tag { u32(1 + Random.below(0xffff_ffff)) }

// Each end has kinds of its own, so that it can ignore a terminal's echo. A folded packet is broken
// into lines of `min_length`, which lets it cross a line that hasn't been measured. A greeting is
// how the server learns the tag, so it has none.
pub table Kind   | digit: u8 | is_folded: Bool | is_tagged: Bool {
  request        | '1'       | true            | true
  probe_down     | '2'       | false           | true
  data_down      | '3'       | false           | true
  greeting       | '4'       | true            | false
  reply          | 'A'       | true            | true
  probe_up       | 'B'       | false           | true
  data_up        | 'C'       | false           | true
  nak            | 'D'       | true            | true
  greeting_reply | 'E'       | true            | false
}

// What's mixed into its check. Returns none if that's the call's tag, and it isn't known yet.
fn Kind.mask(self, tag: Tag?) -> u32? {
  if @is_tagged { u32(try tag) } else { 0 }
}

fn kind_of(digit: u8) -> Kind? { Kind.all.first_where(kind => kind.digit == digit) }

pub data Packet { kind: Kind, number: u8, body: List<u8> }

// Returns the bytes to send.
pub fn Packet.encode(self, tag: Tag?) -> List<u8> {
  // Apart from its body, a packet has only bytes that every line has to carry.
  claim every byte in result { is_digit(byte) or is_framing(byte) or @body.has(byte) }
  claim every byte in @body { result.has(byte) }

  checked = [@kind.digit] + to_digits([@number]) + @body
  mask = @kind.mask(tag) else panic("only a greeting is sent before the tag is known")
  check = crc.crc32(0, checked) ^ mask
  whole = [mark] + checked + to_digits(check.be_bytes()) + [mark]
  prove every byte in @body { whole.has(byte) }
  var lines = List<u8>()
  for at, byte in whole {
    invariant every earlier in whole[..at] { lines.has(earlier) }

    if @kind.is_folded and at > 0 and at % min_length == 0 { lines.extend("\r\n") }
    lines.push(byte)
  }

  lines + "\r\n".bytes
}

// A packet as it arrived. If it isn't intact, even its kind and its number are only a guess.
pub data Arrival {
  packet: Packet,
  is_intact: Bool,
  is_leftover: Bool = false,  // It's known to be from another call, and not just damaged.
}

// A packet's check, and the tag under which that would be right.
type Seal { check: u32, tag: u32 }

fn seal_of(frame: [u8]) -> Seal? {
  end = frame.size - check_size
  if end < header_size { return none }
  check = try from_digits(frame[end..])?.be32(0)
  Seal { check, tag: check ^ crc.crc32(0, frame[..end]) }
}

pub type Reader {
  frame: List<u8> = [],   // what has arrived since the last mark
  foreign: Seal? = none,  // of the last packet that didn't have the call's tag
}
  claim @frame.size <= max_length

pub fn Reader.new() -> Reader { Reader {} }

// Returns none for text that doesn't begin as a packet does, such as a gateway's banner.
fn Reader.parse(edit self, tag: Tag?, ends_in_mark: Bool) -> Arrival? {
  kind = try kind_of(try @frame.first())
  number = (try from_digits(try @frame.slice(1, header_size)))[0]
  seal = if ends_in_mark { seal_of(@frame) } else { none }
  is_intact = kind.mask(tag) is some(mask) and seal?.tag == mask

  // Noise doesn't give two different packets the same tag.
  var is_leftover = false
  if kind.is_tagged and not is_intact and seal is some(foreign) {
    is_leftover = @foreign is some(last) and last.tag == foreign.tag and last.check != foreign.check
    @foreign = foreign
  }

  body = @frame[header_size..if is_intact { @frame.size - check_size } else { @frame.size }]
  Arrival { packet: Packet { kind, number, body }, is_intact, is_leftover }
}

// Returns the packets that end within `bytes`. With no tag, only a greeting can be intact.
pub fn Reader.feed(edit self, bytes: [u8], tag: Tag?) -> List<Arrival> {
  var arrivals = List<Arrival>()
  for byte in bytes {
    // A gateway may pad a line ending with NULs, and the next may drop the ending and leave them.
    // No packet begins with a NUL, and a folded one holds only digits, so these are never ours.
    if byte == 0 and (@frame.is_empty() or is_folded(@frame)) { continue }

    if not is_framing(byte) {
      // A packet that's too long loses its tail here, and so fails its check.
      if @frame.size < max_length - 2 { @frame.push(byte) }
    } else if byte == mark or not is_folded(@frame) {
      if @parse(tag, byte == mark) is some(arrival) { arrivals.push(arrival) }
      @frame.clear()
    }
  }

  arrivals
}

fn is_folded(frame: [u8]) -> Bool {
  frame.first() is some(digit) and kind_of(digit) is some(kind) and kind.is_folded
}
