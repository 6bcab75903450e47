// A console gateway for the tests, which stands between a caller and the simulated server.
import random
import ../alphabet { all_bytes }
import ../lane
import ./samples { controls }

// What the gateway does to the bytes that go one way.
pub data Channel {
  swallowed: List<u8> = [],
  clears_top_bit: Bool = false,
  hangs_up_on: List<u8> = [],  // The test fails if it sees one, after any clearing of the top bit.
  line_limit: Int? = none,
  cr_becomes: List<u8> = ['\r'],
  lf_becomes: List<u8> = ['\n'],
  noise: Int? = none,  // It changes one byte in this many.
  swallowed_pair: (u8, u8)? = none,  // It swallows the second if that follows the first.
  swallowed_before: (u8, u8)? = none,  // It swallows the first if the second follows it.
  lost_pair: (u8, u8)? = none,  // It drops all that's sent along with these two, side by side.
  flaky: u8? = none,  // It swallows one in twenty of these.
  swallows_every: Int? = none,  // It swallows the last of each so many bytes that it counts.
  counts_only: u8? = none,
  counts_each_line: Bool = false,  // It starts its count again at each line ending.
  interrupt: u8? = none,  // This one throws away all that was sent along with it, up to there.
  loses_data: Bool = false,  // It drops each data packet on its way to the server.
  spoils_data_at: Int? = none,  // It swallows this byte of each data packet, counting from 0.
  obeys_xoff: Bool = false,  // From XOFF until XON, nothing goes the other way. It swallows both.
  passes_flow_control: Bool = false,  // It passes them on as well.
  ignores_xons: Size = 0,  // Noise spoils this many of the XONs that would restart it.
  has_paused: Bool = false,
  times_left_paused: Size = 0,
  previous: u8 = 0,
  column: Int = 0,
  counted: Int = 0,
  rng: random.Rng = random.new(1),
  offered: List<u8> = [],  // all that it has been given
}

pub fn Channel.carry(edit self, bytes: [u8]) -> List<u8> {
  @offered.extend(bytes)
  if @loses_data and bytes.starts_with(":C") { return [] }
  if @lost_pair is some((first, second)) and bytes.contains([first, second]) { return [] }
  var output = List<u8>()
  for at, sent in bytes {
    if @spoils_data_at == at and (bytes.starts_with(":3") or bytes.starts_with(":C")) { continue }
    if @swallowed_before is some((first, second)) and bytes[at..].starts_with([first, second]) {
      continue
    }

    var byte = if @clears_top_bit { sent & 0x7f } else { sent }
    expect not @hangs_up_on.has(byte)
    if @noise is some(odds) and @rng.below(odds) == 0 { byte ^= u8(1 + @rng.below(255)) }
    if @flaky == byte and @rng.below(20) == 0 { continue }
    if @counts_each_line and byte == '\n' { @counted = 0 }
    if @swallows_every is some(period) and (@counts_only is none or @counts_only == byte) {
      @counted += 1
      if @counted % period == 0 { continue }
    }

    if byte == 0x11 and @has_paused and @ignores_xons > 0 {
      @ignores_xons -= 1
      continue
    }

    if @obeys_xoff and byte is 0x11 | 0x13 and not @swallowed.has(byte) {
      @has_paused = byte == 0x13
      if not @passes_flow_control { continue }
    }

    if @interrupt == byte {
      output.clear()
      continue
    }

    @column = if byte is '\r' | '\n' { 0 } else { @column + 1 }
    is_cut = @line_limit is some(limit) and @column > limit
    is_in_pair = @swallowed_pair == (replace(edit @previous, byte), byte)
    if is_cut or is_in_pair or @swallowed.has(byte) { continue }
    match byte {
      '\r' => output.extend(@cr_becomes)
      '\n' => output.extend(@lf_becomes)
      else => output.push(byte)
    }
  }

  if @has_paused { @times_left_paused += 1 }
  output
}

// All that a row of gateways can make of a CR or an LF by dropping, swapping and padding them. If
// one pads an ending and the next drops it, only the NULs are left.
pub type Ending = List<EndingPart> where it.size <= 4

pub table EndingPart | byte: u8 {
  cr                 | '\r'
  lf                 | '\n'
  nul                | 0
}

pub fn translating(cr: Ending, lf: Ending) -> Channel {
  Channel { cr_becomes: cr.map(part => part.byte), lf_becomes: lf.map(part => part.byte) }
}

pub type NoisePeriod = Int where 300 <= it <= 3000

pub fn awkward() -> Channel {
  Channel { swallowed: controls(), clears_top_bit: true, line_limit: 72 }
}

pub fn digits_only() -> Channel {
  Channel { swallowed: all_bytes.filter(lane.can_be_unsafe), line_limit: 32 }
}

// An interrupt makes the patterns that it flushes depend on their tries alone.
pub table Flaw | unsafe: Str {
  flawless     | "none"
  awkward      | "00-09 0b-0c 0e-1f 7f-ff"
  flushes      | "03"
}

pub fn Flaw.channel(self, noise: Int, seed: u64) -> Channel {
  flawed = match self {
    :flawless => Channel {}
    :awkward => awkward()
    :flushes => Channel { interrupt: 0x03 }
  }

  Channel { ..flawed, noise, rng: random.new(seed) }
}
