// Spells any bytes with only the safe ones. A safe byte stands for itself, unless it's an escape.
// Every other value is spelled as a pair: an escape, and then any safe byte.
import ./alphabet { bytes_where, is_ascending, is_framing }
import ./lane { Unsafe }

// The pairs are handed out in order: the first escape with each safe byte, then the second, and so
// on. So both ends can work them out from the unsafe bytes and the escapes.
pub type Quoting {
  pub readonly unsafe: Unsafe,
  pub readonly escapes: List<u8>,
  safe: List<u8>,
  quoted: List<u8>,  // the values that are spelled as pairs
}
  claim every byte: u8 { @safe.has(byte) == is_safe(@unsafe, byte) }
  claim every byte: u8 {
    @quoted.has(byte) == (not @safe.has(byte) or @escapes.has(byte))
  }
  claim every escape in @escapes { @safe.has(escape) }
  claim is_ascending(@safe) and is_ascending(@escapes)
  claim 0 < @safe.size <= 256 and @escapes.size <= 256
  claim @quoted.size <= @escapes.size * @safe.size
  claim @quoted.size == 256 - @safe.size + @escapes.size
  // This comes last since it's slow to run, and tests try these claims on each value that they
  // draw.
  claim @safe.size == safe_count(@unsafe)

pub fn is_safe(unsafe: Unsafe, byte: u8) -> Bool { not unsafe.has(byte) and not is_framing(byte) }

pub spec fn safe_count(unsafe: Unsafe) -> Int {
  range_list(0, 256).count(value => is_safe(unsafe, u8.wrap(value)))
}

// A safe byte that isn't an escape spells one value, and an escape spells one for each safe byte.
pub spec fn can_spell_all(safe: Int, escapes: Int) -> Bool {
  (safe - escapes) + escapes * safe >= 256
}

// Returns none if an escape isn't safe, or if there are too few to spell every value.
pub fn Quoting.of(take unsafe: Unsafe, chosen: [u8]) -> Quoting? {
  claim if result is some(quoting) {
    identical(quoting.unsafe, unsafe)
      and every byte: u8 { quoting.escapes.has(byte) == chosen.has(byte) }
  }

  claim if chosen.all_distinct(byte => byte) and every byte in chosen { is_safe(unsafe, byte) } {
    (result is not none) == can_spell_all(safe_count(unsafe), chosen.size)
      and (result is none or result?.escapes.size == chosen.size)
  }

  if not chosen.all(byte => is_safe(unsafe, byte)) { return none }
  safe = bytes_where(byte => is_safe(unsafe, byte))
  escapes = bytes_where(byte => chosen.has(byte))
  quoted = bytes_where(byte => not is_safe(unsafe, byte) or chosen.has(byte))
  prove quoted.size == 256 - safe.size + escapes.size
  prove if chosen.all_distinct(byte => byte) { escapes.size == chosen.size } by {
    pigeonhole(chosen, byte => byte, escapes)
    pigeonhole(escapes, byte => byte, chosen)
  }

  if quoted.size > escapes.size * safe.size { return none }
  Quoting { unsafe, escapes, safe, quoted }
}

// What a receiver makes of a packet's bytes, or none if they end in the middle of a pair.
pub spec fn Quoting.meaning(self, wire: [u8]) -> [u8]? {
  first = wire.first() else return []
  row = @escapes.find(first) else return [first] + (try @meaning(wire[1..]))
  column = try @safe.find(try wire.get(1))
  [try @quoted.get(row * @safe.size + column)] + (try @meaning(wire[2..]))
}

// Whole spellings can be read one after another.
proof fn meanings_join(quoting: Quoting, front: [u8], back: [u8]) {
  decreases front.size
  claim if quoting.meaning(front) is some(first) and quoting.meaning(back) is some(second) {
    quoting.meaning(front + back) == first + second
  }

  if front.size >= 1 { meanings_join(quoting, front[1..], back) }

  if front.size >= 2 { meanings_join(quoting, front[2..], back) }
}

// How many bytes quoting adds to some data.
pub spec fn Quoting.cost(self, data: [u8]) -> Int {
  data.count(byte => not is_safe(@unsafe, byte) or @escapes.has(byte))
}

// The start of some data, quoted to fill one packet.
pub data Piece { wire: List<u8>, taken: Size }

// Quotes as much of `data` as fits in `room` bytes.
pub fn Quoting.fill(self, data: [u8], room: Size) -> Piece {
  // The packet can be read by itself, so no pair is split, and it gives back just what was taken.
  claim result.taken <= data.size and @meaning(result.wire) == data[..result.taken]

  // No unsafe byte appears in it, even as half of a pair.
  claim every byte in result.wire { not @unsafe.has(byte) and not is_framing(byte) }

  // It fits, and it's only short of full by less than a pair.
  claim result.wire.size <= room
  claim result.taken == data.size or result.wire.size + 2 > room
  claim if room >= 2 and data.size > 0 { result.taken > 0 }

  // Only the bytes that can't stand for themselves take two.
  claim result.wire.size == result.taken + @cost(data[..result.taken])

  var wire = List<u8>()
  for taken, byte in data {
    invariant @meaning(wire) == data[..taken]
    invariant wire.size == taken + @cost(data[..taken])

    spec before = wire
    if @quoted.find(byte) is some(pair) {
      if wire.size + 2 > room { return Piece { wire, taken } }
      (escape, follower) = (@escapes[pair / @safe.size], @safe[pair % @safe.size])
      prove @escapes.find(escape) == pair / @safe.size and @safe.find(follower) == pair % @safe.size
      prove @meaning([escape, follower]) == [byte]
      proof meanings_join(self, before, [escape, follower])
      wire.extend([escape, follower])
    } else {
      if wire.size + 1 > room { return Piece { wire, taken } }
      prove @meaning([byte]) == [byte]
      proof meanings_join(self, before, [byte])
      wire.push(byte)
    }
  }

  Piece { wire, taken: data.size }
}

pub fn Quoting.unquote(self, wire: [u8]) -> List<u8>? {
  claim result == @meaning(wire)

  var data = List<u8>(), at = 0
  while at < wire.size {
    if @escapes.find(wire[at]) is some(row) {
      column = try @safe.find(try wire.get(at + 1))
      data.push(try @quoted.get(row * @safe.size + column))
      at += 2
    } else {
      data.push(wire[at])
      at += 1
    }
  }

  data
}
