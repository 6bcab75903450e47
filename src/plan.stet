// What the two ends agree on for a file, and the data packets that follow from it.
import ./alphabet { from_digits, is_framing, to_digits }
import ./inbox { FileSize }
import ./lane { Lane }
import ./packet { Length }
import ./quoting { Quoting }

// A data packet's body is its place in the file, in this many digits, and then the quoted bytes.
const offset_size = 8

pub const overhead = packet.overhead + offset_size
pub const min_room = 2  // enough for any one byte of a file

// How many quoted bytes a packet may hold.
pub type Room = Int where min_room <= it <= packet.max_length - overhead

pub data Plan { quoting: Quoting, length: Length }

pub fn Plan.lane(self) -> Lane { Lane { unsafe: @quoting.unsafe, length: @length } }

pub fn Plan.room(self) -> Room { @length - overhead }

// A piece of a file, and how many bytes its quoting added.
pub data Chunk { offset: FileSize, bytes: List<u8>, extra: Size }

pub fn offset_digits(offset: FileSize) -> List<u8> { to_digits(u32(offset).be_bytes()) }

// Returns the body of the data packet that starts at `offset`, and what that carries.
pub fn Plan.pack(self, file: [u8], offset: FileSize, room: Room) -> (List<u8>, Chunk) {
  require offset <= file.size

  spec body = result.0
  spec chunk = result.1
  claim every byte in body { not @quoting.unsafe.has(byte) and not is_framing(byte) }
  claim offset_size <= body.size and body.size + packet.overhead <= @length
  claim @quoting.meaning(body[offset_size..]) == chunk.bytes
  claim file[offset..].starts_with(chunk.bytes) and (chunk.bytes.size > 0 or offset == file.size)
  claim chunk.extra == @quoting.cost(chunk.bytes)

  // It keeps to the room, and the least room parts any two bytes that a line dislikes side by side.
  claim body.size - offset_size <= room
  claim if room == min_room { chunk.bytes.size <= 1 }

  // The other end accepts it, and reads the same bytes at the same place.
  claim @unpack(body) == chunk and chunk.offset == offset

  end = if room == min_room { min(offset + 1, file.size) } else { file.size }
  piece = @quoting.fill(file[offset..end], min(room, @room()))
  bytes = file[offset..offset + piece.taken]
  (
    offset_digits(offset) + piece.wire,
    Chunk { offset, bytes, extra: piece.wire.size - piece.taken },
  )
}

pub fn Plan.unpack(self, body: [u8]) -> Chunk? {
  claim if result is some(chunk) { @quoting.meaning(body[offset_size..]) == chunk.bytes }
  claim never panics

  offset = try FileSize.of(try (try from_digits(try body.slice(0, offset_size))).be32(0))
  bytes = try @quoting.unquote(body[offset_size..])
  Chunk { offset, extra: body.size - offset_size - bytes.size, bytes }
}

// Returns the escape sequence that a gateway sees in a packet of just this byte, if it sees one. An
// offset that ends in an escape may make one with a byte that isn't quoted.
pub fn Plan.sequence_at(self, offset: FileSize, byte: u8) -> List<u8>? {
  body = offset_digits(offset) + @quoting.fill([byte], min_room).wire
  pair = body.last_items(2)
  if @quoting.unquote(pair)?.size == 1 { copy pair } else { none }
}

// What it took to move a file.
pub data Report {
  size: Size = 0,
  extra: Size = 0,  // the bytes that quoting added
  packets: Size = 0,
  resent: Size = 0,
  renegotiations: Size = 0,
}

pub Report is Shown {
  fn text(self) -> Text {
    percent = if @size == 0 { 0.0 } else { 100.0 * F64(@extra) / F64(@size) }
    [
      "{@size.with_noun("byte", "bytes")} in {@packets.with_noun("packet", "packets")}",
      "quoting added {@extra.with_commas()} ({percent.to_fixed(1)}%)",
      "{@resent.with_commas()} resent",
      @renegotiations.with_noun("renegotiation", "renegotiations"),
    ].join(", ")
  }
}
