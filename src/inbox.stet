// The part of a file that has arrived and been acknowledged. It's kept unquoted and by position, so
// a new quoting or a new packet length doesn't disturb it.
import crc
import sha256

pub const max_file_size = 64 << 20

pub type FileSize = Int where 0 <= it <= max_file_size

// What the sender says about a file before it sends it.
pub data Summary { size: FileSize, check: u32 }

pub fn summarize(file: [u8]) -> Summary {
  require file.size <= max_file_size

  Summary { size: file.size, check: crc.crc32(0, file) }
}

// Stands for the start of a file or all of it, to tell whether it can be resumed or skipped. A
// CRC-32 wouldn't do, since images that carry their own may all have the same.
pub data Prefix { size: FileSize, digest: [u8; 32] }

pub fn prefix_of(bytes: [u8]) -> Prefix {
  require bytes.size <= max_file_size

  Prefix { size: bytes.size, digest: sha256.sha256(bytes) }
}

pub type Inbox { pub readonly expected: Summary, pub readonly bytes: List<u8> }
  claim @bytes.size <= @expected.size

// `bytes` is what an earlier call has moved.
pub fn Inbox.new(expected: Summary, take bytes: List<u8> = []) -> Inbox {
  require bytes.size <= expected.size

  bytes.reserve(expected.size - bytes.size)
  Inbox { expected, bytes }
}

// If an acknowledgment was lost, the sender may go over old ground, and in pieces of another size.
// Returns false for a piece that would leave a gap or run past the end.
pub fn Inbox.add(edit self, offset: FileSize, piece: [u8]) -> Bool {
  claim result == (offset <= (old @bytes).size and offset + piece.size <= @expected.size)
  claim @expected == old @expected

  // What was acknowledged is never lost or changed.
  claim @bytes.starts_with(old @bytes)
  claim if result { @bytes.size >= offset + piece.size } else { @bytes == old @bytes }

  // However the pieces of a file overlap, they add up to the start of that file.
  claim every file: [u8] {
    if file.starts_with(old @bytes) and offset <= file.size and file[offset..].starts_with(piece) {
      file.starts_with(@bytes)
    }
  }

  if offset > @bytes.size or piece.size > @expected.size - offset { return false }
  known = @bytes.size - offset
  if known < piece.size { @bytes.extend(piece[known..]) }
  true
}

// Returns none unless all of the file is here, and matches its sender's check.
pub fn Inbox.into_file(take self) -> List<u8>? {
  claim if result is some(file) {
    file == (old self).bytes and summarize(file) == (old self).expected
  }

  if summarize(@bytes) == @expected { take @bytes } else { none }
}

test "pieces may overlap, but not leave a gap or run over" {
  var inbox = Inbox(summarize("abcdef"))
  expect inbox.add(0, "abc") and inbox.add(0, "a") and inbox.add(1, "bcd")
  expect not inbox.add(5, "f") and not inbox.add(4, "efg")
  expect inbox.add(4, "ef") and inbox.into_file() == copy "abcdef".bytes
}

test "a file that's short or wrong isn't handed over" {
  var inbox = Inbox(summarize("abc"))
  expect inbox.add(0, each("ab", "abd")) and inbox.into_file() is none
}
