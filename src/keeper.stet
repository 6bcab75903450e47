// Writes a name's part as its file arrives, beside any other calls that are moving that name.
import file_details
import io
import system { FileTime }
import ./message { Name }
import ./parts { PartName, is_part_name }

// A call takes over a part that holds other bytes once it has received this many while the part
// stood still. That's well within the 64 KiB that a dead call may cost.
const bytes_to_take_over = 16 << 10

// A part is compared with what has arrived in pieces of this size.
const piece_size = 4096

// Keeps one call's bytes in a name's part. Several calls may be moving that name, so a part only
// ever grows, by bytes from a call that agrees with all of it, or else is replaced by a new file.
//
// It never holds the part open between writes. Its call may die unnoticed, and a removed file keeps
// its room on the disk until it's closed.
pub type Keeper {
  root: Path,
  name: PartName,
  useless_beside: Path?,  // Once there's a file here, there's nothing to resume.
  folder: io.Folder? = none,
  seen: Seen? = none,
  has_failed: Bool = false,
}

// The part as this call last saw it.
type Seen {
  stat: io.Stat,
  folder_written: FileTime?,   // when the folder had last changed
  agreed: Size = 0,            // So many of its first bytes are known to be this call's too.
  rival: (Int, Size)? = none,  // If it differs, its size, and this call's when it last grew.
}

pub fn Keeper.new(root: Path, name: Name, useless_beside: Path? = none) -> Keeper {
  Keeper { root, name: parts.name_for(name), useless_beside }
}

// Takes all that has arrived so far. It doesn't wait, so no other call of this process comes
// between its look at the part and its write.
pub fn Keeper.keep(edit self, arrived: [u8]) {
  // It opens and removes nothing but a part, directly in its folder.
  claim before io.Folder.open_to_edit(folder) { folder == old @root }
  claim before io.Folder.open_to_write(_, name, _, _, _) { is_part_name(name) }
  claim before io.Folder.create_new(_, name, _, _, _) { is_part_name(name) }
  claim never uses files except [
    file_details.metadata_of,
    io.File.read_exact,
    io.File.stat,
    io.File.write_at,
    io.Folder.create_new,
    io.Folder.open_to_edit,
    io.Folder.open_to_write,
    io.Folder.stat,
    io.exists,
    parts.remove,
  ]

  if @has_failed or arrived.is_empty() { return }
  @write(arrived) catch e {
    Log.line("couldn't keep a part: {e}")
    @has_failed = true
  }
}

fn Keeper.write(edit self, arrived: [u8]) {
  folder = @folder.take() else io.Folder.open_to_edit(@root)
  part = open_if_file(folder, @name)
  if part is some(file) and extend(folder, file, edit @seen, arrived) {
    @folder = folder
  } else {
    @start_anew(part, arrived)
  }
}

fn Keeper.start_anew(edit self, take replaced: io.File?, arrived: [u8]) {
  if @useless_beside is some(path) and io.exists(path) { return }
  parts.remove(@root, @name)
  folder = io.Folder.open_to_edit(@root)
  file = folder.create_new(@name, replacing: none, mode: 0o600)

  // Until now that has kept its inode from the new part, so other calls can tell the two apart.
  _ = take replaced
  file.write_at(0, arrived)
  @seen = Seen { stat: file.stat(), folder_written: folder.stat()?.modified, agreed: arrived.size }
}

// No link is followed.
fn open_if_file(folder: io.Folder, name: PartName) -> io.File? {
  folder.open_to_write(name, create: false) catch e {
    if e.reason is :missing | :link | :not_file | :is_folder { return none }
    fail e
  }
}

// Adds to the part, if it agrees. Returns false if it has to be made anew, as it does if it has a
// second name, which a write would change too.
fn extend(folder: io.Folder, file: io.File, edit last: Seen?, arrived: [u8]) -> Bool {
  details = file_details.metadata_of(file)
  if details.kind != :file or details.links != 1 { return false }

  var seen = recognize(last, folder, file.stat())
  size = seen.stat.size
  var is_usable = true
  if not seen.agrees_with(file, arrived.first_items(size)) {
    is_usable = not seen.is_abandoned(size, arrived.size)
  } else if size < arrived.size {
    file.write_at(size, arrived[size..])
    seen = Seen { ..seen, stat: file.stat(), agreed: arrived.size }
  }

  last = seen
  is_usable
}

// Returns what's still known of the part. One that's made after a discard may get the old one's
// inode, so if another call has written to it, only an unchanged folder shows that it hasn't been
// replaced.
fn recognize(last: Seen?, folder: io.Folder, stat: io.Stat) -> Seen {
  if last is some(seen) and seen.stat == stat { return seen }
  folder_written = folder.stat()?.modified
  if last is some(seen) and seen.stat.is_same_file(stat) and seen.folder_written == folder_written {
    return Seen { ..seen, stat }
  }

  Seen { stat, folder_written }
}

// Returns true if the part begins with these bytes.
fn Seen.agrees_with(edit self, part: io.File, bytes: [u8]) -> Bool {
  while @agreed < bytes.size {
    piece = bytes[@agreed..].first_items(piece_size)
    if part.read_exact(@agreed, piece.size) is not some(kept) or kept != piece { return false }
    @agreed += piece.size
  }

  true
}

fn Seen.is_abandoned(edit self, size: Int, arrived: Size) -> Bool {
  if @rival is some((seen, since)) and seen == size { return arrived - since >= bytes_to_take_over }
  @rival = (size, arrived)
  false
}
