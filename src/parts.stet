// What has arrived of a file, kept on its receiver's disk in case the call drops. Nothing here is
// trusted to be right, since a part is compared with the file before anything is resumed from it.
import codec
import file_details
import io
import sha256
import ./inbox { max_file_size }
import ./message { Name }

// A call takes over a part that holds other bytes once it has received this many while the part
// stood still. That's well within the 64 KiB that a dead call may cost.
const patience = 16 << 10

const block_size = 4096

// It's hidden, so no caller can name it.
pub type PartName = Text where is_part_name(it)

fn is_part_name(name: Str) -> Bool {
  name.size == 76 and name.starts_with(".ferry-") and name.ends_with(".part") and not name.has('/')
}

// A file's own name may be too long to add anything to.
pub fn name_for(name: Name) -> PartName { ".ferry-{codec.hex(sha256.sha256(name))}.part" }

// Returns no bytes if the name has no part that can be read.
pub fn load(root: Path, name: Name) -> List<u8> {
  claim result.size <= max_file_size
  claim before io.Folder.open_to_read(folder) { folder == root }
  claim before io.Folder.open(_, opened) { is_part_name(opened) }
  claim never uses files except [
    io.File.read_exact,
    io.File.size,
    io.Folder.open,
    io.Folder.open_to_read,
  ]

  {
    file = io.Folder.open_to_read(root).open(name_for(name))
    file.read_exact(0, min(file.size(), max_file_size)) else List<u8>()
  } catch e {
    if e.reason is not :missing { Log.line("couldn't read a part: {e}") }
    List<u8>()
  }
}

pub fn remove(root: Path, name: PartName) {
  claim before io.Folder.open_to_edit(folder) { folder == root }
  claim before io.Folder.remove(_, removed, _) { is_part_name(removed) }
  claim never uses files except [io.Folder.open_to_edit, io.Folder.remove]

  io.Folder.open_to_edit(root).remove(name, durable: false)
}

// Removes the name's part, if it has one and the disk allows it.
pub fn discard(root: Path, name: Name) {
  remove(root, name_for(name)) catch e { Log.line("couldn't remove a part: {e}") }
}

// Saves the whole file by `save`, and then discards its part. If the disk can't hold both, the part
// goes first, since keeping it mustn't cost the file.
pub fn make_way_for(root: Path, name: Name, save: fn() fails io.Error) {
  save() catch io.Error { reason: :full, .. } {
    discard(root, name)
    save()
  }

  discard(root, name)
}

// Keeps one call's bytes in a name's part. Several calls may be moving that name, so a part only
// ever grows, by bytes from a call that agrees with all of it, or else is replaced by a new file.
pub type Keeper {
  root: Path,
  name: PartName,
  useless_beside: Path?,  // Once there's a file here, there's nothing to resume.
  opened: Opened? = none,
  has_failed: Bool = false,
}

type Opened {
  file: io.File,
  agreed: Size = 0,            // So many of its first bytes are known to be this call's too.
  rival: (Int, Size)? = none,  // If it differs, its size, and this call's when it last grew.
}

pub fn Keeper.new(root: Path, name: Name, useless_beside: Path? = none) -> Keeper {
  Keeper { root, name: name_for(name), useless_beside }
}

// Takes all that has arrived so far. It doesn't wait, so no other call of this process comes
// between its look at the part and its write.
pub fn Keeper.keep(edit self, arrived: [u8]) {
  // It opens and removes nothing but a part, directly in its folder.
  claim before io.Folder.open_to_edit(folder) { folder == old @root }
  claim before io.Folder.open_to_write(_, name, _, _, _) { is_part_name(name) }
  claim before io.Folder.create_new(_, name, _, _, _) { is_part_name(name) }
  claim never uses files except [
    file_details.metadata_of,
    io.File.read_exact,
    io.File.write_at,
    io.Folder.create_new,
    io.Folder.open_to_edit,
    io.Folder.open_to_write,
    io.Folder.stat,
    io.exists,
    remove,
  ]

  if @has_failed or arrived.is_empty() { return }
  @write(arrived) catch e {
    Log.line("couldn't keep a part: {e}")
    @has_failed = true
  }
}

fn Keeper.write(edit self, arrived: [u8]) {
  size = @size_of_opened() else @reopen() else return @start_anew(arrived)
  edit opened = @opened else panic("only an open part has a size")
  if opened.agrees_with(arrived.first_items(size)) {
    if size < arrived.size { opened.file.write_at(size, arrived[size..]) }
    opened.agreed = arrived.size
  } else if opened.is_abandoned(size, arrived.size) {
    @start_anew(arrived)
  }
}

// Returns none if it has been removed, or has a second name, which a write would change too.
fn Keeper.size_of_opened(self) -> Int? {
  opened = try @opened
  details = file_details.metadata_of(opened.file)
  if details.links == 1 { details.size } else { none }
}

// Opens the part that's there now, and returns its size. No link is followed.
fn Keeper.reopen(edit self) -> Int? {
  folder = io.Folder.open_to_edit(@root)
  if folder.stat(@name)?.kind != :file { return none }
  @opened = Opened { file: folder.open_to_write(@name, create: false) }
  @size_of_opened()
}

fn Keeper.start_anew(edit self, arrived: [u8]) {
  @opened = none
  if @useless_beside is some(path) and io.exists(path) { return }
  remove(@root, @name)
  file = io.Folder.open_to_edit(@root).create_new(@name, replacing: none, mode: 0o600)
  file.write_at(0, arrived)
  @opened = Opened { file, agreed: arrived.size }
}

// Returns true if the part begins with these bytes.
fn Opened.agrees_with(edit self, bytes: [u8]) -> Bool {
  while @agreed < bytes.size {
    block = bytes[@agreed..].first_items(block_size)
    if @file.read_exact(@agreed, block.size) is not some(kept) or kept != block { return false }
    @agreed += block.size
  }

  true
}

fn Opened.is_abandoned(edit self, size: Int, arrived: Size) -> Bool {
  if @rival is some((seen, since)) and seen == size { return arrived - since >= patience }
  @rival = (size, arrived)
  false
}
