// What has arrived of a file, kept on its receiver's disk in case the call drops. Nothing here is
// trusted to be right, since a part is compared with the file before anything is resumed from it.
import codec
import io
import sha256
import ./inbox { max_file_size }
import ./message { Name }

// It's hidden, so no caller can name it.
pub type PartName = Text where is_part_name(it)

pub fn is_part_name(name: Str) -> Bool {
  name.size == 76 and name.starts_with(".ferry-") and name.ends_with(".part") and not name.has('/')
}

// A file's own name may be too long to add anything to.
pub fn name_for(name: Name) -> PartName { ".ferry-{codec.hex(sha256.sha256(name))}.part" }

// Returns no bytes if the name has no part that can be read.
pub fn load(root: Path, name: Name) -> List<u8> {
  claim result.size <= max_file_size
  claim before io.Folder.open_to_read(folder) { folder == root }
  claim before io.Folder.open(_, opened) { is_part_name(opened) }
  claim never uses files except [
    io.File.read_exact,
    io.File.size,
    io.Folder.open,
    io.Folder.open_to_read,
  ]

  {
    file = io.Folder.open_to_read(root).open(name_for(name))
    file.read_exact(0, min(file.size(), max_file_size)) else List<u8>()
  } catch e {
    if e.reason is not :missing { Log.line("couldn't read a part: {e}") }
    List<u8>()
  }
}

pub fn remove(root: Path, name: PartName) {
  claim before io.Folder.open_to_edit(folder) { folder == root }
  claim before io.Folder.remove(_, removed, _) { is_part_name(removed) }
  claim never uses files except [io.Folder.open_to_edit, io.Folder.remove]

  io.Folder.open_to_edit(root).remove(name, durable: false)
}

// Removes the name's part, if it has one and the disk allows it.
pub fn discard(root: Path, name: Name) {
  remove(root, name_for(name)) catch e { Log.line("couldn't remove a part: {e}") }
}
