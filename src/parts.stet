// What has arrived of a file, kept on its receiver's disk in case the call drops. Nothing here is
// trusted to be right, since a part is compared with the file before anything is resumed from it.
import codec
import io
import sha256
import ./inbox { max_file_size }
import ./message { Name }
import ./quota { Spare }

const block_size = 4096

// It's hidden, so no caller can name it.
pub type PartName = Text where is_part_name(it)

pub fn is_part_name(name: Str) -> Bool {
  name.size == 76 and name.starts_with(".ferry-") and name.ends_with(".part") and not name.has('/')
}

// A file's own name may be too long to add anything to.
pub fn name_for(name: Name) -> PartName { ".ferry-{codec.hex(sha256.sha256(name))}.part" }

// Returns no bytes if the name has no part that can be read.
pub fn load(root: Path, name: Name) -> List<u8> {
  claim result.size <= max_file_size
  claim before io.Folder.open_to_read(folder) { folder == root }
  claim before io.Folder.open(_, opened) { is_part_name(opened) }
  claim never uses files except [
    io.File.read_exact,
    io.File.size,
    io.Folder.open,
    io.Folder.open_to_read,
  ]

  {
    file = io.Folder.open_to_read(root).open(name_for(name))
    file.read_exact(0, min(file.size(), max_file_size)) else List<u8>()
  } catch e {
    if e.reason is not :missing { Log.line("couldn't read a part: {e}") }
    List<u8>()
  }
}

pub fn remove(root: Path, name: PartName) {
  claim before io.Folder.open_to_edit(folder) { folder == root }
  claim before io.Folder.remove(_, removed, _) { is_part_name(removed) }
  claim never uses files except [io.Folder.open_to_edit, io.Folder.remove]

  io.Folder.open_to_edit(root).remove(name, durable: false)
}

// Removes the name's part, if it has one and the disk allows it.
pub fn discard(root: Path, name: Name) {
  remove(root, name_for(name)) catch e { Log.line("couldn't remove a part: {e}") }
}

// Saves a whole file of this size by `save`, and then discards its part. No part may cost the file,
// so if the disk is full its own goes first, and then others.
pub fn make_way_for(root: Path, name: Name, size: Size, save: fn() fails io.Error) {
  var has_own_part = true
  loop {
    save() catch io.Error(e) {
      if e.reason is not :full { fail e }
      if has_own_part { discard(root, name) } else if not clear_room(root, size) { fail e }
      has_own_part = false
      continue
    }

    return discard(root, name)
  }
}

// Removes the least recently written parts, in use or not, to make room for a file that didn't fit.
// Returns false if that can't be done.
fn clear_room(root: Path, size: Size) -> Bool {
  {
    folder = io.Folder.open_to_read(root)
    var spares = List<Spare>()
    for entry in folder.list_names() {
      name = PartName.of(entry) else continue
      if folder.stat(name) is some(stat) and stat.kind is :file {
        spares.push(Spare { name, cost: stat.size.round_up(block_size), written: stat.modified })
      }
    }

    // Whatever the disk says is free, the save has shown that it's not enough.
    lacking = if Disk.free_space(folder.handle) is :ok(free) { max(size - free, 1) } else { 1 }
    for spare in quota.parts_to_remove(spares, lacking) else return false {
      remove(root, spare.name)
    }

    true
  } catch e {
    Log.line("couldn't remove a part: {e}")
    false
  }
}
