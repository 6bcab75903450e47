// Saves a whole file at either end, on a disk that parts may have filled.
import io
import ./message { Name }
import ./parts
import ./room { Usage }

// A file takes up a whole number of these on the disk.
const disk_block_size = 4096

// Saves a file of this size by `write`, and then discards its part. No part may cost the file, so
// if the disk is full its own goes first, and then others.
pub fn save(root: Path, name: Name, size: Size, write: fn() fails io.Error) {
  var has_own_part = true
  loop {
    write() catch io.Error(e) {
      if e.reason is not :full { fail e }
      if has_own_part { parts.discard(root, name) } else if not clear_room(root, size) { fail e }
      has_own_part = false
      continue
    }

    return parts.discard(root, name)
  }
}

// Removes the least recently written parts, in use or not, to make room for a file that didn't fit.
// Returns false if that can't be done.
fn clear_room(root: Path, size: Size) -> Bool {
  {
    folder = io.Folder.open_to_read(root)
    names = folder.list_names().filter(name => parts.is_part_name(name))
    var usage = Usage {}
    usage.count(root, names, bytes => bytes.round_up(disk_block_size))

    // Whatever the disk says is free, the save has shown that it's not enough.
    lacking = if Disk.free_space(folder.handle) is :ok(free) { max(size - free, 1) } else { 1 }
    for spare in room.parts_to_remove(usage.spares, lacking) else return false {
      parts.remove(root, spare.name)
    }

    true
  } catch e {
    Log.line("couldn't remove a part: {e}")
    false
  }
}
