// The server's files. Callers can only name those that are directly in its folder.
import file_trees
import io
import tasks
import ./inbox { FileSize, max_file_size }
import ./keeper { Keeper }
import ./message { Name, Refusal }
import ./parts
import ./quota { Reservation, Uploads, cost_of, least_file_cost }
import ./room { Usage }
import ./saving

// The longest name, with room to spare for its place in a list.
const memory_per_name = 512

// Uploads may fill the folder up to `quota` bytes.
pub data Folder { root: Path, quota: Size }

// The most memory that it takes to list the folder, however uploads have filled it.
pub fn Folder.listing_memory(self) -> Size { @quota / least_file_cost * memory_per_name }

// A name that begins with a dot may be "..", or an upload that's still being written.
fn Folder.path_of(self, name: Name) -> Path fails Refusal {
  claim if succeeds {
    @root.inside(name) == result and not name.has('/') and not name.starts_with(".")
  }

  is_plain = not name.starts_with(".")
    and not name.has('/')
    and not name.has('\\')
    and not name.char_list().any(char => char.is_unsafe_to_print())
  if not is_plain { fail :bad_name }
  @root.inside(name) else fail :bad_name
}

pub fn Folder.read(self, name: Name) -> List<u8> fails Refusal {
  claim before io.read(path, _) {
    last Folder.path_of(_, asked) returned checked and asked == name and path == checked
  }

  path = @path_of(name)
  {
    // Reading a pipe or a device might never end.
    if not leads_to_file(path) { fail Refusal.missing }
    io.read(path, max_file_size)
  } catch io.Error(e) {
    fail refusal_for(e)
  }
}

// Returns none if the name has no file of this size that a caller could fetch.
pub fn Folder.read_if_sized(self, name: Name, size: FileSize) -> List<u8>? {
  stat = io.stat(@path_of(name)) catch _ { return none }
  if stat?.size != size { return none }
  @read(name) catch _ { none }
}

// Following a link out of the folder is denied, without a look at what's there.
fn leads_to_file(path: Path) -> Bool {
  stat = io.stat(path) catch e {
    if e.reason is :denied and io.stat_no_follow(path)?.kind == :link { return false }
    fail e
  }

  stat?.kind == :file
}

// An upload can't replace a file, so it keeps no part once it has lost its name to another.
pub fn Folder.keeper(self, name: Name) -> Keeper fails Refusal {
  Keeper(@root, name, useless_beside: @path_of(name))
}

// Sets room aside for an upload. Fails if such a file couldn't be saved now, which spares the
// caller sending it.
pub fn Folder.admit(self, name: Name, size: FileSize) -> Reservation fails Refusal {
  {
    _lock = io.lock("{@root}/")  // so that two uploads can't both take the last of the quota
    @make_room(name, size)
    Uploads.add(name, size)
  } catch io.Error(e) {
    fail refusal_for(e)
  }
}

// The folder has to be locked, so that no other upload begins to use a part that's being removed.
fn Folder.make_room(self, name: Name, size: FileSize) {
  if io.exists(@path_of(name)) {
    parts.discard(@root, name)  // A crash may have come between a save and this.
    fail Refusal.exists
  }

  var uploads = Uploads.largest_by_name()
  var used = cost_of(max(size, uploads.swap_remove(name) else size))

  // This name's part is no larger than the upload, or else is about to be discarded.
  var counted = Set<Text>.of([parts.name_for(name)])
  for other, largest in uploads {
    part = parts.name_for(other)
    used += max(cost_of(largest), @cost_of_entry(other) + @cost_of_entry(part))
    counted.extend([other, part])
  }

  others = @count_others(counted)
  excess = used + others.used - @quota
  for spare in room.parts_to_remove(others.spares, excess) else fail Refusal.no_room {
    parts.remove(@root, spare.name)
    if not tasks.yield_now() { fail io.error(@root, :canceled) }  // There may be thousands.
  }
}

fn Folder.cost_of_entry(self, name: Str) -> Int {
  if io.stat_no_follow("{@root}/{name}") is some(stat) { cost_of(stat.size) } else { 0 }
}

// Counts all but these entries. The folder may have a great many files, so this lets other calls go
// on as it counts.
fn Folder.count_others(self, counted: Set<Text>) -> Usage {
  var others = io.list_names(@root), usage = Usage {}
  others.retain(name => not counted.has(name))
  for names in others.chunks(256) {
    usage.count(@root, names, cost_of)
    if not tasks.yield_now() { fail io.error(@root, :canceled) }
  }

  usage
}

// Once this returns, the whole file is on the disk in place of its part. It never replaces another.
pub fn Folder.save(self, name: Name, file: [u8]) fails Refusal {
  claim if succeeds { io.save_new returned _ }
  claim before io.save_new(path, contents, _) {
    contents == file
      and last Folder.path_of(_, asked) returned checked
      and asked == name
      and path == checked
  }

  {
    _lock = io.lock("{@root}/")
    @make_room(name, file.size)  // Other programs may have added files since it was admitted.
    path = @path_of(name)
    saving.save(@root, name, file.size, () => io.save_new(path, file))
  } catch io.Error(e) {
    fail refusal_for(e)
  }
}

// A save that was cut short may have left a whole file, whose name a power cut would still undo.
pub fn Folder.sync_name(self, name: Name) fails Refusal {
  io.sync_parent(@path_of(name)) catch io.Error(e) { fail refusal_for(e) }
}

// Removes what crashes have left of uploads, which would count toward the quota for good.
pub fn Folder.remove_drafts(self) {
  // No caller can name such a file, so it's not one that was saved or could be fetched.
  claim before io.remove(path, _) {
    any name: Str { name.starts_with(".") and @root.inside(name) == path }
  }

  _lock = io.lock("{@root}/")  // Another server may be saving here.
  for name in io.list_names(@root) {
    if name.starts_with(".") and file_trees.is_unfinished(name) {
      path = @root.inside(name) else panic("a listed name is inside its folder")
      if io.stat_no_follow(path)?.kind == :file { io.remove(path) }
    }
  }
}

fn refusal_for(e: io.Error) -> Refusal {
  match e.reason {
    :missing => :missing
    :exists => :exists
    :full => :no_room
    :invalid => :bad_name
    :too_large => :too_large
    else => {
      Log.line("{e}")
      :disk_failed
    }
  }
}
