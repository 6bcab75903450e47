// The server's files. Callers can only name those that are directly in its folder.
import file_trees
import io
import tasks
import ./inbox { FileSize, max_file_size }
import ./message { Name, Refusal }

// Even an empty file takes up room on the disk.
const least_file_cost = 4096

// The longest name, with room to spare for its place in a list.
const memory_per_name = 512

// Uploads may fill the folder up to `quota` bytes.
pub data Folder { root: Path, quota: Size }

// The most memory that it takes to list the folder, however uploads have filled it.
pub fn Folder.listing_memory(self) -> Size { @quota / least_file_cost * memory_per_name }

// A name that begins with a dot may be "..", or an upload that's still being written.
fn Folder.path_of(self, name: Name) -> Path fails Refusal {
  claim if succeeds {
    @root.inside(name) == result and not name.has('/') and not name.starts_with(".")
  }

  is_plain = not name.starts_with(".")
    and not name.has('/')
    and not name.has('\\')
    and not name.char_list().any(char => char.is_unsafe_to_print())
  if not is_plain { fail :bad_name }
  @root.inside(name) else fail :bad_name
}

pub fn Folder.read(self, name: Name) -> List<u8> fails Refusal {
  claim before io.read(path, _) {
    last Folder.path_of(_, asked) returned checked and asked == name and path == checked
  }

  path = @path_of(name)
  {
    // Reading a pipe or a device might never end.
    if not leads_to_file(path) { fail Refusal.missing }
    io.read(path, max_file_size)
  } catch io.Error(e) {
    fail refusal_for(e)
  }
}

// Following a link out of the folder is denied, without a look at what's there.
fn leads_to_file(path: Path) -> Bool {
  stat = io.stat(path) catch e {
    if e.reason is :denied and io.stat_no_follow(path)?.kind == :link { return false }
    fail e
  }

  stat?.kind == :file
}

// Fails if such a file couldn't be saved now, which spares the caller sending it.
pub fn Folder.check_can_save(self, name: Name, size: FileSize) fails Refusal {
  path = @path_of(name)
  {
    if io.exists(path) { fail Refusal.exists }
    if max(size, least_file_cost) > @quota - @room_used() { fail Refusal.no_room }
  } catch io.Error(e) {
    fail refusal_for(e)
  }
}

// The folder may have a great many files, so this lets other calls go on as it counts.
fn Folder.room_used(self) -> Int {
  var used = 0
  for names in io.list_names(@root).chunks(256) {
    for name in names {
      // It may have gone since it was listed.
      if io.stat_no_follow("{@root}/{name}") is some(stat) {
        used += max(stat.size, least_file_cost)
      }
    }

    if not tasks.yield_now() { fail io.error(@root, :canceled) }
  }

  used
}

// Once this returns, the whole file is on the disk. It never replaces another.
pub fn Folder.save(self, name: Name, file: [u8]) fails Refusal {
  claim if succeeds { io.save_new returned _ }
  claim before io.save_new(path, contents, _) {
    contents == file
      and last Folder.path_of(_, asked) returned checked
      and asked == name
      and path == checked
  }

  {
    _lock = io.lock("{@root}/")  // so that two uploads can't both take the last of the quota
    @check_can_save(name, file.size)
    io.save_new(@path_of(name), file)
  } catch io.Error(e) {
    fail refusal_for(e)
  }
}

// Removes what crashes have left of uploads, which would count toward the quota for good.
pub fn Folder.remove_drafts(self) {
  // No caller can name such a file, so it's not one that was saved or could be fetched.
  claim before io.remove(path, _) {
    any name: Str { name.starts_with(".") and @root.inside(name) == path }
  }

  _lock = io.lock("{@root}/")  // Another server may be saving here.
  for name in io.list_names(@root) {
    if name.starts_with(".") and file_trees.is_unfinished(name) {
      path = @root.inside(name) else panic("a listed name is inside its folder")
      if io.stat_no_follow(path)?.kind == :file { io.remove(path) }
    }
  }
}

fn refusal_for(e: io.Error) -> Refusal {
  match e.reason {
    :missing => :missing
    :exists => :exists
    :full => :no_room
    :invalid => :bad_name
    :too_large => :too_large
    else => {
      Log.line("{e}")
      :disk_failed
    }
  }
}
