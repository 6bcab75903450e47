// The server's files. Callers can only name those that are directly in its folder.
import io
import ./inbox { max_file_size }
import ./message { Name, Refusal }

pub data Folder { root: Path }

// A name that begins with a dot may be "..", or an upload that's still being written.
fn Folder.path_of(self, name: Name) -> Path fails Refusal {
  is_plain = not name.starts_with(".")
    and not name.has('/')
    and not name.has('\\')
    and not name.char_list().any(char => char.is_unsafe_to_print())
  if not is_plain { fail :bad_name }
  @root.inside(name) else fail :bad_name
}

pub fn Folder.read(self, name: Name) -> List<u8> fails Refusal {
  path = @path_of(name)
  {
    // Reading a pipe or a device might never end.
    if io.stat(path)?.kind != :file { fail Refusal.missing }
    io.read(path, max_file_size)
  } catch io.Error(e) {
    fail refusal_for(e)
  }
}

fn refusal_for(e: io.Error) -> Refusal {
  match e.reason {
    :missing => :missing
    :invalid => :bad_name
    :too_large => :too_large
    else => {
      Log.line("{e}")
      :disk_failed
    }
  }
}
