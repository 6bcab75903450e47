// The folder that `get` saves its files in.
import file_details
import io
import ./caller { Found, Outcome }
import ./inbox { Prefix }
import ./keeper { Keeper }
import ./message { Name }
import ./parts
import ./saving
import ./symlinks

pub data Destination { folder: Path }

pub fn Destination.look_under(self, name: Name) -> Found {
  is_link = symlinks.is_link(@folder, name)
  Found { file: @file_under(name, is_link), is_link, part: parts.load(@folder, name) }
}

// Returns none unless the name leads to a file that can be read, and isn't too large to be served.
fn Destination.file_under(self, name: Name, is_link: Bool) -> Prefix? {
  claim never uses files except [
    file_details.link_target,
    io.read,
    io.real_path,
    io.stat,
    io.stat_no_follow,
  ]

  path: Path = "{@folder}/{name}"
  {
    if is_link and symlinks.leads_out(@folder, name) { return none }

    // Reading a pipe or a device might never end.
    if io.stat(path)?.kind != :file { return none }
    inbox.prefix_of(io.read(path, inbox.max_file_size))
  } catch _ {
    none
  }
}

pub fn Destination.keeper(self, name: Name) -> Keeper { Keeper(@folder, name) }

pub fn Destination.discard_part(self, name: Name) { parts.discard(@folder, name) }

// Does on the disk what a download's outcome calls for.
pub fn Destination.settle(self, name: Name, outcome: Outcome) {
  path: Path = "{@folder}/{name}"
  match outcome {
    :received(file, _, _) => saving.save(@folder, name, file.size, () => io.save(path, file))
    :skipped => {
      io.sync_parent(path)  // An earlier save may have been killed just before this.
      @discard_part(name)
    }
    :refused(:corrupt) => @discard_part(name)
    :refused(_) | :sent(_, _) => {}
  }
}
