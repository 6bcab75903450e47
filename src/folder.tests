import file_details
import system { FakeDisk }

with Fs, Disk, FileInfo, FileControl = FakeDisk.new(), Uploads = quota.Ledger()

fn a_folder() -> Folder {
  Fs.write_file("files/a", "apple")
  Fs.write_file("files/sub/b", "apple")
  Folder { root: "files", quota: 1 << 20 }
}

// Makes "link0" lead to the target, by way of this many more links in the folder.
fn link_to(target: Path, hops: Size) {
  for hop in 0..hops {
    file_details.make_symlink_below(io.Folder.open_to_edit("files"), "link{hop}", "link{hop + 1}")
  }

  file_details.make_symlink(target, "files/link{hops}")
}

type Outside = nothing | file | unreadable | folder | link_back | link_to_itself

test "a link out of the folder gets the same refusals, however it leaves and whatever is there" {
  folder = a_folder()
  match each(Outside.all) {
    :nothing => {}
    :file => io.save("out", "secret")
    :unreadable => {
      io.save("out", "secret")
      file_details.chmod("out", 0)
    }
    :folder => Fs.write_file("out/a", "secret")
    :link_back => file_details.make_symlink("files/a", "out")
    :link_to_itself => file_details.make_symlink("out", "out")
  }

  target: Path = each("../out", "../out/a", "/here/out", "sub/../../out", "../out/../files/a", "..")
  link_to(target, each(0..3))
  expect folder.read("link0") fails :missing
  expect folder.save("link0", "x") fails :exists
}

test "a link to a file inside the folder is followed" {
  folder = a_folder()
  target: Path = each("a", "sub/b", "sub/../a")
  link_to(target, each(0..3))
  expect folder.read("link0") == "apple"
}

test "a file or a folder that the server may not read is still a failure of the disk" {
  folder = a_folder()
  link_to("a", 0)
  locked: Path = each("files/a", "files")
  file_details.chmod(locked, 0)
  expect folder.read(each("a", "link0")) fails :disk_failed
}

test "an error in reading a file, or in following a link to it, is a failure of the disk" {
  folder = a_folder()
  link_to("a", 0)
  if each(true, false) {
    Fs.read.answer_next(:failed(:other))
  } else {
    FileInfo.stat.answer_next(:failed(:other))
  }

  expect folder.read(each("a", "link0")) fails :disk_failed
}

// ## The quota

// Leaves a part that was last written at this second.
fn leave_part(name: Name, size: Size, written: Int) {
  path: Path = "files/{parts.name_for(name)}"
  io.save(path, List.filled(size, u8(0)))
  time = system.FileTime.from_seconds(written)
  file_details.set_times(path, time, time)
}

fn with_parts() -> Folder {
  io.make_folders("files")
  leave_part("p", 300_000, 2)
  leave_part("q", 300_000, 1)
  leave_part("r", 1, 3)
  Folder { root: "files", quota: 1_000_000 }
}

fn parts_left() -> Text {
  names: List<Name> = ["p", "q", "r"]
  names.filter(name => not parts.load("files", name).is_empty()).join("")
}

test "parts count as files do, and the least recently written give way first" {
  (size, left) =
    each((395_904, "pqr"), (395_905, "pr"), (695_904, "pr"), (695_905, "r"), (995_905, ""))
  _ = with_parts().admit("x", size)
  expect parts_left() == left
}

test "nothing is removed for an upload that's refused" {
  folder = with_parts()
  io.save("files/.notes", "x")
  (name, refusal): (Name, Refusal) = each(("x", Refusal.no_room), (".x", Refusal.bad_name))
  expect folder.admit(name, 995_905) fails e and e == refusal
  expect parts_left() == "pqr" and io.exists("files/.notes")
}

test "a name's part and uploads count once, by the largest, and a part that's in use stays" {
  folder = with_parts()
  (size, cost) = each((100_000, 300_000), (395_904, 395_904))
  _first = folder.admit("q", size)
  _second = folder.admit("q", 50_000)
  expect parts_left() == "pqr"
  expect folder.admit("x", 1_000_001 - cost) fails :no_room
  _third = folder.admit("x", 1_000_000 - cost)
  expect parts_left() == "q"
}

test "an upload counts at its full size until it ends" {
  folder = with_parts()
  first = folder.admit("x", 600_000)
  expect folder.admit("y", 400_001) fails :no_room
  _ = take first
  _ = folder.admit("y", 1_000_000)
}

test "a dead call doesn't count again beside the file that another has saved" {
  folder = with_parts()
  _dead = folder.admit("x", 600_000)
  folder.save("x", List.filled(600_000, u8(0)))
  expect folder.admit("y", 400_001) fails :no_room
  _ = folder.admit("y", 400_000)
}

test "a save is refused if another program has taken its room" {
  folder = with_parts()
  _upload = folder.admit("x", 1)
  io.save("files/large", List.filled(999_000, u8(0)))
  expect folder.save("x", "x") fails :no_room
}
