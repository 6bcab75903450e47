import file_details
import system { FakeDisk }

with Fs, Disk, FileInfo, FileControl = FakeDisk.new()

fn a_folder() -> Folder {
  Fs.write_file("files/a", "apple")
  Fs.write_file("files/sub/b", "apple")
  Folder { root: "files", quota: 1 << 20 }
}

// Makes "link0" lead to the target, by way of this many more links in the folder.
fn link_to(target: Path, hops: Size) {
  for hop in 0..hops {
    file_details.make_symlink_below(io.Folder.open_to_edit("files"), "link{hop}", "link{hop + 1}")
  }

  file_details.make_symlink(target, "files/link{hops}")
}

type Outside = nothing | file | unreadable | folder | link_back | link_to_itself

test "a link out of the folder gets the same refusals, however it leaves and whatever is there" {
  folder = a_folder()
  match each(Outside.all) {
    :nothing => {}
    :file => io.save("out", "secret")
    :unreadable => {
      io.save("out", "secret")
      file_details.chmod("out", 0)
    }
    :folder => Fs.write_file("out/a", "secret")
    :link_back => file_details.make_symlink("files/a", "out")
    :link_to_itself => file_details.make_symlink("out", "out")
  }

  target: Path = each("../out", "../out/a", "/here/out", "sub/../../out", "../out/../files/a", "..")
  link_to(target, each(0..3))
  expect folder.read("link0") fails :missing
  expect folder.save("link0", "x") fails :exists
}

test "a link to a file inside the folder is followed" {
  folder = a_folder()
  target: Path = each("a", "sub/b", "sub/../a")
  link_to(target, each(0..3))
  expect folder.read("link0") == "apple"
}

test "a file or a folder that the server may not read is still a failure of the disk" {
  folder = a_folder()
  link_to("a", 0)
  locked: Path = each("files/a", "files")
  file_details.chmod(locked, 0)
  expect folder.read(each("a", "link0")) fails :disk_failed
}

test "so is an error in reading a file, or in following a link to it" {
  folder = a_folder()
  link_to("a", 0)
  if each(true, false) {
    Fs.read.answer_next(:failed(:other))
  } else {
    FileInfo.stat.answer_next(:failed(:other))
  }

  expect folder.read(each("a", "link0")) fails :disk_failed
}
