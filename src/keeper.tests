import system { FakeDisk }
import tasks
import ./parts { discard, load, name_for }

with Fs, Disk, FileInfo, FileControl = FakeDisk.new()

fn a_keeper(name: Name = "f") -> Keeper {
  io.make_folders("files")
  Keeper("files", name)
}

fn path_of_part() -> Path { "files/{name_for("f")}" }

test "a part holds all that has arrived, under any name, until it's discarded" {
  name: Name = each("f", "n".repeat(255), "../f")
  var keeper = a_keeper(name)
  for arrived in ["", "ap", "apple"] {
    keeper.keep(arrived)
    expect load("files", name) == arrived and load("files", "g").is_empty()
    expect io.list_names("files").size == min(arrived.size, 1)
  }

  discard("files", name)
  expect io.list_names("files").is_empty()
}

test "calls with the same bytes share a part, which has the most that any of them has" (
  turns: List<(Bool, u8)>,
) {
  file = List.filled_by(255 * turns.size, at => u8(at % 251))
  var keepers = [a_keeper(), a_keeper()], sizes = [0, 0]
  for (is_second, more) in turns {
    at = if is_second { 1 } else { 0 }
    sizes[at] += more
    keepers[at].keep(file[..sizes[at]])
    expect load("files", "f") == file[..max(sizes[0], sizes[1])]
  }
}

test "calls whose bytes differ never mix them" (common: u16, turns: List<(Bool, u16)>) {
  files = [u8(1), 2].map(byte => List.filled(common, u8(0)) + List.filled(65_535 * 8, byte))
  var keepers = [a_keeper(), a_keeper()], sizes = [0, 0]
  for (is_second, more) in turns.first_items(8) {
    at = if is_second { 1 } else { 0 }
    sizes[at] += more
    keepers[at].keep(files[at][..sizes[at]])
    kept = load("files", "f")
    expect files.any(file => file.starts_with(kept))
  }
}

test "a part that holds other bytes is left alone while it grows, and taken over once it doesn't" {
  (ones, twos) = (List.filled(100_000, u8(1)), List.filled(100_000, u8(2)))
  var slow = a_keeper(), fast = a_keeper()
  for turn in 1..=5 {
    slow.keep(ones[..turn])
    fast.keep(twos[..turn * 10_000])
    expect load("files", "f") == ones[..turn]
  }

  fast.keep(twos[..50_000 + bytes_to_take_over - 1])
  expect load("files", "f") == ones[..5]
  fast.keep(twos[..50_000 + bytes_to_take_over])
  slow.keep(ones[..6])
  expect load("files", "f") == twos[..50_000 + bytes_to_take_over]
}

test "a part that has just been taken over isn't added to by the call that lost it" {
  (ones, twos) =
    (List.filled(bytes_to_take_over + 2, u8(1)), List.filled(bytes_to_take_over + 1, u8(2)))
  var loser = a_keeper(), winner = a_keeper()
  loser.keep(ones)
  for size in [1, twos.size] { winner.keep(twos[..size]) }

  loser.keep(ones)
  expect load("files", "f") == twos
}

test "a new part isn't taken for the old one, though a disk may give it the same inode" {
  var keeper = a_keeper()
  keeper.keep("app")
  _ = tasks.sleep(1s)
  io.rename(path_of_part(), "files/aside")
  io.open_to_write("files/aside").write_at(0, "pipl")
  io.rename("files/aside", path_of_part())
  keeper.keep("apple pie")
  expect load("files", "f") == "pipl"
}

test "a part that's removed in mid-file is made again, unless the file has been saved" {
  is_saved = each(false, true)
  io.make_folders("files")
  var keeper = Keeper("files", "f", useless_beside: "files/f")
  keeper.keep("ap")
  if is_saved { io.save("files/f", "apricot") }
  discard("files", "f")
  keeper.keep("app")
  expect load("files", "f") == if is_saved { "" } else { "app" }
}

test "a link in a part's place is replaced, and what it leads to is left alone" {
  var keeper = a_keeper()
  (path, target): (Path, Path) = each(("out", "../out"), ("files/g", "g"))
  io.save(path, "ap")
  if each(false, true) {
    file_details.make_hard_link(path, path_of_part())
  } else {
    file_details.make_symlink(target, path_of_part())
    expect load("files", "f").is_empty()
  }

  keeper.keep("apple")
  expect io.read(path) == "ap" and load("files", "f") == "apple"
}

test "a write that fails is reported once, and leaves the start of the file" {
  var keeper = a_keeper()
  keeper.keep("ap")
  Disk.write_at.answer_next(:failed(:full))
  for arrived in ["app", "apple"] { keeper.keep(arrived) }

  expect load("files", "f") == "ap" and Log.line.calls.size == 1
}
