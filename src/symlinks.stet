// Tells whether a symbolic link leads out of its folder, without following it. The runtime would
// refuse to follow such a link anyway, but prints advice for programmers as it does.
import file_details
import io
import system
import ./message { Name }

const max_links_in_a_row = 40  // as in Linux

pub fn is_link(folder: Path, name: Name) -> Bool {
  (io.stat_no_follow("{folder}/{name}")?.kind == :link) catch _ { false }
}

// Leaving the folder counts, even if the way then comes back.
pub fn leads_out(folder: Path, name: Name) -> Bool {
  var reached = List<Text>(), ahead: List<Text> = [name], links = 0
  while not ahead.is_empty() and links <= max_links_in_a_row {
    step = ahead.remove(0)
    if step == ".." {
      if reached.pop() is none { return true }
      continue
    }

    reached.push(step)
    path = folder.inside(reached.join("/")) else return true
    if io.stat_no_follow(path)?.kind != :link { continue }
    _ = reached.pop()
    links += 1
    target = system.decode_file_name(file_details.link_target(path))
    var steps = steps_in(target)
    if target.starts_with("/") {
      reached.clear()
      steps = steps_below(folder, steps) else return true
    }

    ahead = steps + ahead
  }

  false
}

fn steps_in(path: Str) -> List<Text> {
  path.split('/').filter(step => step != "" and step != ".").map(step => copy step)
}

// Takes the steps of a link's absolute target, and returns those that come after the folder.
// Returns none if it isn't a path into the folder.
fn steps_below(folder: Path, target: [Text]) -> List<Text>? {
  real = steps_in(io.real_path(folder))
  if target.first_items(real.size) == real { return copy target[real.size..] }

  // The folder has a second absolute path only if the user named it through a link. With
  // `--into alias`, where `alias` leads to `/data`, `/home/me/alias/f` is in it as `/data/f` is.
  named = steps_in(folder.display()).filter(step => step != "..")
  is_named_through_link = real.last_items(named.size) != named
  if not is_named_through_link { return none }

  // The working folder, `/home/me`, can't be read, so `alias` may be anywhere in the target.
  for at in 0..target.size {
    if target[at..].first_items(named.size) == named { return copy target[at + named.size..] }
  }

  none
}
