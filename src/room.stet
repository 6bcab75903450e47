// Counts the room that a folder's entries take up, and chooses the parts that give way to a file.
import io
import system { FileTime }
import ./parts { PartName }

// A part that may be removed.
pub data Spare { name: PartName, cost: Size, written: FileTime }

// The room that some entries use, and the parts among them.
pub data Usage { used: Int = 0, spares: List<Spare> = [] }

// Adds these entries of the folder, each at the cost for its size. It doesn't wait.
pub fn Usage.count(edit self, root: Path, names: [Text], cost_of: fn(Int) -> Int) {
  for name in names {
    stat = io.stat_no_follow("{root}/{name}") else continue  // It has gone since it was listed.
    cost = cost_of(stat.size)
    @used += cost
    if stat.kind is :file and PartName.of(name) is some(part) {
      @spares.push(Spare { name: part, cost, written: stat.modified })
    }
  }
}

// Returns the parts that have to go to free `excess` bytes, or none if all of them wouldn't do.
pub fn parts_to_remove(spares: [Spare], excess: Int) -> List<Spare>? {
  claim (result is none) == (spares.sum(spare => spare.cost) < excess)

  // They're enough, and wouldn't be without the last.
  claim if result is some(removed) { removed.sum(spare => spare.cost) >= excess }
  claim if result is some(removed) and not removed.is_empty() {
    removed[..removed.size - 1].sum(spare => spare.cost) < excess
  }

  oldest_first = spares.sorted_by(spare => spare.written)
  var left = excess
  for at, spare in oldest_first {
    invariant left == excess - oldest_first[..at].sum(gone => gone.cost)

    if left <= 0 { return copy oldest_first[..at] }
    left -= spare.cost
  }

  if left <= 0 { oldest_first } else { none }
}
