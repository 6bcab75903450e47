// What counts toward the quota, and which parts give way to an upload.
import system { FileTime }
import ./inbox { FileSize }
import ./message { Name }
import ./parts { PartName }

// Even an empty file takes up room on the disk.
pub const least_file_cost = 4096

pub fn cost_of(size: Int) -> Int { max(size, least_file_cost) }

// The uploads that this server has under way, including those whose calls have died unnoticed.
pub shared port Uploads = Ledger { add, remove, largest_by_name }

pub type Ledger { uploads: Map<Size, (Name, FileSize)> = Map(), next_id: Size = 0 }

pub fn Ledger.new() -> Ledger { Ledger {} }

// An upload counts until this is dropped, however its call ends.
pub unique type Reservation { id: Size } cleanup Uploads.remove(id)

pub fn Ledger.add(edit self, name: Name, size: FileSize) -> Reservation {
  @next_id += 1
  @uploads[@next_id] = (name, size)
  Reservation { id: @next_id }
}

fn Ledger.remove(edit self, id: Size) { @uploads.swap_remove(id) }

pub fn Ledger.largest_by_name(self) -> Map<Name, FileSize> {
  var sizes = Map<Name, FileSize>()
  for _, (name, size) in @uploads {
    edit largest = sizes.get_or_insert(name, size)
    largest = max(largest, size)
  }

  sizes
}

// A part that may be removed.
pub data Spare { name: PartName, cost: Size, written: FileTime }

// Returns the parts that have to go to free `excess` bytes, or none if all of them wouldn't do.
pub fn parts_to_remove(spares: [Spare], excess: Int) -> List<Spare>? {
  claim (result is none) == (spares.sum(spare => spare.cost) < excess)

  // They're enough, and wouldn't be without the last.
  claim if result is some(removed) { removed.sum(spare => spare.cost) >= excess }
  claim if result is some(removed) and not removed.is_empty() {
    removed[..removed.size - 1].sum(spare => spare.cost) < excess
  }

  oldest_first = spares.sorted_by(spare => spare.written)
  var left = excess
  for at, spare in oldest_first {
    invariant left == excess - oldest_first[..at].sum(gone => gone.cost)

    if left <= 0 { return copy oldest_first[..at] }
    left -= spare.cost
  }

  if left <= 0 { oldest_first } else { none }
}
