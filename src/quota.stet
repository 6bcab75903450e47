// What counts toward the quota.
import ./inbox { FileSize }
import ./message { Name }

// Even an empty file takes up room on the disk.
pub const least_file_cost = 4096

pub fn cost_of(size: Int) -> Int { max(size, least_file_cost) }

// The uploads that this server has under way, including those whose calls have died unnoticed.
pub shared port Uploads = Ledger { add, remove, largest_by_name }

pub type Ledger { uploads: Map<Size, (Name, FileSize)> = Map(), next_id: Size = 0 }

pub fn Ledger.new() -> Ledger { Ledger {} }

// An upload counts until this is dropped, however its call ends.
pub unique type Reservation { id: Size } cleanup Uploads.remove(id)

pub fn Ledger.add(edit self, name: Name, size: FileSize) -> Reservation {
  @next_id += 1
  @uploads[@next_id] = (name, size)
  Reservation { id: @next_id }
}

fn Ledger.remove(edit self, id: Size) { @uploads.swap_remove(id) }

pub fn Ledger.largest_by_name(self) -> Map<Name, FileSize> {
  var sizes = Map<Name, FileSize>()
  for _, (name, size) in @uploads {
    edit largest = sizes.get_or_insert(name, size)
    largest = max(largest, size)
  }

  sizes
}
