// The server's side of moving one file, in either direction.
import server/listener { Connection }
import ./cheapest { Counts }
import ./inbox { FileSize, Inbox }
import ./lane { Lane }
import ./link { Link }
import ./message { Refusal }
import ./plan { Chunk, Plan, Report }

pub type Cargo = outgoing(file: List<u8>) | incoming(Inbox)

fn Cargo.size(self) -> Size {
  match self {
    :outgoing(file) => file.size
    :incoming(inbox) => inbox.expected.size
  }
}

// The report's size is how much of the file has been acknowledged so far.
pub type Transfer {
  pub cargo: Cargo,
  pub readonly plan: Plan,
  pub readonly report: Report = Report {},
}

// Returns once the last byte has been acknowledged.
pub fn run(
  edit link: Link,
  edit connection: Connection,
  lane: Lane,
  take cargo: Cargo,
) -> Transfer {
  plan = negotiate(edit link, edit connection, lane, cargo, 0)
  var transfer = Transfer { cargo, plan }
  while transfer.report.size < transfer.cargo.size() {
    transfer.advance(edit link, edit connection)
  }

  transfer
}

// Chooses the plan that's cheapest for the file from `offset` on, and waits until the caller has
// it.
fn negotiate(
  edit link: Link,
  edit connection: Connection,
  lane: Lane,
  cargo: Cargo,
  offset: FileSize,
) -> Plan {
  counts = match cargo {
    :outgoing(file) => cheapest.count(file[offset..])
    :incoming(_) => ask_for_counts(edit link, edit connection, offset)
  }

  plan = Plan { quoting: cheapest.choose(lane.unsafe, counts), length: lane.length }
  link.tell(edit connection, :plan(plan))
  plan
}

// All of them in one packet would seldom get through a noisy line.
fn ask_for_counts(edit link: Link, edit connection: Connection, offset: FileSize) -> Counts {
  var counts = [u32(0); 256]
  for page in 0..message.page_count {
    :counts(some_counts) =
      link.ask(edit connection, :count(offset, page)) else fail Refusal.confused
    for at, count in some_counts { counts[page * message.page_size + at] = count }
  }

  counts
}

fn Transfer.advance(edit self, edit link: Link, edit connection: Connection) {
  earlier_failures = link.failures
  moved = @move_chunk(edit link, edit connection)
  @report.resent += link.failures - earlier_failures
  chunk = moved else fail Refusal.unreliable
  @report.size += chunk.bytes.size
  @report.extra += chunk.extra
  @report.packets += 1
}

// Returns none if the packet won't go through.
fn Transfer.move_chunk(edit self, edit link: Link, edit connection: Connection) -> Chunk? {
  offset = @report.size
  room = @plan.room()
  match edit @cargo {
    :outgoing(file) => {
      (body, chunk) = @plan.pack(file, offset, room)
      stored = try link.send_data(edit connection, body)
      if stored < offset + chunk.bytes.size { fail Refusal.confused }
      chunk
    }
    :incoming(inbox) => {
      body = try link.fetch_data(edit connection, offset, room)
      chunk = @plan.unpack(body) else fail Refusal.confused
      is_next = chunk.offset == offset and not chunk.bytes.is_empty()
      if not is_next or not inbox.add(offset, chunk.bytes) { fail Refusal.confused }
      chunk
    }
  }
}
