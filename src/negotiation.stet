// How the server chooses a file's plan, and agrees it with the caller.
import server/listener { Connection }
import ./cargo { Cargo }
import ./cheapest { Counts, are_counts_of, is_cheapest }
import ./inbox { FileSize }
import ./lane { Lane }
import ./link { Link }
import ./message { Refusal }
import ./plan { Plan }

// Chooses the cheapest plan for the file from `offset` on, and waits until the caller has it.
pub fn negotiate(
  edit link: Link,
  edit connection: Connection,
  lane: Lane,
  cargo: Cargo,
  offset: FileSize,
) -> Plan {
  // It quotes what the lane needs and no more, and it's the plan that the caller was told.
  claim if succeeds { identical(result.lane(), lane) }
  claim if succeeds {
    last Link.tell(_, _, request) returned _ and request is :plan(told) and identical(told, result)
  }

  claim if succeeds and cargo is :outgoing(file) { is_cheapest(result.quoting, file[offset..]) }
  claim every file: [u8] {
    if succeeds and cargo is :incoming(_, _) and offset <= file.size and counts_were_true(file) {
      is_cheapest(result.quoting, file[offset..])
    }
  }

  counts = match cargo {
    :outgoing(file) => cheapest.count(file[offset..])
    :incoming(_, _) => ask_for_counts(edit link, edit connection, offset)
  }

  plan = Plan { quoting: cheapest.choose(lane.unsafe, counts), length: lane.length }
  prove every file: [u8] {
    if are_counts_of(counts, file) { is_cheapest(plan.quoting, file) }
  } by {
    cheapest.choice_is_cheapest(lane.unsafe, counts, file)
  }

  link.tell(edit connection, :plan(plan))
  plan
}

// Each page of counts that the caller has given was right for this file.
pub spec fn counts_were_true(file: [u8]) -> Bool {
  every Link.ask(_, _, request) returned reply {
    if request is :count(offset, page) and reply is :counts(counts) {
      offset <= file.size and message.is_page_of(counts, page, file[offset..])
    }
  }
}

// All of them in one packet would seldom get through a noisy line.
pub fn ask_for_counts(edit link: Link, edit connection: Connection, offset: FileSize) -> Counts {
  claim before Link.ask(_, _, request) { request is :count(from, _) and from == offset }
  claim every file: [u8] {
    if succeeds and offset <= file.size and counts_were_true(file) {
      are_counts_of(result, file[offset..])
    }
  }

  var counts = [u32(0); 256]
  for page in 0..message.page_count {
    invariant every file: [u8] {
      if offset <= file.size and counts_were_true(file) {
        every value: u8 {
          if value / message.page_size < page {
            counts[value] == file[offset..].count(byte => byte == value)
          }
        }
      }
    }

    :counts(some_counts) =
      link.ask(edit connection, :count(offset, page)) else fail Refusal.confused
    for at, count in some_counts { counts[page * message.page_size + at] = count }
  }

  counts
}
