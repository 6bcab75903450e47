// The server's side of moving one file, in either direction.
import server/listener { Connection }
import ./blame { Evidence, Position }
import ./cargo { Cargo }
import ./flow { rules_out_a_hang, xoff, xon }
import ./inbox { FileSize }
import ./keeper { Keeper }
import ./lane { Lane, Unsafe }
import ./link { Link }
import ./message { Refusal }
import ./negotiation { negotiate }
import ./pace { Pace }
import ./plan { Chunk, Plan, Report }
import ./probe
import ./suspects

pub type Transfer {
  pub cargo: Cargo,
  offset: FileSize,  // how much of the file has been acknowledged, in this call or an earlier one
  pub readonly plan: Plan,
  pace: Pace,
  pub readonly report: Report = Report {},
}

fn Transfer.position(self) -> Position { Position { cargo: @cargo, offset: @offset, plan: @plan } }

// Probing, or one of the four ways of blaming, has told against the byte.
spec fn was_blamed(byte: u8) -> Bool {
  (any probe.review returned lane { lane.unsafe.has(byte) })
    or (any Evidence.blame_by_strikes returned blamed { blamed == byte })
    or (any Evidence.blame_by_trials returned blamed { blamed.has(byte) })
    or (any Evidence.blame_by_loss returned blamed { blamed == byte })
    or (any Evidence.blame_by_sequence returned blamed { blamed == byte })
}

// Whatever tells against XON tells against XOFF.
spec fn was_found_unsafe(byte: u8) -> Bool {
  was_blamed(byte) or (byte == xoff and was_blamed(xon))
}

// None of the bytes was unsafe at first, or has been found so since.
spec fn are_still_safe(bytes: [u8], at_first: Unsafe) -> Bool {
  every byte in bytes { not at_first.has(byte) and not was_found_unsafe(byte) }
}

// It has all that was unsafe at first, and all that has been found so since.
spec fn forgets_nothing(unsafe: Unsafe, at_first: Unsafe) -> Bool {
  every byte: u8 {
    if at_first.has(byte) or was_found_unsafe(byte) { unsafe.has(byte) }
  }
}

// Returns once the last byte has been acknowledged. What it learns about the line goes in `lane`
// and `evidence`, for the files that follow.
pub fn run(
  edit link: Link,
  edit connection: Connection,
  edit lane: Lane,
  take cargo: Cargo,
  start: FileSize,  // The receiver already has this much.
  edit evidence: Evidence,
) -> Transfer {
  proved require rules_out_a_hang(lane.unsafe)

  claim rules_out_a_hang(lane.unsafe)
  claim lane.unsafe.includes((old lane).unsafe)
  claim if succeeds { result.cargo.continues(old cargo) }

  // Once a byte is unsafe, it's in no data, pattern or trial, and each later probing, plan and file
  // starts from it.
  spec direction = (old cargo).direction()
  spec at_first = (old lane).unsafe
  claim before Link.send_data(_, _, body, known) {
    direction is :down and are_still_safe(body, at_first) and forgets_nothing(known, at_first)
  }

  claim before probe.send(_, _, way, patterns, known) {
    way == direction
      and are_still_safe(patterns.bytes, at_first)
      and forgets_nothing(known, at_first)
  }

  claim before probe.review(_, _, way, known) {
    way == direction and forgets_nothing(known.unsafe, at_first)
  }

  claim before negotiate(_, _, known, _, _) { forgets_nothing(known.unsafe, at_first) }
  claim if succeeds {
    forgets_nothing(lane.unsafe, at_first) and identical(lane, result.plan.lane())
  }

  // The first plan is for all that's still to move, on the line as it's known.
  claim before negotiate(_, _, known, moved, offset) {
    negotiate called
      or (identical(known, old lane) and identical(moved, old cargo) and offset == start)
  }

  plan = negotiate(edit link, edit connection, lane, cargo, start)
  var transfer = Transfer { cargo, offset: start, pace: Pace(plan.room()), plan }
  evidence.begin_file()
  while transfer.offset < transfer.cargo.size() {
    invariant transfer.cargo.continues(old cargo)
    invariant forgets_nothing(transfer.plan.quoting.unsafe, at_first)

    transfer.advance(edit link, edit connection, edit evidence)
  }

  lane = transfer.plan.lane()
  transfer
}

fn Transfer.advance(
  edit self,
  edit link: Link,
  edit connection: Connection,
  edit evidence: Evidence,
) {
  proved require rules_out_a_hang(@plan.quoting.unsafe)

  claim rules_out_a_hang(@plan.quoting.unsafe)
  claim @plan.quoting.unsafe.includes((old @plan).quoting.unsafe)
  claim @offset >= old @offset
  claim @cargo.continues(old @cargo)
  spec direction = (old @cargo).direction()
  spec at_first = (old @plan).quoting.unsafe
  claim before Link.send_data(_, _, body, known) {
    direction is :down and are_still_safe(body, at_first) and forgets_nothing(known, at_first)
  }

  claim before probe.send(_, _, way, patterns, known) {
    way == direction
      and are_still_safe(patterns.bytes, at_first)
      and forgets_nothing(known, at_first)
  }

  claim before probe.review(_, _, way, known) {
    way == direction and forgets_nothing(known.unsafe, at_first)
  }

  claim before negotiate(_, _, known, _, _) { forgets_nothing(known.unsafe, at_first) }
  claim if succeeds { forgets_nothing(@plan.quoting.unsafe, at_first) }

  earlier_failures = link.failures
  moved = @move_chunk(edit link, edit connection)
  resent = link.failures - earlier_failures
  @report.resent += resent
  evidence.note_failures(resent)
  Moved { chunk, body, damaged_at } =
    moved else return @recover(edit link, edit connection, edit evidence)
  @offset += chunk.bytes.size
  @report.size += chunk.bytes.size
  @report.extra += chunk.extra
  @report.packets += 1
  @pace.note_packet(was_resent: resent > 0)
  evidence.note_progress(@offset)

  if evidence.blame_by_strikes(body, damaged_at) is some(byte) {
    return @quote(edit link, edit connection, [byte])
  }

  convicted = evidence.blame_by_trials(edit link, edit connection, @position(), body, @pace.room)
  if not convicted.is_empty() { @quote(edit link, edit connection, convicted) }
}

// For a packet that has just failed all its tries.
fn Transfer.recover(
  edit self,
  edit link: Link,
  edit connection: Connection,
  edit evidence: Evidence,
) {
  proved require rules_out_a_hang(@plan.quoting.unsafe)

  claim rules_out_a_hang(@plan.quoting.unsafe)
  claim @plan.quoting.unsafe.includes((old @plan).quoting.unsafe)
  claim if succeeds {
    forgets_nothing(@plan.quoting.unsafe, (old @plan).quoting.unsafe)
  }

  room = @pace.room
  remedy = @pace.note_stall()
  lost =
    evidence.blame_by_loss(edit link, edit connection, @position(), room, remedy is :last_resort)
  if lost is some(byte) { return @quote(edit link, edit connection, [byte]) }

  match remedy {
    :carry_on => {}
    :last_resort => {
      disliked = evidence.blame_by_sequence(edit link, edit connection, @position())
      if disliked is some(byte) { @quote(edit link, edit connection, [byte]) }
    }
    :probe => {
      found = probe.review(edit link, edit connection, @cargo.direction(), @plan.lane())
      if found != @plan.lane() { @renegotiate(edit link, edit connection, found) }
    }
  }

  link.break_silence(edit connection)
}

// Goes on under a plan in which these bytes are unsafe too.
fn Transfer.quote(edit self, edit link: Link, edit connection: Connection, bytes: [u8]) {
  lane = Lane { unsafe: flow.rule_out(@plan.quoting.unsafe, bytes), length: @plan.length }
  @renegotiate(edit link, edit connection, lane)
}

// No data moves until the caller has the new plan, so the two ends never read a packet differently.
fn Transfer.renegotiate(edit self, edit link: Link, edit connection: Connection, lane: Lane) {
  proved require lane.unsafe.includes(@plan.quoting.unsafe)

  // Even if it fails, the data and the place in it stay as they were.
  claim identical(@cargo, old @cargo) and @offset == old @offset
  claim @plan.quoting.unsafe.includes((old @plan).quoting.unsafe)
  claim if succeeds { identical(@plan.lane(), lane) } else { identical(@plan, old @plan) }
  claim before negotiate(_, _, _, cargo, offset) {
    identical(cargo, old @cargo) and offset == old @offset
  }

  claim if succeeds { last negotiate returned plan and identical(@plan, plan) }

  @plan = negotiate(edit link, edit connection, lane, @cargo, @offset)
  @pace = Pace(@plan.room())
  @report.renegotiations += 1
}

// A data packet that got through, and the place in its body where an earlier try was damaged.
type Moved { chunk: Chunk, body: List<u8>, damaged_at: Size? }

// Returns none if the packet won't go through.
fn Transfer.move_chunk(edit self, edit link: Link, edit connection: Connection) -> Moved? {
  claim before Link.send_data(_, _, body, known) {
    identical(known, (old @plan).quoting.unsafe) and known.is_absent_from(body)
  }

  claim identical(@plan, old @plan) and @cargo.continues(old @cargo)

  // An upload's data goes to its part before the request that acknowledges it.
  claim if succeeds and result is not none and @cargo is :incoming(inbox, _) {
    last Keeper.keep(_, kept) returned _ and kept == inbox.bytes
  }

  offset = @offset
  room = @pace.room
  match edit @cargo {
    :outgoing(file) => {
      (body, chunk) = @plan.pack(file, offset, room)
      receipt = try link.send_data(edit connection, body, @plan.quoting.unsafe)
      if receipt.size < offset + chunk.bytes.size { fail Refusal.confused }
      if receipt.damaged_at is some(at) and at >= body.size { fail Refusal.confused }
      Moved { chunk, body, damaged_at: receipt.damaged_at.map(at => Int(at)) }
    }
    :incoming(inbox, keeper) => {
      body = try link.fetch_data(edit connection, offset, room)
      chunk = @plan.unpack(body) else fail Refusal.confused
      is_next = chunk.offset == offset and not chunk.bytes.is_empty()
      if not is_next or not inbox.add(offset, chunk.bytes) { fail Refusal.confused }
      keeper.keep(inbox.bytes)
      Moved { chunk, damaged_at: suspects.first_difference(body, link.damaged), body }
    }
  }
}
