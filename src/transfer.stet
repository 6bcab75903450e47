// The server's side of moving one file, in either direction.
import server/listener { Connection }
import ./alphabet
import ./cargo { Cargo }
import ./inbox { FileSize }
import ./lane { Lane, Unsafe, xoff, xon }
import ./link { Link }
import ./loss { Loss }
import ./message { Refusal }
import ./negotiation { ask_for_counts, negotiate }
import ./pace { Pace }
import ./parts { Keeper }
import ./plan { Chunk, Plan, Report, Room, min_room, offset_digits }
import ./probe
import ./standoff { Standoff }
import ./suspects { Suspects }

pub type Transfer {
  pub cargo: Cargo,
  offset: FileSize,  // how much of the file has been acknowledged, in this call or an earlier one
  pub readonly plan: Plan,
  pace: Pace,
  suspects: Suspects,
  standoff: Standoff? = none,  // over the packet that's next, if it won't go through
  loss: Loss? = none,          // the latest, until the transfer gets past it
  pub readonly report: Report = Report {},
}

// Probing, clustered failures or a standoff have told against the byte.
spec fn was_blamed(byte: u8) -> Bool {
  (any probe.review returned lane { lane.unsafe.has(byte) })
    or (any Transfer.blame returned blamed { blamed.has(byte) })
    or (any Transfer.blame_loss returned blamed { blamed == byte })
    or (any Transfer.blame_sequence returned blamed { blamed == byte })
}

// Whatever tells against XON tells against XOFF.
spec fn was_found_unsafe(byte: u8) -> Bool {
  was_blamed(byte) or (byte == xoff and was_blamed(xon))
}

// None of the bytes was unsafe at first, or has been found so since.
spec fn are_still_safe(bytes: [u8], at_first: Unsafe) -> Bool {
  every byte in bytes { not at_first.has(byte) and not was_found_unsafe(byte) }
}

// It has all that was unsafe at first, and all that has been found so since.
spec fn forgets_nothing(unsafe: Unsafe, at_first: Unsafe) -> Bool {
  every byte: u8 {
    if at_first.has(byte) or was_found_unsafe(byte) { unsafe.has(byte) }
  }
}

// Returns once the last byte has been acknowledged. What it learns about the line goes in `lane`
// and `evidence`, for the files that follow.
pub fn run(
  edit link: Link,
  edit connection: Connection,
  edit lane: Lane,
  take cargo: Cargo,
  start: FileSize,  // The receiver already has this much.
  edit evidence: Suspects,
) -> Transfer {
  proved require lane.unsafe.rules_out_a_hang()

  claim lane.unsafe.rules_out_a_hang()
  claim lane.unsafe.includes((old lane).unsafe)
  claim if succeeds { result.cargo.continues(old cargo) }

  // Once a byte is unsafe, it's in no data, pattern or trial, and each later probing, plan and file
  // starts from it.
  spec direction = (old cargo).direction()
  spec at_first = (old lane).unsafe
  claim before Link.send_data(_, _, body, known) {
    direction is :down and are_still_safe(body, at_first) and forgets_nothing(known, at_first)
  }

  claim before probe.send(_, _, way, patterns, known) {
    way == direction
      and are_still_safe(patterns.bytes, at_first)
      and forgets_nothing(known, at_first)
  }

  claim before probe.review(_, _, way, known) {
    way == direction and forgets_nothing(known.unsafe, at_first)
  }

  claim before negotiate(_, _, known, _, _) { forgets_nothing(known.unsafe, at_first) }
  claim if succeeds {
    forgets_nothing(lane.unsafe, at_first) and identical(lane, result.plan.lane())
  }

  // The first plan is for all that's still to move, on the line as it's known.
  claim before negotiate(_, _, known, moved, offset) {
    negotiate called
      or (identical(known, old lane) and identical(moved, old cargo) and offset == start)
  }

  plan = negotiate(edit link, edit connection, lane, cargo, start)
  var transfer = Transfer {
    cargo,
    offset: start,
    pace: Pace(plan.room()),
    plan,
    suspects: evidence,
  }

  while transfer.offset < transfer.cargo.size() {
    invariant transfer.cargo.continues(old cargo)
    invariant forgets_nothing(transfer.plan.quoting.unsafe, at_first)

    transfer.advance(edit link, edit connection)
  }

  lane = transfer.plan.lane()
  evidence = copy transfer.suspects
  transfer
}

fn Transfer.advance(edit self, edit link: Link, edit connection: Connection) {
  proved require @plan.quoting.unsafe.rules_out_a_hang()

  claim @plan.quoting.unsafe.rules_out_a_hang()
  claim @plan.quoting.unsafe.includes((old @plan).quoting.unsafe)
  claim @offset >= old @offset
  claim @cargo.continues(old @cargo)
  spec direction = (old @cargo).direction()
  spec at_first = (old @plan).quoting.unsafe
  claim before Link.send_data(_, _, body, known) {
    direction is :down and are_still_safe(body, at_first) and forgets_nothing(known, at_first)
  }

  claim before probe.send(_, _, way, patterns, known) {
    way == direction
      and are_still_safe(patterns.bytes, at_first)
      and forgets_nothing(known, at_first)
  }

  claim before probe.review(_, _, way, known) {
    way == direction and forgets_nothing(known.unsafe, at_first)
  }

  claim before negotiate(_, _, known, _, _) { forgets_nothing(known.unsafe, at_first) }
  claim if succeeds { forgets_nothing(@plan.quoting.unsafe, at_first) }

  earlier_failures = link.failures
  moved = @move_chunk(edit link, edit connection)
  resent = link.failures - earlier_failures
  @report.resent += resent
  @suspects.note_failures(resent)
  Moved { chunk, body, damaged_at } = moved else return @recover(edit link, edit connection)
  @offset += chunk.bytes.size
  @report.size += chunk.bytes.size
  @report.extra += chunk.extra
  @report.packets += 1
  @pace.note_packet(was_resent: resent > 0)
  @standoff = none
  if @loss is some(last) and last.offset < @offset {
    @suspects.parted.add(last.victim)
    @loss = none
  }

  blamed = @blame(edit link, edit connection, body, damaged_at)
  if not blamed.is_empty() {
    var lane = @plan.lane()
    for at, byte in blamed {
      invariant lane.unsafe.includes(at_first) and lane.unsafe.rules_out_a_hang()
      invariant every earlier in blamed[..at] { lane.unsafe.has(earlier) }

      lane.unsafe.add(byte)
    }

    @renegotiate(edit link, edit connection, lane)
  }
}

// Returns the bytes that failures now cluster on, in a packet that has just got through.
fn Transfer.blame(
  edit self,
  edit link: Link,
  edit connection: Connection,
  body: [u8],
  damaged_at: Size?,
) -> List<u8> {
  claim before probe.send(_, _, way, patterns, known) {
    way == (old @cargo).direction()
      and identical(known, (old @plan).quoting.unsafe)
      and (old @plan).quoting.unsafe.is_absent_from(patterns.bytes)
  }

  claim before probe.convicts(_, _, _, trial, _) {
    every probe.convicts(_, _, _, earlier, _) returned _ { earlier.byte != trial.byte }
  }

  // Once a trial has convicted XON or its twin, no byte gets one that would need them after it.
  claim before probe.convicts(_, _, _, trial, _) {
    every probe.convicts(_, _, _, earlier, _) returned is_guilty {
      not (is_guilty and earlier.byte % 128 == xon and trial.byte % 128 == xoff)
    }
  }

  claim if succeeds {
    every probe.convicts(_, _, _, trial, _) returned is_guilty {
      not is_guilty or result.has(trial.byte)
    }
  }

  claim if succeeds and last Suspects.strike returned struck and struck is some(byte) {
    result.has(byte)
  }

  if damaged_at is some(at) and @suspects.strike(body, at) is some(byte) { return [byte] }

  // The packets may just have been halved, so the runs are as long as those that failed.
  length = min(2 * @pace.room, @plan.room())
  var blamed = List<u8>()
  for trial in @suspects.charge(body) {
    // Only a caller that ignores the plan sends such a byte.
    if @plan.quoting.unsafe.has(trial.byte) { continue }
    if trial.byte % 128 == xoff and blamed.any(byte => byte % 128 == xon) { continue }
    if probe.convicts(
      edit link,
      edit connection,
      @cargo.direction(),
      trial,
      length,
      @plan.quoting.unsafe,
    ) {
      blamed.push(trial.byte)
    }
  }

  blamed
}

fn Transfer.recover(edit self, edit link: Link, edit connection: Connection) {
  proved require @plan.quoting.unsafe.rules_out_a_hang()

  claim @plan.quoting.unsafe.rules_out_a_hang()
  claim @plan.quoting.unsafe.includes((old @plan).quoting.unsafe)
  claim if succeeds {
    forgets_nothing(@plan.quoting.unsafe, (old @plan).quoting.unsafe)
  }

  room = @pace.room
  remedy = @pace.note_stall()
  is_last_chance = remedy is :last_resort and @standoff is none
  if @blame_loss(edit link, edit connection, room, is_last_chance) is some(byte) {
    return @quote(edit link, edit connection, byte)
  }

  match remedy {
    :carry_on => {}
    :last_resort => if @blame_sequence(edit link, edit connection) is some(byte) {
      @quote(edit link, edit connection, byte)
    }
    :probe => {
      found = probe.review(edit link, edit connection, @cargo.direction(), @plan.lane())
      if found != @plan.lane() { @renegotiate(edit link, edit connection, found) }
    }
  }

  link.break_silence(edit connection)
}

fn Transfer.quote(edit self, edit link: Link, edit connection: Connection, byte: u8) {
  var lane = @plan.lane()
  lane.unsafe.add(byte)
  @renegotiate(edit link, edit connection, lane)
}

// For a packet of this room that has just failed all its tries. Returns the byte that it keeps
// losing, if that has held the call up before, or if the call would otherwise end.
fn Transfer.blame_loss(
  edit self,
  edit link: Link,
  edit connection: Connection,
  room: Room,
  is_last_chance: Bool,
) -> u8? {
  if room > loss.max_room { return none }
  lost = try @find_loss(edit link, edit connection, room)
  @loss = lost

  // If a whole escape sequence is at fault, it's the escape that gets the blame.
  is_stuck = is_last_chance and lost.victim.escape is none
  if not is_stuck and not @suspects.parted.has(lost.victim) { return none }

  // Noise may have picked the byte, even in a packet that can't get through, so most tries have to
  // agree on it.
  var standoff = try Standoff.over([lost.victim.byte]), lead = 0
  loop {
    match standoff.next_move() {
      :try_digits => standoff.note_digits(@digits_pass(edit link, edit connection))
      :try_sequence => {
        if @next_passes(edit link, edit connection, room) { return none }
        lead += if @find_loss(edit link, edit connection, room) == lost { 1 } else { -1 }
      }
      :convict => return if lead > 0 { standoff.suspect } else { none }
      :give_up => return none
    }
  }
}

// Compares the two ends' copies of the packet that has just failed.
fn Transfer.find_loss(self, edit link: Link, edit connection: Connection, room: Room) -> Loss? {
  damaged = link.damaged
  :recalled(theirs) = link.ask(edit connection, :recall) else fail Refusal.confused
  match @cargo {
    :outgoing(file) => loss.find(@plan, @plan.pack(file, @offset, room).0, theirs)
    :incoming(_, _) => loss.find(@plan, theirs, damaged)
  }
}

// Tries the packet that's next, only to see if it gets through.
fn Transfer.next_passes(self, edit link: Link, edit connection: Connection, room: Room) -> Bool {
  match @cargo {
    :outgoing(file) => link.send_data(
      edit connection,
      @plan.pack(file, @offset, room).0,
      @plan.quoting.unsafe,
    ) is not none
    :incoming(_, _) => link.fetch_data(edit connection, @offset, room) is not none
  }
}

// For a packet that keeps failing, and can't be made shorter. Returns the byte that's to blame, or
// none if the packet is to be tried again first. Fails if no escape sequence is at fault.
fn Transfer.blame_sequence(edit self, edit link: Link, edit connection: Connection) -> u8? {
  var standoff = @standoff.take() else @begin_standoff(edit link, edit connection)
  loop {
    match standoff.next_move() {
      :try_digits => standoff.note_digits(@digits_pass(edit link, edit connection))
      :try_sequence => {
        @standoff = standoff
        return none
      }
      :convict => return standoff.suspect
      :give_up => fail Refusal.unreliable
    }
  }
}

fn Transfer.begin_standoff(self, edit link: Link, edit connection: Connection) -> Standoff {
  byte = @next_byte(edit link, edit connection)
  sequence = @plan.sequence_at(@offset, byte) else fail Refusal.unreliable
  Standoff.over(sequence) else fail Refusal.unreliable
}

// Returns the first byte that hasn't been acknowledged. The caller's counts show which that is in
// an upload, though it can't get through.
fn Transfer.next_byte(self, edit link: Link, edit connection: Connection) -> u8 {
  offset = @offset
  if @cargo is :outgoing(file) { return file[offset] }
  with_it = ask_for_counts(edit link, edit connection, offset)
  without_it = ask_for_counts(edit link, edit connection, offset + 1)
  alphabet.all_bytes.first_where(byte => with_it[byte] > without_it[byte])
    else fail Refusal.confused
}

// Tries a data packet that holds none of the file, and so is all digits. A caller only sends one of
// those from the file's end.
fn Transfer.digits_pass(self, edit link: Link, edit connection: Connection) -> Bool {
  match @cargo.direction() {
    :down =>
      link.send_data(edit connection, offset_digits(@offset), @plan.quoting.unsafe) is not none
    :up => link.fetch_data(edit connection, @cargo.size(), min_room) is not none
  }
}

// No data moves until the caller has the new plan, so the two ends never read a packet differently.
fn Transfer.renegotiate(edit self, edit link: Link, edit connection: Connection, lane: Lane) {
  proved require lane.unsafe.includes(@plan.quoting.unsafe)

  // Even if it fails, the data and the place in it stay as they were.
  claim identical(@cargo, old @cargo) and @offset == old @offset
  claim @plan.quoting.unsafe.includes((old @plan).quoting.unsafe)
  claim if succeeds { identical(@plan.lane(), lane) } else { identical(@plan, old @plan) }
  claim before negotiate(_, _, _, cargo, offset) {
    identical(cargo, old @cargo) and offset == old @offset
  }

  claim if succeeds { last negotiate returned plan and identical(@plan, plan) }

  @plan = negotiate(edit link, edit connection, lane, @cargo, @offset)
  @pace = Pace(@plan.room())
  @report.renegotiations += 1
}

// A data packet that got through, and the place in its body where an earlier try was damaged.
type Moved { chunk: Chunk, body: List<u8>, damaged_at: Size? }

// Returns none if the packet won't go through.
fn Transfer.move_chunk(edit self, edit link: Link, edit connection: Connection) -> Moved? {
  claim before Link.send_data(_, _, body, known) {
    identical(known, (old @plan).quoting.unsafe) and known.is_absent_from(body)
  }

  claim identical(@plan, old @plan) and @cargo.continues(old @cargo)

  // An upload's data goes to its part before the request that acknowledges it.
  claim if succeeds and result is not none and @cargo is :incoming(inbox, _) {
    last Keeper.keep(_, kept) returned _ and kept == inbox.bytes
  }

  offset = @offset
  room = @pace.room
  match edit @cargo {
    :outgoing(file) => {
      (body, chunk) = @plan.pack(file, offset, room)
      receipt = try link.send_data(edit connection, body, @plan.quoting.unsafe)
      if receipt.size < offset + chunk.bytes.size { fail Refusal.confused }
      if receipt.damaged_at is some(at) and at >= body.size { fail Refusal.confused }
      Moved { chunk, body, damaged_at: receipt.damaged_at.map(at => Int(at)) }
    }
    :incoming(inbox, keeper) => {
      body = try link.fetch_data(edit connection, offset, room)
      chunk = @plan.unpack(body) else fail Refusal.confused
      is_next = chunk.offset == offset and not chunk.bytes.is_empty()
      if not is_next or not inbox.add(offset, chunk.bytes) { fail Refusal.confused }
      keeper.keep(inbox.bytes)
      Moved { chunk, damaged_at: suspects.first_difference(body, link.damaged), body }
    }
  }
}
