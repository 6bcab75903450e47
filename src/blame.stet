// The four ways to blame a byte that passes its test patterns. PROTOCOL.md has the numbers.
//
// Strikes and trials go by packets that got through after failing. A loss and a disliked escape
// sequence show in a packet that won't get through at all, and a standoff tells those from noise.
import server/listener { Connection }
import ./alphabet
import ./cargo { Cargo }
import ./flow { xoff, xon }
import ./inbox { FileSize }
import ./link { Link }
import ./loss { Loss, Losses }
import ./message { Refusal }
import ./negotiation { ask_for_counts }
import ./plan { Plan, Room, min_room, offset_digits }
import ./probe
import ./standoff { Move, Standoff }
import ./suspects { Suspects }

// What a call has learned from the failures in one direction.
pub type Evidence {
  suspects: Suspects = Suspects(),
  losses: Losses = Losses(),
  standoff: Standoff? = none,  // over the escape sequence that's next, if it won't go through
}

pub fn Evidence.new() -> Evidence { Evidence {} }

pub fn Evidence.begin_file(edit self) { @losses.begin_file() }

pub fn Evidence.note_failures(edit self, failures: Size) { @suspects.note_failures(failures) }

// A packet has got through, and the file has been acknowledged up to this offset.
pub fn Evidence.note_progress(edit self, offset: FileSize) {
  @standoff = none
  @losses.note_progress(offset)
}

// Where a transfer has got to. Its next packet begins at the offset.
pub data Position { cargo: read Cargo, offset: FileSize, plan: read Plan }

// For a packet that has just got through, and was damaged at this place before. Returns the byte
// there if failures now cluster on it.
pub fn Evidence.blame_by_strikes(edit self, body: [u8], damaged_at: Size?) -> u8? {
  claim if last Suspects.strike returned struck and struck is some(byte) { result == byte }

  @suspects.strike(body, try damaged_at)
}

// For a packet that has just got through, after which packets have this room. Puts those of its
// common bytes on trial that are due for it, and returns the ones that are convicted.
pub fn Evidence.blame_by_trials(
  edit self,
  edit link: Link,
  edit connection: Connection,
  position: Position,
  body: [u8],
  room: Room,
) -> List<u8> {
  claim before probe.send(_, _, way, patterns, known) {
    way == position.cargo.direction()
      and identical(known, position.plan.quoting.unsafe)
      and position.plan.quoting.unsafe.is_absent_from(patterns.bytes)
  }

  claim before probe.convicts(_, _, _, trial, _) {
    every probe.convicts(_, _, _, earlier, _) returned _ { earlier.byte != trial.byte }
  }

  // Once a trial has convicted XON or its twin, no byte gets one that would need them after it.
  claim before probe.convicts(_, _, _, trial, _) {
    every probe.convicts(_, _, _, earlier, _) returned is_guilty {
      not (is_guilty and earlier.byte % 128 == xon and trial.byte % 128 == xoff)
    }
  }

  claim if succeeds {
    every probe.convicts(_, _, _, trial, _) returned is_guilty {
      not is_guilty or result.has(trial.byte)
    }
  }

  direction = position.cargo.direction()
  unsafe = position.plan.quoting.unsafe

  // The packets may just have been halved, so the runs are as long as those that failed.
  length = min(2 * room, position.plan.room())
  var convicted = List<u8>()
  for trial in @suspects.charge(body) {
    // Only a caller that ignores the plan sends such a byte.
    if unsafe.has(trial.byte) { continue }

    // Its runs would be followed by a byte that has just been convicted.
    if flow.can_pause([trial.byte]) and flow.can_restart(convicted) { continue }
    if probe.convicts(edit link, edit connection, direction, trial, length, unsafe) {
      convicted.push(trial.byte)
    }
  }

  convicted
}

// For a packet of this room that has just failed all its tries. Returns the byte that it keeps
// losing, if that has held the call up before, or if the call would otherwise end.
//
// This holds its standoff to the end. Each try has to be of the packet that failed, and be followed
// by a comparison of its copies, whereas the transfer's own next try would be a shorter packet.
pub fn Evidence.blame_by_loss(
  edit self,
  edit link: Link,
  edit connection: Connection,
  position: Position,
  room: Room,
  is_last_resort: Bool,  // Shorter packets can't help any more.
) -> u8? {
  if room > loss.max_room { return none }
  lost = try position.find_loss(edit link, edit connection, room)
  @losses.note(lost)

  // The last resort begins with this, unless the byte is the second of an escape sequence. Then
  // it's the escape that gets the blame.
  is_stuck = is_last_resort and @standoff is none and lost.victim.escape is none
  if not is_stuck and not @losses.was_parted(lost.victim) { return none }

  // Noise may have picked the byte, even in a packet that can't get through, so most tries have to
  // agree on it.
  var standoff = try Standoff.over([lost.victim.byte]), lead = 0
  loop {
    match position.try_digits(edit link, edit connection, edit standoff) {
      :try_sequence => {
        if position.next_passes(edit link, edit connection, room) { return none }
        lead += if position.find_loss(edit link, edit connection, room) == lost { 1 } else { -1 }
      }
      :convict => return if lead > 0 { standoff.suspect } else { none }
      :give_up => return none
    }
  }
}

// For a packet that keeps failing, and can't be made shorter. Returns the byte that's to blame, or
// none if the packet is to be tried again first. Fails if no escape sequence is at fault.
//
// This puts its standoff aside at each try of the sequence. That packet is the transfer's next, so
// the transfer sends it as usual, and keeps the data if it gets through.
pub fn Evidence.blame_by_sequence(
  edit self,
  edit link: Link,
  edit connection: Connection,
  position: Position,
) -> u8? {
  var standoff = @standoff.take() else position.begin_standoff(edit link, edit connection)
  match position.try_digits(edit link, edit connection, edit standoff) {
    :try_sequence => {
      @standoff = standoff
      none
    }
    :convict => standoff.suspect
    :give_up => fail Refusal.unreliable
  }
}

// Tries packets of digits for as long as the standoff asks for them, and returns its next move.
fn Position.try_digits(
  self,
  edit link: Link,
  edit connection: Connection,
  edit standoff: Standoff,
) -> Move {
  loop {
    if standoff.next_move() is some(move) { return move }
    standoff.note_digits(@digits_pass(edit link, edit connection))
  }
}

// Tries a data packet that holds none of the file, and so is all digits. A caller only sends one of
// those from the file's end.
fn Position.digits_pass(self, edit link: Link, edit connection: Connection) -> Bool {
  match @cargo.direction() {
    :down =>
      link.send_data(edit connection, offset_digits(@offset), @plan.quoting.unsafe) is not none
    :up => link.fetch_data(edit connection, @cargo.size(), min_room) is not none
  }
}

// Tries the packet that's next, only to see if it gets through.
fn Position.next_passes(self, edit link: Link, edit connection: Connection, room: Room) -> Bool {
  match @cargo {
    :outgoing(file) => link.send_data(
      edit connection,
      @plan.pack(file, @offset, room).0,
      @plan.quoting.unsafe,
    ) is not none
    :incoming(_, _) => link.fetch_data(edit connection, @offset, room) is not none
  }
}

// Compares the two ends' copies of the packet that has just failed.
fn Position.find_loss(self, edit link: Link, edit connection: Connection, room: Room) -> Loss? {
  damaged = link.damaged
  :recalled(theirs) = link.ask(edit connection, :recall) else fail Refusal.confused
  match @cargo {
    :outgoing(file) => loss.find(@plan, @plan.pack(file, @offset, room).0, theirs)
    :incoming(_, _) => loss.find(@plan, theirs, damaged)
  }
}

fn Position.begin_standoff(self, edit link: Link, edit connection: Connection) -> Standoff {
  byte = @next_byte(edit link, edit connection)
  sequence = @plan.sequence_at(@offset, byte) else fail Refusal.unreliable
  Standoff.over(sequence) else fail Refusal.unreliable
}

// Returns the first byte that hasn't been acknowledged. The caller's counts show which that is in
// an upload, though it can't get through.
fn Position.next_byte(self, edit link: Link, edit connection: Connection) -> u8 {
  offset = @offset
  if @cargo is :outgoing(file) { return file[offset] }
  with_it = ask_for_counts(edit link, edit connection, offset)
  without_it = ask_for_counts(edit link, edit connection, offset + 1)
  alphabet.all_bytes.first_where(byte => with_it[byte] > without_it[byte])
    else fail Refusal.confused
}
