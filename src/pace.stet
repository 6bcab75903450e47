// What to do when a data packet fails all its tries, which is called a stall.
//
// The line may have changed, which probing will show. Or it may be noisy, or dislike some sequence
// of bytes, and then shorter packets help. They grow again once the trouble has passed.
import random
import ./plan { Room, min_room }

const clean_packets_to_grow = 16
const max_stalls_at_min_room = 5

pub type Pace {
  full_room: Room,
  pub readonly room: Room,
  clean_packets: Size = 0,  // in a row, at this room
  stalls: Size = 0,
  stalls_at_min_room: Size = 0,  // since a packet last went through
  rng: random.Rng = random.new(1),
}

pub fn Pace.new(room: Room) -> Pace { Pace { full_room: room, room } }

pub fn Pace.note_packet(edit self, was_resent: Bool) {
  @stalls_at_min_room = 0
  @clean_packets = if was_resent { 0 } else { @clean_packets + 1 }
  if @clean_packets == clean_packets_to_grow {
    @clean_packets = 0

    // Exact doubling can keep step with a repeating file, so that a pair which the gateway dislikes
    // is always parted by luck, and never reaches a packet that's short enough to examine.
    @room = min(2 * @room - @rng.below(@room / 4 + 1), @full_room)
  }
}

pub type Remedy = probe | carry_on | last_resort

// Probing costs as much as several packets, so each time that it finds nothing, twice as many
// stalls go by before the next. If it does find something, start a new Pace.
pub fn Pace.note_stall(edit self) -> Remedy {
  // A transfer is never given up while shorter packets are left to try.
  claim if result is :last_resort { old @room == min_room }

  @stalls += 1
  @clean_packets = 0
  if @room == min_room {
    @stalls_at_min_room += 1
    return if @stalls_at_min_room < max_stalls_at_min_room { :probe } else { :last_resort }
  }

  @room = max(@room / 2, min_room)
  if (@stalls & (@stalls - 1)) == 0 { :probe } else { :carry_on }
}

test "stalls shorten the packets, probe ever less often, and end in the last resort" {
  var pace = Pace(1000), remedies = List<Remedy>()
  for _ in 0..7 { remedies.push(pace.note_stall()) }

  expect remedies == [:probe, :probe, :carry_on, :probe, :carry_on, :carry_on, :carry_on]
  expect pace.room == 7
  while pace.note_stall() is not :last_resort {}

  expect pace.room == min_room
}

test "packets grow back to their full size, and no further" {
  var pace = Pace(1000)
  for _ in 0..4 { _ = pace.note_stall() }
  for _ in 0..100 { pace.note_packet(was_resent: true) }

  expect pace.room == 62
  for _ in 0..100 { pace.note_packet(was_resent: false) }

  expect pace.room == 1000
}
