// Escape sequences that a gateway dislikes.
import random
import server/scenarios { write_file }
import ../alphabet { all_bytes }
import ../cheapest
import ../lane { Direction, Unsafe }
import ../testing/calls {
  Call, a_caller, expect_no_blame, move_file, outcomes_of, planned_unsafe, say_instead,
  sent_since_renegotiating,
}
import ../testing/gateway { Channel, Flaw, digits_only }
import ../testing/samples {
  Suspect, all_without, avoided_or_high, bytes_from, controls, unsafe_of, with_xoff,
}
import ../testing/server { with_server }

with scenarios

fn narrow() -> Channel { Channel { swallowed: controls(), clears_top_bit: true } }

test "a file with no ~ gets past a gateway that swallows the dot of ~." {
  move_file(
    each(Direction.all),
    all_without("~"),
    call => {
      call.down = Channel { ..narrow(), swallowed_pair: ('~', '.') }
      call.up = copy call.down
    },
    (_, report, plan) => {
      expect "{plan.quoting.unsafe}" == "00-09 0b-0c 0e-1f 7e-ff" and report.renegotiations == 1
    },
  )
}

test "if a disliked sequence's escape is a digit, its second byte is blamed" {
  move_file(
    :up,
    all_without("A"),
    call => { call.up.swallowed_pair = ('A', 0x01) },
    (_, _, plan) => expect "{plan.quoting.unsafe}" == "01",
  )
}

test "a gateway that dislikes no pair keeps its cheapest escapes" {
  move_file(
    :down,
    all_without("~"),
    call => {
      call.down = narrow()
      call.up = narrow()
    },
    (_, report, plan) => {
      expect "{report}".ends_with("quoting added 1,630 (63.9%), 0 resent, 0 renegotiations")
      expect plan.quoting.escapes == " ~"
    },
  )
}

test "a gateway that loses every 700th byte keeps its cheapest escapes" {
  move_file(
    :down,
    List.filled(10, all_without("~")).join([]),
    call => { call.down = Channel { ..narrow(), swallows_every: 700 } },
    (_, report, plan) => {
      expect "{report}".contains("quoting added 16,300 (63.9%)")
      expect "{plan.quoting.unsafe}" == "00-09 0b-0c 0e-1f 7f-ff"
    },
  )
}

fn sequences_of(file: [u8], unsafe: Unsafe) -> List<List<u8>> {
  quoting = cheapest.choose(unsafe, cheapest.count(file))
  file.map(byte => quoting.fill([byte], 2).wire).filter(wire => wire.size == 2)
}

// A line that swallows these bytes, and a file that has every value but one, which so becomes an
// escape if it's safe. `which` picks one of the escape sequences that the file is then sent in.
data Dislike { swallowed: List<Suspect>, is_narrow: Bool, absent: u8, which: u8, is_silent: Bool }

test "no escape sequence stops a file unless it's two digits, whether it's damaged or lost" (
  direction: Direction,
  dislike: Dislike,
) {
  var swallowed = dislike.swallowed.map(byte => u8(byte))
  if dislike.is_narrow { swallowed.append(controls() + bytes_from(0x80, 0xff)) }

  file = all_bytes.filter(byte => byte != dislike.absent)
  at_first = unsafe_of(with_xoff(swallowed))
  pairs = sequences_of(file, at_first)
  pair = pairs[dislike.which % pairs.size]
  blamed = pair.first_where(byte => not alphabet.is_digit(byte)) else return

  // Probing comes first. It finds a doubled byte, and gives up any twins that it has no way to
  // test.
  var probed = avoided_or_high(with_xoff(swallowed), false)
  if pair[0] == pair[1] { probed.add_all(unsafe_of(with_xoff([blamed]))) }
  var at_last = copy probed
  if sequences_of(file, probed).has(pair) { at_last.add_all(unsafe_of(with_xoff([blamed]))) }
  move_file(
    direction,
    file,
    call => {
      call.channel(direction).swallowed = copy swallowed
      while call.caller.findings is none { call.step() }

      edit channel = call.channel(direction)
      if dislike.is_silent {
        channel.lost_pair = (pair[0], pair[1])
      } else {
        channel.swallowed_pair = (pair[0], pair[1])
      }
    },
    (call, report, plan) => {
      expect plan.quoting.unsafe == at_last
      expect report.renegotiations == if at_first != probed and probed != at_last { 2 } else { 1 }
      expect not sent_since_renegotiating(call, direction).any(one => one.body.has(blamed))
    },
  )
}

test "a file isn't stopped by an escape sequence of an offset's last digit and the byte after it" {
  direction = each(Direction.all)
  move_file(
    direction,
    all_without("0"),
    call => { call.channel(direction).swallowed_pair = ('0', 0x00) },
    (_, _, plan) => expect "{plan.quoting.unsafe}" == "00",
  )
}

test "a file isn't stopped by a sequence that's in a test pattern too, and takes the answer with it" {
  direction = each(Direction.all)
  move_file(
    direction,
    all_without([0x01]),
    call => {
      call.run_until_data(1)
      call.channel(direction).lost_pair = (0x01, 0x01)
    },
    (_, _, plan) => expect "{plan.quoting.unsafe}" == "01",
  )
}

test "a disliked sequence's escape is blamed amid noise, and only in its own direction" {
  (direction, seed) = (each(Direction.all), u64(each(0..4)))
  file = all_without("~")  // It repeats, so a plan for shorter packets would keep the escape.
  with_server(() => {
    var call = Call {
      caller: a_caller([:put("a", file), :get("a"), :put("b", file), :get("b")]),
      down: Flaw.flawless.channel(200, seed),
      up: Flaw.flawless.channel(200, ~seed),
    }

    call.channel(direction).swallowed_pair = ('~', 0x01)
    found = outcomes_of(edit call).map(outcome => match outcome {
      :sent(_, plan) | :received(_, _, plan) => "{plan.quoting.unsafe}"
      :skipped | :refused(_) => panic("it wasn't moved")
    })

    expect found.join(" ") == if direction is :up { "7e none 7e none" } else { "none 7e none 7e" }
  })
}

// Every byte of it is sent as 00 01.
fn line_feeds() -> List<u8> { List.filled(100, u8('\n')) }

// Halving the packets takes 9 stalls, and the shortest gets 5, each of 3 tries.
const tries_before_standoff = 3 * (9 + 5)

test "an escape isn't blamed if its sequence gets through in the end" {
  direction = each(Direction.all)
  move_file(
    direction,
    line_feeds(),
    call => {
      call.channel(direction).swallowed_pair = (0x00, 0x01)
      call.run_until_data(tries_before_standoff + 20)
      call.channel(direction).swallowed_pair = none
    },
    (_, report, plan) => {
      expect report.resent > tries_before_standoff and plan.quoting.unsafe.size() == 0
    },
  )
}

test "a sequence of two digits ends the call" {
  direction = each(Direction.all)
  expect_no_blame(direction, [0xe7], call => {
    call.channel(direction) = digits_only()
    while call.caller.findings is none { call.step() }

    call.channel(direction).swallowed_pair = ('E', '7')
  })
}

test "no escape is blamed on a line that has stopped carrying data" {
  expect_no_blame(:up, line_feeds(), call => { call.up.loses_data = true })
}

test "no escape is blamed on a line that dies before or during a standoff" {
  (direction, tries) = (each(Direction.all), tries_before_standoff + each(-20, -1, 0, 1, 20))
  expect_no_blame(direction, line_feeds(), call => {
    call.channel(direction).swallowed_pair = (0x00, 0x01)
    call.run_until_data(tries)
    call.up.swallowed = copy all_bytes
  })
}

type CycleLength = Int where 2 <= it <= 12

// The noise spoils every data packet until a standoff is due, and then all but one in each cycle.
test "no escape is blamed for noise that spoils most data packets, however regular it is" (
  direction: Direction,
  cycle: CycleLength,
  seed: u64,
  is_regular: Bool,
) {
  with_server(() => {
    write_file("files/a", "\n")
    var call = Call {
      caller: a_caller([if direction is :down { :get("a") } else { :put("b", ['\n']) }]),
    }

    var rng = random.new(seed), phase = rng.below(cycle)
    while not call.caller.is_done {
      earlier = call.data_packets
      call.step() catch :unreliable { break }
      if call.data_packets == earlier { continue }
      phase = if is_regular { (phase + 1) % cycle } else { rng.below(cycle) }
      if call.data_packets <= tries_before_standoff or phase > 0 {
        say_instead(edit call, :nak, [])
      }
    }

    expect call.data_packets > tries_before_standoff and planned_unsafe(call) == [Unsafe()]
  })
}
