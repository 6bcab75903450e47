// Lines that change or fail in the middle of a file.
import random
import server/scenarios { write_file }
import ../lane { Direction }
import ../packet
import ../testing/calls {
  Call, a_caller, expect_received, move_file, move_pieces, sent_since_renegotiating,
}
import ../testing/gateway { Channel, Flaw }
import ../testing/samples { Suspect, controls, random_bytes }
import ../testing/server { with_server }

with scenarios

test "a byte that stops passing is quoted from then on, and no data is moved twice" {
  (direction, file) = (each(Direction.all), random_bytes(20_000))
  move_file(
    direction,
    file,
    call => {
      call.run_until_data(10)
      call.channel(direction).swallowed = [0x13]
    },
    (call, report, plan) => {
      expect "{plan.quoting.unsafe}" == "13" and report.renegotiations == 1
      later = sent_since_renegotiating(call, direction)
      expect not later.any(one => one.body.has(0x13))
      expect later.count(one => one.kind is :data_down | :data_up) <= 12
      expect call.data_packets == report.packets + report.resent and report.resent == 3
    },
  )
}

test "failures that cluster on a byte get it quoted, though it passes its test patterns" {
  direction = each(Direction.all)
  move_file(
    direction,
    random_bytes(60_000),
    call => { call.channel(direction).flaky = 0xa7 },
    (call, report, plan) => {
      expect call.caller.findings is some((down, up)) and down.unsafe.size() + up.unsafe.size() == 0
      expect "{plan.quoting.unsafe}" == "a7" and report.renegotiations == 1 and report.resent <= 8
      expect not sent_since_renegotiating(call, direction).any(one => one.body.has(0xa7))
    },
  )
}

test "a flaky byte is found though no one file has enough of its failures" {
  pieces = List.filled_by(60, seed => random_bytes(1000, u64(seed)))
  with_server(() => {
    plan = move_pieces(each(Direction.all), Channel { flaky: 0xa7 }, pieces)
    expect "{plan.quoting.unsafe}" == "a7"
  })
}

test "a flaky byte is found amid noise that causes most of the failures" {
  direction = each(Direction.all)
  move_file(
    direction,
    random_bytes(200_000),
    call => {
      call.channel(direction) = Channel { flaky: 0xa7, noise: 2000 }
    },
    (_, report, plan) => expect "{plan.quoting.unsafe}" == "a7" and report.resent > 100,
  )
}

test "one renegotiation copes with a line that becomes 7-bit and short" {
  direction = each(Direction.all)
  move_file(
    direction,
    random_bytes(5000),
    call => {
      call.run_until_data(2)
      call.channel(direction).clears_top_bit = true
      call.channel(direction).line_limit = 100
    },
    (_, report, plan) => {
      expect "{plan.lane()}" == "packets of up to 100 bytes, unsafe bytes: 80-ff"
      expect report.renegotiations == 1
    },
  )
}

test "an escape that stops passing is replaced" {
  direction = each(Direction.all)
  file = random_bytes(5000).filter(byte => byte is not 'q' | 'z') + "z".bytes
  move_file(
    direction,
    file,
    call => {
      call.run_until_data(2)
      call.channel(direction).swallowed = ['q']
    },
    (_, _, plan) => expect plan.quoting.escapes == "z",
  )
}

test "data whose acknowledgment was lost survives a change of plan" {
  move_file(
    :down,
    random_bytes(5000),
    call => {
      call.run_until_data(2)
      call.to_server.clear()
      call.down.line_limit = 100
      call.down.swallowed = controls()
    },
    (_, report, _) => expect report.renegotiations == 1,
  )
}

test "noise is ridden out without blaming a byte" {
  direction = each(Direction.all)
  move_file(
    direction,
    each(random_bytes(20_000), List.filled(20_000, u8(0))),
    call => {
      call.run_until_data(1)
      call.down.noise = 500
      call.up.noise = 500
    },
    (_, report, plan) => expect report.resent > 10 and plan.quoting.unsafe.size() == 0,
  )
}

test "no byte is blamed when noise sets off probing again and again" {
  (direction, seed) = (each(Direction.all), u64(each(0..3)))
  move_file(
    direction,
    random_bytes(10_000),
    call => {
      call.run_until_data(1)
      call.channel(direction) = Channel { noise: 100, rng: random.new(seed) }
    },
    (_, report, plan) => expect report.resent > 50 and plan.quoting.unsafe.size() == 0,
  )
}

// Seed 21 once got a byte blamed.
test "a long call with 1 byte in 500 replaced ends with no byte unsafe" {
  (direction, seed) = (each(Direction.all), u64(each(20..24)))
  move_file(
    direction,
    random_bytes(150_000, seed),
    call => {
      call.down = Flaw.flawless.channel(500, 2 * seed)
      call.up = Flaw.flawless.channel(500, 2 * seed + 1)
    },
    (call, _, plan) => {
      expect call.caller.findings is some((down, up)) and down.unsafe.size() + up.unsafe.size() == 0
      expect plan.quoting.unsafe.size() == 0
    },
  )
}

test "a sequence that no pattern shows is split up by shorter packets" {
  direction = each(Direction.all)
  move_file(
    direction,
    concat([random_bytes(700), "~.", random_bytes(700)]),
    call => { call.channel(direction).swallowed_pair = ('~', '.') },
    (_, report, _) => expect report.resent > 0 and report.renegotiations == 0,
  )
}

test "a disliked pair is split up even when it's all that the shortest packet holds" {
  direction = each(Direction.all)
  move_file(
    direction,
    "~.",
    call => { call.channel(direction).swallowed_pair = ('~', '.') },
    (_, report, _) => expect report.packets == 2,
  )
}

test "a file arrives whichever two of its bytes can't go side by side, and wherever they are" (
  direction: Direction,
  pair: (Suspect, Suspect),
  gaps: [u8; 3],
) {
  file = gaps[..].flat_map(gap => List.filled(gap, u8('0')) + [pair.0, pair.1])
  move_file(
    direction,
    file,
    call => {
      call.channel(direction).swallowed_pair = (u8(pair.0), u8(pair.1))
    },
    (_, report, _) => expect report.size == file.size,
  )
}

test "what one file found unsafe is never sent again, even if the line recovers" {
  file = random_bytes(3000)
  with_server(() => {
    write_file("files/a", file)
    var call = Call { caller: a_caller([:get("a"), :get("a")]) }
    call.run_until_data(1)
    call.down.swallowed = [0x13]
    while call.caller.take_outcomes().is_empty() { call.step() }

    // The second file is probed for too, since another byte fails.
    call.down = Channel { swallowed: [0x11] }
    expect expect_received(edit call, file).renegotiations == 1
    expect not call.down.offered.has(0x13)
  })
}

// A change to the line, which comes after this many more exchanges.
data Upset { after: u8, direction: Direction, change: Change }

type Change = swallow(u8) | clear_top_bit | cut(packet.Length) | lose_answer | recover

test "a file survives any run of changes to the line" (direction: Direction, upsets: [Upset; 4]) {
  move_file(
    direction,
    random_bytes(6000),
    call => {
      call.run_until_data(1)
      for upset in upsets {
        for _ in 0..upset.after % 64 {
          if not call.caller.is_done { call.step() }
        }

        edit channel = call.channel(upset.direction)
        match upset.change {
          :swallow(byte) => if lane.can_be_unsafe(byte) { channel.swallowed.push(byte) }
          :clear_top_bit => channel.clears_top_bit = true
          :cut(length) => channel.line_limit = length
          :recover => channel = Channel {}
          :lose_answer => call.to_server.clear()
        }
      }
    },
    (_, report, _) => expect report.size == 6000,
  )
}

test "a line that carries requests but no data is given up on" {
  with_server(() => {
    var call = Call {
      caller: a_caller([:put("a", random_bytes(5000))]),
      up: Channel { loses_data: true },
    }

    expect call.finish() fails :unreliable
  })
}
