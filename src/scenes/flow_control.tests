// Gateways that XOFF pauses until they get XON.
import server/scenarios { write_bytes }
import ../alphabet { all_bytes }
import ../lane { Direction }
import ../packet
import ../testing/calls { Call, a_caller, findings_of, move_file }
import ../testing/commands { Verb }
import ../testing/gateway { Channel }
import ../testing/samples { all_ten_times, all_without, avoided_or_high, random_bytes, unsafe_of }
import ../testing/server { with_server }

with scenarios

test "avoiding XON doesn't leave a gateway paused by XOFF" {
  with_server(() => {
    (_, up) = findings_of(Call {
      caller: a_caller([], unsafe_of([0x11])),
      up: Channel { obeys_xoff: true },
    })

    expect up.ends_with("unsafe bytes: 11 13")
  })
}

test "a file gets through flow control, whichever of XON, XOFF and their twins are avoided" {
  (direction, clears_top_bit) = (each(Direction.all), each(false, true))
  var avoided: List<u8> = [0x1d]  // so that the top bit is tested too
  for byte in [u8(0x11), 0x13, 0x91, 0x93] {
    if each(false, true) { avoided.push(byte) }
  }

  move_file(
    direction,
    all_bytes,
    call => {
      call.channel(direction) = Channel { obeys_xoff: true, clears_top_bit, hangs_up_on: avoided }
    },
    (_, _, plan) => expect plan.quoting.unsafe
      == avoided_or_high(avoided + [0x11, 0x13], clears_top_bit),
    unsafe_of(avoided),
  )
}

test "on a line with no flow control, avoiding XON costs XOFF, and avoiding its twin costs nothing" {
  (avoided, unsafe) = each((u8(0x11), "11 13"), (u8(0x91), "91"))
  with_server(() => {
    (down, up) = findings_of(Call { caller: a_caller([], unsafe_of([avoided])) })
    expect down.ends_with("unsafe bytes: {unsafe}") and up == down
  })
}

test "a line that swallows XON has XOFF quoted too, in that direction" {
  move_file(
    :down,
    all_ten_times(),
    call => { call.down.swallowed = [0x11] },
    (call, report, _) => {
      (down, up) = findings_of(call)
      expect down.ends_with("unsafe bytes: 11 13") and up.ends_with("unsafe bytes: none")
      expect "{report}".ends_with("quoting added 60 (2.3%), 0 resent, 0 renegotiations")
    },
  )
}

test "a line that swallows XON isn't left paused when it begins to obey XOFF" {
  move_file(
    :down,
    List.filled(40, all_without([0x00, 0x13])).join([]),
    call => {
      call.down.swallowed = [0x11]
      while call.down.offered.size < 40_000 { call.step() }

      call.down = Channel { swallowed: [0x11, '~'], obeys_xoff: true }
    },
    (_, report, plan) => {
      expect "{plan.quoting.unsafe}" == "11 13 7e" and report.renegotiations == 1
    },
  )
}

fn all_400_times() -> List<u8> { List.filled(400, copy all_bytes).join([]) }

test "a gateway that begins to obey XOFF in mid-file gets XOFF and XON quoted" {
  direction = each(Direction.all)
  move_file(
    direction,
    all_400_times(),
    call => {
      while call.channel(direction).offered.size < 40_000 { call.step() }

      call.channel(direction).obeys_xoff = true
    },
    (_, _, plan) => expect "{plan.quoting.unsafe}" == "11 13",
  )
}

test "XON and XOFF aren't quoted on a line that passes them on, whether or not it obeys them" {
  (direction, obeys_xoff) = (each(Direction.all), each(true, false))
  move_file(
    direction,
    all_400_times(),
    call => {
      call.channel(direction) = Channel { obeys_xoff, passes_flow_control: true }
    },
    (_, report, plan) => expect "{plan.quoting.unsafe}" == "none" and report.resent == 0,
  )
}

table Flow  | byte: u8 {
  xon       | 0x11
  xoff      | 0x13
  xon_twin  | 0x91
  xoff_twin | 0x93
  letter    | 'x'
}

// What else the gateway starts to do, when it starts to obey XOFF. A flaky byte sets off trials.
data Onset {
  after: u8,
  passes_flow_control: Bool,
  clears_top_bit: Bool,
  flaky: Flow?,
  length: packet.Length?,
}

test "whatever either end sends, and whenever a gateway starts to obey XOFF, it's never left paused" (
  direction: Direction,
  cycle: [Flow; 3],
  onset: Onset,
) {
  (xoff, flaky) = (each(Flow.xoff, Flow.xoff_twin).byte, onset.flaky?.byte)
  if flaky is some(byte) and byte % 0x80 == 0x11 { return }  // It has to obey XON.
  move_file(
    direction,
    List.filled_by(12_000, at => if at % 4 == 0 { xoff } else { cycle[at % 4 - 1].byte }),
    call => {
      call.run_until_data(onset.after % 4)
      call.channel(direction) = Channel {
        obeys_xoff: true,
        passes_flow_control: onset.passes_flow_control,
        clears_top_bit: onset.clears_top_bit,
        swallows_every: if flaky is none { none } else { 200 },
        counts_only: flaky,
        line_limit: onset.length.map(length => Int(length)),
      }
    },
    (call, _, _) => expect call.down.times_left_paused + call.up.times_left_paused == 0,
  )
}

test "XOFF's twin is followed by XON, or else by XON's twin, and neither counts as quoting" {
  verb = each(Verb.all)
  (flags, restart) = each(
    ("", concat([[0x11], "\r\n"])),
    ("--avoid 11", concat([[0x91], "\r\n"])),
    ("--avoid 11,91", List<u8>()),
  )

  with_server(() => {
    verb.offer("f", [0x93])
    var relay = verb.relay("f {flags}")
    expect relay.finish() == 0 and verb.has_whole("f", [0x93])
    expect relay.caller.stdout().contains("{verb.done} f: 1 byte in 1 packet, quoting added 0 ")

    sent = if verb is :put { relay.passed.to_server } else { relay.passed.to_caller }
    from_data = sent.cut_bytes(concat(["00000000", [0x93]])).1 else panic("its data was sent")
    expect from_data[packet.check_size..].starts_with(concat([":\r\n", restart, ":"]))
  })
}

test "the server's XON is sent again if it's lost, after patterns or after data" {
  is_probing = each(true, false)
  move_file(
    :down,
    all_without([0x11]),
    call => {
      if not is_probing { call.run_until_data(1) }
      call.down = Channel { obeys_xoff: true, passes_flow_control: true, ignores_xons: 3 }
    },
    (call, _, plan) => expect call.down.ignores_xons == 0 and "{plan.quoting.unsafe}" == "none",
  )
}

test "a caller that hears nothing after an XOFF sends XON again, and otherwise only knocks" {
  byte = each(u8(0x13), u8('x'))
  with_server(() => {
    Verb.put.offer("f", [byte])
    var relay = Verb.put.relay("f")
    relay.pass(0)
    expect write_bytes("near", "", 6s).bytes().has(0x11) == (byte == 0x13)
  })
}

type Finder = survey | review | strikes | trial | standoff

test "however XON is found unsafe, XOFF is too, and is in no later packet" {
  (direction, finder) = (each(Direction.all), each(Finder.all))
  (file, channel) = match finder {
    :survey | :review => (all_ten_times(), Channel { swallowed: [0x11] })
    :strikes => (random_bytes(60_000), Channel { flaky: 0x11 })
    :trial => (
      List.filled_by(20_000, at => if at % 2 == 0 { u8(0x11) } else { 0x13 }),
      Channel { swallows_every: 50, counts_only: 0x11 },
    )
    :standoff => (all_without([0x11]), Channel { swallowed_pair: (0x11, 0x01) })
  }

  move_file(
    direction,
    file,
    call => {
      if finder is :review { call.run_until_data(1) }
      call.channel(direction) = copy channel
    },
    (call, _, plan) => {
      sent = if direction is :down { call.down.offered } else { call.up.offered }
      last = sent.split('\n').filter(line => line.has(0x11) or line.has(0x13)).last()
      expect last is some(line) and line.has(0x11)
      expect "{plan.quoting.unsafe}" == "11 13"
    },
  )
}
