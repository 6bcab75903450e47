// These tests run the real main on a simulated network and clock.
import random
import tasks
import server/scenarios {
  checkpoint, close, kill, start, power_loss, read_file_bytes, run_command, listen_at,
  set_disk_fault, send_sigterm, start_command, wait, write_bytes, write_file,
}
import ./alphabet { all_bytes }
import ./caller { Caller, Job, Outcome }
import ./cheapest
import ./testing/calls {
  Call, expect_no_blame, expect_received, expect_sent, findings_of, move_file, move_pieces,
  outcomes_of, planned_unsafe, say_instead, sent_since_renegotiating,
}
import ./testing/gateway { Channel, Ending, Flaw, NoisePeriod, awkward, digits_only, translating }
import ./testing/samples {
  Suspect, all_ten_times, all_without, avoided_or_high, bytes_from, controls, letters, random_bytes,
  unsafe_of, with_xoff,
}
import ./testing/server { with_server }
import ./lane { Direction, Unsafe }
import ./packet { Packet }
import ./plan { Plan, Report }
import ./message
import ./parts

with scenarios

test "the server is silent until the caller speaks" {
  with_server(() => {
    expect write_bytes("caller", "", 5s).bytes().is_empty()
    expect write_bytes("caller", ":\r\n", 1s).bytes().starts_with(":4")
  })
}

test "a shutdown doesn't wait for a caller that hasn't spoken" {
  with_server(() => {
    _ = write_bytes("caller", "", 1s)
    since = checkpoint()
    send_sigterm()
    expect since.exit_codes() == [0] and checkpoint().at - since.at < 1000
  })
}

test "a call gets through noise and echoes" {
  with_server(() => {
    var call = Call { down: Channel { noise: 200 }, up: Channel { noise: 200 }, echoes: true }
    call.finish()
  })
}

fn last_packet_in(bytes: [u8]) -> Packet {
  var reader = packet.Reader(Caller().tag())
  reader.feed(bytes).last()?.packet else panic("the server has spoken")
}

test "a damaged greeting or request is sent again at once, and a lost one after the timeout" {
  with_server(() => {
    var caller = Caller(), said = write_bytes("caller", ":\r\n", 1s).bytes()
    kind = each(packet.Kind.greeting_reply, packet.Kind.nak)
    if kind is :nak { said = write_bytes("caller", caller.feed(said), 1s).bytes() }
    first = last_packet_in(said)
    nak = Packet { kind, number: first.number, body: [] }.encode(caller.tag())
    again = [u8(1), 2].map(later => Packet { ..first, number: first.number +% later })
    expect write_bytes("caller", nak, 1s).bytes() == again[0].encode(caller.tag())
    expect write_bytes("caller", nak, 9s).bytes().is_empty()
    expect write_bytes("caller", "", 2s).bytes() == again[1].encode(caller.tag())
  })
}

test "a caller that goes silent is told why it's dropped" {
  with_server(() => {
    var call = Call {}
    for _ in 0..2 { call.step() }

    wait(61s)
    expect call.step() fails :unreliable
  })
}

test "so is one that never answers the greeting" {
  with_server(() => {
    var call = Call {}
    call.step()
    wait(61s)
    expect call.step() fails :unreliable
  })
}

test "a caller of another version is told that it breaks the protocol" {
  with_server(() => {
    var call = Call {}
    call.step()
    var body = last_packet_in(call.to_server).body
    body[3] = '3'
    say_instead(edit call, :greeting_reply, body)
    expect call.step() fails :confused
  })
}

test "an answer that makes no sense ends the call" {
  with_server(() => {
    var call = Call {}
    for _ in 0..2 { call.step() }

    say_instead(edit call, :reply, each("FF", "02", "x"))
    expect call.step() fails :confused
  })
}

// ## Probing

test "a clean line has no unsafe bytes" {
  with_server(() => {
    clean = "packets of up to 1024 bytes, unsafe bytes: none"
    expect findings_of(Call {}) == (clean, clean)
  })
}

test "each direction is probed by itself" {
  with_server(() => {
    (down, up) = findings_of(Call {
      down: Channel { swallowed: controls(), line_limit: 80 },
      up: Channel { clears_top_bit: true, swallowed: ['~'], line_limit: 255 },
    })

    expect down == "packets of up to 80 bytes, unsafe bytes: 00-09 0b-0c 0e-1f 7f"
    expect up == "packets of up to 255 bytes, unsafe bytes: 7e 80-ff"
  })
}

test "an interrupt character doesn't get the patterns that it flushes blamed" {
  with_server(() => {
    (down, up) =
      findings_of(Call { down: Channel { interrupt: 0x1a }, up: Channel { interrupt: 0x03 } })
    expect down.ends_with("unsafe bytes: 1a") and up.ends_with("unsafe bytes: 03")
  })
}

test "nor does one that isn't a control character" {
  with_server(() => {
    (_, up) = findings_of(Call { up: Channel { interrupt: '@' } })
    expect up == "packets of up to 1024 bytes, unsafe bytes: 40"
  })
}

// The lowest byte of a batch is sent last, so between them these flush every other pattern.
test "whichever patterns an interrupt character flushes, it alone is blamed" {
  batch = all_bytes[each(0..16) * message.max_patterns..]
  interrupt = batch.first_where(lane.can_be_unsafe) else panic("every batch has one")
  with_server(() => {
    (down, up) = findings_of(Call { down: Channel { interrupt }, up: Channel { interrupt } })
    expect down == "packets of up to 1024 bytes, unsafe bytes: {interrupt.hex(2)}" and up == down
  })
}

test "the exact length at which lines are cut is found" {
  limit = each(32, 33, 64, 513, 1023, 1024)
  with_server(() => {
    (down, up) =
      findings_of(Call { down: Channel { line_limit: limit }, up: Channel { line_limit: limit } })
    expect down.starts_with("packets of up to {limit} bytes") and up == down
  })
}

test "noise isn't mistaken for an unsafe byte" {
  with_server(() => {
    (down, up) = findings_of(Call { down: Channel { noise: 500 }, up: Channel { noise: 500 } })
    expect down.ends_with("unsafe bytes: none") and up.ends_with("unsafe bytes: none")
  })
}

// Any noisier, and the longer requests seldom get through.
type NoiseOdds = Int where 150 <= it <= 1000

fn expect_exact_findings(flaw: Flaw, noise: Int, seed: u64) {
  with_server(() => {
    (down, up) =
      findings_of(Call { down: flaw.channel(noise, seed), up: flaw.channel(noise, ~seed) })
    expect down.ends_with("bytes: {flaw.unsafe}") and up.ends_with("bytes: {flaw.unsafe}")
  })
}

test "noise that fails a harmless pattern three times doesn't get its byte blamed" {
  expect_exact_findings(each(Flaw.all), 150, u64(each(0..8)))
}

test "probing finds the same bytes whatever the noise" (flaw: Flaw, noise: NoiseOdds, seed: u64) {
  expect_exact_findings(flaw, noise, seed)
}

test "a quiet line doesn't pay for ruling out noise" {
  with_server(() => {
    var call = Call { down: awkward() }
    call.finish()
    expect call.down.offered.count(byte => byte == 0xff) == 3 * 3
  })
}

test "a slow line gets packets that cross it well within the timeout" {
  with_server(() => {
    (down, up) = findings_of(Call { time_per_byte: 8ms })
    expect down.starts_with("packets of up to 512 bytes") and up == down
  })
}

test "a byte that the caller avoids isn't even probed" {
  with_server(() => {
    var call = Call { caller: Caller([], Unsafe.of([0x1d]) else panic("it's a control character")) }
    call.finish()
    expect not call.down.offered.has(0x1d) and not call.up.offered.has(0x1d)
  })
}

test "a line that can't carry the protocol's own digits is given up on" {
  with_server(() => {
    var call = Call { up: Channel { swallowed: ['A'] } }
    expect call.finish() fails :unreliable
  })
}

// ## Moving files

test "every byte value reaches the caller" {
  file = all_bytes + all_bytes.reversed()
  down = each(Channel {}, awkward(), digits_only(), Channel { swallowed: ['\r', '\n'] })
  with_server(() => {
    write_file("files/image", file)
    var call = Call { caller: Caller([:get("image")]), down, up: awkward() }
    _ = expect_received(edit call, file)
  })
}

test "the report says what the quoting cost" {
  // A 7-bit line has to quote 128 values, the 3 that frame packets, and its 2 escapes. Those are
  // free for a file that doesn't use them.
  (file, extra) = each((copy all_bytes, 133), (copy "plain text".bytes, 0), (List<u8>(), 0))
  with_server(() => {
    write_file("files/a", file)
    var call = Call { caller: Caller([:get("a")]), down: Channel { clears_top_bit: true } }
    expect expect_received(edit call, file)
      == Report { size: file.size, extra, packets: min(file.size, 1) }
  })
}

test "a refusal doesn't stop the next file" {
  with_server(() => {
    write_file("files/a", "apple")
    var call = Call { caller: Caller([:get("b"), :get("a")]) }
    expect outcomes_of(edit call)[..] is [:refused(:missing), :received(_, _, _)]
  })
}

test "nothing outside the folder can be fetched" {
  name: message.Name = each("../secret", "/secret", "..", ".hidden", "sub/inner", "a\0b", "a\nb")
  with_server(() => {
    for path in ["secret", "files/.hidden", "files/sub/inner"] { write_file(path, "x") }

    var call = Call { caller: Caller([:get(name), :get("sub")]) }
    expect outcomes_of(edit call) == [:refused(:bad_name), :refused(:missing)]
  })
}

test "every byte value reaches the server" {
  file = all_bytes + all_bytes.reversed()
  up = each(Channel {}, awkward(), digits_only(), Channel { swallowed: ['\r', '\n'] })
  with_server(() => {
    var call = Call { caller: Caller([:put("image", file)]), down: awkward(), up }
    _ = expect_sent(edit call, "image", file)
  })
}

test "an upload's escapes are chosen for its own bytes" {
  file = all_bytes.filter(byte => byte is not 'q' | 'z')
  with_server(() => {
    var call = Call { caller: Caller([:put("a", file)]), up: Channel { clears_top_bit: true } }
    [:sent(report, plan)] = outcomes_of(edit call)[..] else panic("it was refused")
    expect plan.quoting.escapes == "qz" and report.extra == 131
  })
}

test "any file comes back as it went, through any gateway" (
  file: List<u8>,
  down: List<u8>,
  up: List<u8>,
  length: packet.Length,
  clears_top_bit: Bool,
) {
  with_server(() => {
    var call = Call {
      caller: Caller([:put("a", file), :get("a")]),
      down: Channel { swallowed: down.filter(lane.can_be_unsafe), line_limit: length },
      up: Channel { swallowed: up.filter(lane.can_be_unsafe), clears_top_bit },
    }

    expect outcomes_of(edit call)[..] is [:sent(_, _), :received(back, _, _)] and back == file
  })
}

test "an upload can't replace a file, leave the folder or pass the quota" {
  with_server(() => {
    write_file("files/a", List.filled((1 << 20) - 5000, u8(0)))
    var call = Call {
      caller: Caller([
        :put("a", [1]),
        :put("../b", [1]),
        :put("b", random_bytes(5001)),
        :put("b", []),
        :put("c", []),
      ]),
    }

    expect outcomes_of(edit call)[..] is [
      :refused(:exists),
      :refused(:bad_name),
      :refused(:no_room),
      :sent(_, _),
      :refused(:no_room),
    ]
    expect read_file_bytes("files/a")?.size == (1 << 20) - 5000 and read_file_bytes("b") is none
  })
}

test "an upload that's dropped leaves nothing under its name" {
  with_server(() => {
    var call = Call { caller: Caller([:put("a", random_bytes(5000))]) }
    call.run_until_data(3)
    close("caller")
    wait(1m)
    expect read_file_bytes("files/a") is none
  })
}

test "a full disk is reported" {
  with_server(() => {
    set_disk_fault(:full)
    var call = Call { caller: Caller([:put("a", [1, 2, 3])]) }
    expect outcomes_of(edit call) == [:refused(:no_room)]
    expect read_file_bytes("files/a") is none
  })
}

// Each call is brought to where its one data packet is about to be sent, or its file announced.
fn calls_about_to_send(names: [message.Name], is_data: Bool) -> List<Call> {
  tasks.map_index(names.size, i => {
    var call = Call { caller: Caller([:put(names[i], [u8(i)])]), connection: "caller-{i}" }
    while call.caller.findings is none { call.step() }

    if is_data { call.run_until_data(1) } else { call.step() }
    call
  })
}

// A name is won by finishing first, and room by being announced first.
test "of callers that race for one name or for the last of the quota, just one wins" {
  (second, refusal) = each(("a", message.Refusal.exists), ("b", message.Refusal.no_room))
  names: List<message.Name> = ["a", second]
  with_server(() => {
    write_file("files/large", List.filled((1 << 20) - 5000, u8(0)))
    var calls = calls_about_to_send(names, is_data: refusal is :exists)
    simulate(only: [], () => tasks.each(edit calls, (_, call) => call.step()))

    outcomes = outcomes_of(edit calls[0]) + outcomes_of(edit calls[1])
    winner = outcomes.find_where(outcome => outcome is :sent(_, _)) else panic("nobody won")
    expect outcomes[1 - winner] == :refused(refusal)
    expect read_file_bytes("files/{names[winner]}") == [u8(winner)]
  })
}

test "whatever fails, an upload is whole or absent, and it's there if the caller was told so" {
  with_server(() => {
    var call = Call { caller: Caller([:put("a", [1, 2, 3])]) }
    call.run_until_data(1)
    verdict = simulate(() => write_bytes("caller", call.to_server, 5s).bytes())
    _ = call.caller.feed(verdict)
    power_loss()

    saved = read_file_bytes("files/a")
    was_told = call.caller.take_outcomes().any(outcome => outcome is :sent(_, _))
    expect saved == [1, 2, 3] or (saved is none and not was_told)
  })
}

test "what a crash left of an upload doesn't use up the quota" {
  with_server(() => {
    kill()
    write_file("files/.a.00541119134fd259.saving~", List.filled(1 << 20, u8(0)))
    start([])
    var call = Call { caller: Caller([:put("a", [1, 2, 3])]) }
    _ = expect_sent(edit call, "a", [1, 2, 3])
  })
}

test "a restart removes nothing else" {
  path = each("files/.notes", "files/a.00541119134fd259.saving~", "files/.partial-tree-of-a/b")
  with_server(() => {
    kill()
    write_file(path, "x")
    start([])
    _ = findings_of(Call {})
    expect read_file_bytes(path) == copy "x".bytes
  })
}

test "whatever fails, an upload that just fitted still fits after a restart" {
  with_server(() => {
    write_file("files/large", List.filled((1 << 20) - 5000, u8(0)))
    var call = Call { caller: Caller([:put("a", [1, 2, 3])]) }
    call.run_until_data(1)
    _ = simulate(() => write_bytes("caller", call.to_server, 5s).bytes())
    kill()
    start([])

    var again = Call { caller: Caller([:put("a", [1, 2, 3])]), connection: "again" }
    expect outcomes_of(edit again)[..] is [:sent(_, _) | :skipped]
    expect read_file_bytes("files/a") == [1, 2, 3]
  })
}

test "whatever cut its save short, a file that's then skipped outlasts a power cut" {
  with_server(() => {
    var call = Call { caller: Caller([:put("a", [1, 2, 3])]) }
    call.run_until_data(1)
    _ = simulate(() => write_bytes("caller", call.to_server, 5s).bytes())
    kill()
    start([])

    var again = Call { caller: Caller([:put("a", [1, 2, 3])]), connection: "again" }
    expect outcomes_of(edit again)[..] is [:sent(_, _) | :skipped]
    power_loss()
    expect read_file_bytes("files/a") == [1, 2, 3]
  })
}

// ## Lines that change

test "a byte that stops passing is quoted from then on, and no data is moved twice" {
  (direction, file) = (each(Direction.all), random_bytes(20_000))
  move_file(
    direction,
    file,
    call => {
      call.run_until_data(10)
      call.channel(direction).swallowed = [0x13]
    },
    (call, report, plan) => {
      expect "{plan.quoting.unsafe}" == "13" and report.renegotiations == 1
      later = sent_since_renegotiating(call, direction)
      expect not later.any(one => one.body.has(0x13))
      expect later.count(one => one.kind is :data_down | :data_up) <= 12
      expect call.data_packets == report.packets + report.resent and report.resent == 3
    },
  )
}

test "failures that cluster on a byte get it quoted, though it passes its test patterns" {
  direction = each(Direction.all)
  move_file(
    direction,
    random_bytes(60_000),
    call => { call.channel(direction).flaky = 0xa7 },
    (call, report, plan) => {
      expect call.caller.findings is some((down, up)) and down.unsafe.size() + up.unsafe.size() == 0
      expect "{plan.quoting.unsafe}" == "a7" and report.renegotiations == 1 and report.resent <= 8
      expect not sent_since_renegotiating(call, direction).any(one => one.body.has(0xa7))
    },
  )
}

test "such a byte is found though no one file has enough of its failures" {
  pieces = List.filled_by(60, seed => random_bytes(1000, u64(seed)))
  with_server(() => {
    plan = move_pieces(each(Direction.all), Channel { flaky: 0xa7 }, pieces)
    expect "{plan.quoting.unsafe}" == "a7"
  })
}

test "such a byte is also found amid noise that causes most of the failures" {
  direction = each(Direction.all)
  move_file(
    direction,
    random_bytes(200_000),
    call => {
      call.channel(direction) = Channel { flaky: 0xa7, noise: 2000 }
    },
    (_, report, plan) => expect "{plan.quoting.unsafe}" == "a7" and report.resent > 100,
  )
}

test "one renegotiation copes with a line that becomes 7-bit and short" {
  direction = each(Direction.all)
  move_file(
    direction,
    random_bytes(5000),
    call => {
      call.run_until_data(2)
      call.channel(direction).clears_top_bit = true
      call.channel(direction).line_limit = 100
    },
    (_, report, plan) => {
      expect "{plan.lane()}" == "packets of up to 100 bytes, unsafe bytes: 80-ff"
      expect report.renegotiations == 1
    },
  )
}

test "an escape that stops passing is replaced" {
  direction = each(Direction.all)
  file = random_bytes(5000).filter(byte => byte is not 'q' | 'z') + "z".bytes
  move_file(
    direction,
    file,
    call => {
      call.run_until_data(2)
      call.channel(direction).swallowed = ['q']
    },
    (_, _, plan) => expect plan.quoting.escapes == "z",
  )
}

test "data whose acknowledgment was lost survives a change of plan" {
  move_file(
    :down,
    random_bytes(5000),
    call => {
      call.run_until_data(2)
      call.to_server.clear()
      call.down.line_limit = 100
      call.down.swallowed = controls()
    },
    (_, report, _) => expect report.renegotiations == 1,
  )
}

test "noise is ridden out without blaming a byte" {
  direction = each(Direction.all)
  move_file(
    direction,
    each(random_bytes(20_000), List.filled(20_000, u8(0))),
    call => {
      call.run_until_data(1)
      call.down.noise = 500
      call.up.noise = 500
    },
    (_, report, plan) => expect report.resent > 10 and plan.quoting.unsafe.size() == 0,
  )
}

test "nor is a byte blamed when noise sets off probing again and again" {
  (direction, seed) = (each(Direction.all), u64(each(0..3)))
  move_file(
    direction,
    random_bytes(10_000),
    call => {
      call.run_until_data(1)
      call.channel(direction) = Channel { noise: 100, rng: random.new(seed) }
    },
    (_, report, plan) => expect report.resent > 50 and plan.quoting.unsafe.size() == 0,
  )
}

// Seed 21 once got a byte blamed.
test "a long call with 1 byte in 500 replaced ends with no byte unsafe" {
  (direction, seed) = (each(Direction.all), u64(each(20..24)))
  move_file(
    direction,
    random_bytes(150_000, seed),
    call => {
      call.down = Flaw.flawless.channel(500, 2 * seed)
      call.up = Flaw.flawless.channel(500, 2 * seed + 1)
    },
    (call, _, plan) => {
      expect call.caller.findings is some((down, up)) and down.unsafe.size() + up.unsafe.size() == 0
      expect plan.quoting.unsafe.size() == 0
    },
  )
}

test "a sequence that no pattern shows is split up by shorter packets" {
  direction = each(Direction.all)
  move_file(
    direction,
    concat([random_bytes(700), "~.", random_bytes(700)]),
    call => { call.channel(direction).swallowed_pair = ('~', '.') },
    (_, report, _) => expect report.resent > 0 and report.renegotiations == 0,
  )
}

test "it's split up even when it's all that the shortest packet holds" {
  direction = each(Direction.all)
  move_file(
    direction,
    "~.",
    call => { call.channel(direction).swallowed_pair = ('~', '.') },
    (_, report, _) => expect report.packets == 2,
  )
}

test "a file arrives whichever two of its bytes can't go side by side, and wherever they are" (
  direction: Direction,
  pair: (Suspect, Suspect),
  gaps: [u8; 3],
) {
  file = gaps[..].flat_map(gap => List.filled(gap, u8('0')) + [pair.0, pair.1])
  move_file(
    direction,
    file,
    call => {
      call.channel(direction).swallowed_pair = (u8(pair.0), u8(pair.1))
    },
    (_, report, _) => expect report.size == file.size,
  )
}

test "what one file found unsafe is never sent again, even if the line recovers" {
  file = random_bytes(3000)
  with_server(() => {
    write_file("files/a", file)
    var call = Call { caller: Caller([:get("a"), :get("a")]) }
    call.run_until_data(1)
    call.down.swallowed = [0x13]
    while call.caller.take_outcomes().is_empty() { call.step() }

    // The second file is probed for too, since another byte fails.
    call.down = Channel { swallowed: [0x11] }
    expect expect_received(edit call, file).renegotiations == 1
    expect not call.down.offered.has(0x13)
  })
}

// A change to the line, which comes after this many more exchanges.
data Upset { after: u8, direction: Direction, change: Change }

type Change = swallow(u8) | clear_top_bit | cut(packet.Length) | lose_answer | recover

test "a file survives any run of changes to the line" (direction: Direction, upsets: [Upset; 4]) {
  move_file(
    direction,
    random_bytes(6000),
    call => {
      call.run_until_data(1)
      for upset in upsets {
        for _ in 0..upset.after % 64 {
          if not call.caller.is_done { call.step() }
        }

        edit channel = call.channel(upset.direction)
        match upset.change {
          :swallow(byte) => if lane.can_be_unsafe(byte) { channel.swallowed.push(byte) }
          :clear_top_bit => channel.clears_top_bit = true
          :cut(length) => channel.line_limit = length
          :recover => channel = Channel {}
          :lose_answer => call.to_server.clear()
        }
      }
    },
    (_, report, _) => expect report.size == 6000,
  )
}

// ## Line endings

test "a gateway that turns CR into CR NUL is as good as a clean line" {
  (telnet, clean) = (Channel { cr_becomes: ['\r', 0] }, Channel {})
  (down, up) = each((telnet, telnet), (telnet, clean), (clean, telnet))
  file = all_ten_times()
  with_server(() => {
    var call = Call { caller: Caller([:put("a", file), :get("a")]), down, up }
    [:sent(sent, _), :received(back, received, _)] =
      outcomes_of(edit call)[..] else panic("it was refused")
    expect back == file and received == sent
    expect "{sent}".ends_with("quoting added 40 (1.6%), 0 resent, 0 renegotiations")
    lane = "packets of up to 1024 bytes, unsafe bytes: none"
    expect findings_of(call) == (lane, lane)
  })
}

test "a 7-bit terminal may pad each LF with NULs" {
  padded = Channel { clears_top_bit: true, lf_becomes: ['\n', 0, 0] }
  with_server(() => {
    write_file("files/a", all_ten_times())
    var call = Call { caller: Caller([:get("a")]), down: padded, up: padded }
    report = expect_received(edit call, all_ten_times())
    expect "{report}".ends_with("quoting added 1,330 (52.0%), 0 resent, 0 renegotiations")
    (down, up) = findings_of(call)
    expect down.ends_with("unsafe bytes: 80-ff") and up == down
  })
}

test "whatever becomes of line endings, a call goes just as it does on a clean line" (
  down: (Ending, Ending),
  up: (Ending, Ending),
  more: List<u8>,
) {
  file = concat(["\r\0\n\0\0", more, all_bytes])
  with_server(() => {
    var clean = Call { caller: Caller([:put("a", file), :get("a")]) }
    var call = Call {
      caller: Caller([:put("b", file), :get("b")]),
      down: translating(down.0, down.1),
      up: translating(up.0, up.1),
      connection: "translated",
    }

    outcomes = outcomes_of(edit call)
    expect outcomes[..] is [:sent(_, _), :received(back, _, _)] and back == file
    expect outcomes == outcomes_of(edit clean) and call.caller.findings == clean.caller.findings
  })
}

// ## Bytes to avoid

test "avoiding Ctrl-] is enough whether or not the gateway clears the top bit" {
  (clears_top_bit, unsafe, cost) =
    each((true, "1d 80-ff", "1,340 (52.3%)"), (false, "1d", "50 (2.0%)"))
  channel = Channel { clears_top_bit, hangs_up_on: [0x1d] }
  with_server(() => {
    var call = Call {
      caller: Caller([:put("a", all_ten_times())], unsafe_of([0x1d])),
      down: channel,
      up: channel,
    }

    report = expect_sent(edit call, "a", all_ten_times())
    expect "{report}".contains("quoting added {cost}")
    (down, up) = findings_of(call)
    expect down.ends_with("unsafe bytes: {unsafe}") and up == down
  })
}

test "a gateway never sees an avoided byte, and avoiding it costs no other but XOFF" (
  bytes: List<u8>,
  clears_down: Bool,
  clears_up: Bool,
) {
  avoided = bytes.filter(lane.can_be_unsafe)
  with_server(() => {
    var call = Call {
      caller: Caller([:put("a", all_bytes), :get("a")], unsafe_of(avoided)),
      down: Channel { clears_top_bit: clears_down, hangs_up_on: avoided },
      up: Channel { clears_top_bit: clears_up, hangs_up_on: avoided },
    }

    [:sent(_, up), :received(back, _, down)] =
      outcomes_of(edit call)[..] else panic("it was refused")
    expect back == all_bytes
    expect down.quoting.unsafe == avoided_or_high(with_xoff(avoided), clears_down)
    expect up.quoting.unsafe == avoided_or_high(with_xoff(avoided), clears_up)
  })
}

test "nor does it see one when a line that has changed is probed again" (
  bytes: List<u8>,
  direction: Direction,
  clears_top_bit: Bool,
) {
  avoided = bytes.filter(lane.can_be_unsafe)

  // Nothing can warn of the change, so the data that runs into it has no twin, even in a pair.
  harmless = all_bytes.last_where(
    byte => lane.can_be_unsafe(byte)
      and not avoided.has(byte)
      and not with_xoff(avoided).has(byte % 0x80)
  ) else '0'
  move_file(
    direction,
    List.filled(3000, harmless),
    call => {
      call.channel(direction).hangs_up_on = copy avoided
      call.run_until_data(1)
      call.channel(direction).clears_top_bit = clears_top_bit
      call.channel(direction).line_limit = 100
    },
    (_, _, plan) => expect plan.quoting.unsafe
      == avoided_or_high(with_xoff(avoided), clears_top_bit),
    unsafe_of(avoided),
  )
}

test "a twin isn't risked when no other byte is left to show that the top bit is kept" {
  avoided = [u8(0x1d)] + bytes_from(0x80, 0xff).filter(byte => byte != 0x9d)
  with_server(() => {
    (down, up) = findings_of(Call { caller: Caller([], unsafe_of(avoided)) })
    expect down.ends_with("unsafe bytes: 1d 80-ff") and up == down
  })
}

test "noise doesn't cost a twin its try when just one other byte can show that the top bit is kept" {
  avoided = unsafe_of([u8(0x1d)] + bytes_from(0x81, 0xff).filter(byte => byte != 0x9d))
  seed = u64(each(0..10))
  with_server(() => {
    (down, up) = findings_of(Call {
      caller: Caller([], avoided),
      down: Flaw.flawless.channel(150, seed),
      up: Flaw.flawless.channel(150, ~seed),
    })

    expect down.ends_with("unsafe bytes: 1d 81-9c 9e-ff") and up.ends_with("bytes: 1d 81-9c 9e-ff")
  })
}

// ## Flow control

test "avoiding XON doesn't leave a gateway paused by XOFF" {
  with_server(() => {
    (_, up) =
      findings_of(Call { caller: Caller([], unsafe_of([0x11])), up: Channel { obeys_xoff: true } })
    expect up.ends_with("unsafe bytes: 11 13")
  })
}

test "a file gets through flow control, whichever of XON, XOFF and their twins are avoided" {
  (direction, clears_top_bit) = (each(Direction.all), each(false, true))
  var avoided: List<u8> = [0x1d]  // so that the top bit is tested too
  for byte in [u8(0x11), 0x13, 0x91, 0x93] {
    if each(false, true) { avoided.push(byte) }
  }

  move_file(
    direction,
    all_bytes,
    call => {
      call.channel(direction) = Channel { obeys_xoff: true, clears_top_bit, hangs_up_on: avoided }
    },
    (_, _, plan) => expect plan.quoting.unsafe
      == avoided_or_high(avoided + [0x11, 0x13], clears_top_bit),
    unsafe_of(avoided),
  )
}

test "on a line with no flow control, avoiding XON costs XOFF, and avoiding its twin costs nothing" {
  (avoided, unsafe) = each((u8(0x11), "11 13"), (u8(0x91), "91"))
  with_server(() => {
    (down, up) = findings_of(Call { caller: Caller([], unsafe_of([avoided])) })
    expect down.ends_with("unsafe bytes: {unsafe}") and up == down
  })
}

test "a line that swallows XON has XOFF quoted too, in that direction" {
  move_file(
    :down,
    all_ten_times(),
    call => { call.down.swallowed = [0x11] },
    (call, report, _) => {
      (down, up) = findings_of(call)
      expect down.ends_with("unsafe bytes: 11 13") and up.ends_with("unsafe bytes: none")
      expect "{report}".ends_with("quoting added 60 (2.3%), 0 resent, 0 renegotiations")
    },
  )
}

test "such a line isn't left paused when it begins to obey XOFF" {
  move_file(
    :down,
    List.filled(40, all_without([0x00, 0x13])).join([]),
    call => {
      call.down.swallowed = [0x11]
      while call.down.offered.size < 40_000 { call.step() }

      call.down = Channel { swallowed: [0x11, '~'], obeys_xoff: true }
    },
    (_, report, plan) => {
      expect "{plan.quoting.unsafe}" == "11 13 7e" and report.renegotiations == 1
    },
  )
}

fn all_400_times() -> List<u8> { List.filled(400, copy all_bytes).join([]) }

test "a gateway that begins to obey XOFF in mid-file gets XOFF and XON quoted" {
  direction = each(Direction.all)
  move_file(
    direction,
    all_400_times(),
    call => {
      while call.channel(direction).offered.size < 40_000 { call.step() }

      call.channel(direction).obeys_xoff = true
    },
    (_, _, plan) => expect "{plan.quoting.unsafe}" == "11 13",
  )
}

test "neither is quoted on a line that passes them on, whether or not it obeys them" {
  (direction, obeys_xoff) = (each(Direction.all), each(true, false))
  move_file(
    direction,
    all_400_times(),
    call => {
      call.channel(direction) = Channel { obeys_xoff, passes_flow_control: true }
    },
    (_, report, plan) => expect "{plan.quoting.unsafe}" == "none" and report.resent == 0,
  )
}

table Flow  | byte: u8 {
  xon       | 0x11
  xoff      | 0x13
  xon_twin  | 0x91
  xoff_twin | 0x93
  letter    | 'x'
}

// What else the gateway starts to do, when it starts to obey XOFF. A flaky byte sets off trials.
data Onset {
  after: u8,
  passes_flow_control: Bool,
  clears_top_bit: Bool,
  flaky: Flow?,
  length: packet.Length?,
}

test "whatever either end sends, and whenever a gateway starts to obey XOFF, it's never left paused" (
  direction: Direction,
  cycle: [Flow; 3],
  onset: Onset,
) {
  (xoff, flaky) = (each(Flow.xoff, Flow.xoff_twin).byte, onset.flaky?.byte)
  if flaky is some(byte) and byte % 0x80 == 0x11 { return }  // It has to obey XON.
  move_file(
    direction,
    List.filled_by(12_000, at => if at % 4 == 0 { xoff } else { cycle[at % 4 - 1].byte }),
    call => {
      call.run_until_data(onset.after % 4)
      call.channel(direction) = Channel {
        obeys_xoff: true,
        passes_flow_control: onset.passes_flow_control,
        clears_top_bit: onset.clears_top_bit,
        swallows_every: if flaky is none { none } else { 200 },
        counts_only: flaky,
        line_limit: onset.length.map(length => Int(length)),
      }
    },
    (call, _, _) => expect call.down.times_left_paused + call.up.times_left_paused == 0,
  )
}

test "the server's XON is sent again if it's lost, after patterns or after data" {
  is_probing = each(true, false)
  move_file(
    :down,
    all_without([0x11]),
    call => {
      if not is_probing { call.run_until_data(1) }
      call.down = Channel { obeys_xoff: true, passes_flow_control: true, ignores_xons: 3 }
    },
    (call, _, plan) => expect call.down.ignores_xons == 0 and "{plan.quoting.unsafe}" == "none",
  )
}

type Finder = survey | review | strikes | trial | standoff

test "however XON is found unsafe, XOFF is too, and is in no later packet" {
  (direction, finder) = (each(Direction.all), each(Finder.all))
  (file, channel) = match finder {
    :survey | :review => (all_ten_times(), Channel { swallowed: [0x11] })
    :strikes => (random_bytes(60_000), Channel { flaky: 0x11 })
    :trial => (
      List.filled_by(20_000, at => if at % 2 == 0 { u8(0x11) } else { 0x13 }),
      Channel { swallows_every: 50, counts_only: 0x11 },
    )
    :standoff => (all_without([0x11]), Channel { swallowed_pair: (0x11, 0x01) })
  }

  move_file(
    direction,
    file,
    call => {
      if finder is :review { call.run_until_data(1) }
      call.channel(direction) = copy channel
    },
    (call, _, plan) => {
      sent = if direction is :down { call.down.offered } else { call.up.offered }
      last = sent.split('\n').filter(line => line.has(0x11) or line.has(0x13)).last()
      expect last is some(line) and line.has(0x11)
      expect "{plan.quoting.unsafe}" == "11 13"
    },
  )
}

// ## Escape sequences that a gateway dislikes

fn narrow() -> Channel { Channel { swallowed: controls(), clears_top_bit: true } }

test "a file with no ~ gets past a gateway that swallows the dot of ~." {
  move_file(
    each(Direction.all),
    all_without("~"),
    call => {
      call.down = Channel { ..narrow(), swallowed_pair: ('~', '.') }
      call.up = copy call.down
    },
    (_, report, plan) => {
      expect "{plan.quoting.unsafe}" == "00-09 0b-0c 0e-1f 7e-ff" and report.renegotiations == 1
    },
  )
}

test "if the escape is a digit, the second byte is blamed" {
  move_file(
    :up,
    all_without("A"),
    call => { call.up.swallowed_pair = ('A', 0x01) },
    (_, _, plan) => expect "{plan.quoting.unsafe}" == "01",
  )
}

test "a gateway that dislikes no pair keeps its cheapest escapes" {
  move_file(
    :down,
    all_without("~"),
    call => {
      call.down = narrow()
      call.up = narrow()
    },
    (_, report, plan) => {
      expect "{report}".ends_with("quoting added 1,630 (63.9%), 0 resent, 0 renegotiations")
      expect plan.quoting.escapes == " ~"
    },
  )
}

test "so does one that loses every 700th byte" {
  move_file(
    :down,
    List.filled(10, all_without("~")).join([]),
    call => { call.down = Channel { ..narrow(), swallows_every: 700 } },
    (_, report, plan) => {
      expect "{report}".contains("quoting added 16,300 (63.9%)")
      expect "{plan.quoting.unsafe}" == "00-09 0b-0c 0e-1f 7f-ff"
    },
  )
}

fn sequences_of(file: [u8], unsafe: Unsafe) -> List<List<u8>> {
  quoting = cheapest.choose(unsafe, cheapest.count(file))
  file.map(byte => quoting.fill([byte], 2).wire).filter(wire => wire.size == 2)
}

// A line that swallows these bytes, and a file that has every value but one, which so becomes an
// escape if it's safe. `which` picks one of the escape sequences that the file is then sent in.
data Dislike { swallowed: List<Suspect>, is_narrow: Bool, absent: u8, which: u8, is_silent: Bool }

test "no escape sequence stops a file unless it's two digits, whether it's damaged or lost" (
  direction: Direction,
  dislike: Dislike,
) {
  var swallowed = dislike.swallowed.map(byte => u8(byte))
  if dislike.is_narrow { swallowed.append(controls() + bytes_from(0x80, 0xff)) }

  file = all_bytes.filter(byte => byte != dislike.absent)
  at_first = unsafe_of(with_xoff(swallowed))
  pairs = sequences_of(file, at_first)
  pair = pairs[dislike.which % pairs.size]
  blamed = pair.first_where(byte => not alphabet.is_digit(byte)) else return

  // Probing comes first. It finds a doubled byte, and gives up any twins that it has no way to
  // test.
  var probed = avoided_or_high(with_xoff(swallowed), false)
  if pair[0] == pair[1] { probed.add_all(unsafe_of(with_xoff([blamed]))) }
  var at_last = copy probed
  if sequences_of(file, probed).has(pair) { at_last.add_all(unsafe_of(with_xoff([blamed]))) }
  move_file(
    direction,
    file,
    call => {
      call.channel(direction).swallowed = copy swallowed
      while call.caller.findings is none { call.step() }

      edit channel = call.channel(direction)
      if dislike.is_silent {
        channel.lost_pair = (pair[0], pair[1])
      } else {
        channel.swallowed_pair = (pair[0], pair[1])
      }
    },
    (call, report, plan) => {
      expect plan.quoting.unsafe == at_last
      expect report.renegotiations == if at_first != probed and probed != at_last { 2 } else { 1 }
      expect not sent_since_renegotiating(call, direction).any(one => one.body.has(blamed))
    },
  )
}

test "nor does one that an offset's last digit makes with the byte after it" {
  direction = each(Direction.all)
  move_file(
    direction,
    all_without("0"),
    call => { call.channel(direction).swallowed_pair = ('0', 0x00) },
    (_, _, plan) => expect "{plan.quoting.unsafe}" == "00",
  )
}

test "nor does one that's in a test pattern too, and takes the caller's answer with it" {
  direction = each(Direction.all)
  move_file(
    direction,
    all_without([0x01]),
    call => {
      call.run_until_data(1)
      call.channel(direction).lost_pair = (0x01, 0x01)
    },
    (_, _, plan) => expect "{plan.quoting.unsafe}" == "01",
  )
}

test "the escape is blamed amid noise too, and only in its own direction" {
  (direction, seed) = (each(Direction.all), u64(each(0..4)))
  file = all_without("~")  // It repeats, so a plan for shorter packets would keep the escape.
  with_server(() => {
    var call = Call {
      caller: Caller([:put("a", file), :get("a"), :put("b", file), :get("b")]),
      down: Flaw.flawless.channel(200, seed),
      up: Flaw.flawless.channel(200, ~seed),
    }

    call.channel(direction).swallowed_pair = ('~', 0x01)
    found = outcomes_of(edit call).map(outcome => match outcome {
      :sent(_, plan) | :received(_, _, plan) => "{plan.quoting.unsafe}"
      :skipped | :refused(_) => panic("it wasn't moved")
    })

    expect found.join(" ") == if direction is :up { "7e none 7e none" } else { "none 7e none 7e" }
  })
}

// Every byte of it is sent as 00 01.
fn line_feeds() -> List<u8> { List.filled(100, u8('\n')) }

// Halving the packets takes 9 stalls, and the shortest gets 5, each of 3 tries.
const tries_before_standoff = 3 * (9 + 5)

test "an escape isn't blamed if its sequence gets through in the end" {
  direction = each(Direction.all)
  move_file(
    direction,
    line_feeds(),
    call => {
      call.channel(direction).swallowed_pair = (0x00, 0x01)
      call.run_until_data(tries_before_standoff + 20)
      call.channel(direction).swallowed_pair = none
    },
    (_, report, plan) => {
      expect report.resent > tries_before_standoff and plan.quoting.unsafe.size() == 0
    },
  )
}

test "a sequence of two digits ends the call" {
  direction = each(Direction.all)
  expect_no_blame(direction, [0xe7], call => {
    call.channel(direction) = digits_only()
    while call.caller.findings is none { call.step() }

    call.channel(direction).swallowed_pair = ('E', '7')
  })
}

test "no escape is blamed on a line that has stopped carrying data" {
  expect_no_blame(:up, line_feeds(), call => { call.up.loses_data = true })
}

test "nor on one that dies before or during a standoff" {
  (direction, tries) = (each(Direction.all), tries_before_standoff + each(-20, -1, 0, 1, 20))
  expect_no_blame(direction, line_feeds(), call => {
    call.channel(direction).swallowed_pair = (0x00, 0x01)
    call.run_until_data(tries)
    call.up.swallowed = copy all_bytes
  })
}

type CycleLength = Int where 2 <= it <= 12

// The noise spoils every data packet until a standoff is due, and then all but one in each cycle.
test "nor for noise that spoils most data packets, however regular it is" (
  direction: Direction,
  cycle: CycleLength,
  seed: u64,
  is_regular: Bool,
) {
  with_server(() => {
    write_file("files/a", "\n")
    var call = Call {
      caller: Caller([if direction is :down { :get("a") } else { :put("b", ['\n']) }]),
    }

    var rng = random.new(seed), phase = rng.below(cycle)
    while not call.caller.is_done {
      earlier = call.data_packets
      call.step() catch :unreliable { break }
      if call.data_packets == earlier { continue }
      phase = if is_regular { (phase + 1) % cycle } else { rng.below(cycle) }
      if call.data_packets <= tries_before_standoff or phase > 0 {
        say_instead(edit call, :nak, [])
      }
    }

    expect call.data_packets > tries_before_standoff and planned_unsafe(call) == [Unsafe()]
  })
}

// ## Bytes that are lost beside a neighbor

test "a byte that's swallowed before a certain neighbor gets quoted" {
  (start, pair) = each(("\u{1b}[32m", (u8(0x1b), u8('['))), ("cd ~.", (u8('~'), u8('.'))))
  direction = each(Direction.all)
  move_file(
    direction,
    List.filled(1000, concat([start, letters(94), "\n"])).join([]),
    call => { call.channel(direction).swallowed_before = pair },
    (_, report, plan) => {
      expect report.packets < 2000 and report.renegotiations >= 1
      expect plan.quoting.unsafe == unsafe_of([pair.0])
    },
  )
}

type Neighbor = u8 where not alphabet.is_framing(it)
type Gap = Int where 0 <= it <= 3000

// The gateway swallows the byte on one side of the neighbor.
data Grudge { byte: Suspect, neighbor: Neighbor, is_before: Bool } where byte != neighbor

fn Grudge.pair(self) -> (u8, u8) {
  if @is_before { (@byte, @neighbor) } else { (@neighbor, @byte) }
}

fn Grudge.channel(self) -> Channel {
  if @is_before {
    Channel { swallowed_before: @pair() }
  } else {
    Channel { swallowed_pair: @pair() }
  }
}

fn Grudge.line(self, gap: Gap) -> List<u8> { [@pair().0, @pair().1] + letters(gap) }

test "any byte that keeps being lost beside any neighbor is quoted, and no other is" (
  direction: Direction,
  grudge: Grudge,
  gap: Gap,
  noise: NoisePeriod?,
) {
  // After the first pair, packets hold one byte until 16 are clean, so the file has to outlast
  // that.
  move_file(
    direction,
    List.filled(12 + 3000 / (gap + 2), grudge.line(gap)).join([]),
    call => {
      call.channel(direction) = Channel { ..grudge.channel(), noise: noise.map(odds => Int(odds)) }
    },
    (_, _, plan) => expect plan.quoting.unsafe == unsafe_of(with_xoff([grudge.byte])),
  )
}

test "so is one whose lines would keep step with packets that halve and double" {
  (direction, (length, at)) = (each(Direction.all), each((56, 28), (140, 138), (1500, 750)))
  line = concat([letters(at), "\u{1b}[", letters(length - at - 2)])
  move_file(
    direction,
    List.filled(20, line).join([]),
    call => { call.channel(direction).swallowed_before = (0x1b, '[') },
    (_, _, plan) => expect "{plan.quoting.unsafe}" == "1b",
  )
}

test "so is one that's lost just once in each file of a call" (
  direction: Direction,
  grudge: Grudge,
) {
  with_server(() => {
    plan = move_pieces(direction, grudge.channel(), List.filled(4, grudge.line(0)))
    expect plan.quoting.unsafe == unsafe_of(with_xoff([grudge.byte]))
  })
}

test "so is the second byte of an escape sequence, if it's lost to the byte after it" {
  direction = each(Direction.all)
  move_file(
    direction,
    List.filled(12, "\rx".bytes + letters(100)).join([]),  // CR is sent as 00 02.
    call => { call.channel(direction).swallowed_before = (0x02, 'x') },
    (_, _, plan) => expect "{plan.quoting.unsafe}" == "02",
  )
}

test "so is one that's lost after an offset's last digit, where no packet can part the two" {
  direction = each(Direction.all)
  move_file(
    direction,
    "~hello",
    call => { call.channel(direction).swallowed_pair = ('0', '~') },
    (_, _, plan) => expect "{plan.quoting.unsafe}" == "7e",
  )
}

// The first burst brings the packets down to their shortest, and the second never ends.
test "noise that keeps to one place in the packets gets no byte blamed" {
  (direction, column) = (each(Direction.all), each(12..16))
  expect_no_blame(direction, List.filled(3000, u8('x')), call => {
    for (until, is_spoiled) in [(27, true), (70, false)] {
      call.channel(direction).spoils_data_at = if is_spoiled { column } else { none }
      call.run_until_data(until)
    }

    call.channel(direction).spoils_data_at = column
  })
}

// ## Bytes that fill a file

fn firmware(padding: u8) -> List<u8> { all_ten_times() + List.filled(100_000, padding) }

test "padding that keeps failing gets quoted" {
  (direction, padding, period) = each((Direction.down, u8(0xff), 50), (Direction.up, u8(0), 300))
  move_file(
    direction,
    firmware(padding),
    call => {
      call.channel(direction) = Channel { swallows_every: period, counts_only: padding }
    },
    (_, report, plan) => {
      expect plan.quoting.unsafe == unsafe_of([padding])
      expect report.packets < 500 and report.resent < 200
    },
  )
}

test "padding isn't blamed for losses that take no notice of a byte's value" {
  move_file(
    :down,
    firmware(0xff),
    call => { call.down.swallows_every = 700 },
    (_, report, plan) => expect plan.quoting.unsafe.size() == 0 and report.extra == 40,
  )
}

test "a file of one byte gets it quoted if it fails seldom, amid noise, or only in long runs" {
  direction = each(Direction.all)
  channel = each(
    Channel { swallows_every: 10_000, counts_only: 0xff },
    Channel { swallows_every: 50, counts_only: 0xff, noise: 5000 },
    Channel { swallows_every: 50, counts_only: 0xff, counts_each_line: true },
  )

  move_file(
    direction,
    List.filled(100_000, u8(0xff)),
    call => { call.channel(direction) = copy channel },
    (call, report, plan) => {
      expect plan.quoting.unsafe == unsafe_of([0xff]) and report.resent < 200

      // The noise goes on to put its escape on trial, and that mustn't bring it back.
      expect not sent_since_renegotiating(call, direction).any(one => one.body.has(0xff))
    },
  )
}

test "trials add little to a transfer that only suffers from noise, in either direction" {
  (direction, noisy) = (each(Direction.all), each(Direction.all))
  move_file(
    direction,
    List.filled(1_000_000, u8(0xff)),
    call => {
      call.run_until_data(1)
      call.channel(noisy).noise = if noisy == direction { 10_000 } else { 300 }
    },
    (call, report, plan) => {
      expect plan.quoting.unsafe.size() == 0 and report.resent > 50
      sent = if direction is :down { call.down.offered.size } else { call.up.offered.size }
      expect sent < (report.packets + report.resent) * packet.max_length * 5 / 4
    },
  )
}

type Percent = Int where 2 <= it <= 100
type FaultPeriod = Int where 2 <= it <= 100

// The byte makes up about this share of the file, and is scattered through it or all at its end.
data Mix { byte: Suspect, percent: Percent, is_scattered: Bool }

fn Mix.file(self, size: Size) -> List<u8> {
  var rng = random.new(2), file = random_bytes(size)
  for at in size - size * @percent / 100..size { file[at] = @byte }

  if @is_scattered { rng.shuffle(edit file) }
  file
}

test "a byte that keeps failing while the others pass is quoted, however common it is" (
  direction: Direction,
  mix: Mix,
  period: FaultPeriod,
) {
  // The file has enough of the byte for it to fail 40 times.
  move_file(
    direction,
    mix.file(40 * period * 100 / mix.percent),
    call => {
      call.channel(direction) = Channel { swallows_every: period, counts_only: mix.byte }
    },
    (_, _, plan) => expect plan.quoting.unsafe == unsafe_of(with_xoff([mix.byte])),
  )
}

type FileCount = Int where 10 <= it <= 60

test "it's also quoted however many files the same bytes are divided among" (
  direction: Direction,
  mix: Mix,
  period: FaultPeriod,
  files: FileCount,
) {
  whole = mix.file(40 * period * 100 / mix.percent)
  pieces = whole.chunks(whole.size.ceil_div(files)).map(piece => copy piece)
  with_server(() => {
    plan = move_pieces(direction, Channel { swallows_every: period, counts_only: mix.byte }, pieces)
    expect "{plan.quoting.unsafe}" == "{unsafe_of(with_xoff([mix.byte]))}"
  })
}

test "losses that fall on all values alike get no byte quoted, however common it is" (
  direction: Direction,
  mix: Mix,
  period: NoisePeriod,
) {
  move_file(
    direction,
    mix.file(20 * period),
    call => {
      call.run_until_data(1)
      call.channel(direction).swallows_every = period
    },
    (_, _, plan) => expect plan.quoting.unsafe.size() == 0,
  )
}

// ## The caller's commands

test "put and get move files, and say what the line and the quoting were like" {
  with_server(() => {
    write_file("work/image", all_bytes)
    put = run_command("put work/image --server 127.0.0.1:8090 --avoid 00,1d")
    expect put.exit_code == 0 and put.stdout == """
      to the caller: packets of up to 1024 bytes, unsafe bytes: 00 1d
      to the server: packets of up to 1024 bytes, unsafe bytes: 00 1d
      sent image: 256 bytes in 1 packet, quoting added 6 (2.3%), 0 resent, 0 renegotiations
        escapes: 01; packets of up to 1024 bytes, unsafe bytes: 00 1d

      """

    get = run_command("get lost image --server 127.0.0.1:8090 --into back")
    expect get.exit_code == 1 and get.stderr.contains("there's no such file")
    expect read_file_bytes("back/image") == copy all_bytes and read_file_bytes("back/lost") is none
  })
}

test "each --avoid counts" {
  with_server(() => {
    write_file("a", all_bytes)
    put = run_command("put a --server 127.0.0.1:8090 --avoid 1d --avoid 00,1e")
    expect put.exit_code == 0 and put.stdout.count("unsafe bytes: 00 1d-1e\n") == 3
  })
}

test "a caller keeps knocking, and then gives up" {
  with_server(() => {
    listen_at("gateway", 9000)
    get = run_command("get a --server 127.0.0.1:9000 --into back --timeout 12s")
    expect get.exit_code == 1 and get.stderr.contains("the server doesn't answer")
    expect write_bytes("gateway", "", 1s).bytes().starts_with(caller.knock.repeat(3))
  })
}

// The gateway has no server behind it, and says this every second or so.
fn expect_knocking_through(chatter: [u8]) {
  with_server(() => {
    listen_at("gateway", 9000)
    since = checkpoint()
    get = start_command("get a --server 127.0.0.1:9000 --into back --timeout 12s")
    var said = List<u8>()
    while get.exit_code() is none {
      expect checkpoint().at - since.at < 13_000
      said.extend(write_bytes("gateway", chatter, 100ms).bytes())
      wait(800ms)
    }

    expect get.exit_code() == 1 and get.stderr().contains("the server doesn't answer")
    expect said.split('\n').filter(line => line == ":\r").size == 3
  })
}

test "a gateway's message isn't taken for the server, though it begins as a packet does" {
  expect_knocking_through("192.0.2.5: port busy\r\n")
}

test "whatever a gateway says, a caller knocks and gives up as it does in silence" (
  chatter: List<u8>,
  looks_like: packet.Kind?,
) {
  beginning = if looks_like is some(kind) { "{Char(kind.digit)}00" } else { "" }
  expect_knocking_through(concat([beginning, chatter.first_items(200), ":\r\n"]))
}

test "a bad command line is refused" {
  arguments = each(
    "get --into back",
    "put",
    "put a --avoid 41",
    "put a --timeout 0s",
    "put a --redial 1001",
    "get a --into back --redial -1",
  )

  with_server(() => expect run_command("{arguments} --server 127.0.0.1:8090").exit_code == 2)
}

// ## Callers that misbehave

test "an upload that doesn't match its check isn't saved" {
  with_server(() => {
    var call = Call { caller: Caller([:put("a", copy "apple".bytes)]) }
    call.run_until_data(1)
    say_instead(edit call, :data_up, "00000000apply")
    expect outcomes_of(edit call) == [:refused(:corrupt)] and read_file_bytes("files/a") is none
    expect read_file_bytes("files/{parts.name_for("a")}") is none
  })
}

test "data that's empty, out of place, too long or half a pair ends the call" {
  body = each("00000000", "00000001pple", "00000000apples", "00000000appl\0", "0000")
  with_server(() => {
    var call = Call { caller: Caller([:put("a", copy "apple".bytes)]) }
    call.run_until_data(1)
    say_instead(edit call, :data_up, body)
    expect call.finish() fails :confused
  })
}

test "a receipt for too little, or for damage outside the packet, ends the call" {
  receipt =
    each(message.Receipt { size: 4, damaged_at: none }, message.Receipt { size: 5, damaged_at: 13 })
  with_server(() => {
    write_file("files/a", "apple")
    var call = Call { caller: Caller([:get("a")]) }
    call.run_until_data(1)
    say_instead(edit call, :reply, message.Reply.stored(receipt).encode())
    expect call.finish() fails :confused
  })
}

test "an unsafe byte isn't put on trial, even if a caller fills its data with it" {
  file = List.filled(5000, u8(0x1d))
  with_server(() => {
    var call = Call { caller: Caller([:put("a", file)], unsafe_of([0x1d])) }
    call.run_until_data(1)
    call.down.offered.clear()
    for offset in 0..20 {
      say_instead(edit call, :nak, [])
      call.step()
      body = alphabet.to_digits(u32(100 * offset).be_bytes()) + file[..100]
      say_instead(edit call, :data_up, body)
      call.step()
    }

    var reader = packet.Reader(call.caller.tag())
    asked = reader.feed(call.down.offered).map(one => message.decode_request(one.packet.body))
    expect asked.size == 40 and asked.all(request => request is some(:read(_, _)))
  })
}

test "a line that carries requests but no data is given up on" {
  with_server(() => {
    var call = Call {
      caller: Caller([:put("a", random_bytes(5000))]),
      up: Channel { loses_data: true },
    }

    expect call.finish() fails :unreliable
  })
}

test "a shutdown in the middle of an upload saves none of it" {
  with_server(() => {
    var call = Call { caller: Caller([:put("a", random_bytes(5000))]) }
    call.run_until_data(3)
    since = checkpoint()
    send_sigterm()
    expect since.exit_codes() == [0] and read_file_bytes("files/a") is none
  })
}
