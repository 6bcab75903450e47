// These tests run the real main on a simulated network and clock.
import server/scenarios { checkpoint, send_sigterm, wait, write_bytes, write_file }
import ./alphabet { all_bytes }
import ./caller { Caller, Job, Outcome }
import ./gateway { Call, Channel, controls, random_bytes }
import ./lane { Unsafe }
import ./packet { Packet }
import ./plan { Report }
import ./message

with scenarios

fn with_server(scenario: fn()) {
  scenarios.run(
    main,
    settings: ["serve", "--listen", "127.0.0.1:8090", "--root", "files"],
    scenario,
  )
}

test "the server is silent until the caller speaks" {
  with_server(() => {
    expect write_bytes("caller", "", 5s).bytes().is_empty()
    expect write_bytes("caller", ":\r\n", 1s).bytes().starts_with(":101")
  })
}

test "a shutdown doesn't wait for a caller that hasn't spoken" {
  with_server(() => {
    _ = write_bytes("caller", "", 1s)
    since = checkpoint()
    send_sigterm()
    expect since.exit_codes() == [0] and checkpoint().at - since.at < 1000
  })
}

test "a call gets through noise and echoes" {
  with_server(() => {
    var call = Call { down: Channel { noise: 200 }, up: Channel { noise: 200 }, echoes: true }
    call.finish()
  })
}

test "a damaged request is sent again at once, and a lost one after the timeout" {
  with_server(() => {
    _ = write_bytes("caller", ":\r\n", 1s)
    nak = Packet { kind: :nak, number: 1, body: [] }.encode()
    expect write_bytes("caller", nak, 1s).bytes().starts_with(":102")
    expect write_bytes("caller", nak, 9s).bytes().is_empty()
    expect write_bytes("caller", "", 2s).bytes().starts_with(":103")
  })
}

test "a caller that goes silent is told why it's dropped" {
  with_server(() => {
    var call = Call {}
    call.step()
    wait(61s)
    expect call.step() fails :unreliable
  })
}

test "an answer that makes no sense ends the call" {
  with_server(() => {
    var call = Call {}
    call.step()
    call.to_server =
      Packet { kind: :reply, number: 1, body: copy each("FF", "02", "x").bytes }.encode()
    expect call.step() fails :confused
  })
}

// ## Probing

fn findings_of(take call: Call) -> (Text, Text) {
  call.finish()
  (down, up) = call.caller.findings else panic("the server reports its findings")
  ("{down}", "{up}")
}

test "a clean line has no unsafe bytes" {
  with_server(() => {
    clean = "packets of up to 1024 bytes, unsafe bytes: none"
    expect findings_of(Call {}) == (clean, clean)
  })
}

test "each direction is probed by itself" {
  with_server(() => {
    (down, up) = findings_of(Call {
      down: Channel { swallowed: controls(), line_limit: 80 },
      up: Channel { clears_top_bit: true, swallowed: ['~'], line_limit: 255 },
    })

    expect down == "packets of up to 80 bytes, unsafe bytes: 00-09 0b-0c 0e-1f 7f"
    expect up == "packets of up to 255 bytes, unsafe bytes: 7e 80-ff"
  })
}

test "the exact length at which lines are cut is found" {
  limit = each(32, 33, 64, 513, 1023, 1024)
  with_server(() => {
    (down, up) =
      findings_of(Call { down: Channel { line_limit: limit }, up: Channel { line_limit: limit } })
    expect down.starts_with("packets of up to {limit} bytes") and up == down
  })
}

test "noise isn't mistaken for an unsafe byte" {
  with_server(() => {
    (down, up) = findings_of(Call { down: Channel { noise: 500 }, up: Channel { noise: 500 } })
    expect down.ends_with("unsafe bytes: none") and up.ends_with("unsafe bytes: none")
  })
}

test "a slow line gets packets that cross it well within the timeout" {
  with_server(() => {
    (down, up) = findings_of(Call { time_per_byte: 8ms })
    expect down.starts_with("packets of up to 512 bytes") and up == down
  })
}

test "a byte that the caller avoids isn't even probed" {
  with_server(() => {
    var call = Call { caller: Caller([], Unsafe.of([0x1d]) else panic("it's a control character")) }
    call.finish()
    expect not call.down.offered.has(0x1d) and not call.up.offered.has(0x1d)
  })
}

test "a line that can't carry the protocol's own digits is given up on" {
  with_server(() => {
    var call = Call { up: Channel { swallowed: ['A'] } }
    expect call.finish() fails :unreliable
  })
}

// ## Moving files

fn outcomes_of(edit call: Call) -> List<Outcome> {
  call.finish()
  call.caller.take_outcomes()
}

fn expect_received(edit call: Call, file: [u8]) -> Report {
  [:received(arrived, report, _)] = outcomes_of(edit call)[..] else panic("it was refused")
  expect arrived == file
  report
}

fn awkward() -> Channel {
  Channel { swallowed: controls(), clears_top_bit: true, line_limit: 72 }
}

fn digits_only() -> Channel {
  Channel { swallowed: all_bytes.filter(lane.can_be_unsafe), line_limit: 32 }
}

test "every byte value reaches the caller" {
  file = all_bytes + all_bytes.reversed()
  down = each(Channel {}, awkward(), digits_only(), Channel { swallowed: ['\r', '\n'] })
  with_server(() => {
    write_file("files/image", file)
    var call = Call { caller: Caller([:get("image")]), down, up: awkward() }
    _ = expect_received(edit call, file)
  })
}

test "the report says what the quoting cost" {
  // A 7-bit line has to quote 128 values, the 3 that frame packets, and its 2 escapes. Those are
  // free for a file that doesn't use them.
  (file, extra) = each((copy all_bytes, 133), (copy "plain text".bytes, 0), (List<u8>(), 0))
  with_server(() => {
    write_file("files/a", file)
    var call = Call { caller: Caller([:get("a")]), down: Channel { clears_top_bit: true } }
    expect expect_received(edit call, file)
      == Report { size: file.size, extra, packets: min(file.size, 1) }
  })
}

test "a refusal doesn't stop the next file" {
  with_server(() => {
    write_file("files/a", "apple")
    var call = Call { caller: Caller([:get("b"), :get("a")]) }
    expect outcomes_of(edit call)[..] is [:refused(:missing), :received(_, _, _)]
  })
}

test "nothing outside the folder can be fetched" {
  name: message.Name = each("../secret", "/secret", "..", ".hidden", "sub/inner", "a\0b", "a\nb")
  with_server(() => {
    for path in ["secret", "files/.hidden", "files/sub/inner"] { write_file(path, "x") }

    var call = Call { caller: Caller([:get(name), :get("sub")]) }
    expect outcomes_of(edit call) == [:refused(:bad_name), :refused(:missing)]
  })
}
