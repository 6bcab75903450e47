// What the server finds out about a line before any file is moved.
import server/scenarios
import ../alphabet { all_bytes }
import ../lane { Unsafe }
import ../message
import ../testing/calls { Call, a_caller, findings_of }
import ../testing/gateway { Channel, Flaw, awkward }
import ../testing/samples { controls }
import ../testing/server { with_server }

with scenarios

test "a clean line has no unsafe bytes" {
  with_server(() => {
    clean = "packets of up to 1024 bytes, unsafe bytes: none"
    expect findings_of(Call {}) == (clean, clean)
  })
}

test "each direction is probed by itself" {
  with_server(() => {
    (down, up) = findings_of(Call {
      down: Channel { swallowed: controls(), line_limit: 80 },
      up: Channel { clears_top_bit: true, swallowed: ['~'], line_limit: 255 },
    })

    expect down == "packets of up to 80 bytes, unsafe bytes: 00-09 0b-0c 0e-1f 7f"
    expect up == "packets of up to 255 bytes, unsafe bytes: 7e 80-ff"
  })
}

test "an interrupt character doesn't get the patterns that it flushes blamed" {
  with_server(() => {
    (down, up) =
      findings_of(Call { down: Channel { interrupt: 0x1a }, up: Channel { interrupt: 0x03 } })
    expect down.ends_with("unsafe bytes: 1a") and up.ends_with("unsafe bytes: 03")
  })
}

test "a printable interrupt character doesn't get the patterns that it flushes blamed" {
  with_server(() => {
    (_, up) = findings_of(Call { up: Channel { interrupt: '@' } })
    expect up == "packets of up to 1024 bytes, unsafe bytes: 40"
  })
}

// The lowest byte of a batch is sent last, so between them these flush every other pattern.
test "whichever patterns an interrupt character flushes, it alone is blamed" {
  batch = all_bytes[each(0..16) * message.max_patterns..]
  interrupt = batch.first_where(lane.can_be_unsafe) else panic("every batch has one")
  with_server(() => {
    (down, up) = findings_of(Call { down: Channel { interrupt }, up: Channel { interrupt } })
    expect down == "packets of up to 1024 bytes, unsafe bytes: {interrupt.hex(2)}" and up == down
  })
}

test "the exact length at which lines are cut is found" {
  limit = each(32, 33, 64, 513, 1023, 1024)
  with_server(() => {
    (down, up) =
      findings_of(Call { down: Channel { line_limit: limit }, up: Channel { line_limit: limit } })
    expect down.starts_with("packets of up to {limit} bytes") and up == down
  })
}

test "noise isn't mistaken for an unsafe byte" {
  with_server(() => {
    (down, up) = findings_of(Call { down: Channel { noise: 500 }, up: Channel { noise: 500 } })
    expect down.ends_with("unsafe bytes: none") and up.ends_with("unsafe bytes: none")
  })
}

// Any noisier, and the longer requests seldom get through.
type NoiseOdds = Int where 150 <= it <= 1000

fn expect_exact_findings(flaw: Flaw, noise: Int, seed: u64) {
  with_server(() => {
    (down, up) =
      findings_of(Call { down: flaw.channel(noise, seed), up: flaw.channel(noise, ~seed) })
    expect down.ends_with("bytes: {flaw.unsafe}") and up.ends_with("bytes: {flaw.unsafe}")
  })
}

test "noise that fails a harmless pattern three times doesn't get its byte blamed" {
  expect_exact_findings(each(Flaw.all), 150, u64(each(0..8)))
}

test "probing finds the same bytes whatever the noise" (flaw: Flaw, noise: NoiseOdds, seed: u64) {
  expect_exact_findings(flaw, noise, seed)
}

test "a quiet line doesn't pay for ruling out noise" {
  with_server(() => {
    var call = Call { down: awkward() }
    call.finish()
    expect call.down.offered.count(byte => byte == 0xff) == 3 * 3
  })
}

test "a slow line gets packets that cross it well within the timeout" {
  with_server(() => {
    (down, up) = findings_of(Call { time_per_byte: 8ms })
    expect down.starts_with("packets of up to 512 bytes") and up == down
  })
}

test "a byte that the caller avoids isn't even probed" {
  with_server(() => {
    var call = Call {
      caller: a_caller([], Unsafe.of([0x1d]) else panic("it's a control character")),
    }

    call.finish()
    expect not call.down.offered.has(0x1d) and not call.up.offered.has(0x1d)
  })
}

test "a line that can't carry the protocol's own digits is given up on" {
  with_server(() => {
    var call = Call { up: Channel { swallowed: ['A'] } }
    expect call.finish() fails :unreliable
  })
}
