// Bytes that the caller says never to send.
import server/scenarios
import ../alphabet { all_bytes }
import ../lane { Direction }
import ../testing/calls { Call, a_caller, expect_sent, findings_of, move_file, outcomes_of }
import ../testing/gateway { Channel, Flaw }
import ../testing/samples { all_ten_times, avoided_or_high, bytes_from, unsafe_of, with_xoff }
import ../testing/server { with_server }

with scenarios

test "avoiding Ctrl-] is enough whether or not the gateway clears the top bit" {
  (clears_top_bit, unsafe, cost) =
    each((true, "1d 80-ff", "1,340 (52.3%)"), (false, "1d", "50 (2.0%)"))
  channel = Channel { clears_top_bit, hangs_up_on: [0x1d] }
  with_server(() => {
    var call = Call {
      caller: a_caller([:put("a", all_ten_times())], unsafe_of([0x1d])),
      down: channel,
      up: channel,
    }

    report = expect_sent(edit call, "a", all_ten_times())
    expect "{report}".contains("quoting added {cost}")
    (down, up) = findings_of(call)
    expect down.ends_with("unsafe bytes: {unsafe}") and up == down
  })
}

test "a gateway never sees an avoided byte, and avoiding it costs no other but XOFF" (
  bytes: List<u8>,
  clears_down: Bool,
  clears_up: Bool,
) {
  avoided = bytes.filter(lane.can_be_unsafe)
  with_server(() => {
    var call = Call {
      caller: a_caller([:put("a", all_bytes), :get("a")], unsafe_of(avoided)),
      down: Channel { clears_top_bit: clears_down, hangs_up_on: avoided },
      up: Channel { clears_top_bit: clears_up, hangs_up_on: avoided },
    }

    [:sent(_, up), :received(back, _, down)] =
      outcomes_of(edit call)[..] else panic("it was refused")
    expect back == all_bytes
    expect down.quoting.unsafe == avoided_or_high(with_xoff(avoided), clears_down)
    expect up.quoting.unsafe == avoided_or_high(with_xoff(avoided), clears_up)
  })
}

test "a gateway never sees an avoided byte when a line that has changed is probed again" (
  bytes: List<u8>,
  direction: Direction,
  clears_top_bit: Bool,
) {
  avoided = bytes.filter(lane.can_be_unsafe)

  // Nothing can warn of the change, so the data that runs into it has no twin, even in a pair.
  harmless = all_bytes.last_where(
    byte => lane.can_be_unsafe(byte)
      and not avoided.has(byte)
      and not with_xoff(avoided).has(byte % 0x80)
  ) else '0'
  move_file(
    direction,
    List.filled(3000, harmless),
    call => {
      call.channel(direction).hangs_up_on = copy avoided
      call.run_until_data(1)
      call.channel(direction).clears_top_bit = clears_top_bit
      call.channel(direction).line_limit = 100
    },
    (_, _, plan) => expect plan.quoting.unsafe
      == avoided_or_high(with_xoff(avoided), clears_top_bit),
    unsafe_of(avoided),
  )
}

test "a twin isn't risked when no other byte is left to show that the top bit is kept" {
  avoided = [u8(0x1d)] + bytes_from(0x80, 0xff).filter(byte => byte != 0x9d)
  with_server(() => {
    (down, up) = findings_of(Call { caller: a_caller([], unsafe_of(avoided)) })
    expect down.ends_with("unsafe bytes: 1d 80-ff") and up == down
  })
}

test "noise doesn't cost a twin its try when just one other byte can show that the top bit is kept" {
  avoided = unsafe_of([u8(0x1d)] + bytes_from(0x81, 0xff).filter(byte => byte != 0x9d))
  seed = u64(each(0..10))
  with_server(() => {
    (down, up) = findings_of(Call {
      caller: a_caller([], avoided),
      down: Flaw.flawless.channel(150, seed),
      up: Flaw.flawless.channel(150, ~seed),
    })

    expect down.ends_with("unsafe bytes: 1d 81-9c 9e-ff") and up.ends_with("bytes: 1d 81-9c 9e-ff")
  })
}
