// Gateways that drop, swap or pad line endings.
import server/scenarios { write_file }
import ../alphabet { all_bytes }
import ../testing/calls { Call, a_caller, expect_received, findings_of, outcomes_of }
import ../testing/gateway { Channel, Ending, translating }
import ../testing/samples { all_ten_times }
import ../testing/server { with_server }

with scenarios

test "a gateway that turns CR into CR NUL is as good as a clean line" {
  (telnet, clean) = (Channel { cr_becomes: ['\r', 0] }, Channel {})
  (down, up) = each((telnet, telnet), (telnet, clean), (clean, telnet))
  file = all_ten_times()
  with_server(() => {
    var call = Call { caller: a_caller([:put("a", file), :get("a")]), down, up }
    [:sent(sent, _), :received(back, received, _)] =
      outcomes_of(edit call)[..] else panic("it was refused")
    expect back == file and received == sent
    expect "{sent}".ends_with("quoting added 40 (1.6%), 0 resent, 0 renegotiations")
    lane = "packets of up to 1024 bytes, unsafe bytes: none"
    expect findings_of(call) == (lane, lane)
  })
}

test "a 7-bit terminal may pad each LF with NULs" {
  padded = Channel { clears_top_bit: true, lf_becomes: ['\n', 0, 0] }
  with_server(() => {
    write_file("files/a", all_ten_times())
    var call = Call { caller: a_caller([:get("a")]), down: padded, up: padded }
    report = expect_received(edit call, all_ten_times())
    expect "{report}".ends_with("quoting added 1,330 (52.0%), 0 resent, 0 renegotiations")
    (down, up) = findings_of(call)
    expect down.ends_with("unsafe bytes: 80-ff") and up == down
  })
}

test "whatever becomes of line endings, a call goes just as it does on a clean line" (
  down: (Ending, Ending),
  up: (Ending, Ending),
  more: List<u8>,
) {
  file = concat(["\r\0\n\0\0", more, all_bytes])
  with_server(() => {
    var clean = Call { caller: a_caller([:put("a", file), :get("a")]) }
    var call = Call {
      caller: a_caller([:put("b", file), :get("b")]),
      down: translating(down.0, down.1),
      up: translating(up.0, up.1),
      connection: "translated",
    }

    outcomes = outcomes_of(edit call)
    expect outcomes[..] is [:sent(_, _), :received(back, _, _)] and back == file
    expect outcomes == outcomes_of(edit clean) and call.caller.findings == clean.caller.findings
  })
}
