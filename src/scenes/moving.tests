// Moving files over a line that doesn't change.
import server/scenarios { write_file }
import ../alphabet { all_bytes }
import ../lane
import ../message
import ../packet
import ../plan { Report }
import ../testing/calls { Call, a_caller, expect_received, expect_sent, outcomes_of }
import ../testing/gateway { Channel, awkward, digits_only }
import ../testing/server { with_server }

with scenarios

test "every byte value reaches the caller" {
  file = all_bytes + all_bytes.reversed()
  down = each(Channel {}, awkward(), digits_only(), Channel { swallowed: ['\r', '\n'] })
  with_server(() => {
    write_file("files/image", file)
    var call = Call { caller: a_caller([:get("image")]), down, up: awkward() }
    _ = expect_received(edit call, file)
  })
}

test "the report says what the quoting cost" {
  // A 7-bit line has to quote 128 values, the 3 that frame packets, and its 2 escapes. Those are
  // free for a file that doesn't use them.
  (file, extra) = each((copy all_bytes, 133), (copy "plain text".bytes, 0), (List<u8>(), 0))
  with_server(() => {
    write_file("files/a", file)
    var call = Call { caller: a_caller([:get("a")]), down: Channel { clears_top_bit: true } }
    expect expect_received(edit call, file)
      == Report { size: file.size, extra, packets: min(file.size, 1) }
  })
}

test "a refusal doesn't stop the next file" {
  with_server(() => {
    write_file("files/a", "apple")
    var call = Call { caller: a_caller([:get("b"), :get("a")]) }
    expect outcomes_of(edit call)[..] is [:refused(:missing), :received(_, _, _)]
  })
}

test "nothing outside the folder can be fetched" {
  name: message.Name = each("../secret", "/secret", "..", ".hidden", "sub/inner", "a\0b", "a\nb")
  with_server(() => {
    for path in ["secret", "files/.hidden", "files/sub/inner"] { write_file(path, "x") }

    var call = Call { caller: a_caller([:get(name), :get("sub")]) }
    expect outcomes_of(edit call) == [:refused(:bad_name), :refused(:missing)]
  })
}

test "every byte value reaches the server" {
  file = all_bytes + all_bytes.reversed()
  up = each(Channel {}, awkward(), digits_only(), Channel { swallowed: ['\r', '\n'] })
  with_server(() => {
    var call = Call { caller: a_caller([:put("image", file)]), down: awkward(), up }
    _ = expect_sent(edit call, "image", file)
  })
}

test "an upload's escapes are chosen for its own bytes" {
  file = all_bytes.filter(byte => byte is not 'q' | 'z')
  with_server(() => {
    var call = Call { caller: a_caller([:put("a", file)]), up: Channel { clears_top_bit: true } }
    [:sent(report, plan)] = outcomes_of(edit call)[..] else panic("it was refused")
    expect plan.quoting.escapes == "qz" and report.extra == 131
  })
}

test "any file comes back as it went, through any gateway" (
  file: List<u8>,
  down: List<u8>,
  up: List<u8>,
  length: packet.Length,
  clears_top_bit: Bool,
) {
  with_server(() => {
    var call = Call {
      caller: a_caller([:put("a", file), :get("a")]),
      down: Channel { swallowed: down.filter(lane.can_be_unsafe), line_limit: length },
      up: Channel { swallowed: up.filter(lane.can_be_unsafe), clears_top_bit },
    }

    expect outcomes_of(edit call)[..] is [:sent(_, _), :received(back, _, _)] and back == file
  })
}
