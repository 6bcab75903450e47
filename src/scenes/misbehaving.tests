// Callers that break the protocol in the middle of a file.
import server/scenarios { read_file_bytes, write_file }
import ../alphabet
import ../message
import ../parts
import ../testing/calls { Call, a_caller, outcomes_of, packets_in, say_instead }
import ../testing/samples { unsafe_of }
import ../testing/server { with_server }

with scenarios

test "an upload that doesn't match its check isn't saved" {
  with_server(() => {
    var call = Call { caller: a_caller([:put("a", copy "apple".bytes)]) }
    call.run_until_data(1)
    say_instead(edit call, :data_up, "00000000apply")
    expect outcomes_of(edit call) == [:refused(:corrupt)] and read_file_bytes("files/a") is none
    expect read_file_bytes("files/{parts.name_for("a")}") is none
  })
}

test "data that's empty, out of place, too long or half a pair ends the call" {
  body = each("00000000", "00000001pple", "00000000apples", "00000000appl\0", "0000")
  with_server(() => {
    var call = Call { caller: a_caller([:put("a", copy "apple".bytes)]) }
    call.run_until_data(1)
    say_instead(edit call, :data_up, body)
    expect call.finish() fails :confused
  })
}

test "a receipt for too little, or for damage outside the packet, ends the call" {
  receipt =
    each(message.Receipt { size: 4, damaged_at: none }, message.Receipt { size: 5, damaged_at: 13 })
  with_server(() => {
    write_file("files/a", "apple")
    var call = Call { caller: a_caller([:get("a")]) }
    call.run_until_data(1)
    say_instead(edit call, :reply, message.Reply.stored(receipt).encode())
    expect call.finish() fails :confused
  })
}

test "an unsafe byte isn't put on trial, even if a caller fills its data with it" {
  file = List.filled(5000, u8(0x1d))
  with_server(() => {
    var call = Call { caller: a_caller([:put("a", file)], unsafe_of([0x1d])) }
    call.run_until_data(1)
    call.down.offered.clear()
    for offset in 0..20 {
      say_instead(edit call, :nak, [])
      call.step()
      body = alphabet.to_digits(u32(100 * offset).be_bytes()) + file[..100]
      say_instead(edit call, :data_up, body)
      call.step()
    }

    asked =
      packets_in(call.down.offered, call.caller.tag).map(one => message.decode_request(one.body))
    expect asked.size == 40 and asked.all(request => request is some(:read(_, _)))
  })
}
