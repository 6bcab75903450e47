// How the server begins a call, asks again and hangs up.
import server/scenarios { checkpoint, send_sigterm, wait, write_bytes }
import ../packet { Packet }
import ../testing/calls { Call, a_caller, packets_in, say_instead }
import ../testing/commands { Verb }
import ../testing/gateway { Channel }
import ../testing/samples { letters }
import ../testing/server { with_server }

with scenarios

test "the server is silent until the caller speaks" {
  with_server(() => {
    expect write_bytes("caller", "", 5s).bytes().is_empty()
    expect write_bytes("caller", ":\r\n", 1s).bytes().starts_with(":4")
  })
}

test "a shutdown doesn't wait for a caller that hasn't spoken" {
  with_server(() => {
    _ = write_bytes("caller", "", 1s)
    since = checkpoint()
    send_sigterm()
    expect since.exit_codes() == [0] and checkpoint().at - since.at < 1000
  })
}

test "the server hangs up on HTTP without a word, and takes the next call" {
  with_server(() => {
    reply = write_bytes("browser", "GET / HTTP/1.1\r\nHost: x\r\n\r\n", 5s)
    expect reply.is_closed() and reply.bytes().is_empty()
    Verb.put.offer("f", letters(500))
    _ = Verb.put.run("f")
  })
}

test "a call gets through noise and echoes" {
  with_server(() => {
    var call = Call { down: Channel { noise: 200 }, up: Channel { noise: 200 }, echoes: true }
    call.finish()
  })
}

fn last_packet_in(bytes: [u8]) -> Packet {
  packets_in(bytes, a_caller().tag).last() else panic("the server has spoken")
}

test "a damaged greeting or request is sent again at once, and a lost one after the timeout" {
  with_server(() => {
    var caller = a_caller(), said = write_bytes("caller", ":\r\n", 1s).bytes()
    kind = each(packet.Kind.greeting_reply, packet.Kind.nak)
    if kind is :nak { said = write_bytes("caller", caller.feed(said), 1s).bytes() }
    first = last_packet_in(said)
    nak = Packet { kind, number: first.number, body: [] }.encode(caller.tag)
    again = [u8(1), 2].map(later => Packet { ..first, number: first.number +% later })
    expect write_bytes("caller", nak, 1s).bytes() == again[0].encode(caller.tag)
    expect write_bytes("caller", nak, 9s).bytes().is_empty()
    expect write_bytes("caller", "", 2s).bytes() == again[1].encode(caller.tag)
  })
}

test "a caller that goes silent is told why it's dropped" {
  with_server(() => {
    var call = Call {}
    for _ in 0..2 { call.step() }

    wait(61s)
    expect call.step() fails :unreliable
  })
}

test "a caller that never answers the greeting is told why it's dropped" {
  with_server(() => {
    var call = Call {}
    call.step()
    wait(61s)
    expect call.step() fails :unreliable
  })
}

test "a caller of another version is told that it breaks the protocol" {
  with_server(() => {
    var call = Call {}
    call.step()
    var body = last_packet_in(call.to_server).body
    body[3] = '3'
    say_instead(edit call, :greeting_reply, body)
    expect call.step() fails :confused
  })
}

test "an answer that makes no sense ends the call" {
  with_server(() => {
    var call = Call {}
    for _ in 0..2 { call.step() }

    say_instead(edit call, :reply, each("FF", "02", "x"))
    expect call.step() fails :confused
  })
}
