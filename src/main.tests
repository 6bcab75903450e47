// These tests run the real main on a simulated network and clock.
import server/scenarios { checkpoint, send_sigterm, wait, write_bytes }
import ./gateway { Call, Channel }
import ./packet { Packet }

with scenarios

fn with_server(scenario: fn()) {
  scenarios.run(main, settings: ["serve", "--listen", "127.0.0.1:8090"], scenario)
}

test "the server is silent until the caller speaks" {
  with_server(() => {
    expect write_bytes("caller", "", 5s).bytes().is_empty()
    expect write_bytes("caller", ":\r\n", 1s).bytes().starts_with(":101")
  })
}

test "a shutdown doesn't wait for a caller that hasn't spoken" {
  with_server(() => {
    _ = write_bytes("caller", "", 1s)
    since = checkpoint()
    send_sigterm()
    expect since.exit_codes() == [0] and checkpoint().at - since.at < 1000
  })
}

test "a call gets through noise and echoes" {
  with_server(() => {
    var call = Call { down: Channel { noise: 200 }, up: Channel { noise: 200 }, echoes: true }
    call.finish()
  })
}

test "a damaged request is sent again at once, and a lost one after the timeout" {
  with_server(() => {
    _ = write_bytes("caller", ":\r\n", 1s)
    nak = Packet { kind: :nak, number: 1, body: [] }.encode()
    expect write_bytes("caller", nak, 1s).bytes().starts_with(":102")
    expect write_bytes("caller", nak, 9s).bytes().is_empty()
    expect write_bytes("caller", "", 2s).bytes().starts_with(":103")
  })
}

test "a caller that goes silent is told why it's dropped" {
  with_server(() => {
    var call = Call {}
    call.step()
    wait(61s)
    expect call.step() fails :unreliable
  })
}

test "an answer that makes no sense ends the call" {
  with_server(() => {
    var call = Call {}
    call.step()
    call.to_server =
      Packet { kind: :reply, number: 1, body: copy each("FF", "02", "x").bytes }.encode()
    expect call.step() fails :confused
  })
}
