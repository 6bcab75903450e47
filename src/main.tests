// These tests run the real main on a simulated network and clock.
import server/scenarios { checkpoint, send_sigterm, write_bytes }

with scenarios

fn with_server(scenario: fn()) {
  scenarios.run(main, settings: ["serve", "--listen", "127.0.0.1:8090"], scenario)
}

test "the server is silent until the caller speaks" {
  with_server(() => {
    expect write_bytes("caller", "", 5s).bytes().is_empty()
    expect write_bytes("caller", ":\r\n", 1s).bytes().starts_with(":100")
  })
}

test "a shutdown doesn't wait for a caller that hasn't spoken" {
  with_server(() => {
    _ = write_bytes("caller", "", 1s)
    since = checkpoint()
    send_sigterm()
    expect since.exit_codes() == [0] and checkpoint().at - since.at < 1000
  })
}
