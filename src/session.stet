// The server's side of one call.
import server/listener
import ./packet { Packet }

pub const options: listener.Options = listener.Options { shutdown_timeout: 4s }

pub fn run(edit connection: listener.Connection) {
  // The caller speaks first, since it may have to find its way through a gateway's menus.
  connection.mark_idle()
  connection.fill_buffer()
  connection.send(Packet { kind: :request, number: 0, body: [] }.encode())
}
