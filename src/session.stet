// The server's side of one call.
import net
import server/listener { Connection }
import ./link { Link }
import ./message { Refusal, Request }
import ./packet { Packet }
import ./probe

pub const options: listener.Options = listener.Options { shutdown_timeout: 4s }

pub fn run(edit connection: Connection, timeout: Duration) {
  // The caller speaks first, since it may have to find its way through a gateway's menus.
  connection.mark_idle()
  connection.fill_buffer()

  var link = Link(timeout)
  converse(edit link, edit connection) catch Refusal(refusal) {
    Log.line("ended a call: {refusal.message}")
    connection.send(goodbye(refusal))
  }
}

fn converse(edit link: Link, edit connection: Connection) {
  :hello(version, avoided) = link.ask(edit connection, :hello) else fail Refusal.confused
  if version != message.version { fail Refusal.confused }
  down = probe.survey(edit link, edit connection, :down, avoided)
  up = probe.survey(edit link, edit connection, :up, avoided)
  link.tell(edit connection, :findings(down, up))
  :done = link.ask(edit connection, :next) else fail Refusal.confused
}

fn goodbye(refusal: Refusal) -> List<u8> {
  Packet { kind: :request, number: 0, body: Request.hang_up(refusal).encode() }.encode()
}

pub fn send_goodbye(socket: net.Conn, reason: listener.EndReason) {
  match reason {
    :full => _ = Net.write(socket, goodbye(:busy))
    :draining | :idle | :too_long | :stopped(_) | :closed | :aborted => {}
  }
}
