// The server's side of one call.
import net
import tasks
import server/listener { Connection }
import ./folder { Folder }
import ./inbox { Inbox, Summary }
import ./lane { Lane }
import ./link { Link }
import ./message { Name, Refusal, Request }
import ./packet { Packet }
import ./probe
import ./transfer

// A call holds one whole file in memory.
const memory_per_call = inbox.max_file_size + (1 << 20)

pub const options: listener.Options = listener.Options {
  shutdown_timeout: 4s,
  files_per_connection: 3,
  memory_per_connection: memory_per_call,
  limits: tasks.Limits { cpu: :per_slice(10s), memory: 2 * memory_per_call },
}

pub fn run(edit connection: Connection, folder: Folder, timeout: Duration) {
  // The caller speaks first, since it may have to find its way through a gateway's menus.
  connection.mark_idle()
  connection.fill_buffer()

  var link = Link(timeout)
  converse(edit link, edit connection, folder) catch Refusal(refusal) {
    Log.line("ended a call: {refusal}")
    connection.send(goodbye(refusal))
  }
}

fn converse(edit link: Link, edit connection: Connection, folder: Folder) {
  :hello(version, avoided) = link.ask(edit connection, :hello) else fail Refusal.confused
  if version != message.version { fail Refusal.confused }
  var down = probe.survey(edit link, edit connection, :down, avoided)
  var up = probe.survey(edit link, edit connection, :up, avoided)
  link.tell(edit connection, :findings(down, up))
  loop {
    verdict = match link.ask(edit connection, :next) {
      :get(name) => download(edit link, edit connection, edit down, folder, name)
      :put(summary, name) => upload(edit link, edit connection, edit up, folder, name, summary)
      :done => return
      else => fail Refusal.confused
    }

    link.tell(edit connection, verdict)
  }
}

fn download(
  edit link: Link,
  edit connection: Connection,
  edit lane: Lane,
  folder: Folder,
  name: Name,
) -> Request {
  file = folder.read(name) catch refusal { return :refused(refusal) }
  link.tell(edit connection, :offer(inbox.summarize(file)))
  report = transfer.run(edit link, edit connection, edit lane, :outgoing(file)).report
  Log.line("sent {name}: {report}")
  :finished(report)
}

fn upload(
  edit link: Link,
  edit connection: Connection,
  edit lane: Lane,
  folder: Folder,
  name: Name,
  summary: Summary,
) -> Request {
  // The caller is only told that its file has arrived once that's on the disk.
  claim if succeeds and result is :finished(_) { Folder.save returned _ }

  folder.check_can_save(name, summary.size) catch refusal { return :refused(refusal) }
  var finished = transfer.run(edit link, edit connection, edit lane, :incoming(Inbox(summary)))
  report = finished.report
  :incoming(arrived) = take finished.cargo else panic("a transfer keeps its direction")
  file = arrived.into_file() else return :refused(:corrupt)
  folder.save(name, file) catch refusal { return :refused(refusal) }
  Log.line("received {name}: {report}")
  :finished(report)
}

fn goodbye(refusal: Refusal) -> List<u8> {
  Packet { kind: :request, number: 0, body: Request.hang_up(refusal).encode() }.encode()
}

pub fn send_goodbye(socket: net.Conn, reason: listener.EndReason) {
  match reason {
    :full => _ = Net.write(socket, goodbye(:busy))
    :draining | :idle | :too_long | :stopped(_) | :closed | :aborted => {}
  }
}
