// The server's side of one call.
import io
import net
import sha256
import tasks
import server/listener { Connection }
import ./blame { Evidence }
import ./cargo { Cargo }
import ./flow { rules_out_a_hang }
import ./folder { Folder }
import ./inbox { FileSize, Inbox, Prefix, Summary }
import ./keeper { Keeper }
import ./lane { Direction, Lane, Unsafe }
import ./link { Link, goodbye }
import ./message { Name, Refusal, Request }
import ./parts
import ./probe
import ./transfer

// A call holds one whole file in memory.
const memory_per_call = inbox.max_file_size + (1 << 20)

pub fn options(folder: Folder) -> listener.Options {
  listener.Options {
    shutdown_timeout: 4s,
    files_per_connection: 3,
    memory_per_connection: memory_per_call,
    limits: tasks.Limits {
      cpu: :per_slice(10s),
      memory: 2 * memory_per_call + folder.listing_memory(),
    },
  }
}

pub fn run(edit connection: Connection, folder: Folder, timeout: Duration) {
  // Apart from parts, a call has one way to read a file, and one to change the folder, which never
  // replaces a file.
  claim never uses files except [
    Disk.free_space,
    io.Folder.list_names,
    io.Folder.open_to_read,
    io.exists,
    io.list_names,
    io.lock,
    io.read,
    io.save_new,
    io.stat,
    io.stat_no_follow,
    io.sync_parent,
    Keeper.keep,
    parts.load,
    parts.remove,
  ]
  claim never uses io.read except [Folder.read]
  claim never uses io.save_new except [Folder.save]

  // The caller speaks first, since it may have to find its way through a gateway's menus.
  connection.mark_idle()
  connection.fill_buffer()

  var link = Link(timeout)
  converse(edit link, edit connection, folder) catch Refusal(refusal) {
    Log.line("ended a call: {refusal}")
    connection.send(goodbye(refusal, link.tag))
  }
}

// The caller has asked to avoid the byte, or a survey or an earlier file has found it unsafe.
spec fn is_known_unsafe(direction: Direction, byte: u8) -> Bool {
  (any greet returned avoided { avoided.has(byte) })
    or (any probe.survey(_, _, way, _) returned lane { way == direction and lane.unsafe.has(byte) })
    or (any transfer.run(_, _, _, cargo, _, _) returned ended {
      cargo.direction() == direction and ended.plan.quoting.unsafe.has(byte)
    })
}

spec fn has_all_known(unsafe: Unsafe, direction: Direction) -> Bool {
  every byte: u8 {
    if is_known_unsafe(direction, byte) { unsafe.has(byte) }
  }
}

fn converse(edit link: Link, edit connection: Connection, folder: Folder) {
  // Each survey and each file starts from all that's known to be unsafe in its direction.
  claim before probe.survey(_, _, direction, unsafe) {
    greet returned _ and has_all_known(unsafe, direction)
  }

  claim before transfer.run(_, _, lane, cargo, _, _) {
    probe.survey(direction: cargo.direction()) returned _
      and has_all_known(lane.unsafe, cargo.direction())
  }

  // Nothing else sends a byte that could be unsafe, or asks for one.
  claim never uses Link.send_data except [transfer.run]
  claim never uses probe.send except [probe.survey, transfer.run]
  claim never uses Link.probe_down except [probe.send]
  claim never uses Link.probe_up except [probe.send]
  claim never uses Connection.send except [
    Link.fetch_data,
    Link.greet,
    Link.probe_down,
    Link.send_data,
    Link.try_asking,
  ]

  avoided = greet(edit link, edit connection)
  var down = probe.survey(edit link, edit connection, :down, avoided)
  var up = probe.survey(edit link, edit connection, :up, avoided)
  link.tell(edit connection, :findings(down, up))
  var down_evidence = Evidence(), up_evidence = Evidence()
  loop {
    invariant has_all_known(down.unsafe, :down) and has_all_known(up.unsafe, :up)
    invariant rules_out_a_hang(down.unsafe) and rules_out_a_hang(up.unsafe)

    verdict = match link.ask(edit connection, :next) {
      :get(name, existing) =>
        download(edit link, edit connection, edit down, edit down_evidence, folder, name, existing)
      :put(summary, name) =>
        upload(edit link, edit connection, edit up, edit up_evidence, folder, name, summary)
      :done => return
      else => fail Refusal.confused
    }

    link.tell(edit connection, verdict)
  }
}

// Returns the bytes that the caller says to avoid.
fn greet(edit link: Link, edit connection: Connection) -> Unsafe {
  claim if succeeds {
    last Link.greet returned hello and identical(result, hello.avoided)
  }

  hello = link.greet(edit connection)
  if hello.version != message.version { fail Refusal.confused }
  hello.avoided
}

fn download(
  edit link: Link,
  edit connection: Connection,
  edit lane: Lane,
  edit evidence: Evidence,
  folder: Folder,
  name: Name,
  existing: Prefix?,  // what the caller has under that name
) -> Request {
  proved require rules_out_a_hang(lane.unsafe)

  claim before transfer.run(_, _, _, cargo, from, _) {
    last offer(_, _, offered) returned agreed
      and cargo is :outgoing(sent)
      and sent == offered
      and from == agreed
  }

  // It's skipped just when the caller's file is the same, and then none of it is sent.
  claim if succeeds {
    (result is :skipped)
      == (any Folder.read(_, asked) returned file {
        asked == name and existing is some(theirs) and is_all_of(theirs, file)
      })
  }

  claim if succeeds and result is :skipped { transfer.run never called }

  file = folder.read(name) catch refusal { return :refused(refusal) }
  if existing?.size == file.size and existing == inbox.prefix_of(file) { return :skipped }
  start = offer(edit link, edit connection, file) else return :refused(:is_link)
  cargo = Cargo.outgoing(file)
  report = transfer.run(edit link, edit connection, edit lane, cargo, start, edit evidence).report
  Log.line("sent {name}: {report}")
  :finished(report)
}

spec fn is_start_of(prefix: Prefix, file: [u8]) -> Bool {
  prefix.size <= file.size and prefix.digest == sha256.sha256(file[..prefix.size])
}

spec fn is_all_of(prefix: Prefix, file: [u8]) -> Bool {
  prefix.size == file.size and prefix.digest == sha256.sha256(file)
}

// The caller has given the size and digest of the file that was read under this name.
spec fn has_shown_same_file(name: Name) -> Bool {
  any Folder.read(_, asked) returned file {
    asked == name
      and any Link.ask(_, _, request) returned reply {
        request == :hash(file.size) and reply is :prefix(theirs) and is_all_of(theirs, file)
      }
  }
}

// Returns the size of the caller's part if that's the start of the file, and otherwise 0. Returns
// none if the caller won't take it.
fn offer(edit link: Link, edit connection: Connection, file: [u8]) -> FileSize? {
  claim if succeeds {
    any Link.ask(_, _, request) returned reply {
      request is :offer(_)
        and if reply is :is_link {
          result is none
        } else {
          result
            == if reply is :prefix(theirs) and is_start_of(theirs, file) { theirs.size } else { 0 }
        }
    }
  }

  reply = link.ask(edit connection, :offer(inbox.summarize(file)))
  if reply is :is_link { return none }
  if reply is :ok { return 0 }
  :prefix(theirs) = reply else fail Refusal.confused
  is_start = theirs == inbox.prefix_of(file.first_items(theirs.size))
  start = if is_start { theirs.size } else { 0 }
  link.tell(edit connection, :start(start))
  start
}

fn upload(
  edit link: Link,
  edit connection: Connection,
  edit lane: Lane,
  edit evidence: Evidence,
  folder: Folder,
  name: Name,
  summary: Summary,
) -> Request {
  proved require rules_out_a_hang(lane.unsafe)

  // The caller is only told that its file has arrived once that's on the disk.
  claim if succeeds and result is :finished(_) { Folder.save returned _ }

  // It's only skipped if the folder has the same file for good. Then none of it is asked for,
  // and nothing is saved.
  claim if succeeds and result is :skipped {
    has_shown_same_file(name) and Folder.sync_name(name: name) returned _
  }

  claim if succeeds and result is :skipped {
    transfer.run never called and Folder.save never called
  }

  // Only a whole file is saved, and only under the name that it was sent with.
  claim before Folder.save(_, saved_as, file) {
    saved_as == name and inbox.summarize(file) == summary
  }

  claim before transfer.run(_, _, _, cargo, from, _) {
    last resume_upload returned matched
      and cargo is :incoming(had, _)
      and had.bytes == matched
      and from == matched.size
  }

  keeper = folder.keeper(name) catch refusal { return :refused(refusal) }
  _reservation = folder.admit(name, summary.size) catch refusal {
    if refusal is not :exists { return :refused(refusal) }

    // Admitting waits for any save that's under way, such as that of a call which has just dropped.
    return skip_if_same(edit link, edit connection, folder, name, summary)
  }

  kept = resume_upload(edit link, edit connection, folder, name, summary.size)
  start = kept.size
  cargo = Cargo.incoming(Inbox(summary, kept), keeper)
  var finished = transfer.run(edit link, edit connection, edit lane, cargo, start, edit evidence)
  report = finished.report
  arrived = (take finished.cargo).into_inbox() else panic("a transfer keeps its direction")
  file = arrived.into_file() else {
    parts.discard(folder.root, name)
    return :refused(:corrupt)
  }

  folder.save(name, file) catch refusal { return :refused(refusal) }
  Log.line("received {name}: {report}")
  :finished(report)
}

// Returns the verdict on an upload whose name is taken.
fn skip_if_same(
  edit link: Link,
  edit connection: Connection,
  folder: Folder,
  name: Name,
  summary: Summary,
) -> Request {
  file = folder.read_if_sized(name, summary.size) else return :refused(:exists)
  if inbox.summarize(file) != summary { return :refused(:exists) }
  :prefix(theirs) = link.ask(edit connection, :hash(file.size)) else fail Refusal.confused
  if theirs != inbox.prefix_of(file) { return :refused(:exists) }
  folder.sync_name(name) catch refusal { return :refused(refusal) }
  :skipped
}

// Returns the name's part if it's the start of the caller's file, and otherwise no bytes. The
// part's own digest is never sent, since that would give away a short one.
fn resume_upload(
  edit link: Link,
  edit connection: Connection,
  folder: Folder,
  name: Name,
  size: FileSize,
) -> List<u8> {
  claim if succeeds { result.size <= size }

  // It only goes on from bytes that have the size and digest of the start of the caller's file.
  claim if succeeds and not result.is_empty() {
    any Link.ask(_, _, request) returned reply {
      request == :hash(result.size)
        and reply is :prefix(theirs)
        and theirs.digest == sha256.sha256(result)
    }
  }

  kept = parts.load(folder.root, name)
  if kept.is_empty() { return [] }
  if kept.size <= size {
    :prefix(theirs) = link.ask(edit connection, :hash(kept.size)) else fail Refusal.confused
    if theirs == inbox.prefix_of(kept) {
      link.tell(edit connection, :start(kept.size))
      return kept
    }
  }

  parts.discard(folder.root, name)
  link.tell(edit connection, :start(0))
  []
}

pub fn send_goodbye(socket: net.Conn, reason: listener.EndReason) {
  match reason {
    :full => _ = Net.write(socket, goodbye(:busy, tag: none))
    :draining | :idle | :too_long | :stopped(_) | :closed | :aborted => {}
  }
}
