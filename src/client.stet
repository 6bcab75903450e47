// The `put` and `get` commands, which connect a Caller to a socket and to this machine's files.
import error
import file_details
import io
import net
import settings
import tasks
import ./caller { Caller, Job, Outcome, Start }
import ./inbox { Prefix }
import ./lane { Direction, Unsafe }
import ./symlinks
import ./message { Name, Refusal }
import ./packet
import ./parts { Keeper }
import ./plan { Plan, Report }

const knock_interval = 5s
const redial_delay = 2s

pub type Redials = Int where 0 <= it <= 1000

pub data Dial { server: settings.Peer, avoided: Unsafe, patience: Duration, redials: Redials }

type CallError = closed | silent | bad_name(Text)

CallError is Shown {
  fn text(self) -> LogLine {
    match self {
      :closed => "the connection was closed"
      :silent => "the server doesn't answer"
      :bad_name(name) => "{name} can't be the name of a file on the server"
    }
  }
}

// Returns true if every file was saved by the server, or was already there.
pub fn put(dial: Dial, paths: [Path]) -> Bool {
  claim before run(given, _, _) { identical(given, dial) }

  var jobs = List<Job>()
  for path in paths {
    name =
      Name.of(path.name()?.bytes.utf8() else "") else fail CallError.bad_name("{path.display()}")
    jobs.push(:put(name, io.read(path, inbox.max_file_size)))
  }

  run(dial, jobs, none)
}

// Returns true if every file was saved in the folder, or was already there.
pub fn get(dial: Dial, names: [Name], folder: Path) -> Bool {
  claim before run(given, _, _) { identical(given, dial) }

  io.make_folders(folder)
  run(dial, names.map(name => Job.get(name)), folder)
}

// How far a command has got with its files, over all of its calls.
type Progress {
  names: List<Name>,
  into: Path?,  // the folder for those that are received
  ended: Size = 0,
  moved: Size = 0,
}

fn Progress.is_done(self) -> Bool { @ended >= @names.size }

fn Progress.settle(edit self, take outcomes: List<Outcome>) {
  for outcome in outcomes {
    if settle(@names[@ended], outcome, @into) { @moved += 1 }
    @ended += 1
  }
}

fn run(dial: Dial, take jobs: List<Job>, into: Path?) -> Bool {
  claim before net.Conn.add(_, bytes) { dial.avoided.is_absent_from(bytes) }
  claim never uses Net.write except [net.Conn.add]

  var progress = Progress { names: jobs.map(job => job.name()), into }, redials = 0
  while not progress.is_done() {
    var party = Caller(jobs, dial.avoided, packet.new_tag())
    call(dial, edit party, edit progress) catch e {
      progress.settle(party.take_outcomes())  // A verdict counts, even if it couldn't be answered.
      if progress.is_done() { break }
      reason = match e {
        CallError(failure) => "{failure}"
        Refusal(refusal) if refusal is :busy | :unreliable => "{refusal}"
        error.Error(failure) if failure.cause is :gone => "{CallError.closed}"
        error.Error(failure) => "{failure.detail()}"
        Refusal(_) | io.Error(_) => fail e
      }

      if redials == dial.redials { fail e }
      redials += 1
      io.print_error("redialing ({redials} of {dial.redials}): {reason}")
      _ = tasks.sleep(redial_delay)
    }

    jobs = party.into_unfinished()
  }

  progress.moved == progress.names.size
}

// Returns once every file has been moved, skipped or refused.
fn call(dial: Dial, edit party: Caller, edit progress: Progress) {
  claim before net.Conn.add(_, bytes) { (old party).unsafe.is_absent_from(bytes) }

  socket = net.connect(dial.server.host, dial.server.port)
  socket.add(caller.knock.bytes)
  await_findings(socket, edit party, dial.patience)
  while not progress.is_done() {
    invariant party.unsafe.includes((old party).unsafe)

    await_outcome(socket, edit party, dial.patience, progress.names[progress.ended], progress.into)
    progress.settle(party.take_outcomes())
  }

  // The files are done with, so it doesn't matter if this last exchange is lost.
  answer_next(socket, edit party, min(dial.patience, knock_interval)) catch _ {}
}

// Probing may take minutes, so the folder isn't looked at for the first file until this returns.
fn await_findings(socket: net.Conn, edit party: Caller, patience: Duration) {
  claim before net.Conn.add(_, bytes) { (old party).unsafe.is_absent_from(bytes) }

  loop {
    invariant party.unsafe.includes((old party).unsafe)

    answer_next(socket, edit party, patience)
    (down, up) = party.findings else continue
    Console.print("{Direction.down.title}: {down}")
    Console.print("{Direction.up.title}: {up}")
    return
  }
}

// Answers the server until it's done with the next file, and keeps a part of what's received.
fn await_outcome(
  socket: net.Conn,
  edit party: Caller,
  patience: Duration,
  name: Name,
  into: Path?,
) {
  claim before net.Conn.add(_, bytes) { (old party).unsafe.is_absent_from(bytes) }

  var keeper = into.map(folder => Keeper(folder, name))
  if into is some(folder) {
    party.set_existing(existing_file(folder, name), symlinks.is_link(folder, name))
    party.set_part(parts.load(folder, name))
  }

  while not party.has_outcomes() {
    invariant party.unsafe.includes((old party).unsafe)

    had_start = party.start() is not none
    answer_next(socket, edit party, patience)
    if not had_start and party.start() is some(start) {
      if start.offset == 0 and into is some(folder) { parts.discard(folder, name) }
      print_start(name, start)
    }

    if edit keeper is some(receiving) { receiving.keep(party.arrived()) }
  }
}

// Returns none unless the name leads to a file that can be read, and isn't too large to be served.
fn existing_file(folder: Path, name: Name) -> Prefix? {
  claim never uses files except [
    file_details.link_target,
    io.read,
    io.real_path,
    io.stat,
    io.stat_no_follow,
  ]

  path: Path = "{folder}/{name}"
  {
    if symlinks.is_link(folder, name) and symlinks.leads_out(folder, name) { return none }

    // Reading a pipe or a device might never end.
    if io.stat(path)?.kind != :file { return none }
    inbox.prefix_of(io.read(path, inbox.max_file_size))
  } catch _ {
    none
  }
}

// Answers what arrives, until the server has been heard. A damaged packet doesn't count for that,
// since a gateway's own messages can look like one.
fn answer_next(socket: net.Conn, edit party: Caller, patience: Duration) {
  claim before net.Conn.add(_, bytes) { (old party).unsafe.is_absent_from(bytes) }

  deadline = Clock.monotonic() + patience
  heard_before = party.packets_heard
  var knock_at = Clock.monotonic() + knock_interval
  loop {
    invariant party.unsafe.includes((old party).unsafe)

    now = Clock.monotonic()
    if now >= deadline { fail CallError.silent }
    if now >= knock_at {
      socket.add(party.nudge())
      knock_at = now + knock_interval
    }

    var input = List<u8>()
    wait = min(knock_at, deadline) - now
    match tasks.limit_waits(wait, () => Net.read(socket, edit input, 4 * packet.max_length)) {
      :ok(_) => {
        output = party.feed(input)
        if not output.is_empty() { socket.add(output) }
        if party.packets_heard > heard_before { return }

        // In mid-call this may be the start of a slow packet, which a knock's echo would spoil.
        if party.has_begun { knock_at = Clock.monotonic() + knock_interval }
      }
      :timed_out => {}
      :closed | :canceled | :malformed => {
        // Only the hanging up shows that a reason which came with no tag was meant for this call.
        if party.parting is some(refusal) { fail refusal }
        fail CallError.closed
      }
    }
  }
}

// Returns true if the file was moved, or was already there.
fn settle(name: Name, outcome: Outcome, into: Path?) -> Bool {
  match outcome {
    :received(file, report, plan) => {
      folder = into else panic("only `get` receives files")
      parts.make_way_for(folder, name, file.size, () => io.save("{folder}/{name}", file))
      print_report("received", name, report, plan)
      true
    }
    :sent(report, plan) => {
      print_report("sent", name, report, plan)
      true
    }
    :skipped => {
      if into is some(folder) {
        io.sync_parent("{folder}/{name}")  // An earlier save may have been killed just before this.
        parts.discard(folder, name)
      }

      Console.print("skipped {name}: it's already there")
      true
    }
    :refused(refusal) => {
      if refusal is :corrupt and into is some(folder) { parts.discard(folder, name) }
      Log.line("{name}: {refusal}")
      false
    }
  }
}

fn print_start(name: Name, start: Start) {
  if start.offset == 0 {
    Console.print("restarting {name}: the part that was kept doesn't match")
  } else {
    total = start.size.with_noun("byte", "bytes")
    Console.print("resuming {name} at {start.offset.with_commas()} of {total}")
  }
}

fn print_report(verb: Str, name: Name, report: Report, plan: Plan) {
  escapes = plan.quoting.escapes.map(escape => escape.hex(2)).join(" ")
  Console.print("{verb} {name}: {report}")
  Console.print("  escapes: {escapes}; {plan.lane()}")
}
