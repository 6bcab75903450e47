// The `put` and `get` commands, which connect a Caller to a socket and to this machine's files.
import error
import io
import net
import settings
import tasks
import ./caller { Caller, Job, Outcome, Start }
import ./destination { Destination }
import ./inbox
import ./lane { Direction, Unsafe }
import ./message { Name, Refusal }
import ./packet
import ./plan { Plan, Report }

const knock_interval = 5s
const redial_delay = 2s

pub type Redials = Int where 0 <= it <= 1000

pub data Dial { server: settings.Peer, avoided: Unsafe, timeout: Duration, redials: Redials }

type CallError = closed | silent | bad_name(Text)

CallError is Shown {
  fn text(self) -> LogLine {
    match self {
      :closed => "the connection was closed"
      :silent => "the server doesn't answer"
      :bad_name(name) => "{name} can't be the name of a file on the server"
    }
  }
}

// Returns true if every file was saved by the server, or was already there.
pub fn put(dial: Dial, paths: [Path]) -> Bool {
  claim before run(given, _, _) { identical(given, dial) }

  var jobs = List<Job>()
  for path in paths {
    name =
      Name.of(path.name()?.bytes.utf8() else "") else fail CallError.bad_name("{path.display()}")
    jobs.push(:put(name, io.read(path, inbox.max_file_size)))
  }

  run(dial, jobs, :put)
}

// Returns true if every file was saved in the folder, or was already there.
pub fn get(dial: Dial, names: [Name], folder: Path) -> Bool {
  claim before run(given, _, _) { identical(given, dial) }

  io.make_folders(folder)
  run(dial, names.map(name => Job.get(name)), :get(Destination { folder }))
}

type Command = put | get(Destination)

// How far a command has got with its files, over all of its calls.
type Progress { command: Command, names: List<Name>, ended: Size = 0, moved: Size = 0 }

fn Progress.is_done(self) -> Bool { @ended >= @names.size }

fn Progress.settle(edit self, take outcomes: List<Outcome>) {
  for outcome in outcomes {
    name = @names[@ended]
    if @command is :get(into) { into.settle(name, outcome) }
    print_outcome(name, outcome)
    if outcome is not :refused(_) { @moved += 1 }
    @ended += 1
  }
}

fn run(dial: Dial, take jobs: List<Job>, command: Command) -> Bool {
  claim before net.Conn.add(_, bytes) { dial.avoided.is_absent_from(bytes) }
  claim never uses Net.write except [net.Conn.add]

  var progress = Progress { command, names: jobs.map(job => job.name()) }, redials = 0
  while not progress.is_done() {
    var party = Caller(jobs, dial.avoided, packet.new_tag())
    call(dial, edit party, edit progress) catch e {
      progress.settle(party.take_outcomes())  // A verdict counts, even if it couldn't be answered.
      if progress.is_done() { break }
      reason = match e {
        CallError(failure) => "{failure}"
        Refusal(refusal) if refusal is :busy | :unreliable => "{refusal}"
        error.Error(failure) if failure.cause is :gone => "{CallError.closed}"
        error.Error(failure) => "{failure.detail()}"
        Refusal(_) | io.Error(_) => fail e
      }

      if redials == dial.redials { fail e }
      redials += 1
      io.print_error("redialing ({redials} of {dial.redials}): {reason}")
      _ = tasks.sleep(redial_delay)
    }

    jobs = party.into_unfinished()
  }

  progress.moved == progress.names.size
}

// Returns once every file has been moved, skipped or refused.
fn call(dial: Dial, edit party: Caller, edit progress: Progress) {
  claim before net.Conn.add(_, bytes) { (old party).unsafe.is_absent_from(bytes) }

  socket = net.connect(dial.server.host, dial.server.port)
  socket.add(caller.knock.bytes)
  await_findings(socket, edit party, dial.timeout)
  while not progress.is_done() {
    invariant party.unsafe.includes((old party).unsafe)

    name = progress.names[progress.ended]
    match progress.command {
      :put => await_upload(socket, edit party, dial.timeout, name)
      :get(into) => await_download(socket, edit party, dial.timeout, name, into)
    }

    progress.settle(party.take_outcomes())
  }

  // The files are done with, so it doesn't matter if this last exchange is lost.
  answer_next(socket, edit party, min(dial.timeout, knock_interval)) catch _ {}
}

// Probing may take minutes, so the folder isn't looked at for the first file until this returns.
fn await_findings(socket: net.Conn, edit party: Caller, timeout: Duration) {
  claim before net.Conn.add(_, bytes) { (old party).unsafe.is_absent_from(bytes) }

  loop {
    invariant party.unsafe.includes((old party).unsafe)

    answer_next(socket, edit party, timeout)
    (down, up) = party.findings else continue
    Console.print("{Direction.down.title}: {down}")
    Console.print("{Direction.up.title}: {up}")
    return
  }
}

// Answers the server until it's done with the next file.
fn await_upload(socket: net.Conn, edit party: Caller, timeout: Duration, name: Name) {
  claim before net.Conn.add(_, bytes) { (old party).unsafe.is_absent_from(bytes) }

  while not party.has_outcomes() {
    invariant party.unsafe.includes((old party).unsafe)

    if answer_for_start(socket, edit party, timeout) is some(start) { print_start(name, start) }
  }
}

// Answers the server until it's done with the next file, and keeps a part of what's received.
fn await_download(
  socket: net.Conn,
  edit party: Caller,
  timeout: Duration,
  name: Name,
  into: Destination,
) {
  claim before net.Conn.add(_, bytes) { (old party).unsafe.is_absent_from(bytes) }

  party.set_found(into.look_under(name))
  var keeper = into.keeper(name)
  while not party.has_outcomes() {
    invariant party.unsafe.includes((old party).unsafe)

    if answer_for_start(socket, edit party, timeout) is some(start) {
      if start.offset == 0 { into.discard_part(name) }
      print_start(name, start)
    }

    keeper.keep(party.arrived())
  }
}

// Answers as `answer_next` does. Returns where the file begins, if the server has only now said so.
fn answer_for_start(socket: net.Conn, edit party: Caller, timeout: Duration) -> Start? {
  had_start = party.start() is not none
  answer_next(socket, edit party, timeout)
  if had_start { none } else { party.start() }
}

// Answers what arrives, until the server has been heard. A damaged packet doesn't count for that,
// since a gateway's own messages can look like one.
fn answer_next(socket: net.Conn, edit party: Caller, timeout: Duration) {
  claim before net.Conn.add(_, bytes) { (old party).unsafe.is_absent_from(bytes) }

  deadline = Clock.monotonic() + timeout
  heard_before = party.packets_heard
  var knock_at = Clock.monotonic() + knock_interval
  loop {
    invariant party.unsafe.includes((old party).unsafe)

    now = Clock.monotonic()
    if now >= deadline { fail CallError.silent }
    if now >= knock_at {
      socket.add(party.nudge())
      knock_at = now + knock_interval
    }

    var input = List<u8>()
    wait = min(knock_at, deadline) - now
    match tasks.limit_waits(wait, () => Net.read(socket, edit input, 4 * packet.max_length)) {
      :ok(_) => {
        output = party.feed(input)
        if not output.is_empty() { socket.add(output) }
        if party.packets_heard > heard_before { return }

        // In mid-call this may be the start of a slow packet, which a knock's echo would spoil.
        if party.has_begun { knock_at = Clock.monotonic() + knock_interval }
      }
      :timed_out => {}
      :closed | :canceled | :malformed => {
        // Only the hanging up shows that a reason which came with no tag was meant for this call.
        if party.parting is some(refusal) { fail refusal }
        fail CallError.closed
      }
    }
  }
}

fn print_outcome(name: Name, outcome: Outcome) {
  match outcome {
    :received(_, report, plan) => print_report("received", name, report, plan)
    :sent(report, plan) => print_report("sent", name, report, plan)
    :skipped => Console.print("skipped {name}: it's already there")
    :refused(refusal) => Log.line("{name}: {refusal}")
  }
}

fn print_start(name: Name, start: Start) {
  if start.offset == 0 {
    Console.print("restarting {name}: the part that was kept doesn't match")
  } else {
    total = start.size.with_noun("byte", "bytes")
    Console.print("resuming {name} at {start.offset.with_commas()} of {total}")
  }
}

fn print_report(verb: Str, name: Name, report: Report, plan: Plan) {
  escapes = plan.quoting.escapes.map(escape => escape.hex(2)).join(" ")
  Console.print("{verb} {name}: {report}")
  Console.print("  escapes: {escapes}; {plan.lane()}")
}
