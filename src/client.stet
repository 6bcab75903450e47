// The `put` and `get` commands, which connect a Caller to a socket and to this machine's files.
import io
import net
import settings
import tasks
import ./caller { Caller, Job, Outcome }
import ./inbox
import ./lane { Direction, Unsafe }
import ./message { Name }
import ./packet
import ./plan { Plan, Report }

const knock_interval = 5s

pub data Dial { server: settings.Peer, avoided: Unsafe, patience: Duration }

type CallError = closed | silent | bad_name(Text)

CallError is Shown {
  fn text(self) -> LogLine {
    match self {
      :closed => "the connection was closed"
      :silent => "the server doesn't answer"
      :bad_name(name) => "{name} can't be the name of a file on the server"
    }
  }
}

// Returns true if every file was saved by the server.
pub fn put(dial: Dial, paths: [Path]) -> Bool {
  var jobs = List<Job>()
  for path in paths {
    name =
      Name.of(path.name()?.bytes.utf8() else "") else fail CallError.bad_name("{path.display()}")
    jobs.push(:put(name, io.read(path, inbox.max_file_size)))
  }

  run(dial, jobs, (_, _) => {})
}

// Returns true if every file was saved in the folder.
pub fn get(dial: Dial, names: [Name], folder: Path) -> Bool {
  io.make_folders(folder)
  run(dial, names.map(name => Job.get(name)), (name, file) => io.save("{folder}/{name}", file))
}

fn run(dial: Dial, take jobs: List<Job>, save: fn(Name, [u8]) fails io.Error) -> Bool {
  claim before net.Conn.add(_, bytes) { dial.avoided.is_absent_from(bytes) }

  names = jobs.map(job => job.name())
  socket = net.connect(dial.server.host, dial.server.port)
  var party = Caller(jobs, dial.avoided), ended = 0, moved = 0
  socket.add(caller.knock.bytes)
  while ended < names.size {
    had_findings = party.findings is not none
    answer_next(socket, edit party, dial.patience)
    if not had_findings and party.findings is some((down, up)) {
      Console.print("{Direction.down.title}: {down}")
      Console.print("{Direction.up.title}: {up}")
    }

    for outcome in party.take_outcomes() {
      if settle(names[ended], outcome, save) { moved += 1 }
      ended += 1
    }
  }

  // The files are done with, so it doesn't matter if this last exchange is lost.
  answer_next(socket, edit party, min(dial.patience, knock_interval)) catch _ {}
  moved == names.size
}

// Waits until the server sends something that needs an answer, and answers it.
fn answer_next(socket: net.Conn, edit party: Caller, patience: Duration) {
  claim before net.Conn.add(_, bytes) { (old party).unsafe.is_absent_from(bytes) }

  deadline = Clock.monotonic() + patience
  while Clock.monotonic() < deadline {
    invariant party.unsafe.includes((old party).unsafe)

    var input = List<u8>()
    wait = min(knock_interval, deadline - Clock.monotonic())
    match tasks.limit_waits(wait, () => Net.read(socket, edit input, 4 * packet.max_length)) {
      :ok(_) => {
        output = party.feed(input)
        if not output.is_empty() { return socket.add(output) }
      }
      :timed_out => socket.add(caller.knock.bytes)
      :closed | :canceled | :malformed => fail CallError.closed
    }
  }

  fail CallError.silent
}

// Returns true if the file was moved.
fn settle(name: Name, outcome: Outcome, save: fn(Name, [u8]) fails io.Error) -> Bool {
  match outcome {
    :received(file, report, plan) => {
      save(name, file)
      print_report("received", name, report, plan)
      true
    }
    :sent(report, plan) => {
      print_report("sent", name, report, plan)
      true
    }
    :refused(refusal) => {
      Log.line("{name}: {refusal}")
      false
    }
  }
}

fn print_report(verb: Str, name: Name, report: Report, plan: Plan) {
  escapes = plan.quoting.escapes.map(escape => escape.hex(2)).join(" ")
  Console.print("{verb} {name}: {report}")
  Console.print("  escapes: {escapes}; {plan.lane()}")
}
