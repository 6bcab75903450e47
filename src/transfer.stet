// The server's side of moving one file.
import server/listener { Connection }
import ./cheapest
import ./inbox
import ./lane { Lane }
import ./link { Link }
import ./message { Refusal }
import ./plan { Plan, Report }

// Sends a file to the caller.
pub fn send(edit link: Link, edit connection: Connection, lane: Lane, file: [u8]) -> Report {
  link.tell(edit connection, :offer(inbox.summarize(file)))
  plan = Plan { quoting: cheapest.choose(lane.unsafe, cheapest.count(file)), length: lane.length }
  link.tell(edit connection, :plan(plan))

  var report = Report {}
  while report.size < file.size {
    (body, chunk) = plan.pack(file, report.size, plan.room())
    earlier_failures = link.failures
    stored = link.send_data(edit connection, body) else fail Refusal.unreliable
    if stored < chunk.offset + chunk.bytes.size { fail Refusal.confused }
    report.size += chunk.bytes.size
    report.extra += chunk.extra
    report.packets += 1
    report.resent += link.failures - earlier_failures
  }

  report
}
