// The caller's side of the protocol. It only answers, and the server makes every decision. Any
// request may come twice, since its answer may have been lost.
import ./cheapest { Counts }
import ./flow
import ./inbox { FileSize, Inbox, Prefix, Summary, prefix_of, summarize }
import ./lane { Lane, Unsafe }
import ./loss
import ./message { Hello, Name, Page, Receipt, Refusal, Reply, Request }
import ./packet { Arrival, Packet, Tag }
import ./plan { Plan, Report, Room }
import ./suspects

// Wakes the server, which is silent until it hears something.
pub const knock = ":\r\n"

pub type Job = get(Name) | put(Name, file: List<u8>)

pub fn Job.name(self) -> Name {
  match self {
    :get(name) | :put(name, _) => name
  }
}

pub type Outcome =
  | received(file: List<u8>, Report, Plan)
  | sent(Report, Plan)
  | skipped
  | refused(Refusal)

// Where a file begins if there was a part of it. The offset is 0 if that didn't match.
pub data Start { offset: FileSize, size: FileSize }

// What a download finds under its name before it begins.
pub data Found {
  file: Prefix? = none,   // all of the file that it would replace, if that can be read
  is_link: Bool = false,  // The name is a symbolic link.
  part: List<u8> = [],    // what an earlier call received
}

// The job that the server has been told about.
type Underway {
  job: Job,
  found: Found,  // Its part is only kept until the server has judged it.
  offered: Summary? = none,
  start: Start? = none,
  plan: Plan? = none,
  inbox: Inbox? = none,
  counted: (FileSize, Counts)? = none,  // from that offset on, kept for the pages that follow
}
  claim if @counted is some((from, counts)) {
    @job is :put(_, file) and from <= file.size and cheapest.are_counts_of(counts, file[from..])
  }

pub type Caller {
  waiting: List<Job>,
  next_found: Found = Found {},
  underway: Underway? = none,
  outcomes: List<Outcome> = [],
  avoided: Unsafe,
  pub readonly unsafe: Unsafe,  // on the way to the server, with those that are avoided
  pub readonly tag: Tag,
  reader: packet.Reader = packet.Reader(),
  damaged: List<u8> = [],  // the body of the last packet that was asked for again
  last_data: List<u8> = [],  // the start of the last data that it sent, or that arrived damaged
  may_have_paused: Bool = false,  // Its last answer had an XOFF.
  tally: Tally = Tally {},
  pub readonly has_begun: Bool = false,  // The server has sent a packet with this call's tag.
  pub readonly parting: Refusal? = none,  // a reason for hanging up, which may be an earlier call's
  pub readonly packets_heard: Size = 0,  // those that came from a server intact
  pub readonly findings: (Lane, Lane)? = none,  // to the caller, and to the server
  pub readonly is_done: Bool = false,
}
  claim @unsafe.includes(@avoided)
  claim every method {
    @unsafe.includes(old @unsafe) and identical(@avoided, old @avoided)
  }

// The patterns that arrived in the latest round of probing.
type Tally { round: u8 = 0, heard: List<u8> = [] }

fn Tally.turn_to(edit self, round: u8) {
  if round != @round { self = Tally { round } }
}

// Each call needs a new tag, or an earlier call's packets could pass for its own.
pub fn Caller.new(take jobs: List<Job>, take avoided: Unsafe, tag: Tag) -> Caller {
  claim identical(result.avoided, old avoided) and identical(result.unsafe, old avoided)

  Caller { waiting: jobs, unsafe: avoided, avoided, tag }
}

// Returns how the jobs went that have ended since the last call, in the order that they were given.
pub fn Caller.take_outcomes(edit self) -> List<Outcome> { replace(edit @outcomes, []) }

// Returns the jobs that have had no verdict, for another call.
pub fn Caller.into_unfinished(take self) -> List<Job> {
  var jobs = take @waiting
  if take @underway is some(underway) { jobs.insert(0, take underway.job) }
  jobs
}

pub fn Caller.has_outcomes(self) -> Bool { not @outcomes.is_empty() }

// Tells it what's under the next job's name.
pub fn Caller.set_found(edit self, take found: Found) { @next_found = found }

pub fn Caller.start(self) -> Start? { try @underway?.start }

// Returns what it has of the file that it's receiving.
pub fn Caller.arrived(self) -> [u8] {
  if @underway is some(underway) and underway.inbox is some(inbox) { inbox.bytes } else { [] }
}

// Takes what has arrived from the server, and returns what to send back. It fails if the call is
// over before its time.
pub fn Caller.feed(edit self, bytes: [u8]) -> List<u8> fails Refusal {
  claim if succeeds { (old @unsafe).is_absent_from(result) }
  claim if succeeds { @unsafe.has(flow.xon) or not flow.leaves_paused(result) }

  // A few naks keep the server waiting while scrollback is shown. One for each of its packets could
  // jam a gateway that reads nothing until then.
  var output = List<u8>(), early_nak = List<u8>()
  for arrival in @reader.feed(bytes, @tag) {
    @note(arrival)
    answers = @answer(arrival)
    if answers.is_empty() { continue }
    wire = flow.encode(answers, @tag, @unsafe)
    is_nak = answers[0].kind is :nak
    if not is_nak { @may_have_paused = flow.can_pause(wire) }
    if is_nak and not @has_begun { early_nak = wire } else { output.append(wire) }
  }

  early_nak + output
}

// Returns what to send when the server is silent, which may be because an XON was lost.
pub fn Caller.nudge(self) -> List<u8> {
  claim @unsafe.is_absent_from(result)

  knock.bytes + if @may_have_paused { flow.restart(@unsafe) } else { List<u8>() }
}

// Until the call has begun, its server may be waiting behind what's left of earlier ones.
fn Caller.note(edit self, arrival: Arrival) {
  kind = arrival.packet.kind
  if kind is not :greeting | :request | :probe_down | :data_down { return }
  is_current = arrival.is_intact and kind.is_tagged
  if is_current { @has_begun = true }
  if is_current or (not @has_begun and (arrival.is_intact or arrival.is_leftover)) {
    @packets_heard += 1
    @parting = none
  }
}

fn Caller.answer(edit self, arrival: Arrival) -> List<Packet> {
  claim if succeeds {
    every answer in result { @unsafe.is_absent_from(answer.body) }
  }

  Packet { kind, number, body } = arrival.packet
  match kind {
    :greeting => if @has_begun { [] } else { @answer_greeting(arrival) }
    :request | :data_down if not arrival.is_intact => {
      if kind is :data_down { @last_data = body.first_items(loss.max_copy_size) }
      @damaged = body
      [Packet { kind: :nak, number, body: [] }]
    }
    :request => {
      @damaged.clear()
      request = message.decode_request(body) else fail Refusal.confused
      @answer_request(request, number)
    }
    :probe_down => {
      if arrival.is_intact and body.first() is some(byte) {
        @tally.turn_to(number)
        @tally.heard.push_unique(byte)
      }

      []
    }
    :data_down => {
      @tally.heard.clear()  // Data also ends the probing, as any other request does.
      edit underway = @underway else fail Refusal.confused
      size = underway.store(body)
      damaged_at = suspects.first_difference(body, @damaged).map(at => u16(at))
      @damaged.clear()
      [Packet { kind: :reply, number, body: Reply.stored(Receipt { size, damaged_at }).encode() }]
    }
    :reply | :probe_up | :data_up | :nak | :greeting_reply => []  // an echo
  }
}

// There's no telling whether a greeting is this call's, so none changes what the caller does next.
fn Caller.answer_greeting(edit self, arrival: Arrival) -> List<Packet> {
  claim identical(self, Caller { ..old self, parting: @parting })

  // It tells the server which bytes it avoids.
  claim if arrival.is_intact
      and message.decode_request(arrival.packet.body) is some(:hello(challenge)) {
    result is [answer] and answer.body == Reply.hello(@hello(challenge)).encode()
  }

  Packet { number, body, .. } = arrival.packet
  if not arrival.is_intact { return [Packet { kind: :greeting_reply, number, body: [] }] }
  match message.decode_request(body) {
    some(:hello(challenge)) => [
      Packet { kind: :greeting_reply, number, body: Reply.hello(@hello(challenge)).encode() },
    ]
    some(:hang_up(refusal)) if refusal is :busy | :unreliable => {
      @parting = refusal
      []
    }
    else => []
  }
}

fn Caller.hello(self, challenge: Tag) -> Hello {
  claim identical(result.avoided, @avoided)

  Hello { version: message.version, avoided: @avoided, challenge, tag: @tag }
}

fn Caller.answer_request(edit self, request: Request, number: u8) -> List<Packet> {
  // Until a file has ended, no request touches what has arrived of it, not even a new plan.
  claim if (old @underway)?.inbox is some(arrived) and request is not :finished(_) | :refused(_) {
    @underway?.inbox is some(kept) and kept.bytes == arrived.bytes
  }

  // It remembers what it's told is unsafe for it to send, and no answer has such a byte.
  claim if succeeds and request is :findings(_, up) { @unsafe.includes(up.unsafe) }
  claim if succeeds and request is :plan(plan) and @underway?.job is some(:put(_, _)) {
    @unsafe.includes(plan.quoting.unsafe)
  }

  claim if succeeds {
    every answer in result { @unsafe.is_absent_from(answer.body) }
  }

  // Numbers come round again, so a tally mustn't outlive its probing.
  if request is not :tally(_) { @tally.heard.clear() }
  if request is not :recall { @last_data.clear() }

  var patterns = List<Packet>()
  reply: Reply = match request {
    :hello(_) => fail Refusal.confused
    :tally(round) => {
      @tally.turn_to(round)
      :heard(@tally.heard)
    }
    :send_patterns(wanted) => {
      if wanted.bytes.any(byte => @unsafe.has(byte)) { fail Refusal.confused }
      patterns = wanted.packets(:probe_up, number)
      :ok
    }
    :findings(down, up) => {
      @unsafe.add_all(up.unsafe)
      @findings = (down, up)
      :ok
    }
    :next => @next_job()
    :offer(summary) => {
      edit underway = @underway else fail Refusal.confused
      underway.consider(summary)
    }
    :hash(size) => {
      some(:put(_, file)) = @underway?.job else fail Refusal.confused
      :prefix(prefix_of(file.slice(0, size) else fail Refusal.confused))
    }
    :start(offset) => {
      edit underway = @underway else fail Refusal.confused
      underway.begin_at(offset)
      :ok
    }
    :plan(plan) => {
      edit underway = @underway else fail Refusal.confused
      if underway.job is :put(_, _) { @unsafe.add_all(plan.quoting.unsafe) }
      underway.plan = plan
      :ok
    }
    :count(offset, page) => {
      edit underway = @underway else fail Refusal.confused
      underway.count(offset, page)
    }
    :read(offset, room) => {
      underway = @underway else fail Refusal.confused
      body = underway.read(offset, room, @unsafe)
      @last_data = body.first_items(loss.max_copy_size)
      return [Packet { kind: :data_up, number, body }]
    }
    :recall => :recalled(@last_data)
    :finished(report) => {
      if @underway.take() is some(underway) { @outcomes.push(underway.into_outcome(report)) }
      :ok
    }
    :skipped => {
      if @underway is some(underway) and not underway.can_be_skipped() { fail Refusal.confused }
      if @underway.take() is not none { @outcomes.push(:skipped) }
      :ok
    }
    :refused(refusal) => {
      if @underway.take() is not none { @outcomes.push(:refused(refusal)) }
      :ok
    }
    :hang_up(refusal) => fail refusal
  }

  patterns + [Packet { kind: :reply, number, body: reply.encode() }]
}

fn Caller.next_job(edit self) -> Reply {
  if @underway is none and not @waiting.is_empty() {
    @underway = Underway { job: @waiting.remove(0), found: replace(edit @next_found, Found {}) }
  }

  underway = @underway else {
    @is_done = true
    return :done
  }

  match underway.job {
    :get(name) => :get(name, underway.found.file)
    :put(name, file) => :put(summarize(file), name)
  }
}

// Whatever the server says, a download isn't already here if there's no such file, or once it has
// begun to arrive.
fn Underway.can_be_skipped(self) -> Bool {
  @inbox is none and (@job is :put(_, _) or @found.file is not none)
}

// If there's a part, nothing counts as having arrived until the server says where to start.
fn Underway.consider(edit self, offered: Summary) -> Reply {
  if @found.is_link { return :is_link }
  @offered = offered
  if not @found.part.is_empty() { return :prefix(prefix_of(@found.part)) }
  if @inbox is none { @inbox = Inbox(offered) }
  :ok
}

fn Underway.begin_at(edit self, offset: FileSize) {
  if @start is not none { return }
  match @job {
    :put(_, file) => {
      if offset > file.size { fail Refusal.confused }
      @start = Start { offset, size: file.size }
    }
    :get(_) => {
      offered = @offered else fail Refusal.confused
      if offset == 0 { @found.part.clear() }
      if @inbox is not none or offset != @found.part.size or offset > offered.size {
        fail Refusal.confused
      }

      @inbox = Inbox(offered, replace(edit @found.part, []))
      @start = Start { offset, size: offered.size }
    }
  }
}

fn Underway.store(edit self, body: [u8]) -> FileSize {
  chunk = @plan?.unpack(body) else fail Refusal.confused
  edit inbox = @inbox else fail Refusal.confused
  if not inbox.add(chunk.offset, chunk.bytes) { fail Refusal.confused }
  inbox.bytes.size
}

fn Underway.count(edit self, offset: FileSize, page: Page) -> Reply {
  claim if (old @job) is :put(_, file) and offset <= file.size {
    succeeds and result is :counts(counts) and message.is_page_of(counts, page, file[offset..])
  }

  :put(_, file) = @job else fail Refusal.confused
  rest = file.slice(offset, file.size) else fail Refusal.confused
  counts = if @counted is some((from, known)) and from == offset {
    known
  } else {
    cheapest.count(rest)
  }

  @counted = (offset, counts)

  var wanted = [u32(0); message.page_size]
  for at in 0..message.page_size { wanted[at] = counts[page * message.page_size + at] }

  :counts(wanted)
}

fn Underway.read(self, offset: FileSize, room: Room, unsafe: Unsafe) -> List<u8> {
  claim if succeeds { unsafe.is_absent_from(result) }

  :put(_, file) = @job else fail Refusal.confused
  plan = @plan else fail Refusal.confused
  if offset > file.size or not plan.quoting.unsafe.has_all(unsafe) { fail Refusal.confused }
  plan.pack(file, offset, room).0
}

fn Underway.into_outcome(take self, report: Report) -> Outcome {
  // Whatever the server says, a download only counts if it's all that was offered.
  claim if succeeds and result is :received(file, _, _) {
    (old self).inbox is some(arrived) and summarize(file) == arrived.expected
  }

  Underway { job, plan: agreed, inbox, .. } = take self
  plan = agreed else fail Refusal.confused
  match job {
    :put(_, _) => :sent(report, plan)
    :get(_) => {
      file = (inbox else fail Refusal.confused).into_file() else return :refused(:corrupt)
      :received(file, report, plan)
    }
  }
}
