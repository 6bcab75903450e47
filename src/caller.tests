import ./cheapest
import ./message { Patterns }
import ./testing/calls { a_caller }
import ./testing/samples { unsafe_of }

fn a_plan(unsafe: Unsafe = Unsafe()) -> Plan {
  Plan { quoting: cheapest.choose(unsafe, cheapest.count("")), length: 80 }
}

fn Caller.hear(edit self, request: Request) -> List<u8> {
  @feed(Packet { kind: :request, number: 0, body: request.encode() }.encode(@tag))
}

fn Caller.hear_data(edit self, plan: Plan, file: [u8], offset: FileSize, room: Room) {
  _ = @feed(
    Packet { kind: :data_down, number: 0, body: plan.pack(file, offset, room).0 }.encode(@tag)
  )
}

fn fetching(file: [u8]) -> Caller {
  var caller = a_caller([:get("a"), :get("b")])
  for request in [Request.next, :offer(inbox.summarize(file)), :plan(a_plan())] {
    _ = caller.hear(request)
  }

  caller
}

test "a verdict that comes twice only ends one job" {
  var caller = fetching("")
  verdict = each(Request.finished(Report {}), Request.refused(:missing))
  expect caller.hear(verdict) == caller.hear(verdict)
  expect caller.take_outcomes().size == 1 and caller.waiting.size == 1
}

test "data is read by the latest plan, and may overlap what came under the one before" {
  file = "one:two:three".bytes
  later = a_plan(Unsafe.of("\0eot") else panic("those can be unsafe"))
  var caller = fetching(file)
  caller.hear_data(a_plan(), file, 0, 9)
  _ = caller.hear(:plan(later))
  caller.hear_data(later, file, 0, 2)
  caller.hear_data(later, file, 1, 50)
  _ = caller.hear(:finished(Report {}))
  expect caller.take_outcomes() == [:received(copy file, Report {}, later)]
}

test "a file that's short or wrong isn't taken, whatever the server says" {
  var caller = fetching("apple")
  caller.hear_data(a_plan(), each("app", "apply"), 0, 50)
  _ = caller.hear(:finished(Report {}))
  expect caller.take_outcomes() == [:refused(:corrupt)]
}

fn asking_with_existing(existing: Prefix?) -> Caller {
  var caller = a_caller([:get("a"), :get("b")])
  caller.set_found(Found { file: existing })
  expect caller.hear(:next) == caller.hear(:next)
  caller
}

test "a skip may come twice, and says nothing of the next file" {
  var caller = asking_with_existing(prefix_of("apple"))
  expect caller.hear(:skipped) == caller.hear(:skipped) and caller.take_outcomes() == [:skipped]
  expect caller.next_job() == :get("b", none)
}

test "a download isn't skipped if there's no such file here, or once it has been accepted" {
  is_here = each(false, true)
  var caller = asking_with_existing(if is_here { prefix_of("apple") } else { none })
  if is_here { _ = caller.hear(:offer(inbox.summarize("apply"))) }
  expect caller.hear(:skipped) fails :confused
}

fn offered_with_part(file: [u8], part: [u8]) -> Caller {
  var caller = a_caller([:get("a")])
  caller.set_found(Found { part: copy part })
  _ = caller.hear(:next)
  offer = Request.offer(inbox.summarize(file))
  expect caller.hear(offer) == caller.hear(offer) and caller.arrived().is_empty()
  caller
}

test "a part only counts once the server has said to go on from it, which it may say twice" {
  offset = each(0, 2)
  var caller = offered_with_part("apple", "ap")
  expect caller.hear(:start(offset)) == caller.hear(:start(offset))
  expect caller.arrived() == "ap".bytes[..offset] and caller.start() == Start { offset, size: 5 }
}

test "a start that's not at the part's end, or is past the file's, ends the call" {
  (part, offset) = each(("ap", 1), ("ap", 3), ("apples", 6), ("", 0))
  var caller = offered_with_part("apple", part)
  expect caller.hear(:start(offset)) fails :confused
}

test "a pattern from before some data isn't reported when its number comes round again" {
  var caller = fetching("apple")
  _ = caller.feed(Packet { kind: :probe_down, number: 7, body: [0xff] }.encode(caller.tag))
  caller.hear_data(a_plan(), "apple", 0, 50)
  expect caller.hear(:tally(7))
    == Packet { kind: :reply, number: 0, body: Reply.heard([]).encode() }.encode(caller.tag)
}

test "no server can make a caller panic" (
  requests: List<Request>,
  body: List<u8>,
  is_put: Bool,
  unsafe: Unsafe,
  part: List<u8>,
) {
  var caller = a_caller([if is_put { :put("a", [1, 2, 3]) } else { :get("a") }])
  caller.set_found(Found { part })
  for request in [Request.next, :plan(a_plan(unsafe))] + requests {
    _ = caller.hear(request) catch _ {}
    _ = caller.feed(
      Packet { kind: :data_down, number: 0, body: "00000000".bytes + body }.encode(caller.tag)
    ) catch _ {}
  }
}

// It avoids 1d, was told after probing that 11 is unsafe, and by its last file's plan that 13 is.
fn well_warned() -> Caller {
  var caller = a_caller([:put("a", []), :put("b", [0x11, 0x13, 0x1d])], unsafe_of([0x1d]))
  for request in [
    Request.findings(
      Lane { unsafe: Unsafe(), length: 80 },
      Lane { unsafe: unsafe_of([0x11]), length: 80 },
    ),
    :next,
    :plan(a_plan(unsafe_of([0x13]))),
    :finished(Report {}),
    :next,
  ] {
    _ = caller.hear(request)
  }

  caller
}

test "a caller won't send an unsafe byte, even if the server forgets it" {
  (byte, others) =
    each((u8(0x11), "\u{13}\u{1d}"), (u8(0x13), "\u{11}\u{1d}"), (u8(0x1d), "\u{11}\u{13}"))
  var caller = well_warned()
  expect caller.hear(:send_patterns(Patterns { run_length: 3, bytes: ['a', byte] })) fails :confused
  _ = caller.hear(:plan(a_plan(unsafe_of(others))))
  expect caller.hear(:read(0, 50)) fails :confused
}

test "what's unsafe on the way to a caller doesn't stop it from sending that byte" {
  var caller = fetching("")
  down = Lane { unsafe: unsafe_of([0x11]), length: 80 }
  _ = caller.hear(:findings(down, Lane { unsafe: Unsafe(), length: 80 }))
  _ = caller.hear(:plan(a_plan(unsafe_of([0x11, 0x13]))))
  sent = caller.hear(:send_patterns(Patterns { run_length: 3, bytes: [0x11, 0x13] }))
  expect sent.has(0x11) and sent.has(0x13)
}

// ## Scrollback

fn Caller.hear_greeting(edit self, request: Request) -> List<u8> {
  @feed(Packet { kind: :greeting, number: 0, body: request.encode() }.encode(@tag))
}

test "however much of another call it's shown at once, a caller sends one nak and starts no job" (
  requests: List<Request>,
) {
  var caller = Caller([:get("a")], Unsafe(), tag: 1), shown = List<u8>()
  for at, request in [Request.next, :skipped] + requests {
    shown.append(Packet { kind: :request, number: u8.wrap(at), body: request.encode() }.encode(2))
  }

  expect caller.feed(shown).count(byte => byte == '\n') == 1
  expect caller.waiting.size == 1 and not caller.has_outcomes() and not caller.has_begun
}

test "a caller doesn't recall another call's data as its own" {
  var caller = Caller([], Unsafe(), tag: 1)
  _ = caller.feed(Packet { kind: :data_down, number: 0, body: copy "00000000a".bytes }.encode(2))
  _ = caller.hear(:tally(0))
  expect caller.hear(:recall)
    == Packet { kind: :reply, number: 0, body: Reply.recalled([]).encode() }.encode(1)
}

test "a goodbye with no tag is forgotten once a server is heard, and ignored after that" {
  var caller = a_caller()
  expect caller.hear_greeting(:hang_up(:busy)).is_empty() and caller.parting == :busy
  expect not caller.hear_greeting(:hello(7)).is_empty() and caller.parting is none
  _ = caller.hear(:tally(0))
  expect caller.hear_greeting(each(Request.hang_up(:busy), Request.hello(7))).is_empty()
  expect caller.parting is none
}
