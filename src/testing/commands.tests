// Runs the real `put` and `get` against the simulated server, directly or through a gateway.
import file_details
import io
import server/scenarios {
  HostProcess, close, listen_at, main_host, read_file_bytes, run_command, start_command, wait,
  write_bytes, write_file,
}
import ../message { Name, Request }
import ../packet { Packet }
import ../parts
import ./calls { packets_in }
import ./gateway { Channel }
import ./samples { letters }

pub table Verb | command: Str      | done: Str  | from: Str | to: Str {
  put          | "put"             | "sent"     | ""        | "files"
  get          | "get --into back" | "received" | "files/"  | "back"
}

pub fn Verb.folder(self) -> Path {
  if self is :put { "files" } else { "back" }
}

pub fn Verb.offer(self, name: Name, file: [u8]) { write_file("{@from}{name}", file) }

// Puts a file in the receiver's folder by hand.
pub fn Verb.plant(self, name: Name, file: [u8]) { write_file("{@to}/{name}", file) }

pub fn Verb.link(self, name: Name, target: Path) {
  main_host().run_function(() => {
    io.make_folders(@folder())
    file_details.make_symlink(target, "{@folder()}/{name}")
  })
}

pub fn Verb.saved(self, name: Name) -> List<u8>? { read_file_bytes("{@to}/{name}") }

pub fn Verb.part(self, name: Name) -> List<u8>? { read_file_bytes("{@to}/{parts.name_for(name)}") }

pub fn Verb.stat(self, name: Name) -> io.Stat {
  main_host().run_function(() => io.stat_no_follow("{@folder()}/{name}")) else panic("it's there")
}

// The names in the receiver's folder, including hidden ones.
pub fn Verb.entries(self) -> List<Text> { main_host().run_function(() => io.list_names(@folder())) }

pub fn Verb.has_whole(self, name: Name, file: [u8]) -> Bool {
  @saved(name) == copy file and @part(name) is none
}

pub fn leave_room(bytes: Size) {
  main_host().edit_disk(disk => { disk.free_bytes = bytes })
}

// Returns what it prints in a call that succeeds.
pub fn Verb.run(self, words: Str) -> Text {
  ended = run_command("{@command} {words} --server 127.0.0.1:8090")
  expect ended.exit_code == 0
  ended.stdout
}

// What a command said of its files, without the findings and the quoting.
pub fn news_in(said: Str) -> List<Text> {
  said.lines()
    .filter(line => not line.starts_with("to the ") and not line.starts_with("  escapes"))
    .map(line => copy line.cut_text(", quoting").0)
}

pub fn expect_put_refused(name: Name) {
  ended = run_command("put {name} --server 127.0.0.1:8090")
  expect ended.exit_code == 1 and news_in(ended.stdout).is_empty()
  expect ended.stderr == "\"{name}\": the server already has a file of that name\n"
}

// What a gateway has passed to each end.
pub data Scrollback { to_caller: List<u8> = [], to_server: List<u8> = [] }

// A command, and the gateway that it calls through.
pub data Relay {
  caller: HostProcess,
  channel: Channel = Channel {},  // for both ways
  held: List<u8> = [],            // what has come from one end, and has yet to reach the other
  is_held_for_server: Bool = false,
  far: Text = "far",  // the connection to the server
  passed: Scrollback = Scrollback {},
}

pub fn Verb.relay(self, words: Str) -> Relay {
  listen_at("near", 9000)
  Relay { caller: start_command("{@command} {words} --server 127.0.0.1:9000") }
}

pub fn Verb.relay_two_files(self, redials: Size) -> Relay {
  @offer("a", letters(1000))
  @offer("f", letters(100_000))
  var relay = @relay("a f --redial {redials} --avoid 1d")
  relay.channel.hangs_up_on = [0x1d]
  relay
}

// Passes this many data packets and holds back the next, or stops when either end hangs up.
pub fn Relay.pass(edit self, packets: Size) {
  var passed = 0
  loop {
    if @held.starts_with(":3") or @held.starts_with(":C") {
      if passed == packets { return }
      passed += 1
    }

    end = if @is_held_for_server { @far } else { "near" }
    carried = @channel.carry(@held)
    edit record = if @is_held_for_server { @passed.to_server } else { @passed.to_caller }
    record.extend(carried)
    reply = write_bytes(end, carried, 5s)
    @held = reply.bytes()
    @is_held_for_server = not @is_held_for_server
    if reply.is_closed() and @held.is_empty() { return }
  }
}

pub fn Relay.hang_up(edit self) {
  close("near")
  close(@far)
  @held.clear()
  @is_held_for_server = false
}

// Returns the command's exit code.
pub fn Relay.finish(edit self) -> Int? {
  @pass(1 << 20)
  @hang_up()
  @caller.wait_for_exit(1s)
}

// Hangs up, and takes the next call.
pub fn Relay.drop_after(edit self, packets: Size) {
  @pass(packets)
  @hang_up()
  listen_at("near", 9000)
}

pub fn Verb.drop_after(self, packets: Size, words: Str) {
  var relay = @relay(words)
  relay.pass(packets)
  relay.hang_up()
  expect relay.caller.wait_for_exit(1s) == 1
}

// The gateway hangs up in place of any data packet.
pub fn Verb.expect_skipped(self, name: Name) {
  before = @stat(name)
  wait(5s)
  var relay = @relay(name)
  relay.drop_after(0)
  expect relay.caller.wait_for_exit(1s) == 0 and relay.caller.stderr() == ""
  expect relay.caller.stdout().lines()[2..] == ["skipped {name}: it's already there"]
  expect @stat(name) == before and @part(name) is none
}

pub fn on_the_wire(request: Request, tag: packet.Tag, kind: packet.Kind = :request) -> List<u8> {
  Packet { kind, number: 0, body: request.encode() }.encode(tag)
}

// Returns the tag in a caller's answer to a greeting.
pub fn tag_in(said: [u8]) -> packet.Tag {
  answer = packets_in(said, none).first() else panic("it answers")
  some(:hello(hello)) = message.decode_reply(answer.body) else panic("it says hello first")
  hello.tag
}
