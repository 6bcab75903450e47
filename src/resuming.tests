// These tests run the real commands at both ends, through gateways that drop their calls.
import file_details
import io
import system
import server/scenarios {
  HostProcess, close, kill, listen_at, main_host, read_file_bytes, run_command, start,
  start_command, wait, write_bytes, write_file, send_sigterm, set_disk_fault,
}
import ./alphabet { all_bytes }
import ./testing/commands {
  Relay, Scrollback, Verb, expect_put_refused, leave_room, news_in, on_the_wire, tag_in,
}
import ./testing/gateway { Channel }
import ./testing/samples { controls, letters, new_image, old_image }
import ./testing/server { with_server }
import ./link
import ./message { Name, Refusal, Request }
import ./packet { Packet }
import ./parts
import ./inbox

with scenarios

test "a dropped file goes on from where it was, even after a restart" {
  verb = each(Verb.all)
  name: Name = each("f", "n".repeat(255))
  with_server(() => {
    verb.offer(name, letters(100_000))
    verb.drop_after(40, name)
    expect verb.saved(name) is none
    send_sigterm()
    start([])
    expect verb.run(name).lines()[2..4] == [
      "resuming {name} at 40,120 of 100,000 bytes",
      "{verb.done} {name}: 59,880 bytes in 60 packets, quoting added 0 (0.0%), 0 resent, 0 renegotiations",
    ]
    expect verb.has_whole(name, letters(100_000))
  })
}

test "an older local file is as it was until the rest has been moved" {
  with_server(() => {
    Verb.get.offer("f", letters(100_000))
    write_file("back/f", "older")
    for _ in 0..2 {
      Verb.get.drop_after(40, "f")
      expect Verb.get.saved("f") == copy "older".bytes
    }

    expect Verb.get.run("f").contains("resuming f at 80,240 of")
    expect Verb.get.has_whole("f", letters(100_000))
  })
}

test "each file of a call has its own part, and one that has none begins as it always did" {
  verb = each(Verb.all)
  with_server(() => {
    for name in ["a", "b", "c"] { verb.offer(name, letters(5000)) }

    verb.drop_after(1, "a")
    verb.drop_after(0, "b")
    verb.drop_after(3, "c")
    expect verb.run("a b c").lines().filter(line => line.starts_with("res"))
      == ["resuming a at 1,003 of 5,000 bytes", "resuming c at 3,009 of 5,000 bytes"]
  })
}

test "a file that was restarted and dropped goes on from its own part" {
  verb = each(Verb.all)
  with_server(() => {
    verb.offer("f", old_image())
    verb.drop_after(40, "f")
    verb.offer("f", new_image())
    verb.drop_after(2, "f")
    expect verb.run("f").contains("resuming f at 2,006 of") and verb.has_whole("f", new_image())
  })
}

test "a resumed file gets through a line that changes, and an escape sequence that it dislikes" {
  verb = each(Verb.all)
  file = letters(3009) + List.filled(10, all_bytes.filter(byte => byte != '~')).join([])
  with_server(() => {
    verb.offer("f", file)
    verb.drop_after(3, "f")
    var relay = verb.relay("f")
    relay.pass(1)
    relay.channel = Channel { swallowed: [0x13], swallowed_pair: ('~', 0x01) }
    expect relay.finish() == 0 and verb.has_whole("f", file)
    expect relay.caller.stdout().contains("{verb.done} f: 2,550 bytes in ")
    expect relay.caller.stdout().ends_with("unsafe bytes: 13 7e\n")
  })
}

test "the next call probes afresh, and its escapes are the cheapest for what's left" {
  verb = each(Verb.all)
  file = List.filled(40_120, u8('~')) + List.filled(10, all_bytes.filter(b => b != '~')).join([])
  with_server(() => {
    verb.offer("f", file)
    verb.drop_after(40, "f")
    var relay = verb.relay("f")
    relay.channel = Channel { clears_top_bit: true, swallowed: controls() }
    expect relay.finish() == 0 and verb.has_whole("f", file)
    said = relay.caller.stdout()
    expect said.contains("resuming f at 40,120 of 42,670 bytes\n")
    expect said.contains(" 2,550 bytes in 5 packets, quoting added 1,630 (63.9%)")
    expect said.contains("escapes: 20 7e;")
  })
}

test "a part is only resumed if it's exactly the start of the file, whatever their CRC-32" {
  expect inbox.summarize(old_image()) == inbox.summarize(new_image())
  verb = each(Verb.all)
  restarting = "restarting f: the part that was kept doesn't match"
  (file, first, moved) = each(
    (new_image(), restarting, "100,013 bytes in 100 packets"),
    (copy old_image()[..1000], restarting, "1,000 bytes in 1 packet"),
    (List<u8>(), restarting, "0 bytes in 0 packets"),
    (copy old_image()[..40_120], "resuming f at 40,120 of 40,120 bytes", "0 bytes in 0 packets"),
  )

  with_server(() => {
    verb.offer("f", old_image())
    verb.drop_after(40, "f")
    verb.offer("f", file)
    said = verb.run("f")
    expect said.lines()[2] == first and said.lines()[3].starts_with("{verb.done} f: {moved},")
    expect verb.has_whole("f", file)
  })
}

test "whatever a part holds, the file is the one that's being moved" (
  verb: Verb,
  common: List<u8>,
  rest_of_part: List<u8>,
  rest_of_file: List<u8>,
) {
  (kept, file) = (common + rest_of_part, common + rest_of_file)
  with_server(() => {
    write_file("{verb.to}/{parts.name_for("f")}", kept)
    verb.offer("f", file)
    said = verb.run("f")
    expect verb.has_whole("f", file)
    expect said.contains("restarting") == not file.starts_with(kept)
    expect said.contains("resuming") == (file.starts_with(kept) and not kept.is_empty())
  })
}

test "a receiver that's killed has kept all that it acknowledged" {
  verb = each(Verb.all)
  with_server(() => {
    verb.offer("f", letters(400_000))
    var relay = verb.relay("f")
    relay.pass(300)
    if verb is :put {
      kill()
      start([])
    } else {
      relay.caller.signal(:kill)
    }

    expect verb.run("f").contains("resuming f at 300,900 of 400,000 bytes\n")
    expect verb.has_whole("f", letters(400_000))
  })
}

test "a part that can't be kept doesn't fail the transfer" {
  verb = each(Verb.all)
  with_server(() => {
    write_file("{verb.to}/{parts.name_for("f")}/in-the-way", "x")
    verb.offer("f", letters(5000))
    expect not verb.run("f").contains("restarting") and verb.saved("f") == letters(5000)
  })
}

test "nor does one that leaves the disk no room for the file" {
  verb = each(Verb.all)
  with_server(() => {
    verb.offer("f", letters(100_000))
    leave_room(120_000)
    _ = verb.run("f")
    expect verb.has_whole("f", letters(100_000))
  })
}

test "no caller can fetch a part, or write to one by its name" {
  name = parts.name_for("f")
  with_server(() => {
    write_file("files/{name}", "ap")
    write_file(name, "x")
    ended = run_command("{each(Verb.all).command} {name} --server 127.0.0.1:8090")
    expect ended.exit_code == 1 and ended.stderr.contains("that name isn't allowed")
    expect Verb.put.part("f") == copy "ap".bytes
  })
}

test "a caller that hears nothing after an XOFF sends XON again, and otherwise only knocks" {
  byte = each(u8(0x13), u8('x'))
  with_server(() => {
    Verb.put.offer("f", [byte])
    var relay = Verb.put.relay("f")
    relay.pass(0)
    expect write_bytes("near", "", 6s).bytes().has(0x11) == (byte == 0x13)
  })
}

// ## Several uploads of one name

test "an upload resumes while the server still waits on the dead call" {
  with_server(() => {
    Verb.put.offer("f", letters(400_000))
    var relay = Verb.put.relay("f")
    relay.pass(300)
    expect Verb.put.run("f").contains("resuming f at 300,900 of 400,000 bytes\n")
    wait(2m)
    expect Verb.put.has_whole("f", letters(400_000))
  })
}

test "of two live uploads the first to finish wins, and the other leaves no part however it ends" {
  with_server(() => {
    Verb.put.offer("f", old_image())
    var relay = Verb.put.relay("f")
    relay.pass(80)
    Verb.put.offer("f", new_image())
    _ = Verb.put.run("f")
    if each(true, false) {
      expect relay.finish() == 1
      expect relay.caller.stderr() == "\"f\": the server already has a file of that name\n"
    } else {
      relay.pass(19)
      relay.hang_up()
    }

    expect Verb.put.has_whole("f", new_image())
  })
}

// ## A disk that's nearly full

test "a redial's upload is saved if it fits, while the server still waits on the dead call" {
  with_server(() => {
    Verb.put.offer("f", letters(100_000))
    leave_room(150_000)
    var relay = Verb.put.relay("f --redial 1")
    relay.pass(90)
    close("near")
    listen_at("near", 9000)
    var again = Relay { caller: relay.caller, far: "again" }
    expect again.finish() == 0 and Verb.put.has_whole("f", letters(100_000))
    expect news_in(again.caller.stdout())
      == ["resuming f at 90,270 of 100,000 bytes", "sent f: 9,730 bytes in 10 packets"]
  })
}

type FewPackets = Int where 1 <= it <= 4

// What an earlier call received of a file.
data Leftover { is_same_name: Bool, is_same_file: Bool, packets: FewPackets }

fn Leftover.name(self) -> Name {
  if @is_same_name { "f" } else { "g" }
}

// Returns the call's gateway, which is holding everything back.
fn Leftover.leave(self, verb: Verb) -> Relay {
  verb.offer(@name(), if @is_same_file { letters(10_000) } else { copy old_image()[..10_000] })
  var relay = verb.relay(@name())
  relay.pass(@packets)
  relay
}

test "whatever parts there are and whoever is using them, a file that fits without them is saved" (
  verb: Verb,
  dropped: Leftover,
  held: Leftover,
  is_removed_by_hand: Bool,
  slack: u8,
) {
  with_server(() => {
    var relay = dropped.leave(verb)
    relay.hang_up()
    _ = relay.caller.wait_for_exit(1s)
    _ = held.leave(verb)
    verb.offer("f", letters(10_000))
    leave_room(10_000 + slack - (verb.part("f")?.size else 0) - (verb.part("g")?.size else 0))
    if is_removed_by_hand {
      main_host().run_function(() => parts.discard(verb.folder(), held.name()))
    }

    _ = verb.run("f")
    expect verb.has_whole("f", letters(10_000))
  })
}

test "other names' parts give way to a save, the oldest first, and only if that helps" {
  verb = each(Verb.all)

  // Each has 3,009 bytes, and so may take up a block of 4,096.
  (room, left) =
    each((10_000, "pq"), (9999, "q"), (6991, "q"), (6990, ""), (3982, ""), (1807, "pq"))
  names: List<Name> = ["p", "q"]
  with_server(() => {
    for name in names {
      verb.offer(name, letters(5000))
      verb.drop_after(3, name)
      wait(2s)
    }

    verb.offer("f", letters(10_000))
    leave_room(room)
    ended = run_command("{verb.command} f --server 127.0.0.1:8090")
    expect (ended.exit_code == 0) == (room + 2 * 3009 >= 10_000)
    expect names.filter(name => verb.part(name) is not none).join("") == left
  })
}

// ## The quota

test "parts give way to an upload, the oldest first, and only if that helps" {
  put = Verb.put
  with_server(() => {
    for name in ["p", "q"] {
      put.offer(name, letters(400_000))
      put.drop_after(300, name)
      wait(2s)
    }

    put.offer("x", letters(1_100_000))
    expect run_command("put x --server 127.0.0.1:8090").stderr
      == "\"x\": the server has no room for it\n"
    expect put.part("p") == letters(300_900) and put.part("q") == letters(300_900)

    put.offer("r", letters(600_000))
    _ = put.run("r")
    expect put.part("p") is none and put.part("q") == letters(300_900)
    expect put.run("q").contains("resuming q at 300,900 of")
    expect run_command("put p --server 127.0.0.1:8090").stderr.contains("no room for it")
    expect put.has_whole("q", letters(400_000)) and put.has_whole("r", letters(600_000))
  })
}

// ## Redialing

test "a caller redials, and goes on with the same options from where it was" {
  verb = each(Verb.all)
  with_server(() => {
    var relay = verb.relay_two_files(2)
    for _ in 0..2 { relay.drop_after(40) }

    expect relay.finish() == 0 and relay.caller.stderr() == """
      redialing (1 of 2): the connection was closed
      redialing (2 of 2): the connection was closed

      """

    said = relay.caller.stdout()
    expect said.count("to the server: packets of up to 1024 bytes, unsafe bytes: 1d\n") == 3
    expect said.lines()
        .filter(line => line.contains(" f") or line.contains(" a:"))
        .map(line => line.cut_text(", quoting").0)
      == [
        "{verb.done} a: 1,000 bytes in 1 packet",
        "resuming f at 39,117 of 100,000 bytes",
        "resuming f at 79,237 of 100,000 bytes",
        "{verb.done} f: 20,763 bytes in 21 packets",
      ]
    expect verb.has_whole("a", letters(1000)) and verb.has_whole("f", letters(100_000))
  })
}

test "when the redials run out it fails, and a later command resumes" {
  verb = each(Verb.all)
  with_server(() => {
    var relay = verb.relay_two_files(1)
    for _ in 0..2 { relay.drop_after(40) }

    expect relay.caller.wait_for_exit(1s) == 1 and relay.caller.stderr() == """
      redialing (1 of 1): the connection was closed
      error: the connection was closed

      """

    expect verb.run("f").contains("resuming f at 79,237 of")
  })
}

test "a file that was refused isn't tried again, and still sets the exit code" {
  with_server(() => {
    Verb.get.offer("f", letters(5000))
    var relay = Verb.get.relay("lost f --redial 5")
    relay.drop_after(1)
    expect relay.finish() == 1 and relay.caller.stderr().count("there's no such file") == 1
    expect Verb.get.has_whole("f", letters(5000))
  })
}

test "it waits 2 seconds before each redial, until its call is taken" {
  with_server(() => {
    Verb.get.offer("f", "apple")
    get = start_command("get f --into back --server 127.0.0.1:9000 --redial 1000")
    wait(5s)
    listen_at("near", 9000)
    var relay = Relay { caller: get }
    expect relay.finish() == 0 and get.stderr().lines().size == 3
    expect get.stderr().ends_with("redialing (3 of 1000): \"127.0.0.1:9000\": refused\n")
  })
}

test "of the reasons that a server hangs up with, only busy and a bad line are worth a redial" {
  refusal = each(Refusal.all)
  with_server(() => {
    get = Verb.get.relay("f --redial 1").caller
    said = write_bytes("near", on_the_wire(:hello(1), 1, :greeting), 1s).bytes()
    _ = write_bytes("near", on_the_wire(:hang_up(refusal), tag_in(said)), 1s)
    expect get.stderr()
      == if refusal is :busy | :unreliable {
        "redialing (1 of 1): {refusal}\n"
      } else {
        "error: {refusal}\n"
      }
  })
}

test "a server that's too busy to greet is known to be so once it hangs up" {
  with_server(() => {
    get = Verb.get.relay("f --redial 1").caller
    _ = write_bytes("near", link.Link(1s).goodbye(:busy), 1s)
    close("near")
    wait(1s)
    expect get.stderr() == "redialing (1 of 1): the server is busy\n"
  })
}

test "a redial also follows a server that doesn't answer" {
  with_server(() => {
    get = Verb.get.relay("f --redial 1 --timeout 3s").caller
    _ = write_bytes("near", "", 1s)
    wait(4s)
    expect get.stderr() == "redialing (1 of 1): the server doesn't answer\n"
  })
}

test "a file that can't be saved isn't, and its part stays" {
  with_server(() => {
    Verb.get.offer("f", "apple")
    write_file("back/f/in-the-way", "x")
    ended = run_command("get f --into back --server 127.0.0.1:8090 --redial 1")
    expect ended.exit_code == 1 and not ended.stderr.contains("redialing")
    expect Verb.get.part("f") == copy "apple".bytes
  })
}

test "a verdict counts though the call ends with it" {
  verb = each(Verb.all)
  with_server(() => {
    verb.offer("f", "apple")
    var relay = verb.relay("f --redial 1")
    relay.pass(0)
    for end in if verb is :put { ["far"][..] } else { ["near", "far"][..] } {
      relay.held = write_bytes(end, relay.held, 5s).bytes()
    }

    goodbye = on_the_wire(:hang_up(:unreliable), tag_in(relay.passed.to_server))
    _ = write_bytes("near", relay.held + goodbye, 1s)
    expect relay.caller.wait_for_exit(1s) == 0 and verb.has_whole("f", "apple")
  })
}

test "if the call drops between the save and the verdict, the next skips the file" {
  with_server(() => {
    Verb.put.offer("f", letters(100_000))
    Verb.put.offer("g", letters(1000))
    var relay = Verb.put.relay("f g --redial 1")
    relay.pass(99)
    _ = write_bytes("far", relay.held, 5s)
    relay.drop_after(0)
    expect relay.finish() == 0
    expect relay.caller.stderr() == "redialing (1 of 1): the connection was closed\n"
    expect news_in(relay.caller.stdout())
      == ["skipped f: it's already there", "sent g: 1,000 bytes in 1 packet"]
    expect Verb.put.has_whole("f", letters(100_000)) and Verb.put.has_whole("g", letters(1000))
  })
}

test "however often its calls drop, no packet is moved twice" (verb: Verb, drops: [u8; 4]) {
  counts = drops[..].map(drop => Int(drop % 4))
  with_server(() => {
    verb.offer("f", letters(13 * 1003))
    var relay = verb.relay("f --redial 4")
    for count in counts { relay.drop_after(count) }

    expect relay.finish() == 0 and verb.has_whole("f", letters(13 * 1003))
    expect relay.caller.stdout().contains(" bytes in {13 - counts.sum()} packet")
  })
}

// ## Files that are already there

test "a file that's already there is skipped, with no data sent and nothing written" {
  (verb, file) = (each(Verb.all), letters(each(100_000, 0)))
  name: Name = each("f", "n".repeat(255))
  with_server(() => {
    verb.offer(name, file)
    _ = verb.run(name)
    verb.expect_skipped(name)
  })
}

test "the same command skips what a dropped call finished, and resumes the rest" {
  verb = each(Verb.all)
  names: List<Name> = ["a", "b", "c", "d"]
  with_server(() => {
    for name in names { verb.offer(name, letters(30_000)) }

    verb.drop_after(100, "a b c d")
    expect news_in(verb.run("a b c d")) == [
      "skipped a: it's already there",
      "skipped b: it's already there",
      "skipped c: it's already there",
      "resuming d at 10,030 of 30,000 bytes",
      "{verb.done} d: 19,970 bytes in 20 packets",
    ]
    expect names.all(name => verb.has_whole(name, letters(30_000)))
  })
}

test "a skipped file's part is removed without a word, whether or not it matches" {
  verb = each(Verb.all)
  with_server(() => {
    verb.offer("f", each(letters(100_000), old_image()))
    verb.drop_after(40, "f")
    expect verb.part("f")?.size == 40_120
    verb.offer("f", letters(100_000))
    verb.plant("f", letters(100_000))
    verb.expect_skipped("f")
  })
}

test "a link counts as the file that it leads to" {
  verb = each(Verb.all)
  target: Path = each("v2", "latest.bin", "old/v2")
  with_server(() => {
    verb.offer("f", letters(100_000))
    for name in ["v2", "old/v2"] { verb.plant(name, letters(100_000)) }

    verb.link("latest.bin", "v2")
    verb.link("f", target)
    verb.expect_skipped("f")
    expect verb.stat("f").kind == :link
  })
}

test "a link out of the server's folder is refused alike, whatever is there" {
  with_server(() => {
    Verb.put.offer("f", "secret")
    if each(true, false) { write_file("out", each("secret", "public")) }
    Verb.put.link("f", each("../out", "/here/out"))
    expect_put_refused("f")
  })
}

test "a file that differs isn't skipped, even if it has the same size and CRC-32" {
  (file, had) = each(
    (letters(100_000), letters(99_999) + "z".bytes),
    (letters(100_000), letters(99_999)),
    (letters(100_000), letters(100_001)),
    (new_image(), old_image()),
  )

  with_server(() => {
    for verb in Verb.all { verb.plant("f", had) }

    Verb.put.offer("f", file)
    expect_put_refused("f")
    expect Verb.put.has_whole("f", had)

    Verb.get.offer("f", file)
    expect news_in(Verb.get.run("f"))
      == ["received f: {file.size.with_commas()} bytes in 100 packets"]
    expect Verb.get.has_whole("f", file)
  })
}

test "whatever the receiver has, a file is skipped just if it's the same" (
  verb: Verb,
  common: List<u8>,
  rest_of_had: u8?,
  rest_of_file: u8?,
) {
  var had = copy common, file = copy common
  if rest_of_had is some(byte) { had.push(byte) }
  if rest_of_file is some(byte) { file.push(byte) }
  with_server(() => {
    verb.plant("f", had)
    verb.offer("f", file)
    ended = run_command("{verb.command} f --server 127.0.0.1:8090")
    expect ended.stdout.contains("skipped") == (had == file)
    expect (ended.exit_code == 0) == (had == file or verb is :get)
    expect verb.has_whole("f", if verb is :get { file } else { had })
  })
}

test "a file is compared as it begins, and not as the call does" {
  verb = each(Verb.all)
  with_server(() => {
    verb.offer("f", "apple")
    verb.plant("f", "apple")
    var relay = verb.relay("f")
    relay.held = write_bytes("near", "", 5s).bytes()
    relay.is_held_for_server = true
    wait(1s)
    verb.plant("f", "apply")
    _ = relay.finish()
    expect not relay.caller.stdout().contains("skipped")
    expect verb.has_whole("f", if verb is :get { "apple" } else { "apply" })
  })
}

test "a file that's named twice is moved once" {
  verb = each(Verb.all)
  with_server(() => {
    verb.offer("f", "apple")
    expect news_in(verb.run("f f"))
      == ["{verb.done} f: 5 bytes in 1 packet", "skipped f: it's already there"]
  })
}

test "a file that was skipped isn't tried again by a redial" {
  verb = each(Verb.all)
  with_server(() => {
    verb.plant("a", letters(1000))
    var relay = verb.relay_two_files(1)
    relay.drop_after(40)
    expect relay.finish() == 0
      and news_in(relay.caller.stdout()) == [
        "skipped a: it's already there",
        "resuming f at 40,120 of 100,000 bytes",
        "{verb.done} f: 59,880 bytes in 60 packets",
      ]
  })
}

test "get fetches a file that it can't read here" {
  with_server(() => {
    Verb.get.offer("f", "apple")
    Verb.get.plant("f", "apple")
    main_host().run_function(() => file_details.chmod("back/f", 0o200))
    expect news_in(Verb.get.run("f")) == ["received f: 5 bytes in 1 packet"]
  })
}

test "put is refused for a file that the server can't read, a folder or a link to nothing" {
  with_server(() => {
    Verb.put.offer("f", "")
    match each(0..3) {
      0 => {
        Verb.put.plant("f", "")
        main_host().run_function(() => file_details.chmod("files/f", 0))
      }
      1 => Verb.put.plant("f/inner", "")
      else => Verb.put.link("f", "lost")
    }

    expect_put_refused("f")
  })
}

test "a skip needs no room, and removes no other part" {
  with_server(() => {
    Verb.put.offer("p", letters(400_000))
    Verb.put.drop_after(300, "p")
    file = letters(each(1_100_000, 1_000_000))  // The smaller would fit if the part went.
    Verb.put.offer("x", file)
    Verb.put.plant("x", file)
    Verb.put.expect_skipped("x")
    expect Verb.put.part("p") == letters(300_900)
  })
}

test "an upload that loses its name in mid-transfer is refused, even to the same bytes" {
  with_server(() => {
    Verb.put.offer("f", letters(100_000))
    var relay = Verb.put.relay("f")
    relay.pass(80)
    _ = Verb.put.run("f")
    expect news_in(Verb.put.run("f")) == ["skipped f: it's already there"]
    expect relay.finish() == 1
    expect relay.caller.stderr() == "\"f\": the server already has a file of that name\n"
    expect Verb.put.has_whole("f", letters(100_000))
  })
}

test "a skipped file outlasts a power cut, though its save was cut short before the folder's sync" {
  verb = each(Verb.all)
  with_server(() => {
    verb.offer("f", "apple")
    verb.plant("draft", "apple")
    main_host().run_function(() => {
      io.rename("{verb.folder()}/draft", "{verb.folder()}/f", durable: false)
    })

    verb.expect_skipped("f")
    main_host().edit_disk(disk => disk.restart(each(0..10)))
    expect verb.has_whole("f", "apple")
  })
}

test "a redial that comes while the server is still saving the file skips it" {
  with_server(() => {
    Verb.put.offer("f", "apple")
    var relay = Verb.put.relay("f --redial 1")
    relay.pass(0)
    set_disk_fault(:slow(2s))
    _ = write_bytes("far", relay.held, 1ms)
    relay.hang_up()
    listen_at("near", 9000)
    expect Verb.put.saved("f") is none and relay.finish() == 0
    expect news_in(relay.caller.stdout()) == ["skipped f: it's already there"]
  })
}

fn link_refusal(name: Name) -> Text {
  "\"{name}\": it's a symbolic link, which get doesn't replace\n"
}

test "get passes over a link that isn't skipped, moves none of its data and keeps no part" {
  target: Path = each("v1", "lost", "../out")
  with_server(() => {
    Verb.get.offer("latest.bin", letters(100_000))
    Verb.get.offer("g", letters(700))
    write_file("out", letters(100_000))
    Verb.get.plant("v1", "old")
    Verb.get.link("latest.bin", target)
    before = Verb.get.stat("latest.bin")
    var relay = Verb.get.relay("latest.bin g")
    relay.drop_after(1)
    expect relay.caller.wait_for_exit(1s) == 1
      and relay.caller.stderr() == link_refusal("latest.bin")
    expect news_in(relay.caller.stdout()) == ["received g: 700 bytes in 1 packet"]
    expect Verb.get.stat("latest.bin") == before and Verb.get.part("latest.bin") is none
    expect Verb.get.saved("v1") == copy "old".bytes and read_file_bytes("out") == letters(100_000)
  })
}

table Step | text: Str {
  same     | "same"
  other    | "other"
  next     | "next"  // a second link
  itself   | "f"
  sub      | "sub"
  back     | "back"
  lost     | "lost"
  here     | "."
  up       | ".."
}

type Steps = List<Step> where 1 <= it.size <= 3

data Target { steps: Steps, is_absolute: Bool }

fn Target.path(self) -> Path {
  system.any_path(
    "{if @is_absolute { "/here/back/" } else { "" }}{@steps.map(step => step.text).join("/")}"
  )
}

test "wherever a link leads, get skips it if it can be read as the same file, or else passes over it" (
  first: Target,
  second: Target,
) {
  with_server(() => {
    for name in ["f", "g"] { Verb.get.offer(name, "apple") }
    for path in ["same", "back/same", "back/sub/same"] { write_file(path, "apple") }

    Verb.get.plant("other", "apply")
    Verb.get.link("f", first.path())
    Verb.get.link("next", second.path())
    name: Name = "f"
    is_same = main_host().run_function(() => (io.read("back/{name}") == "apple") catch _ { false })
    ended = run_command("get f g --into back --server 127.0.0.1:8090")
    expect ended.stdout.contains("skipped f") == is_same and (ended.exit_code == 0) == is_same
    expect ended.stderr == if is_same { "" } else { link_refusal("f") }
    expect Verb.get.stat("f").kind == :link and Verb.get.part("f") is none
    expect Verb.get.saved("other") == copy "apply".bytes and Verb.get.has_whole("g", "apple")
  })
}

test "a link that's passed over isn't tried again, and one that the server lacks is no such file" {
  with_server(() => {
    for name in ["a", "f"] { Verb.get.offer(name, letters(5000)) }
    for name in ["a", "lost"] { Verb.get.link(name, "../out") }

    var relay = Verb.get.relay("a lost f --redial 1")
    relay.drop_after(1)
    expect relay.finish() == 1 and Verb.get.has_whole("f", letters(5000))
    expect relay.caller.stderr() == link_refusal("a") + """
      "lost": there's no such file
      redialing (1 of 1): the connection was closed

      """
  })
}

// ## Gateways that show earlier calls

const all_lines = 1 << 20

fn last_lines(bytes: [u8], count: Size) -> List<u8> {
  bytes.split('\n').list().last_items(count + 1).join("\n")
}

fn Scrollback.last(self, to_caller: Size, to_server: Size = 0) -> Scrollback {
  Scrollback {
    to_caller: last_lines(@to_caller, to_caller),
    to_server: last_lines(@to_server, to_server),
  }
}

// Begins the call by showing each end its scrollback.
fn Relay.show(edit self, shown: Scrollback) {
  said = write_bytes("near", shown.to_caller, 5s).bytes()
  @held = write_bytes(@far, shown.to_server + said, 5s).bytes()
}

// Returns the gateway of a command that has succeeded.
fn Verb.run_after(self, shown: Scrollback, words: Str) -> Relay {
  var relay = @relay(words)
  relay.show(shown)
  expect relay.finish() == 0 and relay.caller.stderr() == ""
  relay
}

test "get doesn't take an earlier call's file for its own" {
  with_server(() => {
    Verb.get.offer("f", letters(500))
    Verb.get.offer("g", letters(700))
    Verb.get.plant("g", "old")
    shown = Verb.get.run_after(Scrollback {}, "f").passed.last(each(24, 50, all_lines))
    said = Verb.get.run_after(shown, "g").caller.stdout()
    expect news_in(said) == ["received g: 700 bytes in 1 packet"]
    expect Verb.get.has_whole("g", letters(700))
  })
}

test "put doesn't take an earlier call's verdict for its own, nor the server an earlier answer" {
  is_there = each(true, false)
  (to_caller, to_server) = each((4, 0), (24, 0), (50, 0), (0, all_lines))
  with_server(() => {
    Verb.put.offer("f", letters(500))
    Verb.put.offer("g", letters(700))
    if is_there { Verb.put.plant("f", letters(500)) }
    first = Verb.put.run_after(Scrollback {}, "f")
    expect first.caller.stdout().contains("skipped f: it's already there") == is_there
    said = Verb.put.run_after(first.passed.last(to_caller, to_server), "g").caller.stdout()
    expect news_in(said) == ["sent g: 700 bytes in 1 packet"]
      and Verb.put.has_whole("g", letters(700))
  })
}

test "a redial resumes though it's shown the end of the call that dropped" {
  verb = each(Verb.all)
  with_server(() => {
    verb.offer("f", letters(100_000))
    var relay = verb.relay("f --redial 1")
    relay.drop_after(40)
    relay.show(relay.passed.last(24))
    expect relay.finish() == 0 and verb.has_whole("f", letters(100_000))
    expect relay.caller.stdout().contains("resuming f at 40,120 of 100,000 bytes\n")
  })
}

// An earlier call, which drops after this many of its file's 3 data packets unless it's skipped.
data Earlier { verb: Verb, is_same_name: Bool, is_skipped: Bool, packets: u8 }

// The part of a history that's shown, which may begin and end anywhere, even within a packet.
data Window { hidden_first: u8, hidden_last: u8 }

fn Window.onto(self, history: [u8]) -> List<u8> {
  rest = history[history.size * @hidden_first / 255..]
  copy rest[..rest.size - rest.size * @hidden_last / 255]
}

test "whatever either end is shown of earlier calls, a call goes just as it does on an empty line" (
  calls: [Earlier; 2],
  windows: (Window, Window),
  verb: Verb,
  is_there: Bool,
) {
  with_server(() => {
    var history = Scrollback {}
    for call in calls {
      name: Name = if call.is_same_name { "g" } else { "f" }
      call.verb.offer(name, letters(3000))
      if call.is_skipped { call.verb.plant(name, letters(3000)) }
      var relay = call.verb.relay(name)
      relay.passed = copy history
      relay.pass(call.packets % 4)
      relay.hang_up()
      _ = relay.caller.wait_for_exit(1s)
      history = copy relay.passed
    }

    shown = Scrollback {
      to_caller: windows.0.onto(history.to_caller),
      to_server: windows.1.onto(history.to_server),
    }

    said = [Scrollback {}, shown].map(scrollback => {
      main_host().run_function(() => {
        io.remove("{verb.folder()}/g")
        parts.discard(verb.folder(), "g")
      })

      verb.offer("g", all_bytes)
      if is_there { verb.plant("g", all_bytes) }
      relay = verb.run_after(scrollback, "g")
      expect verb.has_whole("g", all_bytes)
      relay.caller.stdout()
    })

    expect said[1] == said[0]
  })
}

test "however long the scrollback takes to show, both ends wait for it" {
  (verb, end) = (each(Verb.all), each("near", "far"))
  with_server(() => {
    verb.offer("f", letters(30_000))
    verb.offer("g", letters(700))
    shown = verb.run_after(Scrollback {}, "f").passed

    // What's on its way to that end waits behind the scrollback.
    (history, other) = if end == "near" {
      (shown.to_caller, "far")
    } else {
      (shown.to_server, "near")
    }

    var relay = verb.relay("g"), waiting = List<u8>()
    for piece in history.chunks(history.size / 100) {
      said = write_bytes(end, piece, 1s).bytes()
      waiting.extend(write_bytes(other, said, 1s).bytes())
      wait(2s)
    }

    relay.held = waiting
    relay.is_held_for_server = end == "far"
    expect relay.finish() == 0 and verb.has_whole("g", letters(700))
  })
}

test "an earlier call's goodbye doesn't end this one" {
  goodbye =
    on_the_wire(:hang_up(each(Refusal.all)), 1, each(packet.Kind.greeting, packet.Kind.request))
  with_server(() => {
    Verb.get.offer("f", "apple")
    _ = Verb.get.run_after(Scrollback { to_caller: goodbye }, "f")
    expect Verb.get.has_whole("f", "apple")
  })
}
