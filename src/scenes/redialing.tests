// When a command calls again, and which files it then tries.
import server/scenarios {
  close, listen_at, run_command, start_command, wait, write_bytes, write_file,
}
import ../link
import ../message { Refusal }
import ../testing/commands { Relay, Verb, news_in, on_the_wire, tag_in }
import ../testing/samples { letters }
import ../testing/server { with_server }

with scenarios

test "a caller redials, and goes on with the same options from where it was" {
  verb = each(Verb.all)
  with_server(() => {
    var relay = verb.relay_two_files(2)
    for _ in 0..2 { relay.drop_after(40) }

    expect relay.finish() == 0 and relay.caller.stderr() == """
      redialing (1 of 2): the connection was closed
      redialing (2 of 2): the connection was closed

      """

    said = relay.caller.stdout()
    expect said.count("to the server: packets of up to 1024 bytes, unsafe bytes: 1d\n") == 3
    expect said.lines()
        .filter(line => line.contains(" f") or line.contains(" a:"))
        .map(line => line.cut_text(", quoting").0)
      == [
        "{verb.done} a: 1,000 bytes in 1 packet",
        "resuming f at 39,117 of 100,000 bytes",
        "resuming f at 79,237 of 100,000 bytes",
        "{verb.done} f: 20,763 bytes in 21 packets",
      ]
    expect verb.has_whole("a", letters(1000)) and verb.has_whole("f", letters(100_000))
  })
}

test "when the redials run out it fails, and a later command resumes" {
  verb = each(Verb.all)
  with_server(() => {
    var relay = verb.relay_two_files(1)
    for _ in 0..2 { relay.drop_after(40) }

    expect relay.caller.wait_for_exit(1s) == 1 and relay.caller.stderr() == """
      redialing (1 of 1): the connection was closed
      error: the connection was closed

      """

    expect verb.run("f").contains("resuming f at 79,237 of")
  })
}

test "a file that was refused isn't tried again, and still sets the exit code" {
  with_server(() => {
    Verb.get.offer("f", letters(5000))
    var relay = Verb.get.relay("lost f --redial 5")
    relay.drop_after(1)
    expect relay.finish() == 1 and relay.caller.stderr().count("there's no such file") == 1
    expect Verb.get.has_whole("f", letters(5000))
  })
}

test "a caller waits 2 seconds before each redial, until its call is taken" {
  with_server(() => {
    Verb.get.offer("f", "apple")
    get = start_command("get f --into back --server 127.0.0.1:9000 --redial 1000")
    wait(5s)
    listen_at("near", 9000)
    var relay = Relay { caller: get }
    expect relay.finish() == 0 and get.stderr().lines().size == 3
    expect get.stderr().ends_with("redialing (3 of 1000): \"127.0.0.1:9000\": refused\n")
  })
}

test "of the reasons that a server hangs up with, only busy and a bad line are worth a redial" {
  refusal = each(Refusal.all)
  with_server(() => {
    get = Verb.get.relay("f --redial 1").caller
    said = write_bytes("near", on_the_wire(:hello(1), 1, :greeting), 1s).bytes()
    _ = write_bytes("near", on_the_wire(:hang_up(refusal), tag_in(said)), 1s)
    expect get.stderr()
      == if refusal is :busy | :unreliable {
        "redialing (1 of 1): {refusal}\n"
      } else {
        "error: {refusal}\n"
      }
  })
}

test "a server that's too busy to greet is known to be so once it hangs up" {
  with_server(() => {
    get = Verb.get.relay("f --redial 1").caller
    _ = write_bytes("near", link.goodbye(:busy, tag: none), 1s)
    close("near")
    wait(1s)
    expect get.stderr() == "redialing (1 of 1): the server is busy\n"
  })
}

test "a caller redials if the server doesn't answer" {
  with_server(() => {
    get = Verb.get.relay("f --redial 1 --timeout 3s").caller
    _ = write_bytes("near", "", 1s)
    wait(4s)
    expect get.stderr() == "redialing (1 of 1): the server doesn't answer\n"
  })
}

test "a file that get can't save isn't redialed for, and its part stays" {
  with_server(() => {
    Verb.get.offer("f", "apple")
    write_file("back/f/in-the-way", "x")
    ended = run_command("get f --into back --server 127.0.0.1:8090 --redial 1")
    expect ended.exit_code == 1 and not ended.stderr.contains("redialing")
    expect Verb.get.part("f") == copy "apple".bytes
  })
}

test "a verdict counts though the call ends with it" {
  verb = each(Verb.all)
  with_server(() => {
    verb.offer("f", "apple")
    var relay = verb.relay("f --redial 1")
    relay.pass(0)
    for end in if verb is :put { ["far"][..] } else { ["near", "far"][..] } {
      relay.held = write_bytes(end, relay.held, 5s).bytes()
    }

    goodbye = on_the_wire(:hang_up(:unreliable), tag_in(relay.passed.to_server))
    _ = write_bytes("near", relay.held + goodbye, 1s)
    expect relay.caller.wait_for_exit(1s) == 0 and verb.has_whole("f", "apple")
  })
}

test "if the call drops between the save and the verdict, the next skips the file" {
  with_server(() => {
    Verb.put.offer("f", letters(100_000))
    Verb.put.offer("g", letters(1000))
    var relay = Verb.put.relay("f g --redial 1")
    relay.pass(99)
    _ = write_bytes("far", relay.held, 5s)
    relay.drop_after(0)
    expect relay.finish() == 0
    expect relay.caller.stderr() == "redialing (1 of 1): the connection was closed\n"
    expect news_in(relay.caller.stdout())
      == ["skipped f: it's already there", "sent g: 1,000 bytes in 1 packet"]
    expect Verb.put.has_whole("f", letters(100_000)) and Verb.put.has_whole("g", letters(1000))
  })
}

test "however often its calls drop, no packet is moved twice" (verb: Verb, drops: [u8; 4]) {
  counts = drops[..].map(drop => Int(drop % 4))
  with_server(() => {
    verb.offer("f", letters(13 * 1003))
    var relay = verb.relay("f --redial 4")
    for count in counts { relay.drop_after(count) }

    expect relay.finish() == 0 and verb.has_whole("f", letters(13 * 1003))
    expect relay.caller.stdout().contains(" bytes in {13 - counts.sum()} packet")
  })
}
