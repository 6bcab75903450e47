// Going on from the part that a dropped call left.
import server/scenarios { kill, run_command, send_sigterm, start, wait, write_file }
import ../alphabet { all_bytes }
import ../inbox
import ../message { Name }
import ../parts
import ../testing/commands { Verb }
import ../testing/gateway { Channel }
import ../testing/samples { controls, letters, new_image, old_image }
import ../testing/server { with_server }

with scenarios

test "a dropped file goes on from where it was, even after a restart" {
  verb = each(Verb.all)
  name: Name = each("f", "n".repeat(255))
  with_server(() => {
    verb.offer(name, letters(100_000))
    verb.drop_after(40, name)
    expect verb.saved(name) is none
    send_sigterm()
    start([])
    expect verb.run(name).lines()[2..4] == [
      "resuming {name} at 40,120 of 100,000 bytes",
      "{verb.done} {name}: 59,880 bytes in 60 packets, quoting added 0 (0.0%), 0 resent, 0 renegotiations",
    ]
    expect verb.has_whole(name, letters(100_000))
  })
}

test "an older local file is as it was until all of the new one has been moved" {
  with_server(() => {
    Verb.get.offer("f", letters(100_000))
    write_file("back/f", "older")
    for _ in 0..2 {
      Verb.get.drop_after(40, "f")
      expect Verb.get.saved("f") == copy "older".bytes
    }

    expect Verb.get.run("f").contains("resuming f at 80,240 of")
    expect Verb.get.has_whole("f", letters(100_000))
  })
}

test "each file of a call has its own part, and one that has none begins without a word" {
  verb = each(Verb.all)
  with_server(() => {
    for name in ["a", "b", "c"] { verb.offer(name, letters(5000)) }

    verb.drop_after(1, "a")
    verb.drop_after(0, "b")
    verb.drop_after(3, "c")
    expect verb.run("a b c").lines().filter(line => line.starts_with("res"))
      == ["resuming a at 1,003 of 5,000 bytes", "resuming c at 3,009 of 5,000 bytes"]
  })
}

test "a file that was restarted and dropped goes on from its own part" {
  verb = each(Verb.all)
  with_server(() => {
    verb.offer("f", old_image())
    verb.drop_after(40, "f")
    verb.offer("f", new_image())
    verb.drop_after(2, "f")
    expect verb.run("f").contains("resuming f at 2,006 of") and verb.has_whole("f", new_image())
  })
}

test "a resumed file gets through a line that changes, and an escape sequence that it dislikes" {
  verb = each(Verb.all)
  file = letters(3009) + List.filled(10, all_bytes.filter(byte => byte != '~')).join([])
  with_server(() => {
    verb.offer("f", file)
    verb.drop_after(3, "f")
    var relay = verb.relay("f")
    relay.pass(1)
    relay.channel = Channel { swallowed: [0x13], swallowed_pair: ('~', 0x01) }
    expect relay.finish() == 0 and verb.has_whole("f", file)
    expect relay.caller.stdout().contains("{verb.done} f: 2,550 bytes in ")
    expect relay.caller.stdout().ends_with("unsafe bytes: 13 7e\n")
  })
}

test "a call that resumes probes afresh, and its escapes are the cheapest for what's left" {
  verb = each(Verb.all)
  file = List.filled(40_120, u8('~')) + List.filled(10, all_bytes.filter(b => b != '~')).join([])
  with_server(() => {
    verb.offer("f", file)
    verb.drop_after(40, "f")
    var relay = verb.relay("f")
    relay.channel = Channel { clears_top_bit: true, swallowed: controls() }
    expect relay.finish() == 0 and verb.has_whole("f", file)
    said = relay.caller.stdout()
    expect said.contains("resuming f at 40,120 of 42,670 bytes\n")
    expect said.contains(" 2,550 bytes in 5 packets, quoting added 1,630 (63.9%)")
    expect said.contains("escapes: 20 7e;")
  })
}

test "a part is only resumed if it's exactly the start of the file, whatever their CRC-32" {
  expect inbox.summarize(old_image()) == inbox.summarize(new_image())
  verb = each(Verb.all)
  restarting = "restarting f: the part that was kept doesn't match"
  (file, first, moved) = each(
    (new_image(), restarting, "100,013 bytes in 100 packets"),
    (copy old_image()[..1000], restarting, "1,000 bytes in 1 packet"),
    (List<u8>(), restarting, "0 bytes in 0 packets"),
    (copy old_image()[..40_120], "resuming f at 40,120 of 40,120 bytes", "0 bytes in 0 packets"),
  )

  with_server(() => {
    verb.offer("f", old_image())
    verb.drop_after(40, "f")
    verb.offer("f", file)
    said = verb.run("f")
    expect said.lines()[2] == first and said.lines()[3].starts_with("{verb.done} f: {moved},")
    expect verb.has_whole("f", file)
  })
}

test "whatever a part holds, the file is the one that's being moved" (
  verb: Verb,
  common: List<u8>,
  rest_of_part: List<u8>,
  rest_of_file: List<u8>,
) {
  (kept, file) = (common + rest_of_part, common + rest_of_file)
  with_server(() => {
    write_file("{verb.to}/{parts.name_for("f")}", kept)
    verb.offer("f", file)
    said = verb.run("f")
    expect verb.has_whole("f", file)
    expect said.contains("restarting") == not file.starts_with(kept)
    expect said.contains("resuming") == (file.starts_with(kept) and not kept.is_empty())
  })
}

test "a receiver that's killed has kept all that it acknowledged" {
  verb = each(Verb.all)
  with_server(() => {
    verb.offer("f", letters(400_000))
    var relay = verb.relay("f")
    relay.pass(300)
    if verb is :put {
      kill()
      start([])
    } else {
      relay.caller.signal(:kill)
    }

    expect verb.run("f").contains("resuming f at 300,900 of 400,000 bytes\n")
    expect verb.has_whole("f", letters(400_000))
  })
}

test "a part that can't be kept doesn't fail the transfer" {
  verb = each(Verb.all)
  with_server(() => {
    write_file("{verb.to}/{parts.name_for("f")}/in-the-way", "x")
    verb.offer("f", letters(5000))
    expect not verb.run("f").contains("restarting") and verb.saved("f") == letters(5000)
  })
}

test "no caller can fetch a part, or write to one by its name" {
  name = parts.name_for("f")
  with_server(() => {
    write_file("files/{name}", "ap")
    write_file(name, "x")
    ended = run_command("{each(Verb.all).command} {name} --server 127.0.0.1:8090")
    expect ended.exit_code == 1 and ended.stderr.contains("that name isn't allowed")
    expect Verb.put.part("f") == copy "ap".bytes
  })
}

test "an upload resumes while the server still waits on the dead call" {
  with_server(() => {
    Verb.put.offer("f", letters(400_000))
    var relay = Verb.put.relay("f")
    relay.pass(300)
    expect Verb.put.run("f").contains("resuming f at 300,900 of 400,000 bytes\n")
    wait(2m)
    expect Verb.put.has_whole("f", letters(400_000))
  })
}

test "of two live uploads the first to finish wins, and the other leaves no part however it ends" {
  with_server(() => {
    Verb.put.offer("f", old_image())
    var relay = Verb.put.relay("f")
    relay.pass(80)
    Verb.put.offer("f", new_image())
    _ = Verb.put.run("f")
    if each(true, false) {
      expect relay.finish() == 1
      expect relay.caller.stderr() == "\"f\": the server already has a file of that name\n"
    } else {
      relay.pass(19)
      relay.hang_up()
    }

    expect Verb.put.has_whole("f", new_image())
  })
}
