// Parts that give way to a file, on a full disk or under the quota.
import server/scenarios { close, listen_at, main_host, run_command, wait }
import ../message { Name }
import ../parts
import ../testing/commands { Relay, Verb, leave_room, news_in }
import ../testing/samples { letters, old_image }
import ../testing/server { with_quota, with_server }

with scenarios

test "a part that leaves the disk no room for its file doesn't fail the transfer" {
  verb = each(Verb.all)
  with_server(() => {
    verb.offer("f", letters(100_000))
    leave_room(120_000)
    _ = verb.run("f")
    expect verb.has_whole("f", letters(100_000))
  })
}

test "a redial's upload is saved if it fits, while the server still waits on the dead call" {
  with_server(() => {
    Verb.put.offer("f", letters(100_000))
    leave_room(150_000)
    var relay = Verb.put.relay("f --redial 1")
    relay.pass(90)
    close("near")
    listen_at("near", 9000)
    var again = Relay { caller: relay.caller, far: "again" }
    expect again.finish() == 0 and Verb.put.has_whole("f", letters(100_000))
    expect news_in(again.caller.stdout())
      == ["resuming f at 90,270 of 100,000 bytes", "sent f: 9,730 bytes in 10 packets"]
  })
}

type FewPackets = Int where 1 <= it <= 4

// What an earlier call received of a file.
data Leftover { is_same_name: Bool, is_same_file: Bool, packets: FewPackets }

fn Leftover.name(self) -> Name {
  if @is_same_name { "f" } else { "g" }
}

// Returns the call's gateway, which is holding everything back.
fn Leftover.leave(self, verb: Verb) -> Relay {
  verb.offer(@name(), if @is_same_file { letters(10_000) } else { copy old_image()[..10_000] })
  var relay = verb.relay(@name())
  relay.pass(@packets)
  relay
}

test "whatever parts there are and whoever is using them, a file that fits without them is saved" (
  verb: Verb,
  dropped: Leftover,
  held: Leftover,
  is_removed_by_hand: Bool,
  slack: u8,
) {
  with_server(() => {
    var relay = dropped.leave(verb)
    relay.hang_up()
    _ = relay.caller.wait_for_exit(1s)
    _ = held.leave(verb)
    verb.offer("f", letters(10_000))
    leave_room(10_000 + slack - (verb.part("f")?.size else 0) - (verb.part("g")?.size else 0))
    if is_removed_by_hand {
      main_host().run_function(() => parts.discard(verb.folder(), held.name()))
    }

    _ = verb.run("f")
    expect verb.has_whole("f", letters(10_000))
  })
}

test "other names' parts give way to a save, the oldest first, and only if that helps" {
  verb = each(Verb.all)

  // Each has 3,009 bytes, and so may take up a block of 4,096.
  (room, left) =
    each((10_000, "pq"), (9999, "q"), (6991, "q"), (6990, ""), (3982, ""), (1807, "pq"))
  names: List<Name> = ["p", "q"]
  with_server(() => {
    for name in names {
      verb.offer(name, letters(5000))
      verb.drop_after(3, name)
      wait(2s)
    }

    verb.offer("f", letters(10_000))
    leave_room(room)
    ended = run_command("{verb.command} f --server 127.0.0.1:8090")
    expect (ended.exit_code == 0) == (room + 2 * 3009 >= 10_000)
    expect names.filter(name => verb.part(name) is not none).join("") == left
  })
}

test "parts give way to an upload, the oldest first, and only if that helps" {
  put = Verb.put
  with_server(() => {
    for name in ["p", "q"] {
      put.offer(name, letters(400_000))
      put.drop_after(300, name)
      wait(2s)
    }

    put.offer("x", letters(1_100_000))
    expect run_command("put x --server 127.0.0.1:8090").stderr
      == "\"x\": the server has no room for it\n"
    expect put.part("p") == letters(300_900) and put.part("q") == letters(300_900)

    put.offer("r", letters(600_000))
    _ = put.run("r")
    expect put.part("p") is none and put.part("q") == letters(300_900)
    expect put.run("q").contains("resuming q at 300,900 of")
    expect run_command("put p --server 127.0.0.1:8090").stderr.contains("no room for it")
    expect put.has_whole("q", letters(400_000)) and put.has_whole("r", letters(600_000))
  })
}

test "a quota of 0 refuses even an empty upload, and downloads go on" {
  with_quota(0, () => {
    Verb.get.offer("g", letters(700))
    Verb.put.offer("e", "")
    put = run_command("put e --server 127.0.0.1:8090")
    expect put.exit_code == 1 and put.stderr == "\"e\": the server has no room for it\n"
    expect Verb.put.entries() == ["g"]
    _ = Verb.get.run("g")
    expect Verb.get.has_whole("g", letters(700))
  })
}
