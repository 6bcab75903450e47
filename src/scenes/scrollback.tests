// Gateways that begin a call by showing what's left of earlier ones.
import io
import server/scenarios { main_host, wait, write_bytes }
import ../alphabet { all_bytes }
import ../message { Name, Refusal }
import ../packet
import ../parts
import ../testing/commands { Relay, Scrollback, Verb, news_in, on_the_wire }
import ../testing/samples { letters }
import ../testing/server { with_server }

with scenarios

const all_lines = 1 << 20

fn last_lines(bytes: [u8], count: Size) -> List<u8> {
  bytes.split('\n').list().last_items(count + 1).join("\n")
}

fn Scrollback.last(self, to_caller: Size, to_server: Size = 0) -> Scrollback {
  Scrollback {
    to_caller: last_lines(@to_caller, to_caller),
    to_server: last_lines(@to_server, to_server),
  }
}

// Begins the call by showing each end its scrollback.
fn Relay.show(edit self, shown: Scrollback) {
  said = write_bytes("near", shown.to_caller, 5s).bytes()
  @held = write_bytes(@far, shown.to_server + said, 5s).bytes()
}

// Returns the gateway of a command that has succeeded.
fn Verb.run_after(self, shown: Scrollback, words: Str) -> Relay {
  var relay = @relay(words)
  relay.show(shown)
  expect relay.finish() == 0 and relay.caller.stderr() == ""
  relay
}

test "get doesn't take an earlier call's file for its own" {
  with_server(() => {
    Verb.get.offer("f", letters(500))
    Verb.get.offer("g", letters(700))
    Verb.get.plant("g", "old")
    shown = Verb.get.run_after(Scrollback {}, "f").passed.last(each(24, 50, all_lines))
    said = Verb.get.run_after(shown, "g").caller.stdout()
    expect news_in(said) == ["received g: 700 bytes in 1 packet"]
    expect Verb.get.has_whole("g", letters(700))
  })
}

test "put doesn't take an earlier call's verdict for its own, nor the server an earlier answer" {
  is_there = each(true, false)
  (to_caller, to_server) = each((4, 0), (24, 0), (50, 0), (0, all_lines))
  with_server(() => {
    Verb.put.offer("f", letters(500))
    Verb.put.offer("g", letters(700))
    if is_there { Verb.put.plant("f", letters(500)) }
    first = Verb.put.run_after(Scrollback {}, "f")
    expect first.caller.stdout().contains("skipped f: it's already there") == is_there
    said = Verb.put.run_after(first.passed.last(to_caller, to_server), "g").caller.stdout()
    expect news_in(said) == ["sent g: 700 bytes in 1 packet"]
      and Verb.put.has_whole("g", letters(700))
  })
}

test "a redial resumes though it's shown the end of the call that dropped" {
  verb = each(Verb.all)
  with_server(() => {
    verb.offer("f", letters(100_000))
    var relay = verb.relay("f --redial 1")
    relay.drop_after(40)
    relay.show(relay.passed.last(24))
    expect relay.finish() == 0 and verb.has_whole("f", letters(100_000))
    expect relay.caller.stdout().contains("resuming f at 40,120 of 100,000 bytes\n")
  })
}

// An earlier call, which drops after this many of its file's 3 data packets unless it's skipped.
data Earlier { verb: Verb, is_same_name: Bool, is_skipped: Bool, packets: u8 }

// The part of a history that's shown, which may begin and end anywhere, even within a packet.
data Window { hidden_first: u8, hidden_last: u8 }

fn Window.onto(self, history: [u8]) -> List<u8> {
  rest = history[history.size * @hidden_first / 255..]
  copy rest[..rest.size - rest.size * @hidden_last / 255]
}

test "whatever either end is shown of earlier calls, a call goes just as it does on an empty line" (
  calls: [Earlier; 2],
  windows: (Window, Window),
  verb: Verb,
  is_there: Bool,
) {
  with_server(() => {
    var history = Scrollback {}
    for call in calls {
      name: Name = if call.is_same_name { "g" } else { "f" }
      call.verb.offer(name, letters(3000))
      if call.is_skipped { call.verb.plant(name, letters(3000)) }
      var relay = call.verb.relay(name)
      relay.passed = copy history
      relay.pass(call.packets % 4)
      relay.hang_up()
      _ = relay.caller.wait_for_exit(1s)
      history = copy relay.passed
    }

    shown = Scrollback {
      to_caller: windows.0.onto(history.to_caller),
      to_server: windows.1.onto(history.to_server),
    }

    said = [Scrollback {}, shown].map(scrollback => {
      main_host().run_function(() => {
        io.remove("{verb.folder()}/g")
        parts.discard(verb.folder(), "g")
      })

      verb.offer("g", all_bytes)
      if is_there { verb.plant("g", all_bytes) }
      relay = verb.run_after(scrollback, "g")
      expect verb.has_whole("g", all_bytes)
      relay.caller.stdout()
    })

    expect said[1] == said[0]
  })
}

test "however long the scrollback takes to show, both ends wait for it" {
  (verb, end) = (each(Verb.all), each("near", "far"))
  with_server(() => {
    verb.offer("f", letters(30_000))
    verb.offer("g", letters(700))
    shown = verb.run_after(Scrollback {}, "f").passed

    // What's on its way to that end waits behind the scrollback.
    (history, other) = if end == "near" {
      (shown.to_caller, "far")
    } else {
      (shown.to_server, "near")
    }

    var relay = verb.relay("g"), waiting = List<u8>()
    for piece in history.chunks(history.size / 100) {
      said = write_bytes(end, piece, 1s).bytes()
      waiting.extend(write_bytes(other, said, 1s).bytes())
      wait(2s)
    }

    relay.held = waiting
    relay.is_held_for_server = end == "far"
    expect relay.finish() == 0 and verb.has_whole("g", letters(700))
  })
}

test "an earlier call's goodbye doesn't end this one" {
  goodbye =
    on_the_wire(:hang_up(each(Refusal.all)), 1, each(packet.Kind.greeting, packet.Kind.request))
  with_server(() => {
    Verb.get.offer("f", "apple")
    _ = Verb.get.run_after(Scrollback { to_caller: goodbye }, "f")
    expect Verb.get.has_whole("f", "apple")
  })
}
