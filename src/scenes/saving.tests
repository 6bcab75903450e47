// What the server keeps of an upload, through refusals, races and crashes.
import tasks
import server/scenarios {
  checkpoint, close, kill, power_loss, read_file_bytes, send_sigterm, set_disk_fault, start, wait,
  write_bytes, write_file,
}
import ../message
import ../testing/calls { Call, a_caller, expect_sent, findings_of, outcomes_of }
import ../testing/samples { random_bytes }
import ../testing/server { with_server }

with scenarios

test "an upload can't replace a file, leave the folder or pass the quota" {
  with_server(() => {
    write_file("files/a", List.filled((1 << 20) - 5000, u8(0)))
    var call = Call {
      caller: a_caller([
        :put("a", [1]),
        :put("../b", [1]),
        :put("b", random_bytes(5001)),
        :put("b", []),
        :put("c", []),
      ]),
    }

    expect outcomes_of(edit call)[..] is [
      :refused(:exists),
      :refused(:bad_name),
      :refused(:no_room),
      :sent(_, _),
      :refused(:no_room),
    ]
    expect read_file_bytes("files/a")?.size == (1 << 20) - 5000 and read_file_bytes("b") is none
  })
}

test "an upload that's dropped leaves nothing under its name" {
  with_server(() => {
    var call = Call { caller: a_caller([:put("a", random_bytes(5000))]) }
    call.run_until_data(3)
    close("caller")
    wait(1m)
    expect read_file_bytes("files/a") is none
  })
}

test "a full disk is reported" {
  with_server(() => {
    set_disk_fault(:full)
    var call = Call { caller: a_caller([:put("a", [1, 2, 3])]) }
    expect outcomes_of(edit call) == [:refused(:no_room)]
    expect read_file_bytes("files/a") is none
  })
}

// Each call is brought to where its one data packet is about to be sent, or its file announced.
fn calls_about_to_send(names: [message.Name], is_data: Bool) -> List<Call> {
  tasks.map_index(names.size, i => {
    var call = Call { caller: a_caller([:put(names[i], [u8(i)])]), connection: "caller-{i}" }
    while call.caller.findings is none { call.step() }

    if is_data { call.run_until_data(1) } else { call.step() }
    call
  })
}

// A name is won by finishing first, and room by being announced first.
test "of callers that race for one name or for the last of the quota, just one wins" {
  (second, refusal) = each(("a", message.Refusal.exists), ("b", message.Refusal.no_room))
  names: List<message.Name> = ["a", second]
  with_server(() => {
    write_file("files/large", List.filled((1 << 20) - 5000, u8(0)))
    var calls = calls_about_to_send(names, is_data: refusal is :exists)
    simulate(only: [], () => tasks.each(edit calls, (_, call) => call.step()))

    outcomes = outcomes_of(edit calls[0]) + outcomes_of(edit calls[1])
    winner = outcomes.find_where(outcome => outcome is :sent(_, _)) else panic("nobody won")
    expect outcomes[1 - winner] == :refused(refusal)
    expect read_file_bytes("files/{names[winner]}") == [u8(winner)]
  })
}

test "whatever fails, an upload is whole or absent, and it's there if the caller was told so" {
  with_server(() => {
    var call = Call { caller: a_caller([:put("a", [1, 2, 3])]) }
    call.run_until_data(1)
    verdict = simulate(() => write_bytes("caller", call.to_server, 5s).bytes())
    _ = call.caller.feed(verdict)
    power_loss()

    saved = read_file_bytes("files/a")
    was_told = call.caller.take_outcomes().any(outcome => outcome is :sent(_, _))
    expect saved == [1, 2, 3] or (saved is none and not was_told)
  })
}

test "what a crash left of an upload doesn't use up the quota" {
  with_server(() => {
    kill()
    write_file("files/.a.00541119134fd259.saving~", List.filled(1 << 20, u8(0)))
    start([])
    var call = Call { caller: a_caller([:put("a", [1, 2, 3])]) }
    _ = expect_sent(edit call, "a", [1, 2, 3])
  })
}

test "a restart removes nothing but the drafts of uploads" {
  path = each("files/.notes", "files/a.00541119134fd259.saving~", "files/.partial-tree-of-a/b")
  with_server(() => {
    kill()
    write_file(path, "x")
    start([])
    _ = findings_of(Call {})
    expect read_file_bytes(path) == copy "x".bytes
  })
}

test "whatever fails, an upload that just fitted still fits after a restart" {
  with_server(() => {
    write_file("files/large", List.filled((1 << 20) - 5000, u8(0)))
    var call = Call { caller: a_caller([:put("a", [1, 2, 3])]) }
    call.run_until_data(1)
    _ = simulate(() => write_bytes("caller", call.to_server, 5s).bytes())
    kill()
    start([])

    var again = Call { caller: a_caller([:put("a", [1, 2, 3])]), connection: "again" }
    expect outcomes_of(edit again)[..] is [:sent(_, _) | :skipped]
    expect read_file_bytes("files/a") == [1, 2, 3]
  })
}

test "whatever cut its save short, a file that's then skipped outlasts a power cut" {
  with_server(() => {
    var call = Call { caller: a_caller([:put("a", [1, 2, 3])]) }
    call.run_until_data(1)
    _ = simulate(() => write_bytes("caller", call.to_server, 5s).bytes())
    kill()
    start([])

    var again = Call { caller: a_caller([:put("a", [1, 2, 3])]), connection: "again" }
    expect outcomes_of(edit again)[..] is [:sent(_, _) | :skipped]
    power_loss()
    expect read_file_bytes("files/a") == [1, 2, 3]
  })
}

test "a shutdown in the middle of an upload saves none of it" {
  with_server(() => {
    var call = Call { caller: a_caller([:put("a", random_bytes(5000))]) }
    call.run_until_data(3)
    since = checkpoint()
    send_sigterm()
    expect since.exit_codes() == [0] and read_file_bytes("files/a") is none
  })
}
