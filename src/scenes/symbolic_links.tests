// Symbolic links in the receiver's folder.
import io
import system
import server/scenarios { main_host, read_file_bytes, run_command, write_file }
import ../message { Name }
import ../testing/commands { Verb, expect_put_refused, news_in }
import ../testing/samples { letters }
import ../testing/server { with_server }

with scenarios

test "a link counts as the file that it leads to" {
  verb = each(Verb.all)
  target: Path = each("v2", "latest.bin", "old/v2")
  with_server(() => {
    verb.offer("f", letters(100_000))
    for name in ["v2", "old/v2"] { verb.plant(name, letters(100_000)) }

    verb.link("latest.bin", "v2")
    verb.link("f", target)
    verb.expect_skipped("f")
    expect verb.stat("f").kind == :link
  })
}

test "a link out of the server's folder is refused alike, whatever is there" {
  with_server(() => {
    Verb.put.offer("f", "secret")
    if each(true, false) { write_file("out", each("secret", "public")) }
    Verb.put.link("f", each("../out", "/here/out"))
    expect_put_refused("f")
  })
}

fn link_refusal(name: Name) -> Text {
  "\"{name}\": it's a symbolic link, which get doesn't replace\n"
}

test "get passes over a link that isn't skipped, moves none of its data and keeps no part" {
  target: Path = each("v1", "lost", "../out")
  with_server(() => {
    Verb.get.offer("latest.bin", letters(100_000))
    Verb.get.offer("g", letters(700))
    write_file("out", letters(100_000))
    Verb.get.plant("v1", "old")
    Verb.get.link("latest.bin", target)
    before = Verb.get.stat("latest.bin")
    var relay = Verb.get.relay("latest.bin g")
    relay.drop_after(1)
    expect relay.caller.wait_for_exit(1s) == 1
      and relay.caller.stderr() == link_refusal("latest.bin")
    expect news_in(relay.caller.stdout()) == ["received g: 700 bytes in 1 packet"]
    expect Verb.get.stat("latest.bin") == before and Verb.get.part("latest.bin") is none
    expect Verb.get.saved("v1") == copy "old".bytes and read_file_bytes("out") == letters(100_000)
  })
}

table Step | text: Str {
  same     | "same"
  other    | "other"
  next     | "next"  // a second link
  itself   | "f"
  sub      | "sub"
  back     | "back"
  lost     | "lost"
  here     | "."
  up       | ".."
}

type Steps = List<Step> where 1 <= it.size <= 3

data Target { steps: Steps, is_absolute: Bool }

fn Target.path(self) -> Path {
  system.any_path(
    "{if @is_absolute { "/here/back/" } else { "" }}{@steps.map(step => step.text).join("/")}"
  )
}

test "wherever a link leads, get skips it if it can be read as the same file, or else passes over it" (
  first: Target,
  second: Target,
) {
  with_server(() => {
    for name in ["f", "g"] { Verb.get.offer(name, "apple") }
    for path in ["same", "back/same", "back/sub/same"] { write_file(path, "apple") }

    Verb.get.plant("other", "apply")
    Verb.get.link("f", first.path())
    Verb.get.link("next", second.path())
    name: Name = "f"
    is_same = main_host().run_function(() => (io.read("back/{name}") == "apple") catch _ { false })
    ended = run_command("get f g --into back --server 127.0.0.1:8090")
    expect ended.stdout.contains("skipped f") == is_same and (ended.exit_code == 0) == is_same
    expect ended.stderr == if is_same { "" } else { link_refusal("f") }
    expect Verb.get.stat("f").kind == :link and Verb.get.part("f") is none
    expect Verb.get.saved("other") == copy "apply".bytes and Verb.get.has_whole("g", "apple")
  })
}

test "a link that's passed over isn't tried again, and one that the server lacks is no such file" {
  with_server(() => {
    for name in ["a", "f"] { Verb.get.offer(name, letters(5000)) }
    for name in ["a", "lost"] { Verb.get.link(name, "../out") }

    var relay = Verb.get.relay("a lost f --redial 1")
    relay.drop_after(1)
    expect relay.finish() == 1 and Verb.get.has_whole("f", letters(5000))
    expect relay.caller.stderr() == link_refusal("a") + """
      "lost": there's no such file
      redialing (1 of 1): the connection was closed

      """
  })
}

test "a link that appears in mid-file ends get, and the whole part waits until the link has gone" {
  get = Verb.get
  with_server(() => {
    get.offer("f", letters(100_000))
    get.plant("v1", "old")
    var relay = get.relay("f --redial 1")
    relay.pass(40)
    get.link("f", "v1")
    before = [get.stat("f"), get.stat("v1")]
    expect relay.finish() == 1 and not relay.caller.stderr().contains("redialing")
    expect [get.stat("f"), get.stat("v1")] == before and get.saved("v1") == copy "old".bytes
    expect get.part("f") == letters(100_000)

    second = run_command("get f --into back --server 127.0.0.1:8090")
    expect second.exit_code == 1 and second.stderr == link_refusal("f")
    expect get.part("f") == letters(100_000)

    main_host().run_function(() => io.remove("back/f"))
    expect news_in(get.run("f"))
      == ["resuming f at 100,000 of 100,000 bytes", "received f: 0 bytes in 0 packets"]
    expect get.has_whole("f", letters(100_000))
  })
}
