// Files that the receiver already has.
import file_details
import io
import server/scenarios { listen_at, main_host, run_command, set_disk_fault, wait, write_bytes }
import ../message { Name }
import ../testing/commands { Verb, expect_put_refused, news_in }
import ../testing/samples { letters, new_image, old_image }
import ../testing/server { with_server }

with scenarios

test "a file that's already there is skipped, with no data sent and nothing written" {
  (verb, file) = (each(Verb.all), letters(each(100_000, 0)))
  name: Name = each("f", "n".repeat(255))
  with_server(() => {
    verb.offer(name, file)
    _ = verb.run(name)
    verb.expect_skipped(name)
  })
}

test "the same command skips what a dropped call finished, and resumes the rest" {
  verb = each(Verb.all)
  names: List<Name> = ["a", "b", "c", "d"]
  with_server(() => {
    for name in names { verb.offer(name, letters(30_000)) }

    verb.drop_after(100, "a b c d")
    expect news_in(verb.run("a b c d")) == [
      "skipped a: it's already there",
      "skipped b: it's already there",
      "skipped c: it's already there",
      "resuming d at 10,030 of 30,000 bytes",
      "{verb.done} d: 19,970 bytes in 20 packets",
    ]
    expect names.all(name => verb.has_whole(name, letters(30_000)))
  })
}

test "a skipped file's part is removed without a word, whether or not it matches" {
  verb = each(Verb.all)
  with_server(() => {
    verb.offer("f", each(letters(100_000), old_image()))
    verb.drop_after(40, "f")
    expect verb.part("f")?.size == 40_120
    verb.offer("f", letters(100_000))
    verb.plant("f", letters(100_000))
    verb.expect_skipped("f")
  })
}

test "a file that differs isn't skipped, even if it has the same size and CRC-32" {
  (file, had) = each(
    (letters(100_000), letters(99_999) + "z".bytes),
    (letters(100_000), letters(99_999)),
    (letters(100_000), letters(100_001)),
    (new_image(), old_image()),
  )

  with_server(() => {
    for verb in Verb.all { verb.plant("f", had) }

    Verb.put.offer("f", file)
    expect_put_refused("f")
    expect Verb.put.has_whole("f", had)

    Verb.get.offer("f", file)
    expect news_in(Verb.get.run("f"))
      == ["received f: {file.size.with_commas()} bytes in 100 packets"]
    expect Verb.get.has_whole("f", file)
  })
}

test "whatever the receiver has, a file is skipped just if it's the same" (
  verb: Verb,
  common: List<u8>,
  rest_of_had: u8?,
  rest_of_file: u8?,
) {
  var had = copy common, file = copy common
  if rest_of_had is some(byte) { had.push(byte) }
  if rest_of_file is some(byte) { file.push(byte) }
  with_server(() => {
    verb.plant("f", had)
    verb.offer("f", file)
    ended = run_command("{verb.command} f --server 127.0.0.1:8090")
    expect ended.stdout.contains("skipped") == (had == file)
    expect (ended.exit_code == 0) == (had == file or verb is :get)
    expect verb.has_whole("f", if verb is :get { file } else { had })
  })
}

test "a file is compared as it begins, and not as the call does" {
  verb = each(Verb.all)
  with_server(() => {
    verb.offer("f", "apple")
    verb.plant("f", "apple")
    var relay = verb.relay("f")
    relay.held = write_bytes("near", "", 5s).bytes()
    relay.is_held_for_server = true
    wait(1s)
    verb.plant("f", "apply")
    _ = relay.finish()
    expect not relay.caller.stdout().contains("skipped")
    expect verb.has_whole("f", if verb is :get { "apple" } else { "apply" })
  })
}

test "a file that's named twice is moved once" {
  verb = each(Verb.all)
  with_server(() => {
    verb.offer("f", "apple")
    expect news_in(verb.run("f f"))
      == ["{verb.done} f: 5 bytes in 1 packet", "skipped f: it's already there"]
  })
}

test "a file that was skipped isn't tried again by a redial" {
  verb = each(Verb.all)
  with_server(() => {
    verb.plant("a", letters(1000))
    var relay = verb.relay_two_files(1)
    relay.drop_after(40)
    expect relay.finish() == 0
      and news_in(relay.caller.stdout()) == [
        "skipped a: it's already there",
        "resuming f at 40,120 of 100,000 bytes",
        "{verb.done} f: 59,880 bytes in 60 packets",
      ]
  })
}

test "get fetches a file that it can't read here" {
  with_server(() => {
    Verb.get.offer("f", "apple")
    Verb.get.plant("f", "apple")
    main_host().run_function(() => file_details.chmod("back/f", 0o200))
    expect news_in(Verb.get.run("f")) == ["received f: 5 bytes in 1 packet"]
  })
}

test "put is refused for a file that the server can't read, a folder or a link to nothing" {
  with_server(() => {
    Verb.put.offer("f", "")
    match each(0..3) {
      0 => {
        Verb.put.plant("f", "")
        main_host().run_function(() => file_details.chmod("files/f", 0))
      }
      1 => Verb.put.plant("f/inner", "")
      else => Verb.put.link("f", "lost")
    }

    expect_put_refused("f")
  })
}

test "a skip needs no room, and removes no other part" {
  with_server(() => {
    Verb.put.offer("p", letters(400_000))
    Verb.put.drop_after(300, "p")
    file = letters(each(1_100_000, 1_000_000))  // The smaller would fit if the part went.
    Verb.put.offer("x", file)
    Verb.put.plant("x", file)
    Verb.put.expect_skipped("x")
    expect Verb.put.part("p") == letters(300_900)
  })
}

test "an upload that loses its name in mid-transfer is refused, even to the same bytes" {
  with_server(() => {
    Verb.put.offer("f", letters(100_000))
    var relay = Verb.put.relay("f")
    relay.pass(80)
    _ = Verb.put.run("f")
    expect news_in(Verb.put.run("f")) == ["skipped f: it's already there"]
    expect relay.finish() == 1
    expect relay.caller.stderr() == "\"f\": the server already has a file of that name\n"
    expect Verb.put.has_whole("f", letters(100_000))
  })
}

test "a skipped file outlasts a power cut, though its save was cut short before the folder's sync" {
  verb = each(Verb.all)
  with_server(() => {
    verb.offer("f", "apple")
    verb.plant("draft", "apple")
    main_host().run_function(() => {
      io.rename("{verb.folder()}/draft", "{verb.folder()}/f", durable: false)
    })

    verb.expect_skipped("f")
    main_host().edit_disk(disk => disk.restart(each(0..10)))
    expect verb.has_whole("f", "apple")
  })
}

test "a redial that comes while the server is still saving the file skips it" {
  with_server(() => {
    Verb.put.offer("f", "apple")
    var relay = Verb.put.relay("f --redial 1")
    relay.pass(0)
    set_disk_fault(:slow(2s))
    _ = write_bytes("far", relay.held, 1ms)
    relay.hang_up()
    listen_at("near", 9000)
    expect Verb.put.saved("f") is none and relay.finish() == 0
    expect news_in(relay.caller.stdout()) == ["skipped f: it's already there"]
  })
}
