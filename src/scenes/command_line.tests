// What `put` and `get` accept and print, and how long they wait for a server.
import io
import server/scenarios {
  checkpoint, listen_at, main_host, read_file_bytes, run_command, start_command, wait, write_bytes,
  write_file,
}
import ../alphabet { all_bytes }
import ../caller
import ../message { Name }
import ../packet
import ../testing/commands { Verb, news_in }
import ../testing/samples { letters }
import ../testing/server { with_server }

with scenarios

test "put and get move files, and say what the line and the quoting were like" {
  with_server(() => {
    write_file("work/image", all_bytes)
    put = run_command("put work/image --server 127.0.0.1:8090 --avoid 00,1d")
    expect put.exit_code == 0 and put.stdout == """
      to the caller: packets of up to 1024 bytes, unsafe bytes: 00 1d
      to the server: packets of up to 1024 bytes, unsafe bytes: 00 1d
      sent image: 256 bytes in 1 packet, quoting added 6 (2.3%), 0 resent, 0 renegotiations
        escapes: 01; packets of up to 1024 bytes, unsafe bytes: 00 1d

      """

    get = run_command("get lost image --server 127.0.0.1:8090 --into back")
    expect get.exit_code == 1 and get.stderr.contains("there's no such file")
    expect read_file_bytes("back/image") == copy all_bytes and read_file_bytes("back/lost") is none
  })
}

test "each --avoid counts" {
  with_server(() => {
    write_file("a", all_bytes)
    put = run_command("put a --server 127.0.0.1:8090 --avoid 1d --avoid 00,1e")
    expect put.exit_code == 0 and put.stdout.count("unsafe bytes: 00 1d-1e\n") == 3
  })
}

test "put makes no connection if one of its files can't be read" {
  with_server(() => {
    Verb.put.offer("a", letters(500))
    put = Verb.put.relay("a lost --redial 1").caller
    expect write_bytes("near", "", 5s).bytes().is_empty() and put.exit_code() == 1
    expect put.stdout() == "" and put.stderr().lines().size == 1 and put.stderr().contains("lost")
    expect Verb.put.saved("a") is none
  })
}

test "put names a file by the last part of its path, and goes on past a name that isn't allowed" {
  with_server(() => {
    for path in [`a\b`, "sub/é x"] { write_file(path, letters(500)) }

    put = run_command(`put 'a\b' 'sub/é x' --server 127.0.0.1:8090`)
    expect put.exit_code == 1 and put.stderr == `"a\x5cb": that name isn't allowed` + "\n"
    expect news_in(put.stdout) == ["sent é x: 500 bytes in 1 packet"]
    expect Verb.put.entries() == ["é x"] and Verb.put.has_whole("é x", letters(500))
  })
}

test "get stops at a file that it can't save, and keeps its part" {
  names: List<Name> = ["e", "f", "g"]
  with_server(() => {
    for name in names { Verb.get.offer(name, letters(500)) }

    main_host().run_function(() => io.make_folders("back/f"))
    get = run_command("get e f g --into back --server 127.0.0.1:8090")
    expect get.exit_code == 1 and get.stderr.ends_with("it's a folder\n")
    expect Verb.get.has_whole("e", letters(500)) and Verb.get.part("f") == letters(500)
    expect Verb.get.saved("g") is none and Verb.get.part("g") is none
  })
}

test "a caller keeps knocking, and then gives up" {
  with_server(() => {
    listen_at("gateway", 9000)
    get = run_command("get a --server 127.0.0.1:9000 --into back --timeout 12s")
    expect get.exit_code == 1 and get.stderr.contains("the server doesn't answer")
    expect write_bytes("gateway", "", 1s).bytes().starts_with(caller.knock.repeat(3))
  })
}

// The gateway has no server behind it, and says this every second or so.
fn expect_knocking_through(chatter: [u8]) {
  with_server(() => {
    listen_at("gateway", 9000)
    since = checkpoint()
    get = start_command("get a --server 127.0.0.1:9000 --into back --timeout 12s")
    var said = List<u8>()
    while get.exit_code() is none {
      expect checkpoint().at - since.at < 13_000
      said.extend(write_bytes("gateway", chatter, 100ms).bytes())
      wait(800ms)
    }

    expect get.exit_code() == 1 and get.stderr().contains("the server doesn't answer")
    expect said.split('\n').filter(line => line == ":\r").size == 3
  })
}

test "a gateway's message isn't taken for the server, though it begins as a packet does" {
  expect_knocking_through("192.0.2.5: port busy\r\n")
}

test "whatever a gateway says, a caller knocks and gives up as it does in silence" (
  chatter: List<u8>,
  looks_like: packet.Kind?,
) {
  beginning = if looks_like is some(kind) { "{Char(kind.digit)}00" } else { "" }
  expect_knocking_through(concat([beginning, chatter.first_items(200), ":\r\n"]))
}

test "a bad command line is refused" {
  arguments = each(
    "get --into back",
    "put",
    "put a --avoid 41",
    "put a --timeout 0s",
    "put a --redial 1001",
    "get a --into back --redial -1",
  )

  with_server(() => expect run_command("{arguments} --server 127.0.0.1:8090").exit_code == 2)
}
