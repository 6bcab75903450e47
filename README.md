# ferry

ferry copies files to and from equipment that you can only reach through a console gateway. Such a
gateway may swallow control characters, clear the top bit or cut long lines, and that ruins a binary file.

So ferry first tests which bytes get through in each direction. Like Kermit, it then *quotes* each
*unsafe* byte, by sending an *escape* and one more safe byte in its place. It picks the escapes that cost
your file least, adapts if the line changes, and tells you at the end what the quoting cost.

## Moving a file through a gateway

Run `stet build`, which writes tmp/main. That one program is both the server and the *caller*, whose
commands are `put` and `get`. Then run the following in one shell, from the project's top.

First make a file that has every byte value, start a server, and wait until it's listening.

```sh
work=$(mktemp -d tmp/demo.XXXXXX)
mkfifo $work/server $work/gateway
python3 -c 'import sys; sys.stdout.buffer.write(bytes(range(256)) * 400)' > $work/image.bin
tmp/main serve --listen 127.0.0.1:7000 --root $work/files > $work/server &
server=$!
head -n 1 $work/server
```

Next start an awkward gateway, and send the file through it. This one takes a single call. It does all
three kinds of damage, and starts to swallow `~` (7e) midway.

```sh
demo/gateway.py 7001 7000 --seven-bit --no-controls --cut 80 --later 7e > $work/gateway &
head -n 1 $work/gateway
tmp/main put $work/image.bin --server 127.0.0.1:7001
```

The `put` tells you what it found, and how the file went.

```text
to the caller: packets of up to 80 bytes, unsafe bytes: 00-09 0b-0c 0e-1f 7f-ff
to the server: packets of up to 80 bytes, unsafe bytes: 00-09 0b-0c 0e-1f 7f-ff
sent image.bin: 102,400 bytes in 2,889 packets, quoting added 65,980 (64.4%), 3 resent, 1 renegotiation
  escapes: 20 21; packets of up to 80 bytes, unsafe bytes: 00-09 0b-0c 0e-1f 7e-ff
```

Finally fetch the file straight from the server, compare it with the original, and stop the server.

```sh
tmp/main get image.bin --into $work/back --server 127.0.0.1:7000
cmp $work/image.bin $work/back/image.bin && echo "The files are the same."
kill $server
wait $server
```

To use a real gateway, give its address as `--server`. `--help` lists each command's options.

## If a call drops

Run the same command again, or pass `--redial N` to have it call again by itself, up to N times.

- A file is skipped if the receiver already has the same bytes under its name, by size and SHA-256. If it
  has other bytes there, or can't read them, `put` is refused, and `get` replaces the local file.
- A file that was cut short goes on from its *part*, which is a hidden copy of what had arrived. If the
  part isn't the start of the file, the whole file is moved again.

## Limits that you may meet

**The gateway**
- It has to carry `0`-`9`, `A`-`F` and `:`, in lines of 32 bytes. It may drop CR and LF, swap them or add
  NULs after them, and it may begin a call by showing any amount of earlier calls.
- Testing the line sends nearly every byte. If one would hang up your gateway, as Ctrl-] may, pass
  `--avoid 1d`. If the gateway may start to clear the top bit in mid-call, also avoid that byte's *twin*,
  9d, which is the same byte with its top bit set.
- It may obey XOFF (13), since XON (11) follows each one. If it obeys XOFF but ignores XON, pass `--avoid 11`.
- The default timeouts are enough down to about 600 baud. For a slower line, raise `--timeout` at both ends.
- If the gateway's buffer overflows, testing the line may take minutes.
- `--redial` needs a gateway that makes a new connection to the server for each call.
- Both ends have to speak version 4 of the protocol. Parts that older builds left still resume.

**Bytes that only fail sometimes**
- ferry can miss a byte that fails seldom or amid heavy noise, or a rare one that only harms its neighbor
  or its line. Pass `--avoid` for it.
- Noise very seldom gets a harmless byte quoted. Losses that keep in step with a repeating file may do so.
- If the gateway dislikes an escape sequence, such as `~.`, one of its bytes is quoted everywhere. Finding
  it takes over 100 tries in each call, and each may cost a `--timeout`, so avoid that byte next time.
- The call ends with "the line loses too many packets" if that sequence is two digits, and may if noise
  spoils most of the shortest packets. It may also end so if the gateway dislikes a certain byte after
  a digit. Pass `--avoid` for that byte.

**Files**
- There's no sign-in, so listen only where you trust the callers. Anyone may fetch any file or add a new
  one, and one address may take every connection. `get` tells the server the size and SHA-256 of the file
  that it would replace.
- A file may be up to 64 MiB. Uploads and their parts may fill the server's folder to 1 GiB (`--quota`).
- Each upload counts the folder's files, which takes seconds once there are 200,000. Uploading 8,000 small
  files takes minutes, and twice as many take four times as long.
- New files have mode 600 and new folders 700, at both ends, however lax the umask.
- `--root` can't end in `/.`. The server would start, but refuse every upload.
- A symbolic link counts as the file that it leads to, if that's inside the same folder. One that leads out
  is never read, and the server says "there's no such file". `get` never replaces a link, so unless it can
  skip that name, it says so, goes on to the rest, and exits with 1.
- Parts outlast a restart or a kill, but a power cut may cost some of one.
- A part that's never resumed only goes when a file needs its room. You may remove parts at any time with
  `rm FOLDER/.ferry-*.part`. The `*` is the name's SHA-256, as `printf %s NAME | sha256sum` prints it.

## What's proved

Each rule below is proved of one end, or of one step. That the two ends together deliver your file is only
tested. A *plan* is the escapes and packet length that the ends agree on for a file.

- **Every byte survives, and no escape is split.** Under the same plan, each data packet's body reads back by
  itself as exactly the piece of the file that went into it. The packet fits the agreed length, and carries
  at least one byte if any is left.
- **The server never sends an unsafe byte.** Once a byte is avoided or found unsafe in a direction, every
  later plan of that call quotes it that way, and the server neither sends it nor asks for a test of it in
  that direction. Besides data and test patterns, it sends only digits, colons and line endings, and XON or
  its twin to go with XOFF or its twin.
- **The caller never sends one either.** It hangs up if it's asked for a byte that you avoid, or that it has
  been told is unsafe. That's checked on every request.
- **Testing the line doesn't risk a twin.** The server learns exactly which bytes you avoid. It only tests the
  twin of a byte that's already unsafe once another byte is reported to have kept its top bit. If none has,
  the twin is unsafe too. A twin that the plan allows may be sent at any time.
- **XON follows XOFF.** Each XOFF that either end sends has an XON after it in the same write, unless XON is
  unsafe. Then the server holds XOFF unsafe too.
- **A new plan loses no acknowledged data.** It doesn't change the server's data or its place in the
  file. No step of an upload changes what has arrived, and no request does so to a download before it ends.
- **The quoting is the cheapest.** Given the unsafe bytes, each plan has as few escapes as can spell every
  value, and no other escapes would make the rest of the file shorter. For an upload, the caller's counts
  of its bytes have to reach the server unchanged.
- **Only a whole file is accepted.** Each end checks every file that it receives against the size and CRC-32
  that were announced. That catches accidents, and not forgery. The server only counts an upload as finished
  once it's saved, and never replaces a file, parts aside.
- **The server only serves and saves plain names,** which have no slash and no leading dot. When it clears
  away unfinished saves at the start, it only removes hidden files.
- **The server only resumes or skips on a match.** The size and SHA-256 that the caller reports have to be
  those of the server's own bytes. A skip moves no data, and the server saves nothing for it.
- **Keeping a part touches no other name.** It only opens or removes a `.ferry-*.part` directly in the folder,
  and a call on the server removes nothing else. The server tries to keep each piece of an upload before it
  asks for the next.
- **Making room stops once there's enough.** The parts that are chosen free enough room, and wouldn't without
  the last. None are chosen if all of them wouldn't do.

## What's only tested

The proofs stop at the bodies of packets, and at what the other end reports. The rest is tested against
simulated gateways, disks and crashes, and by scripts that use real sockets and a real terminal. The tests
check that:

- A transfer finishes, a fair request isn't refused, and the caller prints what the server decided.
- Options, packets and messages are read as they were written, so both ends have the same plan.
- Nothing from an earlier call is taken for part of this one, and both ends wait while it's shown.
- Testing the line finds the right bytes and length, and a failing byte is told from noise.
- XON follows XOFF's twin, and a lost packet or XON is sent again.
- The caller holds what it acknowledges, reports the right size and SHA-256, and saves what it received.
- An upload is whole or absent after a crash, and only its drafts are cleared away then.
- A symbolic link can't lead out of a folder or show what's there, and `get` doesn't replace one.
- A part holds what was acknowledged, gets resumed, and goes once its file is saved. No link in its
  place is written through, and failing to keep one doesn't fail a transfer.
- Room is counted correctly, the oldest parts go first, and no part costs a save that would fit without it.
- A file that's already there gets skipped, is left untouched, and outlasts a power cut.
- A caller gives up or redials when it should, and tries the right files again.

## Where things are

NOTES.md has the rules that the program has to keep. PROTOCOL.md says what goes over the wire, and how a
byte gets blamed. The code is in src/.

| Job | Modules |
|-|-|
| Running one call on the server | `session`, `link`, `probe`, `negotiation`, `transfer`, `cargo` |
| Dealing with failures | `blame`, `suspects`, `loss`, `standoff`, `noise`, `pace` |
| Keeping the server's files | `folder`, `quota` |
| Running `put` and `get` | `client`, `caller`, `destination`, `symlinks` |
| Receiving a file, at either end | `inbox`, `parts`, `keeper`, `saving`, `room` |
| Quoting | `lane`, `quoting`, `cheapest`, `plan` |
| Writing and reading packets | `message`, `packet`, `flow`, `alphabet` |

A module's own tests are beside it. src/scenes/ tests whole calls, with a file for each topic, and
src/testing/ has the helpers that tests share. The scripts in test/ run the built program.
