# ferry

Moves binary files through console gateways that swallow control characters, clear the top bit or cut
long lines, in the style of Kermit. The server probes each direction with test patterns, picks the
escapes that cost each file least and a packet length that fits, and sends numbered, checked packets.
If the line changes or failures cluster on a byte, it renegotiates and carries on from where it was.
At the end it reports what the quoting cost. If the call drops, the next one skips the files that are
already there, and resumes the one that was cut short.

## Running it

Build it with `stet build`, which writes tmp/main. The same program is the server and the caller.

    tmp/main serve --listen 127.0.0.1:7000 --root tmp/files &

    head -c 100000 /dev/urandom > tmp/image.bin
    tmp/main put tmp/image.bin --server 127.0.0.1:7000

demo/gateway.py is an awkward gateway to try it through. This one also starts to swallow `~` midway:

    demo/gateway.py 7001 7000 --seven-bit --no-controls --cut 80 --later 7e &
    sleep 1
    tmp/main get image.bin --into tmp/back --server 127.0.0.1:7001

It prints something like this:

    to the caller: packets of up to 80 bytes, unsafe bytes: 00-09 0b-0c 0e-1f 7f-ff
    to the server: packets of up to 80 bytes, unsafe bytes: 00-09 0b-0c 0e-1f 7f-ff
    received image.bin: 100,000 bytes in 2,809 packets, quoting added 64,637 (64.6%), 3 resent, 1 renegotiation
      escapes: 30 59; packets of up to 80 bytes, unsafe bytes: 00-09 0b-0c 0e-1f 7e-ff

- A line has to carry `0`-`9`, `A`-`F` and `:`, in lines of 32 bytes. The rest is probed.
- A gateway may drop CR and LF, swap them, or add NULs after them.
- It may begin a call by showing either end any amount of earlier calls. Each call mixes a random 32-bit
  tag into its packets' checks, so another's don't pass.
- Probing sends nearly every byte. If one would hang up your gateway, as Ctrl-] may, pass `--avoid 1d`.
  Its twin 9d, which a 7-bit gateway would turn into 1d, is then only sent where the top bit is seen
  to be kept. If your gateway may *start* to clear that bit in mid-call, avoid both.
- XON (11) follows each packet that holds XOFF (13), so a gateway may obey them, or start to at any time.
  If it swallows them they're quoted, and if it passes them on they needn't be.
- Once XON is avoided or found unsafe in a direction, XOFF is unsafe that way too, since nothing could then
  restart a gateway that it paused. Until then both are sent, so pass `--avoid 11` if your gateway obeys
  XOFF but ignores XON.
- The default timeouts are enough down to about 600 baud. For a slower line, raise `--timeout` at both ends.
- There's no sign-in, so listen only where you trust the callers. One address may take every connection,
  since all the callers behind a gateway share one. Uploads never replace a file.
- A symbolic link to a file inside the folder is followed. One that leads out gets "there's no such
  file", whether or not its target exists.
- A file may be up to 64 MiB, and uploads may fill the folder to 1 GiB (`--quota`). Each upload counts
  the folder's files, which takes seconds once there are 200,000. So uploading thousands of files is
  slow: 8,000 small ones take minutes, and twice as many take four times as long.
- New files have mode 600 and new folders 700, at both ends, however lax the umask.
- `--root` can't end in `/.`. The server would start, but refuse every upload.
- A gateway whose buffer overflows makes probing slow, so that it may take minutes.

`--help` lists each command's options, and PROTOCOL.md says what goes over the wire.

## A file that's already there

As each file begins, it's skipped if the receiver has the same bytes under that name, by size and SHA-256.
None of its data is sent, the receiver's file isn't touched, and any part of that name is removed. It
counts as moved, and needs no room.

    skipped image.bin: it's already there

If the receiver's file differs or can't be read, `put` is refused, and `get` fetches the file.

- A symbolic link counts as the file that it leads to, if that's inside the same folder, which is the
  server's or `--into`. One that leads out is never read, so it's never skipped.
- If the server has the file and its name in `--into` is a link that isn't skipped, `get` says "it's a
  symbolic link, which get doesn't replace". It moves none of that file, goes on to the rest, and exits with 1.
- `get` tells the server the size and SHA-256 of the file that it would replace.

## If a call drops

The receiver keeps what has arrived as a hidden *part*, in the server's folder or the `--into` folder.
The next `put` or `get` of that name goes on from the part's end, if SHA-256 shows that it's the start
of the file. Otherwise the part is discarded, and the whole file is moved. It prints one of these:

    resuming image.bin at 40,120 of 100,000 bytes
    restarting image.bin: the part that was kept doesn't match

With `--redial N`, up to 1000, the caller waits 2 seconds and calls again by itself, N times at most.
It does so if files remain and the connection closes or can't be made, the server is busy or doesn't
answer, or the line loses too many packets. Each call probes afresh, and its report counts only what
it moved. The exit code is 0 if every file was moved in the end. `--redial` needs a gateway that makes a
new connection to the server for each call.

- **If a call drops after the server has saved your file but before you're told,** just run the command
  again, or let it redial. The file is skipped. If you get "the server already has a file of that name"
  instead, that file differs or can't be read, or another upload took the name while yours was under way.
- Parts outlast a restart or a kill of either end. They aren't synced, so a power cut may cost more.
- A part counts toward `--quota` as a file does, and an upload under way at its full size. A name's part
  and uploads count once, by the largest. To fit an upload, the server removes parts that no call is
  using, least recently written first. If removing them all wouldn't help, it removes none.
- If the disk itself is too full for a save, at either end, the file's own part goes first. Then other names'
  parts do, least recently written first, even if a call is using them. They stay if the disk's free space
  shows that removing them all wouldn't help.
- Nothing else clears away a part that's never resumed. **To do that by hand,** at any time, run
  `rm FOLDER/.ferry-*.part`. The `*` is the name's SHA-256, as `printf %s NAME | sha256sum` prints it.
- Both ends have to be builds that tag their calls. Parts that older builds left still resume.

## A failing byte, or noise?

Noise can spoil a test pattern three times. So once a line has shown any noise, a byte has to keep
failing until the losses among patterns of digits can't explain it. By calculation, noise then gets a
byte blamed in a few probings of 100,000 at worst.

When a packet has to be sent again, the byte where it was damaged gets a strike. About four strikes get
a byte quoted, if they're among the call's first and no more than four fell elsewhere. Otherwise it
needs 12 more than three times its share, which noise gives it less than once in a billion strikes.
Losses that keep in step with a repeating file look like a failing byte, and may get one quoted.

In packets that are mostly ff, noise strikes ff too. So a byte that's an eighth or more of a packet is
charged with that packet's failed tries. At 8 charges in one call it's put on trial, and again each time
that they double. The server tries runs of it and equal runs of `0`, in random order. **The byte is
quoted if 24 of its runs fail before 3 of the others do.** The trial is dropped once 16 of its runs pass
in a row, plus one for every 4 charges.

That rule has limits. A byte goes unblamed while noise fails more than about an eighth as many runs as
the byte does. One that spoils fewer than about one packet in 16 is only caught in a long call. A rare
byte that passes its patterns is missed if it harms its neighbor or its line, and not itself. Pass
`--avoid` for those. And noise alone gets a byte quoted in about five trials of a million.

## An escape sequence that a gateway dislikes

A gateway may pass two bytes apart but not side by side, as with `~.`. Shorter packets part two bytes of
a file, but never an escape sequence. **If a sequence keeps failing in a packet by itself, while digits
still get through, its escape becomes unsafe** in that direction for the rest of the call. If the escape
is a digit (`0`-`9` or `A`-`F`), its second byte does. The transfer renegotiates, and goes on from where
it was.

Once such a packet has failed 15 times, a *standoff* begins. The server goes on trying it, in random
order among data packets that are all digits. The byte is blamed if 20 of those get through before the
sequence does. If 10 of them fail first, the call ends with no byte blamed, as it does on a line that
has died. By calculation, noise alone gets a byte blamed in about one standoff of a million at worst.

That rule has limits:
- If both bytes are digits, the call ends with "the line loses too many packets". So it may if noise
  also spoils most of the shortest packets.
- It only covers escape sequences. If a gateway dislikes some other digit followed by a byte, a packet's
  offset and its first byte may make that pair. That ends the call, unless the byte alone is lost, as
  below. Pass `--avoid` for the byte.
- The blamed byte is quoted everywhere, though only one pair was at fault.
- Finding it takes over 100 tries in each call, and each costs a `--timeout` if the gateway swallows
  the whole packet. Pass `--avoid` for it next time.

## A byte that's lost beside a neighbor

A gateway may swallow an ESC only before `[`. When a packet of up to 15 bytes of the file fails all its
tries, the ends compare their copies to see which byte was lost. The first time, shorter packets just part
the pair. **If that byte is then lost at a second place, it's quoted,** after a standoff in which most tries
lose it too. If no packet can part the two, and they aren't an escape sequence, one place is enough.

A place doesn't count if halving happens to part the pair sooner, as it does about one time in eight.
And a gateway that drops the whole packet shows no byte to blame, so each such pair is just parted.

## What's proved

Each rule below is proved of one end, or of one step. That the two ends together deliver your file, and
that the caller prints what the server decided, is only tested. A *plan* is the escapes and packet length
that are agreed for a file.

- **Round trip, and no split escapes.** Under the same plan, each data packet's body reads back by itself
  as exactly the piece of the file that went into it, at the same offset. That holds for any bytes and any
  plan. The packet fits the agreed length, and carries at least one byte if any is left. The shortest
  packets carry just one.
- **Unsafe bytes, from the server.** Once a byte is avoided or found unsafe in a direction, every later
  plan of that call quotes it that way. It's in no data or test pattern that the server sends that way, and
  in no pattern that it asks for. Nor is it in anything else that the server sends, such as the XON that
  follows an XOFF.
- **XOFF.** Once XON is avoided or found unsafe in a direction, the same holds for XOFF. Until then, each
  XOFF that either end sends has an XON after it in the same write.
- **Unsafe bytes, from the caller.** `put` and `get` never send a byte that any `--avoid` names, nor one
  that they've been told in that call is unsafe to the server. That's checked on every request, and they
  hang up if it asks for one.
- **Twins.** The server learns exactly which bytes you avoid. If a byte is avoided or already unsafe,
  probing only tries its twin once some byte is reported to have kept its top bit, in that direction and
  that probing. If none has, the twin is unsafe too. Data and trials may use a twin that the plan allows.
- **Acknowledged data.** Renegotiating doesn't change the server's data or its place in the file. No step
  of an upload loses or changes what has arrived, and no request does so to a download before it ends.
  Pieces of a file add up to the start of that file, however they overlap.
- **Cost.** Given the bytes that are held unsafe, each plan has as few escapes as can spell every value,
  and no other escapes would make the rest of the file shorter. For an upload, that's if the caller's
  counts of its bytes, which are proved right, reach the server unchanged.
- **Saving an upload.** The server only saves a file that has the size and CRC-32 that the caller
  announced, and only counts it as finished once it's saved. It never replaces a file, parts aside.
- **Receiving a download.** The caller only accepts a file that has the size and CRC-32 that it was
  offered with. Saving it is only tested, and does replace a local file.
- **The server's folder.** The server only serves and saves names that are directly in its folder, with
  no slash and no leading dot. That a symbolic link can't lead out is only tested. Clearing away
  unfinished saves at the start only removes hidden files.
- **Resuming.** The server only resumes an upload if the caller reports that its file begins with the
  server's part, by SHA-256. It resumes a download just when the part that the caller reports is the start
  of the file.
- **Skipping.** The server only skips an upload if the caller reports the size and SHA-256 of the file that
  the server read under that name. It skips a download just when the caller reports them. Either way it
  moves no data, and it saves nothing for a skipped upload.
- **Parts.** Keeping a part only creates, opens or removes a file called `.ferry-*.part`, directly in
  the folder that it's given. A call on the server removes no other file, even to make room. The server
  tries to keep each piece of an upload before it asks for the next.
- **Making room.** The parts that are chosen for removal free enough room, and wouldn't without the last.
  None are chosen if all wouldn't do. Counting the room, sparing the parts in use and taking the oldest
  first are only tested.

Each packet's CRC-32, and each whole file's size and CRC-32, are checked at run time. That catches
accidents, and not forgery.

## What's only tested

The proofs stop at the bodies of packets, and at what the other end reports. The rest is tested against
simulated gateways, and by the scripts in test/ against real sockets and a real terminal. That includes:
- that a transfer finishes, and that a fair request isn't refused
- the caller's side of resuming and skipping, such as that it reports the right file's size and SHA-256
- that a caller holds the data that it acknowledges, and that `get` saves the file that it received
- that nothing from an earlier call is taken for part of this one, and that both ends wait for scrollback
- that probing finds the right bytes and length, and that clustered failures are noticed
- that probing, strikes, trials and standoffs tell a failing byte from noise, and blame the right one
- that XON follows XOFF's twin, that a lost XON is sent again, and that a caller gives up when no server answers
- that a pattern is only reported to get through if it arrived intact
- that the other messages read back, and so that both ends have the same plan, findings and counts
- reading the options, the packets' framing and line endings, sending again, and the totals in the report
- that an upload is whole or absent after a crash, that only drafts are cleared away then, and that
  links don't lead out of the folder or show what's there
- that an upload with a matching part does get resumed
- that a part holds what was acknowledged, even after a kill or beside other calls of its name, that it
  goes once the file is saved, that no link in its place is written through, and that failing to keep
  one doesn't fail a transfer
- that no part, even one that a dead call was writing, costs a save that would fit without it
- that an upload which is already there does get skipped, even over the quota, and that a skip leaves the
  file untouched, removes its own part and no other, and isn't undone by a power cut after a killed save
- that `get` passes over a link that isn't skipped
- when a caller redials, and which files it tries again

## Where things are

In src/, `session` runs one call, using `probe` and `transfer` over a `link`. `noise`, `pace`,
`suspects`, `loss` and `standoff` decide what to do about failures, and `folder` keeps the files, within the
`quota`. `caller` is the other end, and `client` connects it to a socket, redials, and checks `links`.
Both ends share `quoting`, `cheapest`, `plan`, `inbox`, `parts`, `lane`, `message`, `flow`, `packet` and
`alphabet`.
