# ferry

Moves binary files through console gateways that swallow control characters, clear the top bit or cut
long lines, in the style of Kermit. The server probes each direction with test patterns, picks the
escapes that cost each file least and a packet length that fits, and sends numbered, checked packets.
If the line changes or failures cluster on a byte, it renegotiates and carries on from where it was.
At the end it reports what the quoting cost.

## Running it

Build it with `stet build`, which writes tmp/main. The same program is the server and the caller.

    tmp/main serve --listen 127.0.0.1:7000 --root tmp/files &

    head -c 100000 /dev/urandom > tmp/image.bin
    tmp/main put tmp/image.bin --server 127.0.0.1:7000

demo/gateway.py is an awkward gateway to try it through. This one also starts to swallow `~` midway:

    demo/gateway.py 7001 7000 --seven-bit --no-controls --cut 80 --later 7e &
    sleep 1
    tmp/main get image.bin --into tmp/back --server 127.0.0.1:7001

It prints something like this:

    to the caller: packets of up to 80 bytes, unsafe bytes: 00-09 0b-0c 0e-1f 7f-ff
    to the server: packets of up to 80 bytes, unsafe bytes: 00-09 0b-0c 0e-1f 7f-ff
    received image.bin: 100,000 bytes in 2,809 packets, quoting added 64,637 (64.6%), 3 resent, 1 renegotiation
      escapes: 30 59; packets of up to 80 bytes, unsafe bytes: 00-09 0b-0c 0e-1f 7e-ff

- A line has to carry `0`-`9`, `A`-`F` and `:`, in lines of 32 bytes. The rest is probed.
- A gateway may drop CR and LF, swap them, or add NULs after them.
- Probing sends nearly every byte. If one would hang up your gateway, as Ctrl-] may, pass `--avoid 1d`.
  Its twin 9d, which a 7-bit gateway would turn into 1d, is then only sent where the top bit is seen
  to be kept. If your gateway may *start* to clear that bit in mid-call, avoid both.
- There's no sign-in, so listen only where you trust the callers. Uploads never replace a file.
- A file may be up to 64 MiB, and uploads may fill the folder to 1 GiB (`--quota`).

`--help` lists each command's options, and PROTOCOL.md says what goes over the wire.

## A failing byte, or noise?

When a packet has to be sent again, the byte where it was damaged gets a strike. About four strikes get
a byte quoted, if they're among the file's first and no more than four fell elsewhere. Otherwise it
needs 12 more than three times its share, which noise gives it less than once in a billion strikes.

In packets that are mostly ff, noise strikes ff too. So a byte that's an eighth or more of a packet is
charged with that packet's failed tries. At 8 charges in one file it's put on trial, and again each time
that they double. The server tries runs of it and equal runs of `0`, in random order. **The byte is
quoted if 24 of its runs fail before 3 of the others do.** The trial is dropped once 16 of its runs pass
in a row, plus one for every 4 charges.

That rule has limits. A byte goes unblamed while noise fails more than about an eighth as many runs as
the byte does. One that spoils fewer than about one packet in 16 is only caught in a long file. Pass
`--avoid` for those. And noise alone gets a byte quoted in about five trials of a million.

## What's proved

- **Round trip, and no split escapes.** Unquoting one data packet by itself gives back exactly the
  piece of the file that went into it, for any bytes and any quoting. The packet fits the agreed
  length, and carries at least one byte if any is left.
- **Unsafe bytes.** A data packet has no byte that its plan holds unsafe, and the server's probing
  never tries a byte that was known to be unsafe when it began. Nor does it try such a byte's twin
  with the top bit set, unless its test of the top bit has passed. A byte that's unsafe stays so
  through each renegotiation, and is still so when the file ends.
- **Acknowledged data.** Renegotiating leaves the server's data and its place in the file as they
  were, and no request changes what the caller has received until the file ends. Pieces of a file add
  up to the start of that file, however they overlap.
- **Cost.** No safe byte that was passed over is rarer than an escape, by the counts given.
- **Saving.** The server only gives an upload the verdict "finished" after saving it has succeeded.

Each packet's CRC-32, and each whole file's size and CRC-32, are checked at run time. That catches
accidents, and not forgery.

## What's only tested

The rest is tested against simulated gateways, and by test/run.py against real sockets and a real
terminal. That includes:
- that probing finds the right bytes and length, and that clustered failures are noticed
- that a trial tells a failing byte from noise, and sends no unsafe byte
- that the test of the top bit only passes on a line that keeps it, and that probing starts from the
  bytes to avoid
- that a file's bytes are counted rightly, and that it gets as few escapes as will do
- that both ends use the same plan, and that the next file starts from what the last one learned
- the packets' framing and line endings, the messages, sending again, and the numbers in the report
- that an upload is whole or absent after a crash, and that names stay inside the folder

## Where things are

In src/, `session` runs one call, using `probe` and `transfer` over a `link`. `pace` and `suspects`
decide what to do about failures, and `folder` keeps the files. `caller` is the other end, and `client`
connects it to a socket. Both ends share `quoting`, `cheapest`, `plan`, `inbox`, `lane`, `message`,
`packet` and `alphabet`.
