# The protocol, version 4

The caller sends anything, such as `:` CR LF, until it hears from the server. From then on the server
asks and the caller answers. Only the server keeps time and sends things again, so the caller has to
give the same answer to a request that comes twice.

## Packets

    :  kind  number  body  check  :  CR LF

A *digit* is `0`-`9` or `A`-`F`. The kind is 1 digit and the number 2. The check is the CRC-32 of the
kind, number and body as they're sent, XORed with the call's *tag*, in 8 digits. So under the tag FF,
`:307hello2F4E48D4:` has kind 3 and number 7. A packet's length runs from colon to colon, and is at most
1,024. Whatever is between packets is ignored.

| From the server | From the caller | Body |
|-|-|-|
| `1` request | `A` reply | A message, with two digits for each byte |
| `2` pattern | `B` pattern | A run of one byte, unquoted |
| `3` data | `C` data | The offset in the file in 8 digits, and then quoted bytes |
| | `D` nak | Empty. A request or data packet with this number arrived damaged |
| `4` greeting | `E` greeting reply | A message, as in `1` and `A`, but checked with no tag. An empty reply is a nak |

Kinds `1`, `4`, `A`, `D` and `E` are folded with CR LF after every 32 bytes, and their reader drops CR, LF and
NUL, which a gateway may add to a line ending. In any other packet, a NUL is data, and a line ending
before the closing colon means that it was cut.

The server numbers each packet that it sends, even a repeat, modulo 256 from a random start. All the
patterns of a round share a number, and an answer has the number of what it answers.

A packet that holds XOFF (13) or its twin (93) is followed by XON (11) on a line of its own, unless a later
pattern of the same round does that job. If XON is unsafe its twin (91) goes instead, and if both are, nothing
does. That line is sent again after each of the server's timeouts, or with each of the caller's knocks.

## The greeting

A gateway may show either end what's left of earlier calls. So for each call the server draws a
*challenge*, and the caller a tag, both at random and never 0. `hello` and its answer go as kinds `4`
and `E`. The caller answers every `hello` until it gets a packet with its tag, and the server takes the
tag from the answer that repeats its challenge. No other call's packet can then pass its check.

Two different packets in a row whose checks fit one other tag are *leftovers*. Until the greeting is
over, they keep either end from giving up. The caller naks some of those that it's shown, and to the
server those naks are leftovers too.

A `hang up` before the server has the tag goes as kind `4`. The caller only believes it if the connection
then closes, and the reason is busy or an unreliable line.

## Messages

The first byte says which message it is. Numbers are big-endian, with their sizes in brackets. A *set*
is 32 bytes, with one bit for each byte value, lowest first. A *lane* is a set of unsafe bytes and a
packet length (2). A *summary* is a file's size (4) and CRC-32 (4). A *prefix* is a size (4) and
the SHA-256 (32) of that many bytes from a file's start. A name is UTF-8.

| Request | Holds | Answer |
|-|-|-|
| 1 hello | challenge (4) | 1 hello: version (1), the set of bytes never to send, the challenge (4), tag (4) |
| 4 tally | a round's number (1) | 4 heard: the bytes whose patterns arrived in that round |
| 5 send patterns | run length (2), up to 16 bytes | A pattern for each byte, and then 3 ok |
| 6 findings | the lane to the caller, the lane to the server | 3 ok |
| 2 next | | 5 get: name. Or 10 get: prefix, name. Or 7 put: summary, name. Or 2 done |
| 7 offer | summary | 3 ok. Or 9 prefix: that of the caller's part, if it has one. Or 12 link |
| 13 hash | size (4) | 9 prefix: that of the caller's file, for this size |
| 14 start | offset (4), which is the part's size, or 0 if it doesn't match | 3 ok |
| 11 count | offset (4), page (1) | 8 counts: how often each of the 16 values from 16 × page occurs from the offset on (4 each) |
| 8 plan | lane, the escapes in ascending order | 3 ok |
| a data packet | | 6 stored: how much of the file it has (4), and perhaps where in the body an earlier copy was damaged (2) |
| 12 read | offset (4), the most quoted bytes to send (2) | A data packet |
| 16 recall | | 11 recalled: up to 32 bytes of the last data packet that it sent, or that arrived damaged, from the body's start. Any other request clears it |
| 9 finished | size, bytes added by quoting, packets, resent, renegotiations (8 each) | 3 ok |
| 15 skipped | | 3 ok |
| 10 refused | reason (1) | 3 ok |
| 3 hang up | reason (1) | None |

The reasons are 1 busy, 2 unreliable line, 3 broken protocol, 4 bad name, 5 missing, 6 too large,
7 disk failed, 8 wrong check, 9 exists, 10 no room and 11 link. A caller answers `link` if the download's
name is a symbolic link at its end, and the server then refuses the file for that reason.

A call is `hello`, probing and `findings`, and then `next` until the caller is done. A download is
`offer`, `plan` and data. An upload is 16 `count`s, `plan` and `read`s. Each ends with `finished` or
`refused`. Probing and a new plan may come between any two data packets, and the data then goes on
from the first byte that the server hasn't seen acknowledged. A caller forgets which patterns it
has heard when it gets data, or any request but `tally`.

A file that the receiver already has ends with `skipped`, before any `start`, `count` or `plan`. If an
upload's name is taken by a file with the same summary, the server sends `hash` for the whole size, and
then `skipped` if the prefix is that file's. A caller that has a file under a download's name gives the
prefix for all of it in its `get`. If that's the server's whole file, `skipped` comes in place of `offer`.

If the receiver has a part of the file, the server compares prefixes and sends `start`, before any
`count` or `plan`. In a download that follows `offer`. In an upload it follows `hash`, which is left
out if the part is longer than the file. The server never sends its own part's digest. Offsets are
always from the file's start, and `finished` counts only what this call moved.

When a data packet keeps failing, the server may test the line with data packets that hold only an
offset. In an upload it gets those by a `read` at the file's end, which acknowledges nothing, and learns
which byte is stuck by `count`s from its offset and the next. After timeouts, it may send a `tally` just
to see that the caller is there. If the packet is short, it sends `recall`, and compares the two ends'
copies to see which byte was lost.

A byte that's unsafe to the server, by `hello`, `findings` or an upload's `plan`, stays so for the call.
A caller hangs up if it's asked for a pattern of one, or for data under a plan that leaves one out.

## Quoting

The *safe* bytes are those that aren't unsafe, CR, LF or a colon. The *quoted* values are all the
others, and the escapes. Put the safe bytes, the quoted values and the escapes each in ascending order,
and say that there are s safe bytes. Quoted value i, counting from 0, is sent as escape i / s followed
by safe byte i % s. Any other byte is sent as itself. A packet only holds whole pairs. One with room
for just 2 bytes holds a single value, so as to part any two that a line dislikes side by side.

One escape does for a line that swallows control characters, and two for a 7-bit line. If only the
digits pass, all 16 are escapes, and the file is in effect sent in hex.

## How a byte gets blamed

The server finds a byte unsafe by probing, or in one of the four ways below. Strikes, charges and losses
add up from one file of a call to the next. README.md says what these ways can miss.

### Probing

A byte is unsafe if its pattern fails three times among others, and once alone. If no high byte passes,
those aren't tried alone. Noise can spoil a pattern that often. So if anything in the call has had to be
sent again, or a pattern passed after failing, the byte has to fail 3 to 30 more rounds, by how many
patterns of digits are lost beside it. By calculation, noise then gets a byte blamed in a few probings of
100,000 at worst.

A byte's *twin* is the same byte with its top bit set. The twin of one that's avoided or already unsafe is
only tried once some other byte has kept its top bit, in that direction and that probing. If none does,
the twin is unsafe too.

A data packet that fails three times sets off probing again. If that finds nothing, packets are halved,
and probing gets rarer. They about double again after 16 clean ones.

### Strikes

When a packet has to be sent again, the byte where it was damaged gets a strike. About four strikes get
a byte quoted, if they're among the call's first and no more than four fell elsewhere. Otherwise it
needs 12 more than three times its share, which noise gives it less than once in a billion strikes.

### Trials

In packets that are mostly ff, noise strikes ff too. So a byte that's an eighth or more of a packet is
charged with that packet's failed tries. At 8 charges in one call it's put on trial, and again each time
that they double. The server tries runs of it and equal runs of `0`, in random order. The byte is quoted
if 24 of its runs fail before 3 of the others do. The trial is dropped once 16 of its runs pass in a row,
plus one for every 4 charges.

So a byte goes unblamed while noise fails more than about an eighth as many runs as the byte does, and one
that spoils fewer than about one packet in 16 is only caught in a long call. Noise alone gets a byte quoted
in about five trials of a million.

### A disliked escape sequence

A gateway may pass two bytes apart but not side by side, as with `~.`. Shorter packets part two bytes of
a file, but never an escape sequence. Once a packet of just that sequence has failed 15 times, a *standoff*
begins. The server goes on trying it, in random order among data packets that are all digits.

If 20 of those get through before the sequence does, its escape is blamed, or its second byte if the escape
is a digit. If 10 of them fail first, the call ends with no byte blamed, as it does on a line that has died.
By calculation, noise alone gets a byte blamed in about one standoff of a million at worst.

### A byte that's lost beside a neighbor

A gateway may swallow an ESC only before `[`. When a packet of up to 15 bytes of the file fails all its
tries, the ends compare their copies to see which byte was lost. The first time, shorter packets just part
the pair. If that byte is then lost at a second place, it's quoted, after a standoff in which most tries
lose it too. If no packet can part the two, and they aren't an escape sequence, one place is enough.

A place doesn't count if halving happens to part the pair sooner, as it does about one time in eight.
And a gateway that drops the whole packet shows no byte to blame, so each such pair is just parted.
