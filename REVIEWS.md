# Reviews

## 2027-01-07, at 4fcfe75

Two bugs, neither of which loses data. All of this was run on the built program, over loopback.

### Bugs, worst first

**1. A `put` of thousands of small files takes minutes.**
- Input: start a server on an empty folder, and `put` 8,000 files of 100 bytes in one command.
- Right answer: a few seconds. `get` moves and saves the same 8,000 files in 5 s. README.md does say that
  each upload counts the folder's files, but only warns of seconds at 200,000.
- What it did: it took 216 s. Twice the files take about four times as long: 3.5 s for 1,000, 15 s for
  2,000 and 58 s for 4,000.

**2. A server whose `--root` ends in `/.` refuses every upload, and blames the file's name.**
- Input: `serve --root files/.`, where `files` holds `old`. Then `put f`, and `get old`.
- Right answer: `f` is saved, as it is with `--root files`, `files/./` or `.`. NOTES.md allows that name,
  and `--into back/.` works. Failing that, the server should refuse to start.
- What it did: the server logs "couldn't remove unfinished uploads", says that it's listening, and serves
  `old`. `put f` prints `"f": that name isn't allowed`, and exits with 1. So it does if the path is absolute.
  With `--root ./.`, `put` fails in the same way.

### For the owner to decide

Each of these was tried, and could hurt a user. All but the second are named in README.md or NOTES.md.

1. **Should an out-of-date link in `--into` stop `get`?** With `back/latest.bin` leading to an older `v1`,
   `get latest.bin g` fetches all of `latest.bin`, ends with "access is denied", and never fetches `g`.
   Running it again does the same. Anyone who keeps a `latest.bin` meets this at each new version.
2. **Should `get` warn when it changes a file that it has just skipped?** `back/cur` is a link to `back/fw`,
   which holds "old". The server's `cur` holds "old", and its `fw` "new". `get cur fw` skips `cur`,
   replaces `fw`, and exits with 0, though `back/cur` now reads "new". Each step follows the ticket.
3. **Should a link that leads out of `--into` be skipped?** This is NOTES.md's open question. Even if its
   bytes are the same, the file is fetched, and the command then stops as in 1.
4. **Should a link count as inside the folder, however its target is spelled?** `../files/v2` doesn't.
   Nor does an absolute path by way of another link to the folder, unless `--root` or `--into` names the
   folder that way too. On the server, such a link is "no such file" to `get`, and a clash of names to
   a `put` of the same bytes. In `--into`, it stops `get` as in 1.
5. **Should the caller suggest `--avoid` when a call ends with "the line loses too many packets"?** Two
   limits that the owner has settled end that way, with no hint of the byte. One is a gateway that swallows
   the `~` of `0~`, with the file `~hello`. The other swallows XON and obeys XOFF from the start.
   `--avoid 7e` and `--avoid 11` get the file through.

### What else was tried, and held

- 3,400 random gateways, each with a `put`, a `get` and a repeat of both. They cleared the top bit,
  swallowed, changed, doubled or erased bytes, cut or wrapped lines, changed line endings, and added noise.
  Two in five could change in mid-call. Some files were empty, all ff, or made of ferry's own packets.
- A real terminal in seven modes, with and without echo, and calls of up to 18 minutes at 600 baud.
- The situations of the ticket's seven cases, `get` into the server's own folder, and `put` from it.
- Five callers at once with the same twelve files, each way, while calls dropped and the server was killed.
  Every file was whole, and no part was left.
- A 64 MiB upload that takes the whole quota, resumed from parts of 1 byte up to all of it, and then skipped.
- Names of 255 bytes, odd names and names that try to leave the folder. Chains and loops of links, and a
  hard link. Hidden files that look like drafts. Strangers that send HTTP or random bytes.

Not tried: a full disk, a power cut, and files that the user may not read or write.

## 2027-01-07, at 971d787

A second review of the same code, where the first didn't look. It found three more bugs, and the first
review's two still stand. All of this was run on the built program, over loopback. TEXT(n) and DROP n are
as in TICKET.md.

### Bugs, worst first

**1. If a gateway replays its scrollback, `get` saves the wrong file and `put` skips a file that isn't
there. Both exit with 0.**
- Input: a gateway that changes no byte, but begins each call by showing the last 24 lines that the server
  sent through it, as a console with a history buffer does. `f` is TEXT(500), and `g` is TEXT(700).
  - The server has `f` and `g`, and `back/g` holds "old". Run `get f --into back`, then `get g --into back`.
  - The server has only `f`. Run `put f`, which is skipped, then `put g`. The last 4 lines are enough here.
- Right answer: `g` is moved, or else the command fails. SPEC.md doesn't name such a gateway, but NOTES.md's
  rules 6 and 21 hold for any line: I'm only told that a file is saved once it is, and it's only skipped if
  the receiver has it.
- What it did: `get g` printed "received g: 500 bytes in 1 packet", and replaced `back/g` with the bytes of
  `f`. `put g` printed "skipped g: it's already there", and the server has no `g`. If `f` was sent and not
  skipped, and 50 lines are shown, `put g` prints "sent g: 500 bytes in 1 packet", again with no `g` saved.

**2. A byte on which every failure falls is never quoted, and 11 seconds become nearly 4 minutes.**
- Input: a colored log of 1,000 lines, each of which is ESC `[32m`, TEXT(94) and LF. The gateway swallows
  an ESC that's followed by `[`, and changes nothing else. `put` or `get` the file.
- Right answer: it renegotiates, and quotes 1b. SPEC.md says so of failures that cluster on a byte, and so
  does rule 14. The exception for a rare byte doesn't apply, since ESC itself is lost, every time that it's
  sent. With `--avoid 1b` the file takes 102 packets, and 11 s at 115,200 baud.
- What it did: "100,000 bytes in 35,000 packets, quoting added 1,000 (1.0%), 6,021 resent, 0 renegotiations",
  and "unsafe bytes: none". The file arrived whole, but at that speed `put` took 234 s, and `get` 214 s.
  With lines of seven lengths from 26 to 1,000 bytes, `put` never quoted ESC, and `get` did for three.
  On a log of mixed lines, `put` took 40,652 packets and `get` 496. `put` does the same if the `~` of
  `~.` is swallowed.

**3. On a nearly full disk, a redial's upload is refused though it fits, and its part is lost.**
- Input: the server's disk has room for 150,000 bytes, and `f` is TEXT(100,000). Run `put f --redial 1`. In
  the first call, the gateway passes 90 data packets and hangs up on the caller, but leaves its connection to
  the server open. The disk was imitated, by failing writes with ENOSPC once the folder's files would pass
  that size. As on a real disk, a removed file counted until it was closed.
- Right answer: `f` is saved, as it is on that disk with no drop, or if the gateway hangs up on both ends.
  By rule 18 a dropped call never costs acknowledged data, and by NOTES.md a part gives way to the save.
- What it did: it printed "resuming f at 90,270 of 100,000 bytes", sent the rest, printed `"f": the server
  has no room for it`, and exited with 1. The folder was then empty, with neither the file nor its part.
  Another `put f` sent it all, and was refused too. A minute later the same command worked, from byte 0.

### For the owner to decide

Each of these was tried, and could hurt a user.

1. **Should a part stay if the file can't fit even without it?** With room for 95,000 bytes and a part of
   90,270, `put` or `get` of TEXT(100,000) resumes, fails for lack of room, and leaves no part. Once room is
   made, it starts from 0. NOTES.md says that the part goes just before such a save.
2. **Should `--redial` work through a gateway that keeps its one connection to the server,** as a serial
   line would? After a drop, the new call meets the old one's requests. `--redial 5` ends at its first
   redial with "the other end broke the protocol". The part is kept.
3. **Should probing cope with a gateway whose input buffer overflows?** Take one that drains at 115,200 baud,
   and drops what doesn't fit. With a buffer of 1,024 bytes, a `put` of 20,000 takes 158 s, against 3 s with
   4,096. With 256, it took 208 s even with the server's `--timeout 500ms`. It also found 80-ff unsafe,
   though the top bit is kept, so quoting added 52%. NOTES.md says that high bytes aren't tried alone.
4. **Should XOFF be found unsafe if a gateway obeys it, but also passes it on?** Probing finds nothing, and
   the call dies in the data, once an XOFF has paused the line. `--avoid 13` gets the file through.
5. **Should `get` follow the umask?** Under umask 022, a new file gets mode 600, and a new `--into` folder
   700, so no other user can read them. Uploads get 600 too. Neither README.md nor NOTES.md says so.
6. **Should a folder or file that can't be written be refused before the data is moved?** A read-only
   server's folder takes all of an upload, and then says "the server's disk failed". `get` over a read-only
   file fetches all of it, and stops before the files after it, as README.md says of a link.

### What else was tried, and held

- Permissions: folders that can't be written or listed, files and parts that can't be read or written, and
  a closed subfolder or parent. A replaced file keeps its mode.
- A disk with room for the file but not for its part too, with and without a drop that both ends see.
- Thirteen ways to write `--root` and `--into`, with `..`, links and bytes that aren't UTF-8. A root that's
  moved, made again or pointed elsewhere while the server runs. A part that a backup has hard-linked.
- Gateways that speak Telnet's ff, change case, expand tabs, squeeze spaces or runs of digits, recode UTF-8
  or Latin-1, drop long lines, keep just their tails, or ring at the cut. Those that add a prompt, a time,
  a space or DELs to each line end the call at once with "the line loses too many packets".
- Twelve files of 64 MiB in one command, sent, skipped and fetched. `put` holds them all, in 771 MiB.
- The least and the largest `--quota`, and a `--timeout` from 1 ms to thousands of years.

Two messages mislead a little. A file that passes the server's `ulimit -f` is said to be "over 64 MiB",
and a `put` to a server whose folder has gone gets "there's no such file".

Not tried: a power cut, and a real full disk.
