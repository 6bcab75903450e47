# Reviews

## 2027-01-07, at 4fcfe75

Two bugs, neither of which loses data. All of this was run on the built program, over loopback.

### Bugs, worst first

**1. A `put` of thousands of small files takes minutes.**
- Input: start a server on an empty folder, and `put` 8,000 files of 100 bytes in one command.
- Right answer: a few seconds. `get` moves and saves the same 8,000 files in 5 s. README.md does say that
  each upload counts the folder's files, but only warns of seconds at 200,000.
- What it did: it took 216 s. Twice the files take about four times as long: 3.5 s for 1,000, 15 s for
  2,000 and 58 s for 4,000.

**2. A server whose `--root` ends in `/.` refuses every upload, and blames the file's name.**
- Input: `serve --root files/.`, where `files` holds `old`. Then `put f`, and `get old`.
- Right answer: `f` is saved, as it is with `--root files`, `files/./` or `.`. NOTES.md allows that name,
  and `--into back/.` works. Failing that, the server should refuse to start.
- What it did: the server logs "couldn't remove unfinished uploads", says that it's listening, and serves
  `old`. `put f` prints `"f": that name isn't allowed`, and exits with 1. So it does if the path is absolute.
  With `--root ./.`, `put` fails in the same way.

### For the owner to decide

Each of these was tried, and could hurt a user. All but the second are named in README.md or NOTES.md.

1. **Should an out-of-date link in `--into` stop `get`?** With `back/latest.bin` leading to an older `v1`,
   `get latest.bin g` fetches all of `latest.bin`, ends with "access is denied", and never fetches `g`.
   Running it again does the same. Anyone who keeps a `latest.bin` meets this at each new version.
2. **Should `get` warn when it changes a file that it has just skipped?** `back/cur` is a link to `back/fw`,
   which holds "old". The server's `cur` holds "old", and its `fw` "new". `get cur fw` skips `cur`,
   replaces `fw`, and exits with 0, though `back/cur` now reads "new". Each step follows the ticket.
3. **Should a link that leads out of `--into` be skipped?** This is NOTES.md's open question. Even if its
   bytes are the same, the file is fetched, and the command then stops as in 1.
4. **Should a link count as inside the folder, however its target is spelled?** `../files/v2` doesn't.
   Nor does an absolute path by way of another link to the folder, unless `--root` or `--into` names the
   folder that way too. On the server, such a link is "no such file" to `get`, and a clash of names to
   a `put` of the same bytes. In `--into`, it stops `get` as in 1.
5. **Should the caller suggest `--avoid` when a call ends with "the line loses too many packets"?** Two
   limits that the owner has settled end that way, with no hint of the byte. One is a gateway that swallows
   the `~` of `0~`, with the file `~hello`. The other swallows XON and obeys XOFF from the start.
   `--avoid 7e` and `--avoid 11` get the file through.

### What else was tried, and held

- 3,400 random gateways, each with a `put`, a `get` and a repeat of both. They cleared the top bit,
  swallowed, changed, doubled or erased bytes, cut or wrapped lines, changed line endings, and added noise.
  Two in five could change in mid-call. Some files were empty, all ff, or made of ferry's own packets.
- A real terminal in seven modes, with and without echo, and calls of up to 18 minutes at 600 baud.
- The situations of the ticket's seven cases, `get` into the server's own folder, and `put` from it.
- Five callers at once with the same twelve files, each way, while calls dropped and the server was killed.
  Every file was whole, and no part was left.
- A 64 MiB upload that takes the whole quota, resumed from parts of 1 byte up to all of it, and then skipped.
- Names of 255 bytes, odd names and names that try to leave the folder. Chains and loops of links, and a
  hard link. Hidden files that look like drafts. Strangers that send HTTP or random bytes.

Not tried: a full disk, a power cut, and files that the user may not read or write.
