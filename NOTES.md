# Notes

## Open questions about the spec
None.

## Rules that must always hold
1. Every byte value survives the round trip, including the escape characters themselves.
2. A byte that was found unsafe never appears unquoted afterward, in that direction and that call.
3. An escape sequence is never split between packets.
4. Renegotiating never loses data that was acknowledged.
5. I never pay for more quoting than my line and my file need, given the bytes that are held unsafe. That
   holds among plans that can spell all 256 values in Kermit's style, where a safe byte stands for itself
   and any other takes two. Locking shifts and compression aren't used.
6. A file arrives whole or not at all, and I'm only told that it's saved once it is. Until it's whole,
   nothing under its name appears or changes. A resumed file is exactly the one now being moved, whatever
   its part held.
7. A caller can't replace a file on the server, fetch a part, reach a file outside the server's folder, or
   tell from a refusal whether one exists there.
8. The digits (`0`-`9` and `A`-`F`), `:`, CR and LF are never found unsafe. Whatever a gateway does to line
   endings by dropping them, swapping them or adding NULs after them, my file arrives exactly as it was,
   and those NULs don't make 00 unsafe.
9. A byte that I avoid never reaches my gateway, even as a twin whose top bit is cleared, unless that
   clearing only starts in mid-call. On a line that keeps the top bit, its twin stays usable.
10. The byte that's at fault gets quoted, and noise that strikes all values alike, or a line that has died,
    gets none blamed. A byte is at fault if it keeps failing while the others pass, however common it is,
    if it keeps being lost beside a certain neighbor, or if it's in an escape sequence that my gateway
    dislikes. README.md gives the exceptions.
11. An XOFF that either end sends never leaves a gateway paused, if that gateway obeys XON. So once XON is
    unsafe in a direction, however that came about, XOFF is too. On a line that leaves both alone, neither
    is quoted.
12. A dropped call never costs me acknowledged data, if its part is kept and matches. A receiver that's
    stopped or killed, or that still waits on the dead call, may lose the last 64 KiB.
13. A part does no harm. It never costs me a save that would fit without it, keeping it never writes outside
    its folder, and failing to keep it never fails a transfer. Making room only ever removes parts.
14. A file is only skipped if the receiver has the same bytes under its name. No data packet of it crosses
    the line, and the receiver's file is untouched, down to the time that it was last written.
15. Nothing that's left on the line from an earlier call is taken for part of this one. However much of
    it a gateway shows either end as a call begins, the right file is moved, or truly skipped.

## Other rules that a user would notice

### The line
- The only callers are this program's `put` and `get`. The protocol isn't Kermit's on the wire.
- A byte is found unsafe in the ways that PROTOCOL.md gives. Neither it nor a longer packet is tried again in
  that direction until the next call.
- XON also follows XOFF's twin, 93. If XON is unsafe, its twin 91 is sent instead, unless that's unsafe too.
- On a slow line, packets are kept short enough to cross in about half of `--timeout`.
- The reported cost is the bytes that quoting added to the packets that got through in this call. It leaves out
  headers, added XONs, probing and packets that were sent again. A resumed file's escapes are the cheapest
  for the bytes still to move.

### Ending a call
- The server hangs up after six timeouts in a row, 30 tries of one request, or 15 tries of a packet that holds
  one byte of the file, unless that begins a standoff.
- A gateway that swallows whole packets isn't taken for a caller that's gone. The server checks that the caller
  is there when a data packet's three tries end in a timeout. It does so too after five timeouts in asking for
  patterns, which then count as failed.
- A caller gives up once its `--timeout` has passed with no intact packet from the server. Neither end gives up
  while a gateway is showing it the packets of earlier calls.
- The server hangs up without a word on first bytes that look like HTTP, TLS or STUN, even if they're scrollback.
- A server that's busy, or that never hears the caller, can't show which call its goodbye is for. So that
  only words the error if the connection then closes. If a gateway keeps it open, the server "doesn't answer".
- `--redial` is at most 1000, and each redial waits 2 seconds and probes afresh. It happens if files remain and
  the connection closes or can't be made, the server is busy or doesn't answer, or the line loses too many
  packets. A broken protocol, or a file that `get` can't save, ends the command.

### The commands
- The exit code is 0 if every file was moved or skipped in the end, 2 for a bad option, and otherwise 1.
- A file that the server refuses doesn't stop the rest. But `put` sends nothing if any of its files is
  unreadable or too large, and `get` stops at one that it can't save.
- `--avoid` may be given more than once, and they add up.
- A name is 1 to 255 bytes of UTF-8, has no slash, backslash or control character, and doesn't begin
  with a dot. `put` uses the last part of the file's path.
- A file that `get` replaces keeps its mode. A file that the server may not read is a failure of its disk.
- An upload is refused if another takes its name before it ends, even with the same bytes.
- A skip needs no room. The folder is synced before it's reported, and if that fails, it's as if a save had.
- A link leads out of its folder even if it then comes back. On the server, so does one into a subfolder that
  it may not enter, and `put` of such a link's name is refused, whatever is there. A link that appears in
  `--into` in mid-file is a file that `get` can't save.

### Parts and room
- There's no part until some of the file has arrived. One that can't be read, or is a symbolic link, counts as
  none. If one can't be written, the receiver says so once on standard error, and goes on without.
- A part goes once its file is saved, is skipped or fails its check, once it's found not to match, or once an
  upload finds its name taken. It stays if the save fails in another way, or if `get` passes over a link.
- Live calls that move the same bytes under one name share its part. If their bytes differ, one has it,
  and another takes it over after receiving 16 KiB in which the part didn't grow.
- Each file or part counts as at least 4 KiB toward the quota, and an upload under way at its full size. A
  name's part and uploads count once, by the largest. A dead call doesn't count beside the file that another
  has finished, and nor does a part that's longer than the upload that's about to discard it.
- To fit an upload in the quota, the server removes parts that no call is using, least recently written first,
  unless removing them all wouldn't help. It checks again as it saves, since another server may share the folder.
- If the disk is too full for a save, at either end, the file's own part goes first, even if the save then
  fails. Other names' parts go next, least recently written first, even if a call is using them. They stay if
  the disk's free space shows that removing them all wouldn't help.
- When the server starts, it removes the hidden drafts of any saves that a crash cut short.
