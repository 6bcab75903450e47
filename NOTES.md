# Notes

## Open questions about the spec
None.

## Rules that must always hold
1. Every byte value survives the round trip, including the escape characters themselves.
2. A byte that was found unsafe never appears unquoted afterward.
3. An escape sequence is never split between packets.
4. Renegotiating never loses data that was acknowledged.
5. I never pay for more quoting than my line and my file need. That holds among plans that can spell
   all 256 values, given the bytes that are held unsafe.
6. A file arrives whole or not at all, and I'm only told that it's saved once it is.
7. A caller can't replace a file, reach one outside the server's folder, or tell from a refusal
   whether one exists there.
8. Every line has to carry `0`-`9`, `A`-`F` and `:`. CR and LF end its lines, and may be dropped or
   translated. None of these is probed, so none is ever found unsafe.
9. The cheapest quoting is the cheapest in Kermit's style, where a safe byte stands for itself and
   any other takes two. Locking shifts and compression aren't used.
10. The caller is this same program's `put` or `get`. The protocol isn't Kermit's on the wire.
11. There's no sign-in, so anyone who can reach the port may fetch any file and add new ones. For
    that reason an upload never replaces a file.
12. Whatever a gateway does to line endings by dropping them, swapping CR and LF, or adding NULs
    after them, my file arrives exactly as it was. Such NULs don't make 00 unsafe.
13. A byte that I avoid never reaches my gateway, even when the gateway clears the top bit. On a line
    that keeps the top bit, the byte's twin with that bit set stays usable. This doesn't cover a
    gateway that only starts to clear the top bit in mid-call. For that, I avoid both bytes.
14. A byte that keeps failing while the others pass gets quoted, however common it is in my file. So
    does one that keeps being lost beside a certain neighbor.
    Noise that strikes all values alike gets no byte blamed. This needn't catch a rare byte that only
    sometimes harms its neighbor or its line. Losses that keep in step with a repeating file don't
    count as noise.
15. My file isn't stopped by one escape sequence that my gateway dislikes, unless both of its bytes
    are digits. Noise, or a line that has died, gets no byte blamed for that. This doesn't cover a
    pair that isn't an escape sequence, such as an offset's last digit and the byte after it. Unless
    rule 14 finds the byte, that may end the call, and I use `--avoid` for it.
16. Once XON is unsafe in a direction, however that came about, XOFF is unsafe too, and is never sent
    that way.
17. A resumed file is exactly the one now being moved, whatever a part holds. Until it's whole,
    nothing under its name appears or changes.
18. A dropped call never costs me acknowledged data, if its part is kept and matches. A receiver that's
    stopped or killed, or that still waits on the dead call, may lose the last 64 KiB.
19. Making room only ever removes parts, and keeping a part never writes outside its folder.
20. No caller can fetch a part, and failing to keep one never fails a transfer.
21. A file is only skipped if the receiver has the same bytes under its name. No data packet of it
    crosses the line.
22. Skipping leaves the receiver's file untouched, down to the time that it was last written.
23. Nothing that's left on the line from an earlier call is taken for part of this one. However much of
    it a gateway shows either end as a call begins, the right file is moved, or truly skipped.
24. An XOFF that either end sends never leaves a gateway paused, if that gateway obeys XON. On a line that
    leaves both alone, neither is quoted.
25. A part never costs me a save that would fit without it.

## Other rules that a user would notice
- A byte is found unsafe if its test pattern fails three times among others, and once alone. If no
  high byte passes, those aren't tried alone. If anything in the call has had to be sent again, or a
  pattern passed after failing, it has to fail 3 to 30 more rounds, by how many patterns of digits are
  lost beside it.
- A byte is also found unsafe by the strikes, the trial or the standoffs that README.md describes.
  Strikes, charges and losses add up from one file of a call to the next.
- That holds for one direction and the rest of the call. The byte isn't tried again, and nor is a
  longer packet. A new call starts afresh.
- The twin of a byte that's avoided or already unsafe is only tried once some other byte has got
  through with its top bit set, in that direction and that probing. If none does, it's unsafe too.
- A data packet that fails three times sets off probing. If that finds nothing, packets are halved,
  and probing gets rarer. They about double again after 16 clean ones.
- XON also follows 93, in case the top bit is cleared. By rule 2, an XON that's unsafe isn't sent, so 91 is,
  unless that's unsafe too. These don't count as quoting.
- On a slow line, packets are kept short enough to cross in about half of `--timeout`.
- The server hangs up after six timeouts in a row, 30 tries of one request, or 15 tries of a packet
  that holds one byte of the file, unless that begins a standoff.
- If a data packet's three tries end in a timeout, the server checks that the caller is there before
  it tries again. It does so too after five timeouts in asking for patterns, which then count as
  failed. So a gateway that swallows whole packets isn't taken for a caller that's gone.
- The reported cost is the bytes that quoting added to the packets that got through. It leaves out
  headers, probing and packets that were sent again. A resumed file's report counts only this call, and
  its escapes are the cheapest for the bytes still to move.
- A name is 1 to 255 bytes of UTF-8, has no slash, backslash or control character, and doesn't begin
  with a dot. `put` uses the last part of the file's path.
- A link also counts as no such file if it leaves the folder by `..` and comes back, or leads into a
  subfolder that the server may not enter. A file that it may not read is a failure of the disk.
- Each file counts as at least 4 KiB toward the quota. When the server starts, it removes the hidden
  drafts of any saves that a crash cut short.
- `get` replaces a local file of the same name, but only once the new one has arrived whole.
- A file that the server refuses doesn't stop the rest. The exit code is then 1, and it's 2 for a bad
  option. But `put` sends nothing if any of its files is unreadable or too large, and `get` stops at
  one that it can't save.
- `--avoid` may be given more than once, and they add up.
- A caller gives up once its `--timeout` has passed with no intact packet from the server. While a
  gateway is showing either end the packets of earlier calls, neither gives up.
- The server hangs up on a connection whose first bytes are those of HTTP, TLS or STUN. That's so even if
  they're scrollback that was cut in mid-packet.
- A server that's busy, or that never hears the caller, can't show which call its goodbye is for. So that
  only words the error if the connection then closes. If a gateway keeps it open, the server "doesn't answer".
- If nothing had arrived, there's no part. One that can't be read, or is a symbolic link, counts as
  none. If a part can't be written, the receiver says so once on standard error, and goes on without.
- A part goes once its file is saved, is skipped or fails its check, or an upload finds its name taken.
  It stays if the save fails in another way. If the disk can't hold both, the part goes just before the
  save, even if the save then fails.
- Live calls that move the same bytes under one name share its part. If their bytes differ, one has it,
  and another takes it over after receiving 16 KiB in which the part didn't grow.
- A dead call doesn't count toward the quota again beside the file that another call has finished. Nor
  does a part that's longer than the upload that's about to discard it.
- A server doesn't know of the uploads that another has under way in the same folder, so it checks the
  quota again as it saves.
- A broken protocol, or a file that `get` can't save, ends the command with no redial.
- A skipped file counts as moved, for the exit code and for redialing. It needs no room, and removes no
  other name's part.
- By rule 7, `put` is refused for a link that leads out of the server's folder, whatever is there.
- A link in `--into` that leaves the folder and comes back counts as leading out. A part that a link's name
  already had stays. A link that appears in mid-file is a file that `get` can't save.
- An upload that loses its name in mid-transfer is refused, even to the same bytes.
- The folder is synced before a skip is reported, in case a save was cut short. If that fails, it's as if
  saving the file had.
