# Notes

## Open questions about the spec
- **What does every line carry?** Two ends can't agree on anything without some common ground. This
  program takes it to be `0`-`9`, `A`-`F` and `:`. CR and LF end its lines, and may be dropped or
  translated. None of these is probed, so none is ever found unsafe.
- **Cheapest among what?** Among quotings in Kermit's style, where a safe byte stands for itself and
  any other takes two. Locking shifts and compression could cost less, and aren't used.
- **Who is the caller?** No terminal program speaks this protocol, and it isn't Kermit's on the wire.
  So the same program has commands for the caller's end.
- **Who may call?** The spec has no sign-in, so anyone who can reach the port may fetch any file and
  add new ones. For that reason an upload never replaces a file.

## Rules that must always hold
1. Every byte value survives the round trip, including the escape characters themselves.
2. A byte that was found unsafe never appears unquoted afterward.
3. An escape sequence is never split between packets.
4. Renegotiating never loses data that was acknowledged.
5. I never pay for more quoting than my line and my file need.
6. A file arrives whole or not at all, and I'm only told that it's saved once it is.
7. A caller can't replace a file, or reach one outside the server's folder.
