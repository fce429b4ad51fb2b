# Notes

## Open questions
- **An address that's both a blind copy and visible.** SPEC.md says that blind copy recipients are
  never in the message. If the application also puts that address in From, To, Cc, Reply-To or the
  text, as a sender who blind-copies herself does, it stays there, and is delivered to once. Nothing
  in the message shows that it was a blind copy too. Should one that's in To or Cc be refused?

## Rules that must always hold
1. Nobody can tell from the message who got a blind copy.
2. Everyone I address gets the message once, and nobody else gets it.
3. Nothing that I supply, such as a subject, a name or a file's name, can start a new header.
4. No boundary occurs inside a part that it encloses, even if the random bytes are known.
5. Every attachment and picture decodes to exactly the bytes that I gave.
6. The reader sees my subject, names and text as I wrote them, accents included.
7. Any mail server can carry the message: it's ASCII, in lines of at most 998 bytes that end in CR LF.

## Other rules
- A message with no To and no Cc says `To: undisclosed-recipients:;`.
- Domains are written in lower case. Two addresses that differ in case before the @ are two recipients.
- A blind copy's name is ignored, so it's never refused.
- An empty subject writes no Subject header.
