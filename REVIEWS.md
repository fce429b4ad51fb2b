# Reviews

## 2027-01-06, at e3450e3
I called the package from a built program, and read its messages with Python 3.11's email package.
I tried 6,000 generated drafts, the edges of the rules for text files, addresses and dates, and
50 MB text files in each encoding. For `reply`, I tried about 150 odd headers and bodies, 60,000
damaged or cut-off messages, and 18 kinds of hostile message at two sizes. Nothing panicked, time
grew in step with size, and every body and file decoded exactly. I found no bug in `compose`.

### Bug: a reply silently drops a recipient that it can't read, if a named one follows
**Input.** A draft from help@example.com, and a reply to `:everyone` of the message below. The
encoded word is `Zoë <zoe@example.org>`. Senders write that when they encode a name and its address
together, as Python's `Header("Zoë <zoe@example.org>", "utf-8")` does.

```
From: ann@example.org
Cc: =?utf-8?b?Wm/DqyA8em9lQGV4YW1wbGUub3JnPg==?=, Bo <bo@example.org>

Hi
```

**Right answer.** `invalid_address`, by rule 13 of NOTES.md: a reply drops nobody silently. That's
what it gives if the two entries are swapped, or if Bo has no name.

**What it did.** It succeeded, and Zoë isn't in the delivery list. Cc is just bo@example.org, under
the name `Zoë <zoe@example.org>, Bo`, so a reader would think that she was copied. If the next entry
is `Help <help@example.com>`, she's dropped with no trace. A mistyped or local address is lost in the
same way, as in `ann.example.org, Bo <bo@example.org>` and `root, Bo <bo@example.org>`, though the
last can't be told from a name such as `Lee, Ann`.

### For the owner to decide
I saw each of these. They follow the rules as written, but could hurt a user.

1. **Should a received id that holds an encoded word be ignored?** This one is copied to In-Reply-To
   and References:
   `<=?utf-8?q?a=0D=0ABcc:_e@x.test=0D=0AX:_?=aaaaaaaaaaaaaaaaaaaaaaaaaaaaaaaaaaaaaaaa@x.test>`.
   The composed text and the delivery list are right. But once Python 3.11.7 has read that reply with
   `policy.default` and written it out again, it has the header `Bcc: e@x.test`. That's Python's
   fault, but any stranger can send the id. An address or a picture's id like it is already refused.
2. **Should a text file with LF line endings be more readable?** This is NOTES.md's open question.
   The 1,000 lines `INV-000000` to `INV-000999` go as 7bit in a body, but in base64 as a file, so a
   search finds none of them. That takes 15,054 bytes. Quoted-printable without a soft break after
   each line would take about 13,700, and keep the exact bytes, but would split some numbers.
3. **Is it acceptable that a search misses a whole column of a wide CSV file?** With 70 characters
   before `,INV-000001` and the like on each line, all 1,000 numbers were split.
4. **Should `reply` limit a message's parts?** 25 MB of empty parts, which anyone can send, took
   1.8 GB of memory.
5. **Should a long accented name be split differently?** Python reads `Société Générale des Cafés et
   Thés de Montréal` back with `Thé s`, as the two encoded words meet there. RFC 2047 allows that split.
6. **Should stray quotes or brackets that pair up be refused?** `Ann :( <a@x.test>, Bo :) <b@x.test>`
   and `27" Screens <a@x.test>, 24" Screens <b@x.test>` each add only b@x.test, as RFC 5322 reads them.

README.md already warns of these, and they happen as it says: an attached message shows its own Bcc,
the file names `../../.bashrc` and `bill.pdf`, 40 spaces, `.exe` are sent as given, and a store that
turns CR LF into LF changes a 7bit text file.
