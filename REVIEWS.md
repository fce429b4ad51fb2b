# Reviews

## 2027-01-06, at e3450e3
I called the package from a built program, and read its messages with Python 3.11's email package.
I tried 6,000 generated drafts, the edges of the rules for text files, addresses and dates, and
50 MB text files in each encoding. For `reply`, I tried about 150 odd headers and bodies, 60,000
damaged or cut-off messages, and 18 kinds of hostile message at two sizes. Nothing panicked, time
grew in step with size, and every body and file decoded exactly. I found no bug in `compose`.

### Bug: a reply silently drops a recipient that it can't read, if a named one follows
**Input.** A draft from help@example.com, and a reply to `:everyone` of the message below. The
encoded word is `Zoë <zoe@example.org>`. Senders write that when they encode a name and its address
together, as Python's `Header("Zoë <zoe@example.org>", "utf-8")` does.

```
From: ann@example.org
Cc: =?utf-8?b?Wm/DqyA8em9lQGV4YW1wbGUub3JnPg==?=, Bo <bo@example.org>

Hi
```

**Right answer.** `invalid_address`, by rule 13 of NOTES.md: a reply drops nobody silently. That's
what it gives if the two entries are swapped, or if Bo has no name.

**What it did.** It succeeded, and Zoë isn't in the delivery list. Cc is just bo@example.org, under
the name `Zoë <zoe@example.org>, Bo`, so a reader would think that she was copied. If the next entry
is `Help <help@example.com>`, she's dropped with no trace. A mistyped or local address is lost in the
same way, as in `ann.example.org, Bo <bo@example.org>` and `root, Bo <bo@example.org>`, though the
last can't be told from a name such as `Lee, Ann`.

### For the owner to decide
I saw each of these. They follow the rules as written, but could hurt a user.

1. **Should a received id that holds an encoded word be ignored?** This one is copied to In-Reply-To
   and References:
   `<=?utf-8?q?a=0D=0ABcc:_e@x.test=0D=0AX:_?=aaaaaaaaaaaaaaaaaaaaaaaaaaaaaaaaaaaaaaaa@x.test>`.
   The composed text and the delivery list are right. But once Python 3.11.7 has read that reply with
   `policy.default` and written it out again, it has the header `Bcc: e@x.test`. That's Python's
   fault, but any stranger can send the id. An address or a picture's id like it is already refused.
2. **Should a text file with LF line endings be more readable?** This is NOTES.md's open question.
   The 1,000 lines `INV-000000` to `INV-000999` go as 7bit in a body, but in base64 as a file, so a
   search finds none of them. That takes 15,054 bytes. Quoted-printable without a soft break after
   each line would take about 13,700, and keep the exact bytes, but would split some numbers.
3. **Is it acceptable that a search misses a whole column of a wide CSV file?** With 70 characters
   before `,INV-000001` and the like on each line, all 1,000 numbers were split.
4. **Should `reply` limit a message's parts?** 25 MB of empty parts, which anyone can send, took
   1.8 GB of memory.
5. **Should a long accented name be split differently?** Python reads `Société Générale des Cafés et
   Thés de Montréal` back with `Thé s`, as the two encoded words meet there. RFC 2047 allows that split.
6. **Should stray quotes or brackets that pair up be refused?** `Ann :( <a@x.test>, Bo :) <b@x.test>`
   and `27" Screens <a@x.test>, 24" Screens <b@x.test>` each add only b@x.test, as RFC 5322 reads them.

README.md already warns of these, and they happen as it says: an attached message shows its own Bcc,
the file names `../../.bashrc` and `bill.pdf`, 40 spaces, `.exe` are sent as given, and a store that
turns CR LF into LF changes a 7bit text file.

## 2027-01-06, at 4d4ddca
A second review of the same code, through a built caller. For `reply`, I tried ordinary text that
looks like a file or a header, headers that end too soon, 60 more odd address lists, 16 charsets, a
thread of 40 replies, and 29 kinds of hostile message at two sizes. Nothing panicked, and time grew in
step with size. For `compose`, I read 5,500 generated drafts back with Go's net/mail and mime, 500 of
them with a composed message attached three times. Every name, subject, body and file came back
exactly, and I found no bug there. The bug above is still open, as no code has changed.

### Bug 1: a quotation silently loses ordinary lines of the customer's text
**Input.** A draft from help@example.com with a text or HTML, and a reply to this valid message:

```
From: ann@example.org

Please refund my deposit, as I would like to
begin 2027 with nothing owing. The amount is:
$1,500.00
Thanks, Ann
```

**Right answer.** All four lines are quoted. README.md says that the quotation is the first plain text,
less any uuencoded file, and there's no file here. With `2028` for `2027`, all four are quoted.

**What it did.** It succeeded, and both bodies quote only `Please refund my deposit, as I would like to`
and `Thanks, Ann`. It does the same with `(555) 123-4567`, `#1042` or 20 dashes in place of the amount,
and with an empty line before the amount. If a later line is just `end`, all the prose up to it is lost
too: of `Shift\nbegin 0700 Monday\n#1042\nBring your pass.\n\nAsk for Bo.\nend\nbye\n`, only `Shift` and
`bye` are quoted.

### Bug 2: a received blind copy can become a Cc, after a lone CR
This takes a contrived message, so it's less likely to be met than bug 1.

**Input.** A draft from help@example.com, and a reply to `:everyone` of this, where `\r` is a lone CR:

```
From: help@example.com
To: zoe@example.org
Cc: Bo :( <bo@example.org>\rBcc: Boss :) <boss@example.com>

Hi
```

**Right answer.** `invalid_address`. NOTES.md says that an address header can't be read if it has
another header after a lone CR, and rule 11 says that a reply never adds a blind copy.

**What it did.** It succeeded, with boss@example.com in Cc and in the delivery list, and without Bo.

### Bug 3: an address with quotes before its @ is silently dropped, if its comma is missing
**Input.** A draft from help@example.com, and a reply to `:everyone` of a message from ann@example.org
with `Cc: "a..b"@docomo.ne.jp Cy <cy@example.org>`.

**Right answer.** `invalid_address`, by rule 13, and by NOTES.md's rule on two addresses with no comma
between them. That's what it gives if the quotes are left out.

**What it did.** It succeeded, and Cc has only cy@example.org, under the name `a..b@docomo.ne.jp Cy`.

### For the owner to decide
I saw each of these. They follow the rules as written, but could hurt a user.

1. **Should `reply` refuse a message whose header is broken?** Following up a saved message of my own
   can show its blind copies to the customer.
   - After a lone CR, `Subject: Your order\rBcc: boss@example.com` gives the subject
     `Re: Your order Bcc: boss@example.com`, where Python reads a Bcc header. After a Date, the address
     goes in the quotation's heading. After References, one in angle brackets becomes an id.
   - If lines were wrapped with no indent, as in
     `Subject: Your order\nof 5 January\nCc: bo@example.org\nBcc: boss@example.com,\naudit@example.com`
     at the header's end, all from `of 5 January` on is taken for the body, as Python takes it. So the
     Bcc is quoted, and a reply to all leaves Bo out.
2. **Should a second To or Cc header be added, or refused?** With `Cc: a@x.test` and then
   `Cc: b@x.test`, a reply to all silently leaves b@x.test out. The ticket for replies said that the
   first counts, but neither README.md nor NOTES.md says so.
3. **Should an address that I list as mine be refused if it isn't bare?** With
   `Sales <sales@example.com>` in the list, or a space before `sales@example.com`, as splitting a
   setting at commas leaves, a reply to all mails our own inbox.
4. **Should text after an inline picture be quoted?** If a message is an empty text, a photo and then
   the text `It is broken`, nothing is quoted.
5. **Should `format=flowed` text be joined up?** With `delsp=yes`, the lines `INV-00 ` and `1234` mean
   `INV-001234`, but they're quoted as two lines.
6. **Should other uuencoded files be left out of the quotation?** One that starts with `begin-base64`,
   or whose lines end in a lone CR, is quoted in full.
7. **Should attached messages have a lower limit on nesting?** 25 MB of `--` lines, inside 49 attached
   multiparts, took 11 seconds. README.md gives half a second for 25 MB of text.
