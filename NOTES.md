# Notes

## Rules that must always hold
Rules 11 and 12 hold within the limits that README.md gives for replies.

1. Nobody can tell from the message who got a blind copy.
2. Everyone I address gets the message once, and nobody else gets it.
3. Nothing that I supply, such as a subject, a name or a file's name, can start a new header. Nor can
   anything in a received message, which also can't put markup in my reply's HTML.
4. No boundary occurs inside a part that it encloses, even if the random bytes are known.
5. Every attachment and picture decodes to exactly the bytes that I gave, and takes no more room in the
   message than it would in base64.
6. The reader sees my subject, names and text as I wrote them, accents included. That goes for a UTF-8
   text file that I attach without a charset, too.
7. Any mail server can carry the message: it's ASCII, in lines of at most 998 bytes that end in CR LF.
8. A mail program finds the addresses, links and ids that I put in a standard header of my own. In any
   header, an id or a link that fits on a line with the header's name starts on that line.
9. A text file that goes as it is can be found in the message word for word.
10. No file's name reads back with a direction override, however I supplied it.
11. A reply adds only people whom the received message openly names, never its blind copies and never me.
    Nor does it show a received blind copy anywhere else.
12. A reply drops nobody silently: an address that it would add but can't read or send to is refused.
13. All that I put in a draft stays in the reply.
14. Every line of the quoted text is in the quotation, except whole uuencoded files and empty lines at
    its end.

## Other rules for composing
- A message with no To and no Cc says `To: undisclosed-recipients:;`.
- Domains are written in lower case. Two addresses that differ in case before the @ are two recipients.
- An IP address in square brackets is kept as it's spelled, and only its characters are checked. So
  two spellings of one are two recipients.
- An address can't have a quoted local part. One with stray dots before the @, such as
  a..b@docomo.ne.jp, is put in quotes, in the delivery list too.
- A blind copy's name is ignored, so it's never refused.
- An empty subject writes no Subject header, and a file's empty name is left out.
- A lone CR in a body is a line break. No line break is added to the end of a body.
- A tab is the only control character that a subject, a name, a file's name or a header may have.
- A picture's id needs no @, and has to differ from the others. The HTML isn't searched for `cid:`
  links, so a picture that it doesn't show is still sent.
- A file's media type is never guessed. A parameter's value can't have a semicolon or a backslash.
- A charset in one of RFC 2231's forms, such as `charset*=` or `charset*0=`, counts as one that I gave.
  Any `*` right after `charset`, `name` or `filename` is taken for one of those forms.
- A line over 76 characters is written only for an attached message, or for one word, such as a long
  address or link, which may follow its header's name. A word that can't fit in 998 is refused.
- The date has to be in the years 1900 to 9999. Random bytes after the first 16 are ignored.

## Other rules for replying
- A colon that's the first thing after a fold counts as being on a lone CR's line, since it would turn
  a Bcc into a group. The From line that starts a message in an mbox file counts as part of its header.
- A received address header also can't be read if it has a `<` with no `>`, a `>` in an unquoted name,
  or an address with an unclosed quote or comment in it.
- A word in a received name is taken for a second address if it has an @ outside quotes and encoded
  words, and then a dot, as in `"bo"@x.test Ann <ann@x.test>`, unless that header names the same
  address. So is a word after the `>` with an @ that's encoded, or is outside quotes.
- In the rule on words before a comma, a letter or a digit may be in any script. A comment or a
  group's name isn't among those words.
- A received `<>` with no name is nobody, so `From: <>` is no From address. With a name, it's an
  address that can't be sent to.
- The addresses that I list as mine are only compared, so one that can't be sent to isn't refused.
- A received id that's folded is joined up again. One with any other space in it is ignored, and so is
  one in a comment or in quotes. Of several ids in a Message-ID, the first counts.
- A received part is an attachment if it has a file's name, or any disposition but inline. So is all
  that's inside it.
- A received Date that's empty counts as none.
- A uuencoded file's mode is any octal number. A line of it is well formed if it has only characters
  from a space to a backquote, and just as many groups of four as its first character calls for.
