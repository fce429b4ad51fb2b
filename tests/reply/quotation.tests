import mail_composer { Draft, reply }
import ../helpers { composed, outline, parsed }
import ./samples { answer, from_ann, from_zoe, to_all }

// The only body that a reader finds once the draft is composed, with LF for each CR LF.
fn body(draft: Draft, media_type: Str = "text/plain") -> Text {
  root = parsed(composed(draft))
  expect outline(root) == media_type
  root.text_strict().replace("\r\n", "\n")
}

fn html_reply(received: Str, html: Str) -> Text {
  body(reply(received, Draft { ..answer(), text: "", html }), "text/html")
}

// A multipart with its header. Its subtype is its boundary too.
fn multipart(subtype: Str, parts: [Text]) -> Text {
  inside = parts.map(one => "--{subtype}\n{one}\n").join("")
  "Content-Type: multipart/{subtype}; boundary={subtype}\n\n{inside}--{subtype}--\n"
}

// What my text gains from a message with this content, after the heading.
fn quoted(content: Str) -> Text {
  body(reply("From: z@x\n{content}", answer()))
    .trim_prefix("Voici.")
    .trim_prefix("\n\nz@x wrote:\n")
}

const notes = "Content-Type: text/plain\nContent-Disposition: attachment\n\nNotes"
const page = "Content-Type: text/html\n\n<p>Page</p>"
const hello = "Content-Type: text/plain\n\nHello"

test "my text gains the heading and the quoted lines, unless I turn that off" {
  received = from_zoe()
  expect body(reply(received, answer())) == """
    Voici.

    On Tue, 5 Jan 2027 10:00:00 +0100, Zoë wrote:
    > Où est-il ?
    >
    >> Merci

    """
  expect body(reply(received, answer(), quote: false)) == "Voici."
}

test "one empty line follows my text, whichever line break it ends in" {
  draft = Draft { ..answer(), text: "a{each("", "\n", "\r", "\r\n")}" }
  expect body(reply(from_zoe(["Date"], "b"), draft)) == "a\n\nZoë wrote:\n> b\n"
}

fn heading(fields: Str) -> Text { body(reply("{fields}\n\nHi", answer())).lines()[2] }

test heading {
  "From: help@example.com\nTo: zoe@example.org"  => "help@example.com wrote:"
  "From: a@x, Bo <b@x>\nReply-To: Cy <c@x>"      => "a@x wrote:"
  "From: =?utf-8?q?A=0Ab?= <a@x>\nDate: \u{1}"   => "A b wrote:"
  "From: \" \" <a@x>\nDate: 5\tJan\r\u{1b}2027 " => "On 5 Jan  2027, a@x wrote:"
  "From: a\rb@x\nReply-To: c@x"                  => "a b@x wrote:"
}

test quoted {
  "\n\na\r\rb\r\n >c\n \n\r\n\r"     => ">\n> a\n>\n> b\n>  >c\n>  \n"
  "\n\n\r\n\r"                       => ""
  ""                                 => ""
  page                               => ""
  notes                              => ""
  "Content-Type: text/plain; charset=koi8-r\nContent-Transfer-Encoding: base64\n\n5ME=" => "> Да\n"
  "Content-Type: text/plain; charset=utf-8\nContent-Transfer-Encoding: base64\n\nYf8=" => "> a\u{fffd}\n"
  "Content-Disposition: INLINE\n\na" => "> a\n"
  "\na\nbegin 644 cat.txt\n#0V%T\n`\nend\nb\n" => "> a\n> b\n"
}

test "the first plain text is quoted, even if it's empty" {
  expect quoted(multipart("mixed", [notes, multipart("alternative", [hello, page])])) == "> Hello\n"
  expect quoted(multipart(each("mixed", "alternative"), [page, hello, "\nLater"])) == "> Hello\n"
  expect quoted(multipart("mixed", ["Content-Type: text/plain\n\n", hello])) == ""
}

test "HTML, files and attached messages are never quoted" {
  other = each(
    "Content-Type: message/rfc822\n\nFrom: a@x\n{hello}",
    multipart("digest", ["\nFrom: a@x\n{hello}"]),
    "Content-Disposition: Attachment\n{multipart("alternative", [hello, page])}",
    "Content-Disposition: inline; filename=a.txt\n\nHello",
    "Content-Type: text/plain; name*=klingon''a\n\nHello",
  )
  expect quoted(multipart("mixed", [notes, page, other])) == ""
}

test "any disposition but inline makes a part an attachment, and an empty name doesn't" {
  (field, text) = each(
    ("Content-Disposition: form-data", "Second"),
    (`Content-Type: text/plain; name=""`, "First"),
  )
  parts = "--b\n{field}\n\nFirst\n--b\n\nSecond\n--b--\n"
  received = from_ann(["Content-Type: multipart/mixed; boundary=b"], parts)
  expect to_all(received).text == "Voici.\n\nann@example.org wrote:\n> {text}\n"
}

test "my HTML gains the quotation, with no markup from the received message" {
  received = from_zoe(["Date"], "</blockquote>a&b\rc\n\n\n")
  expect html_reply(received, "<BODY>Voici.</BODY>")
    == `<BODY>Voici.<p>Zoë wrote:</p><blockquote type="cite">&lt;/blockquote&gt;a&amp;b<br>c</blockquote></BODY>`

  expect html_reply("From: \"<b>\" <z@x>\nDate: &lt;\n\n> \"a\"", "é")
    == `é<p>On &amp;lt;, &lt;b&gt; wrote:</p><blockquote type="cite">&gt; "a"</blockquote>`
}

test "the quotation goes before the last </body>" {
  expect html_reply("From: z@x\n\na", "İ</body></Body></html>")
    == `İ</body><p>z@x wrote:</p><blockquote type="cite">a</blockquote></Body></html>`
}

test "a body that I left empty stays empty" {
  (text, html) = (each("", "a"), each("", "b"))
  draft = reply(from_zoe(), Draft { ..answer(), text, html })
  expect draft.text.contains("Merci") == (text != "") and draft.text.is_empty() == (text == "")
  expect draft.html.contains("Merci") == (html != "") and draft.html.is_empty() == (html == "")
}
