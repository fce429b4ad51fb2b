import mail_composer { Draft, Header, Mailbox, Picture, Problem, compose }
import extra/mime
import ./helpers { blank, composed, field_names, now, parsed, random, token, with_header }

test "a plain message" {
  draft = Draft {
    from: Mailbox("shop@example.com", "The Café"),
    reply_to: [Mailbox("help@example.com")],
    to: [Mailbox("ann@x.test", "Lee, Ann"), Mailbox("bo@x.test")],
    cc: [Mailbox("cy@x.test", "Cy")],
    bcc: [Mailbox("audit@example.com", "Audit")],
    subject: "Your receipt",
    text: "Thank you.\n",
  }

  expected = """
    Date: Wed, 06 Jan 2027 10:30:00 +0100
    From: =?utf-8?b?VGhlIENhZsOp?= <shop@example.com>
    Reply-To: help@example.com
    To: "Lee, Ann" <ann@x.test>, bo@x.test
    Cc: Cy <cy@x.test>
    Subject: Your receipt
    Message-ID: <{token}@example.com>
    MIME-Version: 1.0
    Content-Type: text/plain; charset=utf-8
    Content-Transfer-Encoding: 7bit

    Thank you.

    """

  message = compose(draft, now(), random, utc_offset: 60)
  expect message.text == expected.replace("\n", "\r\n")
  expect message.id == "<{token}@example.com>" and message.sender == "shop@example.com"
  expect message.recipients == ["ann@x.test", "bo@x.test", "cy@x.test", "audit@example.com"]
}

test "blind copies leave no trace in the message" {
  message = composed(Draft { ..blank(), bcc: [Mailbox(each("bo@x.test", "ann@x.test"), "Bo")] })
  expect message.text == composed(blank()).text
}

test "a blind copy that's also shown stays where it's shown, and is delivered to once" {
  shown = with_mailbox(each(Role.from, :reply_to, :to, :cc), Mailbox("bo@x.test"))
  message = composed(Draft { ..shown, bcc: [Mailbox("bo@x.test")] })
  expect message.text == composed(shown).text and message.text.contains(": bo@x.test\r\n")
  expect message.recipients.count(address => address == "bo@x.test") == 1
}

test "a message with only blind copies names nobody" {
  message = composed(Draft { ..blank(), to: [], bcc: [Mailbox("bo@x.test")] })
  expect parsed(message).headers.get_text("To") == "undisclosed-recipients:;"
  expect message.recipients == ["bo@x.test"] and not message.text.contains("bo@")
}

test "a message with a Cc and no To has no To field" {
  root = parsed(composed(Draft { ..blank(), to: [], cc: [Mailbox("cy@x.test")] }))
  expect root.headers.get_text("Cc") == "cy@x.test" and root.headers.get("To") is none
}

test "the sender is spelled as it is in the From field and the id" {
  message = composed(Draft { ..blank(), from: Mailbox("Jan..B@Müller.DE") })
  expect message.sender == `"Jan..B"@xn--mller-kva.de`
  expect parsed(message).headers.get_text("From") == message.sender
  expect message.id == "<{token}@xn--mller-kva.de>"
}

test "random bytes after the first 16 are ignored" {
  draft = Draft { ..blank(), text: "a", html: "b" }
  longer = concat([random, List.filled(each(1, 16, 1000), u8(255))])
  expect compose(draft, now(), longer) == composed(draft)
}

test "a subject keeps its spaces, and isn't decoded if it looks encoded" {
  subject = each("a  b", " a", "a ", " ", "a\tb", "=?utf-8?q?x?=", "x".repeat(1000))
  expect parsed(composed(Draft { ..blank(), subject })).headers.get_text("Subject") == subject
}

test "an address is delivered to once, however its domain is spelled" {
  cc = ["ann@X.TEST", "Ann@x.test", "jan@müller.de"].map(address => Mailbox(address))
  message = composed(Draft { ..blank(), cc, bcc: [Mailbox("jan@xn--mller-kva.de")] })
  expect message.recipients == ["ann@x.test", "Ann@x.test", "jan@xn--mller-kva.de"]
}

test "two spellings of one IP address are two recipients" {
  spellings: List<Text> = ["ann@[IPv6:::1]", "ann@[IPv6:0:0:0:0:0:0:0:1]"]
  to = spellings.map(address => Mailbox(address))
  expect composed(Draft { ..blank(), to }).recipients == spellings
}

test "a message needs a recipient, enough random bytes and a real date" {
  expect composed(Draft { ..blank(), to: [] }) fails :no_recipients
  expect compose(blank(), now(), random[..15]) fails :too_few_random_bytes
  expect compose(blank(), Moment.from_seconds(-3_000_000_000), random) fails :time_out_of_range
}

type Role = from | reply_to | to | cc | bcc

fn with_mailbox(role: Role, mailbox: Mailbox) -> Draft {
  match role {
    :from => Draft { ..blank(), from: mailbox }
    :reply_to => Draft { ..blank(), reply_to: [mailbox] }
    :to => Draft { ..blank(), to: [mailbox] }
    :cc => Draft { ..blank(), cc: [mailbox] }
    :bcc => Draft { ..blank(), bcc: [mailbox] }
  }
}

test "a bad address is refused wherever it is" {
  mailbox = Mailbox("a@x.test\r\nBcc: b@x.test")
  expect composed(with_mailbox(each(Role.all), mailbox)) fails :invalid_address(_)
}

test "an address that could route mail to another domain is refused wherever it is" {
  address = each("eve%evil.test@x.test", "evil.test!eve@x.test", `"eve@evil.test"@x.test`)
  expect composed(with_mailbox(each(Role.all), Mailbox(address))) fails :invalid_address(address)
}

test "a blind copy's name is never refused" {
  expect composed(with_mailbox(:bcc, Mailbox("bo@x.test", "Bo\r\n"))).recipients.has("bo@x.test")
}

test "a line break in a subject or a name is refused" {
  value = "Hi{each("\r\n", "\n", "\r", "\u{0}", "\u{85}")}Bcc: eve@x.test"
  role = each(Role.from, :reply_to, :to, :cc)
  expect composed(Draft { ..blank(), subject: value }) fails :control_character(_)
  expect composed(with_mailbox(role, Mailbox("a@x.test", value))) fails :control_character(_)
}

test "all of an application's own headers are written, in order, even if a name repeats" {
  headers: List<Header> = [
    Header { name: "X-Tag", value: "b" },
    Header { name: "in-reply-to", value: "<1@x.test>" },
    Header { name: "X-Tag", value: "a" },
    Header { name: "X-Empty", value: "" },
  ]
  expect composed(Draft { ..blank(), headers }).text
    .contains("\r\nX-Tag: b\r\nin-reply-to: <1@x.test>\r\nX-Tag: a\r\nX-Empty:\r\n")
}

test "an application's own header is encoded only if it isn't ASCII" {
  link = "<https://example.com/stop?{"x".repeat(200)}=?>"
  expect composed(with_header("List-Unsubscribe", link)).text
    .contains("\r\nList-Unsubscribe: {link}\r\n")
  expect composed(with_header("References", " <a@b> \t<c@d>")).text
    .contains("\r\nReferences: <a@b> <c@d>\r\n")
  expect parsed(composed(with_header("X-Shop", "Le Café"))).headers.get_text("X-Shop") == "Le Café"
}

test "an application's own header may hold words that it encoded itself" {
  expect composed(with_header("X-Shop", "Le  =?utf-8?q?Caf=C3=A9?=")).text
    .contains("\r\nX-Shop: Le =?utf-8?q?Caf=C3=A9?=\r\n")
}

test "an accented name in an application's own header leaves its address readable" {
  sender =
    parsed(composed(with_header("Sender", "Zoë Martin <zoe@example.org>"))).headers.get("Sender")
  expect mime.parse_mailboxes_strict(sender else panic("no Sender"))
    == [mime.Mailbox { name: "Zoë Martin", address: "zoe@example.org" }]
}

test "an accent in an unsubscribe link is refused, since encoding would hide the link" {
  links = "<https://example.com/stop?name=Zoë>, <mailto:stop@example.com>"
  expect composed(with_header("List-Unsubscribe", links)) fails :invalid_header("List-Unsubscribe")
}

test "an application's own header can't be one that the composer writes, or a Bcc" {
  mailboxes = blank().to
  pictures: List<Picture> = [Picture { id: "a", media_type: "image/png", bytes: [] }]
  full = composed(Draft { ..blank(), reply_to: mailboxes, cc: mailboxes, subject: "Hi", pictures })
  for name in "{field_names(parsed(full))} Bcc BCC Resent-Bcc".words() {
    expect composed(with_header(name, "eve@x.test")) fails :invalid_header(_)
  }
}

test "an application's own header can have any other name that RFC 5322 allows" {
  every_character = List.filled_by(94, n => "{Char(u8(33 + n))}").join("").replace(":", "")
  name = each("Sender", "Resent-To", "Content-Language", every_character)
  expect parsed(composed(with_header(name, "a"))).headers.get_text(name) == "a"
}

test "an application's own header can't start another, or overflow a line" {
  name = each("", " X", "Bcc ", "Bcc:X", "X\r\nBcc", "É", "X".repeat(998))
  expect composed(with_header(name, "a")) fails :invalid_header(_)
  expect composed(with_header("X", "a\r\nBcc: eve@x.test")) fails :control_character(_)
  expect composed(with_header("X", "a".repeat(998))) fails :invalid_header("X")
  expect composed(with_header("X".repeat(997), "a".repeat(997))) succeeds
}

fn explained(problem: Problem) -> Text { "{problem}" }

test explained {
  :no_recipients              => "the message has no recipients"
  :control_character("a\n")   => `"a\n" has a line break or another control character`
  :invalid_media_type("a\n")  => `"a\n" isn't a media type, such as image/png`
  :invalid_picture_id("a\n")  => `"a\n" can't be a picture's id`
  :repeated_picture_id("a\n") => `two pictures have the id "a\n"`
  :invalid_header("a\n")      => `the header "a\n" is reserved or malformed, or can't be folded or encoded`
  :too_few_random_bytes       => "a message needs 16 random bytes"
  :time_out_of_range          => "a message's date has to be in the years 1900 to 9999"
}

test "a problem is shown on one line" {
  expect "{Problem.invalid_address("a\nb")}" == `"a\nb" isn't an address that mail can be sent to`
}

table Piece | text: Str {
  word      | "Ann"
  space     | " "
  comma     | ","
  quote     | `"`
  backslash | `\`
  comment   | "(x)"
  address   | "<eve@x.test>"
  group     | ":;"
  encoded   | "=?utf-8?q?x?="
  accent    | "é"
  separator | "\u{2028}"
}

test "names read back as they were written, and add no address or field" (
  names: List<List<Piece>>,
) {
  cc = names.map(name => Mailbox("bo@x.test", "A{name.map(piece => piece.text).join("")}z"))
  if cc.is_empty() { return }

  message = composed(Draft { ..blank(), cc })
  root = parsed(message)
  found = mime.parse_mailboxes_strict(root.headers.get("Cc") else panic("no Cc"))
  expect found.map(mailbox => Mailbox(mailbox.address, mailbox.name)) == cc
  expect field_names(root)
    == "Date From To Cc Message-ID MIME-Version Content-Type Content-Transfer-Encoding"
}
