// Some of an application's own headers hold addresses, links or ids. A mail program looks for those
// before it decodes anything, so these tests read them from the field as it's sent.
import mail_composer
import extra/mime
import ./helpers { composed, parsed, with_header }

// In these, a name may come before the angle brackets.
const with_names: [Str] = [
  "Sender", "SENDER", "Author", "Resent-From", "Resent-Sender", "Resent-To", "Resent-Cc", "List-Id",
  "Disposition-Notification-To", "Return-Receipt-To", "Errors-To", "Mail-Followup-To",
  "Mail-Reply-To",
]

const without_names: [Str] = [
  "In-Reply-To", "References", "references", "Supersedes", "Resent-Message-ID", "Return-Path",
  "Delivered-To", "List-Unsubscribe", "List-Subscribe", "List-Help", "List-Post", "List-Owner",
  "List-Archive", "Archived-At", "Content-Location", "Content-Base", "Feedback-ID",
]

table Piece     | text: Str {
  word          | "Ann"
  accent        | "Zoë"
  long_accent   | "Александр Сергеевич Пушкин"
  space         | " "
  comma         | ","
  quote         | `"`
  backslash     | `\`
  comment       | "(é)"
  open          | "<"
  close         | ">"
  group         | "all:"
  bare          | "bo@x.test"
  bracketed     | "<cy@x.test>"
  accented_host | "<jan@müller.de>"
  accented_link | "<https://x.test/stop?name=Zoë>"
}

type Line = List<Piece> where it.size <= 6

fn joined(line: Line) -> Text { line.map(piece => piece.text).join("") }

// The field's value as it's sent, on one line.
fn value_as_sent(name: Str, value: Str) -> List<u8> {
  root = parsed(composed(with_header(name, value)))
  root.headers.get(name) else panic("the header is missing")
}

// Spaces are left out, since a run of them is sent as one.
fn addresses_in_value(value: [u8]) -> List<Text> {
  mime.parse_mailboxes_lossy(value).map(mailbox => mailbox.address.replace(" ", ""))
}

test "a header of addresses is refused, or has the addresses that it was given" (line: Line) {
  value = joined(line) + each("", " <di@x.test>")
  found = value_as_sent(each(with_names), value) catch mail_composer.Problem(problem) {
    expect problem is :invalid_header(_) and not value.is_ascii()
    return
  }

  expect addresses_in_value(found) == addresses_in_value(value)
}

test "a header of links or ids is sent as it's given, or refused if it has an accent" (line: Line) {
  name = each(without_names)
  value = joined(line)
  if value.is_ascii() {
    expect value_as_sent(name, value) == value.words().list().join(" ").into_bytes()
  } else {
    expect value_as_sent(name, value) fails :invalid_header(name)
  }
}

test "any accented name in quotes is accepted, and reads back beside its address" (line: Line) {
  name = "É{joined(line)}z"
  value = "\"{name.replace(`\`, `\\`).replace(`"`, `\"`)}\" <di@x.test>"
  expect mime.parse_mailboxes_strict(value_as_sent(each(with_names), value))
    == [mime.Mailbox { name, address: "di@x.test" }]
}

fn sender(value: Str) -> Text? {
  value_as_sent("Sender", value).into_text() catch mail_composer.Problem(_) { none }
}

test sender {
  " Zoë J. Martin<z@x.test> " => "=?utf-8?q?Zo=C3=AB_J=2E_Martin?= <z@x.test>"
  `"Zoë" <z@x.test>`          => "=?utf-8?q?Zo=C3=AB?= <z@x.test>"
  "Zoë"                       => none
  "Zoë <z@x.test"             => none
  "Zoë <z@x.test>>"           => none
  "Zoë <zoë@x.test>"          => none
  "jan@müller.de"             => none
  "Martin, Zoë <z@x.test>"    => none
  "a@x.test, Zoë <z@x.test>"  => none
  `"A" <a@x>, "Zoë" <z@x>`    => none
  `"Zoë\" <z@x.test>`         => none
}
