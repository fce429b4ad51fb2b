// Some readers give a value back with a space before it if it starts on the line after its name.
import mail_composer { Attachment, Draft, Header, Mailbox }
import ./helpers { blank, composed, token }

fn with_header(name: Str, value: Str) -> Text {
  composed(Draft { ..blank(), text: "Hi\n", headers: [Header { name, value }] }).text
}

// True if the text has these lines, one after another, and the next line isn't part of their field.
fn has_field(text: Str, lines: [Str]) -> Bool {
  text.cut_text("\r\n{lines.join("\r\n")}\r\n").1 is some(rest) and not rest.starts_with(" ")
}

test "a long id and a long media type start on the lines with their names" {
  domain = "notifications.cafe-du-coin.example.com"
  media_type = "application/vnd.openxmlformats-officedocument.spreadsheetml.sheet"
  attachments: List<Attachment> = [Attachment { file_name: "a.xlsx", bytes: [1], media_type }]
  text = composed(Draft {
    ..blank(),
    from: Mailbox("receipts@{domain}"),
    text: "Hi\n",
    attachments,
  }).text

  expect has_field(text, ["Message-ID: <{token}@{domain}>"])
  expect has_field(text, ["Content-Type: {media_type}"])
}

test "the word after a long first word is on the next line" {
  first = "<{"a".repeat(70)}@x.test>"
  text = with_header("References", "{first} <b@x.test>")
  expect has_field(text, ["References: {first}", " <b@x.test>"])
}

test "a first word goes on the next line if the name's would pass 998 bytes" {
  fits = "x".repeat(992)
  expect has_field(with_header("X-Id", fits), ["X-Id: {fits}"])
  expect has_field(with_header("X-Id", "{fits}x"), ["X-Id:", " {fits}x"])
}

test "an encoded first word goes on the next line if the name's would pass 76 characters" {
  name = "X-{"n".repeat(40)}"
  text = with_header(name, "é".repeat(30))
  expect text.lines().has("{name}:") and text.lines().all(line => line.size <= 76)
}
