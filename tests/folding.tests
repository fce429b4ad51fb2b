// Some readers give a value back with a space before it if it starts on the line after its name.
import mail_composer { Attachment, Draft, Header, Mailbox, Picture }
import extra/mime
import ./helpers { blank, composed, parsed, token, with_header }

// True if the text has these lines, one after another, and the next line isn't part of their field.
fn has_field(text: Str, lines: [Str]) -> Bool {
  text.cut_text("\r\n{lines.join("\r\n")}\r\n").1 is some(rest) and not rest.starts_with(" ")
}

test "a long id and a long media type start on the lines with their names" {
  domain = "notifications.cafe-du-coin.example.com"
  media_type = "application/vnd.openxmlformats-officedocument.spreadsheetml.sheet"
  attachments: List<Attachment> = [Attachment { file_name: "a.xlsx", bytes: [1], media_type }]
  text = composed(Draft {
    ..blank(),
    from: Mailbox("receipts@{domain}"),
    text: "Hi\n",
    attachments,
  }).text

  expect has_field(text, ["Message-ID: <{token}@{domain}>"])
  expect has_field(text, ["Content-Type: {media_type}"])
}

test "the word after a long first word is on the next line" {
  first = "<{"a".repeat(70)}@x.test>"
  text = composed(with_header("References", "{first} <b@x.test>")).text
  expect has_field(text, ["References: {first}", " <b@x.test>"])
}

test "a first word goes on the next line if the name's would pass 998 bytes" {
  fits = "x".repeat(992)
  expect has_field(composed(with_header("X-Id", fits)).text, ["X-Id: {fits}"])
  expect has_field(composed(with_header("X-Id", "{fits}x")).text, ["X-Id:", " {fits}x"])
}

test "an encoded first word goes on the next line if the name's would pass 76 characters" {
  name = "X-{"n".repeat(40)}"
  text = composed(with_header(name, "é".repeat(30))).text
  expect text.lines().has("{name}:") and text.lines().all(line => line.size <= 76)
}

// Checks every fold in the header of the entity and of its parts, from the text alone. No word here
// has a space inside it.
fn expect_right_folds(entity: mime.Part) {
  for field in entity.headers.fields() {
    lines = field.raw.utf8_lossy().lines()
    for at, line in lines {
      words = line.words().list()
      is_first_word = at == 0 and words.size == 2 and not words[1].starts_with("=?")
      expect line.size <= 76 or words.size == 1 or is_first_word
      if at == 0 { continue }

      follows_name = lines[at - 1] == "{field.name}:"
      limit = if follows_name and not words[0].starts_with("=?") { 998 } else { 76 }
      expect lines[at - 1].size + 1 + words[0].size > limit
    }
  }

  for inner in entity.parts { expect_right_folds(inner) }
}

test "each field that can hold a long word is folded just where it has to be" {
  long = "x".repeat(each(1..=80) + each(0, 910))
  address = "{long.first_bytes(64)}@{long.first_bytes(63)}.test"
  mailboxes = [Mailbox(address), Mailbox(address, "Zoë")]
  expect_right_folds(parsed(composed(Draft {
    from: Mailbox(address),
    reply_to: mailboxes,
    to: mailboxes,
    cc: mailboxes.reversed(),
    subject: long,
    html: "a",
    pictures: [Picture { id: long, media_type: "image/{long}", bytes: [1], file_name: long }],
    attachments: [Attachment { file_name: "a", media_type: "text/{long}", bytes: "é" }],
    headers: [
      Header { name: "In-Reply-To", value: "<{long}>" },
      Header { name: long + "-X", value: "é" },
    ],
  })))
}

table Start | text: Str {
  plain     | "<"
  encoded   | "=?"
  inside    | "a=?"
}

type Length = Int where 0 <= it <= 80
type Words = List<(Start, Length)> where it.size <= 4

test "any header of my own is folded just where it has to be" (name_size: Length, words: Words) {
  name = "X{"n".repeat(name_size + each(0, 910))}"
  value = words.map(((start, size)) => start.text + "x".repeat(size)).join(" ")
  root = parsed(composed(with_header(name, value)))
  expect root.headers.get(name) == value.bytes
  expect_right_folds(root)
}
