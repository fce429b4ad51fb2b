// A text file is sent as a body would be, but keeps its exact bytes.
import codec
import mail_composer { Draft, Message }
import extra/mime
import ./helpers { composed, parsed, token, with_file }

const orders = "id,total\r\n7,4.50\r\n"

fn last_part(message: Message) -> mime.Part {
  root = parsed(message)
  root.parts.last() else root
}

// The last part's transfer encoding, and its content as it stands in the message.
fn encoding_and_content(message: Message) -> (Text, Text) {
  file = last_part(message)
  encoding = file.headers.get_text("Content-Transfer-Encoding") else panic("no encoding")
  (encoding, file.body.utf8_lossy())
}

// How a text file with this content is encoded, after a body.
fn encoded_file(text: Str) -> (Text, Text) {
  message = composed(with_file(text))
  expect last_part(message).decoded_body_strict() == text.bytes
  encoding_and_content(message)
}

test "a plain text file is in the message word for word, and is still an attachment" {
  message = composed(with_file(orders, each("text/csv", "TEXT/CSV"), "orders.csv"))
  expect encoding_and_content(message) == ("7bit", orders)
    and message.text.contains("\r\n\r\n{orders}")

  file = last_part(message)
  expect file.headers.get_text("Content-Type") == "text/csv"
  expect file.headers.get_text("Content-Disposition") == `attachment; filename="orders.csv"`
}

test "a text file with an accent is in quoted-printable, and has its charset" {
  message = composed(with_file("name,total\r\nZoë Martin,4.50\r\n"))
  expect encoding_and_content(message)
    == ("quoted-printable", "name,total\r\nZo=C3=AB Martin,4.50\r\n")
  expect last_part(message).headers.get_text("Content-Type") == "text/csv; charset=utf-8"
}

test "the shorter encoding is used, and quoted-printable wins a tie" {
  expect encoded_file("領収書\r\n") == ("base64", "6aCY5Y+O5pu4DQo=\r\n")
  expect encoded_file("Zoë\r\n") == ("quoted-printable", "Zo=C3=AB\r\n")
}

test "a line that ends in a space or passes 76 characters is encoded" {
  x = "x".repeat(75)
  expect encoded_file("total \r\n") == ("quoted-printable", "total=20\r\n")
  expect encoded_file("{x}x\r\n") == ("7bit", "{x}x\r\n")
  expect encoded_file("{x}xx\r\n") == ("quoted-printable", "{x}=\r\nxx\r\n")
}

test "a file needs a last line break only if it ends the message" {
  expect encoded_file("paid") == ("7bit", "paid")
  expect encoded_file("") == ("7bit", "")
  expect encoding_and_content(composed(with_file("", text: ""))) == ("7bit", "")

  alone = with_file("paid", text: "")
  expect encoding_and_content(composed(alone)) == ("quoted-printable", "paid=\r\n")
  expect composed(alone).text.ends_with("\r\n\r\npaid=\r\n")

  two = Draft { ..alone, attachments: alone.attachments + alone.attachments }
  expect encoding_and_content(composed(two)) == ("7bit", "paid")
}

test "a file that isn't UTF-8, isn't text or is a picture is in base64" {
  expect encoding_and_content(composed(with_file([0x5a, 0x6f, 0xeb, 0x0d, 0x0a])))
    == ("base64", "Wm/rDQo=\r\n")

  encoded = "aWQsdG90YWwNCjcsNC41MA0K\r\n"
  other_type = each("application/json", "texts/csv", "application/text")
  expect encoding_and_content(composed(with_file(orders, other_type))) == ("base64", encoded)

  expect encoding_and_content(composed(with_file(orders, place: :picture_alone)))
    == ("base64", encoded)
}

test "a lone LF or CR isn't turned into CR LF, as a body's is" {
  expect encoded_file("INV-1001 was paid\nINV-1002 is late\n")
    == ("quoted-printable", "INV-1001 was paid=0A=\r\nINV-1002 is late=0A=\r\n")
  expect encoded_file("INV-1001 was paid\rINV-1002 is late\r\r\n")
    == ("quoted-printable", "INV-1001 was paid=0D=\r\nINV-1002 is late=0D\r\n")
  expect encoded_file("1\n2\n3\n") == ("base64", "MQoyCjMK\r\n")
}

test "a search finds each line of a log, however its lines end" {
  lines = List.filled_by(100, n => "09:30 INV-{1000 + n} was paid")
  message = composed(with_file(lines.join(each("\r\n", "\n", "\r"))))
  for line in lines { expect message.text.contains("\r\n{line}") }
}

test "a text file that holds the boundary can't start a part" {
  text = "--=_mixed_{token}\r\nContent-Type: text/html\r\n\r\n--=_mixed_{token}0--"
  message = composed(with_file(text))
  root = parsed(message)
  expect root.headers.param_strict("Content-Type", "boundary") == "=_mixed_{token}1"
  expect root.parts.size == 2 and encoding_and_content(message) == ("7bit", text)
}

// What a relay or a reader could change, or take for an escape or a boundary.
table Piece | text: Str {
  word      | "INV-1001,4.50"
  long_word | "abcdefghijklmnopqrstuvwxyzabcdefghijklmnopqrstuvwxyzabcdefghijklmnopqrstuvw"
  space     | " "
  tab       | "\t"
  equals    | "="
  escape    | "=0A"
  dot       | "."
  boundary  | "--=_mixed_000102030405060708090a0b0c0d0e0f"
  nul       | "\u{0}"
  delete    | "\u{7f}"
  mark      | "\u{feff}"
  accent    | "ë"
  crlf      | "\r\n"
  lf        | "\n"
  cr        | "\r"
}

fn can_go_as_it_is(text: Str, is_alone: Bool) -> Bool {
  lines = text.split_text("\r\n")
  if is_alone and lines.last() != "" { return false }

  lines.all(
    line => line.size <= 76
      and line == line.trim_end()
      and line.bytes.all(b => b == '\t' or 32 <= b < 127)
  )
}

// A plain model of quoted-printable, which makes one pass over the whole file.
fn in_quoted_printable(bytes: [u8]) -> Text {
  var done = "", line = ""
  for at, b in bytes {
    if bytes[at..].starts_with("\r\n") { continue }
    if bytes[..at + 1].ends_with("\r\n") {
      done.add("{replace(edit line, "")}\r\n")
      continue
    }

    ends_line = at == bytes.size - 1 or bytes[at + 1..].starts_with("\r\n")
    is_literal = (33 <= b <= 126 and b != '=') or (b is ' ' | '\t' and not ends_line)
    written = if is_literal { "{Char(b)}" } else { "={b.hex(2).upper_ascii()}" }
    if line.size + written.size > 75 or line.ends_with("=0A") or line.ends_with("=0D") {
      done.add("{replace(edit line, "")}=\r\n")
    }

    line.add(written)
  }

  if line.is_empty() { done } else { "{done}{line}=\r\n" }
}

fn expect_the_rule(text: Str, is_alone: Bool) {
  message = composed(with_file(text, text: if is_alone { "" } else { "Hello" }))
  base64 = codec.base64(text).bytes.chunks(76).map(line => "{line.utf8_lossy()}\r\n").join("")
  printable = in_quoted_printable(text)
  expect last_part(message).decoded_body_strict() == text.bytes
  expect last_part(message).body.size <= base64.size

  if can_go_as_it_is(text, is_alone) {
    expect encoding_and_content(message) == ("7bit", text) and message.text.contains(text)
  } else if printable.size <= base64.size {
    expect encoding_and_content(message) == ("quoted-printable", printable)
  } else {
    expect encoding_and_content(message) == ("base64", base64)
  }
}

test "any text file is sent by the rule, and decodes to its exact bytes" (
  pieces: List<Piece>,
  end: Text?,
  is_alone: Bool,
) {
  expect_the_rule(pieces.map(piece => piece.text).join("") + (end else ""), is_alone)
}

test "every file of three pieces is sent by the rule" {
  start = each(Piece.all).text + each(Piece.all).text
  for end in Piece.all {
    for is_alone in [false, true] { expect_the_rule(start + end.text, is_alone) }
  }
}
