import extra/mime

fn encoded_body(text: Str, ends_message: Bool) -> (Encoding, Text) {
  encoded = encode_body(text, ends_message)
  (encoded.encoding, encoded.text)
}

test encoded_body {
  "", true                           => (:seven_bit, "")
  "a = b\n\tc\r\nd\re", false        => (:seven_bit, "a = b\r\n\tc\r\nd\r\ne")
  "Thank you\n", true                => (:seven_bit, "Thank you\r\n")
  "Thank you", true                  => (:quoted_printable, "Thank you=\r\n")
  "Votre reçu = ce message\n", false => (:quoted_printable, "Votre re=C3=A7u =3D ce message\r\n")
  "-- \nThe Shop\n", false           => (:quoted_printable, "--=20\r\nThe Shop\r\n")
  "before\u{0}after\n", false        => (:quoted_printable, "before=00after\r\n")
  "領収書\n", false                  => (:base64, "6aCY5Y+O5pu4DQo=\r\n")
}

test "a line is broken once it passes 76 characters, and never inside an escape" {
  x = "x".repeat(73)
  expect encoded_body("{x}abc\n", false) == (:seven_bit, "{x}abc\r\n")
  expect encoded_body("{x}abcd\n", false) == (:quoted_printable, "{x}ab=\r\ncd\r\n")
  expect encoded_body("{x}é\n", false) == (:quoted_printable, "{x}=\r\n=C3=A9\r\n")
}

test "the size of base64 is known without encoding it" {
  size = each(0..200)
  expect base64_lines(List.filled(size, u8(7))).size == base64_lines_size(size)
}

table Piece | text: Str {
  word      | "receipt"
  long_word | "abcdefghijklmnopqrstuvwxyzabcdefghijklmnopqrstuvwxyzabcdefghijklmnopqrstu"
  space     | " "
  tab       | "\t"
  equals    | "="
  accent    | "é"
  kanji     | "領収書"
  lf        | "\n"
  cr        | "\r"
}

fn with_mime_line_breaks(text: [u8]) -> List<u8> {
  var out = List<u8>()
  for at, b in text {
    if b == '\n' and text.get(at - 1) == '\r' { continue }
    if b is '\r' | '\n' { out.extend("\r\n") } else { out.push(b) }
  }

  out
}

test "text is sent in safe lines, and reads back" (
  pieces: List<Piece>,
  end: Text,
  ends_message: Bool,
) {
  text = pieces.map(piece => piece.text).join("") + end
  encoded = encode_body(text, ends_message)
  for line in encoded.text.split_text("\r\n") {
    expect line.size <= 76 and line == line.trim_end()
    expect line.bytes.all(b => b == '\t' or 32 <= b < 127)
  }

  if ends_message and not text.is_empty() { expect encoded.text.ends_with("\r\n") }

  message = "Content-Transfer-Encoding: {encoded.encoding.label}\r\n\r\n{encoded.text}"
  expect mime.parse(message, mime.Limits {}).0.decoded_body_strict() == with_mime_line_breaks(text)
}
