import codec
import extra/mime
import ./field { Field }

test "plain text is left alone" {
  expect unstructured("Your receipt (#42)") == ["Your", "receipt", "(#42)"]
  expect unstructured("").is_empty()
}

test "text gets the shorter of the two encodings" {
  expect unstructured("Votre reçu du mois") == ["=?utf-8?q?Votre_re=C3=A7u_du_mois?="]
  expect unstructured("領収書") == ["=?utf-8?b?6aCY5Y+O5pu4?="]
}

test "text that a reader would trim or decode is encoded" {
  text = each(" a", "a ", "a  b", "a\tb", "=?utf-8?q?a?=", "x".repeat(67))
  expect unstructured(text).all(word => word.starts_with("=?utf-8?"))
  expect mime.decode_header_text(unstructured(text).join(" ")) == text
}

test "a name is quoted only if it has punctuation" {
  expect phrase("Ann O'Neil").join(" ") == "Ann O'Neil"
  expect phrase("Lee, Ann").join(" ") == `"Lee, Ann"`
  expect phrase(`Ann "A\B" <x@y.test>`).join(" ") == `"Ann \"A\\B\" <x@y.test>"`
  expect phrase("Léger, Anne-Marie") == ["=?utf-8?q?L=C3=A9ger=2C_Anne-Marie?="]
}

test "each encoded word holds whole characters, and fits after a field's name" {
  text = "x".repeat(each(0, 1, 2, 3, 300)) + each("é", "領", "🧾").repeat(40)
  words = unstructured(text)
  expect words.all(word => word.size <= 66)
  expect words.map(word => mime.decode_header_text(word)).join("") == text
}

// extra/mime takes a U+FEFF at the start of an encoded word for a byte order mark, and drops it.
// This decoder keeps every byte.
fn decoded_word(word: Str) -> List<u8>? {
  inside = try (try word.strip_prefix("=?utf-8?")).strip_suffix("?=")
  if inside.strip_prefix("b?") is some(payload) { return codec.from_base64(payload) }

  (try inside.strip_prefix("q?")).replace("_", " ").replace("=", "%").bytes.percent_decode()
}

test "a byte order mark is kept" { expect unstructured("\u{feff}") == ["=?utf-8?b?77u/?="] }

test "any text reads back as it was written" (pieces: List<Text>) {
  subject = pieces.join(" ")
  words = unstructured(subject)
  expect Field("Subject", words).text.lines().all(line => line.size <= 76)

  if words.any(word => word.contains("=?")) {
    expect words.flat_map(word => decoded_word(word) else panic("bad word")) == subject.bytes
  } else {
    expect words.join(" ") == subject
  }
}

test "a name is quoted for each of RFC 5322's special characters, and no other" {
  name = "a{Char(u8(each(0x21..0x7f)))}b"
  expect phrase(name)[0].starts_with(`"`) == `()<>[]:;@\,."`.has(name[1])
}

test "a Q-encoded word has only the characters that RFC 2047 allows in a name" {
  name = "é{Char(u8(each(0x20..0x7f)))}{"a".repeat(20)}"
  [word] = phrase(name) else panic("it fits in one word")
  payload = word.strip_prefix("=?utf-8?q?")?.strip_suffix("?=") else panic("Q is shorter")
  expect payload.bytes.all(b => b.is_letter() or b.is_digit() or "!*+-/=_".has(b))
  expect mime.decode_header_text(word) == name
}
