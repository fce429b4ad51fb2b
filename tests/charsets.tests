// A reader takes a text file for ASCII unless its part names a charset.
import extra/mime
import ./helpers { FilePlace, file_header, with_file }

// True if a file of type `given` is sent with just that `label`, on one line.
fn is_labeled(bytes: [u8], given: Str, label: Str) -> Bool {
  file_header(with_file(bytes, given)).raw.starts_with("Content-Type: {label}\r\n")
}

test "a UTF-8 text file with no charset is labeled utf-8" {
  expect is_labeled("Zoë,3 €", "text/csv", "text/csv; charset=utf-8")
  expect is_labeled("Zoë,3 €", "Text/CSV; header=absent", "text/csv; header=absent; charset=utf-8")
}

test "a charset inside another parameter's value isn't the file's" {
  given = `text/plain; note="charset=x"`
  expect is_labeled("Zoë", given, "{given}; charset=utf-8")
}

test "a file that has a charset, isn't text, is ASCII or isn't UTF-8 keeps its label" {
  given = each("text/csv; CHARSET=windows-1252", "application/json")
  expect is_labeled("Zoë,3 €", given, given)
  expect is_labeled("Zoe,3", "text/csv", "text/csv")
  expect is_labeled([0x5a, 0x6f, 0xeb], "text/csv", "text/csv")
}

// The media type and the encoding that a file with an accent is sent with.
fn label_and_encoding(media_type: Str) -> (Text?, Text?) {
  headers = file_header(with_file("Zoë Martin,4.50\r\n", media_type, text: ""))
  (headers.get_text("Content-Type"), headers.get_text("Content-Transfer-Encoding"))
}

test label_and_encoding {
  "text/csv; NAME=a.csv"  => ("text/csv; NAME=a.csv; charset=utf-8", "quoted-printable")
  "text/csv; charset*x=a" => ("text/csv; charset*x=a", "quoted-printable")
  "a/b; x*=utf-8''a%5C"   => ("a/b; x*=utf-8''a%5C", "base64")
}

test "a parameter's value can't have a semicolon, even in quotes" {
  given = `text/csv; note="a;b"`
  expect label_and_encoding(given) fails :invalid_media_type(given)
}

table Essence | text: Str          | is_text: Bool {
  csv         | "text/csv"         | true
  shouted     | " TEXT/X-Anything" | true
  json        | "application/json" | false
  look_alike  | "texts/plain"      | false
  subtype     | "application/text" | false
}

// The starred forms are RFC 2231's.
table Parameter | text: Str                      | is_charset: Bool {
  other         | "header=absent"                | false
  in_value      | `note="charset=x"`             | false
  longer_name   | "charsets=x"                   | false
  prefixed_name | "x-charset=x"                  | false
  plain         | "charset=latin1"               | true
  shouted       | `CharSet="us-ascii"`           | true
  empty         | `charset=""`                   | true
  encoded       | "charset*=us-ascii''latin1"    | true
  sections      | "charset*0=lat; CHARSET*1=in1" | true
}

table Piece | bytes: [u8]        | is_utf8: Bool {
  word      | "Zoe,3\r\n"        | true
  accent    | "ë"                | true
  emoji     | "🧾"               | true
  mark      | "\u{feff}"         | true
  latin1    | [0xeb]             | false
  cut_off   | [0xe2, 0x82]       | false
  surrogate | [0xed, 0xa0, 0x80] | false
}

type Parameters = List<Parameter> where it.size <= 2
type Pieces = List<Piece> where it.size <= 3

test "any file has the label that it was given, and utf-8 just if its accents need that" (
  parameters: Parameters,
  pieces: Pieces,
) {
  essence = each(Essence.all)
  given = essence.text + parameters.map(parameter => "; {parameter.text}").join("")
  has_accents = pieces.all(piece => piece.is_utf8) and pieces.any(piece => piece != :word)
  needs_charset =
    essence.is_text and has_accents and not parameters.any(parameter => parameter.is_charset)

  bytes = pieces.flat_map(piece => copy piece.bytes)
  place = each(FilePlace.all)
  file_name = if place == :attachment { "a" } else { "" }
  headers = file_header(with_file(bytes, given, file_name, text: "", place: place))
  label = given.replace(essence.text, essence.text.trim().lower_ascii())
  expect headers.get_text("Content-Type")
    == if needs_charset { "{label}; charset=utf-8" } else { label }
}

test "a text file gets its charset even if its type ends in the longest word that fits a line" {
  size = each(981..=997)
  given = each("text/{"x".repeat(size - 5)}", "text/csv; a={"x".repeat(size - 2)}")
  as_given = mime.Headers.parse("Content-Type: {given}\r\n")
  headers = file_header(with_file("Zoë", given, text: ""))
  expect headers.content_type() == as_given.content_type()
  expect headers.params("Content-Type") == as_given.params("Content-Type") + [("charset", "utf-8")]
}
