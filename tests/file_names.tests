// Applications pass on file names that their own users chose.
import mail_composer { Draft }
import extra/mime
import ./helpers { FilePlace, blank, composed, file_header, parsed, with_file }

fn header_of(place: FilePlace, file_name: Str, media_type: Str) -> mime.Headers {
  file_header(with_file([1], media_type, file_name, place: place))
}

// The name that a reader gets, before it makes that safe to save.
fn read_back(place: FilePlace, file_name: Str) -> Text? {
  header_of(place, file_name, "image/png").param_strict("Content-Disposition", "filename")
}

test "a name with a direction override is refused" {
  name = "bill{each("\u{202e}", "\u{202d}")}fdp.exe"
  expect read_back(each(FilePlace.all), name) fails :control_character(name)
}

test "a name with a slash, dots or a direction mark reads back as it's given" {
  name = each("Invoice 2027/001.pdf", "../../.bashrc", "\u{200f}scan.pdf")
  expect read_back(each(FilePlace.all), name) == name
}

test "a subject or a person's name may have a direction override" {
  value = "a{each("\u{202e}", "\u{202d}")}b"
  var draft = Draft { ..blank(), subject: value }
  draft.from.name = value
  headers = parsed(composed(draft)).headers
  expect headers.get_text("Subject") == value
  expect headers.get_text("From") == "{value} <shop@example.com>"
}

// Each character that affects direction, and what changes the form that a name is written in.
table Piece              | text: Str                          | is_refused: Bool {
  word                   | "bill.pdf"                         | false
  long_word              | "abcdefghijklmnopqrstuvwxyzabcdefghijklmnopqrstuvwxyzabcdefghijklm" | false
  hebrew                 | "חשבונית"                          | false
  marks                  | "\u{200e}\u{200f}\u{61c}"          | false
  embeddings             | "\u{202a}\u{202b}\u{202c}"         | false
  isolates               | "\u{2066}\u{2067}\u{2068}\u{2069}" | false
  narrow_space           | "\u{202f}"                         | false
  escaped                | "%E2%80%AE"                        | false
  left_to_right_override | "\u{202d}"                         | true
  right_to_left_override | "\u{202e}"                         | true
  control                | "\u{1b}"                           | true
}

type Name = List<Piece> where 1 <= it.size <= 4

test "any name reads back as it's given, or is refused for an override or a control" (
  pieces: Name,
) {
  name = pieces.map(piece => piece.text).join("")
  place = each(FilePlace.all)
  if pieces.any(piece => piece.is_refused) {
    expect read_back(place, name) fails :control_character(name)
  } else {
    expect read_back(place, name) == name
  }
}

test "a media type with an encoded name is refused" {
  parameters = each(
    "name*=utf-8''bill%E2%80%AEfdp.exe",
    "name*0*=utf-8''bill%E2%80; name*1*=%AEfdp.exe",
    `NAME="=?utf-8?q?bill=E2=80=AEfdp.exe?="`,
    "filename*=utf-8''re%C3%A7u.pdf",
  )
  given = "application/octet-stream; {parameters}"
  expect header_of(each(FilePlace.all), each("", "a.pdf"), given) fails :invalid_media_type(given)
}

test "a media type keeps a plain name, and any other parameter that's encoded" {
  given = "application/octet-stream; {each(`name="bill.pdf"`, "title*=utf-8''re%C3%A7u")}"
  expect header_of(each(FilePlace.all), each("", "a.pdf"), given).get("Content-Type") == given.bytes
}

table Key    | text: Str  | is_name: Bool {
  lower_name | "name"     | true
  upper_name | "NAME"     | true
  filename   | "FileName" | true
  title      | "title"    | false
  longer     | "names"    | false
  prefixed   | "x-name"   | false
}

// Ways to try to put U+202E in a parameter called KEY.
table Form      | text: Str                            | is_encoded: Bool {
  escaped       | "KEY=a%E2%80%AEb"                    | false
  utf7          | `charset=utf-7; KEY="a+IC4-*"`       | false
  utf16         | `charset=utf-16le; KEY=". a. "`      | false
  extended      | "KEY*=utf-8''a%E2%80%AEb"            | true
  other_charset | "KEY*=utf-16be'en'%20%2E"            | true
  sections      | "KEY*1*=%AEb;KEY*0*=utf-8''a%E2%80"  | true
  word          | `KEY="a =?utf-8?b?4oCu?="`           | true
  split_word    | `KEY*0="="; KEY*1="?utf-8?b?4oCu?="` | true
}

type Parameters = List<(Key, Form)> where it.size <= 3

test "no media type gives a file a name with an override" (
  parameters: Parameters,
  place: FilePlace,
) {
  written = parameters.map(((key, form)) => form.text.replace("KEY", key.text))
  given = "{each("application/pdf", "text/plain", "message/rfc822")}; {written.join("; ")}"
  has_encoded_name = parameters.any(((key, form)) => key.is_name and form.is_encoded)
  header = header_of(place, "", given) catch problem {
    expect has_encoded_name and problem == :invalid_media_type(given)
    return
  }

  name = header.param_strict("Content-Type", each("name", "filename")) else ""
  expect not name.contains("\u{202e}")
  expect not has_encoded_name
}
