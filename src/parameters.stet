// Media types and file names, which go in fields of the form "value; name=value".
import ./field { Word, fold_width }

// The characters of RFC 2045's tokens.
const token_chars = ascii_set_where(c => '!' <= c <= '~' and not `()<>@,;:\"/[]?=`.has(c))

// The characters that can go between quotes. Readers disagree about backslashes, so none is
// written.
const quotable_chars = ascii_set_where(c => ' ' <= c <= '~' and c is not '"' | '\\')

// A parameter this long fits on a line, with a space before it and a semicolon after it.
const max_parameter_size = fold_width - 2

// `essence` is the type and subtype in lower case, such as text/csv. `words` has the parameters
// too.
pub type MediaType { pub readonly essence: Text, pub readonly words: List<Word> }

// Reads a media type such as "application/pdf" or "text/csv; charset=utf-8".
pub fn MediaType.parse(given: Str) -> MediaType? {
  (first, rest) = given.cut(';')
  essence = first.trim_chars(" ").lower_ascii()
  (main_type, subtype) = essence.cut('/')
  if not (is_token(main_type) and is_token(try subtype)) { return none }

  var pieces: List<Text> = [essence]
  for piece in (rest else "").split(';') {
    parameter = piece.trim_chars(" ")
    if parameter.is_empty() { continue }

    (name, value) = parameter.cut('=')
    if not (is_token(name) and is_value(try value)) or is_encoded_name(parameter) { return none }
    pieces.push(parameter)
  }

  MediaType { essence, words: try with_semicolons(pieces) }
}

pub fn MediaType.is_text(self) -> Bool { @essence.starts_with("text/") }

pub fn MediaType.has_parts(self) -> Bool {
  @essence.starts_with("multipart/") or @essence.starts_with("message/")
}

// The words that label a file of this type. A reader takes text with no charset for ASCII, so
// UTF-8 with accents has to say what it is.
pub fn MediaType.words_for(self, bytes: [u8]) -> List<Word> {
  lacks_charset = @is_text() and not @words.any(word => is_charset(word))
  if not lacks_charset or bytes.is_ascii() or bytes.utf8() is none { return @words }

  // If the last word fills a line, its semicolon goes on the next.
  last = @words.size - 1
  ended: List<Word> = if Word.of("{@words[last]};") is some(word) {
    [word]
  } else {
    [@words[last], ";"]
  }

  @words[..last] + ended + ["charset=utf-8"]
}

// RFC 2231 puts a * after the name of a parameter that's encoded or split, as in charset*0=.
fn is_charset(parameter: Str) -> Bool {
  parameter.cut('=').0.cut('*').0.equals_no_case_ascii("charset")
}

// A reader takes a file's name from either of these, and an encoded one could hide a direction
// override.
fn is_encoded_name(parameter: Str) -> Bool {
  (name, rfc2231_suffix) = parameter.cut('=').0.cut('*')
  name.lower_ascii() is "name" | "filename"
    and (rfc2231_suffix is not none or parameter.contains("=?"))
}

fn is_token(text: Str) -> Bool {
  not text.is_empty() and text.bytes.all(b => token_chars.has(b))
}

fn is_quotable(text: Str) -> Bool { text.bytes.all(b => quotable_chars.has(b)) }

fn is_value(text: Str) -> Bool {
  is_token(text)
    or (text.strip_prefix(`"`)?.strip_suffix(`"`) is some(inside) and is_quotable(inside))
}

// Returns none if a piece is too long for a line.
fn with_semicolons(pieces: [Text]) -> List<Word>? {
  claim if result is some(words) {
    words.size == pieces.size and every i in 0..words.size { words[i].starts_with(pieces[i]) }
  }

  var words = List<Word>()
  for index, piece in pieces {
    words.push(try Word.of(if index < pieces.size - 1 { "{piece};" } else { piece }))
  }

  words
}

pub type Disposition = attachment | inline

// The words of a Content-Disposition. An empty `file_name` is left out.
pub fn disposition_words(disposition: Disposition, file_name: Str) -> List<Word> {
  claim result.size > 0 and result[0].starts_with(disposition.name)

  var pieces: List<Text> = [disposition.name]
  if not file_name.is_empty() { pieces.append(file_name_parameters(file_name)) }

  with_semicolons(pieces) else panic("each piece of a file's name fits on a line")
}

// Uses the first of three forms that can hold the name. The last two are from RFC 2231.
fn file_name_parameters(name: Str) -> List<Text> {
  // Most readers decode an encoded word even between quotes.
  quoted = "filename=\"{name}\""
  if is_quotable(name) and not name.contains("=?") and quoted.size <= max_parameter_size {
    return [quoted]
  }

  encoded = "filename*=utf-8''{name.percent_encode()}"
  if encoded.size <= max_parameter_size { return [encoded] }

  // Some readers decode each section by itself, so a character is never split between two.
  var sections = List<Text>(), section = "filename*0*=utf-8''"
  for character in name.chars {
    escaped = "{character}".percent_encode()
    if section.size + escaped.size > max_parameter_size {
      sections.push(section)
      section = "filename*{sections.size}*="
    }

    section.add(escaped)
  }

  sections + [section]
}
