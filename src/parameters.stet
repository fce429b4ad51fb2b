// Media types and file names, which go in fields of the form "value; name=value".
import ./field { Word, fold_width, max_line_size }

// The characters of RFC 2045's tokens.
const token_chars = ascii_set_where(c => '!' <= c <= '~' and not `()<>@,;:\"/[]?=`.has(c))

// The characters that can go between quotes. Readers disagree about backslashes, so none is
// written.
const quotable_chars = ascii_set_where(c => ' ' <= c <= '~' and c is not '"' | '\\')

// A parameter this long fits on a line, with a space before it and a semicolon after it.
const max_parameter_size = fold_width - 2

// `essence` is the type and subtype in lower case, such as text/csv.
pub type MediaType { pub readonly essence: Word, parameters: List<Parameter> }

// `text` is the whole parameter as it was given. `name` is in lower case, and stops before any *,
// which RFC 2231 puts after the name of one that's encoded or split, as in charset*0=. It
// `is_encoded` if it has that *, or its value may have an encoded word.
data Parameter { text: Word, name: Text, is_encoded: Bool }

// Reads a media type such as "application/pdf" or "text/csv; charset=utf-8".
pub fn MediaType.parse(given: Str) -> MediaType? {
  (first, rest) = given.cut(';')
  essence = try Word.of(first.trim_chars(" ").lower_ascii())
  (main_type, subtype) = essence.cut('/')
  if not (is_token(main_type) and is_token(try subtype)) { return none }

  var parameters = List<Parameter>()
  for piece in (rest else "").split(';') {
    text = piece.trim_chars(" ")
    if text.is_empty() { continue }

    // What comes before a parameter has to fit on a line with its semicolon.
    if fills_line(parameters.last()?.text else essence) { return none }

    parameter = try Parameter.parse(text)
    if parameter.is_encoded_name() { return none }
    parameters.push(parameter)
  }

  MediaType { essence, parameters }
}

fn Parameter.parse(text: Str) -> Parameter? {
  (key, rest) = text.cut('=')
  value = try rest
  if not (is_token(key) and is_value(value)) { return none }

  (name, after_star) = key.cut('*')
  is_encoded = after_star is not none or value.contains("=?")
  Parameter { text: try Word.of(text), name: name.lower_ascii(), is_encoded }
}

// A reader takes a file's name from either of these, and an encoded one could hide a direction
// override.
fn Parameter.is_encoded_name(self) -> Bool { @is_encoded and @name is "name" | "filename" }

pub fn MediaType.is_text(self) -> Bool { @essence.starts_with("text/") }

pub fn MediaType.has_parts(self) -> Bool {
  @essence.starts_with("multipart/") or @essence.starts_with("message/")
}

// The words that label a file of this type. A reader takes text with no charset for ASCII, so
// UTF-8 with accents has to say what it is.
pub fn MediaType.words_for(self, bytes: [u8]) -> List<Word> {
  var pieces: List<Word> = [@essence]
  for parameter in @parameters { pieces.push(parameter.text) }

  lacks_charset = @is_text() and not @parameters.any(parameter => parameter.name == "charset")
  if lacks_charset and not bytes.is_ascii() and bytes.utf8() is not none {
    pieces.push("charset=utf-8")
  }

  with_semicolons(pieces)
}

fn is_token(text: Str) -> Bool {
  not text.is_empty() and text.bytes.all(b => token_chars.has(b))
}

fn is_quotable(text: Str) -> Bool { text.bytes.all(b => quotable_chars.has(b)) }

fn is_value(text: Str) -> Bool {
  is_token(text)
    or (text.strip_prefix(`"`)?.strip_suffix(`"`) is some(inside) and is_quotable(inside))
}

// Puts a semicolon after each piece but the last. If a piece fills a line, its semicolon goes on
// the next.
fn with_semicolons(pieces: [Word]) -> List<Word> {
  claim if not pieces.is_empty() { result.size > 0 and result[0].starts_with(pieces[0]) }
  claim if every i in 0..pieces.size - 1 { not fills_line(pieces[i]) } {
    result.size == pieces.size and every i in 0..result.size { result[i].starts_with(pieces[i]) }
  }

  var words = List<Word>()
  for index, piece in pieces {
    if index == pieces.size - 1 {
      words.push(piece)
    } else if fills_line(piece) {
      words.append([piece, ";"])
    } else {
      words.push("{piece};")
    }
  }

  words
}

// A line has a space before its first word.
fn fills_line(word: Word) -> Bool { 1 + word.size == max_line_size }

pub type Disposition = attachment | inline

// The words of a Content-Disposition. An empty `file_name` is left out.
pub fn disposition_words(disposition: Disposition, file_name: Str) -> List<Word> {
  claim result.size > 0 and result[0].starts_with(disposition.name)

  var pieces: List<Word> = [disposition.name]
  if not file_name.is_empty() { pieces.append(file_name_parameters(file_name)) }

  with_semicolons(pieces)
}

// Uses the first of three forms that can hold the name. The last two are from RFC 2231.
fn file_name_parameters(name: Str) -> List<Word> {
  // Most readers decode an encoded word even between quotes.
  quoted = "filename=\"{name}\""
  if is_quotable(name) and not name.contains("=?") and quoted.size <= max_parameter_size {
    return [quoted]
  }

  encoded = "filename*=utf-8''{name.percent_encode()}"
  if encoded.size <= max_parameter_size { return [encoded] }

  // Some readers decode each section by itself, so a character is never split between two.
  var sections = List<Word>(), section = "filename*0*=utf-8''"
  for character in name.chars {
    escaped = "{character}".percent_encode()
    if section.size + escaped.size > max_parameter_size {
      sections.push(section)
      section = "filename*{sections.size}*="
    }

    section.add(escaped)
  }

  sections + [section]
}
