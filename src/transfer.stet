// Transfer encodings, which turn a part's content into short lines of ASCII.
import codec
import ./decoding { decoded, ends_in_blank, has_no_trailing_blanks, unquoted }
import ./field { is_field_name, max_line_size }
import ./wire { is_lines, size_in_base64 }

// RFC 2045's limit for a line of base64 or quoted-printable. Text with longer lines is encoded too,
// so that no relay has a reason to wrap it.
const line_width = 76

pub table Encoding | label: Str {
  seven_bit        | "7bit"
  quoted_printable | "quoted-printable"
  base64           | "base64"
}

// A part's content as it's sent.
pub data Encoded { encoding: Encoding, text: Text }

// Encodes a body, whose line breaks all become CR LF.
pub fn encode_body(given: Str, ends_message: Bool) -> Encoded {
  claim decoded(result.encoding.label, result.text) == some(decoding.with_mime_line_breaks(given))
  claim result.text.size <= size_in_base64(decoding.with_mime_line_breaks(given))
  claim is_lines(result.text + "\r\n")
  claim if ends_message { is_lines(result.text) }

  encode_text(with_crlf(given), ends_message)
}

// Leaves text as it is if that's safe, and otherwise uses the shorter of the two encodings. It
// decodes to the same bytes, so text with a lone CR or LF is always encoded.
//
// A message has to end with a line break. So if this text `ends_message` and lacks one, it's
// encoded, which adds a line break that the reader doesn't see.
pub fn encode_text(text: Str, ends_message: Bool) -> Encoded {
  claim decoded(result.encoding.label, result.text) == some(text.bytes)
  claim result.text.size <= size_in_base64(text)
  claim (result.encoding == :seven_bit) == wire.needs_no_encoding(text, ends_message)
  claim is_lines(result.text + "\r\n")
  claim if ends_message { is_lines(result.text) }

  is_unfinished = ends_message and not text.is_empty() and not text.ends_with("\r\n")
  if not is_unfinished and text.split_text("\r\n").all(is_safe_line) {
    proof wire.split_lines(text)
    return Encoded { encoding: :seven_bit, text }
  }

  printable = quoted_printable(text)
  if printable.size <= base64_lines_size(text.size) {
    Encoded { encoding: :quoted_printable, text: printable }
  } else {
    Encoded { encoding: :base64, text: base64_lines(text) }
  }
}

pub fn encode_base64(bytes: [u8]) -> Encoded {
  claim result.encoding == :base64 and decoded("base64", result.text) == some(bytes)
  claim result.text.size == size_in_base64(bytes)
  claim is_lines(result.text)

  Encoded { encoding: :base64, text: base64_lines(bytes) }
}

// Returns an attached message as it is. Returns none if a mail server couldn't carry it that way,
// or if it doesn't start with a header, since readers would try to parse it and may lose some of
// it.
pub fn unencoded_message(bytes: [u8]) -> Encoded? {
  claim if result is some(content) { content.encoding == :seven_bit and content.text == bytes }
  claim if result is some(content) { is_lines(content.text) }

  text = try bytes.utf8()
  lines = text.split_text("\r\n")
  is_safe = lines.all(line => line.size <= max_line_size and is_printable(line))
  if not (is_safe and text.ends_with("\r\n") and starts_with_header(lines)) { return none }

  proof wire.split_lines(text)
  Encoded { encoding: :seven_bit, text }
}

fn starts_with_header(lines: [Str]) -> Bool {
  for index, line in lines {
    first = line.get(0) else return index > 0
    if index > 0 and is_blank(first) { continue }

    (name, value) = line.cut(':')
    if value is none or not is_field_name(name) { return false }
  }

  false
}

// MIME's text has CR LF between its lines, and no CR or LF by itself.
pub fn with_crlf(text: Str) -> Text {
  text.replace("\r\n", "\n").replace("\r", "\n").replace("\n", "\r\n")
}

// Relays may strip the spaces from the end of a line.
fn is_safe_line(line: Str) -> Bool {
  line.size <= line_width
    and is_printable(line)
    and not (line.bytes.last() is some(last) and is_blank(last))
}

fn is_printable(line: [u8]) -> Bool { line.all(b => is_blank(b) or is_visible(b)) }

fn is_blank(b: u8) -> Bool { b is ' ' | '\t' }

fn is_visible(b: u8) -> Bool { '!' <= b <= '~' }

// Only a CR LF is written as a line break. If the last line has none, it gets a soft line break.
fn quoted_printable(text: Str) -> Text {
  claim unquoted(result) == some(text.bytes) and has_no_trailing_blanks(result)
  claim is_lines(result)

  var out = ""
  lines = text.split_text("\r\n")
  proof wire.lines_rejoin(text)
  for index, line in lines {
    invariant unquoted(out) is some(done)
      and done + (if index == lines.size { "\r\n" } else { "" })
        == lines[..index].flat_map(one => one + "\r\n")

    add_printable_line(edit out, line)
    proof decoding.line_breaks_unquoted(out)
    if index < lines.size - 1 { out.add("\r\n") } else if not line.is_empty() { out.add("=\r\n") }
  }

  out
}

fn add_printable_line(edit out: Text, line: [u8]) {
  proved require is_lines(out) and has_no_trailing_blanks(out) and not ends_in_blank(out)
  claim if unquoted(old out) is some(done) { unquoted(out) == some(done + line) }
  claim has_no_trailing_blanks(out) and not ends_in_blank(out)
  claim is_lines(out + "\r\n") and is_lines(out + "=\r\n")
  claim if line.is_empty() { out == old out }

  var column = 0
  for at, b in line {
    invariant 0 <= column < line_width and wire.has_open_line(out, column)
    invariant has_no_trailing_blanks(out) and (at < line.size or not ends_in_blank(out))

    // What's been added decodes to the line so far, wherever the soft line breaks fell.
    invariant if unquoted(old out) is some(done) { unquoted(out) == some(done + line[..at]) }

    is_literal = if is_blank(b) { at < line.size - 1 } else { is_visible(b) and b != '=' }
    size = if is_literal { 1 } else { 3 }

    // A file's lines may end in a lone CR or LF. Each still starts a line of the message, so that
    // no word in a short one is split, which would hide it from a search.
    starts_line = at > 0 and line[at - 1] is '\r' | '\n'

    // The last column is kept for the = of a soft line break.
    if starts_line or column + size >= line_width {
      proof decoding.line_breaks_unquoted(out)
      out.add("=\r\n")
      column = 0
    }

    spec before = out
    if is_literal { out.push(b) } else { add_escape(edit out, b) }
    prove unquoted(out.bytes[before.size..]) == some([b])
    proof decoding.unquoted_join(before, out.bytes[before.size..])
    column += size
  }

  proof wire.close_line(out, column, "=")
}

// Writes a byte as = and two hex digits, which have to be capitals.
pub fn add_escape(edit out: Text, b: u8) {
  claim out.size == old out.size + 3 and out.starts_with(old out)
  claim unquoted(out.bytes[old out.size..]) == some([b])
  claim every c in out.bytes[old out.size..] { c is '=' | '0'..='9' | 'A'..='F' }

  digits = "0123456789ABCDEF"
  out.push('=')
  out.push(digits[b / 16])
  out.push(digits[b % 16])
}

fn base64_lines_size(size: Size) -> Int {
  characters = size.ceil_div(3) * 4
  characters + characters.ceil_div(line_width) * 2
}

// This does what codec.base64_wrapped does, but that function claims nothing about its result.
fn base64_lines(bytes: [u8]) -> Text {
  claim decoded("base64", result) == some(bytes)
  claim result.size == size_in_base64(bytes)
  claim is_lines(result)

  var encoded = ""
  codec.add_base64(edit encoded, bytes, codec.base64_standard)
  proof codec.base64_round_trip(bytes, codec.base64_standard)

  var out = "", at = 0
  while at < encoded.size {
    invariant 0 <= at <= encoded.size and codec.without_line_breaks(out) == encoded.bytes[..at]
    invariant at % line_width == 0 or at == encoded.size
    invariant out.size == at + at.ceil_div(line_width) * 2

    end = min(at + line_width, encoded.size)
    proof wire.unfolds(out, encoded.bytes[at..end])
    out.add(encoded[at..end])
    out.add("\r\n")
    at = end
  }

  out
}
