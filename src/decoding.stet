// How a reader undoes each transfer encoding, and RFC 2047's encoded words. This module is only for
// claims, and shares nothing with the encoders.
import codec
import ./field { Word, spaced }

// What a strict reader gets from a body, or none if it's malformed.
pub spec fn decoded(encoding: [u8], body: [u8]) -> List<u8>? {
  if encoding == "7bit" {
    some(body)
  } else if encoding == "base64" {
    codec.base64_decoded_strict(codec.without_line_breaks(body), codec.base64_standard)
  } else if encoding == "quoted-printable" and has_no_trailing_blanks(body) {
    unquoted(body)
  } else {
    none
  }
}

// The text with a CR LF in place of each line break, whether that was CR LF, CR or LF.
pub spec fn with_mime_line_breaks(text: [u8]) -> [u8] {
  text.replace("\r\n", "\n").replace("\r", "\n").replace("\n", "\r\n")
}

// A reader of quoted-printable drops the spaces and tabs at the end of a line.
pub spec fn has_no_trailing_blanks(text: [u8]) -> Bool {
  every i in 1..text.size { text[i] != '\r' or text[i - 1] is not ' ' | '\t' }
}

pub spec fn ends_in_blank(text: [u8]) -> Bool {
  text.size > 0 and text[text.size - 1] is ' ' | '\t'
}

// Removes each soft line break, and reads each = and two hex digits as a byte.
pub spec fn unquoted(text: [u8]) -> List<u8>? {
  decreases text.size

  if text.is_empty() { return some([]) }
  if text[0] != '=' { return some([text[0]] + (try unquoted(text[1..]))) }
  if text.size < 3 { return none }
  if text[1] == '\r' and text[2] == '\n' { return unquoted(text[3..]) }

  byte = u8((try hex_digit(text[1])) * 16 + (try hex_digit(text[2])))
  some([byte] + (try unquoted(text[3..])))
}

spec fn hex_digit(b: u8) -> Int? {
  if '0' <= b <= '9' { some(b - '0') } else if 'A' <= b <= 'F' { some(b - 'A' + 10) } else { none }
}

// True if a reader shows exactly `text` for what follows a field's colon.
pub spec fn shows(value: [u8], text: [u8]) -> Bool {
  (value == " " + text and is_plain(text))
    or (any words: List<Word> { value == spaced(words) and are_encoded(words, text) })
}

// True if a reader would neither trim nor decode any of the text.
pub spec fn is_plain(text: [u8]) -> Bool {
  not (text.contains("=?") or text.starts_with(" ") or text.ends_with(" "))
}

// A reader drops the spaces between encoded words.
pub spec fn are_encoded(words: [Word], text: [u8]) -> Bool {
  (every word in words { decoded_word(word) is not none })
    and words.flat_map(word => decoded_word(word) else []) == text
}

// What an encoded word holds, or none if it's malformed or ends inside a character.
pub spec fn decoded_word(word: [u8]) -> List<u8>? {
  if word.size < 12 or not word.ends_with("?=") { return none }

  payload = word[10..word.size - 2]
  if payload.has(' ') or payload.has('?') { return none }

  bytes = try if word.starts_with("=?utf-8?b?") {
    codec.base64_decoded_across_lines(payload)
  } else if word.starts_with("=?utf-8?q?") {
    unquoted(with_spaces(payload))
  } else {
    none
  }

  if is_utf8(bytes) { some(bytes) } else { none }
}

pub spec fn with_spaces(payload: [u8]) -> [u8] {
  payload.map(b => if b == '_' { ' ' } else { b })
}

pub proof fn unquoted_join(a: [u8], b: [u8]) {
  claim if unquoted(a) is some(first) and unquoted(b) is some(second) {
    unquoted(a + b) == some(first + second)
  }

  decreases a.size

  if a.size >= 3 and a[0] == '=' {
    unquoted_join(a[3..], b)
  } else if a.size >= 1 {
    unquoted_join(a[1..], b)
  }
}

pub proof fn line_breaks_unquoted(text: [u8]) {
  claim if unquoted(text) is some(bytes) {
    unquoted(text + "\r\n") == some(bytes + "\r\n") and unquoted(text + "=\r\n") == some(bytes)
  }
}
