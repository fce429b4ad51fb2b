// What a mail server can carry. This module is only for claims, and shares nothing with the code.
import codec
import ./decoding { ends_in_blank }

// True if the text is whole lines of printable ASCII and tabs, which each end in CR LF and have at
// most RFC 5322's 998 bytes before it.
pub spec fn is_lines(text: [u8]) -> Bool {
  opaque

  (every i in 0..text.size {
    match text[i] {
      '\r' => i + 1 < text.size and text[i + 1] == '\n'
      '\n' => i > 0 and text[i - 1] == '\r'
      else => text[i] == '\t' or ' ' <= text[i] <= '~'
    }
  }) and (every i in 0..text.size { ends_in_time(text, i) })
}

// A whole line has at most 1,000 bytes, so each is at most 999 before the next LF.
spec fn ends_in_time(text: [u8], from: Int) -> Bool {
  any end in 0..text.size { from <= end <= from + 999 and text[end] == '\n' }
}

// True if a line may hold this, before its CR LF.
pub spec fn fits_on_line(line: [u8]) -> Bool {
  line.size <= 998 and every b in line { b == '\t' or ' ' <= b <= '~' }
}

// True if the text is printable ASCII and tabs, in lines of at most 76 characters that don't end in
// a space or a tab, and wouldn't leave the message without a last line break.
pub spec fn needs_no_encoding(text: [u8], ends_message: Bool) -> Bool {
  (not ends_message or text.is_empty() or text.ends_with("\r\n"))
    and every line in text.text_parts("\r\n") {
      fits_on_line(line) and line.size <= 76 and not ends_in_blank(line)
    }
}

// The room that bytes take in base64, in lines of 76 characters that each end in CR LF.
pub spec fn size_in_base64(bytes: [u8]) -> Int {
  characters = (bytes.size + 2) / 3 * 4
  characters + (characters + 75) / 76 * 2
}

pub proof fn lines_join(a: [u8], b: [u8]) {
  require is_lines(a), is_lines(b)
  claim is_lines(a + b)
}

// True if the text is whole lines, and then `column` bytes of another.
pub spec fn has_open_line(text: [u8], column: Int) -> Bool {
  0 <= column <= text.size
    and is_lines(text[..text.size - column])
    and fits_on_line(text[text.size - column..])
}

pub proof fn close_line(text: [u8], column: Int, end: [u8]) {
  require has_open_line(text, column), fits_on_line(end), column + end.size <= 998
  claim is_lines(text + end + "\r\n")
}

// The code checks text by splitting it at each CR LF.
pub proof fn split_lines(text: [u8]) {
  require every line in text.text_parts("\r\n") { fits_on_line(line) }
  claim is_lines(text + "\r\n")
  claim if text.is_empty() or text.ends_with("\r\n") { is_lines(text) }
  decreases text.size

  at = first_split_index(text, "\r\n", 0)
  if at >= 0 {
    line = text[..at]
    rest = text[at + 2..]
    split_lines(rest)
    lines_join(line + "\r\n", rest + "\r\n")
  }
}

pub proof fn lines_rejoin(text: [u8]) {
  claim text.text_parts("\r\n").flat_map(line => line + "\r\n") == text + "\r\n"
  decreases text.size

  at = first_split_index(text, "\r\n", 0)
  if at >= 0 {
    rest = text[at + 2..]
    lines_rejoin(rest)
  }
}

pub proof fn unfolds(text: [u8], line: [u8]) {
  require every b in line { b != '\r' and b != '\n' }
  claim codec.without_line_breaks(text + line) == codec.without_line_breaks(text) + line
  claim codec.without_line_breaks(text + line + "\r\n") == codec.without_line_breaks(text) + line
}
