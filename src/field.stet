// Header fields. Every header line in a message is written here, from words that can't hold a line
// break, so no supplied value can start a header of its own.
import codec
import ./wire { is_lines }

// RFC 5322 asks for lines of 78 characters, and RFC 2047 allows 76 if they hold an encoded word.
pub const fold_width = 76

// RFC 5322 allows no line longer than this, without its CR LF.
pub const max_line_size = 998

// Printable ASCII that's never folded, even at a space inside it. It fits on a line with one more
// character, which is the space before it, or the colon after it if it's a field's name.
pub type Word = Text where is_word(it)

fn is_word(text: [u8]) -> Bool {
  1 <= text.size < max_line_size
    and text.all(b => ' ' <= b <= '~')
    and text[0] != ' '
    and text[text.size - 1] != ' '
}

pub fn is_field_name(name: [u8]) -> Bool {
  not name.is_empty() and name.all(b => '!' <= b <= '~' and b != ':')
}

// One whole field, with its last CR LF.
pub type Field { pub readonly text: Text }
  claim is_one_field(@text)
  claim is_lines(@text)

// The field as a reader has it, on one line.
pub spec fn Field.line(self) -> [u8] { codec.without_line_breaks(@text) }

pub spec fn Field.name(self) -> [u8] { @line().cut(':').0 }

// The words with a space before each.
pub spec fn spaced(words: [Word]) -> [u8] { words.flat_map(word => " " + word) }

// A reader starts a new field, or the body, at any line that doesn't begin with a space. Some also
// break lines at a lone CR or LF, or end the header at a line that has only spaces.
pub spec fn is_one_field(text: [u8]) -> Bool {
  text.size > 2
    and text[0] != ' '
    and text[text.size - 2..] == "\r\n"
    and only_folds(text[..text.size - 2])
}

// True if the text is printable ASCII, apart from each CR LF that a space and a word follow.
pub spec fn only_folds(text: [u8]) -> Bool {
  every i in 0..text.size {
    match text[i] {
      '\r' => i + 1 < text.size and text[i + 1] == '\n'
      '\n' =>
        0 < i < text.size - 2 and text[i - 1] == '\r' and text[i + 1] == ' ' and text[i + 2] > ' '
      else => ' ' <= text[i] <= '~'
    }
  }
}

// Writes the words with a space before each, and folds before any that doesn't fit on its line.
// The first word may run past `fold_width`, unless it's encoded.
pub fn Field.new(name: Word, words: [Word]) -> Field {
  claim result.text.starts_with("{name}:")
  claim result.line() == name + ":" + spaced(words)
  claim if not name.has(':') { result.name() == name }

  // An id or a link that fits on a line with the name starts on that line.
  claim if words.size > 0 and not words[0].starts_with("=?") {
    if wire.fits_on_line(name + ": " + words[0]) { result.text.starts_with(name + ": " + words[0]) }
  }

  var text = "{name}:", column = name.size + 1
  proof wire.unfolds("", text)
  for at, word in words {
    invariant codec.without_line_breaks(text) == name + ":" + spaced(words[..at])
    invariant wire.has_open_line(text, column)

    // Some readers put a space before a value that starts on the line after its name.
    width = if at == 0 and not word.starts_with("=?") { max_line_size } else { fold_width }
    if column + 1 + word.size > width {
      proof wire.unfolds(text, "")
      text.add("\r\n")
      column = 0
    }

    proof wire.unfolds(text, " " + word)
    text.add(" {word}")
    column += 1 + word.size
  }

  Field { text: text + "\r\n" }
}

pub proof fn spaced_is_joined(words: [Word]) {
  require not words.is_empty()
  claim spaced(words) == " " + words.join(" ")
  claim words.join(" ").size > 0
    and not words.join(" ").starts_with(" ")
    and not words.join(" ").ends_with(" ")
  decreases words.size

  if words.size > 1 { spaced_is_joined(words[..words.size - 1]) }
}

pub proof fn spaced_starts_with_first(words: [Word]) {
  require not words.is_empty()
  claim spaced(words) == " " + words[0] + spaced(words[1..])
}
