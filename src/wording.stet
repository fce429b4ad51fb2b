// Turns what people write, such as a subject or a name, into a header's words. Text that a reader
// wouldn't get back as it is goes in RFC 2047's encoded words.
import codec
import ./decoding { unquoted, with_spaces }
import ./field { Word, fold_width, spaced }
import ./transfer { add_escape }

// A word this long still fits after "Reply-To: ", the longest name that such text usually follows.
// Some readers show an extra space if a field is folded before its first word.
const max_word_size = fold_width - "Reply-To: ".size

// The room that's left in an encoded word for its text.
const max_payload_size = max_word_size - "=?utf-8?q??=".size

// The characters of RFC 5322's atoms, which a name can use without quotes.
const atom_chars =
  ascii_set_where(c => c.is_letter() or c.is_digit() or "!#$%&'*+-/=?^_`\{|}~".has(c))

// The characters that stand for themselves in any Q-encoded word, even one in a name.
const q_literals = ascii_set_where(c => c.is_letter() or c.is_digit() or "!*+-/".has(c))

// The words for free text, such as a subject.
pub fn unstructured(text: Str) -> List<Word> {
  claim if not text.is_empty() { decoding.shows(spaced(result), text) }

  plain_words(text) else encoded_words(text)
}

// The words for a person's name. It's quoted or encoded if it has punctuation, such as a comma or
// an angle bracket, that a reader could take for another address.
pub fn phrase(name: Str) -> List<Word> {
  words = plain_words(name) else return encoded_words(name)
  if words.all(word => word.bytes.all(b => atom_chars.has(b))) { return words }

  plain_words(quoted(name)) else encoded_words(name)
}

fn quoted(text: Str) -> Text { "\"{text.replace(`\`, `\\`).replace(`"`, `\"`)}\"" }

// Splits text at its spaces. Returns none if it has to be encoded: if it isn't printable ASCII, has
// a word that's too long, has spaces that a reader may trim, or looks as if it's encoded already.
fn plain_words(text: Str) -> List<Word>? {
  claim if result is some(words) and not text.is_empty() {
    spaced(words) == " " + text and decoding.is_plain(text)
  }

  if text.is_empty() { return [] }
  if text.contains("=?") { return none }

  var words = List<Word>()
  for piece in text.split(' ') {
    if piece.size > max_word_size { return none }
    words.push(try Word.of(piece))
  }

  proof parts_rejoin(text, words, " ")
  proof field.spaced_is_joined(words)
  words
}

// Uses the Q encoding, which leaves Latin letters readable, unless base64 is shorter.
fn encoded_words(text: Str) -> List<Word> {
  claim decoding.are_encoded(result, text)
  claim terminates

  is_q = text.bytes.sum(q_size) <= text.size.ceil_div(3) * 4

  var words = List<Word>(), rest = text
  while not rest.is_empty() {
    invariant rest.size <= text.size and text.bytes[text.size - rest.size..] == rest
    invariant decoding.are_encoded(words, text.bytes[..text.size - rest.size])
    decreases rest.size

    // A reader may decode each word by itself, so a character is never split between two.
    piece = rest.first_bytes(if is_q { q_capacity(rest) } else { max_payload_size / 4 * 3 })
    payload = if is_q { "q?{q_encoded(piece)}" } else { "b?{codec.base64(piece)}" }
    words.push("=?utf-8?{payload}?=")
    spec word = words[words.size - 1]
    prove word.bytes[10..word.size - 2] == payload.bytes[2..]
    prove decoding.decoded_word(word) == some(piece.bytes)
    rest = rest[piece.size..]
  }

  words
}

// How many of the first bytes fit in one Q-encoded word.
fn q_capacity(bytes: [u8]) -> Size {
  // Any one character fits.
  claim result >= min(bytes.size, 4)

  var used = 0
  for count, b in bytes {
    used += q_size(b)
    if used > max_payload_size { return count }
  }

  bytes.size
}

fn q_size(b: u8) -> Int {
  if b == ' ' or q_literals.has(b) { 1 } else { 3 }
}

fn q_encoded(bytes: [u8]) -> Text {
  claim unquoted(with_spaces(result)) == some(bytes)
  claim not result.bytes.has(' ') and not result.bytes.has('?')

  var out = ""
  for at, b in bytes {
    invariant unquoted(with_spaces(out)) == some(bytes[..at])

    spec before = out
    if b == ' ' {
      out.push('_')
    } else if q_literals.has(b) {
      out.push(b)
    } else {
      add_escape(edit out, b)
    }

    spec added = out.bytes[before.size..]
    prove if added.size == 3 { with_spaces(added) == added }
    prove with_spaces(out) == with_spaces(before) + with_spaces(added)
    proof decoding.unquoted_join(with_spaces(before), with_spaces(added))
  }

  out
}
