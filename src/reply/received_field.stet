// Reads the value of one field of a received message. Its sender could have written anything there.
import unicode
import extra/mime
import ../../mail_composer { Mailbox }
import ../field { Word }

// Turns each control character into a space, and drops the spaces at the ends.
pub fn on_one_line(text: Str) -> Text {
  var line = ""
  for character in text.chars {
    code = Int(character)
    line.push_char(if code < 0x20 or 0x7f <= code <= 0x9f { ' ' } else { character })
  }

  line.trim()
}

// The people in a field such as To, with each group's members in its place. Their addresses aren't
// checked here, since only those that a reply adds have to be valid.
//
// If the field can't be read in full, the list ends with a mailbox whose address is the field's
// whole text. That's never valid, so a reply that needs the field is refused.
pub fn mailboxes_in(value: [u8]) -> List<Mailbox> {
  found = mime.parse_mailboxes_lossy(value)
    .map(one => Mailbox(without_quotes(one.address), on_one_line(one.name)))
    .filter(mailbox => mailbox != Mailbox(""))
  if is_misread(value, found) { found + [Mailbox(value.utf8_lossy())] } else { found }
}

// The parser makes what it can of a malformed field. This is true if that may have lost an address,
// or made one up.
fn is_misread(value: [u8], found: [Mailbox]) -> Bool {
  _ = mime.parse_mailboxes_strict(value) catch _ { return true }

  if joins_address_to_name(value, found) { return true }

  // If a quote or a comment isn't closed, the parser reads each " and ( as an apostrophe.
  syntax = syntax_of(value)
  if syntax is none and found.any(mailbox => mailbox.address.has('\'')) { return true }

  addresses = Set.of(found.map(mailbox => word_key(mailbox.address)))
  (syntax else copy value)
    .split_where(b => b is ',' | ';')
    .any(entry => hides_more(entry, addresses))
}

// The parser takes words with no address before a comma for the start of the next name, as in
// Lee, Bo <bo@x.test>. This is true if any such words may be a recipient of their own.
fn joins_address_to_name(value: [u8], found: [Mailbox]) -> Bool {
  if not found.any(one => one.name.has(',') and may_hold_address(one.name)) { return false }

  // It joins nothing across a semicolon, so a second reading shows how much of a name is its own.
  names = found.map(one => one.name).filter(name => not name.is_empty())
  own_names = mime.parse_mailboxes_lossy(with_semicolons(value))
    .map(one => on_one_line(one.name))
    .filter(name => not name.is_empty())
  if own_names.size != names.size { return true }

  for at, name in names {
    joined = name.replace(",", ";").trim_suffix(own_names[at].replace(",", ";"))
    if may_hold_address(joined) { return true }
  }

  false
}

// True if the words have an @, or a dot directly before a letter or a digit.
fn may_hold_address(words: Str) -> Bool {
  var is_after_dot = false
  for c in words.chars {
    if c == '@' or (is_after_dot and (unicode.is_letter(c) or unicode.is_digit(c))) { return true }
    is_after_dot = c == '.'
  }

  false
}

// Turns each comma into a semicolon, unless that would split an encoded word.
fn with_semicolons(value: [u8]) -> List<u8> {
  var changed = copy value, at = 0
  while at < value.size {
    if value[at] == ',' { changed[at] = ';' }
    at += encoded_word_size(value[at..]) else 1
  }

  changed
}

// The size of the =?charset?encoding?text?= that `text` starts with.
fn encoded_word_size(text: [u8]) -> Size? {
  (charset, after_charset) = (try text.strip_prefix("=?")).cut('?')
  (encoding, after_encoding) = (try after_charset).cut('?')
  if charset.has(',') or encoding.lower_ascii() is not "b" | "q" { return none }

  rest = try (try after_encoding).cut('?').1
  text.size - (try rest.strip_prefix("=")).size
}

// True if the text between two commas has an address that isn't one of `addresses`.
fn hides_more(entry: [u8], addresses: Set<List<u8>>) -> Bool {
  if entry.cut('>').1 is some(after) and not after.is_empty() {
    if after.has('<') or mime.decode_header_text(after).has('@') { return true }
  }

  entry.cut('<').0
    .split_where(b => b.is_space() or b is ':' | '>')
    .any(word => looks_like_address(word) and not addresses.has(word_key(word)))
}

// A name such as Support@Acme isn't taken for an address, and nor is an encoded word.
fn looks_like_address(word: [u8]) -> Bool {
  (local_part, rest) = word.cut('@')
  not local_part.is_empty()
    and not word.starts_with("=?")
    and rest is some(domain)
    and domain.has('.')
}

// Some programs repeat an address as its own name, in apostrophes or in another letter case.
fn word_key(word: [u8]) -> List<u8> { word.trim_chars("'").map(b => inert(b).lower_ascii()) }

// An id that can be sent on. A program that rewrites a message may take =? for the start of an
// encoded word, and decode that into a line break and a header.
pub type Id = Word where not it.contains("=?")

// The ids that can be sent on, from a value that's still folded. mime.parse_message_ids would drop
// the spaces and parentheses inside one, and so give an id that no message has.
pub fn ids_in(folded: [u8]) -> List<Id> {
  // Some programs fold in the middle of a long id.
  value = folded.split('\n').list().flat_map(line => line.trim())
  (syntax_of(value) else value).split('<').list()[1..].filter_map(id_before_bracket)
}

fn id_before_bracket(text: [u8]) -> Id? {
  (id, rest) = text.cut('>')
  if rest is none or id.is_empty() or id.has(' ') { return none }

  Id.of("<{try id.utf8()}>")
}

// The value without the comments and quotation marks that are outside angle brackets. What was in
// quotes may be the start of an address, so it stays, but is made inert. Returns none if a comment
// or a quote isn't closed.
fn syntax_of(value: [u8]) -> List<u8>? {
  var kept = List<u8>(), comment_depth = 0
  var is_quoted = false, is_bracketed = false, is_escaped = false
  for b in value {
    if is_quoted or comment_depth > 0 {
      if not is_escaped {
        if is_quoted {
          is_quoted = b != '"'
        } else {
          comment_depth += Int(b == '(') - Int(b == ')')
        }
      }

      is_escaped = b == '\\' and not is_escaped
      if is_quoted and not is_escaped { kept.push(inert(b)) }
    } else if b == '"' and not is_bracketed {
      is_quoted = true
    } else if b == '(' and not is_bracketed {
      comment_depth = 1
    } else {
      if b is '<' | '>' { is_bracketed = b == '<' }
      kept.push(b)
    }
  }

  if is_quoted or comment_depth > 0 { none } else { kept }
}

// Replaces a byte that would end a word or mark an address with one that no valid address has.
fn inert(b: u8) -> u8 {
  if b.is_space() or b is '@' | '<' | '>' | ',' | ';' | ':' { '"' } else { b }
}

// Removes the quotes round the part before the @. The composer puts back any that are needed.
pub fn without_quotes(address: Str) -> Text {
  (local_part, rest) = address.cut_last('@')
  if rest is some(domain) and local_part.strip_prefix(`"`)?.strip_suffix(`"`) is some(bare) {
    return "{bare}@{domain}"
  }

  address
}
