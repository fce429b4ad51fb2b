// extra/mime makes what it can of a malformed header of addresses, and may lose a recipient or make
// one up. This module has a rule for each way that can happen. Throughout, `value` is the header's
// value, and `found` is what the parser made of it.
import unicode
import extra/mime
import ../../mail_composer { Mailbox }
import ./one_line { on_one_line }
import ./quotes

pub fn is_misread(value: [u8], found: [Mailbox]) -> Bool {
  if has_unclosed_bracket(value) or joins_recipient_to_name(value, found) { return true }

  match quotes.masked(value) {
    some(masked) => lacks_comma(masked, found)
    none => has_unclosed_quote_in_address(found) or lacks_comma(value, found)
  }
}

// The parser drops everything from a < that has no >, as in Bo <bo@x.test. That's the one thing
// that its strict form refuses.
fn has_unclosed_bracket(value: [u8]) -> Bool {
  _ = mime.parse_mailboxes_strict(value) catch _ { return true }

  false
}

// If a quote or a comment isn't closed, the parser reads each " and ( as an apostrophe. That's
// harmless in a name, but it turns "bo@x.test into an address that nobody wrote.
fn has_unclosed_quote_in_address(found: [Mailbox]) -> Bool {
  found.any(mailbox => mailbox.address.has('\''))
}

// The parser takes words with no address before a comma for the start of the next name, as in
// Lee, Bo <bo@x.test>. This is true if any such words may be a recipient of their own.
fn joins_recipient_to_name(value: [u8], found: [Mailbox]) -> Bool {
  if not found.any(one => one.name.has(',') and may_be_recipient(one.name)) { return false }

  // It joins nothing across a semicolon, so a second reading shows how much of a name is its own.
  names = found.map(one => one.name).filter(name => not name.is_empty())
  own_names = mime.parse_mailboxes_lossy(commas_to_semicolons(value))
    .map(one => on_one_line(one.name))
    .filter(name => not name.is_empty())
  if own_names.size != names.size { return true }

  for at, name in names {
    joined = name.replace(",", ";").trim_suffix(own_names[at].replace(",", ";"))
    if may_be_recipient(joined) { return true }
  }

  false
}

// True if the decoded words have an @, or a dot directly before a letter or a digit. Words before a
// comma stand where a recipient would, so even a mistyped address counts, such as bo.x.test.
fn may_be_recipient(words: Str) -> Bool {
  var is_after_dot = false
  for c in words.chars {
    if c == '@' or (is_after_dot and (unicode.is_letter(c) or unicode.is_digit(c))) { return true }
    is_after_dot = c == '.'
  }

  false
}

// A comma in an encoded word stays, since a semicolon would split the word.
fn commas_to_semicolons(value: [u8]) -> List<u8> {
  var changed = copy value, at = 0
  while at < value.size {
    if value[at] == ',' { changed[at] = ';' }
    at += encoded_word_size(value[at..]) else 1
  }

  changed
}

// The size of the =?charset?encoding?text?= that `text` starts with.
fn encoded_word_size(text: [u8]) -> Size? {
  (charset, after_charset) = (try text.strip_prefix("=?")).cut('?')
  (encoding, after_encoding) = (try after_charset).cut('?')
  if charset.has(',') or encoding.lower_ascii() is not "b" | "q" { return none }

  rest = try (try after_encoding).cut('?').1
  text.size - (try rest.strip_prefix("=")).size
}

// The parser reads two addresses with no comma between them as one mailbox, and keeps only the last
// that's in angle brackets. Each entry is the text between two commas or semicolons.
fn lacks_comma(value: [u8], found: [Mailbox]) -> Bool {
  addresses = Set.of(found.map(mailbox => word_key(mailbox.address)))
  value
    .split_where(b => b is ',' | ';')
    .any(entry => has_address_after_bracket(entry) or has_address_in_name(entry, addresses))
}

// As in <ann@x.test> bo@x.test. A > in an unquoted name can't be told from this.
fn has_address_after_bracket(entry: [u8]) -> Bool {
  entry.cut('>').1 is some(after)
    and not after.is_empty()
    and (after.has('<') or mime.decode_header_text(after).has('@'))
}

// As in ann@x.test Bo <bo@x.test>. One of the header's `addresses` isn't lost by being in a name
// too.
fn has_address_in_name(entry: [u8], addresses: Set<List<u8>>) -> Bool {
  entry.cut('<').0
    .split_where(b => b.is_space() or b is ':' | '>')
    .any(word => is_whole_address(word) and not addresses.has(word_key(word)))
}

// True if the word isn't encoded, and has an @ and then a dot. This asks more than
// `may_be_recipient` does, since the word stands where a name would, and B.J. and Support@Acme are
// ordinary names.
fn is_whole_address(word: [u8]) -> Bool {
  (local_part, rest) = word.cut('@')
  not local_part.is_empty()
    and not word.starts_with("=?")
    and rest is some(domain)
    and domain.has('.')
}

// Some programs repeat an address as its own name, in apostrophes or in another letter case.
fn word_key(word: [u8]) -> List<u8> { word.trim_chars("'").map(b => quotes.inert(b).lower_ascii()) }
