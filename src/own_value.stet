// The value of an application's own header. A mail program looks for addresses, links and ids
// before it decodes anything, so RFC 2047 allows encoded words only in free text and in names.
import ./field { Word }
import ./wording

// What a header's value holds. A List-Id counts as an address, since it's written like one.
type Syntax = addresses | links_or_ids | free_text

const address_headers: [Str] = [
  "sender", "author", "resent-from", "resent-sender", "resent-to", "resent-cc", "list-id",
  "disposition-notification-to", "return-receipt-to", "errors-to", "mail-followup-to",
  "mail-reply-to",
]

const link_or_id_headers: [Str] = [
  "in-reply-to", "references", "supersedes", "resent-message-id", "return-path", "delivered-to",
  "list-unsubscribe", "list-subscribe", "list-help", "list-post", "list-owner", "list-archive",
  "archived-at", "content-location", "content-base", "feedback-id",
]

// Outside quotes, these may start a comment, a group or another address.
const specials = ascii_set(`()<>[]:;@\,"`)

// Returns none if a word can't fit on a line, or if an accent is where it can't be encoded.
pub fn words(header_name: Str, value: Str) -> List<Word>? {
  if value.is_ascii() { return verbatim(value) }

  match syntax_of(header_name.lower_ascii()) {
    :addresses => named_address(value)
    :links_or_ids => none
    :free_text => wording.unstructured(value)
  }
}

// RFC 5322 has a reader take any header that it doesn't know for free text.
fn syntax_of(name: Str) -> Syntax {
  if address_headers.has(name) { return :addresses }
  if link_or_id_headers.has(name) { :links_or_ids } else { :free_text }
}

fn verbatim(value: Str) -> List<Word>? {
  var kept = List<Word>()
  for piece in value.words() { kept.push(try Word.of(piece)) }

  kept
}

// Encodes just the name in a value such as Zoë <zoe@example.org>. Returns none for any other form.
fn named_address(value: Str) -> List<Word>? {
  (name, rest) = value.trim().cut_last('<')
  address = try (try rest).strip_suffix(">")
  if address.has('>') { return none }

  wording.phrase(try name_in(name.trim())) + [try Word.of("<{address}>")]
}

// Returns the name without its quotes and escapes, or none if the text isn't just one name.
fn name_in(text: Str) -> Text? {
  if text.find_in(specials) is none { return text }

  var name = "", is_escaped = false
  for character in (try (try text.strip_prefix(`"`)).strip_suffix(`"`)).chars {
    if character == '"' and not is_escaped { return none }

    is_escaped = character == '\\' and not is_escaped
    if not is_escaped { name.push_char(character) }
  }

  if is_escaped { none } else { name }
}
