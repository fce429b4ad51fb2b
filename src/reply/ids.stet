// Reads a received header of message ids, such as References.
import ../field { Word }
import ./quotes

// An id that can be sent on. A program that rewrites a message may take =? for the start of an
// encoded word, and decode that into a line break and a header.
pub type Id = Word where not it.contains("=?")

// The ids that can be sent on, from a value that's still folded. mime.parse_message_ids would drop
// the spaces and parentheses inside one, and so give an id that no message has.
pub fn ids_in(folded: [u8]) -> List<Id> {
  // Some programs fold in the middle of a long id.
  value = folded.split('\n').list().flat_map(line => line.trim())
  (quotes.masked(value) else value).split('<').list()[1..].filter_map(id_before_bracket)
}

fn id_before_bracket(text: [u8]) -> Id? {
  (id, rest) = text.cut('>')
  if rest is none or id.is_empty() or id.has(' ') { return none }

  Id.of("<{try id.utf8()}>")
}
