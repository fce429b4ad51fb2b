// Reads the value of one field of a received message. Its sender could have written anything there.
import extra/mime
import ../mail_composer { Mailbox }

// Turns each control character into a space, and drops the spaces at the ends.
pub fn on_one_line(text: Str) -> Text {
  var line = ""
  for character in text.chars {
    code = Int(character)
    line.push_char(if code < 0x20 or 0x7f <= code <= 0x9f { ' ' } else { character })
  }

  line.trim()
}

// The people in a field such as To, with each group's members in its place. Their addresses aren't
// checked here, since only those that a reply adds have to be valid.
pub fn mailboxes_in(value: [u8]) -> List<Mailbox> {
  mime.parse_mailboxes_lossy(value)
    .map(one => Mailbox(without_quotes(one.address), on_one_line(one.name)))
    .filter(mailbox => mailbox != Mailbox(""))
}

// Removes the quotes round the part before the @. The composer puts back any that are needed.
pub fn without_quotes(address: Str) -> Text {
  (local_part, rest) = address.cut_last('@')
  if rest is some(domain) and local_part.strip_prefix(`"`)?.strip_suffix(`"`) is some(bare) {
    return "{bare}@{domain}"
  }

  address
}
