// Reads a received header of addresses. Its sender could have written anything there.
import extra/mime
import ../../mail_composer { Mailbox }
import ./misreading { is_misread }
import ./one_line { on_one_line }

// The people in a field such as To, with each group's members in its place. Their addresses aren't
// checked here, since only those that a reply adds have to be valid.
//
// If the field can't be read in full, the list ends with a mailbox whose address is the field's
// whole text. That's never valid, so a reply that needs the field is refused.
pub fn mailboxes_in(value: [u8]) -> List<Mailbox> {
  found = mime.parse_mailboxes_lossy(value)
    .map(one => Mailbox(without_quotes(one.address), on_one_line(one.name)))
    .filter(mailbox => mailbox != Mailbox(""))
  if is_misread(value, found) { found + [Mailbox(value.utf8_lossy())] } else { found }
}

// Removes the quotes round the part before the @. The composer puts back any that are needed.
pub fn without_quotes(address: Str) -> Text {
  (local_part, rest) = address.cut_last('@')
  if rest is some(domain) and local_part.strip_prefix(`"`)?.strip_suffix(`"`) is some(bare) {
    return "{bare}@{domain}"
  }

  address
}
