// Reads a received header of addresses. Its sender could have written anything there.
import extra/mime
import ../../mail_composer { Mailbox }
import ./misreading { is_misread }
import ./one_line { on_one_line }

// `mailboxes` are the people in a header such as To, with each group's members in its place. Their
// addresses aren't checked here, since only those that a reply adds have to be valid.
//
// If the header can't be read in full, `unreadable` is its whole value, and `mailboxes` is only
// what the parser made of it.
pub data AddressList { mailboxes: List<Mailbox>, unreadable: Text? }

pub fn AddressList.parse(value: [u8]) -> AddressList {
  mailboxes = mime.parse_mailboxes_lossy(value)
    .map(one => Mailbox(without_quotes(one.address), on_one_line(one.name)))
    .filter(mailbox => mailbox != Mailbox(""))
  unreadable: Text? = if is_misread(value, mailboxes) { value.utf8_lossy() } else { none }
  AddressList { mailboxes, unreadable }
}

// A header that can't be read may have an address that the parser missed.
pub fn AddressList.may_have_address(self) -> Bool {
  @unreadable is not none or @mailboxes.any(mailbox => not mailbox.address.is_empty())
}

// Removes the quotes round the part before the @. The composer puts back any that are needed.
pub fn without_quotes(address: Str) -> Text {
  (local_part, rest) = address.cut_last('@')
  if rest is some(domain) and local_part.strip_prefix(`"`)?.strip_suffix(`"`) is some(bare) {
    return "{bare}@{domain}"
  }

  address
}
