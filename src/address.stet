// Mail addresses, in the one spelling that both the headers and the delivery list use.
import smtp
import ./field { Word }

// An address that any server takes. It's ASCII, and has nothing that could add a second address.
pub type Address { pub readonly text: Word }

// Returns none unless `given` is a bare address, such as ann@example.com. An accented domain is
// converted to ASCII. Accents before the @ are refused, since they have no ASCII form, and so would
// need a server that has SMTPUTF8.
pub fn Address.parse(given: Str) -> Address? {
  // Either of these before the @ can route mail to another domain.
  claim if given.bytes.cut('@').0.any(b => b is '%' | '!') { result is none }

  spelled = (try smtp.Address.parse_international(given)).with_ascii_domain().smtp_text()
  (local_part, rest) = spelled.cut_last('@')
  domain = try rest

  // Only the receiving server knows whether case matters before the @. Some clients need the tag
  // in an address such as [IPv6:::1] to keep its capitals.
  host = if domain.starts_with("[") { copy domain } else { domain.lower_ascii() }
  Address { text: try Word.of("{local_part}@{host}") }
}

pub fn Address.domain(self) -> Str { @text.cut_last('@').1 else panic("an address has an @") }
