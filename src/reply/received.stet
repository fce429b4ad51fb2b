// Reads a received message. The code that fills in a reply is given only this view of it, which has
// no blind copies, HTML or files.
import system
import extra/mime
import ../../mail_composer { Problem }
import ./address_list { AddressList }
import ./ids { Id, ids_in }
import ./one_line { on_one_line }

pub data Received {
  from: AddressList,
  reply_to: AddressList,
  to: AddressList,
  cc: AddressList,
  subject: Text,
  date: Text,
  message_id: Id?,
  in_reply_to: List<Id>,
  references: List<Id>,
  text: Text,
} where from.may_have_address()

// Anything that's cut from a header could be a recipient, so its size has no limit. Nesting keeps
// the parser's limit, since each level of attached messages costs another pass.
const limits = mime.Limits { max_header_bytes: system.no_limit, max_parts: system.no_limit }

pub fn Received.parse(bytes: [u8]) -> Received fails Problem {
  // A malformed message is read as far as it can be.
  (message, _) = mime.parse(bytes, limits)
  refuse_hidden_headers(message.headers)

  from = addresses(message, "From")
  if not from.may_have_address() { fail :no_from_address }

  Received {
    from,
    reply_to: addresses(message, "Reply-To"),
    to: addresses(message, "To"),
    cc: addresses(message, "Cc"),
    subject: header_text(message, "Subject"),
    date: header_text(message, "Date"),
    message_id: ids(message, "Message-ID").first(),
    in_reply_to: ids(message, "In-Reply-To"),
    references: ids(message, "References"),
    text: first_text(message) else "",
  }
}

// Some programs end a line at a lone CR, so what follows one may be a Bcc header. The parser takes
// it for more of the same value, which a reply would show.
fn refuse_hidden_headers(header: mime.Headers) fails Problem {
  if not has_colon_after_lone_cr(header.raw) { return }

  // The From line that starts a message in an mbox file isn't one of the fields.
  fields = header.fields()
  found = fields.first_where(one => has_colon_after_lone_cr(one.raw))
  fail :invalid_header(found?.name else "From")
}

// The colon has to be on the CR's line, or be the first thing after a fold in it.
fn has_colon_after_lone_cr(lines: [u8]) -> Bool {
  var is_after_cr = false, is_line_start = false
  for at, b in lines {
    if b == ':' and is_after_cr { return true }

    if b == '\n' {
      is_line_start = true
    } else if b == '\r' and not lines[at..].starts_with("\r\n") {
      is_after_cr = true
      is_line_start = false
    } else if is_line_start and not b.is_space() {
      is_after_cr = false
      is_line_start = false
    }
  }

  false
}

fn addresses(message: mime.Part, name: Str) -> AddressList {
  AddressList.parse(message.headers.get(name) else [])
}

fn ids(message: mime.Part, name: Str) -> List<Id> {
  fields = message.headers.fields()
  found = fields.first_where(one => one.name.equals_no_case_ascii(name)) else return []
  ids_in(found.value)
}

fn header_text(message: mime.Part, name: Str) -> Text {
  on_one_line(message.headers.get_text(name) else "")
}

// The first plain text that's neither an attachment nor inside an attached message.
fn first_text(entity: mime.Part) -> Text? {
  if is_attachment(entity.headers) { return none }

  if entity.headers.content_type() == "text/plain" { return entity.text_lossy() }

  // An attached message has parts too.
  if not entity.is_multipart { return none }

  for inner in entity.parts {
    if first_text(inner) is some(text) { return text }
  }

  none
}

// RFC 2183 has a reader take any disposition that it doesn't know for an attachment. Some programs
// mark a file as inline, and then only its name tells it from a body.
fn is_attachment(header: mime.Headers) -> Bool {
  disposition = header.get("Content-Disposition") else []
  (not disposition.is_empty() and not disposition.starts_with_no_case_ascii("inline"))
    or has_parameter(header, "Content-Disposition", "filename")
    or has_parameter(header, "Content-Type", "name")
}

fn has_parameter(header: mime.Headers, field_name: Str, name: Str) -> Bool {
  value = header.param_strict(field_name, name) catch _ { return true }
  value is some(text) and not text.is_empty()
}
