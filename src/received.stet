// Reads a received message. The code that fills in a reply is given only this view of it, which has
// no blind copies, HTML or files.
import system
import extra/mime
import ../mail_composer { Mailbox, Problem }
import ./field { Word }
import ./received_field { ids_in, mailboxes_in, on_one_line }

pub data Received {
  from: List<Mailbox>,
  reply_to: List<Mailbox>,
  to: List<Mailbox>,
  cc: List<Mailbox>,
  subject: Text,
  message_ids: List<Word>,
  in_reply_to: List<Word>,
  references: List<Word>,
}

// Anything that's cut from a header could be a recipient, so its size has no limit. Nesting keeps
// the parser's limit, since each level of attached messages costs another pass.
const limits = mime.Limits { max_header_bytes: system.no_limit, max_parts: system.no_limit }

pub fn Received.parse(bytes: [u8]) -> Received fails Problem {
  // A malformed message is read as far as it can be.
  (message, _) = mime.parse(bytes, limits)
  from = mailboxes(message, "From")
  if from.all(mailbox => mailbox.address.is_empty()) { fail :no_from_address }

  Received {
    from,
    reply_to: mailboxes(message, "Reply-To"),
    to: mailboxes(message, "To"),
    cc: mailboxes(message, "Cc"),
    subject: header_text(message, "Subject"),
    message_ids: ids(message, "Message-ID"),
    in_reply_to: ids(message, "In-Reply-To"),
    references: ids(message, "References"),
  }
}

fn mailboxes(message: mime.Part, name: Str) -> List<Mailbox> {
  mailboxes_in(message.headers.get(name) else [])
}

fn ids(message: mime.Part, name: Str) -> List<Word> {
  fields = message.headers.fields()
  found = fields.first_where(one => one.name.equals_no_case_ascii(name)) else return []
  ids_in(found.value)
}

fn header_text(message: mime.Part, name: Str) -> Text {
  on_one_line(message.headers.get_text(name) else "")
}
