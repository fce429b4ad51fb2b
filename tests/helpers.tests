// What the tests of whole messages share. They read messages back with extra/mime, which has no
// code in common with `compose`.
import mail_composer { Draft, Mailbox, Message }
import time
import extra/mime

// The random bytes of every test, and how they're shown in a message.
pub const random: [u8; 16] = [0, 1, 2, 3, 4, 5, 6, 7, 8, 9, 10, 11, 12, 13, 14, 15]
pub const token = "000102030405060708090a0b0c0d0e0f"

pub fn now() -> Moment { time.parse("2027-01-06T09:30:00Z") else panic("bad time") }

pub fn blank() -> Draft {
  Draft { from: Mailbox("shop@example.com"), to: [Mailbox("ann@x.test")] }
}

// Composes a message, and checks that any mail server could carry it.
pub fn composed(draft: Draft) -> Message {
  message = mail_composer.compose(draft, now(), random)
  expect message.text.ends_with("\r\n")
  for line in message.text.split_text("\r\n") {
    expect line.size <= 998 and line.bytes.all(b => b == '\t' or 32 <= b < 127)
  }

  message
}

pub fn parsed(message: Message) -> mime.Part {
  (root, problems) = mime.parse(message.text, mime.Limits {})
  expect problems.is_empty()
  root
}

pub fn leaves(entity: mime.Part) -> List<mime.Part> {
  if entity.is_multipart { entity.parts.flat_map(leaves) } else { [entity] }
}

pub fn field_names(entity: mime.Part) -> Text {
  entity.headers.fields().map(field => field.name).join(" ")
}

// Describes the nesting, as in "alternative(text/plain text/html)".
pub fn outline(entity: mime.Part) -> Text {
  media_type = entity.headers.content_type()
  if not entity.is_multipart { return media_type }

  "{media_type.trim_prefix("multipart/")}({entity.parts.map(outline).join(" ")})"
}
