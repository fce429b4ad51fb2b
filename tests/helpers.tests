// What the tests of whole messages share. They read messages back with extra/mime, which has no
// code in common with `compose`.
import mail_composer { Attachment, Draft, Header, Mailbox, Message, Picture }
import time
import extra/mime

// The random bytes of every test, and how they're shown in a message.
pub const random: [u8; 16] = [0, 1, 2, 3, 4, 5, 6, 7, 8, 9, 10, 11, 12, 13, 14, 15]
pub const token = "000102030405060708090a0b0c0d0e0f"

pub fn now() -> Moment { time.parse("2027-01-06T09:30:00Z") else panic("bad time") }

pub fn blank() -> Draft {
  Draft { from: Mailbox("shop@example.com"), to: [Mailbox("ann@x.test")] }
}

pub fn with_header(name: Str, value: Str) -> Draft {
  Draft { ..blank(), headers: [Header { name, value }] }
}

pub type FilePlace = attachment | picture_in_html | picture_alone

// A draft with one file, which is its message's last part.
pub fn with_file(
  bytes: [u8],
  media_type: Str = "text/csv",
  file_name: Str = "a",
  text: Str = "Hi\n",
  place: FilePlace = :attachment,
) -> Draft {
  draft = Draft { ..blank(), text, html: if place == :picture_in_html { "a" } else { "" } }
  if place == :attachment {
    Draft { ..draft, attachments: [Attachment { file_name, bytes, media_type }] }
  } else {
    Draft { ..draft, pictures: [Picture { id: "a", media_type, bytes, file_name }] }
  }
}

// Composes a message, and checks that any mail server could carry it.
pub fn composed(draft: Draft) -> Message {
  message = mail_composer.compose(draft, now(), random)
  expect message.text.ends_with("\r\n")
  for line in message.text.split_text("\r\n") {
    expect line.size <= 998 and line.bytes.all(b => b == '\t' or 32 <= b < 127)
  }

  message
}

pub fn parsed(message: Message) -> mime.Part {
  (root, problems) = mime.parse(message.text, mime.Limits {})
  expect problems.is_empty()
  root
}

pub fn leaves(entity: mime.Part) -> List<mime.Part> {
  if entity.is_multipart { entity.parts.flat_map(leaves) } else { [entity] }
}

// Composes a draft from `with_file`, checks that its file decodes exactly, and returns the header
// of the file's part.
pub fn file_header(draft: Draft) -> mime.Headers {
  message = composed(draft)
  parts = leaves(parsed(message))
  expect parts.size == Int(not draft.text.is_empty()) + Int(not draft.html.is_empty()) + 1

  file = parts[parts.size - 1]
  expect [file.decoded_body_strict()]
    == draft.attachments.map(one => one.bytes) + draft.pictures.map(one => one.bytes)
  file.headers
}

pub fn field_names(entity: mime.Part) -> Text {
  entity.headers.fields().map(field => field.name).join(" ")
}

// Describes the nesting, as in "alternative(text/plain text/html)".
pub fn outline(entity: mime.Part) -> Text {
  media_type = entity.headers.content_type()
  if not entity.is_multipart { return media_type }

  "{media_type.trim_prefix("multipart/")}({entity.parts.map(outline).join(" ")})"
}
