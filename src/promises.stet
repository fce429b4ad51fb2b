// What a draft's message has to say, in terms of the draft alone. This module is only for claims.
import ../mail_composer { Attachment, Draft, Picture }
import ./field { Field }
import ./grammar { Content, Part, body_content, header_text }

// A way to read a message. `header` is the fields that come before its content's own.
pub spec data Reading { header: List<Field>, content: Part }

// True if the whole text is a header and well-formed content, which holds all that the draft gave
// and nothing else.
pub spec fn is_message_for(text: [u8], draft: Draft) -> Bool {
  any reading: Reading {
    reading.is_of(text)
      and reading.content.contents()
        == contents_for(draft.text, draft.html, draft.pictures, draft.attachments)
  }
}

pub spec fn Reading.is_of(self, text: [u8]) -> Bool {
  text == header_text(@header) + @content.text() and @content.is_well_formed()
}

pub spec fn contents_for(
  text: [u8],
  html: [u8],
  pictures: [Picture],
  attachments: [Attachment],
) -> [Content] {
  contents = body_if_any("text/plain", text)
    + body_if_any("text/html", html)
    + pictures.map(picture_content)
    + attachments.map(attachment_content)
  if contents.is_empty() { [body_content("text/plain")] } else { contents }
}

pub spec fn body_if_any(media_type: [u8], text: [u8]) -> [Content] {
  if text.is_empty() { [] } else { [body_content(media_type)] }
}

pub spec fn picture_content(picture: Picture) -> Content {
  Content { role: :picture("Content-ID: <" + picture.id + ">"), bytes: some(picture.bytes) }
}

pub spec fn attachment_content(attachment: Attachment) -> Content {
  Content { role: :attachment, bytes: some(attachment.bytes) }
}
