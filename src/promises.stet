// What a draft's message has to say, in terms of the draft alone. This module is only for claims.
import ../mail_composer { Attachment, Picture }
import ./decoding
import ./field { Field }
import ./grammar { Content, Part, body_content, header_text }
import ./parameters { MediaType }
import ./visible { Visible }
import ./wire

// A way to read a message. `header` is the fields that come before its content's own.
pub spec data Reading { header: List<Field>, content: Part }

// True if the whole text is a header and well-formed content, which have all that the draft gave
// and nothing else.
pub spec fn is_message_for(text: [u8], id: [u8], draft: Visible) -> Bool {
  any reading: Reading {
    reading.is_of(text)
      and is_header_for(reading.header, id, draft)
      and reading.content.contents() == contents_for(draft)
  }
}

pub spec fn Reading.is_of(self, text: [u8]) -> Bool {
  text == header_text(@header) + @content.text() and @content.is_well_formed()
}

pub spec fn is_header_for(header: [Field], id: [u8], draft: Visible) -> Bool {
  names_of(header) == names_for(draft)
    and (any field in header { field.line() == "Message-ID: " + id })
    and (draft.subject.is_empty() or any field in header { is_subject(field, draft.subject) })
    and (every own in draft.headers { not is_harmful_name(own.name.bytes.lower_ascii()) })
}

pub spec fn is_subject(field: Field, subject: [u8]) -> Bool {
  field.line().starts_with("Subject:") and decoding.shows(field.line()["Subject:".size..], subject)
}

pub spec fn names_of(fields: [Field]) -> [[u8]] { fields.map(field => field.name()) }

// The name of each field in the header, in order. No value can add one, or take one away.
pub spec fn names_for(draft: Visible) -> [[u8]] {
  names_before_id(draft)
    + ["Message-ID"]
    + draft.headers.map(own => own.name.bytes)
    + ["MIME-Version"]
}

pub spec fn names_before_id(draft: Visible) -> [[u8]] {
  var names: List<List<u8>> = ["Date", "From"]
  if not draft.reply_to.is_empty() { names += ["Reply-To"] }
  if not draft.to.is_empty() or draft.cc.is_empty() { names += ["To"] }
  if not draft.cc.is_empty() { names += ["Cc"] }
  if not draft.subject.is_empty() { names += ["Subject"] }
  names
}

// These would show a blind copy, or change how the content is read.
pub spec fn is_harmful_name(name: [u8]) -> Bool {
  name == "bcc"
    or name == "resent-bcc"
    or name == "content-type"
    or name == "content-transfer-encoding"
}

pub spec fn contents_for(draft: Visible) -> [Content] {
  contents = body_if_any("text/plain", draft.text)
    + body_if_any("text/html", draft.html)
    + draft.pictures.map(picture_content)
    + draft.attachments.map(attachment_content)
  if contents.is_empty() { [body_content("text/plain", "")] } else { contents }
}

pub spec fn body_if_any(media_type: [u8], text: [u8]) -> [Content] {
  if text.is_empty() { [] } else { [body_content(media_type, text)] }
}

pub spec fn picture_content(picture: Picture) -> Content {
  Content { role: :picture("Content-ID: <" + picture.id + ">"), bytes: some(picture.bytes) }
}

pub spec fn attachment_content(attachment: Attachment) -> Content {
  Content { role: :attachment, bytes: some(attachment.bytes) }
}

// True if each text file that needs no encoding can be found in the text, word for word.
pub spec fn shows_plain_files(text: [u8], draft: Visible) -> Bool {
  is_alone = draft.text.is_empty()
    and draft.html.is_empty()
    and draft.pictures.is_empty()
    and draft.attachments.size == 1
  every file in draft.attachments {
    if is_plain_file(file, is_alone) { text.contains(file.bytes) }
  }
}

pub spec fn is_plain_file(file: Attachment, ends_message: Bool) -> Bool {
  MediaType.parse(file.media_type) is some(media_type)
    and media_type.essence.starts_with("text/")
    and is_utf8(file.bytes)
    and wire.needs_no_encoding(file.bytes, ends_message)
}
