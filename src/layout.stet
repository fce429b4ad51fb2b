// Chooses how a draft's content is nested. A multipart is used only where it has two parts or more.
import ../mail_composer { Attachment, Draft, Problem }
import ./entity { Entity }
import ./field { Field }
import ./headers { refuse_controls }
import ./parameters { Disposition, MediaType, disposition_words }

// `token` is the random text that each boundary includes.
pub fn content_of(draft: Draft, token: Str) -> Entity fails Problem {
  has_text = not draft.text.is_empty()
  has_html = not draft.html.is_empty()
  part_count = Int(has_text) + Int(has_html) + draft.attachments.size
  if part_count == 0 { return Entity.of_text("text/plain", "", true) }

  // A reader shows the last alternative that it can, so the HTML goes after the text.
  var alternatives = List<Entity>()
  is_alone = part_count == 1
  if has_text {
    alternatives.push(Entity.of_text("text/plain", draft.text, is_alone))
  }

  if has_html {
    alternatives.push(Entity.of_text("text/html", draft.html, is_alone))
  }

  var mixed = List<Entity>()
  if not alternatives.is_empty() { mixed.push(Entity.group(:alternative, alternatives, token)) }
  for attachment in draft.attachments { mixed.push(attachment_entity(attachment)) }

  Entity.group(:mixed, mixed, token)
}

fn attachment_entity(attachment: Attachment) -> Entity fails Problem {
  labels = [disposition_field(:attachment, attachment.file_name)]
  Entity.of_file(media_type_of(attachment.media_type), attachment.bytes, labels)
}

fn media_type_of(given: Str) -> MediaType fails Problem {
  MediaType.parse(given) else fail :invalid_media_type(given)
}

fn disposition_field(disposition: Disposition, file_name: Str) -> Field fails Problem {
  refuse_controls(file_name)
  Field("Content-Disposition", disposition_words(disposition, file_name))
}
