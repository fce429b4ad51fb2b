// Chooses how a draft's content is nested. A multipart is used only where it has two parts or more,
// so the deepest nesting is this:
//
//   mixed
//     alternative
//       the text
//       related
//         the HTML
//         each picture
//     each attachment
import ../mail_composer { Attachment, Picture, Problem }
import ./controls { refuse_controls, refuse_overrides }
import ./entity { Entity, contents_of }
import ./field { Field, Word }
import ./parameters { Disposition, MediaType, disposition_words }
import ./promises { attachment_content, body_if_any, is_plain_file, picture_content }
import ./visible { Visible }

// The characters of an RFC 5322 msg-id. Its @ is optional here, as it is in every mail program.
const id_chars = ascii_set_where(c => '!' <= c <= '~' and not `()<>[]:;,\"`.has(c))

// `token` is the random text that each boundary includes.
pub fn content_of(draft: Visible, token: Str) -> Entity fails Problem {
  proved require token.size <= 32
  claim if succeeds { result.tree.contents() == promises.contents_for(draft) }
  claim if succeeds { promises.shows_plain_files(result.tree.body, draft) }
  claim if succeeds { result.is_finished() }

  has_text = not draft.text.is_empty()
  has_html = not draft.html.is_empty()
  part_count = Int(has_text) + Int(has_html) + draft.pictures.size + draft.attachments.size
  if part_count == 0 { return Entity.of_text("text/plain", "", true) }

  // A reader shows the last alternative that it can, so the HTML goes after the text.
  var alternatives = List<Entity>()
  is_alone = part_count == 1
  if has_text {
    alternatives.push(Entity.of_text("text/plain", draft.text, is_alone))
  }

  spec text = body_if_any("text/plain", draft.text)
  spec html = body_if_any("text/html", draft.html)
  spec pictures = draft.pictures.map(picture_content)
  prove contents_of(alternatives) == text
  if has_html {
    var related: List<Entity> = [Entity.of_text("text/html", draft.html, is_alone)]
    related.append(picture_entities(draft.pictures))
    prove contents_of(related) == html + pictures
    alternatives.push(Entity.group(:related, related, token))
  }

  prove contents_of(alternatives) == if has_html { text + html + pictures } else { text }
  var mixed = List<Entity>()
  if not alternatives.is_empty() { mixed.push(Entity.group(:alternative, alternatives, token)) }

  prove contents_of(mixed) == if has_html { text + html + pictures } else { text }

  // With no HTML to place them, pictures are shown after the text.
  if not has_html { mixed.append(picture_entities(draft.pictures)) }
  spec before = mixed
  for at, attachment in draft.attachments {
    invariant contents_of(mixed)
      == text + html + pictures + draft.attachments[..at].map(attachment_content)
    invariant mixed.size == before.size + at and identical(mixed[..before.size], before)
    invariant if is_alone {
      every one in mixed[before.size..] { one.is_finished() }
    }

    invariant every i in 0..at {
      if is_plain_file(draft.attachments[i], is_alone) {
        mixed[before.size + i].tree.body == draft.attachments[i].bytes
      }
    }

    mixed.push(attachment_entity(attachment, is_alone))
  }

  Entity.group(:mixed, mixed, token)
}

fn picture_entities(pictures: [Picture]) -> List<Entity> fails Problem {
  claim if succeeds { contents_of(result) == pictures.map(picture_content) }
  claim if succeeds {
    result.size == pictures.size and result.all(entity => entity.is_finished())
  }

  var entities = List<Entity>(), ids = Set<Text>()
  for at, picture in pictures {
    invariant contents_of(entities) == pictures[..at].map(picture_content)

    id = content_id(picture.id) else fail :invalid_picture_id(picture.id)
    if ids.has(picture.id) { fail :repeated_picture_id(picture.id) }

    ids.add(picture.id)
    labels = [disposition_field(:inline, picture.file_name), Field("Content-ID", [id])]
    entities.push(Entity.of_file(media_type_of(picture.media_type), picture.bytes, labels))
  }

  entities
}

fn content_id(id: Str) -> Word? {
  is_valid = not id.is_empty() and id.bytes.all(b => id_chars.has(b)) and not id.contains("=?")
  if is_valid { Word.of("<{id}>") } else { none }
}

fn attachment_entity(attachment: Attachment, ends_message: Bool) -> Entity fails Problem {
  claim if succeeds { result.tree.contents() == [attachment_content(attachment)] }
  claim if succeeds and ends_message { result.is_finished() }
  claim if succeeds and is_plain_file(attachment, ends_message) {
    result.tree.body == attachment.bytes
  }

  labels = [disposition_field(:attachment, attachment.file_name)]
  media_type = media_type_of(attachment.media_type)
  if media_type.is_text() and attachment.bytes.utf8() is some(text) {
    Entity.of_text_file(media_type, text, labels, ends_message)
  } else {
    Entity.of_file(media_type, attachment.bytes, labels)
  }
}

fn media_type_of(given: Str) -> MediaType fails Problem {
  MediaType.parse(given) else fail :invalid_media_type(given)
}

fn disposition_field(disposition: Disposition, file_name: Str) -> Field fails Problem {
  claim if succeeds {
    result.line().starts_with("Content-Disposition: " + disposition.name)
  }

  refuse_controls(file_name)
  refuse_overrides(file_name)
  words = disposition_words(disposition, file_name)

  // The disposition is the first word. Without this step, the proof takes a long search.
  proof field.spaced_starts_with_first(words)
  Field("Content-Disposition", words)
}
