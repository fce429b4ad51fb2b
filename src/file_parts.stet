// The parts that hold pictures and attachments. `file_entity` decides how each is sent.
import ../mail_composer { Attachment, Picture, Problem }
import ./controls { refuse_controls, refuse_overrides }
import ./entity { Entity, contents_of }
import ./field { Field, Word }
import ./grammar { Content }
import ./parameters { Disposition, MediaType, disposition_words }
import ./promises { attachment_content, is_plain_file, picture_content }
import ./transfer
import ./wire

// The characters of an RFC 5322 msg-id. Its @ is optional here, as it is in every mail program.
const id_chars = ascii_set_where(c => '!' <= c <= '~' and not `()<>[]:;,\"`.has(c))

// Chooses a file's Content-Type and its encoding. `labels` are the fields that name it.
fn file_entity(
  disposition: Disposition,
  media_type: MediaType,
  bytes: [u8],
  labels: [Field],
  ends_message: Bool,
) -> Entity {
  proved require not labels.is_empty()
  spec is_text_file = disposition == :attachment and media_type.is_text() and is_utf8(bytes)

  claim result.tree.contents() == [Content { role: grammar.file_role(labels), bytes: some(bytes) }]
  claim if ends_message or not is_text_file { result.is_finished() }
  claim if is_text_file and wire.needs_no_encoding(bytes, ends_message) {
    result.tree.body == bytes
  }

  // A text file is sent as a body is, but keeps its line endings. A picture never counts as one.
  if disposition == :attachment and media_type.is_text() and bytes.utf8() is some(text) {
    content = transfer.encode_text(text, ends_message)
    return Entity.leaf(media_type.words_for(bytes), content, labels)
  }

  // A message is attached as it is, if it can be.
  if media_type.essence == "message/rfc822" and transfer.unencoded_message(bytes) is some(content) {
    return Entity.leaf(media_type.words_for(bytes), content, labels)
  }

  // Anything else is in base64. RFC 2046 forbids that for a type that holds other parts, and some
  // readers wouldn't decode it, so such a file is labeled as plain bytes.
  content_type: List<Word> = if media_type.has_parts() {
    ["application/octet-stream"]
  } else {
    media_type.words_for(bytes)
  }

  Entity.leaf(content_type, transfer.encode_base64(bytes), labels)
}

pub fn picture_entities(pictures: [Picture]) -> List<Entity> fails Problem {
  claim if succeeds { contents_of(result) == pictures.map(picture_content) }
  claim if succeeds {
    result.size == pictures.size and result.all(entity => entity.is_finished())
  }

  var entities = List<Entity>(), ids = Set<Text>()
  for at, picture in pictures {
    invariant contents_of(entities) == pictures[..at].map(picture_content)

    id = content_id(picture.id) else fail :invalid_picture_id(picture.id)
    if ids.has(picture.id) { fail :repeated_picture_id(picture.id) }

    ids.add(picture.id)
    labels = [disposition_field(:inline, picture.file_name), Field("Content-ID", [id])]
    media_type = media_type_of(picture.media_type)
    entities.push(file_entity(:inline, media_type, picture.bytes, labels, ends_message: false))
  }

  entities
}

fn content_id(id: Str) -> Word? {
  is_valid = not id.is_empty() and id.bytes.all(b => id_chars.has(b)) and not id.contains("=?")
  if is_valid { Word.of("<{id}>") } else { none }
}

pub fn attachment_entity(attachment: Attachment, ends_message: Bool) -> Entity fails Problem {
  claim if succeeds { result.tree.contents() == [attachment_content(attachment)] }
  claim if succeeds and ends_message { result.is_finished() }
  claim if succeeds and is_plain_file(attachment, ends_message) {
    result.tree.body == attachment.bytes
  }

  labels = [disposition_field(:attachment, attachment.file_name)]
  media_type = media_type_of(attachment.media_type)
  file_entity(:attachment, media_type, attachment.bytes, labels, ends_message)
}

fn media_type_of(given: Str) -> MediaType fails Problem {
  MediaType.parse(given) else fail :invalid_media_type(given)
}

fn disposition_field(disposition: Disposition, file_name: Str) -> Field fails Problem {
  claim if succeeds {
    result.line().starts_with("Content-Disposition: " + disposition.name)
  }

  refuse_controls(file_name)
  refuse_overrides(file_name)
  words = disposition_words(disposition, file_name)

  // The disposition is the first word. Without this step, the proof takes a long search.
  proof field.spaced_starts_with_first(words)
  Field("Content-Disposition", words)
}
