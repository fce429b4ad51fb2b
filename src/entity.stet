// MIME entities. An entity is a message's content, or one part of it.
import ./boundary { choose_boundary }
import ./field { Field, Word }
import ./parameters { MediaType }
import ./transfer { Encoded }
import ./wire { fits_on_line, is_lines }

// The fields that describe some content, and that content as it's sent.
pub type Entity { fields: List<Field>, body: Text }
  claim is_lines(@body + "\r\n")

// True if the entity can end a message, since its last line has a line break.
pub spec fn Entity.is_finished(self) -> Bool { is_lines(@body) }

pub fn Entity.of_text(media_type: Word, text: Str, ends_message: Bool) -> Entity {
  claim if ends_message { result.is_finished() }

  Entity.leaf(["{media_type};", "charset=utf-8"], transfer.encode_text(text, ends_message), [])
}

// `labels` are the fields that name the file.
pub fn Entity.of_file(media_type: MediaType, bytes: [u8], labels: [Field]) -> Entity {
  claim transfer.decodes_to(result.body, bytes) or result.body == bytes
  claim result.is_finished()

  if media_type.essence == "message/rfc822" and transfer.unencoded_message(bytes) is some(content) {
    proof wire.one_more_line(content.text, "")
    return Entity.leaf(media_type.words, content, labels)
  }

  // RFC 2046 forbids base64 for a type that holds other parts, and some readers wouldn't decode it.
  // So such a file is sent as plain bytes.
  content_type: List<Word> = if media_type.has_parts() {
    ["application/octet-stream"]
  } else {
    media_type.words
  }

  content = transfer.encode_file(bytes)
  proof wire.one_more_line(content.text, "")
  Entity.leaf(content_type, content, labels)
}

fn Entity.leaf(content_type: [Word], take content: Encoded, labels: [Field]) -> Entity {
  proved require is_lines(content.text + "\r\n")

  fields: List<Field> = [
    Field("Content-Type", content_type),
    Field("Content-Transfer-Encoding", [content.encoding.label]),
  ]
  Entity { fields: fields + labels, body: take content.text }
}

pub type Multipart = mixed | alternative | related

// Joins entities into a multipart, or returns the entity itself if there's only one.
pub fn Entity.group(kind: Multipart, take entities: List<Entity>, token: Str) -> Entity {
  require not entities.is_empty()
  claim if (old entities).size > 1 or (old entities)[0].is_finished() { result.is_finished() }

  if entities.size == 1 { return entities.remove(0) }

  // Base64 and quoted-printable never have "=_". The kind keeps each boundary from being the start
  // of an outer one, which would confuse a reader that compares only the start of a line.
  parts = entities.map(entity => entity.written_after([]))
  boundary = choose_boundary("=_{kind.name}_{token}", parts)
  var content_type: List<Word> = ["multipart/{kind.name};"]

  // RFC 2387 needs the type of the first part, which here is always the HTML.
  if kind == :related { content_type.push(`type="text/html";`) }

  content_type.push("boundary=\"{boundary}\"")
  Entity { fields: [Field("Content-Type", content_type)], body: multipart_body(parts, boundary) }
}

// The line break after each part belongs to the next boundary line, and not to the part.
fn multipart_body(parts: [Text], boundary: Str) -> Text {
  proved require every part in parts { not part.contains(boundary) }
  proved require every part in parts { is_lines(part + "\r\n") }
  proved require fits_on_line("--" + boundary + "--")
  claim is_lines(result) and is_lines(result + "\r\n")

  var out = ""
  proof wire.no_lines()
  for part in parts {
    invariant is_lines(out)

    proof wire.one_more_line(out, "--" + boundary)
    proof wire.lines_join(out + "--" + boundary + "\r\n", part + "\r\n")
    out.add("--{boundary}\r\n{part}\r\n")
  }

  proof wire.one_more_line(out, "--" + boundary + "--")
  out.add("--{boundary}--\r\n")
  proof wire.one_more_line(out, "")
  out
}

// Writes the entity, with `outer_fields` before its own.
pub fn Entity.written_after(self, outer_fields: [Field]) -> Text {
  claim is_lines(result + "\r\n")
  claim if @is_finished() { is_lines(result) }

  var out = ""
  proof wire.no_lines()
  for field in outer_fields + @fields {
    invariant is_lines(out)

    proof wire.lines_join(out, field.text)
    out.add(field.text)
  }

  proof wire.one_more_line(out, "")
  proof wire.lines_join(out + "\r\n", @body + "\r\n")
  proof if @is_finished() { wire.lines_join(out + "\r\n", @body) }
  out.add("\r\n")
  out.add(@body)
  out
}
