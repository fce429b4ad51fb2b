// MIME entities. An entity is a message's content, or one part of it.
import ./boundary { choose_boundary, places }
import ./field { Field, Word, spaced }
import ./grammar { Content, Part }
import ./transfer { Encoded }
import ./wire { fits_on_line, is_lines }

// The fields that describe some content, and that content as it's sent. `tree` tells proofs how
// the body is nested.
pub type Entity { fields: List<Field>, body: Text, pub readonly tree: ProofOnly<Part> }
  claim @tree.fields == @fields and @tree.body == @body and @tree.is_well_formed()
  claim is_lines(@body + "\r\n")

// True if the entity can end a message, since its last line has a line break.
pub spec fn Entity.is_finished(self) -> Bool { is_lines(@body) }

pub fn Entity.of_body(media_type: Word, text: Str, ends_message: Bool) -> Entity {
  claim result.tree.contents() == [grammar.body_content(media_type, text)]
  claim if ends_message { result.is_finished() }

  Entity.leaf(["{media_type};", "charset=utf-8"], transfer.encode_body(text, ends_message), [])
}

// An entity with no parts of its own. `labels` are the fields that name it, if it's a file.
pub fn Entity.leaf(content_type: [Word], take content: Encoded, labels: [Field]) -> Entity {
  proved require is_lines(content.text + "\r\n")
  claim result.tree.parts.is_empty() and result.body == (old content).text
  claim result.fields.size == 2 + labels.size and result.fields[2..] == labels
  claim result.fields[0].line() == "Content-Type:" + spaced(content_type)
  claim result.fields[1].line() == "Content-Transfer-Encoding: " + (old content).encoding.label

  fields: List<Field> = [
    Field("Content-Type", content_type),
    Field("Content-Transfer-Encoding", [content.encoding.label]),
  ]
  spec tree = Part { fields: fields + labels, body: content.text.bytes }
  Entity { fields: fields + labels, body: take content.text, tree: proof_only(tree) }
}

pub type Multipart = mixed | alternative | related

// Joins entities into a multipart, or returns the entity itself if there's only one.
pub fn Entity.group(kind: Multipart, take entities: List<Entity>, token: Str) -> Entity {
  require not entities.is_empty()
  proved require token.size <= 32
  claim result.tree.contents() == contents_of(old entities)
  claim every entity in old entities { result.tree.body.contains(entity.tree.body) }
  claim if (old entities).size > 1 or (old entities)[0].is_finished() { result.is_finished() }

  if entities.size == 1 { return entities.remove(0) }

  // Base64 and quoted-printable never have "=_". The kind keeps each boundary from being the start
  // of an outer one, which would confuse a reader that compares only the start of a line.
  parts = entities.map(entity => entity.written_after([]))
  boundary = choose_boundary("=_{kind.name}_{token}", parts)
  var content_type: List<Word> = ["multipart/{kind.name};"]

  // RFC 2387 needs the type of the first part, which here is always the HTML.
  if kind == :related { content_type.push(`type="text/html";`) }

  content_type.push("boundary=\"{boundary}\"")
  fields: List<Field> = [Field("Content-Type", content_type)]
  body = multipart_body(parts, boundary)
  spec trees = entities.map(entity => entity.tree)
  prove parts == trees.map(tree => tree.text())
  prove grammar.declares(fields[0].line(), boundary)
  proof flat_map_same(trees, tree => tree.contents(), entities, entity => entity.tree.contents())
  spec tree = Part { fields, body: body.bytes, boundary: boundary.bytes, parts: trees }
  prove every at in 0..trees.size { tree.body.contains(trees[at].body) } by {
    grammar.holds_inner_body(tree, at)
  }

  Entity { fields, body, tree: proof_only(tree) }
}

// All that a reader finds in the entities, in order.
pub spec fn contents_of(entities: [Entity]) -> [Content] {
  entities.flat_map(entity => entity.tree.contents())
}

// The line break after each part belongs to the next boundary line, and not to the part.
fn multipart_body(parts: [Text], boundary: Str) -> Text {
  proved require every part in parts { not part.contains(boundary) }
  proved require every part in parts { is_lines(part + "\r\n") }
  proved require fits_on_line("--" + boundary + "--")
  claim result == grammar.delimited(parts, boundary) + "--" + boundary + "--\r\n"
  claim places(parts) <= result.size
  claim is_lines(result) and is_lines(result + "\r\n")

  var out = ""
  for part in parts {
    proof wire.lines_join(out + "--" + boundary + "\r\n", part + "\r\n")
    out.add("--{boundary}\r\n{part}\r\n")
  }

  out.add("--{boundary}--\r\n")
  out
}

// Writes the entity, with `outer_fields` before its own.
pub fn Entity.written_after(self, outer_fields: [Field]) -> Text {
  claim result == grammar.header_text(outer_fields) + @tree.text()
  claim is_lines(result + "\r\n")
  claim if @is_finished() { is_lines(result) }

  var out = ""
  for at, field in outer_fields + @fields {
    invariant out == grammar.header_text((outer_fields + @fields)[..at]) and is_lines(out)

    out.add(field.text)
  }

  proof flat_map_join(outer_fields, @fields, field => field.text.bytes)
  proof wire.lines_join(out + "\r\n", @body + "\r\n")
  out.add("\r\n")
  out.add(@body)
  out
}
