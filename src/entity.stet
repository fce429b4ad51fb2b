// MIME entities. An entity is a message's content, or one part of it.
import ./field { Field, Word }
import ./transfer { Encoded }

// The fields that describe some content, and that content as it's sent.
pub type Entity { fields: List<Field>, body: Text }

pub fn Entity.of_text(media_type: Word, text: Str, ends_message: Bool) -> Entity {
  Entity.leaf(["{media_type};", "charset=utf-8"], transfer.encode_text(text, ends_message))
}

fn Entity.leaf(content_type: [Word], take content: Encoded) -> Entity {
  fields: List<Field> = [
    Field("Content-Type", content_type),
    Field("Content-Transfer-Encoding", [content.encoding.label]),
  ]
  Entity { fields, body: take content.text }
}

// Writes the entity, with `outer_fields` before its own.
pub fn Entity.written_after(self, outer_fields: [Field]) -> Text {
  var out = ""
  for field in outer_fields + @fields { out.add(field.text) }

  out.add("\r\n")
  out.add(@body)
  out
}
