// MIME's structure, as RFC 2046 gives it, and what a reader finds in each part. This module is only
// for claims.
import ./decoding { decoded }
import ./field { Field }
import ./wire

// A message's content, or one part of it. Only a multipart has a `boundary` and `parts`.
pub spec data Part {
  fields: List<Field>,
  body: List<u8>,
  boundary: List<u8> = [],
  parts: List<Part> = [],
}

pub spec fn header_text(fields: [Field]) -> [u8] { fields.flat_map(field => field.text.bytes) }

pub spec fn Part.text(self) -> [u8] { header_text(@fields) + "\r\n" + @body }

// Each part between boundary lines.
pub spec fn delimited(parts: [[u8]], boundary: [u8]) -> [u8] {
  parts.flat_map(one => "--" + boundary + "\r\n" + one + "\r\n")
}

// True if each multipart, at any depth, has two parts or more, declares the boundary that separates
// them, of at most 70 characters, and has it in none of them.
pub spec fn Part.is_well_formed(self) -> Bool {
  if @parts.is_empty() { return true }

  @parts.size >= 2
    and @fields.size == 1
    and @boundary.size <= 70
    and declares(@fields[0].line(), @boundary)
    and @body
      == delimited(@parts.map(inner => inner.text()), @boundary) + "--" + @boundary + "--\r\n"
    and every inner in @parts {
      inner.is_well_formed() and not inner.text().contains(@boundary)
    }
}

pub proof fn holds_inner_body(outer: Part, at: Int) {
  require outer.is_well_formed(), 0 <= at < outer.parts.size
  claim outer.body.contains(outer.parts[at].body)

  inner = outer.parts[at]
  texts = outer.parts.map(one => one.text())
  before = delimited(texts[..at], outer.boundary) + "--" + outer.boundary + "\r\n"
  prove appears_at(outer.body, inner.body, before.size + header_text(inner.fields).size + 2)
}

pub spec fn declares(line: [u8], boundary: [u8]) -> Bool {
  line.starts_with("Content-Type: multipart/") and line.ends_with(" boundary=\"" + boundary + "\"")
}

// What a reader gets from a part that has no parts of its own. `bytes` is none if it can't decode
// the part. It's oversized if it takes more room than those bytes would in base64.
pub spec data Content { role: Role, bytes: List<u8>?, is_oversized: Bool = false }

// A body has its Content-Type line, and a picture has its Content-ID line.
pub spec type Role = body(List<u8>) | picture(List<u8>) | attachment | unknown

pub spec fn body_content(media_type: [u8], text: [u8]) -> Content {
  Content {
    role: :body("Content-Type: " + media_type + "; charset=utf-8"),
    bytes: some(decoding.with_mime_line_breaks(text)),
  }
}

// All that a reader finds in the part, at any depth, in order.
pub spec fn Part.contents(self) -> [Content] {
  if @parts.is_empty() { return [content_in(@fields, @body)] }

  @parts.flat_map(inner => inner.contents())
}

pub spec fn content_in(fields: [Field], body: [u8]) -> Content {
  label = "Content-Transfer-Encoding: "
  if fields.size < 2
      or not fields[0].line().starts_with("Content-Type:")
      or not fields[1].line().starts_with(label) {
    return Content { role: :unknown, bytes: none }
  }

  role: Role = if fields.size == 2 { :body(fields[0].line()) } else { file_role(fields[2..]) }
  bytes = decoded(fields[1].line()[label.size..], body)
  is_oversized = bytes is some(found) and body.size > wire.size_in_base64(found)
  Content { role, bytes, is_oversized }
}

pub spec fn file_role(labels: [Field]) -> Role {
  if labels.size == 1 and labels[0].line().starts_with("Content-Disposition: attachment") {
    :attachment
  } else if labels.size == 2 and labels[0].line().starts_with("Content-Disposition: inline") {
    :picture(labels[1].line())
  } else {
    :unknown
  }
}
