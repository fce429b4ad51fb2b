import mail_composer { Attachment, Draft, Header, Mailbox, Picture }
import ./helpers { blank, composed, field_names, outline, parsed }

type Place =
  | name
  | address
  | subject
  | text
  | html
  | picture_id
  | media_type
  | file_name
  | picture_name
  | header_value

// A draft that uses every feature, with `value` in one of its places.
fn draft_with(place: Place?, value: Str) -> Draft {
  var sender = blank().from, subject = "a", text = "a", html = "a"
  var picture = Picture { id: "a", media_type: "image/png", bytes: [1] }
  var attachment = Attachment { file_name: "a", media_type: "text/csv", bytes: [1] }
  var header = Header { name: "X-Order", value: "a" }
  if place is some(chosen) {
    match chosen {
      :name => sender.name = value
      :address => sender.address = "a{value}@x.test"
      :subject => subject.add(value)
      :text => text.add(value)
      :html => html.add(value)
      :picture_id => picture.id = value
      :media_type => attachment.media_type = "text/csv; a=\"{value}\""
      :file_name => attachment.file_name = value
      :picture_name => picture.file_name = value
      :header_value => header.value = value
    }
  }

  Draft {
    ..blank(),
    from: sender,
    subject,
    text,
    html,
    pictures: [picture],
    attachments: [attachment],
    headers: [header],
  }
}

// The fields of the message and of each of its parts, and how the parts are nested.
fn skeleton(draft: Draft) -> Text {
  root = parsed(composed(draft))
  leaves = root.body_parts("text/plain") + root.body_parts("text/html") + root.attachments()
  "{field_names(root)} / {leaves.map(field_names).join(" / ")} / {outline(root)}"
}

test "any value is refused, or leaves the message's fields and parts as they were" (
  place: Place,
  pieces: List<Text>,
) {
  found = skeleton(
    draft_with(place, pieces.join(each("", " ", "\r\n")))
  ) catch mail_composer.Problem(_) {
    return
  }

  expect found == skeleton(draft_with(none, ""))
}

test "a harmless value is accepted in every place" {
  expect skeleton(draft_with(each(Place.all), "b")) == skeleton(draft_with(none, ""))
}

test "every control character but a tab is refused in a header's text" {
  place = each(Place.name, :subject, :file_name, :picture_name, :header_value)
  code = u8(each(0..=0xa0))
  draft = draft_with(place, "a{Char(code)}b")
  if code != 9 and (code < 0x20 or 0x7f <= code <= 0x9f) {
    expect composed(draft) fails :control_character(_)
  } else {
    expect composed(draft) succeeds
  }
}
