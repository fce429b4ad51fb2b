// Applications pass on file names that their own users chose.
import mail_composer { Attachment, Draft, Picture }
import ./helpers { blank, composed, parsed }

type Place = attachment | picture_in_html | picture_alone

// The name that a reader gets, before it makes that safe to save.
fn read_back(place: Place, file_name: Str) -> Text? {
  var draft = Draft { ..blank(), text: "Hi\n" }
  if place == :attachment {
    draft.attachments.push(Attachment { file_name, bytes: [1] })
  } else {
    draft.pictures.push(Picture { id: "a", media_type: "image/png", bytes: [1], file_name })
  }

  if place == :picture_in_html { draft.html = "a" }

  message = composed(draft)
  [file] = parsed(message).attachments() else panic("there's one file")
  file.headers.param_strict("Content-Disposition", "filename")
}

test "a name with a direction override is refused" {
  name = "bill{each("\u{202e}", "\u{202d}")}fdp.exe"
  expect read_back(each(Place.all), name) fails :control_character(name)
}

test "a name with a slash, dots or a direction mark reads back as it's given" {
  name = each("Invoice 2027/001.pdf", "../../.bashrc", "\u{200f}scan.pdf")
  expect read_back(each(Place.all), name) == name
}

test "a subject or a person's name may have a direction override" {
  value = "a{each("\u{202e}", "\u{202d}")}b"
  var draft = Draft { ..blank(), subject: value }
  draft.from.name = value
  headers = parsed(composed(draft)).headers
  expect headers.get_text("Subject") == value
  expect headers.get_text("From") == "{value} <shop@example.com>"
}
