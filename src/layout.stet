// Chooses how a draft's content is nested. A multipart is used only where it has two parts or more,
// so the deepest nesting is this:
//
//   mixed
//     alternative
//       the text
//       related
//         the HTML
//         each picture
//     each attachment
import ../mail_composer { Problem }
import ./entity { Entity, contents_of }
import ./file_parts { attachment_entity, picture_entities }
import ./promises { attachment_content, body_if_any, is_plain_file, picture_content }
import ./visible { Visible }

// `token` is the random text that each boundary includes.
pub fn content_of(draft: Visible, token: Str) -> Entity fails Problem {
  proved require token.size <= 32
  claim if succeeds { result.tree.contents() == promises.contents_for(draft) }
  claim if succeeds { promises.shows_plain_files(result.tree.body, draft) }
  claim if succeeds { result.is_finished() }

  has_text = not draft.text.is_empty()
  has_html = not draft.html.is_empty()
  part_count = Int(has_text) + Int(has_html) + draft.pictures.size + draft.attachments.size
  if part_count == 0 { return Entity.of_body("text/plain", "", true) }

  // A reader shows the last alternative that it can, so the HTML goes after the text.
  var alternatives = List<Entity>()
  is_alone = part_count == 1
  if has_text {
    alternatives.push(Entity.of_body("text/plain", draft.text, is_alone))
  }

  spec text = body_if_any("text/plain", draft.text)
  spec html = body_if_any("text/html", draft.html)
  spec pictures = draft.pictures.map(picture_content)
  prove contents_of(alternatives) == text
  if has_html {
    var related: List<Entity> = [Entity.of_body("text/html", draft.html, is_alone)]
    related.append(picture_entities(draft.pictures))
    prove contents_of(related) == html + pictures
    alternatives.push(Entity.group(:related, related, token))
  }

  prove contents_of(alternatives) == if has_html { text + html + pictures } else { text }
  var mixed = List<Entity>()
  if not alternatives.is_empty() { mixed.push(Entity.group(:alternative, alternatives, token)) }

  prove contents_of(mixed) == if has_html { text + html + pictures } else { text }

  // With no HTML to place them, pictures are shown after the text.
  if not has_html { mixed.append(picture_entities(draft.pictures)) }
  spec before = mixed
  for at, attachment in draft.attachments {
    invariant contents_of(mixed)
      == text + html + pictures + draft.attachments[..at].map(attachment_content)
    invariant mixed.size == before.size + at and identical(mixed[..before.size], before)
    invariant if is_alone {
      every one in mixed[before.size..] { one.is_finished() }
    }

    invariant every i in 0..at {
      if is_plain_file(draft.attachments[i], is_alone) {
        mixed[before.size + i].tree.body == draft.attachments[i].bytes
      }
    }

    mixed.push(attachment_entity(attachment, is_alone))
  }

  Entity.group(:mixed, mixed, token)
}
