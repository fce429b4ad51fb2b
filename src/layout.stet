// Chooses how a draft's content is nested. A multipart is used only where it has two parts or more.
import ../mail_composer { Draft }
import ./entity { Entity }

// `token` is the random text that each boundary includes.
pub fn content_of(draft: Draft, token: Str) -> Entity {
  has_text = not draft.text.is_empty() or draft.html.is_empty()
  has_html = not draft.html.is_empty()
  is_alone = has_text != has_html

  // A reader shows the last alternative that it can, so the HTML goes after the text.
  var alternatives = List<Entity>()
  if has_text {
    alternatives.push(Entity.of_text("text/plain", draft.text, is_alone))
  }

  if has_html {
    alternatives.push(Entity.of_text("text/html", draft.html, is_alone))
  }

  Entity.group(:alternative, alternatives, token)
}
