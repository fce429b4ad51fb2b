// Quotes a received message's text at the end of a reply's bodies.
import codec
import ../transfer { with_crlf }
import ./address_list { AddressList }
import ./one_line { on_one_line }
import ./received { Received }
import ./uuencoded

pub type Quotation { heading: Text, lines: List<Text> }

const markup_chars = ascii_set("&<>")

// Returns none if there's nothing to quote.
pub fn Quotation.of(received: Received) -> Quotation? {
  text = with_crlf(received.text)
  var lines = uuencoded.without_files(text.split_text("\r\n"))
  last = try lines.find_last_where(line => not line.is_empty())
  lines.truncate(last + 1)
  Quotation { heading: heading_for(received), lines }
}

fn heading_for(received: Received) -> Text {
  name = author_in(received.from)
  if received.date.is_empty() { "{name} wrote:" } else { "On {received.date}, {name} wrote:" }
}

// A From that can't be read is shown as it's written, unless the parser found someone in it.
fn author_in(from: AddressList) -> Text {
  if from.mailboxes.first() is some(author) {
    if author.name.is_empty() { on_one_line(author.address) } else { author.name }
  } else {
    on_one_line(from.unreadable else panic("a message with an empty From is refused"))
  }
}

pub fn Quotation.added_to_text(self, text: Str) -> Text {
  claim result.starts_with(text)

  // The text's last line is ended, and then an empty line comes before the heading. A text that
  // ends in a lone CR gets an LF too, or that CR and the empty line's LF would be read as one line
  // break.
  var out = if text.ends_with("\n") { copy text } else { "{text}\n" }
  out.add("\n{@heading}\n")
  for line in @lines {
    out.add(if line.is_empty() or line.starts_with(">") { ">" } else { "> " })
    out.add(line)
    out.add("\n")
  }

  out
}

pub fn Quotation.added_to_html(self, html: Str) -> Text {
  claim surrounds(html, result)

  at = html.bytes.lower_ascii().find_last_bytes("</body>") else html.size
  lines = @lines.map(escaped).join("<br>")
  quote = "<p>{escaped(@heading)}</p><blockquote type=\"cite\">{lines}</blockquote>"
  "{html[..at]}{quote}{html[at..]}"
}

// True if `whole` is `html` with something put in at one place.
pub spec fn surrounds(html: [u8], whole: [u8]) -> Bool {
  whole.size >= html.size and any at in 0..=html.size {
    whole.starts_with(html[..at]) and whole.ends_with(html[at..])
  }
}

fn escaped(text: Str) -> Text {
  claim not result.bytes.has('<') and not result.bytes.has('>')

  codec.escape_markup(text, markup_chars)
}
