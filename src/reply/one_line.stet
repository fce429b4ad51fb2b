// A received name, date or subject may decode to anything, even a line break, and a reply shows it.

// Turns each control character into a space, and drops the spaces at the ends.
pub fn on_one_line(text: Str) -> Text {
  var line = ""
  for character in text.chars {
    code = Int(character)
    line.push_char(if code < 0x20 or 0x7f <= code <= 0x9f { ' ' } else { character })
  }

  line.trim()
}
