// The characters that are refused in a value that goes in a header.
import ../mail_composer { Problem }

// Encoding would keep a line break out of this message's header. But a program that decodes the
// value, as it does to reply or to save a file, may write it somewhere that isn't safe.
pub fn refuse_controls(value: Str) fails Problem {
  if value.split('\t').any(piece => piece.has_controls()) { fail :control_character(value) }
}

// A direction override can show a name that ends in fdp.exe as if it ended in exe.pdf. Other
// direction marks occur in ordinary Hebrew and Arabic names.
pub fn refuse_overrides(file_name: Str) fails Problem {
  if file_name.contains("\u{202d}") or file_name.contains("\u{202e}") {
    fail :control_character(file_name)
  }
}
