// Finds the files that are uuencoded in a text. extra/mime would also take a damaged or unfinished
// one for a file, and ordinary lines can look like that.

// The lines that aren't part of a whole file.
pub fn without_files(lines: [Str]) -> List<Text> {
  var kept = List<Text>(), at = 0
  while at < lines.size {
    if file_size(lines[at..]) is some(size) {
      at += size
    } else {
      kept.push(lines[at])
      at += 1
    }
  }

  kept
}

// If `lines` start with a whole file, returns how many of them it takes.
fn file_size(lines: [Str]) -> Size? {
  if not is_begin_line(try lines.first()) { return none }

  var at = 1
  while at < lines.size and is_encoded_line(lines[at]) { at += 1 }
  if at == 1 { return none }

  // The last encoded line may be one space, which some relays strip.
  if lines.get(at) == "" { at += 1 }
  if lines.get(at) == "end" { at + 1 } else { none }
}

fn is_begin_line(line: Str) -> Bool {
  rest = line.strip_prefix("begin ") else return false
  (mode, name) = rest.cut(' ')
  not mode.is_empty() and mode.bytes.all(b => b is '0'..='7') and not (name else "").is_blank()
}

// The first character counts the line's bytes, and four more follow for every three of those. Each
// character stands for six bits, and a backquote is the same as a space.
fn is_encoded_line(line: [u8]) -> Bool {
  if line.is_empty() or not line.all(b => ' ' <= b <= '`') { return false }

  byte_count = Int(line[0] - ' ') % 64
  line.size == 1 + 4 * byte_count.ceil_div(3)
}
