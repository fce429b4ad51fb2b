// Picks the boundary that separates a multipart's parts.

// Returns a boundary that starts with `stem` and occurs in none of the parts.
//
// A random stem is nearly always enough. But a part may hold it, if it's a message that was
// composed with the same random bytes, or if its author guessed them. Then the boundary grows by
// the digit that follows it least often. That leaves at most a tenth of the matches each time, so
// no content can force more than 15 digits, or make the search slow.
pub fn choose_boundary(stem: Str, parts: [Text]) -> Text {
  claim every part in parts { not part.contains(result) }
  claim result.starts_with(stem)
  claim terminates

  var boundary = copy stem
  while parts.any(part => part.contains(boundary)) {
    decreases parts.sum(part => part.size) + 1 - boundary.size

    boundary.push(rarest_digit_after(boundary, parts))
  }

  boundary
}

fn rarest_digit_after(prefix: Str, parts: [Text]) -> Ascii {
  var counts = [0; 10]
  for part in parts {
    for at in part.bytes.find_all_bytes(prefix) {
      if part.get(at + prefix.size) is some(b) and b.is_digit() { counts[b - '0'] += 1 }
    }
  }

  '0' + u8(counts.find_min_by(count => count) else panic("there are ten digits"))
}
