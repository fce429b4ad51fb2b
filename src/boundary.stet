// Picks the boundary that separates a multipart's parts.

part proofs/boundary

// Returns a boundary that starts with `stem` and occurs in none of the parts.
//
// A random stem is nearly always enough. But a part may hold it, if it's a message that was
// composed with the same random bytes, or if its author guessed them. Then the boundary grows by
// the digit that follows it least often. That leaves at most a tenth of the matches each time, so
// no content can force more than 15 digits, or make the search slow.
pub fn choose_boundary(stem: Str, parts: [Text]) -> Text {
  claim every part in parts { not part.contains(result) }
  claim result.starts_with(stem)
  claim if places(parts) < 10.power(15) { result.size <= stem.size + 15 }
  claim terminates

  var boundary = copy stem
  while parts.any(part => part.contains(boundary)) {
    invariant matches(parts, boundary) * 10.power(boundary.size - stem.size) <= places(parts)
    decreases parts.sum(part => part.size) + 1 - boundary.size

    // The loop only goes on while there's at least one match.
    proof matches_are_bounded(parts, boundary)

    // So after n digits, the parts must have at least 10^n places, which is what limits n.
    prove 10.power(boundary.size - stem.size) <= places(parts)
    boundary.push(rarest_digit_after(boundary, parts))
  }

  boundary
}

fn rarest_digit_after(prefix: Str, parts: [Text]) -> Ascii {
  claim 10 * matches(parts, prefix + [result]) <= matches(parts, prefix)

  var counts = [0; 10]
  for index, part in parts {
    invariant every d in 0..10 { counts[d] == matches(parts[..index], with_digit(prefix, d)) }
    invariant counts.sum() <= matches(parts[..index], prefix)

    count_digits_after(edit counts, prefix, part)
  }

  digit = counts.find_min_by(count => count) else panic("there are ten digits")
  prove 10 * counts[digit] <= counts.sum()
  prove counts[digit] == matches(parts, with_digit(prefix, digit))
  '0' + u8(digit)
}

fn count_digits_after(edit counts: [Int; 10], prefix: [u8], part: [u8]) {
  claim every d in 0..10 {
    counts[d] - (old counts)[d] == matches_from(part, with_digit(prefix, d), 0)
  }

  claim counts.sum() - (old counts).sum() <= matches_from(part, prefix, 0)

  var from = 0
  loop {
    invariant every d in 0..10 {
      counts[d] - (old counts)[d] == matches_before(part, with_digit(prefix, d), from)
    }

    invariant counts.sum() - (old counts).sum() <= matches_before(part, prefix, from)
    decreases part.size - from

    proof next_match(part, prefix, from)
    at = from + (part[from..].find_bytes(prefix) else return)
    next = part.get(at + prefix.size) else return
    if next.is_digit() { counts[next - '0'] += 1 }
    from = at + 1
  }
}

// How many places there are in the parts for a match to start.
pub spec fn places(parts: [[u8]]) -> Int { parts.sum(part => part.size + 1) }
