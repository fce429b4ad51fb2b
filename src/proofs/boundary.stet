// The counting that shows why a boundary stays short.

part of boundary

// How many times the text occurs in the parts, with overlaps.
spec fn matches(parts: [[u8]], text: [u8]) -> Int { parts.sum(part => matches_from(part, text, 0)) }

spec fn matches_from(part: [u8], text: [u8], from: Int) -> Int {
  opaque

  claim 0 <= result <= max(0, part.size + 1 - from)
  decreases part.size + 1 - from

  if from > part.size { return 0 }
  Int(appears_at(part, text, from)) + matches_from(part, text, from + 1)
}

spec fn matches_before(part: [u8], text: [u8], end: Int) -> Int {
  matches_from(part, text, 0) - matches_from(part, text, end)
}

spec fn with_digit(prefix: [u8], digit: Int) -> [u8] {
  opaque

  prefix + [u8('0' + digit.clamp(0, 9))]
}

proof fn matches_are_bounded(parts: [[u8]], text: [u8]) {
  claim 0 <= matches(parts, text) <= places(parts)
  claim if parts.any(part => part.contains(text)) { matches(parts, text) >= 1 }

  prove every part in parts {
    if part.contains(text) { matches_from(part, text, 0) >= 1 }
  } by {
    match_is_counted(part, text, 0)
  }
}

proof fn match_is_counted(part: [u8], text: [u8], from: Int) {
  claim if any at in from..part.size + 1 { appears_at(part, text, at) } {
    matches_from(part, text, from) >= 1
  }

  decreases part.size + 1 - from

  if from <= part.size { match_is_counted(part, text, from + 1) }
}

proof fn skips(part: [u8], text: [u8], from: Int, to: Int) {
  require from <= to, every at in from..to { not appears_at(part, text, at) }
  claim matches_from(part, text, from) == matches_from(part, text, to)
  decreases to - from

  if from < to { skips(part, text, from + 1, to) }
}

// What the next match of `prefix` adds to its own count, and to each digit's.
proof fn next_match(part: [u8], prefix: [u8], from: Int) {
  require 0 <= from <= part.size

  spec at = from + (part[from..].find_bytes(prefix) else part.size + 1 - from)
  claim matches_from(part, prefix, from)
    == Int(at <= part.size) + matches_from(part, prefix, at + 1)
  claim every digit in 0..10 { is_counted_at(part, prefix, digit, from, at) }

  prove every i in from..at { not appears_at(part, prefix, i) } by {
    prove not appears_at(part[from..], prefix, i - from)
  }

  prove at > part.size or appears_at(part, prefix, at)
  skips(part, prefix, from, at)
  prove every digit in 0..10 { is_counted_at(part, prefix, digit, from, at) } by {
    longer = with_digit(prefix, digit)
    prove longer.size == prefix.size + 1
      and longer.starts_with(prefix)
      and longer[prefix.size] == '0' + digit
    prove every i in from..at { not appears_at(part, longer, i) } by {
      prove not appears_at(part, prefix, i)
    }

    skips(part, longer, from, at)
    if at + prefix.size >= part.size {
      skips(part, longer, at, at + part.size + 1)
    } else {
      prove appears_at(part, longer, at) == (part[at + prefix.size] == '0' + digit)
    }
  }
}

spec fn is_counted_at(part: [u8], prefix: [u8], digit: Int, from: Int, at: Int) -> Bool {
  longer = with_digit(prefix, digit)
  next = part.get(at + prefix.size) else return matches_from(part, longer, from) == 0
  matches_from(part, longer, from) == Int(next == '0' + digit) + matches_from(part, longer, at + 1)
}
