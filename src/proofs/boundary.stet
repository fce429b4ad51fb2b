// The counting that shows why a boundary stays short.

part of boundary

// How many times the text occurs in the parts, with overlaps.
spec fn matches(parts: [[u8]], text: [u8]) -> Int { parts.sum(part => matches_from(part, text, 0)) }

spec fn matches_from(part: [u8], text: [u8], from: Int) -> Int {
  opaque

  claim 0 <= result <= max(0, part.size + 1 - from)
  decreases part.size + 1 - from

  if from > part.size { return 0 }
  Int(appears_at(part, text, from)) + matches_from(part, text, from + 1)
}

spec fn matches_before(part: [u8], text: [u8], end: Int) -> Int {
  matches_from(part, text, 0) - matches_from(part, text, end)
}

spec fn with_digit(prefix: [u8], digit: Int) -> [u8] {
  opaque

  prefix + [u8('0' + digit.clamp(0, 9))]
}

proof fn matches_are_bounded(parts: [[u8]], text: [u8]) {
  claim 0 <= matches(parts, text) <= places(parts)
  claim if parts.any(part => part.contains(text)) { matches(parts, text) >= 1 }
}

// What the next match of `prefix` adds to its own count, and to each digit's.
proof fn next_match(part: [u8], prefix: [u8], from: Int) {
  require 0 <= from <= part.size

  spec at = from + (part[from..].find_bytes(prefix) else part.size + 1 - from)
  claim matches_from(part, prefix, from)
    == Int(at <= part.size) + matches_from(part, prefix, at + 1)
  claim every digit in 0..10 { is_counted_at(part, prefix, digit, from, at) }
}

spec fn is_counted_at(part: [u8], prefix: [u8], digit: Int, from: Int, at: Int) -> Bool {
  longer = with_digit(prefix, digit)
  next = part.get(at + prefix.size) else return matches_from(part, longer, from) == 0
  matches_from(part, longer, from) == Int(next == '0' + digit) + matches_from(part, longer, at + 1)
}
