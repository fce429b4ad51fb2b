// In a header of addresses or ids, punctuation means nothing inside quotes or a comment. This
// module hides it, so that the others can search a value for the punctuation that counts.

// The value without the comments and quotation marks that are outside angle brackets. What was in
// quotes may be the start of an address, so it stays, but is made inert. Returns none if a comment
// or a quote isn't closed.
pub fn masked(value: [u8]) -> List<u8>? {
  var kept = List<u8>(), comment_depth = 0
  var is_quoted = false, is_bracketed = false, is_escaped = false
  for b in value {
    if is_quoted or comment_depth > 0 {
      if not is_escaped {
        if is_quoted {
          is_quoted = b != '"'
        } else {
          comment_depth += Int(b == '(') - Int(b == ')')
        }
      }

      is_escaped = b == '\\' and not is_escaped
      if is_quoted and not is_escaped { kept.push(inert(b)) }
    } else if b == '"' and not is_bracketed {
      is_quoted = true
    } else if b == '(' and not is_bracketed {
      comment_depth = 1
    } else {
      if b is '<' | '>' { is_bracketed = b == '<' }
      kept.push(b)
    }
  }

  if is_quoted or comment_depth > 0 { none } else { kept }
}

// Replaces a byte that would end a word or mark an address with one that no valid address has.
pub fn inert(b: u8) -> u8 {
  if b.is_space() or b is '@' | '<' | '>' | ',' | ';' | ':' { '"' } else { b }
}
