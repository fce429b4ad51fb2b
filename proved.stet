// The rules that compare two calls. This file is only here for its proofs, and users can't import
// it.
import time
import ./mail_composer { Audience, Draft, compose, reply }

// Two drafts that differ only in their blind copies give the same message, byte for byte.
pub proof fn blind_copies_leave_no_trace(
  draft: Draft,
  other: Draft,
  now: Moment,
  random: [u8],
  utc_offset: time.Offset,
) {
  require identical(other, Draft { ..draft, bcc: other.bcc })

  claim if compose(draft, now, random, utc_offset) returns one
      and compose(other, now, random, utc_offset) returns two {
    one.text == two.text and one.id == two.id
  }
}

// Two drafts that differ only in their blind copies give replies that differ only in those.
pub proof fn blind_copies_play_no_part_in_a_reply(
  received: [u8],
  draft: Draft,
  other: Draft,
  own_addresses: [Text],
  audience: Audience,
  quote: Bool,
) {
  require identical(other, Draft { ..draft, bcc: other.bcc })

  claim if reply(received, draft, own_addresses, audience, quote) returns one
      and reply(received, other, own_addresses, audience, quote) returns two {
    identical(two, Draft { ..one, bcc: other.bcc })
  }
}
