// Chooses the people that a reply adds to its draft.
import unicode
import ../../mail_composer { Audience, Draft, Mailbox, Problem }
import ../address { Address }
import ./address_list { without_quotes }
import ./received { Received }

// What the reply's To and Cc gain.
pub data Added { to: List<Mailbox>, cc: List<Mailbox> }

pub fn added_to(
  draft: Draft,
  received: Received,
  own_addresses: [Text],
  audience: Audience,
) -> Added fails Problem {
  claim if succeeds {
    every mailbox in result.to + result.cc { may_add(mailbox, received, draft, own_addresses) }
  }

  claim if succeeds and audience == :everyone {
    leaves_nobody_out(
      draft.to + result.to + draft.cc + result.cc,
      received.to + received.cc,
      draft,
      own_addresses,
    )
  }

  mine = own_keys(draft, own_addresses)

  // The draft's Bcc is left out, or a gap in the Cc would show who got a blind copy.
  var present = Set.of((draft.to + draft.cc).map(mailbox => spelling(mailbox.address)))
  to = newcomers(first_with_others(received, mine), mine, edit present)
  cc = match audience {
    :sender => []
    :everyone => newcomers(received.to + received.cc, mine, edit present)
  }

  spec addressed = draft.to + to + draft.cc + cc
  prove every key in present {
    any other in addressed { spelling(other.address) == key }
  }

  Added { to, cc }
}

fn own_keys(draft: Draft, own_addresses: [Text]) -> Set<Text> {
  claim every key: Text { result.has(key) == is_mine(key, draft, own_addresses) }

  var keys = Set.of(own_addresses.map(owner_key))
  keys.add(owner_key(draft.from.address))
  keys.extend(draft.reply_to.map(mailbox => owner_key(mailbox.address)))
  keys
}

// From is only me when I follow up a message of my own.
fn first_with_others(received: Received, mine: Set<Text>) -> [Mailbox] {
  if names_others(received.reply_to, mine) { return received.reply_to }
  if names_others(received.from, mine) { received.from } else { received.to }
}

fn names_others(mailboxes: [Mailbox], mine: Set<Text>) -> Bool {
  mailboxes.any(mailbox => not mine.has(owner_key(mailbox.address)))
}

// The mailboxes that are neither mine nor `present`, which they're then added to.
fn newcomers(mailboxes: [Mailbox], mine: Set<Text>, edit present: Set<Text>) -> List<Mailbox>
    fails Problem {
  claim if succeeds {
    every one in result {
      mailboxes.has(one)
        and not mine.has(owner_key(one.address))
        and Address.parse(one.address) is not none
    }
  }

  claim if succeeds {
    every one in mailboxes {
      mine.has(owner_key(one.address)) or present.has(spelling(one.address))
    }
  }

  claim if succeeds {
    every key in present {
      (old present).has(key) or any one in result { spelling(one.address) == key }
    }
  }

  var found = List<Mailbox>()
  for mailbox in mailboxes {
    if mine.has(owner_key(mailbox.address)) or not present.add(spelling(mailbox.address)) {
      continue
    }

    if Address.parse(mailbox.address) is none { fail :invalid_address(mailbox.address) }

    found.push(mailbox)
  }

  found
}

// The spelling that tells recipients apart in the delivery list. An address that can't be sent to
// has none, and is compared as it's written.
fn spelling(address: Str) -> Text {
  if Address.parse(address) is some(parsed) { parsed.text } else { address }
}

// My own addresses match in any letter case, and with the quotes that `Message.sender` may have.
fn owner_key(address: Str) -> Text { unicode.fold_simple(spelling(without_quotes(address))) }

// True if the received message openly names this person, who isn't me and can be sent to.
pub spec fn may_add(
  mailbox: Mailbox,
  received: Received,
  draft: Draft,
  own_addresses: [Text],
) -> Bool {
  (received.reply_to + received.from + received.to + received.cc).has(mailbox)
    and not is_mine(owner_key(mailbox.address), draft, own_addresses)
    and Address.parse(mailbox.address) is not none
}

// True if each of `named` is me, or is among `addressed`.
pub spec fn leaves_nobody_out(
  addressed: [Mailbox],
  named: [Mailbox],
  draft: Draft,
  own_addresses: [Text],
) -> Bool {
  every one in named {
    is_mine(owner_key(one.address), draft, own_addresses)
      or any other in addressed { spelling(other.address) == spelling(one.address) }
  }
}

spec fn is_mine(key: Text, draft: Draft, own_addresses: [Text]) -> Bool {
  key == owner_key(draft.from.address)
    or (any own in draft.reply_to { key == owner_key(own.address) })
    or (any own in own_addresses { key == owner_key(own) })
}
