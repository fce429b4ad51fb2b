// Chooses the people that a reply adds to its draft.
import unicode
import ../../mail_composer { Audience, Draft, Mailbox, Problem }
import ../address { Address }
import ./address_list { AddressList, without_quotes }
import ./received { Received }

// What the reply's To and Cc gain.
pub data Added { to: List<Mailbox>, cc: List<Mailbox> }

pub fn added_to(
  draft: Draft,
  received: Received,
  own_addresses: [Text],
  audience: Audience,
) -> Added fails Problem {
  claim if succeeds {
    every mailbox in result.to + result.cc { may_add(mailbox, received, draft, own_addresses) }
  }

  claim if succeeds and audience == :everyone {
    leaves_nobody_out(draft.to + result.to + draft.cc + result.cc, received, draft, own_addresses)
  }

  mine = own_keys(draft, own_addresses)

  // The draft's Bcc is left out, or a gap in the Cc would show who got a blind copy.
  var present = Set.of((draft.to + draft.cc).map(mailbox => spelling(mailbox.address)))
  to = newcomers(first_with_others(received, mine), mine, edit present)
  if audience == :sender { return Added { to, cc: [] } }

  prove are_all_in(present, draft.to + to + draft.cc)
  var cc = newcomers(received.to, mine, edit present)
  prove are_all_in(present, draft.to + to + draft.cc + cc)
  cc.append(newcomers(received.cc, mine, edit present))
  prove are_all_in(present, draft.to + to + draft.cc + cc)
  Added { to, cc }
}

fn own_keys(draft: Draft, own_addresses: [Text]) -> Set<Text> {
  claim every key: Text { result.has(key) == is_mine(key, draft, own_addresses) }

  var keys = Set.of(own_addresses.map(owner_key))
  keys.add(owner_key(draft.from.address))
  keys.extend(draft.reply_to.map(mailbox => owner_key(mailbox.address)))
  keys
}

// From is only me when I follow up a message of my own.
fn first_with_others(received: Received, mine: Set<Text>) -> read AddressList {
  if names_others(received.reply_to, mine) { return received.reply_to }
  if names_others(received.from, mine) { received.from } else { received.to }
}

// A header that can't be read may name anyone, unless I listed its very text as an address of mine.
fn names_others(named: AddressList, mine: Set<Text>) -> Bool {
  named.mailboxes.any(mailbox => not mine.has(owner_key(mailbox.address)))
    or (named.unreadable is some(value) and not mine.has(owner_key(value)))
}

// The mailboxes that are neither mine nor `present`, which they're then added to.
fn newcomers(named: AddressList, mine: Set<Text>, edit present: Set<Text>) -> List<Mailbox>
    fails Problem {
  claim if succeeds {
    every one in result {
      named.mailboxes.has(one)
        and not mine.has(owner_key(one.address))
        and Address.parse(one.address) is not none
    }
  }

  claim if succeeds {
    every one in named.mailboxes {
      mine.has(owner_key(one.address)) or present.has(spelling(one.address))
    }
  }

  claim if succeeds and named.unreadable is some(value) {
    mine.has(owner_key(value)) or present.has(spelling(value))
  }

  claim if succeeds {
    every key in present {
      (old present).has(key) or any one in result { spelling(one.address) == key }
    }
  }

  var found = List<Mailbox>()
  for mailbox in named.mailboxes {
    if mine.has(owner_key(mailbox.address)) or not present.add(spelling(mailbox.address)) {
      continue
    }

    if Address.parse(mailbox.address) is none { fail :invalid_address(mailbox.address) }

    found.push(mailbox)
  }

  // A header that can't be read may have lost someone. It's refused like an address that can't be
  // sent to, so not if that very text is mine or is in the draft.
  if named.unreadable is some(value) {
    is_known = mine.has(owner_key(value)) or present.has(spelling(value))
    if not is_known { fail :invalid_address(value) }
  }

  found
}

// The spelling that tells recipients apart in the delivery list. An address that can't be sent to
// has none, and is compared as it's written.
fn spelling(address: Str) -> Text {
  if Address.parse(address) is some(parsed) { parsed.text } else { address }
}

// My own addresses match in any letter case, and with the quotes that `Message.sender` may have.
fn owner_key(address: Str) -> Text { unicode.fold_simple(spelling(without_quotes(address))) }

// True if the received message openly names this person, who isn't me and can be sent to.
pub spec fn may_add(
  mailbox: Mailbox,
  received: Received,
  draft: Draft,
  own_addresses: [Text],
) -> Bool {
  is_named = received.reply_to.mailboxes.has(mailbox)
    or received.from.mailboxes.has(mailbox)
    or received.to.mailboxes.has(mailbox)
    or received.cc.mailboxes.has(mailbox)
  is_named
    and not is_mine(owner_key(mailbox.address), draft, own_addresses)
    and Address.parse(mailbox.address) is not none
}

// True if everyone in the received To and Cc is me, or is among `addressed`.
pub spec fn leaves_nobody_out(
  addressed: [Mailbox],
  received: Received,
  draft: Draft,
  own_addresses: [Text],
) -> Bool {
  covers_header(addressed, received.to, draft, own_addresses)
    and covers_header(addressed, received.cc, draft, own_addresses)
}

// If the header can't be read, its whole value counts as one more address.
spec fn covers_header(
  addressed: [Mailbox],
  named: AddressList,
  draft: Draft,
  own_addresses: [Text],
) -> Bool {
  (every one in named.mailboxes { covers(addressed, one.address, draft, own_addresses) })
    and if named.unreadable is some(value) { covers(addressed, value, draft, own_addresses) }
}

spec fn covers(addressed: [Mailbox], address: Text, draft: Draft, own_addresses: [Text]) -> Bool {
  is_mine(owner_key(address), draft, own_addresses)
    or any other in addressed { spelling(other.address) == spelling(address) }
}

spec fn are_all_in(spellings: Set<Text>, addressed: [Mailbox]) -> Bool {
  every key in spellings {
    any other in addressed { spelling(other.address) == key }
  }
}

spec fn is_mine(key: Text, draft: Draft, own_addresses: [Text]) -> Bool {
  key == owner_key(draft.from.address)
    or (any own in draft.reply_to { key == owner_key(own.address) })
    or (any own in own_addresses { key == owner_key(own) })
}
