// Chooses the people that a reply adds to its draft.
import unicode
import ../mail_composer { Audience, Draft, Mailbox, Problem }
import ./address { Address }
import ./received { Received }
import ./received_field { without_quotes }

// What the reply's To and Cc gain.
pub data Added { to: List<Mailbox>, cc: List<Mailbox> }

pub fn added_to(
  draft: Draft,
  received: Received,
  own_addresses: [Text],
  audience: Audience,
) -> Added fails Problem {
  mine = Set.of(
    (([draft.from] + draft.reply_to).map(mailbox => mailbox.address) + own_addresses).map(owner_key)
  )

  // The draft's Bcc is left out, or a gap in the Cc would show who got a blind copy.
  var present = Set.of((draft.to + draft.cc).map(mailbox => spelling(mailbox.address)))
  to = newcomers(first_with_others(received, mine), mine, edit present)
  cc = match audience {
    :sender => []
    :everyone => newcomers(received.to + received.cc, mine, edit present)
  }

  Added { to, cc }
}

// From is only me when I follow up a message of my own.
fn first_with_others(received: Received, mine: Set<Text>) -> [Mailbox] {
  if names_others(received.reply_to, mine) { return received.reply_to }
  if names_others(received.from, mine) { received.from } else { received.to }
}

fn names_others(mailboxes: [Mailbox], mine: Set<Text>) -> Bool {
  mailboxes.any(mailbox => not mine.has(owner_key(mailbox.address)))
}

// The mailboxes that are neither mine nor `present`, which they're then added to.
fn newcomers(mailboxes: [Mailbox], mine: Set<Text>, edit present: Set<Text>) -> List<Mailbox>
    fails Problem {
  var found = List<Mailbox>()
  for mailbox in mailboxes {
    if mine.has(owner_key(mailbox.address)) or not present.add(spelling(mailbox.address)) {
      continue
    }

    if Address.parse(mailbox.address) is none { fail :invalid_address(mailbox.address) }

    found.push(mailbox)
  }

  found
}

// The spelling that tells recipients apart in the delivery list. An address that can't be sent to
// has none, and is compared as it's written.
fn spelling(address: Str) -> Text {
  if Address.parse(address) is some(parsed) { parsed.text } else { address }
}

// My own addresses match in any letter case, and with the quotes that `Message.sender` may have.
fn owner_key(address: Str) -> Text { unicode.fold_simple(spelling(without_quotes(address))) }
