// The fields that say who a message is from and to, and what it's about.
import time
import ../mail_composer { Header, Mailbox, Problem }
import ./address { Address }
import ./controls { refuse_controls }
import ./date { date_words }
import ./field { Field, Word, is_field_name }
import ./own_value
import ./promises { names_of }
import ./visible { Visible }
import ./wording

// An application's own headers can't repeat the composer's, or show a blind copy.
const reserved_names: List<Text> = [
  "date", "from", "reply-to", "to", "cc", "bcc", "resent-bcc", "subject", "message-id",
  "mime-version", "content-type", "content-transfer-encoding", "content-disposition", "content-id",
]

pub fn message_fields(draft: Visible, id: Word, now: Moment, utc_offset: time.Offset) -> List<Field>
    fails Problem {
  claim if succeeds { promises.is_header_for(result, id, draft) }

  date = date_words(now, utc_offset) else fail :time_out_of_range
  var fields: List<Field> = [Field("Date", date), mailbox_field("From", [draft.from])]
  if not draft.reply_to.is_empty() { fields.push(mailbox_field("Reply-To", draft.reply_to)) }
  if not draft.to.is_empty() { fields.push(mailbox_field("To", draft.to)) }
  if not draft.cc.is_empty() { fields.push(mailbox_field("Cc", draft.cc)) }

  // Some relays fill in a missing To from the delivery list, which would show the blind copies.
  if draft.to.is_empty() and draft.cc.is_empty() {
    fields.push(Field("To", ["undisclosed-recipients:;"]))
  }

  if not draft.subject.is_empty() {
    refuse_controls(draft.subject)
    fields.push(Field("Subject", wording.unstructured(draft.subject)))
    prove promises.is_subject(fields[fields.size - 1], draft.subject)
  }

  prove names_of(fields) == promises.names_before_id(draft)
  fields.push(Field("Message-ID", [id]))
  spec before = fields
  prove before[before.size - 1].line() == "Message-ID: " + id
  for at, header in draft.headers {
    invariant before.is_prefix_of(fields)
    invariant names_of(fields) == names_of(before) + draft.headers[..at].map(own => own.name.bytes)
    invariant every own in draft.headers[..at] {
      not promises.is_harmful_name(own.name.bytes.lower_ascii())
    }

    fields.push(extra_field(header))
  }

  fields.push(Field("MIME-Version", ["1.0"]))
  fields
}

pub fn message_id(token: Str, sender: Address) -> Word { "<{token}@{sender.domain()}>" }

pub fn address_of(mailbox: Mailbox) -> Address fails Problem {
  Address.parse(mailbox.address) else fail :invalid_address(mailbox.address)
}

fn mailbox_field(name: Word, mailboxes: [Mailbox]) -> Field fails Problem {
  claim if succeeds and not name.has(':') { result.name() == name }

  var words = List<Word>()
  for index, mailbox in mailboxes {
    refuse_controls(mailbox.name)
    address = address_of(mailbox).text
    comma = if index < mailboxes.size - 1 { "," } else { "" }
    words.append(wording.phrase(mailbox.name))
    words.push(if mailbox.name.is_empty() { "{address}{comma}" } else { "<{address}>{comma}" })
  }

  Field(name, words)
}

fn extra_field(header: Header) -> Field fails Problem {
  claim if succeeds {
    result.name() == header.name and not promises.is_harmful_name(header.name.bytes.lower_ascii())
  }

  is_allowed = is_field_name(header.name) and not reserved_names.has(header.name.lower_ascii())
  if not is_allowed { fail :invalid_header(header.name) }

  refuse_controls(header.value)
  name = Word.of(header.name) else fail :invalid_header(header.name)
  words = own_value.words(header.name, header.value) else fail :invalid_header(header.name)
  Field(name, words)
}
