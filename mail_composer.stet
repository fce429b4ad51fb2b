// Composes a MIME message from addresses, alternative bodies, inline pictures and attachments.
//
// Fill in a Draft, and pass it to `compose` with the time and some random bytes. That returns the
// message's text, and the list of addresses to deliver it to. Nothing here reads a clock, a file or
// the network, so the same arguments always give the same message.
//
// To answer a received message, have `reply` fill in the draft first.

pub module

import codec
import time
import ./src/address { Address }
import ./src/headers
import ./src/layout
import ./src/promises { Reading }
import ./src/reply/addressees
import ./src/reply/quotation { Quotation }
import ./src/reply/received { Received }
import ./src/reply/subject
import ./src/reply/thread
import ./src/visible { Visible }
import ./src/wire

// How many random bytes `compose` needs.
pub const random_size = 16

// `address` is a bare address, such as ann@example.com, and `name` is any text to show with it.
pub data Mailbox { address: Text, name: Text = "" }

// Short for a Mailbox's fields, as in Mailbox("ann@example.com", "Ann Lee").
pub fn Mailbox.new(address: Str, name: Str = "") -> Mailbox { Mailbox { address, name } }

// A picture to show in the body. If its `id` is "logo", the HTML shows it by <img src="cid:logo">.
pub data Picture { id: Text, media_type: Text, bytes: List<u8>, file_name: Text = "" }

// A file to send. `media_type` may have parameters, as in "text/csv; charset=windows-1252". A text
// file with no charset is labeled utf-8 if its bytes are UTF-8 and not all ASCII.
//
// A file whose type starts with text/ and whose bytes are UTF-8 is sent as a body is, but keeps its
// own line endings. Every file decodes to exactly its `bytes`.
pub data Attachment {
  file_name: Text,
  bytes: List<u8>,
  media_type: Text = "application/octet-stream",
}

// A header of the application's own, such as In-Reply-To or List-Unsubscribe. An ASCII value is
// written as it is, with one space between its words. Any other is encoded, as a subject is, unless
// it's a standard header of addresses, links or ids. There, only the name in a value such as
// Zoë <zoe@example.org> is encoded, and any other accent is refused.
pub data Header { name: Text, value: Text }

// What to send. `text` and `html` are two versions of the same body, and one that's empty is left
// out. Their lines may end in LF, CR LF or CR.
pub data Draft {
  from: Mailbox,
  reply_to: List<Mailbox> = [],
  to: List<Mailbox> = [],
  cc: List<Mailbox> = [],
  bcc: List<Mailbox> = [],
  subject: Text = "",
  text: Text = "",
  html: Text = "",
  pictures: List<Picture> = [],
  attachments: List<Attachment> = [],
  headers: List<Header> = [],
}

// - `text`: the whole message, in ASCII lines that end in CR LF. SMTP's dots aren't doubled.
// - `id`: its Message-ID, with the angle brackets.
// - `sender`: the address for SMTP's MAIL FROM.
// - `recipients`: the addresses for RCPT TO, each once. Blind copies are only here.
pub data Message { text: Text, id: Text, sender: Text, recipients: List<Text> }

// Who a reply is for. `everyone` is "reply to all", which also copies the message's other
// recipients.
pub type Audience = sender | everyone

// Why a draft or a received message was refused. A case that holds text has the value that was at
// fault.
pub type Problem =
  | no_recipients
  | invalid_address(Text)
  | control_character(Text)
  | invalid_media_type(Text)
  | invalid_picture_id(Text)
  | repeated_picture_id(Text)
  | invalid_header(Text)
  | too_few_random_bytes
  | time_out_of_range
  | no_from_address

Problem is Shown {
  fn text(self) -> Text {
    match self {
      :no_recipients => "the message has no recipients"
      :invalid_address(address) => "{shown(address)} isn't an address that mail can be sent to"
      :control_character(text) => "{shown(text)} has a line break or another control character"
      :invalid_media_type(text) => "{shown(text)} isn't a media type, such as image/png"
      :invalid_picture_id(id) => "{shown(id)} can't be a picture's id"
      :repeated_picture_id(id) => "two pictures have the id {shown(id)}"
      :invalid_header(name) =>
        "the header {shown(name)} is reserved or malformed, or can't be folded or encoded"
      :too_few_random_bytes => "a message needs {random_size} random bytes"
      :time_out_of_range => "a message's date has to be in the years 1900 to 9999"
      :no_from_address => "the received message has no From address"
    }
  }
}

// A refused value may have been written to forge a line in a log too.
fn shown(value: Str) -> Text { "\"{codec.escape_bytes(value)}\"" }

// Composes the message. It's dated `now`, in a zone that's `utc_offset` minutes east of UTC.
//
// `random` needs `random_size` bytes that are new for each message, or mail programs may take two
// messages for one. They're shown in the message, so don't use them for anything secret.
pub fn compose(draft: Draft, now: Moment, random: [u8], utc_offset: time.Offset = 0) -> Message
    fails Problem {
  claim if succeeds {
    lists_each_once(result.recipients, draft.to + draft.cc + draft.bcc)
  }

  claim if succeeds {
    Address.parse(draft.from.address) is some(address) and result.sender == address.text
  }

  claim if succeeds { is_id_for(result.id, random, result.sender) }

  // The text has the draft's fields and parts, and no others. Each picture and attachment decodes
  // to its bytes, and takes no more room than it would in base64. No part holds a boundary that
  // encloses it.
  claim if succeeds {
    promises.is_message_for(result.text, result.id, Visible.of(draft))
  }

  // A text file that needs no encoding can be found in the message word for word.
  claim if succeeds { promises.shows_plain_files(result.text, Visible.of(draft)) }

  // Any mail server can carry the message.
  claim if succeeds { wire.is_lines(result.text) }

  claim if succeeds {
    (result.text, result.id) == text_and_id(Visible.of(draft), now, random, utc_offset)
  }

  recipients = delivery_list(draft.to + draft.cc + draft.bcc)
  if recipients.is_empty() { fail :no_recipients }

  (text, id) = text_and_id(Visible.of(draft), now, random, utc_offset)
  Message { text, id, sender: headers.address_of(draft.from).text, recipients }
}

// Fills in `draft` as a reply to the message whose bytes are `received`. All that the draft has
// stays. It never gains the draft's From or Reply-To as a recipient, or any of `own_addresses`,
// which are bare addresses, such as sales@example.com. With `quote`, each body that isn't empty
// gains the received text.
pub fn reply(
  received: [u8],
  take draft: Draft,
  own_addresses: [Text] = [],
  audience: Audience = :sender,
  quote: Bool = true,
) -> Draft fails Problem {
  claim if succeeds { keeps_all_of(result, old draft) }

  claim if succeeds {
    Received.parse(received) returns original
      and every mailbox in result.to[(old draft).to.size..] + result.cc[(old draft).cc.size..] {
        addressees.may_add(mailbox, original, old draft, own_addresses)
      }
  }

  claim if succeeds and audience == :everyone {
    Received.parse(received) returns original
      and addressees.leaves_nobody_out(result.to + result.cc, original, old draft, own_addresses)
  }

  claim if succeeds {
    every header in result.headers[(old draft).headers.size..] { thread.is_thread_header(header) }
  }

  original = Received.parse(received)
  thread_headers = thread.headers_after(draft.headers, original)
  added = addressees.added_to(draft, original, own_addresses, audience)

  var filled = draft
  filled.to += added.to
  filled.cc += added.cc
  filled.headers += thread_headers
  if filled.subject.is_empty() { filled.subject = subject.replying_to(original) }

  if quote and Quotation.of(original) is some(quoted) {
    if not filled.text.is_empty() { filled.text = quoted.added_to_text(filled.text) }
    if not filled.html.is_empty() { filled.html = quoted.added_to_html(filled.html) }
  }

  filled
}

fn text_and_id(draft: Visible, now: Moment, random: [u8], utc_offset: time.Offset) -> (Text, Text)
    fails Problem {
  claim if succeeds { wire.is_lines(result.0) }
  claim if succeeds { promises.is_message_for(result.0, result.1, draft) }
  claim if succeeds { promises.shows_plain_files(result.0, draft) }
  claim if succeeds {
    Address.parse(draft.from.address) is some(sender) and is_id_for(result.1, random, sender.text)
  }

  if random.size < random_size { fail :too_few_random_bytes }

  token = codec.hex(random[..random_size])
  id = headers.message_id(token, headers.address_of(draft.from))
  fields = headers.message_fields(draft, id, now, utc_offset)
  content = layout.content_of(draft, token)
  text = content.written_after(fields)
  prove Reading { header: fields, content: content.tree }.is_of(text)
  (text, id)
}

// Lists each address once, in the order that they first appear.
fn delivery_list(mailboxes: [Mailbox]) -> List<Text> fails Problem {
  claim if succeeds { lists_each_once(result, mailboxes) }

  var addresses = Set<Text>()
  for at, mailbox in mailboxes {
    invariant lists_each_once(addresses.keys(), mailboxes[..at])

    addresses.add(headers.address_of(mailbox).text)
  }

  addresses.keys()
}

// True if the reply only adds to the draft: to the ends of its To, Cc, headers and text, to one
// place in its HTML, and to its subject if that's empty.
spec fn keeps_all_of(filled: Draft, draft: Draft) -> Bool {
  filled.from == draft.from
    and filled.reply_to == draft.reply_to
    and filled.bcc == draft.bcc
    and filled.pictures == draft.pictures
    and filled.attachments == draft.attachments
    and draft.to.is_prefix_of(filled.to)
    and draft.cc.is_prefix_of(filled.cc)
    and draft.headers.is_prefix_of(filled.headers)
    and (draft.subject.is_empty() or filled.subject == draft.subject)
    and filled.text.starts_with(draft.text)
    and quotation.surrounds(draft.html, filled.html)
    and filled.text.is_empty() == draft.text.is_empty()
    and filled.html.is_empty() == draft.html.is_empty()
}

// True if the id is made of the first 16 random bytes and the sender's domain.
spec fn is_id_for(id: [u8], random: [u8], sender: [u8]) -> Bool {
  random.size >= 16
    and sender.cut_last('@').1 is some(domain)
    and id == "<" + codec.hex(random[..16]) + "@" + domain + ">"
}

// True if `recipients` has the address of each mailbox once, and has no other.
spec fn lists_each_once(recipients: [Text], mailboxes: [Mailbox]) -> Bool {
  (every mailbox in mailboxes {
    Address.parse(mailbox.address) is some(address) and recipients.has(address.text)
  })
    and (every recipient in recipients {
      any mailbox in mailboxes {
        Address.parse(mailbox.address) is some(address) and address.text == recipient
      }
    })
    and recipients.all_distinct(recipient => recipient)
}
