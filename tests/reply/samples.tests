// The received messages, the draft and the helpers that the tests of replies share.
import mail_composer { Draft, Mailbox, reply }
import extra/mime
import ../helpers { composed, parsed }

const zoe_fields: [Str] = [
  "From: =?iso-8859-1?q?Zo=EB?= <zoe@example.org>",
  `To: Help@Example.com, "Lee, Ann" <ann@example.org>`,
  "Cc: Team: bo@example.org, ann@EXAMPLE.org;",
  "Date: Tue, 5 Jan 2027 10:00:00 +0100",
  "Subject: =?iso-8859-1?q?Mon_re=E7u?=",
  "Message-ID: <c@example.org>",
  "References: <a@example.com> <b@example.org>",
  "Content-Type: text/plain; charset=iso-8859-1",
  "Content-Transfer-Encoding: quoted-printable",
]

// Runs the test with LF, and with CR LF, for each "\n". Both of the messages below use it.
pub fn with_each_line_ending(text: Str) -> Text { text.replace("\n", each("\n", "\r\n")) }

// Zoë's message. Each of `changes` is a field that takes the place of hers with that name, or just
// a name, which removes hers.
pub fn from_zoe(changes: [Text] = [], body: Str = "O=F9 est-il ?\n\n> Merci\n") -> Text {
  kept = zoe_fields.filter(field => changes.all(change => change.cut(':').0 != field.cut(':').0))
  added = changes.filter(change => change.has(':')).map(field => "{field}\n")
  with_each_line_ending("{kept.join("\n")}\n{added.join("")}\n{body}")
}

// A message with just a From and `fields`.
pub fn from_ann(fields: [Text], body: Str = "Hi") -> Text {
  header_lines = fields.map(field => "{field}\n").join("")
  with_each_line_ending("From: ann@example.org\n{header_lines}\n{body}")
}

pub fn answer() -> Draft { Draft { from: Mailbox("help@example.com"), text: "Voici." } }

pub fn to_all(received: [u8], draft: Draft = answer(), mine: [Text] = []) -> Draft {
  reply(received, draft, mine, :everyone)
}

pub fn addresses(mailboxes: [Mailbox]) -> Text {
  mailboxes.map(mailbox => mailbox.address).join(" ")
}

// What a reader finds in a header once the draft is composed.
pub fn header(draft: Draft, name: Str) -> Text? {
  values = parsed(composed(draft)).headers.get_all(name)
  expect values.size <= 1
  mime.decode_header_text(try values.first())
}
