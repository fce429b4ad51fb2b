// The parser takes whatever comes before an address for its name, even another recipient.
import mail_composer { Mailbox, reply }
import ./samples { answer, from_ann }

// This is Zoë <zoe@example.org>.
const zoe = "=?utf-8?b?Wm/DqyA8em9lQGV4YW1wbGUub3JnPg==?="

fn copied(cc: Str) -> List<Mailbox> { reply(from_ann(["Cc: {cc}"]), answer(), [], :everyone).cc }

test "a recipient who'd become part of a name is refused, only if the header is needed" {
  value = each(
    "{zoe}, Bo <bo@example.org>",
    "{zoe}, Help <help@example.com>",
    "ann.example.org, Bo <bo@example.org>",
    `"a..b"@docomo.ne.jp Cy <cy@example.org>`,
    `"a, b"@x.test Cy <cy@example.org>`,
    `"a"@x.test: cy@example.org;`,
    "Bo <bo@example.org> {zoe}",
  )
  expect copied(value) fails :invalid_address(value)

  draft = reply(from_ann(["Cc: {value}"]), answer())
  expect draft.to == [Mailbox("ann@example.org")] and draft.cc.is_empty()

  start = each("From:", "From: a@x\nReply-To:", "From: help@example.com\nTo:")
  expect reply("{start} {value}\n", answer()) fails :invalid_address(value)
}

fn name_of(written: Str) -> Text {
  found = copied("{written} <bo@example.org>")
  expect found.map(mailbox => mailbox.address) == ["bo@example.org"]
  found[0].name
}

test name_of {
  "Lee, Bo"                           => "Lee, Bo"
  "Lee Jr., Bo"                       => "Lee Jr., Bo"
  "=?utf-8?q?M=C3=BCller?=, Bo"       => "Müller, Bo"
  `"zoe@example.org, Bo"`             => "zoe@example.org, Bo"
  "=?utf-8?q?zoe=40example.org,_Bo?=" => "zoe@example.org, Bo"
  "Lee, B.J."                         => "Lee, B.J."
  `"bo"@example.org`                  => "bo@example.org"
}

test "an address of mine isn't taken for a lost recipient, even if it can't be sent to" {
  received = from_ann([`Cc: "a, b"@x.test, help.desk, cy@x.test, Lee, B.J. <bo@x.test>`])
  expect reply(received, answer(), ["a, b@x.test", "help.desk"], :everyone).cc
    == [Mailbox("cy@x.test"), Mailbox("bo@x.test", "Lee, B.J.")]
}
