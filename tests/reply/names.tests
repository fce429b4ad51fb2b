// The parser takes whatever comes before an address for its name, even another recipient.
import mail_composer { Mailbox, reply }
import ./samples { answer, from_ann, to_all }

// This is Zoë <zoe@example.org>.
const zoe = "=?utf-8?b?Wm/DqyA8em9lQGV4YW1wbGUub3JnPg==?="

fn copied(cc: Str) -> List<Mailbox> { to_all(from_ann(["Cc: {cc}"])).cc }

test "a recipient who'd become part of a name is refused, only if the header is needed" {
  value = each(
    "{zoe}, Bo <bo@example.org>",
    "{zoe}, Help <help@example.com>",
    "ann.example.org, Bo <bo@example.org>",
    `"a..b"@docomo.ne.jp Cy <cy@example.org>`,
    `"a, b"@x.test Cy <cy@example.org>`,
    `"a"@x.test: cy@example.org;`,
    "Bo <bo@example.org> {zoe}",
  )
  expect copied(value) fails :invalid_address(value)

  draft = reply(from_ann(["Cc: {value}"]), answer())
  expect draft.to == [Mailbox("ann@example.org")] and draft.cc.is_empty()

  start = each("From:", "From: a@x\nReply-To:", "From: help@example.com\nTo:")
  expect reply("{start} {value}\n", answer()) fails :invalid_address(value)
}

test "a comma still counts in what only looks like an encoded word" {
  value = each(
    "=? zoe.example.org, =?utf-8?q?=C3=89lo?= <bo@example.org>",
    "=?utf-8?zoe.example.org, Bo?x?= <bo@example.org>",
    "=?zoe.example.org, Bo?q?x?= <bo@example.org>",
  )
  expect copied(value) fails :invalid_address(value)
}

fn name_of(written: Str) -> Text {
  found = copied("{written} <bo@example.org>")
  expect found.map(mailbox => mailbox.address) == ["bo@example.org"]
  found[0].name
}

test name_of {
  "Lee, Bo"                           => "Lee, Bo"
  "Lee Jr., Bo"                       => "Lee Jr., Bo"
  "=?utf-8?q?M=C3=BCller?=, Bo"       => "Müller, Bo"
  `"zoe@example.org, Bo"`             => "zoe@example.org, Bo"
  "=?utf-8?q?zoe=40example.org,_Bo?=" => "zoe@example.org, Bo"
  "=?zoe.example.org,Bo?q?x?="        => "=?zoe.example.org,Bo?q?x?="
  "Lee, B.J."                         => "Lee, B.J."
  `"bo"@example.org`                  => "bo@example.org"
}

test "an address of mine isn't taken for a lost recipient, even if it can't be sent to" {
  received = from_ann([`Cc: "a, b"@x.test, help.desk, cy@x.test, Lee, B.J. <bo@x.test>`])
  expect reply(received, answer(), ["a, b@x.test", "help.desk"], :everyone).cc
    == [Mailbox("cy@x.test"), Mailbox("bo@x.test", "Lee, B.J.")]
}

// Recipients that can't be read, which a lenient parser may take for words of a name.
table Recipient  | text: Str {
  quoted         | `"zoe@example.org"`
  mistyped       | "zoe.example.org"
  numbered       | "zoe.2"
  cyrillic       | "зоя.рф"
  quoted_pieces  | `"zoe".(a, b)"example"`
  base64         | "=?utf-8?b?Wm/DqyA8em9lQGV4YW1wbGUub3JnPg==?="
  quoted_encoded | `"=?utf-8?q?zoe=40example?="`
  two_words      | "=?utf-8?q?zoe.?=\n =?utf-8?q?example?="
  in_parentheses | "=?utf-8?q?Martin,_Zoe_(zoe=40example)?="
}

// Words that may start a name, and how they're shown.
table Surname | text: Str                      | shown: Str {
  plain       | "Lee"                          | "Lee"
  junior      | "Lee Jr."                      | "Lee Jr."
  saint       | "St. John"                     | "St. John"
  quoted      | `"Lee; Jr., \"L\""`            | `Lee; Jr., "L"`
  commented   | "Lee(x.test, e@x.test)"        | "Lee"
  encoded     | "=?utf-8?q?M=C3=BCller,_Jr.?=" | "Müller, Jr."
}

// The words just before an address, which may have a dot or an @.
table Forename | text: Str                      | shown: Str {
  plain        | "Bo"                           | "Bo"
  initials     | "B.J."                         | "B.J."
  handle       | "Bo@Acme"                      | "Bo@Acme"
  quoted       | `"e@x.test, Bo"`               | "e@x.test, Bo"
  commented    | "B.J.(e@x.test, a)"            | "B.J."
  encoded      | "=?utf-8?q?e=40x.test=2C_Bo?=" | "e@x.test, Bo"
  bare_comma   | "=?utf-8?q?B.J.,_[ext]?="      | "B.J., [ext]"
}

type Entry = recipient(Recipient) | surname(Surname) | empty
type Entries = List<Entry> where it.size <= 3

// What comes before Bo's entries, and who's copied from it.
table Opening  | text: Str                          | address: Str? {
  nothing      | ""                                 | none
  plain        | "zoe@example.org, "                | "zoe@example.org"
  quoted_start | `"z..e"@example.org, `             | "z..e@example.org"
  me           | "Lee, A.J. <help@example.com>, "   | none
  group        | "team.example: help@example.com, " | none
  new_group    | "team.example: "                   | none
}

test "words before a comma start the next name, unless any of them is a recipient" (
  opening: Opening,
  entries: Entries,
) {
  forename = each(Forename.all)
  var cc = copy opening.text, name = ""
  for entry in entries {
    match entry {
      :recipient(recipient) => cc.add("{recipient.text}, ")
      :surname(surname) => {
        cc.add("{surname.text}, ")
        name.add("{surname.shown}, ")
      }
      :empty => cc.add(", ")
    }
  }

  cc.add("{forename.text} <bo@example.org>")
  if entries.any(entry => entry is :recipient(_)) {
    expect copied(cc) fails :invalid_address(_)
  } else {
    before: List<Mailbox> = if opening.address is some(address) { [Mailbox(address)] } else { [] }
    expect copied(cc) == before + [Mailbox("bo@example.org", name + forename.shown)]
  }
}
