// A lenient parser reads a malformed header of addresses without complaint, and may lose someone.
// It takes whatever comes before an address for its name, even another recipient.
import mail_composer { Draft, Mailbox, reply }
import ./samples { addresses, answer, from_ann, from_zoe, to_all, with_each_line_ending }

// This is Zoë <zoe@example.org>.
const zoe = "=?utf-8?b?Wm/DqyA8em9lQGV4YW1wbGUub3JnPg==?="

// Who a reply to all takes from this Cc.
fn copied(cc: Str) -> List<Mailbox> { to_all(from_ann(["Cc: {cc}"])).cc }

// The same as text, or none if the reply is refused.
fn addresses_copied(cc: Str) -> Text? {
  found = copied(cc) catch problem {
    expect problem is :invalid_address(_)
    return none
  }

  addresses(found)
}

// These are odd, but have only one meaning.
test addresses_copied {
  "Lee, Ann <a@x.test>"                               => "a@x.test"
  "a@x.test; b@x.test,, "                             => "a@x.test b@x.test"
  "A@x.test <a@x.test>, 'b@x.test' <b@x.test>"        => "a@x.test b@x.test"
  "Support@Acme <a@x.test>"                           => "a@x.test"
  "=?utf-8?q?b@x.test?= <a@x.test>"                   => "a@x.test"
  `"b@x.test \" <c@x.test>" <a@x.test>`               => "a@x.test"
  `a@x.test (or (ask) \) <b@x.test>)`                 => "a@x.test"
  `Pete(a \) b) <pete(his account)@x.test(his.host)>` => "pete@x.test"
  `O"Neil <a@x.test>`                                 => "a@x.test"
  `"O'Neil" <o'neil@x.test>, "a+b"@x.test`            => "o'neil@x.test a+b@x.test"
  "<@relay.test,@r.test:a@x.test>"                    => "a@x.test"
  "a@[192.0.2.1], b@[IPv6:::ffff:192.0.2.1]"          => "a@[192.0.2.1] b@[IPv6:::ffff:192.0.2.1]"
  "jan@Müller.de"                                     => "jan@Müller.de"
  "undisclosed-recipients:;"                          => ""
}

test "empty angle brackets with no name are nobody" {
  expect copied("<>, bo@example.org") == [Mailbox("bo@example.org")]
}

test "a header that may hide or invent someone is refused, only if it's needed" {
  value = each(
    "a@x.test, Bo <b@x.test",
    "Ann <a@x.test> Bo <b@x.test>",
    "<a@x><b@x>",
    "<a@x.test,> <b@x.test>",
    "<a@x.test> b@x.test",
    "a@x.test Bo <b@x.test>",
    "a@x.test: b@x.test;",
    `"a@x, b@x`,
    "(a@x",
  )
  expect to_all(from_zoe(["Cc: {value}"])) fails :invalid_address(_)
  expect reply(from_zoe(["Cc: {value}"]), answer()) succeeds

  needed = each("From", "Reply-To")
  expect reply(from_zoe(["{needed}: {value}"]), answer()) fails :invalid_address(value)
  expect reply(from_zoe(["From: {value}", "Reply-To: c@x"]), answer()) succeeds
}

test "a refusal holds the first address that can't be sent to, or else the whole header" {
  (cc, at_fault) = each(
    ("cy@example.org, Bo <bo@example.org", "cy@example.org, Bo <bo@example.org"),
    ("a%b@x.test, Bo <bo@example.org", "a%b@x.test"),
  )
  expect copied(cc) fails :invalid_address(at_fault)
}

test "a From that can't be read is shown as it's written, if a Reply-To takes its place" {
  received = "From: Ann <ann@example.org\nReply-To: desk@example.org\n\nHi"
  draft = to_all(with_each_line_ending(received))
  expect draft.to == [Mailbox("desk@example.org")] and draft.cc.is_empty()
  expect draft.text == "Voici.\n\nAnn <ann@example.org wrote:\n> Hi\n"
}

test "a header that can't be read is passed over if its very text is mine, or is in my draft" {
  value = "Bo <bo@example.org"
  received = from_ann(["Reply-To: {value}", "Cc: {value}"])
  mine = reply(received, answer(), [value], :everyone)
  expect mine.to == [Mailbox("ann@example.org")] and mine.cc.is_empty()

  present = reply(received, Draft { ..answer(), cc: [Mailbox(value)] }, [], :everyone)
  expect present.to.is_empty() and present.cc == [Mailbox(value)]
}

table Piece | text: Str {
  ann       | " ann@x.test "
  bo        | " <bo@x.test> "
  cy        | " <cy@x.test> "
  di        | ` "di"@x.test `
  word      | "Lee"
  comma     | ","
  colon     | ":"
  semicolon | ";"
  open      | "<"
  close     | ">"
  quoted    | `"a, <e@x.test>"`
  comment   | "(b: e@x.test)"
  blind     | "\rBcc: boss@x.test"
}

type Line = List<Piece> where it.size <= 8

test "any header is refused, or gives exactly the people that it openly names" (line: Line) {
  cc = line.map(piece => piece.text).join("")
  if line.has(:blind) {
    expect copied(cc) fails :invalid_header("Cc")
    return
  }

  found = addresses_copied(cc) else return
  named = line.filter(piece => piece is :ann | :bo | :cy | :di).map(piece => "{piece.name}@x.test")
  expect found.words().list().sorted().join(" ") == Set.of(named).keys().sorted().join(" ")
}

test "a recipient who'd become part of a name is refused, only if the header is needed" {
  value = each(
    "{zoe}, Bo <bo@example.org>",
    "{zoe}, Help <help@example.com>",
    "ann.example.org, Bo <bo@example.org>",
    `"a..b"@docomo.ne.jp Cy <cy@example.org>`,
    `"a, b"@x.test Cy <cy@example.org>`,
    `"a"@x.test: cy@example.org;`,
    "Bo <bo@example.org> {zoe}",
  )
  expect copied(value) fails :invalid_address(value)

  draft = reply(from_ann(["Cc: {value}"]), answer())
  expect draft.to == [Mailbox("ann@example.org")] and draft.cc.is_empty()

  start = each("From:", "From: a@x\nReply-To:", "From: help@example.com\nTo:")
  expect reply("{start} {value}\n", answer()) fails :invalid_address(value)
}

test "a comma still counts in what only looks like an encoded word" {
  value = each(
    "=? zoe.example.org, =?utf-8?q?=C3=89lo?= <bo@example.org>",
    "=?utf-8?zoe.example.org, Bo?x?= <bo@example.org>",
    "=?zoe.example.org, Bo?q?x?= <bo@example.org>",
  )
  expect copied(value) fails :invalid_address(value)
}

fn name_of(written: Str) -> Text {
  found = copied("{written} <bo@example.org>")
  expect addresses(found) == "bo@example.org"
  found[0].name
}

test name_of {
  "Lee, Bo"                           => "Lee, Bo"
  "Lee Jr., Bo"                       => "Lee Jr., Bo"
  "=?utf-8?q?M=C3=BCller?=, Bo"       => "Müller, Bo"
  `"zoe@example.org, Bo"`             => "zoe@example.org, Bo"
  "=?utf-8?q?zoe=40example.org,_Bo?=" => "zoe@example.org, Bo"
  "=?zoe.example.org,Bo?q?x?="        => "=?zoe.example.org,Bo?q?x?="
  "Lee, B.J."                         => "Lee, B.J."
  `"bo"@example.org`                  => "bo@example.org"
}

test "an address of mine isn't taken for a lost recipient, even if it can't be sent to" {
  received = from_ann([`Cc: "a, b"@x.test, help.desk, cy@x.test, Lee, B.J. <bo@x.test>`])
  expect reply(received, answer(), ["a, b@x.test", "help.desk"], :everyone).cc
    == [Mailbox("cy@x.test"), Mailbox("bo@x.test", "Lee, B.J.")]
}

// Recipients that can't be read, which a lenient parser may take for words of a name.
table Recipient  | text: Str {
  quoted         | `"zoe@example.org"`
  mistyped       | "zoe.example.org"
  numbered       | "zoe.2"
  cyrillic       | "зоя.рф"
  quoted_pieces  | `"zoe".(a, b)"example"`
  base64         | "=?utf-8?b?Wm/DqyA8em9lQGV4YW1wbGUub3JnPg==?="
  quoted_encoded | `"=?utf-8?q?zoe=40example?="`
  two_words      | "=?utf-8?q?zoe.?=\n =?utf-8?q?example?="
  in_parentheses | "=?utf-8?q?Martin,_Zoe_(zoe=40example)?="
}

// Words that may start a name, and how they're shown.
table Surname | text: Str                      | shown: Str {
  plain       | "Lee"                          | "Lee"
  junior      | "Lee Jr."                      | "Lee Jr."
  saint       | "St. John"                     | "St. John"
  quoted      | `"Lee; Jr., \"L\""`            | `Lee; Jr., "L"`
  commented   | "Lee(x.test, e@x.test)"        | "Lee"
  encoded     | "=?utf-8?q?M=C3=BCller,_Jr.?=" | "Müller, Jr."
}

// The words just before an address, which may have a dot or an @.
table Forename | text: Str                      | shown: Str {
  plain        | "Bo"                           | "Bo"
  initials     | "B.J."                         | "B.J."
  handle       | "Bo@Acme"                      | "Bo@Acme"
  quoted       | `"e@x.test, Bo"`               | "e@x.test, Bo"
  commented    | "B.J.(e@x.test, a)"            | "B.J."
  encoded      | "=?utf-8?q?e=40x.test=2C_Bo?=" | "e@x.test, Bo"
  bare_comma   | "=?utf-8?q?B.J.,_[ext]?="      | "B.J., [ext]"
}

type Entry = recipient(Recipient) | surname(Surname) | empty
type Entries = List<Entry> where it.size <= 3

// What comes before Bo's entries, and who's copied from it.
table Opening  | text: Str                          | address: Str? {
  nothing      | ""                                 | none
  plain        | "zoe@example.org, "                | "zoe@example.org"
  quoted_start | `"z..e"@example.org, `             | "z..e@example.org"
  me           | "Lee, A.J. <help@example.com>, "   | none
  group        | "team.example: help@example.com, " | none
  new_group    | "team.example: "                   | none
}

test "words before a comma start the next name, unless any of them is a recipient" (
  opening: Opening,
  entries: Entries,
) {
  forename = each(Forename.all)
  var cc = copy opening.text, name = ""
  for entry in entries {
    match entry {
      :recipient(recipient) => cc.add("{recipient.text}, ")
      :surname(surname) => {
        cc.add("{surname.text}, ")
        name.add("{surname.shown}, ")
      }
      :empty => cc.add(", ")
    }
  }

  cc.add("{forename.text} <bo@example.org>")
  if entries.any(entry => entry is :recipient(_)) {
    expect copied(cc) fails :invalid_address(_)
  } else {
    before: List<Mailbox> = if opening.address is some(address) { [Mailbox(address)] } else { [] }
    expect copied(cc) == before + [Mailbox("bo@example.org", name + forename.shown)]
  }
}
