// A lenient parser reads a malformed header of addresses without complaint, and may lose someone.
import mail_composer { Draft, Mailbox, reply }
import ./samples { addresses, answer, from_ann, from_zoe, to_all, with_each_line_ending }

// The addresses that a reply to all takes from this Cc, or none if it's refused.
fn addresses_copied(cc: Str) -> Text? {
  draft = to_all(from_zoe(["To", "Cc: {cc}"])) catch problem {
    expect problem is :invalid_address(_)
    return none
  }

  addresses(draft.cc)
}

test "a header that may hide or invent someone is refused, only if it's needed" {
  value = each(
    "a@x.test, Bo <b@x.test",
    "Ann <a@x.test> Bo <b@x.test>",
    "<a@x><b@x>",
    "<a@x.test,> <b@x.test>",
    "<a@x.test> b@x.test",
    "a@x.test Bo <b@x.test>",
    "a@x.test: b@x.test;",
    `"a@x, b@x`,
    "(a@x",
  )
  expect to_all(from_zoe(["Cc: {value}"])) fails :invalid_address(_)
  expect reply(from_zoe(["Cc: {value}"]), answer()) succeeds

  expect reply(from_zoe(["{each("From", "Reply-To")}: {value}"]), answer()) fails :invalid_address(
    value
  )
  expect reply(from_zoe(["From: {value}", "Reply-To: c@x"]), answer()) succeeds
}

// These are odd, but have only one meaning.
test addresses_copied {
  "Lee, Ann <a@x.test>"                               => "a@x.test"
  "a@x.test; b@x.test,, "                             => "a@x.test b@x.test"
  "A@x.test <a@x.test>, 'b@x.test' <b@x.test>"        => "a@x.test b@x.test"
  "Support@Acme <a@x.test>"                           => "a@x.test"
  "=?utf-8?q?b@x.test?= <a@x.test>"                   => "a@x.test"
  `"b@x.test \" <c@x.test>" <a@x.test>`               => "a@x.test"
  `a@x.test (or (ask) \) <b@x.test>)`                 => "a@x.test"
  `Pete(a \) b) <pete(his account)@x.test(his.host)>` => "pete@x.test"
  `O"Neil <a@x.test>`                                 => "a@x.test"
  `"O'Neil" <o'neil@x.test>, "a+b"@x.test`            => "o'neil@x.test a+b@x.test"
  "<@relay.test,@r.test:a@x.test>"                    => "a@x.test"
  "a@[192.0.2.1], b@[IPv6:::ffff:192.0.2.1]"          => "a@[192.0.2.1] b@[IPv6:::ffff:192.0.2.1]"
  "jan@Müller.de"                                     => "jan@Müller.de"
  "undisclosed-recipients:;"                          => ""
}

table Piece | text: Str {
  ann       | " ann@x.test "
  bo        | " <bo@x.test> "
  cy        | " <cy@x.test> "
  di        | ` "di"@x.test `
  word      | "Lee"
  comma     | ","
  colon     | ":"
  semicolon | ";"
  open      | "<"
  close     | ">"
  quoted    | `"a, <e@x.test>"`
  comment   | "(b: e@x.test)"
  blind     | "\rBcc: boss@x.test"
}

type Line = List<Piece> where it.size <= 8

test "any header is refused, or gives exactly the people that it openly names" (line: Line) {
  cc = line.map(piece => piece.text).join("")
  if line.has(:blind) {
    expect to_all(from_zoe(["Cc: {cc}"])) fails :invalid_header("Cc")
    return
  }

  found = addresses_copied(cc) else return
  named = line.filter(piece => piece is :ann | :bo | :cy | :di).map(piece => "{piece.name}@x.test")
  expect found.words().list().sorted().join(" ") == Set.of(named).keys().sorted().join(" ")
}

test "a refusal holds the first address that can't be sent to, or else the whole header" {
  (cc, at_fault) = each(
    ("cy@example.org, Bo <bo@example.org", "cy@example.org, Bo <bo@example.org"),
    ("a%b@x.test, Bo <bo@example.org", "a%b@x.test"),
  )
  expect to_all(from_ann(["Cc: {cc}"])) fails :invalid_address(at_fault)
}

test "empty angle brackets with no name are nobody" {
  expect to_all(from_ann(["Cc: <>, bo@example.org"])).cc == [Mailbox("bo@example.org")]
}

test "a From that can't be read is shown as it's written, if a Reply-To takes its place" {
  received = "From: Ann <ann@example.org\nReply-To: desk@example.org\n\nHi"
  draft = to_all(with_each_line_ending(received))
  expect draft.to == [Mailbox("desk@example.org")] and draft.cc.is_empty()
  expect draft.text == "Voici.\n\nAnn <ann@example.org wrote:\n> Hi\n"
}

test "a header that can't be read is passed over if its very text is mine, or is in my draft" {
  value = "Bo <bo@example.org"
  received = from_ann(["Reply-To: {value}", "Cc: {value}"])
  mine = reply(received, answer(), [value], :everyone)
  expect mine.to == [Mailbox("ann@example.org")] and mine.cc.is_empty()

  present = reply(received, Draft { ..answer(), cc: [Mailbox(value)] }, [], :everyone)
  expect present.to.is_empty() and present.cc == [Mailbox(value)]
}
