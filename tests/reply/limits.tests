// README.md warns of these, since a reply may drop someone, show a blind copy or miss the text.
import mail_composer { Mailbox, reply }
import ./samples { addresses, answer, from_ann, from_zoe, to_all }

test "a recipient who can't be told from a name is taken for one" {
  (written, name) = each(
    ("root, Bo", "root, Bo"),
    (`"zoe@example.org" Bo`, "zoe@example.org Bo"),
    ("=?utf-8?q?zoe=40example.org?= Bo", "zoe@example.org Bo"),
  )
  expect to_all(from_ann(["Cc: {written} <bo@example.org>"])).cc
    == [Mailbox("bo@example.org", name)]
}

test "stray quotes or parentheses that pair up hide the address between them" {
  cc = each(`27" Screens <a@x.test>, 24" Screens <b@x.test>`, "A :( <a@x.test>, B :) <b@x.test>")
  expect addresses(to_all(from_ann(["Cc: {cc}"])).cc) == "b@x.test"
}

test "of a repeated header, the first counts" {
  draft = to_all(from_zoe(["From: a@x\nfrom: b@x", "To: c@x\nTo: d@x", "Cc:\nCc: e@x"]))
  expect addresses(draft.to) == "a@x" and addresses(draft.cc) == "c@x"
}

test "a line that's neither a header nor indented starts the body" {
  draft =
    to_all(from_ann(["Subject: Your order", "of 5 January", "Bcc: boss@x.test,", "audit@x.test"]))
  expect draft.subject == "Re: Your order"
  expect draft.text.ends_with("> of 5 January\n> Bcc: boss@x.test,\n> audit@x.test\n>\n> Hi\n")
}

test "such a line continues the header before it, if the headers then end properly" {
  draft = to_all(from_ann(["Subject: Your order", "of 5 January", "Bcc: boss@x.test"]))
  expect draft.subject == "Re: Your order of 5 January" and draft.text.ends_with("wrote:\n> Hi\n")

  expect reply(
    from_ann(["Subject: a", "b\rBcc: boss@x.test", "X-Note: c"]),
    answer(),
  ) fails :invalid_header("Subject")
}

test "a stray line after a Cc adds to it, even if it's a damaged Bcc" {
  (line, address) = each(
    ("cy@example.org", "cy@example.org"),
    ("\u{feff}Bcc: boss@example.com", "boss@example.com"),
  )
  expect to_all(from_ann(["Cc: bo@example.org,", line, "Subject: a"])).cc
    == [Mailbox("bo@example.org"), Mailbox(address)]
}

test "a damaged Bcc is refused if no comma ends the Cc before it" {
  fields: List<Text> = ["Cc: bo@example.org", "\u{feff}Bcc: boss@example.com", "Subject: a"]
  expect to_all(from_ann(fields)) fails :invalid_address(_)
}

// A reply's text, if the received one is inside `depth` multiparts.
fn text_at_depth(depth: Size) -> Text {
  var body = "--0b\n\nHi\n--0b--"
  for n in 1..depth {
    body = "--{n}b\nContent-Type: multipart/mixed; boundary={n - 1}b\n\n{body}\n--{n}b--"
  }

  received = from_ann(["Content-Type: multipart/mixed; boundary={depth - 1}b"], body)
  to_all(received).text
}

test "text that's inside more than 100 multiparts isn't found" {
  expect text_at_depth(100) == "Voici.\n\nann@example.org wrote:\n> Hi\n"
  expect text_at_depth(101) == "Voici."
}
