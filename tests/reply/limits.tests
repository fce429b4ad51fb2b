// README.md warns of these, since a reply may drop someone or show a blind copy.
import mail_composer { Draft, Mailbox, reply }
import ./samples { answer, from_ann }

fn to_all(fields: [Text]) -> Draft { reply(from_ann(fields), answer(), [], :everyone) }

test "a recipient who can't be told from a name is taken for one" {
  (written, name) = each(
    ("root, Bo", "root, Bo"),
    (`"zoe@example.org" Bo`, "zoe@example.org Bo"),
    ("=?utf-8?q?zoe=40example.org?= Bo", "zoe@example.org Bo"),
  )
  expect to_all(["Cc: {written} <bo@example.org>"]).cc == [Mailbox("bo@example.org", name)]
}

test "stray quotes or parentheses that pair up hide the address between them" {
  cc = each(`27" Screens <a@x.test>, 24" Screens <b@x.test>`, "A :( <a@x.test>, B :) <b@x.test>")
  expect to_all(["Cc: {cc}"]).cc.map(mailbox => mailbox.address) == ["b@x.test"]
}

test "a line that's neither a header nor indented starts the body" {
  draft = to_all(["Subject: Your order", "of 5 January", "Bcc: boss@x.test,", "audit@x.test"])
  expect draft.subject == "Re: Your order"
  expect draft.text.ends_with("> of 5 January\n> Bcc: boss@x.test,\n> audit@x.test\n>\n> Hi\n")
}

test "such a line continues the header before it, if the headers then end properly" {
  draft = to_all(["Subject: Your order", "of 5 January", "Bcc: boss@x.test"])
  expect draft.subject == "Re: Your order of 5 January" and draft.text.ends_with("wrote:\n> Hi\n")

  expect reply(
    from_ann(["Subject: a", "b\rBcc: boss@x.test", "X-Note: c"]),
    answer(),
  ) fails :invalid_header("Subject")
}
