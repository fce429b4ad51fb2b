import mail_composer { Draft, Header, reply }
import ../helpers { composed, field_names, parsed }
import ./samples { answer, from_zoe, header }

// The reply's In-Reply-To and References, with a dash for one that isn't written.
fn thread(changes: [Text]) -> Text {
  draft = reply(from_zoe(changes), answer())
  "{header(draft, "In-Reply-To") else "-"} / {header(draft, "References") else "-"}"
}

fn numbered(first: Int, last: Int) -> Text {
  List.filled_by(last - first + 1, n => "<{first + n}@x>").join(" ")
}

test "the thread's two headers follow my own" {
  draft =
    reply(from_zoe(), Draft { ..answer(), headers: [Header { name: "X-Ticket", value: "7" }] })
  expect field_names(parsed(composed(draft))).contains("X-Ticket In-Reply-To References MIME")
  expect thread([]) == "<c@example.org> / <a@example.com> <b@example.org> <c@example.org>"
}

test "of more than 20 ids, the first and the last 19 are kept" {
  id = "<c@example.org>"
  expect thread(["References: {numbered(1, 25)}"]) == "{id} / <1@x> {numbered(8, 25)} {id}"
  expect thread(["References: {numbered(1, 20)}"]) == "{id} / <1@x> {numbered(3, 20)} {id}"
  expect thread(["References: {numbered(1, 19)} <é@x>"]) == "{id} / {numbered(1, 19)} {id}"
  expect thread(["References: {numbered(1, 21)}", "Message-ID"]) == "- / <1@x> {numbered(3, 21)}"
}

test "In-Reply-To stands in for a References with no ids, if it has exactly one" {
  (id, empty) = ("<c@example.org>", each("References", "References:", "References: <é@x> none"))
  expect thread([empty, "In-Reply-To: <b@example.org>"]) == "{id} / <b@example.org> {id}"
  expect thread([empty, `In-Reply-To: "<A>" <b@x> (Bo <bo@x>) <é@x>`]) == "{id} / <b@x> {id}"
  expect thread([empty, "In-Reply-To: <a@x> <b@x>"]) == "{id} / {id}"
  expect thread(["References: <a@x>", "In-Reply-To: <b@x>"]) == "{id} / <a@x> {id}"
}

test "an id that isn't printable ASCII in angle brackets, or can't fit on a line, is ignored" {
  id = each(
    "<é@example.org>",
    "c@x",
    "<c@x",
    "<>",
    "<c d@x>",
    "<c\td@x>",
    "<c\u{7f}@x>",
    "<c\rd@x>",
    "=?utf-8?q?=3Cc@x=3E?=",
    "<{"c".repeat(996)}>",
  )
  expect thread(["Message-ID: {id}"]) == "- / <a@example.com> <b@example.org>"
  expect thread(["Message-ID", "References: <a@x> {id} <b@x>"]) == "- / <a@x> <b@x>"
  expect thread(["Message-ID: {id}", "References"]) == "- / -"
}

test "an id that another program could decode into a header is ignored" {
  id = each(
    "<=?utf-8?q?a=0D=0ABcc:_e@x.test=0D=0AX:_?={"a".repeat(40)}@x.test>",
    "<c=\n ?d@x.test>",
  )
  expect thread(["References: <a@x.test> <b=?c@x.test>", "Message-ID: {id}"]) == "- / <a@x.test>"
  expect thread(["References", "Message-ID", "In-Reply-To: {id} <b@x>"]) == "- / <b@x>"
  expect thread(["References", "Message-ID: {id} <d@x>"]) == "<d@x> / <d@x>"
}

test "any other id is kept as it is" {
  id = each("<c>", "<c(d)@x>", `<c"d@X>`, "<CA+x=y?z@x.test>", "<{"c".repeat(995)}>")
  expect thread(["Message-ID: {id}", "References"]) == "{id} / {id}"
}

test "folded ids are read whole, and the first Message-ID counts" {
  changes: List<Text> = [
    "Message-ID:\n <c@x> <d@x>\nmessage-id: <e@x>",
    "References: <a\n\tb@x>,<b@x>",
  ]
  expect thread(changes) == "<c@x> / <ab@x> <b@x> <c@x>"
}

test "a draft that has either header is refused, even if there's no id to write" {
  name = each("in-reply-to", "In-Reply-To", "REFERENCES")
  draft = Draft { ..answer(), headers: [Header { name, value: "<a@x>" }] }
  expect reply(each(from_zoe(), "From: a@x\n"), draft) fails :invalid_header(name)
}
