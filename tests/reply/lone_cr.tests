// Some programs end a line at a lone CR, so what follows one may be a header of its own.
import mail_composer { Audience, Draft, Header, reply }
import ./samples { answer, from_ann }

test "a header that may hide another after a lone CR refuses any reply" {
  field = each(
    "Cc: Bo :( <bo@example.org>\rBcc: Boss :) <boss@example.com>",
    "Subject: Your order\rBcc: boss@example.com",
    "References: <a@x.test>\rBcc: <boss@example.com>",
    "X-Note: a\rCc: bo@example.org",
  )
  name = field.cut(':').0
  expect reply(from_ann([field]), answer(), [], each(Audience.all)) fails :invalid_header(name)
}

test "a fold just before the colon doesn't turn a blind copy into a group" {
  received = from_ann(["Cc: bo@example.org,\rBcc\n : boss@example.com"])
  expect reply(received, answer(), [], :everyone) fails :invalid_header("Cc")
}

test "a hidden header comes before the message's other problems" {
  received = "To: zoe@example.org\rFrom: ann@example.org\r\rHi"
  expect reply(received, answer()) fails :invalid_header("To")
  expect reply("From: root\nX-Note: a\rb:\n\nHi", answer()) fails :invalid_header("X-Note")

  draft = Draft { ..answer(), headers: [Header { name: "References", value: "<a@x>" }] }
  expect reply(from_ann(["X-Note: a\rb:"]), draft) fails :invalid_header("X-Note")
}

test "the line that starts a message in an mbox file counts as its header's" {
  received = "From ann\rTo: zoe@example.org\n{from_ann([])}"
  expect reply(received, answer()) fails :invalid_header("From")
}

test "any other CR is accepted" {
  expect reply(from_ann(["Subject: Your\rorder"]), answer()).subject == "Re: Your order"
  expect reply(from_ann(["Subject: =?utf-8?q?a=0Db:_c?="]), answer()).subject == "Re: a b: c"
  expect reply(from_ann(["Subject: a\rb\n c: d", "X-Note: e"]), answer()).subject == "Re: a b c: d"
  expect reply(from_ann([], "a\rb: c"), answer()).text.ends_with("wrote:\n> a\n> b: c\n")

  parts = "--b\nX-Note: a\rb: c\n\nHi\n--b--\n"
  received = from_ann(["Content-Type: multipart/mixed; boundary=b"], parts)
  expect reply(received, answer()).text.ends_with("wrote:\n> Hi\n")
}
