// Some programs end a line at a lone CR, so what follows one may be a header of its own.
import mail_composer { Audience, Draft, Header, reply }
import ../helpers { composed }
import ./samples { answer, from_ann, to_all }

test "a header that may hide another after a lone CR refuses any reply" {
  field = each(
    "Cc: Bo :( <bo@example.org>\rBcc: Boss :) <boss@example.com>",
    "Subject: Your order\rBcc: boss@example.com",
    "References: <a@x.test>\rBcc: <boss@example.com>",
    "X-Note: a\rCc: bo@example.org",
    "Cc: a@x.test,\rBcc: boss@x.test",
    "Reply-To: \"\ta\r\u{85}Bcc: e@x \" <z@x>",
    "Message-ID: <c\rBcc:e@x>",
    "Subject: a\n b\r c: d",
  )
  name = field.cut(':').0
  expect reply(from_ann([field]), answer(), [], each(Audience.all)) fails :invalid_header(name)
}

test "a fold just before the colon doesn't turn a blind copy into a group" {
  received = from_ann(["Cc: bo@example.org,\rBcc\n : boss@example.com"])
  expect to_all(received) fails :invalid_header("Cc")
}

test "a hidden header comes before the message's other problems" {
  received = "To: zoe@example.org\rFrom: ann@example.org\r\rHi"
  expect reply(received, answer()) fails :invalid_header("To")
  expect reply("From: root\nX-Note: a\rb:\n\nHi", answer()) fails :invalid_header("X-Note")

  draft = Draft { ..answer(), headers: [Header { name: "References", value: "<a@x>" }] }
  expect reply(from_ann(["X-Note: a\rb:"]), draft) fails :invalid_header("X-Note")
}

test "the line that starts a message in an mbox file counts as its header's" {
  received = "From ann\rTo: zoe@example.org\n{from_ann([])}"
  expect reply(received, answer()) fails :invalid_header("From")
}

test "any other CR is accepted" {
  expect reply(from_ann(["Subject: Your\rorder"]), answer()).subject == "Re: Your order"
  expect reply(from_ann(["Subject: =?utf-8?q?a=0Db:_c?="]), answer()).subject == "Re: a b: c"
  expect reply(from_ann(["Subject: a\rb\n c: d", "X-Note: e"]), answer()).subject == "Re: a b c: d"
  expect reply(from_ann([], "a\rb: c"), answer()).text.ends_with("wrote:\n> a\n> b: c\n")

  parts = "--b\nX-Note: a\rb: c\n\nHi\n--b--\n"
  received = from_ann(["Content-Type: multipart/mixed; boundary=b"], parts)
  expect reply(received, answer()).text.ends_with("wrote:\n> Hi\n")
}

// Each header that a reply copies from, some with a comment or a quote that a Bcc would close.
table Line    | text: Str {
  reply_to    | "Reply-To: desk@x.test"
  to          | `To: 27" <cy@x.test>`
  cc          | "Cc: Bo :( <bo@x.test>"
  subject     | "Subject: Your order"
  date        | "Date: today"
  message_id  | "Message-ID:"
  in_reply_to | "In-Reply-To:"
  references  | "References: <a@x.test>\n <b@x.test>"
  note        | "X-Note: a"
  bcc         | "Bcc: <boss@x.test>"
  smiling_bcc | "bcc : Boss :) <boss@x.test>"
  quoting_bcc | `Resent-Bcc: 24" <boss@x.test>`
}

table Ending | text: Str {
  lf         | "\n"
  cr_lf      | "\r\n"
  cr         | "\r"
}

type Lines = List<(Ending, Line)> where it.size <= 4

test "a blind copy is never shown, however the lines before it end" (lines: Lines) {
  fields = lines.map(((ending, line)) => "{ending.text}{line.text}").join("")
  has_lone_cr = lines.any(((ending, _)) => ending == :cr)
  draft = reply("From: ann@x.test{fields}\n\nHi", answer(), [], each(Audience.all)) catch problem {
    expect has_lone_cr and problem is :invalid_header(_)
    return
  }

  expect not composed(draft).text.contains("boss")
  expect not has_lone_cr
}
