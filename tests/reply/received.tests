// What a reply needs of a received message as a whole, and what it passes over.
import mail_composer { reply }
import ./samples { answer, from_ann, from_zoe, to_all, with_each_line_ending }

test "a message with no From address is refused" {
  received = each("Hello", "", "To: a@x.test\n\nFrom: a@x.test\n", "Sender: a@x.test\n")
  expect reply(received, answer()) fails :no_from_address

  from = each("From:", "From: <>", "From: Zoe <>", "From: nobody:;", "From:\nFrom: a@x.test")
  expect reply(from_zoe([from, "Reply-To: a@x.test"]), answer()) fails :no_from_address
}

test "an mbox file's From line, a byte order mark or an empty Date changes nothing" {
  usual = to_all(from_ann([]))
  start = each("From ann@example.org Tue Jan  5 10:00:00 2027\n", "\u{feff}")
  received = with_each_line_ending(start) + from_ann([])
  expect to_all(received) == usual
  expect to_all(from_ann(["Date:"])) == usual
}
