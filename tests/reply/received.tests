// What a reply needs of a received message as a whole, and what it passes over.
import mail_composer { reply }
import ./samples { answer, from_ann }

test "an mbox file's From line, a byte order mark or an empty Date changes nothing" {
  usual = reply(from_ann([]), answer(), [], :everyone)
  start = each("From ann@example.org Tue Jan  5 10:00:00 2027\n", "\u{feff}")
  received = start.replace("\n", each("\n", "\r\n")) + from_ann([])
  expect reply(received, answer(), [], :everyone) == usual
  expect reply(from_ann(["Date:"]), answer(), [], :everyone) == usual
}
