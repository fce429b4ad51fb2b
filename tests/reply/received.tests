// What a reply needs of a received message as a whole, and what it passes over.
import ./samples { from_ann, to_all, with_each_line_ending }

test "an mbox file's From line, a byte order mark or an empty Date changes nothing" {
  usual = to_all(from_ann([]))
  start = each("From ann@example.org Tue Jan  5 10:00:00 2027\n", "\u{feff}")
  received = with_each_line_ending(start) + from_ann([])
  expect to_all(received) == usual
  expect to_all(from_ann(["Date:"])) == usual
}
