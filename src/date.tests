fn written(moment: Str, offset: time.Offset) -> Text? {
  (try date_words(time.parse(moment) else panic("bad time"), offset)).join(" ")
}

test written {
  "2027-01-06T09:05:03.999Z", 0 => "Wed, 06 Jan 2027 09:05:03 +0000"
  "2026-12-31T20:00:00Z", 345   => "Fri, 01 Jan 2027 01:45:00 +0545"
  "2028-03-01T00:00:00Z", -30   => "Tue, 29 Feb 2028 23:30:00 -0030"
  "1900-01-01T00:00:00Z", 0     => "Mon, 01 Jan 1900 00:00:00 +0000"
  "1900-01-01T00:00:00Z", -1    => none
  "9999-12-31T23:59:59Z", 0     => "Fri, 31 Dec 9999 23:59:59 +0000"
  "9999-12-31T23:59:59Z", 1     => none
}

test "every weekday and month has its name" {
  days = List.filled_by(7, n => written("2027-02-0{n + 1}T00:00:00Z", 0) else "")
  expect days.map(date => date.first_bytes(3)).join(" ") == "Mon Tue Wed Thu Fri Sat Sun"

  months = List.filled_by(12, n => written("2027-{(n + 1).zero_pad(2)}-01T00:00:00Z", 0) else "")
  expect months.map(date => date[8..11]).join(" ")
    == "Jan Feb Mar Apr May Jun Jul Aug Sep Oct Nov Dec"
}

test "any time is written or refused" (now: Moment, offset: time.Offset) {
  if date_words(now, offset) is some(words) { expect words.join(" ").size == 31 }
}
