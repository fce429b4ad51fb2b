test "a short field takes one line" {
  expect Field("Subject", ["Your", "receipt"]).text == "Subject: Your receipt\r\n"
  expect Field("Subject", []).text == "Subject:\r\n"
}

test "a field is folded only when its line would pass 76 characters" {
  fits = "x".repeat(70)
  expect Field("To", [fits, "y"]).text == "To: {fits} y\r\n"
  expect Field("To", [fits, "yz"]).text == "To: {fits}\r\n yz\r\n"
}

test "the longest word has a line of 998 characters to itself" {
  longest = "x".repeat(997)
  expect Field("To", ["a", longest, "b"]).text == "To: a\r\n {longest}\r\n b\r\n"
  expect Word.of(longest + "x") is none
}

test "a word has no line break, accent or space at its ends" {
  expect Word.of(each("", " a", "a ", "a\r", "a\nb", "a\tb", "\u{0}", "\u{7f}", "é")) is none
}

test "a field isn't folded inside a word" {
  word = "a b".repeat(30)
  expect Field("X", [word, word]).text == "X: {word}\r\n {word}\r\n"
}

test "unfolding gives the words back" (sizes: List<u8>) {
  words = sizes.map(size => Word("x".repeat(Int(size) + 1)))
  text = Field("X", words).text
  expect text.replace("\r\n ", " ") == "X:{words.map(word => " {word}").join("")}\r\n"
  expect text.lines().all(line => line.size <= 76 or line.trim_prefix("X:").words().count() == 1)
}
