import extra/mime
import ./field { Field }

fn rewritten(given: Str) -> Text? { (try MediaType.parse(given)).words_for([]).join(" ") }

test rewritten {
  "application/pdf"                              => "application/pdf"
  " Image/SVG+XML ;"                             => "image/svg+xml"
  "text/calendar;method=REQUEST;  charset=utf-8" => "text/calendar; method=REQUEST; charset=utf-8"
  `video/mp4; codecs="avc1, mp4a"`               => `video/mp4; codecs="avc1, mp4a"`
}

test "a malformed media type is refused" {
  given = each(
    "",
    "pdf",
    "a/",
    "/b",
    "a/b/c",
    "a b/c",
    "é/b",
    "a/b\r\n",
    "a/b\r\nBcc: x",
    "a/b; c",
    "a/b; c=",
    "a/b; =d",
    "a/b; c=d e",
    `a/b; c="`,
    `a/b; c="d\"`,
    "a/b; c=\"\r\n\"",
    "a/{"b".repeat(996)}",
  )
  expect rewritten(given) is none
}

fn written(file_name: Str) -> Text { disposition_words(:attachment, file_name).join(" ") }

test written {
  ""              => "attachment"
  "May; June.pdf" => `attachment; filename="May; June.pdf"`
  "reçu 1.pdf"    => "attachment; filename*=utf-8''re%C3%A7u%201.pdf"
  `a"; b="\`      => "attachment; filename*=utf-8''a%22%3B%20b%3D%22%5C"
  "=?utf-8?q?a?=" => "attachment; filename*=utf-8''%3D%3Futf-8%3Fq%3Fa%3F%3D"
}

test "a long name is split between characters" {
  expect disposition_words(:attachment, "é".repeat(10))
    == ["attachment;", "filename*0*=utf-8''{"%C3%A9".repeat(9)};", "filename*1*=%C3%A9"]
}

test "a file's name reads back, from short lines" (piece: Text, count: u8) {
  name = "a{piece.repeat(count)}.pdf"
  text = Field("Content-Disposition", disposition_words(:attachment, name)).text
  expect text.lines().all(line => line.size <= 76)
  expect mime.Headers.parse(text).param_strict("Content-Disposition", "filename") == name
}

test "a subtype or a bare value can have any of RFC 2045's token characters, and no other" {
  token = "a{Char(u8(each(0..128)))}b"
  is_allowed = token[1].is_letter() or token[1].is_digit() or "!#$%&'*+-.^_`\{|}~".has(token[1])
  expect (rewritten("x/{token}") is not none) == is_allowed
  expect (rewritten("x/y; z={token}") is not none) == is_allowed
}

test "a piece that another follows has to fit on a line with its semicolon" {
  start = each("a/", "a/b; c=")
  fits = "{start}{"x".repeat(994)}"
  expect rewritten("{fits}; d=e") == "{fits}; d=e"
  expect rewritten("{fits}x;") == "{fits}x"
  expect rewritten("{fits}x; d=e") is none
}
