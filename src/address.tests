fn spelling(given: Str) -> Text? { Address.parse(given)?.text }

test spelling {
  "ann@example.com"             => "ann@example.com"
  "Ann.O'Neil+shop@EXAMPLE.com" => "Ann.O'Neil+shop@example.com"
  "jan@Müller.de"               => "jan@xn--mller-kva.de"
  "a..b@docomo.ne.jp"           => `"a..b"@docomo.ne.jp`
  "root@localhost"              => "root@localhost"
  "ann@[192.0.2.1]"             => "ann@[192.0.2.1]"
  "ann@[IPv6:2001:db8::1]"      => "ann@[IPv6:2001:db8::1]"
}

test "anything but one bare address is refused" {
  given = each(
    "",
    "ann",
    "@x.test",
    "ann@",
    "ann@x@y.test",
    "ann@x..test",
    "ann@.x.test",
    "ann@x.test.",
    " ann@x.test",
    "zoë@x.test",
    "Ann <ann@x.test>",
    "ann@x.test,bo@x.test",
    "ann,bo@x.test",
    "ann@x.test>",
    "list:ann@x.test;",
    "ann(bo)@x.test",
    "ann@x.test\r\nBcc: bo@x.test",
    "=?utf-8?q?bo?=@x.test",
    "bo%y.test@x.test",
    "y.test!bo@x.test",
    `"bo"@x.test`,
    "{"a".repeat(65)}@x.test",
    "ann@{"é.".repeat(60)}test",
    "ann@x.test，bo.test",
    "ann@x.test＞",
  )
  expect spelling(given) is none
}

test "an address has to fit in SMTP's 254 bytes once its domain is ASCII" {
  expect spelling("{"a".repeat(64)}@{"é.".repeat(23)}test") is not none
  expect spelling("{"a".repeat(64)}@{"é.".repeat(24)}test") is none
}
