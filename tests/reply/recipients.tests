import mail_composer { Audience, Draft, Mailbox, reply }
import ../helpers { composed }
import ./samples { addresses, answer, from_zoe, header, to_all }

const zoe = "Zoë <zoe@example.org>"
const ann = `"Lee, Ann" <ann@example.org>`

test "a reply is to the sender alone" {
  draft = reply(from_zoe(), answer())
  expect header(draft, "To") == zoe and header(draft, "Cc") is none
  expect composed(draft).recipients == ["zoe@example.org"]
}

test "a reply to all copies the others, with a group's members, once each" {
  expect header(to_all(from_zoe()), "To") == zoe
  expect header(to_all(from_zoe()), "Cc") == "{ann}, bo@example.org"
}

test "my blind copies play no part" {
  message = composed(to_all(from_zoe(), Draft { ..answer(), bcc: [Mailbox("bo@example.org")] }))
  expect message.text == composed(to_all(from_zoe())).text
  expect message.recipients == ["zoe@example.org", "ann@example.org", "bo@example.org"]
}

test "my own addresses are skipped, in any letter case" {
  expect header(to_all(from_zoe(), mine: ["BO@example.org"]), "Cc") == ann

  draft = Draft { ..answer(), reply_to: [Mailbox("BO@example.org")] }
  expect header(to_all(from_zoe(), draft), "Cc") == ann
}

test "my own address is skipped however it's spelled, even if it can't be sent to" {
  (mine, received) = each(
    ("jan@Müller.de", "JAN@xn--mller-kva.de"),
    ("jan@xn--mller-kva.de", "jan@MÜLLER.de"),
    ("a..b@docomo.ne.jp", `"A..B"@docomo.ne.jp`),
    (`"a..b"@docomo.ne.jp`, "a..b@docomo.ne.jp"),
    ("zoë@example.com", `"ZOË"@example.com`),
  )
  expect addresses(to_all(from_zoe(["Cc: {received}"]), mine: [mine]).cc) == "ann@example.org"
}

test "Reply-To takes the sender's place, if it names someone other than me" {
  draft = to_all(from_zoe(["Reply-To: desk@example.org"]))
  expect header(draft, "To") == "desk@example.org"
  expect not composed(draft).recipients.has("zoe@example.org")

  nobody_else = each("help@example.com", "", "none:;", "<>")
  expect header(to_all(from_zoe(["Reply-To: {nobody_else}"])), "To") == zoe
  expect addresses(to_all(from_zoe(["Reply-To: help@example.com, a@x, b@x"])).to) == "a@x b@x"
}

test "a Reply-To that I've already addressed still takes the sender's place" {
  draft = Draft { ..answer(), cc: [Mailbox("desk@example.org")] }
  expect reply(from_zoe(["Reply-To: desk@example.org"]), draft).to.is_empty()
}

test "people are added after mine, and letter case counts before the @" {
  to: List<Mailbox> = [Mailbox("cy@x.test"), Mailbox("ann@Example.org", "Annie")]
  cc: List<Mailbox> = [Mailbox("Bo@example.org"), Mailbox("help@example.com")]
  draft = to_all(from_zoe(), Draft { ..answer(), to, cc })
  expect draft.to == to + [Mailbox("zoe@example.org", "Zoë")]
  expect draft.cc == cc + [Mailbox("bo@example.org")]
}

test "a follow-up to my own message goes to its recipients, and not its blind copies" {
  saved = """
    From: help@example.com
    To: zoe@example.org
    Cc: "a..b"@docomo.ne.jp
    Bcc: boss@example.com

    Hi
    """

  draft = to_all(saved)
  expect header(draft, "To") == "zoe@example.org" and header(draft, "Cc") == `"a..b"@docomo.ne.jp`
  expect composed(draft).recipients == ["zoe@example.org", `"a..b"@docomo.ne.jp`]
  expect not composed(draft).text.contains("boss")
}

test "a note to myself gains nobody" {
  draft = reply("From: help@example.com\nTo: help@example.com\n", answer(), [], each(Audience.all))
  expect composed(draft) fails :no_recipients
}

test "a name's control characters become spaces" {
  (name, shown) = each(
    ("=?utf-8?q?_a=0D=0ABcc:_e=40x=09?=", "a  Bcc: e@x"),
    ("\"\ta\r\u{85}Bcc e@x \"", "a  Bcc e@x"),
  )
  draft = reply(from_zoe(["From: {name} <z@x>"]), answer())
  expect draft.to == [Mailbox("z@x", shown)] and composed(draft).recipients == ["z@x"]
}

test "an address that can't be sent to is refused, only if it would be added" {
  address = each("zoë@example.org", "root", "a%b@x.test", "a b@x.test", "=?utf-8?q?a=40x?=")
  received = from_zoe(["Cc: Team: bo@example.org, ann@EXAMPLE.org;, {address}"])
  expect to_all(received) fails :invalid_address(address)
  expect reply(received, answer()) == reply(from_zoe(), answer())

  expect reply(from_zoe(["From: {address}"]), answer()) fails :invalid_address(address)
  expect reply(from_zoe(["From: {address}", "Reply-To: a@x"]), answer()) succeeds
}

test "quotes can't smuggle in another address" {
  address = each(`"e@evil.test"@x.test`, `"a,b"@x.test`, `"a\"b"@x.test`, `""@x.test`, "Bo <>")
  expect to_all(from_zoe(["Cc: {address}"])) fails :invalid_address(_)
}
