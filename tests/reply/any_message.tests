// Replies to generated messages, which are read back once they're composed.
import codec
import mail_composer { Audience, Draft, Mailbox, reply }
import extra/mime
import ../helpers { composed, field_names, parsed }
import ./samples { answer, from_zoe, to_all }

// How a message spells each person, and how the delivery list does, if it can.
table Person | written: Str       | listed: Str        | is_me: Bool {
  me         | "HELP@example.com" | "HELP@example.com" | true
  alias      | "Sales@x.test"     | "Sales@x.test"     | true
  ann        | "ann@x.test"       | "ann@x.test"       | false
  ann_again  | `A <"ann"@X.TEST>` | "ann@x.test"       | false
  other_ann  | "Ann@x.test"       | "Ann@x.test"       | false
  bo         | "G: bo@x.test;"    | "bo@x.test"        | false
  zoe        | "zoë@x.test"       | ""                 | false
}

type People = List<Person> where it.size <= 3
type Known = ann | bo
data Fields { from: Person, reply_to: People, to: People, cc: People, bcc: People }
data Given { to: Known?, cc: Known?, bcc: Known? }

fn written(people: [Person]) -> Text { people.map(person => person.written).join(", ") }

fn mailboxes(known: Known?) -> List<Mailbox> {
  if known is some(one) { [Mailbox("{one.name}@x.test")] } else { [] }
}

// README.md's rules for a reply's recipients, on people and not on text. Returns its To and Cc.
fn model(fields: Fields, given: Given, audience: Audience) -> (List<Text>, List<Text>) {
  var to = mailboxes(given.to).map(one => one.address)
  var cc = mailboxes(given.cc).map(one => one.address)
  choices: List<List<Person>> = [fields.reply_to, [fields.from], fields.to]
  if choices.first_where(people => people.any(person => not person.is_me)) is some(people) {
    for person in people {
      if not person.is_me and not (to + cc).has(person.listed) { to.push(person.listed) }
    }
  }

  if audience == :everyone {
    for person in fields.to + fields.cc {
      if not person.is_me and not (to + cc).has(person.listed) { cc.push(person.listed) }
    }
  }

  (to, cc)
}

fn addresses_in_header(message: mime.Part, name: Str) -> List<Text> {
  mime.parse_mailboxes_strict(message.headers.get(name) else []).map(one => one.address)
}

test "a reply's recipients match a plain model" (fields: Fields, given: Given, audience: Audience) {
  received = """
    Bcc: boss@x.test, {written(fields.bcc)}
    From: {fields.from.written}
    Reply-To: {written(fields.reply_to)}
    To: {written(fields.to)}
    Cc: {written(fields.cc)}
    Resent-To: boss@x.test
    """

  draft = Draft {
    ..answer(),
    to: mailboxes(given.to),
    cc: mailboxes(given.cc),
    bcc: mailboxes(given.bcc) + [Mailbox("audit@x.test")],
  }

  (to, cc) = model(fields, given, audience)
  if (to + cc).has("") {
    expect reply(received, draft, ["sales@X.test"], audience) fails :invalid_address("zoë@x.test")
    return
  }

  message = composed(reply(received, draft, ["sales@X.test"], audience))
  expect addresses_in_header(parsed(message), "To") == to
    and addresses_in_header(parsed(message), "Cc") == cc
  expect message.recipients == Set.of(to + cc + draft.bcc.map(one => one.address)).keys()
}

type Place = name | date | subject | text

// Zoë's message with `value` in one place, encoded so that it can be anything.
fn with_value(place: Place, value: Str) -> Text {
  encoded = codec.base64("a{value}a")
  match place {
    :name => from_zoe(["From: =?utf-8?b?{encoded}?= <zoe@example.org>"], "a")
    :date => from_zoe(["Date: =?utf-8?b?{encoded}?="], "a")
    :subject => from_zoe(["Subject: =?utf-8?b?{encoded}?="], "a")
    :text => from_zoe(["Content-Transfer-Encoding: base64"], encoded)
  }
}

// The reply's headers and recipients, and its HTML's tags apart from line breaks.
fn skeleton(received: [u8]) -> Text {
  draft = reply(received, Draft { ..answer(), html: "<body></body>" }, audience: :everyone)
  message = composed(draft)
  html = parsed(message).body_parts("text/html")[0].text_strict().replace("<br>", "")
  tags = html.split('<').list()[1..].map(rest => rest.cut('>').0)
  expect html.count(">") == tags.size
  "{field_names(parsed(message))} / {message.recipients} / {tags}"
}

test "no received value adds a header, a recipient or markup" (place: Place, pieces: List<Text>) {
  value = pieces.join(each("", "\r\nBcc: e@x.test\r\n", "</blockquote><b>", ", <e@x.test>"))
  expect skeleton(with_value(place, value)) == skeleton(from_zoe())
}

test "a damaged message is refused, or gives a reply that composes" (damage: [(u16, u8)]) {
  var received = from_zoe().into_bytes()
  for (at, b) in damage { received[Int(at) % received.size] = b }

  draft = to_all(received) catch problem {
    expect problem is :no_from_address | :invalid_address(_)
      or (problem is :invalid_header(_) and received.replace("\r\n", "").has('\r'))
    return
  }

  names = field_names(parsed(composed(Draft { ..draft, bcc: [Mailbox("audit@x.test")] })))
  usual = "Date From To Cc Subject Message-ID In-Reply-To References MIME-Version Content-Type Content-Transfer-Encoding"
  expect names == usual.words().filter(name => names.words().has(name)).join(" ")
}
