// Composes whole drafts, and reads every one of their values back from the message. What each
// should read as is worked out from the draft alone.
import mail_composer { Attachment, Draft, Header, Mailbox, Message, Picture }
import extra/mime
import ./helpers { composed, field_names, leaves, parsed, token }

// What a reader could trim, decode, or take for punctuation or a boundary.
table Piece | text: Str {
  word      | "Ann"
  long_word | "abcdefghijklmnopqrstuvwxyzabcdefghijklmnopqrstuvwxyzabcdefghijklm"
  space     | " "
  tab       | "\t"
  comma     | ","
  quote     | `"`
  backslash | `\`
  address   | "<eve@x.test>"
  parameter | "; a=%41"
  path      | "../"
  encoded   | "=?utf-8?q?x?="
  accent    | "é"
  emoji     | "🧾"
  boundary  | "--=_mixed_000102030405060708090a0b0c0d0e0f"
}

type Line = List<Piece> where it.size <= 8

fn joined(line: Line) -> Text { line.map(piece => piece.text).join("") }

// There are few of these, so that recipients often repeat.
table Person   | given: Str       | spelled: Str {
  ann          | "ann@x.test"     | "ann@x.test"
  ann_shouted  | "ann@X.TEST"     | "ann@x.test"
  ann_capital  | "Ann@x.test"     | "Ann@x.test"
  jan_accented | "jan@müller.de"  | "jan@xn--mller-kva.de"
  bo_numeric   | "bo@[192.0.2.1]" | "bo@[192.0.2.1]"
}

table FileType | given: Str                | labeled: Str {
  png          | "Image/PNG"               | "image/png"
  csv          | "text/csv;charset=latin1" | "text/csv; charset=latin1"
  multipart    | "multipart/mixed; a=b"    | "application/octet-stream"
}

data Named { person: Person, name: Line }
data File { file_type: FileType, name: Line, bytes: List<u8> }

type People = List<Named> where it.size <= 4
type Files = List<File> where it.size <= 4
type Lines = List<Line> where it.size <= 4

// The plan of a draft that has to be accepted if it has a recipient.
data Plan {
  from: Named,
  reply_to: People,
  to: People,
  cc: People,
  bcc: People,
  subject: Line,
  text: Lines,
  html: Lines,
  pictures: Files,
  attachments: Files,
  header_values: Lines,
}

fn mailbox(named: Named) -> Mailbox { Mailbox(named.person.given, joined(named.name)) }

fn draft_of(plan: Plan) -> Draft {
  Draft {
    from: mailbox(plan.from),
    reply_to: plan.reply_to.map(mailbox),
    to: plan.to.map(mailbox),
    cc: plan.cc.map(mailbox),
    bcc: plan.bcc.map(mailbox),
    subject: joined(plan.subject),
    text: plan.text.map(line => joined(line)).join("\n"),
    html: plan.html.map(line => joined(line)).join("\r\n"),
    pictures: List.filled_by(plan.pictures.size, n => picture("p{n}", plan.pictures[n])),
    attachments: plan.attachments.map(attachment),
    headers: List.filled_by(plan.header_values.size, n => Header {
      name: "X-{n}",
      value: joined(plan.header_values[n]),
    }),
  }
}

fn picture(id: Str, file: File) -> Picture {
  Picture { id, media_type: file.file_type.given, bytes: file.bytes, file_name: joined(file.name) }
}

fn attachment(file: File) -> Attachment {
  Attachment { media_type: file.file_type.given, bytes: file.bytes, file_name: joined(file.name) }
}

fn expect_delivery(message: Message, plan: Plan) {
  var recipients = List<Text>()
  for named in plan.to + plan.cc + plan.bcc { recipients.push_unique(named.person.spelled) }

  expect message.recipients == recipients and message.sender == plan.from.person.spelled
  expect message.id == "<{token}@{plan.from.person.spelled.cut('@').1 else panic("no @")}>"
}

fn expect_people(headers: mime.Headers, field_name: Str, people: [Named]) {
  found = mime.parse_mailboxes_strict(headers.get(field_name) else [])
  expect found.map(one => Mailbox(one.address, one.name))
    == people.map(named => Mailbox(named.person.spelled, joined(named.name)))
}

fn expect_header(root: mime.Part, plan: Plan) {
  expect_people(root.headers, "From", [plan.from])
  expect_people(root.headers, "Reply-To", plan.reply_to)
  expect_people(root.headers, "To", plan.to)
  expect_people(root.headers, "Cc", plan.cc)
  expect (root.headers.get_text("Subject") else "") == joined(plan.subject)

  var names = "Date From"
  if not plan.reply_to.is_empty() { names.add(" Reply-To") }
  if not plan.to.is_empty() or plan.cc.is_empty() { names.add(" To") }
  if not plan.cc.is_empty() { names.add(" Cc") }
  if not plan.subject.is_empty() { names.add(" Subject") }
  names.add(" Message-ID")
  for n, line in plan.header_values {
    names.add(" X-{n}")
    value = joined(line)
    if value.is_ascii() {
      expect root.headers.get("X-{n}") == value.words().list().join(" ").into_bytes()
    } else {
      expect root.headers.get_text("X-{n}") == value
    }
  }

  expect field_names(root).cut_text(" Content-Type").0 == "{names} MIME-Version"
}

// What a reader gets from a part that has no parts of its own.
data Content {
  media_type: Text?,
  bytes: List<u8>,
  disposition: Text = "",
  file_name: Text? = none,
  id: Text? = none,
}

fn content_read(leaf: mime.Part) -> Content {
  Content {
    media_type: leaf.headers.get_text("Content-Type"),
    bytes: leaf.decoded_body_strict(),
    disposition: (leaf.headers.get_text("Content-Disposition") else "").cut(';').0,
    file_name: leaf.headers.param_strict("Content-Disposition", "filename"),
    id: leaf.headers.get_text("Content-ID"),
  }
}

fn file_content(file: File, disposition: Str, id: Text?) -> Content {
  file_name: Text? = if file.name.is_empty() { none } else { joined(file.name) }
  Content { media_type: file.file_type.labeled, bytes: file.bytes, disposition, file_name, id }
}

fn contents_planned(plan: Plan) -> List<Content> {
  var contents = List<Content>()
  for (media_type, lines) in [("text/plain", plan.text), ("text/html", plan.html)] {
    bytes = lines.map(line => joined(line)).join("\r\n").into_bytes()
    if not bytes.is_empty() {
      contents.push(Content { media_type: "{media_type}; charset=utf-8", bytes })
    }
  }

  for n, file in plan.pictures { contents.push(file_content(file, "inline", "<p{n}>")) }
  for file in plan.attachments { contents.push(file_content(file, "attachment", none)) }
  if contents.is_empty() {
    contents.push(Content { media_type: "text/plain; charset=utf-8", bytes: [] })
  }

  contents
}

fn expect_to_read_back(plan: Plan) {
  message = composed(draft_of(plan))
  root = parsed(message)
  expect_delivery(message, plan)
  expect_header(root, plan)
  expect root.headers.get_text("Message-ID") == message.id
  expect leaves(root).map(content_read) == contents_planned(plan)
  expect message.text.lines().all(line => line.size <= 76 or is_one_word(line))
}

// A word that isn't encoded may follow its header's name.
fn is_one_word(line: Str) -> Bool {
  match line.words().list() {
    [_] => true
    [name, word] => line.starts_with(name) and name.ends_with(":") and not word.starts_with("=?")
    else => false
  }
}

test "a draft with a recipient is accepted, and all of it reads back" (plan: Plan) {
  if (plan.to + plan.cc + plan.bcc).is_empty() {
    expect composed(draft_of(plan)) fails :no_recipients
  } else {
    expect_to_read_back(plan)
  }
}

fn people(count: Size, person: Person) -> People {
  List.filled_by(count, n => Named { person, name: List.filled(n, Piece.accent) })
}

// Each file differs from the others in its type, name and bytes.
fn files(count: Size, piece: Piece) -> Files {
  List.filled_by(count, n => File {
    file_type: FileType.all[n],
    name: List.filled(n, piece),
    bytes: "{piece.text}{n}".bytes,
  })
}

fn full_plan() -> Plan {
  Plan {
    from: Named { person: :jan_accented, name: [:word, :comma] },
    reply_to: people(2, :ann_capital),
    to: people(2, :ann),
    cc: people(2, :bo_numeric),
    bcc: people(2, :jan_accented),
    subject: [:word, :space, :space, :encoded],
    text: [[:boundary], [:word]],
    html: [[:accent]],
    pictures: files(3, :accent),
    attachments: files(3, :word),
    header_values: [[:word], [:accent]],
  }
}

test "every mix of bodies, pictures and attachments reads back" {
  full = full_plan()
  expect_to_read_back(Plan {
    ..full,
    text: full.text[..each(0..=2)],
    html: full.html[..each(0..=1)],
    pictures: full.pictures[..each(0..=3)],
    attachments: full.attachments[..each(0..=3)],
  })
}

test "every mix of fields reads back" {
  full = full_plan()
  expect_to_read_back(Plan {
    ..full,
    reply_to: full.reply_to[..each(0..=2)],
    to: full.to[..each(0..=2)],
    cc: full.cc[..each(0..=2)],
    subject: full.subject[..each(0, 4)],
    header_values: full.header_values[..each(0..=2)],
  })
}
