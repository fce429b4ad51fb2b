// Replies to messages that are larger than mail servers take. A step whose time grew with the
// square of its input would take hours here.
import mail_composer { Draft, Mailbox }

const megabyte = 1_000_000

data WrongAnswer { about: Text }

fn confirm(is_right: Bool, about: Str) {
  if not is_right { fail WrongAnswer { about } }
}

// `rest` is all of the received message after its From line.
fn timed(label: Str, rest: Str) -> Draft {
  received = "From: zoe@x.test\n{rest}"
  draft = Draft { from: Mailbox("help@example.com"), text: "a", html: "b" }
  start = Clock.monotonic()
  filled = mail_composer.reply(received, draft, audience: :everyone)
  Console.print("{label}: {received.size.with_commas()} bytes in {Clock.monotonic() - start}")
  _ = mail_composer.compose(filled, Clock.now(), [u8(0); 16])
  filled
}

fn long_text() {
  line = "Où est mon reçu ? <3\n"
  count = 25 * megabyte / line.size
  filled = timed("long text", "\n{line.repeat(count)}{"\n".repeat(megabyte)}")
  confirm(filled.text == "a\n\nzoe@x.test wrote:\n" + "> {line}".repeat(count), "the long text")
  confirm(filled.html.count("&lt;3") == count, "the long HTML")
}

fn long_header() {
  cc = List.filled_by(100_000, n => "Zoë {n} <c{n}@x.test>").join(",\n ")
  ids = List.filled_by(100_000, n => "<{n}@x.test>").join("\n ")
  subject = "é".repeat(megabyte)
  filled = timed("long header", "To: {cc}\nCc: {cc}\nReferences: {ids}\nSubject: {subject}\n\nHi")
  confirm(filled.cc.size == 100_000 and filled.subject == "Re: {subject}", "the long header")
  confirm(filled.headers[0].value.ends_with("<99999@x.test>"), "the last id")
}

// Names with a comma and a dot are read twice, and the subject's CRs are each checked for a colon.
fn long_odd_header() {
  cc = List.filled_by(100_000, n => "Lee, =? B.J. <c{n}@x.test>").join(",\n ")
  surnames = "Lee, ".repeat(megabyte)
  subject = "a\r".repeat(megabyte)
  filled =
    timed("long odd header", "To: {surnames}B.J. <b@x.test>\nCc: {cc}\nSubject: {subject}b\n\nHi")
  confirm(filled.cc.size == 100_001 and filled.cc[0].name == "{surnames}B.J.", "the odd names")
  confirm(filled.subject == "Re: {"a ".repeat(megabyte)}b", "the subject with CRs")
}

fn many_parts() {
  files = "--b\nContent-Type: image/png\n\na\n".repeat(100_000)
  filled =
    timed("many parts", "Content-Type: multipart/mixed; boundary=b\n\n{files}--b\n\nHi\n--b--")
  confirm(filled.text.ends_with("\n> Hi\n"), "the text after many parts")
}

// A copy of the header for each file would take a terabyte.
fn many_uuencoded_files() {
  text = "a\nbegin 644 cat.txt\n#0V%T\n`\nend\n".repeat(100_000)
  filled = timed("many uuencoded files", "X-Padding: {"a".repeat(10 * megabyte)}\n\n{text}")
  confirm(filled.text.ends_with("wrote:\n" + "> a\n".repeat(100_000)), "the text between files")
}

fn unfinished_files() {
  text = "begin 644 a\n#0V%T\n".repeat(100_000) + "#0V%T\n".repeat(megabyte)
  filled = timed("unfinished files", "\n{text}")
  confirm(filled.text.count("\n> ") == text.count("\n"), "the lines of unfinished files")
}

// The parser reads 100 levels, so the text isn't found.
fn deep_nesting() {
  levels = List.filled_by(100_000, n => "Content-Type: multipart/mixed; boundary={n}b\n\n--{n}b\n")
  confirm(timed("deep nesting", "{levels.join("")}\nHi").text == "a", "deep nesting")
}

fn main() {
  long_text()
  long_header()
  long_odd_header()
  many_parts()
  many_uuencoded_files()
  unfinished_files()
  deep_nesting()
}
