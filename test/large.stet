// Composes messages that are larger than mail servers take, and reads them back. A step whose time
// grew with the square of its input would take hours here.
import mail_composer { Attachment, Draft, Mailbox, Message, Picture }
import extra/mime

const random = [u8(0); 16]
const megabyte = 1_000_000

data WrongAnswer { about: Text }

fn confirm(is_right: Bool, about: Str) {
  if not is_right { fail WrongAnswer { about } }
}

fn blank() -> Draft {
  Draft { from: Mailbox("shop@example.com"), to: [Mailbox("ann@x.test")] }
}

fn timed(label: Str, draft: Draft) -> Message {
  start = Clock.monotonic()
  message = mail_composer.compose(draft, Clock.now(), random)
  Console.print("{label}: {message.text.size.with_commas()} bytes in {Clock.monotonic() - start}")
  confirm(message.text.lines().all(line => line.size <= 78), "the lines of {label}")
  message
}

fn parsed(message: Message) -> mime.Part {
  mime.parse(message.text, mime.Limits { max_header_bytes: 100 * megabyte, max_parts: megabyte }).0
}

fn large_files() {
  bytes = List.filled_by(25 * megabyte, at => u8.wrap(at * at / 7))
  pictures: List<Picture> = [Picture { id: "a", media_type: "image/png", bytes }]
  attachments: List<Attachment> = [Attachment { file_name: "a", bytes }]
  message = timed("large files", Draft { ..blank(), text: "a", html: "b", pictures, attachments })
  found = parsed(message).attachments().map(file => file.decoded_body_strict())
  confirm(found == [bytes, bytes], "large files")
}

// The only accent is at the end, so all of the file is read to find its charset.
fn large_text_file() {
  bytes = ("Zoe,3\n".repeat(50 * megabyte / 6) + "€").into_bytes()
  attachments: List<Attachment> = [Attachment { file_name: "a", media_type: "text/csv", bytes }]
  message = timed("large text file", Draft { ..blank(), attachments })
  root = parsed(message)
  confirm(root.headers.param_strict("Content-Type", "charset") == "utf-8", "the charset")
  confirm(root.decoded_body_strict() == bytes, "large text file")
}

fn large_statement(line: Str, encoding: Str) {
  bytes = line.repeat(50 * megabyte / line.size).into_bytes()
  attachments: List<Attachment> = [Attachment { file_name: "a", media_type: "text/csv", bytes }]
  message = timed("statement in {encoding}", Draft { ..blank(), text: "a", attachments })
  root = parsed(message)
  confirm(root.parts[1].headers.get_text("Content-Transfer-Encoding") == encoding, "the encoding")
  confirm(root.parts[1].decoded_body_strict() == bytes, "the statement")
  confirm(message.text.count("INV-1001") == bytes.size / line.size, "the invoice numbers")
}

fn long_text() {
  text = "Votre reçu du mois. ".repeat(megabyte / 2)
  subject = text.first_bytes(megabyte)
  message = timed("long text", Draft { ..blank(), subject, text })
  root = parsed(message)
  confirm(root.text_strict() == text and root.headers.get_text("Subject") == subject, "long text")
}

fn many_items() {
  cc = List.filled_by(100_000, n => Mailbox("c{n}@x.test", "Zoë {n}"))
  pictures = List.filled_by(20_000, n => Picture { id: "{n}", media_type: "image/png", bytes: [1] })
  message = timed("many items", Draft { ..blank(), cc, bcc: cc, html: "b", pictures })
  confirm(message.recipients.size == 100_001 and parsed(message).parts.size == 20_001, "many items")
}

fn guessed_boundaries() {
  stem = "--=_alternative_{"0".repeat(32)}"
  text = List.filled_by(200_000, n => "{stem}{n}\r\n").join("")
  message = timed("guessed boundaries", Draft { ..blank(), text, html: "b" })
  confirm(parsed(message).parts.map(entity => entity.text_strict()) == [text, "b"], "the boundary")
}

fn main() {
  large_files()
  large_text_file()
  large_statement("INV-1001,Zoe Martin,4.50\r\n", "7bit")
  large_statement("INV-1001,Zoë Martin,4.50\r\n", "quoted-printable")
  large_statement("INV-1001,Zoe Martin,4.50\n", "quoted-printable")
  long_text()
  many_items()
  guessed_boundaries()
}
