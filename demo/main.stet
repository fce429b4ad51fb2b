// Composes a receipt with plain and HTML versions, a logo and an attached file. The message goes to
// standard output, which a mail program can open if it's saved as receipt.eml.
import codec
import io
import mail_composer { Attachment, Draft, Mailbox, Picture }

// A green square. An application would read its own logo from a file, or embed it.
const logo_base64 = "iVBORw0KGgoAAAANSUhEUgAAACAAAAAgAQMAAABJtOi3AAAAA1BMVEUufTLH7wALAAAADElEQVR42mNgGNwAAACgAAGO+7G0AAAAAElFTkSuQmCC"

fn main() {
  logo = codec.from_base64(logo_base64) else panic("the logo is base64")
  items = "item,price\nCafé crème,4.20\nCroissant,2.30\n"
  draft = Draft {
    from: Mailbox("receipts@example.com", "Café du Coin"),
    to: [Mailbox("zoe@example.org", "Zoë Martin")],
    bcc: [Mailbox("accounts@example.com")],
    subject: "Votre reçu du Café du Coin",
    text: "Thank you, Zoë. You paid 6.50 for the items in the attached file.\n",
    html: `<img src="cid:logo" alt=""><p>Thank you, Zoë. You paid <b>6.50</b>.</p>`,
    pictures: [Picture { id: "logo", media_type: "image/png", bytes: logo }],
    attachments: [Attachment { file_name: "reçu.csv", media_type: "text/csv", bytes: items.bytes }],
  }

  message = mail_composer.compose(draft, Clock.now(), Random.bytes(mail_composer.random_size))
  for recipient in message.recipients { Log.line("deliver to {recipient}") }

  io.write_stdout(message.text)
}
