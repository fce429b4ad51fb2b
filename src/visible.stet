// The code that writes a message is given only this view of a draft, so it can't leak a blind copy.
import ../mail_composer { Attachment, Draft, Header, Mailbox, Picture }

// All of a Draft but its `bcc`.
pub data Visible {
  from: read Mailbox,
  reply_to: [Mailbox],
  to: [Mailbox],
  cc: [Mailbox],
  subject: Str,
  text: Str,
  html: Str,
  pictures: [Picture],
  attachments: [Attachment],
  headers: [Header],
}

pub fn Visible.of(draft: Draft) -> Visible {
  Visible {
    from: draft.from,
    reply_to: draft.reply_to,
    to: draft.to,
    cc: draft.cc,
    subject: draft.subject,
    text: draft.text,
    html: draft.html,
    pictures: draft.pictures,
    attachments: draft.attachments,
    headers: draft.headers,
  }
}
