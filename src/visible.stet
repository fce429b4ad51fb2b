// The code that writes a message is given only this view of a draft, so it can't leak a blind copy.
import ../mail_composer { Attachment, Draft, Header, Mailbox, Picture }

// All of a Draft but its `bcc`.
pub data Visible {
  from: read Mailbox,
  reply_to: [Mailbox],
  to: [Mailbox],
  cc: [Mailbox],
  subject: Str,
  text: Str,
  html: Str,
  pictures: [Picture],
  attachments: [Attachment],
  headers: [Header],
}

pub fn Visible.of(draft: Draft) -> Visible {
  // The other claims start from this view, so they'd miss a value that it lost or swapped.
  claim draft == Draft {
    from: result.from,
    reply_to: result.reply_to,
    to: result.to,
    cc: result.cc,
    bcc: draft.bcc,
    subject: result.subject,
    text: result.text,
    html: result.html,
    pictures: result.pictures,
    attachments: result.attachments,
    headers: result.headers,
  }

  Visible {
    from: draft.from,
    reply_to: draft.reply_to,
    to: draft.to,
    cc: draft.cc,
    subject: draft.subject,
    text: draft.text,
    html: draft.html,
    pictures: draft.pictures,
    attachments: draft.attachments,
    headers: draft.headers,
  }
}
