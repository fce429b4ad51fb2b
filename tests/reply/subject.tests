import mail_composer { Draft, reply }
import ../helpers { blank, composed, field_names, parsed }
import ./samples { from_zoe, header }

fn subject_for(field: Str) -> Text? { header(reply(from_zoe([field]), blank()), "Subject") }

test subject_for {
  "Subject: =?iso-8859-1?q?Mon_re=E7u?="     => "Re: Mon reçu"
  "Subject: RE: x"                           => "RE: x"
  "Subject: re:x"                            => "re:x"
  "Subject: Review"                          => "Re: Review"
  "Subject"                                  => "Re:"
  "Subject: =?utf-8?q?_=09?="                => "Re:"
  "Subject: =?utf-8?q?=00_rE:_x=C2=85?="     => "rE: x"
  "Subject: a\tb\rc\u{7f}d\n e"              => "Re: a b c d e"
  "Subject: first\nSubject: second"          => "Re: first"
  "Subject: =?klingon?q?a?= =?utf-8?q?=FF?=" => "Re: =?klingon?q?a?=\u{fffd}"
}

test "a line break in the received subject starts no header" {
  draft = reply(from_zoe(["Subject: =?utf-8?q?a=0D=0ABcc:_e@x.test?="]), blank())
  expect header(draft, "Subject") == "Re: a  Bcc: e@x.test"

  (message, usual) = (composed(draft), composed(reply(from_zoe(), blank())))
  expect field_names(parsed(message)) == field_names(parsed(usual))
  expect message.recipients == usual.recipients
}

test "my own subject stands" {
  expect header(reply(from_zoe(), Draft { ..blank(), subject: "Ticket 7" }), "Subject")
    == "Ticket 7"
}
