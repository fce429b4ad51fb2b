// The subject of a reply whose draft has none.
import ./received { Received }

pub fn replying_to(received: Received) -> Text {
  subject = received.subject
  if subject.is_empty() { return "Re:" }
  if subject.bytes.starts_with_no_case_ascii("re:") { subject } else { "Re: {subject}" }
}
