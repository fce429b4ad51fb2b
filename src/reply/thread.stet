// The headers that a mail program uses to put a reply in its thread.
import ../../mail_composer { Header, Problem }
import ./ids { Id }
import ./received { Received }

const max_references = 20

// The headers that follow the draft's `own`.
pub fn headers_after(own: [Header], received: Received) -> List<Header> fails Problem {
  claim if succeeds {
    every header in result { is_thread_header(header) }
  }

  for header in own {
    if header.name.lower_ascii() is "in-reply-to" | "references" {
      fail :invalid_header(header.name)
    }
  }

  uses_in_reply_to = received.references.is_empty() and received.in_reply_to.size == 1
  ancestors = if uses_in_reply_to { received.in_reply_to } else { received.references }
  parent: List<Id> = if received.message_id is some(id) { [id] } else { [] }
  header_of("In-Reply-To", parent) + header_of("References", shortened(ancestors + parent))
}

// True if it's one of the thread's two headers, and has nothing that a reader would decode.
pub spec fn is_thread_header(header: Header) -> Bool {
  (header.name == "In-Reply-To" or header.name == "References") and not header.value.contains("=?")
}

// The first id names the whole thread, and the last ones place the reply in it.
fn shortened(ids: [Id]) -> List<Id> {
  if ids.size <= max_references { ids } else { ids[..1] + ids.last_items(max_references - 1) }
}

fn header_of(name: Str, ids: [Id]) -> List<Header> {
  claim every header in result { header.name == name and not header.value.contains("=?") }

  proof joining_starts_no_encoded_word(ids)
  if ids.is_empty() { [] } else { [Header { name, value: ids.join(" ") }] }
}

proof fn joining_starts_no_encoded_word(ids: [Id]) {
  claim not ids.join(" ").contains("=?")
  decreases ids.size

  if ids.size > 1 { joining_starts_no_encoded_word(ids[..ids.size - 1]) }
}
