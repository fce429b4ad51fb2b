// A reader takes a text file for ASCII unless its part names a charset.
import mail_composer { Attachment, Draft }
import extra/mime
import ./helpers { blank, composed, parsed }

fn attached(bytes: [u8], media_type: Str) -> Text {
  attachments: List<Attachment> = [Attachment { file_name: "a", bytes, media_type }]
  message = composed(Draft { ..blank(), text: "Hi\n", attachments })
  expect parsed(message).parts[1].decoded_body_strict() == bytes
  message.text
}

fn is_labeled(text: Str, label: Str) -> Bool { text.contains("\r\nContent-Type: {label}\r\n") }

test "a UTF-8 text file with no charset is labeled utf-8" {
  expect is_labeled(attached("Zoë,3 €", "text/csv"), "text/csv; charset=utf-8")
  expect is_labeled(
    attached("Zoë,3 €", "Text/CSV; header=absent"),
    "text/csv; header=absent; charset=utf-8",
  )
}

test "a charset inside another parameter's value isn't the file's" {
  given = `text/plain; note="charset=x"`
  expect is_labeled(attached("Zoë", given), "{given}; charset=utf-8")
}

test "a file that has a charset, isn't text, is ASCII or isn't UTF-8 keeps its label" {
  given = each("text/csv; CHARSET=windows-1252", "application/json")
  expect is_labeled(attached("Zoë,3 €", given), given)
  expect is_labeled(attached("Zoe,3", "text/csv"), "text/csv")
  expect is_labeled(attached([0x5a, 0x6f, 0xeb], "text/csv"), "text/csv")
}
