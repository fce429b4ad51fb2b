import mail_composer { Attachment, Draft }
import ./helpers { blank, composed, outline, parsed, token, with_file }

test "an attachment follows the body" {
  expected = """
    --=_mixed_{token}
    Content-Type: text/csv; charset=utf-8
    Content-Transfer-Encoding: quoted-printable
    Content-Disposition: attachment; filename="a b"

    a,b=0A=

    --=_mixed_{token}--

    """

  message = composed(with_file("a,b\n", "text/csv;charset=utf-8", "a b"))
  expect message.text.ends_with(expected.replace("\n", "\r\n"))
  expect outline(parsed(message)) == "mixed(text/plain text/csv)"
  expect parsed(message).headers.get_text("Content-Type")
    == "multipart/mixed; boundary=\"=_mixed_{token}\""
}

test "an attachment by itself needs no multipart" {
  root = parsed(composed(with_file("%PDF", "application/pdf", "a b", text: "")))
  expect outline(root) == "application/pdf" and root.headers.file_name() == "a b"
  expect root.decoded_body_strict() == "%PDF".bytes
}

test "files of every size around a line's end decode exactly" {
  bytes = List.filled_by(each(0..120), at => u8.wrap(at * 37 + 13))
  expect parsed(composed(with_file(bytes, "text/plain"))).parts[1].decoded_body_strict() == bytes
}

table Kind  | media_type: Str {
  text      | "text/plain"
  message   | "message/rfc822"
  multipart | "multipart/mixed"
}

test "any files decode to their exact bytes, in order" (files: List<(Kind, List<u8>)>) {
  attachments = files.map(((kind, bytes)) => Attachment {
    file_name: "a b",
    bytes,
    media_type: kind.media_type,
  })

  message = composed(Draft { ..blank(), text: "Hi\n", attachments })
  expect parsed(message).attachments().map(found => found.decoded_body_strict())
    == files.map(pair => pair.1)
}

test "a message is attached as it is, even if it was composed with the same random bytes" {
  inner = composed(with_file("%PDF", "application/pdf")).text
  root = parsed(composed(with_file(inner, "message/rfc822")))
  expect outline(root) == "mixed(text/plain message/rfc822)"
  expect root.parts[1].body == inner.bytes
  expect root.headers.param_strict("Content-Type", "boundary") == "=_mixed_{token}0"
}

test "an attached message keeps its name, its folds and its longest lines" {
  inner = "A: b\r\n\tc \r\n\r\n{"d".repeat(998)}\r\n"
  found = parsed(composed(with_file(inner, "message/rfc822", "a b"))).parts[1]
  expect found.headers.content_type() == "message/rfc822" and found.body == inner.bytes
  expect found.headers.get_text("Content-Transfer-Encoding") == "7bit"
  expect found.headers.file_name() == "a b"
}

test "an attached message keeps a Bcc header of its own, which adds no recipient" {
  inner = "Bcc: bo@x.test \r\n\r\nHi \r\n"
  message = composed(with_file(inner, "message/rfc822"))
  expect parsed(message).parts[1].body == inner.bytes and message.recipients == ["ann@x.test"]
}

test "any other type that holds parts goes as plain bytes" {
  media_type = each("message/global", "message/delivery-status", "multipart/signed")
  root = parsed(composed(with_file("A: b\r\n\r\n", media_type)))
  expect outline(root) == "mixed(text/plain application/octet-stream)"
}

test "a message that a server couldn't carry as it is goes as plain bytes" {
  inner =
    each("A: b\n\nc\n", "A: b\r\n\r\nc", "A: é\r\n", "A: \u{0}\r\n", "A: {"b".repeat(996)}\r\n")
  root = parsed(composed(with_file(inner, "Message/RFC822")))
  expect outline(root) == "mixed(text/plain application/octet-stream)"
  expect root.parts[1].decoded_body_strict() == inner.bytes
}

test "a file with no header isn't labeled as a message" {
  inner = each(" \r\n", "\r\n", "Hello\r\n", "A: b\r\nno name: c\r\n", " A: b\r\n")
  root = parsed(composed(with_file(inner, "message/rfc822")))
  expect outline(root) == "mixed(text/plain application/octet-stream)"
}

test "a file's name or type can't start a header" {
  expect composed(with_file("", "a/b\r\nBcc: eve@x.test")) fails :invalid_media_type(_)
  expect composed(with_file("", "a/b", "a\r\nBcc: eve@x.test")) fails :control_character(_)
}
