import mail_composer { Attachment, Draft, Picture }
import ./helpers { blank, composed, outline, parsed, token }

fn picture(id: Str) -> Picture {
  Picture { id, media_type: "image/png", bytes: [137, 80, 78, 71] }
}

fn nesting(text: Str, html: Str, picture_count: Size, attachment_count: Size) -> Text {
  pictures = List.filled_by(picture_count, n => picture("p{n}"))
  attachments =
    List.filled(attachment_count, Attachment { file_name: "a", media_type: "text/csv", bytes: [] })
  outline(parsed(composed(Draft { ..blank(), text, html, pictures, attachments })))
}

test nesting {
  "", "", 0, 0      => "text/plain"
  "Hi", "", 0, 0    => "text/plain"
  "", "<p>", 0, 0   => "text/html"
  "Hi", "<p>", 0, 0 => "alternative(text/plain text/html)"
  "", "", 1, 0      => "image/png"
  "", "", 2, 0      => "mixed(image/png image/png)"
  "Hi", "", 1, 0    => "mixed(text/plain image/png)"
  "", "<p>", 2, 0   => "related(text/html image/png image/png)"
  "Hi", "<p>", 1, 0 => "alternative(text/plain related(text/html image/png))"
  "", "", 0, 1      => "text/csv"
  "", "", 0, 2      => "mixed(text/csv text/csv)"
  "Hi", "", 0, 1    => "mixed(text/plain text/csv)"
  "", "<p>", 0, 1   => "mixed(text/html text/csv)"
  "Hi", "<p>", 0, 1 => "mixed(alternative(text/plain text/html) text/csv)"
  "", "", 1, 1      => "mixed(image/png text/csv)"
  "Hi", "", 1, 1    => "mixed(text/plain image/png text/csv)"
  "", "<p>", 1, 1   => "mixed(related(text/html image/png) text/csv)"
  "Hi", "<p>", 1, 1 => "mixed(alternative(text/plain related(text/html image/png)) text/csv)"
}

test "two versions of a body" {
  expected = """
    Content-Type: multipart/alternative;
     boundary="=_alternative_{token}"

    --=_alternative_{token}
    Content-Type: text/plain; charset=utf-8
    Content-Transfer-Encoding: 7bit

    Thank you.

    --=_alternative_{token}
    Content-Type: text/html; charset=utf-8
    Content-Transfer-Encoding: quoted-printable

    <p>Merci, et =C3=A0 plus tard.</p>=

    --=_alternative_{token}--

    """

  draft = Draft { ..blank(), text: "Thank you.\n", html: "<p>Merci, et à plus tard.</p>" }
  expect composed(draft).text.ends_with(expected.replace("\n", "\r\n"))
}

test "a body that holds the boundary can't start a part" {
  text = "--=_alternative_{token}\r\nContent-Type: text/html\r\n\r\n--=_alternative_{token}0--"
  root = parsed(composed(Draft { ..blank(), text, html: "<p>" }))
  expect root.headers.param_strict("Content-Type", "boundary") == "=_alternative_{token}1"
  expect root.parts.map(entity => entity.text_strict()) == [text, "<p>"]
}

test "a picture is inline, under its id" {
  root =
    parsed(composed(Draft { ..blank(), html: "<img src=cid:logo>", pictures: [picture("logo")] }))
  expect root.headers.param_strict("Content-Type", "type") == "text/html"

  logo = root.parts[1]
  expect logo.headers.get_text("Content-ID") == "<logo>"
  expect logo.headers.get_text("Content-Disposition") == "inline"
  expect logo.decoded_body_strict() == picture("logo").bytes
}

test "a picture's id has to be its own, and can't start a header" {
  id = each("", "a b", "<a>", "é", "=?utf-8?q?a?=", "a>\r\nBcc: <eve@x.test", "a".repeat(996))
  expect composed(Draft { ..blank(), pictures: [picture(id)] }) fails :invalid_picture_id(_)

  pictures = ["a", "b@x.test", "a"].map(picture)
  expect composed(Draft { ..blank(), pictures }) fails :repeated_picture_id("a")
}

test "a picture's id can have any character of an RFC 5322 id, and no other" {
  id = "a{Char(u8(each(0..128)))}b"
  draft = Draft { ..blank(), pictures: [picture(id)] }
  if id[1].is_letter() or id[1].is_digit() or "!#$%&'*+-/=?^_`\{|}~.@".has(id[1]) {
    expect parsed(composed(draft)).headers.get_text("Content-ID") == "<{id}>"
  } else {
    expect composed(draft) fails :invalid_picture_id(id)
  }
}

test "a picture's media type has to be valid" {
  pictures: List<Picture> = [Picture { ..picture("a"), media_type: "png" }]
  expect composed(Draft { ..blank(), html: each("", "<p>"), pictures }) fails :invalid_media_type(_)
}

test "no boundary occurs in a part, even in a file's name or a picture's id" {
  guess = "=_{each("mixed", "alternative", "related")}_{token}"
  pictures: List<Picture> = [Picture { ..picture(guess + "0"), file_name: guess + "1" }]
  attachments: List<Attachment> = [Attachment { file_name: guess + "2", bytes: [] }]
  message = composed(Draft { ..blank(), text: guess, html: "--{guess}3", pictures, attachments })

  mixed = parsed(message)
  alternative = mixed.parts[0]
  for multipart in [mixed, alternative, alternative.parts[1]] {
    boundary = multipart.headers.param_strict("Content-Type", "boundary") else panic("no boundary")

    // It comes before each of the two parts, and after the last.
    expect multipart.parts.size == 2 and multipart.body.find_all_bytes(boundary).size == 3
  }
}
