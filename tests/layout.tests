import mail_composer { Draft }
import ./helpers { blank, composed, outline, parsed, token }

fn nesting(text: Str, html: Str) -> Text {
  outline(parsed(composed(Draft { ..blank(), text, html })))
}

test nesting {
  "", ""      => "text/plain"
  "Hi", ""    => "text/plain"
  "", "<p>"   => "text/html"
  "Hi", "<p>" => "alternative(text/plain text/html)"
}

test "two versions of a body" {
  expected = """
    Content-Type: multipart/alternative;
     boundary="=_alternative_{token}"

    --=_alternative_{token}
    Content-Type: text/plain; charset=utf-8
    Content-Transfer-Encoding: 7bit

    Thank you.

    --=_alternative_{token}
    Content-Type: text/html; charset=utf-8
    Content-Transfer-Encoding: quoted-printable

    <p>Merci, et =C3=A0 plus tard.</p>=

    --=_alternative_{token}--

    """

  draft = Draft { ..blank(), text: "Thank you.\n", html: "<p>Merci, et à plus tard.</p>" }
  expect composed(draft).text.ends_with(expected.replace("\n", "\r\n"))
}

test "a body that holds the boundary can't start a part" {
  text = "--=_alternative_{token}\r\nContent-Type: text/html\r\n\r\n--=_alternative_{token}0--"
  root = parsed(composed(Draft { ..blank(), text, html: "<p>" }))
  expect root.headers.param_strict("Content-Type", "boundary") == "=_alternative_{token}1"
  expect root.parts.map(entity => entity.text_strict()) == [text, "<p>"]
}
