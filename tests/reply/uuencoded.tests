// A quotation leaves out a uuencoded file, but ordinary lines can look like parts of one.
import mail_composer { Draft, reply }
import ./samples { answer, from_ann }

// Checks that both of a reply's bodies quote just the `kept` lines, whatever the text's lines end
// in.
fn expect_quoted(text: Str, kept: Str) {
  received = from_ann([], text.replace("\n", each("\n", "\r")))
  draft = reply(received, Draft { ..answer(), html: "Voici." }, [], :everyone)

  marked = kept.lines().map(line => if line.is_empty() { ">\n" } else { "> {line}\n" })
  expect draft.text == "Voici.\n\nann@example.org wrote:\n{marked.join("")}"
  expect draft.html.ends_with("<blockquote type=\"cite\">{kept.lines().join("<br>")}</blockquote>")
}

test "text that isn't a whole file is quoted in full" {
  text = each(
    "Please refund my deposit, as I would like to\nbegin 2027 with nothing owing. The amount is:\n$1,500.00\nThanks, Ann\n",
    "Shift\nbegin 0700 Monday\n#1042\nBring your pass.\n\nAsk for Bo.\nend\nbye\n",
    "Here\nbegin 644 cat.txt\n#0V%T\n",
    "Here\nbegin-base64 644 cat.txt\nQ2F0\n====\n",
  )
  expect_quoted(text, text)
}

test "a whole file is left out, even just after lines that seem to start one" {
  before = each("Here\n", "Here\nbegin 2027 with nothing owing.\n$1,500.00\n")
  expect_quoted("{before}begin 644 cat.txt\n#0V%T\n{each("`", "")}\nend\nbye\n", "{before}bye\n")
}
