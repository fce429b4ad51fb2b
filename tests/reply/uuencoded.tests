// A quotation leaves out a uuencoded file, but ordinary lines can look like parts of one.
import mail_composer { Draft, reply }
import ./samples { answer, from_ann }

// Checks that both of a reply's bodies quote just the `kept` lines, whatever the text's lines end
// in.
fn expect_quoted(text: Str, kept: Str) {
  received = from_ann([], text.replace("\n", each("\n", "\r")))
  draft = reply(received, Draft { ..answer(), html: "Voici." }, [], :everyone)

  marked = kept.lines().map(line => if line.is_empty() { ">\n" } else { "> {line}\n" })
  expect draft.text == "Voici.\n\nann@example.org wrote:\n{marked.join("")}"
  expect draft.html.ends_with("<blockquote type=\"cite\">{kept.lines().join("<br>")}</blockquote>")
}

test "text that isn't a whole file is quoted in full" {
  text = each(
    "Please refund my deposit, as I would like to\nbegin 2027 with nothing owing. The amount is:\n$1,500.00\nThanks, Ann\n",
    "Shift\nbegin 0700 Monday\n#1042\nBring your pass.\n\nAsk for Bo.\nend\nbye\n",
    "Here\nbegin 644 cat.txt\n#0V%T\n",
    "Here\nbegin-base64 644 cat.txt\nQ2F0\n====\n",
  )
  expect_quoted(text, text)
}

test "a whole file is left out, even just after lines that seem to start one" {
  before = each("Here\n", "Here\nbegin 2027 with nothing owing.\n$1,500.00\n")
  expect_quoted("{before}begin 644 cat.txt\n#0V%T\n{each("`", "")}\nend\nbye\n", "{before}bye\n")
}

// Whether each line could have its place in a file.
table First | text: Str                        | is_right: Bool {
  usual     | "begin 644 cat.txt"              | true
  long_mode | "begin 100644 a"                 | true
  prose     | "begin 2027 with nothing owing." | true
  not_octal | "begin 2028 with nothing owing." | false
  no_mode   | "begin  cat.txt"                 | false
  no_name   | "begin 644 "                     | false
  indented  | " begin 644 cat.txt"             | false
}

table Middle  | text: Str | is_right: Bool {
  three_bytes | "#0V%T"   | true
  one_byte    | "!0P  "   | true
  full        | "M86%A86%A86%A86%A86%A86%A86%A86%A86%A86%A86%A86%A86%A86%A86%A" | true
  backquote   | "`"       | true
  space       | " "       | true
  empty       | ""        | false
  short       | "#0V%"    | false
  long        | "#0V%TT"  | false
  lower_case  | "#0v%t"   | false
  lower_count | "c0V%T"   | false
}

table Last | text: Str {
  end      | "end"
  prose    | "end of story"
}

type Middles = List<Middle> where it.size <= 3
data Block { first: First, middles: Middles, last: Last? }

// The rule, on kinds of line and not on text.
fn Block.is_file(self) -> Bool {
  encoded = if @middles.last() == :empty { @middles[..@middles.size - 1] } else { @middles[..] }
  @first.is_right and not encoded.is_empty() and encoded.all(one => one.is_right) and @last == :end
}

fn Block.text(self) -> Text {
  var text = "{@first.text}\n"
  for middle in @middles { text.add("{middle.text}\n") }
  if @last is some(last) { text.add("{last.text}\n") }
  text
}

fn expect_all_but_files(blocks: [Block]) {
  text = blocks.map(block => block.text()).join("")
  kept = blocks.filter(block => not block.is_file()).map(block => block.text()).join("")
  expect_quoted("{text}bye", "{kept}bye")
}

test "every line is quoted unless it's in a whole file" (blocks: List<Block>) {
  expect_all_but_files(blocks)
}

test "one wrong line anywhere in a file has all of it quoted" {
  middles: Middles = [each(Middle.all), each(Middle.all)]
  expect_all_but_files([Block { first: each(First.all), middles, last: :end }])
}
