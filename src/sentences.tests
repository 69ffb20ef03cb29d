import ./helpers { marked }

fn lines_of(text: Str) -> List<Line> {
  var lines = List<Line>()
  for index, line in text.lines() {
    lines.push(Line { number: index + 1, text: line.trim(), is_indented: line.starts_with(" ") })
  }

  lines
}

// Shows the sentences with | between them, and their blanks in angle brackets.
fn shown(text: Str) -> Text {
  var problems = List<Problem>()
  split(lines_of(marked(text)), edit problems)
    .map(sentence => {
      var bracketed = copy sentence.text
      for blank in reverse sentence.blanks {
        bracketed.insert(blank.end, ">")
        bracketed.insert(blank.start, "<")
      }

      bracketed
    })
    .join("|")
}

fn problems_in(text: Str) -> List<Problem> {
  var problems = List<Problem>()
  _ = split(lines_of(text), edit problems)
  problems
}

test "a sentence ends at a stop" {
  expect shown("We use <Go>. Why? <Ann> chose it! Yes.") == "We use <Go>.|Why?|<Ann> chose it!|Yes."
  expect shown("It is <C>. Ask <Ann>.") == "It is <C>.|Ask <Ann>."
  expect shown(`Say "<stop>." **Then wait.** Go.`) == `Say "<stop>."|**Then wait.**|Go.`
  expect shown("首都は<東京>です。川は<隅田川>です。") == "首都は<東京>です。|川は<隅田川>です。"
  expect shown("the db is <pg>.\nthe cache is <redis>.") == "the db is <pg>.|the cache is <redis>."
}

test "the stops in abbreviations, numbers, asides, code and blanks don't end a sentence" {
  sentence = each(
    "<Dr. Lee> met Mr. <Kim> and J. <Ito>.",
    "Use <a queue>, e.g. <Kafka>, in the U.S. <East> region.",
    "<Version> 1.2 takes abt. 5 <minutes>... <Usually>.",
    "<Ann> asks \"Why? Who?\" of <Bob> (Really. Daily.) and <Cy>.",
    "<Run> `echo Hi. Bye` in <bash>.",
    "<Yahoo!> <Mail> is old.",
  )
  expect shown(sentence) == sentence
}

test "a stop in a link, in quotes or before a blank that goes on doesn't end a sentence" {
  sentence = each(
    "Ask <Ann> to read [Deploying? Start Here](d.md) before <Friday>.",
    "<Bob> asks ‘Why? Who?’ of <Cy>.",
    "The <design> team sits in Bldg. <4> by the lifts.",
    "Add <two> tbsp. <sugar> to it.",
  )
  expect shown(sentence) == sentence
}

// What a writer may put in the middle of a sentence. @ stands for more of the same.
table Aside     | text: Str {
  round         | "(@)"
  square        | "[@](d.md)"
  straight      | "\"@\""
  single        | "'@'"
  curly         | "“@”"
  curly_single  | "‘@’"
  french        | "«@»"
  german        | "„@“"
  corner        | "「@」"
  double_corner | "『@』"
  wide_round    | "（@）"
}

table Middle   | text: Str {
  apostrophes  | "Ann's or Bob’s"
  lower_case   | "tbsp. sugar"
  number       | "Bldg. 4"
  bracket      | "tbsp. (heaped)"
  emphasis     | "abt. *five*"
  price        | "abt. $5"
  marked_word  | "tbsp. <sugar>"
  marked_digit | "Bldg. < 4>"
}

test "a sentence stays whole, and the next apart, whatever is in the middle of it" (
  asides: List<Aside>,
  middle: Middle,
) {
  var inside = "@"
  for aside in Set.of(asides) {
    inside = inside.replace("@", aside.text.replace("@", "Why? @. Go"))
  }

  sentence = "Ask <Ann> for {inside.replace("@", middle.text)} on <Friday>."
  expect shown("{sentence} Then rest.") == "{sentence.replace("< ", "<")}|Then rest."
}

test "a bracket or a quote that never closes encloses nothing" {
  stray = each("[0, 1)", "27\"", "the '90s", ":(")
  expect shown("Use {stray} for <a>. Ask <Ann>.") == "Use {stray} for <a>.|Ask <Ann>."
}

test "a sentence and a blank can be wrapped" {
  expect shown("The <api> talks\nto the <main\ndb>. Ok.") == "The <api> talks to the <main db>.|Ok."
  expect shown("The <api> talks\n  to the <db>") == "The <api> talks to the <db>"
  expect shown("Use <a>,\n<b> etc.") == "Use <a>, <b> etc."
  expect shown("Use <a> and\n<b> like so:") == "Use <a> and <b> like so:"
  long = "The <api> is the one and only service that's allowed to talk to"
  expect shown("{long}\nthe <db>") == "{long} the <db>"
}

test "short lines with no full stop are separate facts" {
  expect shown("Words.\nHund = <dog>\nKatze = <cat>") == "Words.|Hund = <dog>|Katze = <cat>"
}

test "long lines are separate facts, when there are too many for one sentence" {
  line = "This is a line that's long enough to look as if it was <wrapped>"
  ending = each("", "It ends.")
  expect not shown("{line}\n".repeat(10) + ending).contains("|")
  expect shown("{line}\n".repeat(11) + ending).split('|').count() >= 11
}

test "spaces inside the braces aren't part of the phrase" {
  expect shown("Use < Go > or <\nC\n> here.") == "Use <Go> or <C> here."
}

test "code has no blanks, but a blank can hold code" {
  expect shown("Write `<name>` or <`a>b`>.") == "Write `\{\{name}}` or <`a}}b`>."
  expect shown("A set is <map[int]struct\{}>.") == "A set is <map[int]struct\{}>."
  expect shown("One ` hides <nothing>.") == "One ` hides <nothing>."
  expect has_blank(`a {{b`) and not has_blank("a `\{\{b}}`")
}

test "a malformed blank is reported with its line" {
  expect problems_in("Fine\nan \{\{open one and \{\{this}}.")
    == [Problem { line: 2, message: `this {{ has no }}` }]
  expect problems_in(`An {{ }} one.`) == [Problem { line: 1, message: "this blank is empty" }]
}

table Piece  | text: Str {
  open       | `{{`
  close      | "}}"
  brace      | `{`
  tick       | "`"
  stop       | "."
  wide_stop  | "。"
  space      | " "
  line_break | "\n"
  quote      | "\""
  word       | "Éa"
}

test "every blank is a phrase in its sentence" (pieces: List<Piece>) {
  var problems = List<Problem>()
  text = pieces.map(piece => piece.text).join("")
  lines = lines_of(text).map(line => Line { ..line, text: line.text.words().list().join(" ") })
  for sentence in split(lines.filter(line => not line.text.is_empty()), edit problems) {
    for blank in sentence.blanks {
      phrase = sentence.text[blank.start..blank.end]
      expect not phrase.is_empty() and phrase == phrase.trim()
    }
  }
}

test "an answer that goes on in the next line stays whole, and with its question" {
  expect shown("How long? <Thirty>\nseconds, says <Ann>. Why?")
    == "How long? <Thirty> seconds, says <Ann>.|Why?"
}

test "a sentence after a question can still be wrapped after a blank" {
  sentence = each("We ship on <Tuesday>\nif <Ann> signs.", "Is it on <Tuesday>\nor on <Friday>?")
  expect shown("Is it late? {sentence}") == "Is it late?|{sentence.replace("\n", " ")}"
}

test "a blank doesn't answer a question that's only an aside" {
  expect shown("Ask <Ann> (Why? Really) for <help>\ntoday?")
    == "Ask <Ann> (Why? Really) for <help> today?"
}
