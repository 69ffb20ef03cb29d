import ./helpers { marked }

fn cards_in(text: Str) -> List<Text> {
  found = parse("a.md", marked(text, closer: "»"))
  found.marks.map(mark => "{mark.place.line}: {mark.prompt} = {mark.answer}")
    + found.problems.map(problem => "{problem.line}! {problem.message}")
}

test "each blank is a card that shows the rest of its sentence" {
  marks = parse("a.md", "Intro.\n\nWe run \{\{Go}}\non \{\{Linux}}. Bye.").marks
  sentence = "We run Go on Linux."
  outline = "We run [...] on [...]."
  expect marks == [
    Mark {
      prompt: "We run [...] on Linux.",
      answer: "Go",
      sentence,
      place: Place { file: "a.md", line: 3 },
      role: Role { outline, position: 1 },
      context: [],
    },
    Mark {
      prompt: "We run Go on [...].",
      answer: "Linux",
      sentence,
      place: Place { file: "a.md", line: 4 },
      role: Role { outline, position: 2 },
      context: [],
    },
  ]
}

test "blanks are found in headings, list items, rows and quotes" {
  expect cards_in(
    "## Port <80»\nUse <a».\n- one <b»\n  more\n2. two <c»\n| x | <d» |\n> <e» f\n> g."
  )
    == [
      "1: Port [...] = 80",
      "2: Use [...]. = a",
      "3: one [...] more = b",
      "5: two [...] = c",
      "6: | x | [...] | = d",
      "7: [...] f g. = e",
    ]
}

test "spacing, line endings and the spelling of accents make no difference" {
  expect cards_in("\u{feff}A  <cafe\u{301}\r\n\tbar»\u{a0}b.\r\n") == cards_in("A <café bar» b.")
}

test "wrapping a line inside code loses no card and makes none" {
  expect cards_in("Run `helm\nrollback` as <root» and then `make`.")
    == ["2: Run `helm rollback` as [...] and then `make`. = root"]
  expect cards_in("Q: How?\nA: Write `name:\n<.Name»` there")
    == ["1: How? = Write `name: \{\{.Name}}` there"]
}

test "a wrapped line may start with a number" {
  above = "All the traffic from outside reaches the proxy over TLS (on port"
  expect cards_in("{above}\n443) and then the <gateway».")
    == ["2: {above} 443) and then the [...]. = gateway"]
}

test "a numbered list may have long items, and needn't start at 1" {
  long = "Stop all of the traffic that comes from outside to the old proxy"
  expect cards_in("Part two\n7. {long}\n8. Wait for <Ann»") == ["3: Wait for [...] = Ann"]
  expect cards_in("{long}:\n8. Wait for <Ann»") == ["2: Wait for [...] = Ann"]
  expect cards_in("{long}\n1. Wait for <Ann»") == ["2: Wait for [...] = Ann"]
}

test "a stray backtick doesn't hide the lines below it" {
  last = each("Don`t", "Run `make`", "`Quoted' words")
  expect cards_in("It`s late\nAsk <Ann»\n{last}") == ["2: Ask [...] = Ann"]
}

test "a wrapped sentence may have something after its stop" {
  expect cards_in("Ship on <Tuesday» after\nAnn signs.[^1]")
    == ["1: Ship on [...] after Ann signs.[^1] = Tuesday"]
}

// Parts of a sentence. None starts a block in Markdown, as a line that begins "- " or "1. " does.
table Phrase   | text: Str {
  words        | "and then the"
  blank        | "<release captain»"
  code         | "`helm get values`"
  code_braces  | "`name: <.Name»`"
  code_blank   | "<`make check`»"
  double_ticks | "``a `b` c``"
  aside        | "(Why? It is. Really)"
}

table Ending | text: Str {
  stop       | "."
  question   | "?"
  colon      | ":"
  footnote   | ".[^1]"
  quoted     | ", says ‘go.’"
  emoji      | "! 🎉"
  remark     | ". see the wiki"
}

// The same text, with line breaks in place of some of its spaces.
fn wrapped(text: Str, breaks: [Bool], margin: Str) -> Text {
  var lines = ""
  for index, word in text.words().list() {
    if index > 0 {
      lines.add(if breaks.get(index - 1) == true { "\n{margin}" } else { " " })
    }

    lines.add(word)
  }

  lines
}

fn unplaced_cards_in(text: Str) -> List<Text> {
  cards_in(text).map(card => "{card.trim_start_chars(ascii_set("0123456789"))}")
}

test "wherever a sentence is wrapped, it has the same cards" (
  phrases: List<Phrase>,
  ending: Ending,
  breaks: List<Bool>,
) {
  (first, margin) = each(("", ""), ("- ", "  "), ("> ", "> "))
  text = "Ask <Ann» {phrases.first_items(4).map(it => it.text).join(" ")} today"
  expect unplaced_cards_in(first + wrapped(text, breaks, margin) + ending.text)
    == unplaced_cards_in(text + ending.text)
}

type Number = Int where 2 <= it <= 999

test "a full line may be broken before any number" (number: Number) {
  (first, margin) = each(("", ""), ("- ", "  "), ("> ", "> "), ("1. ", "   "))
  above = "All the traffic from outside reaches the <proxy» over TLS (that is, on port"
  below = "{number}{each(")", ".")} and then the <gateway»."
  expect unplaced_cards_in("{first}{above}\n{margin}{below}")
    == unplaced_cards_in("{above} {below}")
}

test "a block of code has no cards" {
  expect cards_in("````yaml\nx: <a»\n```\nQ: b\nA: c\n````\n<d» e") == ["7: [...] e = d"]
  expect cards_in("~~~\n<a»") == ["1! this block of code never ends"]
}

test "a Q: line and its A: line make a card, and each may be wrapped" {
  expect cards_in("Intro\nQ: Who is\non call?\nA: Ann,\nthen Bob\n\nProse.")
    == ["2: Who is on call? = Ann, then Bob"]
  expect cards_in("Q: a\n\nA: b\nQ: c\nA: d\nIt is <e».")
    == ["1: a = b", "4: c = d", "6: It is [...]. = e"]
  expect cards_in("- Q: a\n  A: b\n- prose") == ["1: a = b"]
}

test "an answer can be a list or code" {
  expect cards_in("Q: Steps?\nA:\n1. build\n2. ship") == ["1: Steps? = 1. build\n2. ship"]
  expect cards_in("Q: How?\nA: Run\n```sh\nmake\n\n  <x»\n```")
    == ["1: How? = Run\nmake\n\n  \{\{x}}"]
}

test "code that's set off by an empty line belongs to the answer that leads up to it" {
  expect cards_in(
    "Q: How do I roll back?\nA: Run this:\n\n```sh\nmake rollback\nmake verify\n```\n\n"
      + "- An unrelated item\n"
  ) == ["1: How do I roll back? = Run this:\nmake rollback\nmake verify"]
}

test "a list with empty lines between its items belongs to the answer that leads up to it" {
  expect cards_in("Q: Needs?\nA:\n\n1. A tag\n\n2. Approvals\n   by two\n\nNo part of it.\n")
    == ["1: Needs? = 1. A tag\n2. Approvals by two"]
}

// How an answer begins, and whether that leads up to something.
table Lead   | text: Str            | leads_on: Bool {
  empty      | ""                   | true
  colon      | " Do this:"          | true
  wrapped    | " Do\nthis:  "       | true
  wide_colon | " 手順："            | true
  after_code | "\n```\nx\n```\nOr:" | true
  finished   | " Like so: this."    | false
  tight_list | "\n- one"            | false
}

// What may stand below it.
table Block | text: Str                 | is_item: Bool {
  code      | "```sh\nmake\n\n<x»\n```" | false
  tildes    | "~~~\nmake\n~~~"          | false
  bullet    | "- build"                 | true
  numbered  | "2. ship\n   it"          | true
  inner     | "  * twice"               | true
}

// What ends any answer, when it comes after an empty line.
table Closer | text: Str {
  nothing    | ""
  prose      | "Lunch is free.\n\n- soup"
  rule       | "---\n\n- soup"
  heading    | "# Lunch\n- soup"
  row        | "| soup |"
  question   | "- Q: Lunch?\n  A: Soup"
  blank      | "- Lunch is <soup»"
}

type EmptyLines = Int where 1 <= it <= 3

test "an answer that leads up to a block reads as if no empty lines were between" (
  lead: Lead,
  blocks: List<(Block, EmptyLines)>,
  closer: Closer,
) {
  // Code can only come first, and only a list goes on.
  var spaced = "Q: How?\nA:{lead.text}", tight = copy spaced, is_open = lead.leads_on
  for index, (block, empty_lines) in blocks.first_items(4) {
    spaced.add("{"\n".repeat(empty_lines)}\n{block.text}")
    if is_open and (index == 0 or block.is_item) { tight.add("\n{block.text}") }
    is_open = is_open and block.is_item
  }

  (first, margin) = each(("", ""), ("> ", "> "), ("- ", "  "))
  text = first + "{spaced}\n\n{closer.text}".replace("\n", "\n{margin}")
  expect Set.of(unplaced_cards_in(text))
    == Set.of(unplaced_cards_in("{tight}\n# End\n{closer.text}"))
}

test "the next item of a question's own list ends its answer, even after a colon" {
  answer = each("Do this:", "Do this:\n\n  - build")
  next = each("- Lunch", "- ```\n  soup\n  ```")
  expect cards_in("- Q: How?\n  A: {answer}\n\n{next}")
    == ["1: How? = {answer.replace("\n\n  ", "\n")}"]
}

test "the margin of a list or a quote isn't part of what it holds" {
  expect cards_in("> Q: How?\n> A: Run\n> ```\n> >>> a\n>\n>   b\n> ```")
    == ["1: How? = Run\n>>> a\n\n  b"]
  expect cards_in("> - The <api» talks\n>   to the db") == ["1: The [...] talks to the db = api"]
}

test "a line may start with >=" {
  expect cards_in(">= <3» nodes make a quorum.") == ["1: >= [...] nodes make a quorum. = 3"]
  expect cards_in(
    "Q: What does a release need?\nA:\n\n1. A tag\n\n2. Approvals\n   >= 2\n\n"
      + "This paragraph is no part of the answer.\n"
  ) == ["1: What does a release need? = 1. A tag\n2. Approvals >= 2"]
}

table Margin | text: Str {
  quote      | "> "
  bare_quote | ">"
  spaces     | "  "
  tab        | "\t"
}

// Each place where a line of text can stand. @ is the line, and ¶ the margin of the others.
table Spot | text: Str {
  sentence | "@ <nodes»."
  wrapped  | "¶We need <Ann» and\n@ nodes."
  in_blank | "¶We need <just\n@» nodes."
  question | "¶Q: Is it\n@?\n¶A: Yes"
  answer   | "¶Q: How many?\n¶A: Some\n@"
  code     | "¶Q: How many?\n¶A:\n¶```\n@\n¶```"
}

test "wherever it stands, >= is read as other text is" (
  spot: Spot,
  margins: List<Margin>,
  own_depth: Size,
) {
  // The line may have less of the margin than those around it.
  (margin, own) = (margins.first_items(3), margins.first_items(own_depth % 4))
  text = spot.text
    .replace("¶", margin.map(it => it.text).join(""))
    .replace("@", own.map(it => it.text).join("") + each("≥ 3", "≥3", "≥"))
  expect cards_in(text.replace("≥", ">=")) == cards_in(text).map(card => card.replace("≥", ">="))
}

test "a blank that answers the sentence before it is asked with that sentence" {
  expect cards_in("Is staging backed up? <No»\n\nCan interns merge?\n**<No»**.")
    == ["1: Is staging backed up? [...] = No", "4: Can interns merge? **[...]**. = No"]
  expect cards_in("首都は？\n<東京»") == ["2: 首都は？ [...] = 東京"]
}

test "a blank with nothing to ask is reported" {
  expect cards_in("Steps.\n- <build»") == ["2! this blank has no sentence around it"]
  expect cards_in("<a»<.»") == ["1: a[...] = .", "1! this blank has no sentence around it"]
}

test "a phrase, a question or an answer that can't be seen is empty" {
  expect cards_in("Use <\u{feff}».") == ["1! this blank is empty"]
  expect cards_in("Q: a\nA: \u{200b}\nQ: \u{200b}\nA: b")
    == ["1! this question has no answer", "3! this question is empty"]
}

test "an unfinished question is reported" {
  expect cards_in("Q: a\n\nProse.\nA: b") == ["1! this question has no answer"]
  expect cards_in("Q: a\nA:\nQ:\nA: b")
    == ["1! this question has no answer", "3! this question is empty"]
}

table Piece  | text: Str {
  open       | `{{`
  close      | "}}"
  question   | "\nQ:"
  answer     | "\nA:"
  fence      | "\n```"
  bullet     | "\n- "
  number     | "é1."
  heading    | "\n#"
  stop       | ". "
  line_break | "\n"
  word       | "Éa"
  blank      | `{{Éa}}`
}

test "whatever the notes hold, every card has a prompt and an answer" (
  pieces: List<Piece>,
  noise: Text,
) {
  for mark in parse("a.md", pieces.map(piece => piece.text).join("") + noise).marks {
    expect not mark.prompt.is_blank() and not mark.answer.is_blank()
    is_question = mark.sentence == "{mark.prompt}\n{mark.answer}"  // It shows what was written.
    expect is_question
      or mark.prompt is not "[...]" | "[...]."
      or not mark.shown_context().is_empty()
  }
}

table Setting | text: Str {
  after_query | "Who? @"
  after_stop  | "Ask. @."
  next_line   | "Owner:\n@"
  twice       | "Who? @! @"
  alone       | "@"
  item        | "- @"
  heading     | "# @"
  symbol      | "♠ @"
}

test "each blank is a card with something to go on, or is reported" (settings: List<Setting>) {
  text = settings.map(it => it.text).join(each("\n", "\n\n"))
  found = parse("a.md", text.replace("@", `{{Ann}}`))
  expect found.marks.size + found.problems.size == text.count("@")
  expect found.problems.size <= settings.count(it => it is :twice | :alone | :item | :heading)
  for mark in found.marks {
    expect not mark.prompt.trim_chars(ascii_set("[.]! -")).is_empty()
      or not mark.shown_context().is_empty()
  }
}

test "questions with blanks for answers are a card each, however they're spaced" {
  (within, between) = (each(" ", "\n"), each("\n", "\n\n", "\n- "))
  (answer, stop) = (each("Ann", "the captain"), each("", "."))
  prompts = List.filled_by(each(2, 12), index => "Who owns no{index}? [...]{stop}")
  text = prompts.join(between).replace(" [...]", "{within}\{\{{answer}}}")
  expect parse("a.md", text).marks.map(mark => copy mark.prompt) == prompts
}

test "whatever the notes hold, the survey has every card's context" (pieces: List<Piece>) {
  extra = each("", "\n|a|b|\n|-|-|\n|", ":\n", "\n  ")
  found = parse("a.md", pieces.map(piece => piece.text).join("").replace(". ", extra))
  for mark in found.marks { expect found.survey.has_context_of(mark) }
}

// What a cell may hold besides a blank.
table Cell  | text: Str {
  word      | "redis"
  question  | "Who signs?"
  sentence  | "Caches sessions."
  sentences | "Stop! Ask Ann. Then go."
  wide      | "首都は？"
  empty     | "-"
}

test "each blank in a row is asked with all of it, and takes its turn" (cells: List<Cell?>) {
  shown = cells.first_items(6).map(cell => copy cell?.text else "Ann")
  row = "| {cells.first_items(6).map(cell => copy cell?.text else `{{Ann}}`).join(" | ")} |"
  marks = parse("a.md", each("", "| A | B |\n|-|-|\n", "- ") + row).marks
  expect marks.size == row.count(`{{`)
  for mark in marks {
    expect mark.sentence == "| {shown.join(" | ")} |"
    expect mark.prompt.replace("[...]", "Ann") == mark.sentence
  }
}

// Signs that may stand around a blank, which is @.
table Signs | text: Str {
  bare      | "@"
  arrow     | "→ @"
  equals    | "=> @."
  dash      | "— **@**"
  brackets  | "(@)"
  quotes    | "“@”"
  emoji     | "👉 @ ✅"
}

test "a blank with only signs around it is asked with the sentence before it" (signs: List<Signs>) {
  lead = each("Who books rooms?", "Rooms are booked.", "谁订房间？")
  var answer = "@"
  for it in signs.first_items(3) { answer = it.text.replace("@", answer) }
  text = "{each("", "- ", "Intro. ")}{lead}{each(" ", "\n")}{answer}"
  expect parse("a.md", text.replace("@", `{{Cy}}`)).marks.map(mark => copy mark.prompt)
    == ["{lead} {answer.replace("@", "[...]")}"]
}

test "facts whose signs are all that they ask stay apart" {
  expect cards_in("♠ <spades»\n♣ <clubs»") == ["1: ♠ [...] = spades", "2: ♣ [...] = clubs"]
  expect cards_in("Words.\n<Hund» = <dog»") == ["2: [...] = dog = Hund", "2: Hund = [...] = dog"]
}

table Query  | text: Str {
  capital    | "Who signs?"
  lower_case | "who approves leave?"
  digit      | "2FA is reset by whom?"
  code       | "`kubectl` is set up by whom?"
  emphasis   | "**who pays?**"
  bracket    | "(for now) who orders?"
  wrapped    | "who approves the leave of\nnew staff?"
  wide       | "谁订房间？"
}

// What may follow a question. @ is the blank.
table Reply | text: Str {
  beside    | " @"
  below     | "\n@"
  stop      | " @."
  arrow     | " → @"
  set_off   | "\n— **@**"
  ticked    | " @ ✅"
  phrase    | " the @"
  capital   | " The @"
}

test "each answered question in a paragraph is a card, with no part of another" (
  pairs: List<(Query, Reply)>,
) {
  facts = pairs.map(((query, reply)) => query.text + reply.text)
  text = facts.join("\n").replace("@", each(`{{Ann}}`, `{{the boss}}`, `{{80}}`))
  expect parse("a.md", text).marks.map(mark => copy mark.prompt)
    == facts.map(fact => fact.replace("\n", " ").replace("@", "[...]"))
}
