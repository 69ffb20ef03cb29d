import ./helpers { marks_in }

// Each mark's context, with a slash between its parts.
fn contexts_in(text: Str) -> List<Text> {
  marks_in(text).map(mark => (mark.context else panic("a new mark has a context")).join("/"))
}

test "a card is under the last heading of each level above it" {
  expect contexts_in("a <1>\n# A\n### B\nb <2>\n## C ##\nQ: c\nA: 3\n## C#\nd <4>\n# E\ne <5>")
    == ["", "A/B", "A/C", "A/C#", "E"]
}

test "an empty heading ends the one before it, and is left out" {
  expect contexts_in("# A\n## B\n{each("##", "## ##")}\na <1>\n### C\nb <2>") == ["A", "A/C"]
  expect marks_in("Q: What starts a comment?\nA:\n#")[0].answer == "#"
}

test "a one-line paragraph can be underlined" {
  expect contexts_in("A\n===\nB\n-----\na <1>\n\nC\n---\nb <2>\n\nD\n===\nc <3>")
    == ["A/B", "A/C", "D"]
}

test "a rule makes no heading unless it underlines a one-line paragraph" {
  above = each("a\nb\n---", "a\n\n---", "- a\n---", "| a |\n---", "a\n***", "a\n- - -", "# A\n---")
  expect contexts_in("# A\n{above}\nb <1>") == ["A"]
}

test "a blank in a heading is under the headings above, and is hidden from what's below" {
  heading = each("## In <Ohio>. Or <Iowa>", "In <Ohio>. Or <Iowa>\n---")
  expect contexts_in("# A\n## B\n{heading}\na <1>") == ["A", "A", "A/In ___. Or ___"]
}

test "code, tags and items aren't headings" {
  other = each("```\n# B\nB\n===\n```", "    # B", "\t# B", "    B\n---", "#b", "- # of B")
  expect contexts_in("# A\n\n{other}\n\na <1>") == ["A"]
}

test "front matter has no headings" {
  inside = each("title: Tips", "# A comment\ntitle: Tips", "a: b\n\nc: d")
  expect contexts_in("---\n{inside}\n{each("---", "...")}\n\na <1>\n\nB\n---\nb <2>") == ["", "B"]
}

test "a rule at the top of a file isn't front matter" {
  expect contexts_in(each("---\n# A\na <1>", "---\n\n# A\na <1>\n\n---")) == ["A"]
}

test "a list is under the sentence that leads up to it" {
  lead = each("To ship:", "What ships?", "**To ship:**", "手順：")
  expect contexts_in("# A\nWe ship. {lead}\n{each("", "\n\n")}1. a <1>\n\n2. b <2>\n\nc <3>")
    == ["A/{lead}", "A/{lead}", "A"]
}

test "only the paragraph just above a list can lead up to it" {
  between = each("Or not.", "---", "```\nx:\n```", "| x: |", "Q: x?\nA: y")
  expect contexts_in("To ship:\n\n{between}\n\n- a <1>").last() == ""
  expect contexts_in("To ship:\n\n# A:\n- a <1>") == ["A:"]
  expect contexts_in("To ship:\n\na <1>") == [""]
}

test "a list ends at what isn't indented under it, or at a list of another kind" {
  between = each("\nProse.", "---", "```\n```", "Q: x\nA: y\n", "\n> Prose.", "\n1. x")
  expect contexts_in("To ship:\n- a <1>\n{between}\n- b <2>").last() == ""
  inside = each("\n  Prose.", "  ```\n  ```", "  1. x\n", "* x", "1. x", "wrapped")
  expect contexts_in("To ship:\n- a <1>\n{inside}\n- b <2>").last() == "To ship:"
}

test "an item is under the items that it's nested in" {
  expect contexts_in(
    "L:\n- A:\n  1. B. In\n     full\n     - a <1>\n  2. b <2>\n- C <3>\n\t* d <4>"
  ) == ["L:/A:/B. In full", "L:/A:", "L:", "L:/C ___"]
  expect contexts_in("- A\n    - B\n\t- a <1>\n  - b <2>") == ["A", "A"]
  expect contexts_in("- A\n-\n  - a <1>") == [""]
}

test "a paragraph or a question that's indented under an item is under that item" {
  expect contexts_in("- A\n\n  a <1>\n  Q: b\n  A: 2\n\n  L:\n  - c <3>\n- d <4>")
    == ["A", "A", "A/L:", ""]
}

test "a context hides the blanks and the answers of what it's under" {
  expect contexts_in("For <Ann>:\n- Q: Port?\n  A: 80\n  - a <1>")
    == ["", "For ___:", "For ___:/Q: Port? A: ___"]
  expect contexts_in("Q: Needs?\nA: These:\n- a tag\n  - by <Ann>") == ["", "Q: Needs? A: ___/___"]
  expect contexts_in("- Q: Port?\n  - A: 80\n    - a <1>") == ["", "Q: Port? A: ___/A: ___"]
}

test "a blank in a table's body is under its column's header" {
  expect contexts_in(
    "# A\nSee:\n| B | | <C> D |\n|-|:-:|--|\n| <1> | <2> | <3> | <4> |\n| - | - |\n|<5>"
  ) == ["A", "A/B", "A", "A/___ D", "A", "A/B"]
  expect contexts_in("- A\n  | B |\n  |---|\n  | <1> |") == ["A/B"]
}

test "only a bar between cells begins a column" {
  cell = each("`a | b`", "a \\| b", "<a | b>", "Yes. No. <Maybe>. Or", "", "東京。<川>")
  expect contexts_in("| {cell} | B | C |\n|-|-|-|\n| {cell} | <1> | x |").last() == "B"
}

test "a header is for its own table, and needs its dashes" {
  expect contexts_in("| A |\n|-|\n{each("", "Prose.", "---", "- x")}\n| B |\n| <1> |") == [""]
  expect contexts_in("| A |\n|-|\n\n| B |\n|-|\n| <1> |\na <2>") == ["B", ""]
}

// What a list may hold. @ is an answer.
table Entry | text: Str {
  sentence  | "- The <@> database."
  no_stop   | "- Port: <@>"
  lone      | "- <@>"
  numbered  | "1. <@>"
  wrapped   | "- We deploy on <@> after\nthe captain signs."
  hanging   | "- Ask <@> for\n  these:"
  nested    | "- You need\nthese:\n  - The <@> name."
  paragraph | "- Wait.\n\n  Then ask <@>"
  question  | "- Q: Which\nport?\n- A: @"
  steps     | "- Q: How?\nA: Like so:\n  - @"
}

type Entries = List<Entry> where 1 <= it.size <= 3

test "each list is under its own label, with or without an empty line above that" (
  lists: List<Entries>,
) {
  (sign, below) = each((":", "\n"), ("?", "\n"), (":**", "\n"), ("：", "\n"), (":", "\n\n"))
  var blocks = List<Text>(), labels = List<Text>()
  for index, entries in lists.first_items(4) {
    label = "Label {index}{sign}"
    blocks.push(label + below + entries.map(it => it.text.replace("@", "x{index}")).join("\n"))
    for _ in entries { labels.push(label) }
  }

  margin = each("", "  ")
  [tight, spaced] = ["\n", "\n\n"].map(between => {
    marks_in("\n{blocks.join(between)}".replace("\n", "\n{margin}"))
  })[..] else panic("there are two")

  expect tight.map(mark => copy (mark.context else [])[0]) == labels
  expect tight.map(mark => (copy mark.prompt, copy mark.answer, copy mark.context))
    == spaced.map(mark => (copy mark.prompt, copy mark.answer, copy mark.context))
}

test "a line below an item that isn't a label is its wrapped text" {
  rest = each("Or:", "Or:\nso\n- c", "Or:\n  - c", "  Or:\n- c", "Or.\n- c", "Or:\n\nSo.")
  expect marks_in("L:\n- a <1>\n{rest}")[0].prompt.starts_with("a [...] Or")
  expect marks_in("- Is the <release\ncaptain> in?\n- c")[0].prompt == "Is the [...] in?"
}

test "a label between two inner lists leaves them under their item" {
  expect contexts_in("- A\n  - a <1>\n  M:\n  - b <2>\n- c <3>") == ["A", "A/M:", ""]
}

test "an answer keeps a label whose list it takes in, but not one that leads up to other cards" {
  text = "Q: Who?\nA: Test:\n- Ann\nLive:\n- "
  expect marks_in("{text}Bob")[0].answer == "Test:\n- Ann Live:\n- Bob"
  marks = marks_in(text + each("Ask <Bob>", "Q: Who else?\n  A: Bob"))
  expect marks[0].answer == "Test:\n- Ann" and marks[1].context == ["Live:"]
}
