import ./helpers { marks_in }

// Each mark's context, with a slash between its parts.
fn contexts_in(text: Str) -> List<Text> {
  marks_in(text).map(mark => (mark.context else panic("a new mark has a context")).join("/"))
}

test "a card is under the last heading of each level above it" {
  expect contexts_in("a <1>\n# A\n### B\nb <2>\n## C ##\nQ: c\nA: 3\n## C#\nd <4>\n# E\ne <5>")
    == ["", "A/B", "A/C", "A/C#", "E"]
}

test "an empty heading ends the one before it, and is left out" {
  expect contexts_in("# A\n## B\n{each("##", "## ##")}\na <1>\n### C\nb <2>") == ["A", "A/C"]
  expect marks_in("Q: What starts a comment?\nA:\n#")[0].answer == "#"
}

test "a one-line paragraph can be underlined" {
  expect contexts_in("A\n===\nB\n-----\na <1>\n\nC\n---\nb <2>\n\nD\n===\nc <3>")
    == ["A/B", "A/C", "D"]
}

test "other rules make no heading" {
  above = each("a\nb\n---", "a\n\n---", "- a\n---", "| a |\n---", "a\n***", "a\n- - -", "# A\n---")
  expect contexts_in("# A\n{above}\nb <1>") == ["A"]
}

test "a blank in a heading is under the headings above, and is hidden from what's below" {
  heading = each("## In <Ohio>. Or <Iowa>", "In <Ohio>. Or <Iowa>\n---")
  expect contexts_in("# A\n## B\n{heading}\na <1>") == ["A", "A", "A/In ___. Or ___"]
}

test "code, tags and items aren't headings" {
  other = each("```\n# B\nB\n===\n```", "    # B", "\t# B", "    B\n---", "#b", "- # of B")
  expect contexts_in("# A\n\n{other}\n\na <1>") == ["A"]
}

test "front matter has no headings" {
  inside = each("title: Tips", "# A comment\ntitle: Tips", "a: b\n\nc: d")
  expect contexts_in("---\n{inside}\n{each("---", "...")}\n\na <1>\n\nB\n---\nb <2>") == ["", "B"]
}

test "a rule at the top of a file isn't front matter" {
  expect contexts_in(each("---\n# A\na <1>", "---\n\n# A\na <1>\n\n---")) == ["A"]
}
