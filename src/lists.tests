import ./helpers { marked, marks_in }
import ./notes

fn prompts_in(text: Str) -> List<Text> { marks_in(text).map(mark => copy mark.prompt) }

test "a lone blank gets a card if it has a context" {
  expect prompts_in("# SLO\n<A target>\n\n**<Or two>**.\n## <Ohio>")
    == ["[...]", "**[...]**.", "[...]"]
  found = notes.parse("a.md", marked("<a>\n\n- <b>\n  - <c>\n# <d>"))
  expect found.marks.map(mark => copy mark.answer) == ["c"]
  expect found.problems.map(problem => problem.line) == [1, 3, 5]
}

test "a lone item asks with the items at its level" {
  expect prompts_in(
    "To ship:\n1. <Tag>\n   - twice\n   * <signed>\n\n2) **<Test>**.\n3. Press\n   <Go>. Wait."
  )
    == [
      "1. [...]\n2) **Test**.\n3. Press Go. Wait.",
      "- twice\n* [...]",
      "1. Tag\n2) **[...]**.\n3. Press Go. Wait.",
      "Press [...].",
    ]
}

test "a lone item is asked with just its own list" {
  expect prompts_in("# A\n- <a>\n  - <b>\n- c\n  - <d>\n\nOr:\n- <e>\n\n1. <f>\n# B\n2. <g>")
    == ["- [...]\n- c", "- [...]", "- [...]", "- [...]", "1. [...]", "2. [...]"]
}

test "a lone blank that's only part of its item asks without the list" {
  expect prompts_in("# A\n- <a>. Then b.\n- c\n\n  <d>") == ["[...].", "[...]"]
}

test "a list shows its other items, whatever they hold, but not a question's answer" {
  expect prompts_in("# A\n- Q: Port?\n  A: 80\n-\n- | x |\n- <a>").last()
    == "- Q: Port? A: ___\n-\n- | x |\n- [...]"
}

table Checkbox | text: Str {
  absent       | ""
  empty        | "[ ] "
  ticked       | "[x] "
  capital      | "[X] "
}

test "boxes change nothing in a list but how it's shown" (items: List<(Checkbox, Bool)>) {
  bullet = each("- ", "1. ")
  lines = items.map(((box, is_lone)) => bullet + box.text + if is_lone { "<a>" } else { "Get <a>" })
  marks = marks_in("Tasks:\n{lines.join("\n")}")
  expect marks.size == items.size
  for at, mark in marks {
    expect mark.is_lone_item() == items[at].1
    expect (mark.list is not none) == items.any(item => item.1)
    var shown = lines.map(line => line.replace("<a>", "a"))
    shown[at] = lines[at].replace("<a>", "[...]")
    expect mark.prompt == if items[at].1 { shown.join("\n") } else { shown[at][bullet.size..] }
  }
}
