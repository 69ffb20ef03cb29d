import ../deck { Changes, Deck, edit_notes, grade_directly, studied, summary }
import ../helpers { day }
import ../notes
import ./samples { Part, Value, hosts, steps }

test "moving a card keeps its history" {
  var deck = studied("We use <Go>. Ask <Ann>.\n\nQ: Port?\nA: 80")
  was = copy deck.cards[1]
  expect edit_notes(edit deck, "Q: Port?\nA: 80\n\nAsk <Ann>.", "# New\n- We use\n  <Go>.")
    == Changes {}
  expect summary(deck) == "1=Go 2=Ann 3=80"
  expect "{deck.cards[1].mark.place}" == "b.md:3"
  expect deck.cards[1].history == was.history and deck.cards[1].progress == was.progress
}

test "moving a question with code into a list keeps its schedule" {
  var deck = studied("Q: How?\nA: Run\n```\nmake\n```")
  expect edit_notes(edit deck, "- Q: How?\n  A: Run\n  ```\n  make\n  ```") == Changes {}
}

test "a question in an inner list doesn't take the next item for its answer" {
  var deck = studied("Q: Port?\nA: 80")
  expect edit_notes(edit deck, "- Ops\n  - Q: Port?\n    A: 80\n  - Lunch is at noon") == Changes {}
}

test "wrapping an answer keeps its schedule" {
  (before, after) = each(
    ("Q: Port?\nA: It is 80. Or 443.", "Q: Port?\nA: It is\n80. Or 443."),
    ("首都は<東京都>です。", "首都は<東京\n都>です。"),
  )
  var deck = studied(before)
  expect edit_notes(edit deck, after) == Changes {}
}

test "a card is followed if it's respaced as it's reworded, moved or answered" {
  var deck = studied("Q: How?\nA: a\n- b\n\nQ: How?\nA: c\n- d\n\nQ: Who signs?\nA: e\n- f")
  shown = copy deck.cards[1]
  changes =
    edit_notes(edit deck, "Q: How?\nA: c - d\n\nQ: How?\nA: a - b", "Q: Who signs off?\nA: e - f")
  expect changes == Changes { reworded: 1 } and summary(deck) == "1=a - b 2=c - d 3=e - f"
  expect deck.answer(1, shown, :good, day(2))
}

table Answer | text: Str {
  words      | "It is 80. Or 443 - with TLS."
  rewrapped  | "It is\n80. Or 443\n- with TLS."
  steps      | "\n1. build\n   - twice\n2. ship"
  code       | "Run\n```\nif a:\n    b\n\n>>> c\n```"
  tabbed     | "Run\n```\nif a:\n\tb\n>>> c\n```"
}

// What a question can be put inside: the start of its first line and of the others, and the text
// that follows it there.
table Container | first: Str  | margin: Str | after: Str {
  bullet        | "- "        | "  "        | "\n- Lunch is at noon"
  numbered      | "1. "       | "   "       | "\n2. Parking is free"
  under_item    | "- Ops\n  " | "  "        | "\n- Web"
  quote         | "> "        | "> "        | ""
  indented      | "\t"        | "\t"        | ""
}

fn laid_out(question: Text, containers: [Container]) -> Text {
  var text = question
  for it in containers {
    if it is :bullet | :numbered and not text.starts_with("Q:") { continue }  // One to a line.
    text = it.first + text.replace("\n", "\n{it.margin}") + it.after
  }

  text
}

test "however a question is laid out, it restarts only if its answer's words change" (
  before: (Answer, List<Container>),
  after: (Answer, List<Container>),
) {
  var deck = Deck()
  for (answer, containers) in [before, after] {
    found = notes.parse("a.md", laid_out("Q: How?\nA: {answer.text}", containers.first_items(2)))
    expect found.marks.size == 1
    _ = deck.follow_notes(found.marks, found.survey, day(0))
    if deck.cards[1].history.is_empty() { grade_directly(edit deck, 1, :good, on: 0) }
  }

  is_same = before.0.text.words().list() == after.0.text.words().list()

  // With another answer, it's a new card if it has gone deeper under the item that it was under.
  depths = [before.1, after.1].map(it => it.first_items(2).count(one => one == :under_item))
  id = if not is_same and depths == [1, 2] { 2 } else { 1 }
  expect deck.cards.size == id and deck.in_reading_order() == [id]
  expect (deck.cards[id].progress.state is :new) == not is_same
}

// What may follow a box. @ is its answer.
table Task | text: Str {
  lone     | "<@>"
  label    | "Port: <@>"
  signs    | "→ <@>"
  nested   | "Host\n  - Port: <@>"
}

test "ticking and unticking keeps every history" (tasks: List<(Task, Bool, Bool)>) {
  var before = "Tasks:", after = "Tasks:"
  for index, (task, was_ticked, is_ticked) in tasks {
    text = task.text.replace("@", "{if task == :lone { index % 2 } else { index }}")
    before.add("\n- [{if was_ticked { "x" } else { " " }}] {text}")
    after.add("\n- [{if is_ticked { "X" } else { " " }}] {text}")
  }

  var deck = studied(before)
  was = copy deck.cards
  edit_notes(edit deck, after)
  expect deck.cards.size == was.size
  for id, card in deck.cards {
    expect card.is_in_notes and card.mark.place == was[id].mark.place
    expect card.progress == was[id].progress
  }
}

test "renaming any part of a context, or moving a card to another, keeps its history" {
  part = each(Part.all)
  var deck = studied(part.with_ports([("Staging", 80), ("Production", 443)]))
  if each(false, true) { edit_notes(edit deck, "") }
  edited = part.with_ports([("Live", 443), ("Test", 80)])
  if each(false, true) { edit_notes(edit deck, edited) } else { edit_notes(edit deck, "", edited) }
  expect summary(deck) == "1=80 2=443"
}

test "cards with one prompt and answer each stay with their renamed heading" {
  (first, second) = each(
    ("# Live\nOwner: <Ann>\nPort: <443>", "# Test\nOwner: <Ann>\nPort: <80>"),
    ("# Ops\n## Production\nOwner: <Ann>", "## Staging\nOwner: <Ann>"),
    ("# Production hosts\nOwner: <Ann>", "# Staging hosts\nOwner: <Ann>"),
    ("# Production\nThe owner is <Ann>", "# Staging\nThe owner is <Ann>"),
  )
  var deck = studied("# Staging\nOwner: <Ann>\nPort: <80>\n# Production\nOwner: <Ann>\nPort: <443>")
  is_staging_cut = each(false, true)
  edit_notes(edit deck, if is_staging_cut { first } else { "{first}\n{second}" })
  owners = deck.in_reading_order().filter(id => deck.cards[id].mark.answer == "Ann")
  expect owners == [3, 1][..if is_staging_cut { 1 } else { 2 }]
}

test "with no other clue, cards with one prompt and answer keep their files and their order" {
  var deck = studied("# A\nx <1>\n# B\nx <1>", "# C\nx <1>\n# D\nx <1>")
  edit_notes(edit deck, "# E\nx <1>\n# F\nx <1>\n# G\nx <1>", "# H\nx <1>\n# I\nx <1>")
  expect summary(deck, :by_place) == "1=E:1 2=F:1 5=G:1* 3=H:1 4=I:1"
}

test "renaming any of the headings keeps every history under its own" (
  ports: [Value; 4],
  renamed: [Bool; 4],
  is_moved: Bool,
) {
  (old_names, new_names) = (["Staging", "Production", "Testing", "Canary"], ["W", "X", "Y", "Z"])
  var deck = studied(hosts("Pay", old_names, ports))
  names = List.filled_by(4, at => if renamed[at] { new_names[at] } else { old_names[at] })
  edited = hosts(each("Pay", "Billing"), names, ports)
  changes = if is_moved { edit_notes(edit deck, "", edited) } else { edit_notes(edit deck, edited) }
  expect changes == Changes {} and deck.in_reading_order() == [1, 2, 3, 4]
}

test "a card is moved out of a context as its neighbor there gets a new answer" {
  var deck = studied("# A\n- Port: <80>\n- Port: <443>")
  edit_notes(edit deck, "# B\n- Port: <80>\n# A\n- Port: <444>")
  expect summary(deck, :by_place) == "1=B:80 2=A:444*"
}

test "cards with different prompts can change places, and keep their histories" {
  var deck = studied("# Staging hosts\nPort: <80>\n# Production hosts\nOwner: <Ann>")
  edit_notes(edit deck, "# Staging hosts\nOwner: <Ann>\n# Production hosts\nPort: <80>")
  expect summary(deck) == "1=80 2=Ann"
}

test "a sentence that's moved keeps its histories, though one like it takes its place" {
  var deck = studied("# A\n<Billing> is owned by <Ann>, in <Ohio>.")
  edit_notes(
    edit deck,
    "# A\n<Search> is owned by <Ann>, in <Iowa>.\n# B\n<Billing> is owned by <Ann>, in <Ohio>.",
  )
  expect summary(deck, :by_place).ends_with("1=B:Billing 2=B:Ann 3=B:Ohio")
}

// What an edit does to one item of a list.
type ItemEdit = keep | cut | add | change

test "adding, cutting and reordering a list's items keeps the others' histories" (
  items: List<(ItemEdit, u8)>,
  is_moved: Bool,
) {
  // Numbers are the answers that have the least else to go on.
  numbered = List.filled_by(min(items.size, 8), at => (at, items[at].0, items[at].1))
  before = numbered.filter(it => it.1 != :add).map(it => "{it.0}")
  after = numbered.filter(it => it.1 != :cut).sorted_by(it => it.2).map(it => "{it.0}")
  var deck = studied(steps(before.join(" ")))
  was = copy deck.cards
  edited = steps(after.join(" "), each("Release", "Ship"))
  if is_moved { edit_notes(edit deck, "", edited) } else { edit_notes(edit deck, edited) }
  for id, card in was {
    if after.has(card.mark.answer) {
      expect deck.cards[id].mark.answer == card.mark.answer and deck.cards[id].is_in_notes
      expect deck.cards[id].progress == card.progress
    }
  }

  expect deck.queue(day(0)).size == min(after.count(it => not before.has(it)), 1)
}

test "an item that's cut can be pasted into any list later" {
  var deck = studied(steps("a b c") + steps("d e", "Undo"))
  edit_notes(edit deck, steps("a c") + steps("d e", "Undo"))
  edit_notes(
    edit deck,
    each(steps("c b a") + steps("d e", "Undo"), steps("a c") + steps("d b e", "Undo")),
  )
  expect summary(deck) == "1=a 2=b 3=c 4=d 5=e"
}

test "items with one answer each keep their own history" {
  var deck = studied(steps("test build test"))
  edit_notes(edit deck, steps("build test"))
  expect deck.in_reading_order() == [2, 3]

  var two_lists = studied("{steps("test a")}\nOr.\n- <b>\n- <test>")
  edit_notes(edit two_lists, "# Release\n- <test>\n- <b>\n\nOr.\n1. <a>\n2. <test>")
  expect two_lists.in_reading_order() == [4, 3, 2, 1]
}
