import ../deck { Changes, Deck, edit_notes, studied, summary }
import ../schedule { Progress }
import ./samples { Part, Value, hosts, steps }

test "two answers that trade places both restart" {
  var deck = studied("Staging runs in <Ohio>. Production runs in <Oregon>.")
  if each(false, true) { edit_notes(edit deck, "") }
  edit_notes(edit deck, "Staging runs in <Oregon>. Production runs in <Ohio>.")
  expect summary(deck) == "1=Oregon* 2=Ohio*"
}

test "two answers that are reworded as they trade places both restart" {
  var deck = studied("Staging runs in <Ohio>.\n\nProduction runs in <Oregon>.")
  expect edit_notes(edit deck, "Staging now runs in <Oregon>.\n\nProduction now runs in <Ohio>.")
    == Changes { restarted: 2 }
  expect summary(deck) == "1=Oregon* 2=Ohio*"
}

// Four facts that are told apart by more or less of their wording. @ is the answer.
table Facts   | texts: Str {
  by_subject  | "Staging runs in @|Production runs in @|Testing runs in @|Canary runs in @"
  unrelated   | "Replicas: @|Timeout: @|Retries: @|Workers: @"
  grid        | "Billing owner: @|Billing backup: @|Search owner: @|Search backup: @"
  by_extra    | "Port: @|Admin port: @|Host: @|Admin host: @"
  small_words | "Copy from @|Copy to @|Merges are allowed on @|Merges are not allowed on @"
  questions   | "Q: Who signs?\nA: @|Q: Who pays?\nA: @|Q: Who builds?\nA: @|Q: Who ships?\nA: @"
}

type FactIndex = Int where 0 <= it < 4

data Fact { value: Value, is_in_b: Bool, is_reworded: Bool = false }

fn Facts.notes(self, facts: [Fact], is_in_b: Bool) -> Text {
  var text = ""
  for index, template in @texts.split('|').list() {
    fact = facts[index]
    if fact.is_in_b != is_in_b { continue }
    worded = if fact.is_reworded { template.replace("Who ", "Who now ") } else { "{template}" }
    text.add(
      if self == :questions {
        worded.replace("@", fact.value.text)
      } else {
        "{if fact.is_reworded { "Now, " } else { "" }}{template.replace("@", "<{fact.value.text}>")}"
      }
    )
    text.add("\n\n")
  }

  text
}

test "whatever is reworded with a swap, each card stays with its fact" (
  kind: Facts,
  drawn: [Fact; 4],
  first: FactIndex,
  second: FactIndex,
  is_cut_first: Bool,
) {
  before = drawn.map(fact => Fact { ..fact, is_reworded: false })
  var deck = studied(kind.notes(before, false), kind.notes(before, true))
  var after = drawn.map(it => it)
  ids = deck.in_reading_order()
  was = copy deck.cards
  (after[first].value, after[second].value) = (before[second].value, before[first].value)

  // A cut card could come back as either of two marks that have its answer and its keywords, but
  // for one word. README.md gives that limit.
  has_twins =
    kind == :small_words and (after[0].value == after[1].value or after[2].value == after[3].value)
  if is_cut_first and not has_twins { edit_notes(edit deck, "") }
  edit_notes(edit deck, kind.notes(after, false), kind.notes(after, true))
  expect deck.in_reading_order() == ids
  for id, card in deck.cards {
    expect card.progress
      == if card.mark.answer == was[id].mark.answer { was[id].progress } else { Progress {} }
  }
}

test "answers that trade places on their way to another file are new cards" {
  var deck = studied("Staging runs in <Ohio>. Production runs in <Oregon>.")
  (first, second) = (each("", "now "), each("", "now "))
  edit_notes(edit deck, "", "Staging {first}runs in <Oregon>. Production {second}runs in <Ohio>.")
  expect summary(deck) == "3=Oregon* 4=Ohio*"
}

test "answers that stay in their files while their prompts trade places are new cards" {
  var deck = studied("Staging runs in <Ohio>.", "Production runs in <Oregon>.")
  now = each("", "now ")
  edit_notes(edit deck, "Production {now}runs in <Ohio>.", "Staging {now}runs in <Oregon>.")
  expect summary(deck) == "3=Ohio* 4=Oregon*"
}

test "several swaps of the same two answers all restart" {
  (template, now) = (each("- @ is public: ", "- @: "), each("", "Now "))
  lines = ["Billing", "Search", "Mobile", "Wiki"].map(name => template.replace("@", now + name))
  var deck =
    studied("{lines[0]}<yes>\n{lines[1]}<no>\n{lines[2]}<no>\n{lines[3]}<yes>".replace("Now ", ""))
  edit_notes(edit deck, "{lines[0]}<no>\n{lines[1]}<yes>\n{lines[2]}<yes>\n{lines[3]}<no>")
  expect summary(deck) == "1=no* 2=yes* 3=yes* 4=no*"
}

test "the blanks beside two that trade places keep their histories" {
  var deck = studied("Staging is in <us-east-1> on <80>. Production is in <eu-west-2> on <443>.")
  now = each("", "now ")
  edit_notes(
    edit deck,
    "Staging is {now}in <eu-west-2> on <80>. Production is {now}in <us-east-1> on <443>.",
  )
  expect summary(deck) == "1=eu-west-2* 2=80 3=us-east-1* 4=443"
}

test "new sentences with two cards' answers crossed don't restart cards that are just reworded" {
  var deck = studied("Staging runs in <Ohio>. Production runs in <Oregon>.")
  edit_notes(
    edit deck,
    "Staging backups go to <Oregon>. Production backups go to <Ohio>. "
      + "Staging now runs in <Ohio>. Production now runs in <Oregon>.",
  )
  expect summary(deck) == "1=Ohio 2=Oregon 3=Oregon* 4=Ohio*"
}

test "answers that shift between common prompts start again, whatever else is edited" {
  var deck = studied("- Main port: <81>\n- Spare port: <82>\n- Main port: <83>\n- Spare port: <84>")
  if each(false, true) { edit_notes(edit deck, "") }
  shifted = "- Main port: <82>\n- Spare port: <{each(81, 85)}>\n"
  rest = each("", "- Main port: <83>\n- Spare port: <84>")
  if each(false, true) {
    edit_notes(edit deck, shifted + rest)
  } else {
    edit_notes(edit deck, "", shifted + rest)
  }

  for id in deck.in_reading_order()[..2] { expect deck.cards[id].progress == Progress {} }
}

test "answers that trade contexts, or shift between them, restart where they stand" {
  part = each(Part.all)
  var deck = studied(part.with_ports([("Staging", 80), ("Production", 443)]))
  first = each(443, 22)
  edit_notes(edit deck, part.with_ports([(each("Production", "Live"), 80), ("Staging", first)]))
  expect summary(deck) == "1={first}* 2=80*"
}

test "answers that trade contexts restart, even if their prompts or headings are reworded" {
  var deck = studied("# Pay\n## Staging\nPort: <80>\n## Production\nPort: <443>")
  if each(false, true) { edit_notes(edit deck, "") }
  (top, hosts, prompt) = (each("Pay", "Billing"), each("", " hosts"), each("Port", "Web port"))
  edit_notes(
    edit deck,
    "# {top}\n## Production{hosts}\n{prompt}: <80>\n## Staging{hosts}\n{prompt}: <443>",
  )
  expect summary(deck, :by_place) == "2=Production{hosts}:80* 1=Staging{hosts}:443*"
}

test "answers that shift between contexts restart, even if the heading above them is renamed" {
  var deck = studied("# Pay\n## A\nPort: <1>\n## B\nPort: <2>\n## C\nPort: <3>")
  first = each(3, 4)
  edit_notes(edit deck, "# Billing\n## A\nPort: <{first}>\n## B\nPort: <1>\n## C\nPort: <2>")
  expect summary(deck, :by_place) == "1=A:{first}* 2=B:1* 3=C:2*"
}

test "answers that trade contexts on their way to another file are new cards" {
  var deck = studied(Part.heading.with_ports([("Staging", 80), ("Production", 443)]))
  edit_notes(edit deck, "", Part.heading.with_ports([("Staging", 443), ("Production", 80)]))
  expect summary(deck) == "3=443* 4=80*"
}

test "whatever becomes of the answers under renamed headings, each card stays with its own" (
  before: [Value; 4],
  after: [Value; 4],
  is_reversed: Bool,
) {
  names = ["Staging", "Production", "Testing", "Canary"]
  var deck = studied(hosts("Pay", names, before))
  edit_notes(edit deck, hosts(each("Pay", "Billing"), names, after, is_reversed))
  expect deck.cards.size == 4
  for id, card in deck.cards {
    expect (card.mark.context else []).last() == names[id - 1] and card.is_in_notes
    expect (card.progress.state is :new) == (before[id - 1] != after[id - 1])
  }
}

test "whatever answers trade contexts, the blanks beside them stay with their headings" {
  template = each("Host <@> has port <#>.", "| A | B |\n|-|-|\n| <@> | <#> |", "- <@>\n- <#>")
  ports = (80, each(80, 443))
  var deck = Deck()
  for hosts in [("db1", "db2"), ("db2", "db1")] {
    staging = template.replace("@", hosts.0).replace("#", "{ports.0}")
    production = template.replace("@", hosts.1).replace("#", "{ports.1}")
    text = "# Staging\n{staging}\n# Production\n{production}"
    if deck.cards.is_empty() { deck = studied(text) } else { edit_notes(edit deck, text) }
  }

  expect summary(deck) == "1=db2* 2=80 3=db1* 4={ports.1}"
    and deck.in_reading_order() == [1, 2, 3, 4]
}

test "items that trade places between two lists restart" {
  var deck = studied("# Pay\n#{steps("a b")}#{steps("c d", "Undo")}")
  edit_notes(edit deck, "# {each("Pay", "Billing")}\n#{steps("c b")}#{steps("a d", "Undo")}")
  expect summary(deck) == "1=c* 2=b 3=a* 4=d"
}
