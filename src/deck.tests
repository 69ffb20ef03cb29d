// The helpers at the top are shared by every test that works on a deck.
import ./helpers { day, many_facts, notes_in }
import ./matching/samples { Part, Value, hosts, steps }

pub fn edit_notes(edit deck: Deck, a: Str, b: Str = "", on: Int = 0) -> ignorable Changes {
  found = notes_in(a, b)
  deck.follow_notes(found.marks, found.survey, day(on))
}

// A deck whose cards have all been answered.
pub fn studied(a: Str, b: Str = "") -> Deck {
  var deck = Deck()
  edit_notes(edit deck, a, b)
  for _, edit card in deck.cards { card.answer(:good, day(0)) }

  deck
}

// Answers the card behind the deck's back, and so takes no turn and logs no grade.
pub fn grade_directly(edit deck: Deck, id: Id, grade: Grade, on: Int) {
  deck.cards[id].answer(grade, day(on))
}

pub fn set_answer(edit deck: Deck, id: Id, answer: Str) { deck.cards[id].mark.answer = answer }

// As if the card had been saved before there were contexts.
pub fn forget_context(edit deck: Deck, id: Id) { deck.cards[id].mark.context = none }

// `by_place` goes in the order of the notes, and also gives the last part of each card's context.
pub type View = by_id | by_place

// Each card in the notes, as its id and its answer, with a star if it's new.
pub fn summary(deck: Deck, view: View = :by_id) -> Text {
  ids = match view {
    :by_id => deck.cards.keys().filter(id => deck.cards[id].is_in_notes)
    :by_place => deck.in_reading_order()
  }

  entries = ids.map(id => {
    Card { mark, progress, .. } = deck.cards[id]
    under = if view == :by_place { "{(mark.context else []).last() else ""}:" } else { "" }
    "{id}={under}{mark.answer}{if progress.state is :new { "*" } else { "" }}"
  })

  entries.join(" ")
}

// Answers all that the day has room for, and returns the answers.
pub fn study(edit deck: Deck, on: Int, grade: Grade = :good) -> ignorable Text {
  deck.queue(day(on))
    .map(id => {
      shown = copy deck.cards[id]
      expect deck.ask(id, day(on)) and deck.answer(id, shown, grade, day(on))
      copy shown.mark.answer
    })
    .join(" ")
}

pub fn deck_of(text: Str, new_per_day: Size = 10) -> Deck {
  var deck = Deck { new_per_day }
  edit_notes(edit deck, text)
  deck
}

test "a card that's cut now and pasted later keeps its history" {
  var deck = studied("The port is <80>.")
  expect edit_notes(edit deck, "") == Changes { gone: 1 }
  expect edit_notes(edit deck, "", "The port is <443>.") == Changes { added: 1 }
  expect edit_notes(edit deck, "The port is <80>.", "The port is <443>.") == Changes { returned: 1 }
  expect summary(deck) == "1=80 2=443*"
}

test "a copy of a card is the same card" {
  var deck = studied("We use <Go>.")
  expect edit_notes(edit deck, "We use <Go>.", "We use <Go>.") == Changes {}
  expect edit_notes(edit deck, "", "We use <Go>.") == Changes {}
  expect summary(deck) == "1=Go"
}

test "two answers that trade places both restart" {
  var deck = studied("Staging runs in <Ohio>. Production runs in <Oregon>.")
  if each(false, true) { edit_notes(edit deck, "") }
  edit_notes(edit deck, "Staging runs in <Oregon>. Production runs in <Ohio>.")
  expect summary(deck) == "1=Oregon* 2=Ohio*"
}

test "two answers that are reworded as they trade places both restart" {
  var deck = studied("Staging runs in <Ohio>.\n\nProduction runs in <Oregon>.")
  expect edit_notes(edit deck, "Staging now runs in <Oregon>.\n\nProduction now runs in <Ohio>.")
    == Changes { restarted: 2 }
  expect summary(deck) == "1=Oregon* 2=Ohio*"
}

// Four facts that are told apart by more or less of their wording. @ is the answer.
table Facts   | texts: Str {
  by_subject  | "Staging runs in @|Production runs in @|Testing runs in @|Canary runs in @"
  unrelated   | "Replicas: @|Timeout: @|Retries: @|Workers: @"
  grid        | "Billing owner: @|Billing backup: @|Search owner: @|Search backup: @"
  by_extra    | "Port: @|Admin port: @|Host: @|Admin host: @"
  small_words | "Copy from @|Copy to @|Merges are allowed on @|Merges are not allowed on @"
  questions   | "Q: Who signs?\nA: @|Q: Who pays?\nA: @|Q: Who builds?\nA: @|Q: Who ships?\nA: @"
}

type FactIndex = Int where 0 <= it < 4

data Fact { value: Value, is_in_b: Bool, is_reworded: Bool = false }

fn Facts.notes(self, facts: [Fact], is_in_b: Bool) -> Text {
  var text = ""
  for index, template in @texts.split('|').list() {
    fact = facts[index]
    if fact.is_in_b != is_in_b { continue }
    worded = if fact.is_reworded { template.replace("Who ", "Who now ") } else { "{template}" }
    text.add(
      if self == :questions {
        worded.replace("@", fact.value.text)
      } else {
        "{if fact.is_reworded { "Now, " } else { "" }}{template.replace("@", "<{fact.value.text}>")}"
      }
    )
    text.add("\n\n")
  }

  text
}

test "whatever is reworded with a swap, each card stays with its fact" (
  kind: Facts,
  drawn: [Fact; 4],
  first: FactIndex,
  second: FactIndex,
  is_cut_first: Bool,
) {
  before = drawn.map(fact => Fact { ..fact, is_reworded: false })
  var deck = studied(kind.notes(before, false), kind.notes(before, true))
  var after = drawn.map(it => it)
  ids = deck.in_reading_order()
  was = copy deck.cards
  (after[first].value, after[second].value) = (before[second].value, before[first].value)

  // A cut card could come back as either of two marks that have its answer and its keywords, but
  // for one word. README.md gives that limit.
  has_twins =
    kind == :small_words and (after[0].value == after[1].value or after[2].value == after[3].value)
  if is_cut_first and not has_twins { edit_notes(edit deck, "") }
  edit_notes(edit deck, kind.notes(after, false), kind.notes(after, true))
  expect deck.in_reading_order() == ids
  for id, card in deck.cards {
    expect card.progress
      == if card.mark.answer == was[id].mark.answer { was[id].progress } else { Progress {} }
  }
}

test "answers that trade places on their way to another file are new cards" {
  var deck = studied("Staging runs in <Ohio>. Production runs in <Oregon>.")
  (first, second) = (each("", "now "), each("", "now "))
  edit_notes(edit deck, "", "Staging {first}runs in <Oregon>. Production {second}runs in <Ohio>.")
  expect summary(deck) == "3=Oregon* 4=Ohio*"
}

test "answers that stay in their files while their prompts trade places are new cards" {
  var deck = studied("Staging runs in <Ohio>.", "Production runs in <Oregon>.")
  now = each("", "now ")
  edit_notes(edit deck, "Production {now}runs in <Ohio>.", "Staging {now}runs in <Oregon>.")
  expect summary(deck) == "3=Ohio* 4=Oregon*"
}

test "several swaps of the same two answers all restart" {
  (template, now) = (each("- @ is public: ", "- @: "), each("", "Now "))
  lines = ["Billing", "Search", "Mobile", "Wiki"].map(name => template.replace("@", now + name))
  var deck =
    studied("{lines[0]}<yes>\n{lines[1]}<no>\n{lines[2]}<no>\n{lines[3]}<yes>".replace("Now ", ""))
  edit_notes(edit deck, "{lines[0]}<no>\n{lines[1]}<yes>\n{lines[2]}<yes>\n{lines[3]}<no>")
  expect summary(deck) == "1=no* 2=yes* 3=yes* 4=no*"
}

test "the blanks beside two that trade places keep their histories" {
  var deck = studied("Staging is in <us-east-1> on <80>. Production is in <eu-west-2> on <443>.")
  now = each("", "now ")
  edit_notes(
    edit deck,
    "Staging is {now}in <eu-west-2> on <80>. Production is {now}in <us-east-1> on <443>.",
  )
  expect summary(deck) == "1=eu-west-2* 2=80 3=us-east-1* 4=443"
}

test "new sentences with two cards' answers crossed don't restart cards that are just reworded" {
  var deck = studied("Staging runs in <Ohio>. Production runs in <Oregon>.")
  edit_notes(
    edit deck,
    "Staging backups go to <Oregon>. Production backups go to <Ohio>. "
      + "Staging now runs in <Ohio>. Production now runs in <Oregon>.",
  )
  expect summary(deck) == "1=Ohio 2=Oregon 3=Oregon* 4=Ohio*"
}

test "marking another phrase leaves a card alone" {
  var deck = studied("We run <Go> on Linux.")
  expect edit_notes(edit deck, "We run <Go> on <Linux>.") == Changes { added: 1 }
}

test "a deleted card that was never answered is forgotten" {
  var deck = Deck()
  edit_notes(edit deck, "We use <Go>.")
  edit_notes(edit deck, "")
  expect deck.cards.is_empty()
}

test "blanks of one sentence are asked on different days" {
  var deck = deck_of("We run <Go> on <Linux> in <Ohio>. Ask <Ann>.")
  expect List.filled_by(5, on => study(edit deck, on))
    == ["Go Ann", "Linux", "Go Ann", "Linux", "Ohio"]
}

test "questions that read the same don't wait for each other" {
  var deck = deck_of("Q: Port?\nA: 80\n\nQ: Port?\nA: 22")
  expect study(edit deck, 0) == "80 22" and study(edit deck, 2) == "80 22"
}

test "a blank that keeps failing doesn't shut out the others" {
  var deck = studied("We run <Go> on <Linux>.")
  expect List.filled_by(4, on => study(edit deck, on + 2, :again)) == ["Go", "Linux", "Go", "Linux"]
}

test "a question that was shown counts, even with no answer" {
  var deck = deck_of("We run <Go> on <Linux>. Ask <Ann>. Tell <Bob>.", new_per_day: 2)
  expect deck.ask(2, day(0)) and not deck.ask(1, day(0))
  expect study(edit deck, 0) == "Linux Ann"
}

test "deleting or restarting today's new cards makes no room for more" {
  var deck = deck_of("Use <Go>. Ask <Ann>. Tell <Bob>.", new_per_day: 2)
  expect study(edit deck, 0) == "Go Ann"
  edit_notes(edit deck, "Use <Rust>. Tell <Bob>.")
  expect study(edit deck, 0) == ""
  expect study(edit deck, 1) == "Rust Bob"
}

test "changing an answer and changing it back makes no room for another new card" {
  var deck = deck_of("Use <Go>.", new_per_day: 1)
  expect study(edit deck, 0) == "Go"
  edit_notes(edit deck, "Use <Rust>.")
  edit_notes(edit deck, "Use <Go>.")
  expect study(edit deck, 0) == "" and study(edit deck, 1) == "Go"
}

test "a day's limits hold when the date comes back to it" {
  var deck = deck_of("Use <Go>. Ask <Ann>. Tell <Bob>.", new_per_day: 1)
  expect study(edit deck, 1) == "Go" and study(edit deck, 0) == "Ann" and study(edit deck, 1) == ""
}

test "cards that were answered under a wrong clock aren't put away" {
  var deck = deck_of("Use <Go>.")
  expect study(edit deck, 9000) == "Go"
    and study(edit deck, 0) == "Go"
    and study(edit deck, 1) == ""
}

test "an answer to a card that has changed since it was shown isn't recorded" {
  var deck = deck_of("Use <Go>. Ask <Ann>.")
  shown = copy deck.cards
  edit_notes(edit deck, "Use <Rust>. Ask <Ann>.")
  expect not deck.answer(1, shown[1], :good, day(0))
  expect deck.answer(2, shown[2], :good, day(0)) and not deck.answer(2, shown[2], :easy, day(0))
}

test "a question that's answered after midnight keeps its sentence for that day too" {
  var deck = deck_of("We run <Go> on <Linux>.")
  expect deck.ask(1, day(0)) and deck.answer(1, copy deck.cards[1], :good, day(1))
  expect study(edit deck, 1) == ""
}

test "only the last few days are logged" {
  var deck = deck_of("Use <Go>.")
  for on in 0..20 { expect deck.ask(1, day(on)) }
  expect deck.days.keys() == day(13).through(day(19))
}

test "a saved deck remembers the order in which its days began" {
  var deck = deck_of("Use <Go>.")
  for on in [5, 1, 3] { expect deck.ask(1, day(on)) }
  saved = json.decode_saved<Deck>(json.encode(deck))
  expect saved == deck and saved.days.keys() == [day(5), day(1), day(3)]
}

test "editing a sentence doesn't free its other blanks on the same day" {
  var deck = deck_of("The billing service runs <Go> on <Linux>.")
  expect study(edit deck, 0) == "Go"
  if each(false, true) { edit_notes(edit deck, "") }
  edit_notes(
    edit deck,
    "",
    each(
      "The billing service runs <Go> on <Linux>.",
      "Our billing service is <Go> under <Linux>.",
      "The billing service runs Go on <Linux>.",
      "Our <billing> service is in Go on Linux.",
      "The billing service runs <Rust> on <BSD>.",
    ),
  )
  expect study(edit deck, 0) == ""
  expect study(edit deck, 1) != ""
}

test "a sentence that's rewritten from scratch is traced through its cards" {
  var deck = deck_of("The billing service runs <Go> on <Linux>.")
  expect study(edit deck, 0) == "Go"
  edit_notes(edit deck, "Payments are hosted under <Linux> and written in <Rust>.")
  expect study(edit deck, 0) == ""
}

test "a corrected blank is asked again that day, and its neighbor still waits" {
  var deck = deck_of("We run <Go> on <Linux>.")
  expect study(edit deck, 0) == "Go"
  edit_notes(edit deck, "We run <Rust> on <Linux>.")
  expect study(edit deck, 0) == "Rust"
}

test "a similar sentence that's added is its own sentence" {
  var deck = deck_of("Staging servers run in <Ohio>.")
  expect study(edit deck, 0) == "Ohio"
  edit_notes(edit deck, "Staging servers run in <Ohio>. Production servers run in <Oregon>.")
  expect study(edit deck, 0) == "Oregon"
}

test "mending one entry of a word list doesn't hold back those that are added with it" {
  var deck = deck_of("- The German word for dog is <Hund>")
  expect study(edit deck, 0) == "Hund"
  edit_notes(edit deck, "- The German word for a dog is <Hund>\n- The German word for cow is <Kuh>")
  expect study(edit deck, 0) == "Kuh"
}

// What an edit does to one entry of a list whose entries share most of their words.
type EntryEdit = keep | reword | reword_and_change | cut | add

test "an edit holds back no more sentences than were asked" (
  edits: List<EntryEdit>,
  asked: List<Bool>,
) {
  var before = "", after = ""
  for index, it in edits {
    entry = "- The German word for thing{index} is <Ding{index}>\n"
    if it != :add { before.add(entry) }
    after.add(match it {
      :keep | :add => entry
      :reword => entry.replace("The", "One")
      :reword_and_change => entry.replace("The", "One").replace("Ding", "Sache")
      :cut => ""
    })
  }

  var deck = deck_of(before, new_per_day: 2 * edits.size)
  ids = deck.cards.keys().filter(id => asked.get(id - 1) == true)
  subjects = ids.map(id => " {deck.cards[id].mark.sentence.words().get(4) else ""} ")
  for id in ids { expect deck.ask(id, day(0)) }
  edit_notes(edit deck, after)
  held_back = deck.in_reading_order().size - deck.queue(day(0)).size
  expect held_back <= edits.count(it => it is :cut | :reword_and_change) and held_back <= ids.size

  // An entry that was asked is still known, even with a new wording and a new answer.
  for id in deck.queue(day(0)) {
    expect not subjects.any(subject => deck.cards[id].mark.sentence.contains(subject))
      or ids.has(id)
  }
}

fn Deck.due_counts(self, from: Int) -> List<Int> {
  List.filled_by(
    8,
    offset => @cards.count((_, card) => card.progress.state == :due(day(from + offset))),
  )
}

test "a backlog is spread at ten a day, or evenly over a week" {
  (size, expected) = each(
    (10, [10, 0, 0, 0, 0, 0, 0, 0]),
    (25, [10, 10, 5, 0, 0, 0, 0, 0]),
    (200, [29, 29, 29, 29, 29, 29, 26, 0]),
  )
  var deck = studied(many_facts(size))
  expect (deck.spread_backlog(day(30)) is none) == (size == 10)
  expect deck.due_counts(30) == expected
  expect deck.spread_backlog(day(30)) is none and deck.due_counts(30) == expected
}

test "cards that are due today aren't a backlog" {
  var deck = studied(many_facts(25))
  expect deck.spread_backlog(day(2)) is none and deck.queue(day(2)).size == 25
}

test "the cards closest to being forgotten come back first" {
  var deck = studied(many_facts(12))
  for id in [1, 2] { grade_directly(edit deck, id, :easy, on: 2) }
  expect deck.spread_backlog(day(30)) == Spread { cards: 12, days: 2 }
  expect study(edit deck, 30) == "3 4 5 6 7 8 9 10 11 12" and study(edit deck, 31) == "1 2"
}

test "a backlog that was spread under a wrong clock isn't put away" {
  var deck = studied(many_facts(25))
  _ = deck.spread_backlog(day(9000))
  expect deck.queue(day(1)).is_empty() and deck.queue(day(2)).size == 25
  expect deck.spread_backlog(day(30)) == Spread { cards: 25, days: 3 }
}

test "a backlog stays spread when travel turns the date back" {
  var deck = studied(many_facts(70))
  _ = deck.spread_backlog(day(30))
  expect deck.queue(day(29)).is_empty()
}

test "answers that shift between common prompts start again, whatever else is edited" {
  var deck = studied("- Main port: <81>\n- Spare port: <82>\n- Main port: <83>\n- Spare port: <84>")
  if each(false, true) { edit_notes(edit deck, "") }
  shifted = "- Main port: <82>\n- Spare port: <{each(81, 85)}>\n"
  rest = each("", "- Main port: <83>\n- Spare port: <84>")
  if each(false, true) {
    edit_notes(edit deck, shifted + rest)
  } else {
    edit_notes(edit deck, "", shifted + rest)
  }

  for id in deck.in_reading_order()[..2] { expect deck.cards[id].progress == Progress {} }
}

test "a copy in another context is another card, whose sentence takes the same turn" {
  var deck = deck_of("# A\nOwner: <Ann>\n# B\nOwner: <Ann>\n# A\nOwner: <Ann>")
  expect summary(deck, :by_place) == "1=A:Ann* 2=B:Ann*"
  expect deck.queue(day(0)) == [1] and study(edit deck, 0) == "Ann" and deck.queue(day(1)) == [2]
}

test "answers that trade contexts, or shift between them, restart where they stand" {
  part = each(Part.all)
  var deck = studied(part.with_ports([("Staging", 80), ("Production", 443)]))
  first = each(443, 22)
  edit_notes(edit deck, part.with_ports([(each("Production", "Live"), 80), ("Staging", first)]))
  expect summary(deck) == "1={first}* 2=80*"
}

test "answers that trade contexts restart, even if their prompts or headings are reworded" {
  var deck = studied("# Pay\n## Staging\nPort: <80>\n## Production\nPort: <443>")
  if each(false, true) { edit_notes(edit deck, "") }
  (top, hosts, prompt) = (each("Pay", "Billing"), each("", " hosts"), each("Port", "Web port"))
  edit_notes(
    edit deck,
    "# {top}\n## Production{hosts}\n{prompt}: <80>\n## Staging{hosts}\n{prompt}: <443>",
  )
  expect summary(deck, :by_place) == "2=Production{hosts}:80* 1=Staging{hosts}:443*"
}

test "answers that shift between contexts restart, even if the heading above them is renamed" {
  var deck = studied("# Pay\n## A\nPort: <1>\n## B\nPort: <2>\n## C\nPort: <3>")
  first = each(3, 4)
  edit_notes(edit deck, "# Billing\n## A\nPort: <{first}>\n## B\nPort: <1>\n## C\nPort: <2>")
  expect summary(deck, :by_place) == "1=A:{first}* 2=B:1* 3=C:2*"
}

test "answers that trade contexts on their way to another file are new cards" {
  var deck = studied(Part.heading.with_ports([("Staging", 80), ("Production", 443)]))
  edit_notes(edit deck, "", Part.heading.with_ports([("Staging", 443), ("Production", 80)]))
  expect summary(deck) == "3=443* 4=80*"
}

test "cells that trade places in a row restart under their headers" {
  table = "| Service | Timeout | Retries |\n|-|-|-|\n| auth |"
  var deck = studied("{table} <30> | <2> |")
  edit_notes(edit deck, "{table} <2> | <30> |")
  expect summary(deck, :by_place) == "1=Timeout:2* 2=Retries:30*"
}

test "whatever becomes of the answers under renamed headings, each card stays with its own" (
  before: [Value; 4],
  after: [Value; 4],
  is_reversed: Bool,
) {
  names = ["Staging", "Production", "Testing", "Canary"]
  var deck = studied(hosts("Pay", names, before))
  edit_notes(edit deck, hosts(each("Pay", "Billing"), names, after, is_reversed))
  expect deck.cards.size == 4
  for id, card in deck.cards {
    expect (card.mark.context else []).last() == names[id - 1] and card.is_in_notes
    expect (card.progress.state is :new) == (before[id - 1] != after[id - 1])
  }
}

test "the blanks of a list with a lone item are asked on different days" {
  var deck =
    deck_of("To ship:\n1. <Tag>\n   - Ask <Ann>\n2. Press <Go>\n\n   Tell <Bob>.\n3. <Test>")
  expect List.filled_by(2, on => study(edit deck, on)) == ["Tag Ann", "Go"]
  expect deck_of("To ship:\n1. Use <tags>\n2. Press <Go>").queue(day(0)) == [1, 2]
}

test "a sentence in a list with a lone item still takes one turn with its copies elsewhere" {
  (listed, plain) = ("# A\n- Run <Go> on <Linux>\n- <Tag>\n", "# B\nRun <Go> on <Linux>\n")
  var deck = deck_of(each(listed + plain, plain + listed))
  expect not study(edit deck, 0).contains("Linux") and deck.days[day(0)].new_cards.size <= 2
  expect deck_of("# A\n- <Tag>\n- <Test>\n# B\n- <Build>\n- <Test>").queue(day(0)) == [1, 3]
}

test "a card that's in two lists takes the turns of both" {
  var deck = Deck()
  edit_notes(edit deck, "# A\n- Press <Go>\n{each("", "- <Tag>")}", "# A\n- <Test>\n- Press <Go>")
  expect study(edit deck, 0) == "Go"
}

test "editing a list doesn't free its other blanks on the same day" {
  var deck = deck_of("To ship:\n1. <Tag>\n2. Test\n3. Press <Go>")
  expect study(edit deck, 0) == "Tag"
  if each(false, true) { edit_notes(edit deck, "") }
  edit_notes(
    edit deck,
    each(
      "To ship:\n1. <Merge>\n2. <Tag>\n3. <Test>\n4. Press <Go>",
      "To ship:\n- <Test>\n- Press <Go>",
      "To ship:\n1. Tag\n2. <Test>\n3. Press Go",
      "Steps:\n1. Tag it\n2. <Test>\n3. Press Go",
      "To ship:\n- <Merge>\n- <Sign>",
      "Steps:\n- <Merge>\n- <Sign>\n- <Wait>\n- <Tag>",
    ),
  )
  expect study(edit deck, 0) == "" and study(edit deck, 1) != ""
}

test "adding a lone item to a list that has been asked from frees no blank that day" {
  var deck = deck_of("To ship:\n- Press <Go>")
  expect study(edit deck, 0) == "Go"
  edit_notes(edit deck, "To ship:\n- <Tag>\n- {each("Press <Go>", "<Press> Go", "<Press> Go now")}")
  expect study(edit deck, 0) == ""
}

test "a list that's answered after midnight has had that day's turn too" {
  var deck = deck_of("To ship:\n- <Tag>\n- <Test>")
  expect deck.ask(1, day(0)) and deck.answer(1, copy deck.cards[1], :good, day(1))
  expect study(edit deck, 1) == ""
}

test "a list that's answered after midnight has had its turn, whoever took the sentence's" {
  var deck = deck_of("# A\n- <Tag>\n- <Test>\n# B\n<Tag>")
  expect deck.ask(1, day(0)) and deck.ask(3, day(1))
  expect deck.answer(1, copy deck.cards[1], :good, day(1)) and deck.queue(day(1)) == [3]
}

test "items that trade places between two lists restart" {
  var deck = studied("# Pay\n#{steps("a b")}#{steps("c d", "Undo")}")
  edit_notes(edit deck, "# {each("Pay", "Billing")}\n#{steps("c b")}#{steps("a d", "Undo")}")
  expect summary(deck) == "1=c* 2=b 3=a* 4=d"
}

test "whatever answers trade contexts, the blanks beside them stay with their headings" {
  template = each("Host <@> has port <#>.", "| A | B |\n|-|-|\n| <@> | <#> |", "- <@>\n- <#>")
  ports = (80, each(80, 443))
  var deck = Deck()
  for hosts in [("db1", "db2"), ("db2", "db1")] {
    staging = template.replace("@", hosts.0).replace("#", "{ports.0}")
    production = template.replace("@", hosts.1).replace("#", "{ports.1}")
    text = "# Staging\n{staging}\n# Production\n{production}"
    if deck.cards.is_empty() { deck = studied(text) } else { edit_notes(edit deck, text) }
  }

  expect summary(deck) == "1=db2* 2=80 3=db1* 4={ports.1}"
    and deck.in_reading_order() == [1, 2, 3, 4]
}

// Undoes all that it can, and returns the cards' ids.
fn Deck.undo_all(edit self, on: Int) -> ignorable List<Id> {
  var ids = List<Id>()
  while @undo(day(on)) is some(graded) { ids.push(graded.id) }
  ids
}

test "undo takes back today's grades from the last to the first, and no earlier day's" {
  var deck = deck_of("Use <Go>. Ask <Ann>. Tell <Bob>.")
  for id in [2, 3, 1] { expect deck.answer(id, copy deck.cards[id], :good, day(0)) }
  expect deck.undo_all(1) == []
  expect deck.undo_all(0) == [1, 3, 2] and summary(deck) == "1=Go* 2=Ann* 3=Bob*"
  expect study(edit deck, 0) == "Go Ann Bob" and study(edit deck, 2) == "Go Ann Bob"
  expect deck.undo_all(2) == [3, 2, 1]
}

test "a day's grades can be undone when the date comes back to it, unless they've been followed" {
  var deck = deck_of("Use <Go>. Ask <Ann>.")
  study(edit deck, 0)
  expect deck.answer(2, copy deck.cards[2], :good, day(9000))
  expect deck.undo_all(0) == [1]
}

test "undoing a grade and giving another is like giving that one first" (
  earlier: List<Grade>,
  wrong: List<Grade>,
  meant: Grade,
) {
  var deck = deck_of("Use <Go>."), today = 0
  for grade in earlier.first_items(12) {
    study(edit deck, today, grade)
    today += 2 * deck.cards[1].progress.gap
    _ = deck.resume(1, day(today))
  }

  var direct = copy deck
  study(edit direct, today, meant)
  for grade in wrong {
    expect study(edit deck, today, grade) == "Go" and deck.undo_all(today) == [1]
  }

  expect study(edit deck, today, meant) == "Go"
    and deck.cards[1].progress == direct.cards[1].progress
}

test "an undone new card is asked again, and makes no room for another or for its sibling" {
  var deck = deck_of("We run <Go> on <Linux>. Ask <Ann>.", new_per_day: 1)
  expect study(edit deck, 0) == "Go" and deck.undo_all(0) == [1]
  deck.set_new_per_day(each(0, 1))
  expect study(edit deck, 0) == "Go" and deck.undo_all(0) == [1]
  deck.set_new_per_day(2)
  expect study(edit deck, 0) == "Go Ann"
}

test "a restarted card that's graded and undone is asked again, though the limit is used up" {
  var deck = deck_of("Use <Go>. Ask <Ann>.", new_per_day: 1)
  study(edit deck, 0)
  edit_notes(edit deck, "Use <Rust>. Ask <Ann>.", on: 1)
  expect study(edit deck, 1) == "Rust" and deck.undo_all(1) == [1] and study(edit deck, 1) == "Rust"
}

test "an undone new card is asked again, even if its answer has been wrapped differently" {
  var deck = deck_of("Q: Port?\nA: It is 80. Or 443.", new_per_day: 1)
  study(edit deck, 0)
  edit_notes(edit deck, "Q: Port?\nA: It is\n80. Or 443.")
  expect deck.undo_all(0) == [1] and deck.queue(day(0)) == [1]
}

test "an undone card isn't put off with a backlog" {
  var deck = studied(many_facts(25))
  expect deck.ask(25, day(30)) and deck.answer(25, copy deck.cards[25], :again, day(30))
  expect deck.undo_all(30) == [25] and deck.spread_backlog(day(30)) == Spread { cards: 24, days: 3 }
  expect deck.queue(day(30)).has(25)
}

test "undo passes over a card that has been resumed, but not its next grade" {
  var deck = deck_of("Use <Go>. Ask <Ann>.")
  for on in 0..5 { study(edit deck, on, :again) }
  expect deck.resume(2, day(4))
  resumed = deck.cards[2].progress
  is_answered_again = each(false, true)
  if is_answered_again { expect study(edit deck, 4) == "Ann" }
  expect deck.undo_all(4) == if is_answered_again { [2, 1][..] } else { [1][..] }
  expect deck.cards[2].progress == resumed and deck.cards[1].progress.misses == 4
}

test "undo doesn't give a restarted card its old schedule" {
  var deck = studied("Use <Go>. Ask <Ann>.")
  study(edit deck, 2)
  edit_notes(edit deck, "Use <Go>. Ask <Bob>.", on: 2)
  if each(false, true) { edit_notes(edit deck, "Use <Go>. Ask <Ann>.", on: 2) }
  expect deck.undo_all(2) == [1] and deck.cards[2].progress == Progress {}
}

test "undo follows a card that has been reworded, moved or cut" {
  var deck = studied("We deploy on <Tuesday>.")
  study(edit deck, 2, :again)
  edited = each("We deploy on <Tuesday>.", "# Ops\nDeploys are on <Tuesday>.")
  edit_notes(edit deck, "", each("", edited), on: 2)
  expect deck.undo_all(2) == [1]
  edit_notes(edit deck, "", edited, on: 2)
  expect deck.cards[1].progress == Progress { state: :due(day(2)), gap: 2 }
  expect study(edit deck, 2) == "Tuesday"
}

test "an undone card waits if an edit has joined it to another that was asked" {
  var deck = deck_of("We run <Go>. We run on <Linux>.")
  expect study(edit deck, 0) == "Go Linux"
  edit_notes(edit deck, "We run <Go> on <Linux>.")
  expect deck.undo_all(0) == [2, 1] and study(edit deck, 0) == "Go"
}

test "a new card that was left open overnight needs a place in the day that it's undone on" {
  var deck = deck_of("Use <Go>. Ask <Ann>.", new_per_day: 1)
  expect deck.ask(1, day(0)) and deck.answer(1, copy deck.cards[1], :good, day(1))
  expect study(edit deck, 1) == "Ann"
    and deck.undo_all(1) == [2, 1]
    and study(edit deck, 1) == "Ann"
}

test "a copy whose grade was undone keeps its own history" {
  var deck = studied("# Inbox\nPort: <80>")
  edit_notes(edit deck, "# Inbox\nPort: <80>", "# Staging\nPort: <80>")
  expect study(edit deck, 1) == "80" and deck.undo_all(1) == [2]
  expect edit_notes(edit deck, "", "# Staging\nPort: <80>") == Changes { gone: 1 }
  expect summary(deck, :by_place) == "2=Staging:80*" and deck.cards[2].history.size == 2
}

test "blanks that trade places start again, whatever else in their sentence changes" {
  var deck = studied("In 2026 the owner is <Ann> and the backup is <Bob>")
  edit_notes(
    edit deck,
    each(
      "In 2026 the owner is <Bob> and the backup is <Ann>",
      "In 2026 the owner is now <Bob> and the backup is <Ann>",
      "In 2027 the owner is <Bob> and the backup is <Ann>",
      "In 2026 the owner is <Bob> and the backup is <Ann>.",
    ),
  )
  expect summary(deck) == "3=Bob* 4=Ann*"
}

// Ways to write the same two facts, whose answers are @ and #.
table Pair  | texts: Str {
  roles     | "the owner is @ and the backup is #|the backup is # and the owner is @|# is the backup, but @ is the owner|owner: @; backup: #"
  one_verb  | "staging runs on port @ and production on port #|production runs on port # and staging on port @"
  by_extra  | "the port is @, and the old port is #|the old port is #, and the port is @"
  days      | "on Monday, it's @, and on Tuesday, it's #|on Tuesday, it's #, and on Monday, it's @"
  direction | "we copy logs from @ to #|we copy logs to # from @|from @, we copy logs to #"
  relation  | "@ reports to #|@ still reports to #"
  capital   | "@ is the capital of #|the capital of # is @"
  title     | "@ is the #"
  arrow     | "@ → #"
  semicolon | "@; #"
  equal     | "@ is #|@ is now #"
}

// What else an edit may do. @ is the sentence.
table Touch | text: Str {
  nothing   | "@"
  stop      | "@."
  now       | "Now @"
  year      | "@ in 2026."
  next_year | "@ in 2027."
  preamble  | "In the big web team, @"
}

test "however two facts in a sentence are put, each keeps its history just if it keeps its answer" {
  (pair, touch, retouch) = (each(Pair.all), each(Touch.all), each(Touch.all))
  texts = pair.texts.split('|').list()
  (was, now) = (texts[each(0..texts.size)], texts[each(0..texts.size)])
  var deck = studied(touch.text.replace("@", was.replace("@", "<Ann>").replace("#", "<Bob>")))
  before = copy deck.cards
  is_swapped = each(false, true)
  (first, second) = if is_swapped { ("<Bob>", "<Ann>") } else { ("<Ann>", "<Bob>") }
  edit_notes(edit deck, retouch.text.replace("@", now.replace("@", first).replace("#", second)))
  for id in deck.in_reading_order() {
    card = deck.cards[id]
    expect (card.progress.state is :new) == is_swapped
    if not is_swapped { expect card.mark.answer == before[id].mark.answer }
  }
}

test "a sentence can be turned round, and its listed blanks reordered, as it's reworded" {
  (before, after) = each(
    ("The owners are <Ann> and <Bob>.", "The owners are now <Bob> and <Ann>."),
    ("We deploy to <Ann> on <Bob>.", "We deploy every <Bob> into <Ann>."),
    ("Ask <Ann> about <Bob> today.", "Ask about <Bob> with <Ann> today."),
    ("<Ann> is the <Bob>.", "The <Bob> is <Ann>."),
    ("<Ann> reports to <Bob>.", "<Bob> manages <Ann>."),
    ("Owners: <Ann>, <Bob>; backup: <Cy>", "Backup: <Cy>; owners: <Bob>, <Ann>"),
    ("Write [...] for <Ann>, not <Bob>.", "Not <Bob>: write [...] for <Ann>."),
  )
  var deck = studied(before)
  expect edit_notes(edit deck, after) == Changes { reworded: deck.cards.size }
}

test "an answer that takes another blank's part starts again, and leaves the rest alone" {
  (edited, expected) = each(
    ("The owner is now <Cy>, the backup <Bob> and the tester <Ann>.", "2=Bob 4=Cy* 5=Ann*"),
    ("The owner is now <Cy>, the backup <Ann> and the tester <Bob>.", "4=Cy* 5=Ann* 6=Bob*"),
    ("The owner is now <Bob>, the backup <Dee> and the tester <Cy>.", "3=Cy 4=Bob* 5=Dee*"),
    ("The lead is <Bob>, the backup <Ann> and the tester <Cy>.", "3=Cy 4=Bob* 5=Ann*"),
  )
  var deck = studied("The owner is <Ann>, the backup <Bob> and the tester <Cy>.")
  edit_notes(edit deck, edited)
  expect summary(deck) == expected
}

test "swapped blanks don't pass for those of a like sentence that was swapped the other way" {
  (web, mail) =
    ("Web's owner is <@> and its backup <#>.", "Mail's owner is <#> and its backup <@>.")
  var deck = studied("{web} {mail}".replace("@", "Ann").replace("#", "Bob"))
  now = each("is", "is now")
  edit_notes(edit deck, "{web} {mail}".replace("@", "Bob").replace("#", "Ann").replace("is", now))
  expect deck.in_reading_order().all(id => deck.cards[id].progress == Progress {})
}

test "cells keep their histories when their columns trade places, headers and all" {
  var deck = studied(
    "| Service | Owner | Backup |\n|-|-|-|\n| web | <Ann> | <Bob> |\n| mail | <Cy> | <Dee> |"
  )
  edit_notes(
    edit deck,
    "| Service | Backup | Owner |\n|-|-|-|\n| web | <Bob> | <Ann> |\n| mail | <Dee> | <Cy> |",
  )
  expect summary(deck, :by_place) == "1=Owner:Ann 2=Backup:Bob 3=Owner:Cy 4=Backup:Dee"
}

const headers = ["Owner", "Backup", "Tester"]

type Column = Int where 0 <= it < 3

// A table whose rows start with a name. `order` lists its other columns.
fn roster(rows: [[Value; 3]], order: [Int], is_name_last: Bool = false) -> Text {
  var lines = [["Service"] + order.map(at => headers[at])].map(cells => cells.map(it => "{it}"))
  for index, row in rows {
    lines.push(["host{index}"] + order.map(at => "<{row[at].text}>"))
  }

  for edit cells in lines {
    if is_name_last { cells.push(cells.remove(0)) }
  }

  text = lines.map(cells => "| {cells.join(" | ")} |")
  "{text[0]}\n|-|-|-|-|\n{text[1..].join("\n")}"
}

test "wherever the columns go, a cell keeps its history just if it keeps its answer" (
  rows: [[Value; 3]; 3],
  ranks: [u8; 3],
  is_name_last: Bool,
  exchanged: (Column, Column),
) {
  var deck = studied(roster(rows, [0, 1, 2])), edited = rows.map(row => row)
  was = copy deck.cards
  for edit row in edited { row.swap(exchanged.0, exchanged.1) }
  edit_notes(edit deck, roster(edited, [0, 1, 2].sorted_by(at => ranks[at]), is_name_last))
  for id in deck.in_reading_order() {
    Card { mark, progress, .. } = deck.cards[id]
    column = headers.find((mark.context else [])[0]) else panic("it's under a header")
    own_id = 3 * (mark.place.line - 3) + column + 1
    if mark.answer == was[own_id].mark.answer {
      expect id == own_id and progress == was[id].progress
    } else {
      expect progress == Progress {}
    }
  }
}

test "cells keep their histories when their columns are reordered along with other edits" {
  var deck = studied("# A\n| Service | Owner | Backup |\n|-|-|-|\n| web | <Ann> | <Bob> |")
  if each(false, true) { edit_notes(edit deck, "") }
  (heading, name) = (each("A", "B"), each("web", "web site"))
  edited = "# {heading}\n\n| Service | Backup | Owner |\n|-|-|-|\n| {name} | <Bob> | <Ann> |"
  if each(false, true) { edit_notes(edit deck, edited) } else { edit_notes(edit deck, "", edited) }
  expect summary(deck) == "1=Ann 2=Bob"
}

test "cells keep their histories when reordering columns makes two rows read as each other did" {
  var deck =
    studied("| Role | Reads | Pays |\n|-|-|-|\n| <dev> | yes | no |\n| <boss> | no | yes |")
  edit_notes(
    edit deck,
    "| Role | Pays | Reads |\n|-|-|-|\n| <dev> | no | yes |\n| <boss> | yes | no |",
  )
  expect summary(deck) == "1=dev 2=boss"
  edit_notes(
    edit deck,
    "| Role | Pays | Reads |\n|-|-|-|\n| <boss> | no | yes |\n| <dev> | yes | no |",
  )
  expect summary(deck) == "1=boss* 2=dev*"
}

test "cells that no header tells apart start again when they trade places" {
  above = each("", "# A\n", "# A\n| | | |\n|-|-|-|\n", "| Service | Name | Name |\n|-|-|-|\n")
  var deck = studied("{above}| web | <Ann> | <Bob> |")
  edit_notes(edit deck, "{above}| web | <Bob> | <Ann> |{each("", " 2027 |")}")
  expect summary(deck) == "3=Bob* 4=Ann*"
}

test "ticking frees no other item that day, and an item's new answer still restarts it" {
  var deck = deck_of("Tasks:\n- [ ] <Laptop>\n- [ ] <Badge>\n- [ ] <Desk>")
  expect study(edit deck, 0) == "Laptop"
  edit_notes(edit deck, "Tasks:\n- [x] <Laptop>\n- [ ] <Badge>\n- [ ] <Desk>")
  expect study(edit deck, 0) == "" and study(edit deck, 1) == "Badge"
  edit_notes(edit deck, "Tasks:\n- [ ] <Laptop>\n- [x] <Key>\n- [x] <Desk>")
  expect summary(deck) == "1=Laptop 2=Key* 3=Desk*"
}
