// The helpers at the top are shared by every test that works on a deck.
import ./helpers { day, many_facts, notes_in }

pub fn edit_notes(edit deck: Deck, a: Str, b: Str = "", on: Int = 0) -> ignorable Changes {
  found = notes_in(a, b)
  deck.follow_notes(found.marks, found.survey, day(on))
}

// A deck whose cards have all been answered.
pub fn studied(a: Str, b: Str = "") -> Deck {
  var deck = Deck()
  edit_notes(edit deck, a, b)
  for _, edit card in deck.cards { card.answer(:good, day(0)) }

  deck
}

// Answers the card behind the deck's back, and so takes no turn and logs no grade.
pub fn grade_directly(edit deck: Deck, id: Id, grade: Grade, on: Int) {
  deck.cards[id].answer(grade, day(on))
}

pub fn set_answer(edit deck: Deck, id: Id, answer: Str) { deck.cards[id].mark.answer = answer }

// As if the card had been saved before there were contexts.
pub fn forget_context(edit deck: Deck, id: Id) { deck.cards[id].mark.context = none }

// `by_place` goes in the order of the notes, and also gives the last part of each card's context.
pub type View = by_id | by_place

// Each card in the notes, as its id and its answer, with a star if it's new.
pub fn summary(deck: Deck, view: View = :by_id) -> Text {
  ids = match view {
    :by_id => deck.cards.keys().filter(id => deck.cards[id].is_in_notes)
    :by_place => deck.in_reading_order()
  }

  entries = ids.map(id => {
    Card { mark, progress, .. } = deck.cards[id]
    under = if view == :by_place { "{(mark.context else []).last() else ""}:" } else { "" }
    "{id}={under}{mark.answer}{if progress.state is :new { "*" } else { "" }}"
  })

  entries.join(" ")
}

// Answers all that the day has room for, and returns the answers.
pub fn study(edit deck: Deck, on: Int, grade: Grade = :good) -> ignorable Text {
  deck.queue(day(on))
    .map(id => {
      shown = copy deck.cards[id]
      expect deck.ask(id, day(on)) and deck.answer(id, shown, grade, day(on))
      copy shown.mark.answer
    })
    .join(" ")
}

pub fn deck_of(text: Str, new_per_day: Size = 10) -> Deck {
  var deck = Deck { new_per_day }
  edit_notes(edit deck, text)
  deck
}

test "a card that's cut now and pasted later keeps its history" {
  var deck = studied("The port is <80>.")
  expect edit_notes(edit deck, "") == Changes { gone: 1 }
  expect edit_notes(edit deck, "", "The port is <443>.") == Changes { added: 1 }
  expect edit_notes(edit deck, "The port is <80>.", "The port is <443>.") == Changes { returned: 1 }
  expect summary(deck) == "1=80 2=443*"
}

test "a copy of a card is the same card" {
  var deck = studied("We use <Go>.")
  expect edit_notes(edit deck, "We use <Go>.", "We use <Go>.") == Changes {}
  expect edit_notes(edit deck, "", "We use <Go>.") == Changes {}
  expect summary(deck) == "1=Go"
}

test "marking another phrase leaves a card alone" {
  var deck = studied("We run <Go> on Linux.")
  expect edit_notes(edit deck, "We run <Go> on <Linux>.") == Changes { added: 1 }
}

test "a deleted card that was never answered is forgotten" {
  var deck = Deck()
  edit_notes(edit deck, "We use <Go>.")
  edit_notes(edit deck, "")
  expect deck.cards.is_empty()
}

test "blanks of one sentence are asked on different days" {
  var deck = deck_of("We run <Go> on <Linux> in <Ohio>. Ask <Ann>.")
  expect List.filled_by(5, on => study(edit deck, on))
    == ["Go Ann", "Linux", "Go Ann", "Linux", "Ohio"]
}

test "questions that read the same don't wait for each other" {
  var deck = deck_of("Q: Port?\nA: 80\n\nQ: Port?\nA: 22")
  expect study(edit deck, 0) == "80 22" and study(edit deck, 2) == "80 22"
}

test "a blank that keeps failing doesn't shut out the others" {
  var deck = studied("We run <Go> on <Linux>.")
  expect List.filled_by(4, on => study(edit deck, on + 2, :again)) == ["Go", "Linux", "Go", "Linux"]
}

test "a question that was shown counts, even with no answer" {
  var deck = deck_of("We run <Go> on <Linux>. Ask <Ann>. Tell <Bob>.", new_per_day: 2)
  expect deck.ask(2, day(0)) and not deck.ask(1, day(0))
  expect study(edit deck, 0) == "Linux Ann"
}

test "deleting or restarting today's new cards makes no room for more" {
  var deck = deck_of("Use <Go>. Ask <Ann>. Tell <Bob>.", new_per_day: 2)
  expect study(edit deck, 0) == "Go Ann"
  edit_notes(edit deck, "Use <Rust>. Tell <Bob>.")
  expect study(edit deck, 0) == ""
  expect study(edit deck, 1) == "Rust Bob"
}

test "changing an answer and changing it back makes no room for another new card" {
  var deck = deck_of("Use <Go>.", new_per_day: 1)
  expect study(edit deck, 0) == "Go"
  edit_notes(edit deck, "Use <Rust>.")
  edit_notes(edit deck, "Use <Go>.")
  expect study(edit deck, 0) == "" and study(edit deck, 1) == "Go"
}

test "a day's limits hold when the date comes back to it" {
  var deck = deck_of("Use <Go>. Ask <Ann>. Tell <Bob>.", new_per_day: 1)
  expect study(edit deck, 1) == "Go" and study(edit deck, 0) == "Ann" and study(edit deck, 1) == ""
}

test "cards that were answered under a wrong clock aren't put away" {
  var deck = deck_of("Use <Go>.")
  expect study(edit deck, 9000) == "Go"
    and study(edit deck, 0) == "Go"
    and study(edit deck, 1) == ""
}

test "an answer to a card that has changed since it was shown isn't recorded" {
  var deck = deck_of("Use <Go>. Ask <Ann>.")
  shown = copy deck.cards
  edit_notes(edit deck, "Use <Rust>. Ask <Ann>.")
  expect not deck.answer(1, shown[1], :good, day(0))
  expect deck.answer(2, shown[2], :good, day(0)) and not deck.answer(2, shown[2], :easy, day(0))
}

test "a question that's answered after midnight keeps its sentence for that day too" {
  var deck = deck_of("We run <Go> on <Linux>.")
  expect deck.ask(1, day(0)) and deck.answer(1, copy deck.cards[1], :good, day(1))
  expect study(edit deck, 1) == ""
}

test "only the last few days are logged" {
  var deck = deck_of("Use <Go>.")
  for on in 0..20 { expect deck.ask(1, day(on)) }
  expect deck.days.keys() == day(13).through(day(19))
}

test "a saved deck remembers the order in which its days began" {
  var deck = deck_of("Use <Go>.")
  for on in [5, 1, 3] { expect deck.ask(1, day(on)) }
  saved = json.decode_saved<Deck>(json.encode(deck))
  expect saved == deck and saved.days.keys() == [day(5), day(1), day(3)]
}

test "editing a sentence doesn't free its other blanks on the same day" {
  var deck = deck_of("The billing service runs <Go> on <Linux>.")
  expect study(edit deck, 0) == "Go"
  if each(false, true) { edit_notes(edit deck, "") }
  edit_notes(
    edit deck,
    "",
    each(
      "The billing service runs <Go> on <Linux>.",
      "Our billing service is <Go> under <Linux>.",
      "The billing service runs Go on <Linux>.",
      "Our <billing> service is in Go on Linux.",
      "The billing service runs <Rust> on <BSD>.",
    ),
  )
  expect study(edit deck, 0) == ""
  expect study(edit deck, 1) != ""
}

test "a sentence that's rewritten from scratch is traced through its cards" {
  var deck = deck_of("The billing service runs <Go> on <Linux>.")
  expect study(edit deck, 0) == "Go"
  edit_notes(edit deck, "Payments are hosted under <Linux> and written in <Rust>.")
  expect study(edit deck, 0) == ""
}

test "a corrected blank is asked again that day, and its neighbor still waits" {
  var deck = deck_of("We run <Go> on <Linux>.")
  expect study(edit deck, 0) == "Go"
  edit_notes(edit deck, "We run <Rust> on <Linux>.")
  expect study(edit deck, 0) == "Rust"
}

test "a similar sentence that's added is its own sentence" {
  var deck = deck_of("Staging servers run in <Ohio>.")
  expect study(edit deck, 0) == "Ohio"
  edit_notes(edit deck, "Staging servers run in <Ohio>. Production servers run in <Oregon>.")
  expect study(edit deck, 0) == "Oregon"
}

test "mending one entry of a word list doesn't hold back those that are added with it" {
  var deck = deck_of("- The German word for dog is <Hund>")
  expect study(edit deck, 0) == "Hund"
  edit_notes(edit deck, "- The German word for a dog is <Hund>\n- The German word for cow is <Kuh>")
  expect study(edit deck, 0) == "Kuh"
}

// What an edit does to one entry of a list whose entries share most of their words.
type EntryEdit = keep | reword | reword_and_change | cut | add

test "an edit holds back no more sentences than were asked" (
  edits: List<EntryEdit>,
  asked: List<Bool>,
) {
  var before = "", after = ""
  for index, it in edits {
    entry = "- The German word for thing{index} is <Ding{index}>\n"
    if it != :add { before.add(entry) }
    after.add(match it {
      :keep | :add => entry
      :reword => entry.replace("The", "One")
      :reword_and_change => entry.replace("The", "One").replace("Ding", "Sache")
      :cut => ""
    })
  }

  var deck = deck_of(before, new_per_day: 2 * edits.size)
  ids = deck.cards.keys().filter(id => asked.get(id - 1) == true)
  subjects = ids.map(id => " {deck.cards[id].mark.sentence.words().get(4) else ""} ")
  for id in ids { expect deck.ask(id, day(0)) }
  edit_notes(edit deck, after)
  held_back = deck.in_reading_order().size - deck.queue(day(0)).size
  expect held_back <= edits.count(it => it is :cut | :reword_and_change) and held_back <= ids.size

  // An entry that was asked is still known, even with a new wording and a new answer.
  for id in deck.queue(day(0)) {
    expect not subjects.any(subject => deck.cards[id].mark.sentence.contains(subject))
      or ids.has(id)
  }
}

fn Deck.due_counts(self, from: Int) -> List<Int> {
  List.filled_by(
    8,
    offset => @cards.count((_, card) => card.progress.state == :due(day(from + offset))),
  )
}

test "a backlog is spread at ten a day, or evenly over a week" {
  (size, expected) = each(
    (10, [10, 0, 0, 0, 0, 0, 0, 0]),
    (25, [10, 10, 5, 0, 0, 0, 0, 0]),
    (200, [29, 29, 29, 29, 29, 29, 26, 0]),
  )
  var deck = studied(many_facts(size))
  expect (deck.spread_backlog(day(30)) is none) == (size == 10)
  expect deck.due_counts(30) == expected
  expect deck.spread_backlog(day(30)) is none and deck.due_counts(30) == expected
}

test "cards that are due today aren't a backlog" {
  var deck = studied(many_facts(25))
  expect deck.spread_backlog(day(2)) is none and deck.queue(day(2)).size == 25
}

test "the cards closest to being forgotten come back first" {
  var deck = studied(many_facts(12))
  for id in [1, 2] { grade_directly(edit deck, id, :easy, on: 2) }
  expect deck.spread_backlog(day(30)) == Spread { cards: 12, days: 2 }
  expect study(edit deck, 30) == "3 4 5 6 7 8 9 10 11 12" and study(edit deck, 31) == "1 2"
}

test "a backlog that was spread under a wrong clock isn't put away" {
  var deck = studied(many_facts(25))
  _ = deck.spread_backlog(day(9000))
  expect deck.queue(day(1)).is_empty() and deck.queue(day(2)).size == 25
  expect deck.spread_backlog(day(30)) == Spread { cards: 25, days: 3 }
}

test "a backlog stays spread when travel turns the date back" {
  var deck = studied(many_facts(70))
  _ = deck.spread_backlog(day(30))
  expect deck.queue(day(29)).is_empty()
}

test "a copy in another context is another card, whose sentence takes the same turn" {
  var deck = deck_of("# A\nOwner: <Ann>\n# B\nOwner: <Ann>\n# A\nOwner: <Ann>")
  expect summary(deck, :by_place) == "1=A:Ann* 2=B:Ann*"
  expect deck.queue(day(0)) == [1] and study(edit deck, 0) == "Ann" and deck.queue(day(1)) == [2]
}

test "the blanks of a list with a lone item are asked on different days" {
  var deck =
    deck_of("To ship:\n1. <Tag>\n   - Ask <Ann>\n2. Press <Go>\n\n   Tell <Bob>.\n3. <Test>")
  expect List.filled_by(2, on => study(edit deck, on)) == ["Tag Ann", "Go"]
  expect deck_of("To ship:\n1. Use <tags>\n2. Press <Go>").queue(day(0)) == [1, 2]
}

test "a sentence in a list with a lone item still takes one turn with its copies elsewhere" {
  (listed, plain) = ("# A\n- Run <Go> on <Linux>\n- <Tag>\n", "# B\nRun <Go> on <Linux>\n")
  var deck = deck_of(each(listed + plain, plain + listed))
  expect not study(edit deck, 0).contains("Linux") and deck.days[day(0)].new_cards.size <= 2
  expect deck_of("# A\n- <Tag>\n- <Test>\n# B\n- <Build>\n- <Test>").queue(day(0)) == [1, 3]
}

test "a card that's in two lists takes the turns of both" {
  var deck = Deck()
  edit_notes(edit deck, "# A\n- Press <Go>\n{each("", "- <Tag>")}", "# A\n- <Test>\n- Press <Go>")
  expect study(edit deck, 0) == "Go"
}

test "editing a list doesn't free its other blanks on the same day" {
  var deck = deck_of("To ship:\n1. <Tag>\n2. Test\n3. Press <Go>")
  expect study(edit deck, 0) == "Tag"
  if each(false, true) { edit_notes(edit deck, "") }
  edit_notes(
    edit deck,
    each(
      "To ship:\n1. <Merge>\n2. <Tag>\n3. <Test>\n4. Press <Go>",
      "To ship:\n- <Test>\n- Press <Go>",
      "To ship:\n1. Tag\n2. <Test>\n3. Press Go",
      "Steps:\n1. Tag it\n2. <Test>\n3. Press Go",
      "To ship:\n- <Merge>\n- <Sign>",
      "Steps:\n- <Merge>\n- <Sign>\n- <Wait>\n- <Tag>",
    ),
  )
  expect study(edit deck, 0) == "" and study(edit deck, 1) != ""
}

test "adding a lone item to a list that has been asked from frees no blank that day" {
  var deck = deck_of("To ship:\n- Press <Go>")
  expect study(edit deck, 0) == "Go"
  edit_notes(edit deck, "To ship:\n- <Tag>\n- {each("Press <Go>", "<Press> Go", "<Press> Go now")}")
  expect study(edit deck, 0) == ""
}

test "a list that's answered after midnight has had that day's turn too" {
  var deck = deck_of("To ship:\n- <Tag>\n- <Test>")
  expect deck.ask(1, day(0)) and deck.answer(1, copy deck.cards[1], :good, day(1))
  expect study(edit deck, 1) == ""
}

test "a list that's answered after midnight has had its turn, whoever took the sentence's" {
  var deck = deck_of("# A\n- <Tag>\n- <Test>\n# B\n<Tag>")
  expect deck.ask(1, day(0)) and deck.ask(3, day(1))
  expect deck.answer(1, copy deck.cards[1], :good, day(1)) and deck.queue(day(1)) == [3]
}

// Undoes all that it can, and returns the cards' ids.
fn Deck.undo_all(edit self, on: Int) -> ignorable List<Id> {
  var ids = List<Id>()
  while @undo(day(on)) is some(graded) { ids.push(graded.id) }
  ids
}

test "undo takes back today's grades from the last to the first, and no earlier day's" {
  var deck = deck_of("Use <Go>. Ask <Ann>. Tell <Bob>.")
  for id in [2, 3, 1] { expect deck.answer(id, copy deck.cards[id], :good, day(0)) }
  expect deck.undo_all(1) == []
  expect deck.undo_all(0) == [1, 3, 2] and summary(deck) == "1=Go* 2=Ann* 3=Bob*"
  expect study(edit deck, 0) == "Go Ann Bob" and study(edit deck, 2) == "Go Ann Bob"
  expect deck.undo_all(2) == [3, 2, 1]
}

test "a day's grades can be undone when the date comes back to it, unless they've been followed" {
  var deck = deck_of("Use <Go>. Ask <Ann>.")
  study(edit deck, 0)
  expect deck.answer(2, copy deck.cards[2], :good, day(9000))
  expect deck.undo_all(0) == [1]
}

test "undoing a grade and giving another is like giving that one first" (
  earlier: List<Grade>,
  wrong: List<Grade>,
  meant: Grade,
) {
  var deck = deck_of("Use <Go>."), today = 0
  for grade in earlier.first_items(12) {
    study(edit deck, today, grade)
    today += 2 * deck.cards[1].progress.gap
    _ = deck.resume(1, day(today))
  }

  var direct = copy deck
  study(edit direct, today, meant)
  for grade in wrong {
    expect study(edit deck, today, grade) == "Go" and deck.undo_all(today) == [1]
  }

  expect study(edit deck, today, meant) == "Go"
    and deck.cards[1].progress == direct.cards[1].progress
}

test "an undone new card is asked again, and makes no room for another or for its sibling" {
  var deck = deck_of("We run <Go> on <Linux>. Ask <Ann>.", new_per_day: 1)
  expect study(edit deck, 0) == "Go" and deck.undo_all(0) == [1]
  deck.set_new_per_day(each(0, 1))
  expect study(edit deck, 0) == "Go" and deck.undo_all(0) == [1]
  deck.set_new_per_day(2)
  expect study(edit deck, 0) == "Go Ann"
}

test "a restarted card that's graded and undone is asked again, though the limit is used up" {
  var deck = deck_of("Use <Go>. Ask <Ann>.", new_per_day: 1)
  study(edit deck, 0)
  edit_notes(edit deck, "Use <Rust>. Ask <Ann>.", on: 1)
  expect study(edit deck, 1) == "Rust" and deck.undo_all(1) == [1] and study(edit deck, 1) == "Rust"
}

test "an undone new card is asked again, even if its answer has been wrapped differently" {
  var deck = deck_of("Q: Port?\nA: It is 80. Or 443.", new_per_day: 1)
  study(edit deck, 0)
  edit_notes(edit deck, "Q: Port?\nA: It is\n80. Or 443.")
  expect deck.undo_all(0) == [1] and deck.queue(day(0)) == [1]
}

test "an undone card isn't put off with a backlog" {
  var deck = studied(many_facts(25))
  expect deck.ask(25, day(30)) and deck.answer(25, copy deck.cards[25], :again, day(30))
  expect deck.undo_all(30) == [25] and deck.spread_backlog(day(30)) == Spread { cards: 24, days: 3 }
  expect deck.queue(day(30)).has(25)
}

test "undo passes over a card that has been resumed, but not its next grade" {
  var deck = deck_of("Use <Go>. Ask <Ann>.")
  for on in 0..5 { study(edit deck, on, :again) }
  expect deck.resume(2, day(4))
  resumed = deck.cards[2].progress
  is_answered_again = each(false, true)
  if is_answered_again { expect study(edit deck, 4) == "Ann" }
  expect deck.undo_all(4) == if is_answered_again { [2, 1][..] } else { [1][..] }
  expect deck.cards[2].progress == resumed and deck.cards[1].progress.misses == 4
}

test "undo doesn't give a restarted card its old schedule" {
  var deck = studied("Use <Go>. Ask <Ann>.")
  study(edit deck, 2)
  edit_notes(edit deck, "Use <Go>. Ask <Bob>.", on: 2)
  if each(false, true) { edit_notes(edit deck, "Use <Go>. Ask <Ann>.", on: 2) }
  expect deck.undo_all(2) == [1] and deck.cards[2].progress == Progress {}
}

test "undo follows a card that has been reworded, moved or cut" {
  var deck = studied("We deploy on <Tuesday>.")
  study(edit deck, 2, :again)
  edited = each("We deploy on <Tuesday>.", "# Ops\nDeploys are on <Tuesday>.")
  edit_notes(edit deck, "", each("", edited), on: 2)
  expect deck.undo_all(2) == [1]
  edit_notes(edit deck, "", edited, on: 2)
  expect deck.cards[1].progress == Progress { state: :due(day(2)), gap: 2 }
  expect study(edit deck, 2) == "Tuesday"
}

test "an undone card waits if an edit has joined it to another that was asked" {
  var deck = deck_of("We run <Go>. We run on <Linux>.")
  expect study(edit deck, 0) == "Go Linux"
  edit_notes(edit deck, "We run <Go> on <Linux>.")
  expect deck.undo_all(0) == [2, 1] and study(edit deck, 0) == "Go"
}

test "a new card that was left open overnight needs a place in the day that it's undone on" {
  var deck = deck_of("Use <Go>. Ask <Ann>.", new_per_day: 1)
  expect deck.ask(1, day(0)) and deck.answer(1, copy deck.cards[1], :good, day(1))
  expect study(edit deck, 1) == "Ann"
    and deck.undo_all(1) == [2, 1]
    and study(edit deck, 1) == "Ann"
}

test "a copy whose grade was undone keeps its own history" {
  var deck = studied("# Inbox\nPort: <80>")
  edit_notes(edit deck, "# Inbox\nPort: <80>", "# Staging\nPort: <80>")
  expect study(edit deck, 1) == "80" and deck.undo_all(1) == [2]
  expect edit_notes(edit deck, "", "# Staging\nPort: <80>") == Changes { gone: 1 }
  expect summary(deck, :by_place) == "2=Staging:80*" and deck.cards[2].history.size == 2
}

test "ticking frees no other item that day, and an item's new answer still restarts it" {
  var deck = deck_of("Tasks:\n- [ ] <Laptop>\n- [ ] <Badge>\n- [ ] <Desk>")
  expect study(edit deck, 0) == "Laptop"
  edit_notes(edit deck, "Tasks:\n- [x] <Laptop>\n- [ ] <Badge>\n- [ ] <Desk>")
  expect study(edit deck, 0) == "" and study(edit deck, 1) == "Badge"
  edit_notes(edit deck, "Tasks:\n- [ ] <Laptop>\n- [x] <Key>\n- [x] <Desk>")
  expect summary(deck) == "1=Laptop 2=Key* 3=Desk*"
}
