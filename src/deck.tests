// The helpers at the top are shared by every test that works on a deck.
import ./helpers { day, notes_in }

pub fn edit_notes(edit deck: Deck, a: Str, b: Str = "", on: Int = 0) -> ignorable Changes {
  found = notes_in(a, b)
  deck.follow_notes(found.marks, found.survey, day(on))
}

// A deck whose cards have all been answered.
pub fn studied(a: Str, b: Str = "") -> Deck {
  var deck = Deck()
  edit_notes(edit deck, a, b)
  for _, edit card in deck.cards { card.answer(:good, day(0)) }

  deck
}

// Answers the card behind the deck's back, and so takes no turn and logs no grade.
pub fn grade_directly(edit deck: Deck, id: Id, grade: Grade, on: Int) {
  deck.cards[id].answer(grade, day(on))
}

pub fn set_answer(edit deck: Deck, id: Id, answer: Str) { deck.cards[id].mark.answer = answer }

// As if the card had been saved before there were contexts.
pub fn forget_context(edit deck: Deck, id: Id) { deck.cards[id].mark.context = none }

// `by_place` goes in the order of the notes, and also gives the last part of each card's context.
pub type View = by_id | by_place

// Each card in the notes, as its id and its answer, with a star if it's new.
pub fn summary(deck: Deck, view: View = :by_id) -> Text {
  ids = match view {
    :by_id => deck.cards.keys().filter(id => deck.cards[id].is_in_notes)
    :by_place => deck.in_reading_order()
  }

  entries = ids.map(id => {
    Card { mark, progress, .. } = deck.cards[id]
    under = if view == :by_place { "{(mark.context else []).last() else ""}:" } else { "" }
    "{id}={under}{mark.answer}{if progress.state is :new { "*" } else { "" }}"
  })

  entries.join(" ")
}

// Answers all that the day has room for, and returns the answers.
pub fn study(edit deck: Deck, on: Int, grade: Grade = :good) -> ignorable Text {
  deck.queue(day(on))
    .map(id => {
      shown = copy deck.cards[id]
      expect deck.ask(id, day(on)) and deck.answer(id, shown, grade, day(on))
      copy shown.mark.answer
    })
    .join(" ")
}

pub fn deck_of(text: Str, new_per_day: Size = 10) -> Deck {
  var deck = Deck { new_per_day }
  edit_notes(edit deck, text)
  deck
}

test "a card that's cut now and pasted later keeps its history" {
  var deck = studied("The port is <80>.")
  expect edit_notes(edit deck, "") == Changes { gone: 1 }
  expect edit_notes(edit deck, "", "The port is <443>.") == Changes { added: 1 }
  expect edit_notes(edit deck, "The port is <80>.", "The port is <443>.") == Changes { returned: 1 }
  expect summary(deck) == "1=80 2=443*"
}

test "a copy of a card is the same card" {
  var deck = studied("We use <Go>.")
  expect edit_notes(edit deck, "We use <Go>.", "We use <Go>.") == Changes {}
  expect edit_notes(edit deck, "", "We use <Go>.") == Changes {}
  expect summary(deck) == "1=Go"
}

test "marking another phrase leaves a card alone" {
  var deck = studied("We run <Go> on Linux.")
  expect edit_notes(edit deck, "We run <Go> on <Linux>.") == Changes { added: 1 }
}

test "a deleted card that was never answered is forgotten" {
  var deck = Deck()
  edit_notes(edit deck, "We use <Go>.")
  edit_notes(edit deck, "")
  expect deck.cards.is_empty()
}

test "an answer to a card that has changed since it was shown isn't recorded" {
  var deck = deck_of("Use <Go>. Ask <Ann>.")
  shown = copy deck.cards
  edit_notes(edit deck, "Use <Rust>. Ask <Ann>.")
  expect not deck.answer(1, shown[1], :good, day(0))
  expect deck.answer(2, shown[2], :good, day(0)) and not deck.answer(2, shown[2], :easy, day(0))
}

test "blanks of one sentence are asked on different days" {
  var deck = deck_of("We run <Go> on <Linux> in <Ohio>. Ask <Ann>.")
  expect List.filled_by(5, on => study(edit deck, on))
    == ["Go Ann", "Linux", "Go Ann", "Linux", "Ohio"]
}

test "questions that read the same don't wait for each other" {
  var deck = deck_of("Q: Port?\nA: 80\n\nQ: Port?\nA: 22")
  expect study(edit deck, 0) == "80 22" and study(edit deck, 2) == "80 22"
}

test "a blank that keeps failing doesn't shut out the others" {
  var deck = studied("We run <Go> on <Linux>.")
  expect List.filled_by(4, on => study(edit deck, on + 2, :again)) == ["Go", "Linux", "Go", "Linux"]
}

test "a question that's answered after midnight keeps its sentence for that day too" {
  var deck = deck_of("We run <Go> on <Linux>.")
  expect deck.ask(1, day(0)) and deck.answer(1, copy deck.cards[1], :good, day(1))
  expect study(edit deck, 1) == ""
}

test "a copy in another context is another card, whose sentence takes the same turn" {
  var deck = deck_of("# A\nOwner: <Ann>\n# B\nOwner: <Ann>\n# A\nOwner: <Ann>")
  expect summary(deck, :by_place) == "1=A:Ann* 2=B:Ann*"
  expect deck.queue(day(0)) == [1] and study(edit deck, 0) == "Ann" and deck.queue(day(1)) == [2]
}

test "the blanks of a list with a lone item are asked on different days" {
  var deck =
    deck_of("To ship:\n1. <Tag>\n   - Ask <Ann>\n2. Press <Go>\n\n   Tell <Bob>.\n3. <Test>")
  expect List.filled_by(2, on => study(edit deck, on)) == ["Tag Ann", "Go"]
  expect deck_of("To ship:\n1. Use <tags>\n2. Press <Go>").queue(day(0)) == [1, 2]
}

test "a sentence in a list with a lone item still takes one turn with its copies elsewhere" {
  (listed, plain) = ("# A\n- Run <Go> on <Linux>\n- <Tag>\n", "# B\nRun <Go> on <Linux>\n")
  var deck = deck_of(each(listed + plain, plain + listed))
  expect not study(edit deck, 0).contains("Linux") and deck.days[day(0)].new_cards.size <= 2
  expect deck_of("# A\n- <Tag>\n- <Test>\n# B\n- <Build>\n- <Test>").queue(day(0)) == [1, 3]
}

test "a card that's in two lists takes the turns of both" {
  var deck = Deck()
  edit_notes(edit deck, "# A\n- Press <Go>\n{each("", "- <Tag>")}", "# A\n- <Test>\n- Press <Go>")
  expect study(edit deck, 0) == "Go"
}

test "a list that's answered after midnight has had that day's turn too" {
  var deck = deck_of("To ship:\n- <Tag>\n- <Test>")
  expect deck.ask(1, day(0)) and deck.answer(1, copy deck.cards[1], :good, day(1))
  expect study(edit deck, 1) == ""
}

test "a list that's answered after midnight has had its turn, whoever took the sentence's" {
  var deck = deck_of("# A\n- <Tag>\n- <Test>\n# B\n<Tag>")
  expect deck.ask(1, day(0)) and deck.ask(3, day(1))
  expect deck.answer(1, copy deck.cards[1], :good, day(1)) and deck.queue(day(1)) == [3]
}

test "a question that was shown counts, even with no answer" {
  var deck = deck_of("We run <Go> on <Linux>. Ask <Ann>. Tell <Bob>.", new_per_day: 2)
  expect deck.ask(2, day(0)) and not deck.ask(1, day(0))
  expect study(edit deck, 0) == "Linux Ann"
}

test "deleting or restarting today's new cards makes no room for more" {
  var deck = deck_of("Use <Go>. Ask <Ann>. Tell <Bob>.", new_per_day: 2)
  expect study(edit deck, 0) == "Go Ann"
  edit_notes(edit deck, "Use <Rust>. Tell <Bob>.")
  expect study(edit deck, 0) == ""
  expect study(edit deck, 1) == "Rust Bob"
}

test "changing an answer and changing it back makes no room for another new card" {
  var deck = deck_of("Use <Go>.", new_per_day: 1)
  expect study(edit deck, 0) == "Go"
  edit_notes(edit deck, "Use <Rust>.")
  edit_notes(edit deck, "Use <Go>.")
  expect study(edit deck, 0) == "" and study(edit deck, 1) == "Go"
}

test "a day's limits hold when the date comes back to it" {
  var deck = deck_of("Use <Go>. Ask <Ann>. Tell <Bob>.", new_per_day: 1)
  expect study(edit deck, 1) == "Go" and study(edit deck, 0) == "Ann" and study(edit deck, 1) == ""
}

test "cards that were answered under a wrong clock aren't put away" {
  var deck = deck_of("Use <Go>.")
  expect study(edit deck, 9000) == "Go"
    and study(edit deck, 0) == "Go"
    and study(edit deck, 1) == ""
}

test "only the last few days are logged" {
  var deck = deck_of("Use <Go>.")
  for on in 0..20 { expect deck.ask(1, day(on)) }
  expect deck.days.keys() == day(13).through(day(19))
}

test "a saved deck remembers the order in which its days began" {
  var deck = deck_of("Use <Go>.")
  for on in [5, 1, 3] { expect deck.ask(1, day(on)) }
  saved = json.decode_saved<Deck>(json.encode(deck))
  expect saved == deck and saved.days.keys() == [day(5), day(1), day(3)]
}
