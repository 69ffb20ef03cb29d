// Taking back a grade.
import ./backlog { Spread }
import ./cards { Id }
import ./deck { Changes, Deck, deck_of, edit_notes, studied, study, summary }
import ./helpers { day, many_facts }
import ./schedule { Grade, Progress }

// Undoes all that it can, and returns the cards' ids.
fn Deck.undo_all(edit self, on: Int) -> ignorable List<Id> {
  var ids = List<Id>()
  while @undo(day(on)) is some(graded) { ids.push(graded.id) }
  ids
}

test "undo takes back today's grades from the last to the first, and no earlier day's" {
  var deck = deck_of("Use <Go>. Ask <Ann>. Tell <Bob>.")
  for id in [2, 3, 1] { expect deck.answer(id, copy deck.cards[id], :good, day(0)) }
  expect deck.undo_all(1) == []
  expect deck.undo_all(0) == [1, 3, 2] and summary(deck) == "1=Go* 2=Ann* 3=Bob*"
  expect study(edit deck, 0) == "Go Ann Bob" and study(edit deck, 2) == "Go Ann Bob"
  expect deck.undo_all(2) == [3, 2, 1]
}

test "a day's grades can be undone when the date comes back to it, unless they've been followed" {
  var deck = deck_of("Use <Go>. Ask <Ann>.")
  study(edit deck, 0)
  expect deck.answer(2, copy deck.cards[2], :good, day(9000))
  expect deck.undo_all(0) == [1]
}

test "undoing a grade and giving another is like giving that one first" (
  earlier: List<Grade>,
  wrong: List<Grade>,
  meant: Grade,
) {
  var deck = deck_of("Use <Go>."), today = 0
  for grade in earlier.first_items(12) {
    study(edit deck, today, grade)
    today += 2 * deck.cards[1].progress.gap
    _ = deck.resume(1, day(today))
  }

  var direct = copy deck
  study(edit direct, today, meant)
  for grade in wrong {
    expect study(edit deck, today, grade) == "Go" and deck.undo_all(today) == [1]
  }

  expect study(edit deck, today, meant) == "Go"
    and deck.cards[1].progress == direct.cards[1].progress
}

test "an undone new card is asked again, and makes no room for another or for its sibling" {
  var deck = deck_of("We run <Go> on <Linux>. Ask <Ann>.", new_per_day: 1)
  expect study(edit deck, 0) == "Go" and deck.undo_all(0) == [1]
  deck.set_new_per_day(each(0, 1))
  expect study(edit deck, 0) == "Go" and deck.undo_all(0) == [1]
  deck.set_new_per_day(2)
  expect study(edit deck, 0) == "Go Ann"
}

test "a restarted card that's graded and undone is asked again, though the limit is used up" {
  var deck = deck_of("Use <Go>. Ask <Ann>.", new_per_day: 1)
  study(edit deck, 0)
  edit_notes(edit deck, "Use <Rust>. Ask <Ann>.", on: 1)
  expect study(edit deck, 1) == "Rust" and deck.undo_all(1) == [1] and study(edit deck, 1) == "Rust"
}

test "an undone new card is asked again, even if its answer has been wrapped differently" {
  var deck = deck_of("Q: Port?\nA: It is 80. Or 443.", new_per_day: 1)
  study(edit deck, 0)
  edit_notes(edit deck, "Q: Port?\nA: It is\n80. Or 443.")
  expect deck.undo_all(0) == [1] and deck.queue(day(0)) == [1]
}

test "an undone card isn't put off with a backlog" {
  var deck = studied(many_facts(25))
  expect deck.ask(25, day(30)) and deck.answer(25, copy deck.cards[25], :again, day(30))
  expect deck.undo_all(30) == [25] and deck.spread_backlog(day(30)) == Spread { cards: 24, days: 3 }
  expect deck.queue(day(30)).has(25)
}

test "undo passes over a card that has been resumed, but not its next grade" {
  var deck = deck_of("Use <Go>. Ask <Ann>.")
  for on in 0..5 { study(edit deck, on, :again) }
  expect deck.resume(2, day(4))
  resumed = deck.cards[2].progress
  is_answered_again = each(false, true)
  if is_answered_again { expect study(edit deck, 4) == "Ann" }
  expect deck.undo_all(4) == if is_answered_again { [2, 1][..] } else { [1][..] }
  expect deck.cards[2].progress == resumed and deck.cards[1].progress.misses == 4
}

test "undo doesn't give a restarted card its old schedule" {
  var deck = studied("Use <Go>. Ask <Ann>.")
  study(edit deck, 2)
  edit_notes(edit deck, "Use <Go>. Ask <Bob>.", on: 2)
  if each(false, true) { edit_notes(edit deck, "Use <Go>. Ask <Ann>.", on: 2) }
  expect deck.undo_all(2) == [1] and deck.cards[2].progress == Progress {}
}

test "undo follows a card that has been reworded, moved or cut" {
  var deck = studied("We deploy on <Tuesday>.")
  study(edit deck, 2, :again)
  edited = each("We deploy on <Tuesday>.", "# Ops\nDeploys are on <Tuesday>.")
  edit_notes(edit deck, "", each("", edited), on: 2)
  expect deck.undo_all(2) == [1]
  edit_notes(edit deck, "", edited, on: 2)
  expect deck.cards[1].progress == Progress { state: :due(day(2)), gap: 2 }
  expect study(edit deck, 2) == "Tuesday"
}

test "an undone card waits if an edit has joined it to another that was asked" {
  var deck = deck_of("We run <Go>. We run on <Linux>.")
  expect study(edit deck, 0) == "Go Linux"
  edit_notes(edit deck, "We run <Go> on <Linux>.")
  expect deck.undo_all(0) == [2, 1] and study(edit deck, 0) == "Go"
}

test "a new card that was left open overnight needs a place in the day that it's undone on" {
  var deck = deck_of("Use <Go>. Ask <Ann>.", new_per_day: 1)
  expect deck.ask(1, day(0)) and deck.answer(1, copy deck.cards[1], :good, day(1))
  expect study(edit deck, 1) == "Ann"
    and deck.undo_all(1) == [2, 1]
    and study(edit deck, 1) == "Ann"
}

test "a copy whose grade was undone keeps its own history" {
  var deck = studied("# Inbox\nPort: <80>")
  edit_notes(edit deck, "# Inbox\nPort: <80>", "# Staging\nPort: <80>")
  expect study(edit deck, 1) == "80" and deck.undo_all(1) == [2]
  expect edit_notes(edit deck, "", "# Staging\nPort: <80>") == Changes { gone: 1 }
  expect summary(deck, :by_place) == "2=Staging:80*" and deck.cards[2].history.size == 2
}
