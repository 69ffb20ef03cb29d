import ./helpers { day, marks_in }

// A card that was given these grades, one a day from day 0.
fn graded(grades: [Grade]) -> Card {
  var card = Card { mark: marks_in("Use <Go>.")[0] }
  for on, grade in grades { card.answer(grade, day(on)) }
  card
}

test "an undo makes a new card new again, and keeps the answer in its history" {
  var card = graded([:again])
  card.undo(Progress {}, day(0))
  expect card.progress == Progress {} and card.last_seen() is none
  expect card.history.map(event => event.what) == [:answered(:again), :undone]
}

test "however often it's graded and undone, a card is due today and was last seen before" {
  var card = graded([:again, :again, :again, :again])
  for grade in Grade.all {
    before = card.progress
    card.answer(grade, day(9))
    card.undo(before, day(9))
    expect card.progress == Progress { state: :due(day(9)), gap: 1, ease: 170, misses: 4 }
    expect card.last_seen() == day(3) and card.is_waiting(day(9))
  }
}

test "a grade that's undone under a wrong clock doesn't put the card away" {
  var card = graded([:good])
  before = card.progress
  card.answer(:easy, day(9000))
  card.undo(before, day(9000))
  expect card.due_date(day(1)) == day(2)
}
