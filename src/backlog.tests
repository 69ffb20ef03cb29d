import ./deck { Deck, grade_directly, studied, study }
import ./helpers { day, many_facts }

fn Deck.due_counts(self, from: Int) -> List<Int> {
  List.filled_by(
    8,
    offset => @cards.count((_, card) => card.progress.state == :due(day(from + offset))),
  )
}

test "a backlog is spread at ten a day, or evenly over a week" {
  (size, expected) = each(
    (10, [10, 0, 0, 0, 0, 0, 0, 0]),
    (25, [10, 10, 5, 0, 0, 0, 0, 0]),
    (200, [29, 29, 29, 29, 29, 29, 26, 0]),
  )
  var deck = studied(many_facts(size))
  expect (deck.spread_backlog(day(30)) is none) == (size == 10)
  expect deck.due_counts(30) == expected
  expect deck.spread_backlog(day(30)) is none and deck.due_counts(30) == expected
}

test "cards that are due today aren't a backlog" {
  var deck = studied(many_facts(25))
  expect deck.spread_backlog(day(2)) is none and deck.queue(day(2)).size == 25
}

test "the cards closest to being forgotten come back first" {
  var deck = studied(many_facts(12))
  for id in [1, 2] { grade_directly(edit deck, id, :easy, on: 2) }
  expect deck.spread_backlog(day(30)) == Spread { cards: 12, days: 2 }
  expect study(edit deck, 30) == "3 4 5 6 7 8 9 10 11 12" and study(edit deck, 31) == "1 2"
}

test "a backlog that was spread under a wrong clock isn't put away" {
  var deck = studied(many_facts(25))
  _ = deck.spread_backlog(day(9000))
  expect deck.queue(day(1)).is_empty() and deck.queue(day(2)).size == 25
  expect deck.spread_backlog(day(30)) == Spread { cards: 25, days: 3 }
}

test "a backlog stays spread when travel turns the date back" {
  var deck = studied(many_facts(70))
  _ = deck.spread_backlog(day(30))
  expect deck.queue(day(29)).is_empty()
}
