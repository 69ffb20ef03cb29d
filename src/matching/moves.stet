// The passes for a card that asks just what it did, wherever it now stands. It keeps its history.
import ../cards { Card }
import ../marks { Mark }
import ./facts { context_without_boxes, fact, own_fact }
import ./matcher { Matcher, Pair, in_order }
import ./rows { cell_of, is_cell }
import ./swaps
import ./twins
import ./vacancies { Vacancies }

// Pairs the cards that are only spaced, wrapped or ticked differently.
pub fn pair_respaced(edit matcher: Matcher) {
  groups = matcher.groups(_ => true, mark => (fact(mark), context_without_boxes(mark)))
  matcher.settle(in_order(groups))
}

// Pairs the cards in tables with their marks in other columns of the same lines.
pub fn pair_cells_in_place(edit matcher: Matcher) {
  pair_cells(edit matcher, mark => (cell_of(mark), copy mark.place))
}

// The same, wherever their rows have gone.
pub fn pair_moved_cells(edit matcher: Matcher) { pair_cells(edit matcher, cell_of) }

fn pair_cells<K: Key + Copy>(edit matcher: Matcher, key: fn(Mark) -> K) {
  pairs = in_order(matcher.groups(card => is_cell(card.mark), key))
  matcher.settle(pairs.filter(((_, index)) => matcher.headers.tell_apart(matcher.marks[index])))
}

// Pairs the cards that were in the notes, or those that weren't, with their marks in other contexts
// and other lists.
pub fn pair_moved(edit matcher: Matcher, is_in_notes: Bool) {
  // A lone item stays in its own section if it can, however its list has changed.
  pair_by_key(
    edit matcher,
    card => card.is_in_notes == is_in_notes and card.mark.is_lone_item(),
    mark => (own_fact(mark), mark.section()),
  )

  // Otherwise it goes where its whole list has gone, and only then to any other list.
  pair_by_key(edit matcher, card => card.is_in_notes == is_in_notes, fact)
  pair_by_key(edit matcher, card => card.is_in_notes == is_in_notes, own_fact)
}

// Pairs eligible cards with marks that have the same key. Those that leave no choice go first,
// since they show where their neighbors have gone. The rest go by such clues, or else by their
// files, or else in the order of the notes.
fn pair_by_key<K: Key + Copy>(
  edit matcher: Matcher,
  is_eligible: fn(Card) -> Bool,
  key: fn(Mark) -> K,
) {
  groups = matcher.groups(is_eligible, key)
  if groups.is_empty() { return }
  vacancies = Vacancies(matcher.cards, matcher.ids, matcher.marks)
  sure = groups.filter(it => it.ids.size == 1 and it.indexes.size == 1)
  settle_unless_swapped(edit matcher, vacancies, in_order(sure))
  by_clues = twins.pairs_by_clues(matcher, matcher.groups(is_eligible, key))
  settle_unless_swapped(edit matcher, vacancies, by_clues)
  by_file = matcher.groups(is_eligible, mark => (key(mark), copy mark.place.file))
  settle_unless_swapped(edit matcher, vacancies, in_order(by_file))
  settle_unless_swapped(edit matcher, vacancies, in_order(matcher.groups(is_eligible, key)))
}

fn settle_unless_swapped(edit matcher: Matcher, vacancies: Vacancies, pairs: [Pair]) {
  matcher.settle(pairs.filter(((id, index)) => {
    swaps.allow_move(vacancies, matcher.headers, matcher.cards[id], matcher.marks[index])
  }))
}
