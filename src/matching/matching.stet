// Guesses which card an edited mark belongs to, since the notes hold no ids.
//
// Each pass tries one explanation of the edit, and pairs the cards and marks that it fits. The
// later passes only get what's left, so their order matters. A pass's module says which rule it
// serves:
// - `moves` and `rewordings` pair a card with its own answer, so that it keeps its history.
// - `restarts` pairs it with another answer, so that it starts again.
// - `earlier_releases` keeps the history of a card that was saved when notes were read differently.
// - `swaps` keeps a history from following its answer to another fact.
import ../cards { Card, Id }
import ../marks { Mark, Survey }
import ./earlier_releases
import ./matcher { Matcher }
import ./moves
import ./restarts { CommonPrompts }
import ./rewordings
import ./swaps

// `unpaired` are the cards that aren't among the `marks` as they were, and `free` are the marks
// that no card has.
pub fn follow_edits(
  cards: Map<Id, Card>,
  marks: [Mark],
  survey: Survey,
  take unpaired: List<Id>,
  take free: List<Mark>,
) -> Map<Id, Mark> {
  if unpaired.is_empty() or free.is_empty() { return Map() }
  var matcher = Matcher(cards, marks, survey, unpaired, free)

  // 1. The card is only read, spaced, wrapped or ticked differently.
  earlier_releases.pair_recut(edit matcher)
  moves.pair_respaced(edit matcher)
  unedited = Set.of(matcher.followed.keys())

  // 2. Its table's columns were reordered. That may make one row read as another did, which the
  // next step would take for a new answer.
  moves.pair_cells_in_place(edit matcher)
  common = CommonPrompts(matcher, marks)

  // 3. It got a new answer where it stands. This comes before the moves, or answers that traded
  // contexts would pass as moved.
  restarts.pair_replaced(edit matcher, :context)

  // 4. It was moved. The cards that were in the notes at the last command choose first.
  moves.pair_moved_cells(edit matcher)
  for is_in_notes in [true, false] {
    earlier_releases.pair_first_copies(edit matcher, is_in_notes)
    moves.pair_moved(edit matcher, is_in_notes)
  }

  // 5. It got a new answer, which only the moves have shown: a neighbor with its prompt has left,
  // so step 3 is tried again, or its context was renamed. This comes before the rewordings, or
  // swapped answers would pass as reworded.
  restarts.pair_replaced(edit matcher, :context)
  restarts.pair_renamed(edit matcher)

  // 6. It was reworded.
  rewordings.pair_reworded(edit matcher)

  // 7. It's a lone item whose answer is nowhere now, and another has its place in the list.
  restarts.pair_lone_items(edit matcher)

  // 8. Cards that left the notes earlier get what remains. Some are outdated versions of others, so
  // here a restart comes last.
  rewordings.pair_returned(edit matcher, common)
  restarts.pair_leftovers(edit matcher, common)

  // 9. Two cards that passed as moved or reworded may have traded answers after all.
  swaps.restart_trades(edit matcher, unedited)
  matcher.followed
}
