// Judges whether answers have been swapped. An answer that turns up somewhere else looks moved or
// reworded, but if it has gone to another fact, it mustn't take its card's history along.
//
// The plainest swap needs no judging. If nothing else has changed, each answer is a new one in the
// other's spot, and is found as that. For the rest, the passes ask here, and each kind of evidence
// has its own module:
// - `roles` sees an answer go to another part of its sentence, by the words around the blanks.
// - `rows` sees one go to another header in its row.
// - `vacancies` sees one go to a neighbor's prompt or context, as its own gets another answer.
// - `trades` sees two go to each other's facts as those are reworded, by which are more alike.
//
// The first three stop a pair from being made. The last takes pairs apart when the passes are done.
import ../cards { Card, Id }
import ../marks { Mark, key_of }
import ../wording { Wording, without_layout }
import ./matcher { Matcher }
import ./roles
import ./rows { Headers }
import ./trades { Move }
import ./vacancies { Vacancies }

// Whether the card may follow its answer to a mark that asks the same somewhere else.
pub fn allow_move(vacancies: Vacancies, headers: Headers, card: Card, mark: Mark) -> Bool {
  if card.mark.section() == mark.section() { return true }

  // Lone items in two lists may have traded places, though their prompts differ.
  not vacancies.show_it_stayed(card, mark)
    and not vacancies.show_a_context_shift(card, mark)
    and (card.mark.prompt == mark.prompt or not has_shifted(vacancies, card, mark))
    and not headers.are_crossed(card.mark, mark)
}

// Whether the answer now plays another blank's part in its row or its sentence, and so isn't just
// reworded. Headers are surer than words.
pub fn has_changed_role(headers: Headers, was: Mark, now: Mark) -> Bool {
  if headers.are_kept(was, now) { return false }
  if headers.are_crossed(was, now) { return true }
  was.role is some(before) and now.role is some(after) and roles.is_changed(before, after)
}

// Whether it has gone to a neighbor's prompt, which is no rewording either.
pub fn has_shifted(vacancies: Vacancies, card: Card, mark: Mark) -> Bool {
  vacancies.show_a_prompt_shift(card, mark)
}

// Gives two cards whose answers traded places each other's new marks, in place of their own. As
// with any restart, a mark that's too far away is a new card instead. Earlier restarts stand, and
// so do the pairs of the `unedited` cards.
pub fn restart_trades(edit matcher: Matcher, unedited: Set<Id>) {
  restarted = matcher.followed.filter((id, mark) => not mark.has_answer_of(matcher.cards[id].mark))
  taken = Set.of(restarted.values().map(key_of))
  for (first, second) in trades.find(moves(matcher, restarted, unedited)) {
    for (move, mark) in [(first, second.now), (second, first.now)] {
      if restarted.has(move.id) { continue }
      _ = matcher.followed.swap_remove(move.id)
      if matcher.survey.allows_restart(move.was, mark) and not taken.has(key_of(mark)) {
        matcher.followed[move.id] = mark
      }
    }
  }
}

// Where the edited cards' answers have turned up. For a card that doesn't pass as reworded, that's
// the most alike of the marks that don't either.
fn moves(matcher: Matcher, restarted: Map<Id, Mark>, unedited: Set<Id>) -> List<Move> {
  var moves = matcher.followed
    .filter((id, _) => not restarted.has(id) and not unedited.has(id))
    .map((id, now) => Move { id, was: matcher.cards[id].mark, now })
  var marks_by_answer = (matcher.marks + restarted.values())
    .map(mark => (copy mark, Wording(mark.own_prompt())))
    .group_by(it => without_layout(it.0.answer))
  for id in (matcher.ids + restarted.keys()).sorted_by(id => not matcher.cards[id].is_in_notes) {
    was = matcher.cards[id].mark
    edit marks = marks_by_answer.get(without_layout(was.answer)) else continue
    wording = Wording(was.own_prompt())
    at = marks.find_max_by(it => wording.likeness(it.1)) else continue
    moves.push(Move { id, was, now: marks.remove(at).0 })
  }

  moves
}
