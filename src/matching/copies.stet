// A copy that hasn't been answered takes the history of its original, if that's deleted.
import ../cards { Card, Id }
import ../marks { Mark, Survey }
import ./facts { own_fact }

// Finds the answered cards that have just been deleted, each with an unanswered copy of it that's
// still in the notes.
pub fn heirs(cards: Map<Id, Card>, followed: Map<Id, Mark>, survey: Survey) -> List<(Id, Id)> {
  deleted = cards.filter_map((id, card) => {
    has_left = card.is_in_notes and not followed.has(id)
    if has_left and not card.history.is_empty() and not survey.has_skipped(card.mark.place.file) {
      id
    } else {
      none
    }
  })

  if deleted.is_empty() { return [] }
  var copies = followed
    .filter_map((id, now) => if cards[id].history.is_empty() and now.has_answer_of(cards[id].mark) {
      id
    } else {
      none
    })
    .sorted_by(id => (followed[id].place.file[..], followed[id].place.line))
    .reversed()
    .group_by(id => own_fact(cards[id].mark))
  var found = List<(Id, Id)>()
  for id in deleted {
    if edit copies.get(own_fact(cards[id].mark)) is some(ids) and ids.pop() is some(heir) {
      found.push((id, heir))
    }
  }

  found
}
