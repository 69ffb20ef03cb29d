// What an undo is for, from the learner's side and for any deck. Nothing calls these functions.
// They're here for their claims.
part of deck

// Whatever else is done that day, a grade that's still the last thing to have happened to its card
// leaves something to undo. When the undo comes to that card, it names the grade, and giving
// another leaves the schedule that the card would have had if that one had been given first.
pub fn is_regraded_as_meant(
  take deck: Deck,
  id: Id,
  wrong: Grade,
  between: [Operation],
  meant: Grade,
  today: Today,
) -> Bool {
  require deck.cards.has(id)
  claim result

  shown = copy deck.cards[id]
  var direct = copy deck
  if not direct.answer(id, shown, meant, today) { return false }
  if not deck.answer(id, shown, wrong, today) { return false }
  history = copy deck.cards[id].history
  spec logged = Graded { id, grade: wrong, before: shown.progress }
  spec position = deck.days[today].grades.size - 1
  for operation in between {
    invariant is_logged(deck, logged, position, history.size, today)

    spec was = deck
    _ = perform(edit deck, operation, today)
    prove deck.cards.has(id) and keeps_history(was.cards[id], deck.cards[id])
  }

  if deck.cards[id].history != history { return true }
  undone = deck.undo(today) else return false
  if undone.id != id { return true }
  prove undone == logged
  prove deck.cards[id].progress.after(meant, today) == shown.progress.after(meant, today)
  undone.grade == wrong
    and deck.answer(id, copy deck.cards[id], meant, today)
    and deck.cards[id].progress == direct.cards[id].progress
}

// The grade is at this position in today's log. While its card's history has no more than these
// `events`, it's that card's last there.
spec fn is_logged(deck: Deck, graded: Graded, position: Int, events: Int, today: Date) -> Bool {
  deck.days.has(today)
    and deck.days[today].grades.get(position) == graded
    and deck.cards.has(graded.id)
    and 1 <= events <= deck.cards[graded.id].history.size
    and every at, later in deck.days[today].grades {
      at <= position or later.id != graded.id or deck.cards[graded.id].history.size > events
    }
}

spec fn keeps_grades(was: Deck, now: Deck, today: Date) -> Bool {
  if not was.days.has(today) { return true }
  before = was.days[today].grades
  now.days.has(today)
    and (now.days[today].grades == before
      or (now.days[today].grades.last() is some(added)
        and now.days[today].grades == before + [added]
        and was.cards.has(added.id)
        and now.cards.has(added.id)
        and now.cards[added.id].history.size > was.cards[added.id].history.size))
}

// A card that's asked, graded and undone is in the day's queue again, under any limit on new cards.
pub fn is_asked_again(
  take deck: Deck,
  id: Id,
  grade: Grade,
  limit: Size,
  scopes: (Scope, Scope),
  today: Today,
) -> Bool {
  require deck.cards.has(id)
  claim result

  shown = copy deck.cards[id]
  if not deck.ask(id, today, scopes.0) { return true }
  if not deck.answer(id, shown, grade, today) { return false }
  deck.set_new_per_day(limit)
  undone = deck.undo(today) else return false
  prove undone == Graded { id, grade, before: shown.progress }
  prove standing_size(deck.cards[id].history) == standing_size(shown.history)
  prove deck.cards[id].is_waiting(today, scopes.1)
  prove deck.days[today].is_kept_for(shown.mark, id)
  prove not deck.log_of(today).would_count(id, deck.cards[id])
  prove deck.log_of(today).allows(id, deck.cards[id], limit)
  undone.id == id and deck.queue(today, scopes.1).has(id)
}

// A card whose answer has changed since it was graded doesn't get its old schedule back.
pub fn is_restart_kept(
  take deck: Deck,
  id: Id,
  grade: Grade,
  marks: [Mark],
  survey: Survey,
  today: Today,
) -> Bool {
  require deck.cards.has(id)
  claim result

  shown = copy deck.cards[id]
  if not deck.answer(id, shown, grade, today) { return false }
  _ = deck.follow_notes(marks, survey, today)
  _ = deck.undo(today)
  deck.cards[id].mark.has_answer_of(shown.mark) or deck.cards[id].progress == Progress {}
}
