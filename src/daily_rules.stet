// The two daily rules from the learner's side, for any deck and whatever else is done that day.
// Nothing calls these functions. They're here for their claims.
part of deck

// The harm that a day's log is for: whatever else is tried on that day, the first card and the
// last aren't both asked if they're different blanks of one sentence, or of one list with a lone
// item.
pub fn are_blanks_kept_apart(
  take log: DayLog,
  first: (Id, Card),
  between: [(Id, Card, Size)],
  last: (Id, Card),
  new_limit: Size,
) -> Bool {
  claim result

  if not log.admit(first.0, first.1, new_limit) { return true }
  for (id, card, limit) in between {
    invariant log.is_kept_for(first.1.mark, first.0)

    _ = log.admit(id, card, limit)
  }

  (one, other) = (first.1.mark, last.1.mark)
  is_in_one_list = one.list is some(list) and other.list?.text == list.text
  is_sibling = first.0 != last.0 and (one.sentence == other.sentence or is_in_one_list)
  not (log.admit(last.0, last.1, new_limit) and is_sibling)
}

// Every way in which a command changes the deck.
pub type Operation =
  | read_notes(List<Mark>, Survey)
  | ask(Id, Scope)
  | answer(Id, Card, Grade)
  | undo
  | resume(Id)
  | set_limit(Size)
  | spread_backlog

// Returns whether a card was shown.
fn perform(edit deck: Deck, operation: Operation, today: Today) -> Bool {
  claim every id: Id {
    if is_held_back(old deck, id, today) { is_held_back(deck, id, today) }
  }

  claim if operation is :ask(id, _) and is_held_back(old deck, id, today) { not result }

  // A day's grades are only added to, and each new one lengthens its card's history.
  claim keeps_grades(old deck, deck, today)
  claim every id, was in (old deck).cards {
    was.history.is_empty() or (deck.cards.has(id) and keeps_history(was, deck.cards[id]))
  }

  match operation {
    :ask(id, scope) => return deck.cards.has(id) and deck.ask(id, today, scope)
    :read_notes(marks, survey) => _ = deck.follow_notes(marks, survey, today)
    :answer(id, shown, grade) => _ = deck.answer(id, shown, grade, today)
    :undo => _ = deck.undo(today)
    :resume(id) => _ = deck.resume(id, today)
    :set_limit(limit) => deck.set_new_per_day(limit)
    :spread_backlog => _ = deck.spread_backlog(today)
  }

  false
}

// Once a blank has been asked, another card from its sentence or list that hasn't been shown that
// day can't be asked, however the two are then reworded, moved, cut or pasted.
pub fn is_sibling_refused(
  take deck: Deck,
  first: Id,
  between: [Operation],
  sibling: Id,
  scopes: (Scope, Scope),
  today: Today,
) -> Bool {
  require deck.cards.has(first), deck.cards.has(sibling)
  claim if first != sibling
      and are_siblings((old deck).cards[first].mark, (old deck).cards[sibling].mark)
      and not (old deck).log_of(today).has_shown(sibling) {
    result
  }

  spec is_sibling = first != sibling
    and are_siblings(deck.cards[first].mark, deck.cards[sibling].mark)
    and not deck.log_of(today).has_shown(sibling)
  if not deck.ask(first, today, scopes.0) { return true }
  for operation in between {
    invariant if is_sibling { is_held_back(deck, sibling, today) }

    _ = perform(edit deck, operation, today)
  }

  not perform(edit deck, :ask(sibling, scopes.1), today)
}

// One of the card's turns is kept for another card, or the card has been forgotten for good.
spec fn is_held_back(deck: Deck, id: Id, today: Date) -> Bool {
  deck.days.has(today)
    and not deck.days[today].has_shown(id)
    and id < deck.next_id
    and (not deck.cards.has(id) or deck.days[today].has_taken(deck.cards[id].mark))
}

// The new cards that are shown on a day on which the limit is never above `limit`.
pub fn new_cards_shown(
  take deck: Deck,
  operations: [Operation],
  limit: Size,
  today: Today,
) -> List<NewCard> {
  require deck.new_per_day <= limit, deck.log_of(today).new_cards.is_empty()
  require operations.all(operation => not (operation is :set_limit(wanted) and wanted > limit))
  claim result.size <= limit

  var shown = List<NewCard>()
  for operation in operations {
    invariant deck.new_per_day <= limit and shown.size <= limit
    invariant shown == deck.log_of(today).new_cards

    if perform(edit deck, operation, today)
        and operation is :ask(id, _)
        and deck.cards[id].progress.state is :new
        and not is_counted(shown, id, deck.cards[id]) {
      shown.push(NewCard(id, deck.cards[id]))
    }
  }

  shown
}
