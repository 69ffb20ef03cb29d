// What has been asked and graded on one day, which decides what else may be asked or undone.
import json { Json }
import time { Date }
import ./cards { Card, Event, Id, standing_size }
import ./marks { Mark, Turn }
import ./rewrites { Rewrite }
import ./schedule { Grade, Progress }
import ./wording { without_layout }

// A restarted card counts as another new card. If its answer was changed and then changed back,
// only the number of `events` in its history tells the two apart. An undo doesn't make it another.
pub data NewCard { id: Id, answer: Text, events: Size = 0 }

pub fn NewCard.new(id: Id, card: Card) -> NewCard {
  NewCard { id, answer: card.mark.answer, events: card.standing_history().size }
}

// The card is among these new cards, however its answer is now spaced.
pub spec fn is_among(new_cards: [NewCard], id: Id, card: Card) -> Bool {
  any it in new_cards {
    it.id == id
      and it.events == standing_size(card.history)
      and (it.answer == card.mark.answer
        or without_layout(it.answer) == without_layout(card.mark.answer))
  }
}

pub fn is_counted(new_cards: [NewCard], id: Id, card: Card) -> Bool {
  claim result == is_among(new_cards, id, card)

  answer = card.mark.answer
  new_cards.any(it => {
    it.id == id
      and it.events == card.standing_history().size
      and (it.answer == answer or without_layout(it.answer) == without_layout(answer))
  })
}

// A grade, with its card's progress `before` it.
pub data Graded { id: Id, grade: Grade, before: Progress }

// A grade can be undone while it ends its card's history. Being undone adds an event, and so does
// being resumed or restarted.
pub fn Graded.can_be_undone(self, cards: Map<Id, Card>, today: Date) -> Bool {
  cards.get(@id) is some(card)
    and card.history.last() == Event { date: today, what: :answered(@grade) }
}

pub type DayLog {
  pub readonly turns: Map<Turn, Id> = Map(),  // those that have been taken, and by which card
  pub readonly new_cards: List<NewCard> = [],
  pub readonly grades: List<Graded> = [],  // in the order in which they were given
}
  claim every method { keeps_log(old self, self) }
  claim every method except [add_grade] { @grades == old @grades }

// Nothing has freed a turn for another blank, or given back a place for a new card.
pub spec fn keeps_log(was: DayLog, now: DayLog) -> Bool {
  (every turn, id in was.turns { now.turns.get(turn) == id })
    and (every counted in was.new_cards { now.new_cards.has(counted) })
    and was.new_cards.size <= now.new_cards.size
}

// Saved decks keep the name from when only sentences had turns.
pub DayLog is Json { turns as "sentences" }

pub fn DayLog.new() -> DayLog { DayLog {} }

// Both of the mark's turns are kept for this card.
pub spec fn DayLog.is_kept_for(self, mark: Mark, id: Id) -> Bool {
  @turns.get(mark.sentence) == id and @turns.get(mark.list_turn()) == id
}

// One of the mark's turns has been taken.
pub spec fn DayLog.has_taken(self, mark: Mark) -> Bool {
  @turns.has(mark.sentence) or @turns.has(mark.list_turn())
}

pub spec fn DayLog.allows(self, id: Id, card: Card, new_limit: Int) -> Bool {
  is_sentence_free = @turns.get(card.mark.sentence) is none or @turns.get(card.mark.sentence) == id
  is_list_free =
    @turns.get(card.mark.list_turn()) is none or @turns.get(card.mark.list_turn()) == id
  is_sentence_free
    and is_list_free
    and (card.progress.state is not :new
      or is_among(@new_cards, id, card)
      or @new_cards.size < new_limit)
}

// Whether showing the card would use up one of the day's places for new cards.
pub spec fn DayLog.would_count(self, id: Id, card: Card) -> Bool {
  card.progress.state is :new and not is_among(@new_cards, id, card)
}

// The day's new cards once this card has been shown.
pub spec fn DayLog.counting(self, id: Id, card: Card) -> [NewCard] {
  if @would_count(id, card) { @new_cards + [NewCard(id, card)] } else { @new_cards }
}

// How many new cards the day will have had once those in the queue have been shown.
pub spec fn DayLog.new_count_after(self, queue: [Id], cards: Map<Id, Card>) -> Int {
  @new_cards.size + queue.count(id => cards.has(id) and @would_count(id, cards[id]))
}

// No turn but the card's own has been taken since `before`.
pub spec fn DayLog.holds_no_more_than(self, before: DayLog, card: Card) -> Bool {
  every turn, _ in @turns { before.turns.has(turn) or card.mark.takes_turn(turn) }
}

pub spec fn DayLog.has_shown(self, id: Id) -> Bool {
  any _, shown in @turns { shown == id }
}

// Every card that the later log keeps a turn for had one in this log.
pub spec fn DayLog.has_shown_all(self, later: DayLog) -> Bool {
  every _, id in later.turns { @has_shown(id) }
}

// Records that the card is being shown, or returns false if it mustn't be. A card that was shown
// and not answered can be shown again, and counts once.
pub fn DayLog.admit(edit self, id: Id, card: Card, new_limit: Size) -> Bool {
  claim result == (old self).allows(id, card, new_limit)
  claim if result { @is_kept_for(card.mark, id) } else { identical(self, old self) }
  claim if result and card.progress.state is :new { is_among(@new_cards, id, card) }

  claim @new_cards.size <= max(new_limit, (old @new_cards).size)

  // It holds back no more than it has to.
  claim if result { @new_cards == (old self).counting(id, card) }
  claim @holds_no_more_than(old self, card)

  if @turns.get(card.mark.sentence) is some(other) and other != id { return false }
  if @turns.get(card.mark.list_turn()) is some(other) and other != id { return false }
  if card.progress.state is :new and not is_counted(@new_cards, id, card) {
    if @new_cards.size >= new_limit { return false }
    @new_cards.push(NewCard(id, card))
  }

  @reserve_turns(card.mark, id)
  true
}

// Keeps both of the mark's turns for this card, or for one that has either of them already.
pub fn DayLog.reserve_turns(edit self, mark: Mark, id: Id) {
  holder = @turns.get(mark.sentence) else @turns.get(mark.list_turn()) else id
  @reserve_turn(mark.sentence, holder)
  @reserve_turn(mark.list_turn(), holder)
}

// Keeps the turn for this card, unless another has it already.
fn DayLog.reserve_turn(edit self, turn: Str, id: Id) {
  if not @turns.has(turn) { @turns[turn] = id }
}

pub fn DayLog.add_grade(edit self, take graded: Graded) { @grades.push(graded) }

// A turn that has been taken stays taken under its new wording.
pub fn DayLog.follow(edit self, rewrites: [Rewrite]) {
  claim every rewrite in rewrites {
    if (old @turns).has(rewrite.was) { @turns.has(rewrite.now) }
  }

  claim @new_cards == old @new_cards and (old self).has_shown_all(self)

  for rewrite in rewrites {
    if @turns.get(rewrite.was) is some(id) { @reserve_turn(rewrite.now, id) }
  }
}
