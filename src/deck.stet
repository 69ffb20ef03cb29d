// All that's remembered about a folder of notes, and every way in which that can change.
import json { Json }
import time { Date }
import ./backlog { Delay, Spread }
import ./cards { Card, Id, is_answered, is_followed, is_put_off, is_resumed, keeps_history }
import ./days { DayLog, NewCard }
import ./matching
import ./notes { Mark }
import ./schedule { Grade, Today }

// Older days' logs are kept in case the date goes back, as it does in travel or when a clock is
// set.
const days_kept = 7

pub type Deck {
  pub readonly cards: Map<Id, Card> = Map(),
  next_id: Id = 1,
  pub readonly new_per_day: Size = 10,
  days: Map<Date, DayLog> = Map(),  // in the order in which they began
}
  claim every id, _ in @cards { id < @next_id }
  // No answer is ever lost.
  claim every method {
    every id, was in old @cards {
      was.history.is_empty() or (@cards.has(id) and keeps_history(was, @cards[id]))
    }
  }

pub Deck is Json { is_saved = true }

// How many cards an edit of the notes affected.
pub data Changes {
  added: Int = 0,
  reworded: Int = 0,
  restarted: Int = 0,
  gone: Int = 0,
  returned: Int = 0,
}

pub fn Deck.new() -> Deck { Deck {} }

// Brings the deck up to date with all the marks that the notes now hold.
pub fn Deck.follow_notes(edit self, marks: [Mark], today: Today) -> Changes {
  // A card keeps its schedule while its answer is the same, and starts again when that changes.
  claim every id, was in old @cards {
    if @cards.has(id) { is_followed(was, @cards[id]) }
  }

  // No edit makes room for more new cards.
  claim every date, log in old @days { @days.has(date) and @days[date].new_cards == log.new_cards }

  pairing = matching.pair(@cards, marks)
  changes = count_changes(@cards, pairing)
  follow_sentences(edit @days, @cards, pairing)
  for id, edit card in @cards { card.follow(copy pairing.followed.get(id), today) }
  prove every id, was in old @cards { @cards.has(id) and is_followed(was, @cards[id]) }
  @cards.retain((_, card) => card.is_in_notes or not card.history.is_empty())
  for mark in pairing.fresh {
    @cards[@next_id] = Card { mark }
    @next_id += 1
  }

  changes
}

fn follow_sentences(edit days: Map<Date, DayLog>, cards: Map<Id, Card>, pairing: matching.Pairing) {
  claim every date, log in old days { days.has(date) and days[date].new_cards == log.new_cards }

  shown = days.values().flat_map(log => log.sentences.keys())
  rewrites = matching.rewrites(cards, pairing, shown)
  for _, edit log in days { log.follow(rewrites) }
}

fn count_changes(cards: Map<Id, Card>, pairing: matching.Pairing) -> Changes {
  var changes = Changes { added: pairing.fresh.size }
  for id, card in cards {
    match pairing.followed.get(id) {
      none => if card.is_in_notes { changes.gone += 1 }
      some(mark) if mark.answer != card.mark.answer => changes.restarted += 1
      some(_) if not card.is_in_notes => changes.returned += 1
      some(mark) => if mark.prompt != card.mark.prompt { changes.reworded += 1 }
    }
  }

  changes
}

// The cards that are in the notes, by file and line.
pub fn Deck.in_reading_order(self) -> List<Id> {
  @cards
    .filter_map((id, card) => if card.is_in_notes { id } else { none })
    .sorted_by(id => (@cards[id].mark.place.file[..], @cards[id].mark.place.line, id))
}

fn Deck.log_of(self, date: Date) -> DayLog { copy @days.get(date) else DayLog() }

fn Deck.begin_day(edit self, today: Date) {
  if @days.has(today) { return }
  if @days.size >= days_kept {
    oldest = @days.key_at(0)
    @days.retain((date, _) => date != oldest)
  }

  @days[today] = DayLog()
}

// The cards that today still has room for, in the order to ask them. Reviews come before new cards,
// and those seen longest ago come first, so that the blanks of a sentence take turns.
pub fn Deck.queue(self, today: Date) -> List<Id> {
  waiting = @in_reading_order().filter(id => @cards[id].is_waiting(today))
  reviews = waiting
    .filter(id => @cards[id].progress.state is not :new)
    .sorted_by(id => @cards[id].last_seen() else today)
  new_cards = waiting.filter(id => @cards[id].progress.state is :new)
  var trial = @log_of(today)
  (reviews + new_cards).filter(id => trial.admit(id, @cards[id], @new_per_day))
}

// Records that the card is about to be shown, or returns false if it mustn't be today.
pub fn Deck.ask(edit self, id: Id, today: Date) -> Bool {
  require @cards.has(id)
  spec card = old @cards[id]
  spec before = (old self).log_of(today)
  claim result == (card.is_waiting(today) and before.allows(id, card, @new_per_day))
  claim if result { @days[today].sentences.get(card.mark.sentence) == id }
  claim if result and card.progress.state is :new { @days[today].new_cards.has(NewCard(id, card)) }

  claim @log_of(today).new_cards.size <= max(@new_per_day, before.new_cards.size)
  claim identical(@cards, old @cards) and @new_per_day == old @new_per_day

  if not @cards[id].is_waiting(today) { return false }
  @begin_day(today)
  @days[today].admit(id, @cards[id], @new_per_day)
}

// No card but this one has changed, come or gone.
pub spec fn are_others_alone(was: Map<Id, Card>, now: Map<Id, Card>, id: Id) -> Bool {
  every other: Id { other == id or now.get(other) == was.get(other) }
}

// Records an answer to the card as it was when it was `shown`. Returns false if another run has
// answered, restarted or forgotten it since.
pub fn Deck.answer(edit self, id: Id, shown: Card, grade: Grade, today: Today) -> Bool {
  claim result
    == ((old @cards).get(id) is some(was)
      and was.mark.answer == shown.mark.answer
      and was.history == shown.history)
  claim if result {
    is_answered((old @cards)[id], @cards[id], grade, today)
  } else {
    identical(self, old self)
  }

  claim are_others_alone(old @cards, @cards, id)

  card = @cards.get(id) else return false
  is_as_shown = card.mark.answer == shown.mark.answer and card.history == shown.history
  if not is_as_shown { return false }
  @cards[id].answer(grade, today)

  // If the question was left open overnight, its sentence has been seen on this day too.
  @begin_day(today)
  @days[today].reserve(@cards[id].mark.sentence, id)
  true
}

// Returns false if there's no such card, or it isn't suspended.
pub fn Deck.resume(edit self, id: Id, today: Date) -> Bool {
  claim result == ((old @cards).get(id) is some(was) and was.progress.state is :suspended)
  claim if result { is_resumed((old @cards)[id], @cards[id], today) } else { @cards == old @cards }
  claim are_others_alone(old @cards, @cards, id)

  @cards.has(id) and @cards[id].resume(today)
}

pub fn Deck.set_new_per_day(edit self, limit: Size) {
  claim identical(self, Deck { ..old self, new_per_day: limit })

  @new_per_day = limit
}

// Gives each overdue card a day in the coming week, the most urgent first. None is overdue after
// that, so a second session on the same day changes nothing. Returns none if they all fit today.
pub fn Deck.spread_backlog(edit self, today: Today) -> Spread? {
  claim every id, was in old @cards {
    @cards.has(id)
      and if was.is_overdue(today) { is_put_off(was, @cards[id], today) } else { @cards[id] == was }
  }

  overdue = @cards
    .filter_map((id, card) => if card.is_overdue(today) { id } else { none })
    .sorted_by(id => -backlog.urgency(@cards[id], today))
  var delays = Map<Id, Delay>()
  for rank, id in overdue { delays[id] = backlog.delay(rank, overdue.size) }
  for id, edit card in @cards {
    if card.is_overdue(today) {
      card.progress.state = :due(schedule.days_after(today, delays[id]))
    }
  }

  days = overdue.size.ceil_div(backlog.daily_share(overdue.size))
  if days > 1 { Spread { cards: overdue.size, days } } else { none }
}
