// All that's remembered about a folder of notes, and every way in which that can change.
part daily_rules, undo_rules

import json { Json }
import time { Date }
import ./backlog { Delay, Scope, Spread }
import ./cards {
  Card, Event, Id, is_answered, is_followed, is_put_off, is_resumed, is_undone, keeps_history,
  standing_size,
}
import ./days { DayLog, Graded, NewCard, is_among, is_counted, keeps_log }
import ./marks { Mark, Survey, are_siblings }
import ./pairing { Pairing, are_distinct, ask_the_same, is_replaceable, is_sure, pair }
import ./rewrites
import ./schedule { Grade, Progress, Today }

// Older days' logs are kept in case the date goes back, as it does in travel or when a clock is
// set.
const days_kept = 7

pub type Deck {
  pub readonly cards: Map<Id, Card> = Map(),
  next_id: Id = 1,
  pub readonly new_per_day: Size = 10,
  days: Map<Date, DayLog> = Map(),  // in the order in which they began
}
  claim every id, _ in @cards { id < @next_id }
  claim every method { @next_id >= old @next_id }
  // No answer is ever lost.
  claim every method {
    every id, was in old @cards {
      was.history.is_empty() or (@cards.has(id) and keeps_history(was, @cards[id]))
    }
  }
  // This isn't a claim on every Deck, since reading a saved one would then compare all its pairs.
  claim every method {
    if are_distinct(old @cards) { are_distinct(@cards) }
  }
  // A day's log only grows, until it's the oldest and a new day needs its place.
  claim every method { keeps_logs(old @days, @days) }
  claim every method except [follow_notes, ask, answer] { identical(@days, old @days) }
  claim every method except [set_new_per_day] { @new_per_day == old @new_per_day }

pub spec fn is_moved(was: Card, now: Card, mark: Mark) -> Bool {
  now.is_in_notes
    and ask_the_same(now.mark, mark)
    and now.progress == was.progress
    and now.history == was.history
}

pub spec fn keeps_logs(was: Map<Date, DayLog>, now: Map<Date, DayLog>) -> Bool {
  every date, log in was {
    if now.has(date) {
      keeps_log(log, now[date])
    } else {
      was.size >= 7 and date == was.key_at(0) and any begun, _ in now { not was.has(begun) }
    }
  }
}

// No day but this one has begun, so by `keeps_logs` this one's log is still there.
pub spec fn begins_only(was: Map<Date, DayLog>, now: Map<Date, DayLog>, today: Date) -> Bool {
  every date, _ in now { date == today or was.has(date) }
}

pub Deck is Json { is_saved = true }

// How many cards an edit of the notes affected.
pub data Changes {
  added: Int = 0,
  reworded: Int = 0,
  restarted: Int = 0,
  gone: Int = 0,
  returned: Int = 0,
}

pub fn Deck.new() -> Deck {
  claim result.cards.is_empty()

  Deck {}
}

// Brings the deck up to date with all the marks that the notes now hold.
pub fn Deck.follow_notes(edit self, marks: [Mark], survey: Survey, today: Today) -> Changes {
  // Each mark has exactly one card, and each card that's in the notes has one of the marks.
  claim every mark in marks {
    any _, card in @cards { card.is_in_notes and ask_the_same(card.mark, mark) }
  }

  claim every a, first in @cards {
    every b, second in @cards {
      if first.is_in_notes and second.is_in_notes and ask_the_same(first.mark, second.mark) {
        a == b
      }
    }
  }

  claim every _, card in @cards {
    if card.is_in_notes { marks.has(card.mark) }
  }

  // A card that's moved, or pasted back, keeps its id, its schedule and its history, unless it's an
  // unanswered copy of one that has been answered and may have just been deleted.
  claim every id, was in old @cards {
    every mark in marks {
      if is_sure(id, old @cards, mark, marks) and not is_replaceable(was, old @cards, marks) {
        @cards.has(id) and is_moved(was, @cards[id], mark)
      }
    }
  }

  // One that's cut is kept as it was, to be known when it comes back.
  claim every id, now in @cards {
    now.is_in_notes
      or ((old @cards).has(id) and now == Card { ..(old @cards)[id], is_in_notes: false })
  }

  // A card keeps its schedule while its answer is the same, and starts again when that changes.
  claim every id, was in old @cards {
    if @cards.has(id) { is_followed(was, @cards[id]) }
  }

  // Any other card is new, and has an id that has never been used.
  claim every id, now in @cards {
    (old @cards).has(id) or (id >= old @next_id and now == Card { mark: now.mark })
  }

  // No edit makes room for more new cards.
  claim every date, log in old @days { @days.has(date) and @days[date].new_cards == log.new_cards }

  // Nor does it change the record of a day's grades.
  claim every date, log in old @days { @days[date].grades == log.grades }

  // A card whose turn has been taken has a taken one after the edit too, and no edit gives a turn
  // to a card that hadn't been shown.
  claim every date, log in old @days {
    log.has_shown_all(@days[date]) and every id, was in old @cards {
      if @cards.has(id) and log.has_taken(was.mark) { @days[date].has_taken(@cards[id].mark) }
    }
  }

  pairing = pair(@cards, marks, survey)
  changes = count_changes(@cards, pairing)
  follow_turns(edit @days, @cards, pairing)
  follow_cards(edit @cards, pairing.followed, today)

  // Without this step, the claim on ids takes a long search.
  prove every id, _ in @cards { id < @next_id }
  add_cards(edit @cards, edit @next_id, pairing.fresh)
  changes
}

// Gives each card its mark, and forgets those that have none and were never answered.
fn follow_cards(edit cards: Map<Id, Card>, followed: Map<Id, Mark>, today: Today) {
  claim every id, was in old cards {
    cards.has(id) == (followed.has(id) or not was.history.is_empty())
  }

  claim every id, now in cards {
    (old cards).has(id)
      and is_followed((old cards)[id], now)
      and now.is_in_notes == followed.has(id)
      and now.mark == (followed.get(id) else (old cards)[id].mark)
  }

  for id, edit card in cards { card.follow(copy followed.get(id), today) }
  prove every id, was in old cards { cards.has(id) and is_followed(was, cards[id]) }
  prove every id, _ in cards { (old cards).has(id) }
  prove every id, now in cards { now.is_in_notes == followed.has(id) }
  prove every id, now in cards { now.mark == (followed.get(id) else (old cards)[id].mark) }
  prove every id, now in cards {
    now.history.is_empty() == (old cards)[id].history.is_empty() or followed.has(id)
  }

  cards.retain((_, card) => card.is_in_notes or not card.history.is_empty())
}

// Makes a new card of each mark, with an id that has never been used.
fn add_cards(edit cards: Map<Id, Card>, edit next_id: Id, marks: [Mark]) {
  spec first = old next_id
  claim next_id == first + marks.size
  claim every id: Id {
    if first <= id < next_id {
      cards.get(id) == Card { mark: marks[id - first] }
    } else {
      cards.get(id) == (old cards).get(id)
    }
  }

  for at, mark in marks {
    invariant next_id == first + at

    cards[next_id] = Card { mark }
    next_id += 1
  }
}

fn follow_turns(edit days: Map<Date, DayLog>, cards: Map<Id, Card>, pairing: Pairing) {
  claim every date, log in old days { days.has(date) and days[date].new_cards == log.new_cards }
  claim every date, log in old days { days[date].grades == log.grades }
  claim every date, log in old days { keeps_log(log, days[date]) and log.has_shown_all(days[date]) }
  claim every date, log in old days {
    every id, mark in pairing.followed {
      if cards.has(id) and log.has_taken(cards[id].mark) { days[date].has_taken(mark) }
    }
  }

  taken = days.values().flat_map(log => log.turns.keys())
  found = rewrites.find(cards, pairing, taken)
  for _, edit log in days { log.follow(found) }
}

fn count_changes(cards: Map<Id, Card>, pairing: Pairing) -> Changes {
  var changes = Changes { added: pairing.fresh.size }
  for id, card in cards {
    match pairing.followed.get(id) {
      none => if card.is_in_notes { changes.gone += 1 }
      some(mark) if not mark.has_answer_of(card.mark) => changes.restarted += 1
      some(_) if not card.is_in_notes => changes.returned += 1
      some(mark) => if mark.prompt != card.mark.prompt { changes.reworded += 1 }
    }
  }

  changes
}

pub spec fn has_no_repeats(ids: [Id]) -> Bool {
  every a, first in ids {
    every b, second in ids { a == b or first != second }
  }
}

// The cards that are in the notes, by file and line.
pub fn Deck.in_reading_order(self) -> List<Id> {
  claim every id in result { @cards.has(id) and @cards[id].is_in_notes }
  claim every id, card in @cards {
    if card.is_in_notes { result.has(id) }
  }

  claim has_no_repeats(result)

  @cards
    .filter_map((id, card) => if card.is_in_notes { id } else { none })
    .sorted_by(id => (@cards[id].mark.place.file[..], @cards[id].mark.place.line, id))
}

fn Deck.log_of(self, date: Date) -> DayLog { copy @days.get(date) else DayLog() }

fn begin_day(edit days: Map<Date, DayLog>, today: Date) {
  if days.has(today) { return }
  if days.size >= days_kept {
    oldest = days.key_at(0)
    days.retain((date, _) => date != oldest)
  }

  days[today] = DayLog()
}

// The cards that today still has room for, in the order to ask them.
pub fn Deck.queue(self, today: Date, scope: Scope = :share) -> List<Id> {
  spec log = @log_of(today)

  // `ask` accepts each of them, and no two are from one sentence or list.
  claim every id in result {
    @cards.has(id)
      and @cards[id].is_waiting(today, scope)
      and log.allows(id, @cards[id], @new_per_day)
  }

  claim every a, first in result {
    every b, second in result {
      a == b or not are_siblings(@cards[first].mark, @cards[second].mark)
    }
  }

  // A card that could be asked is only left out for a sibling that goes first, or for the limit.
  claim every id, card in @cards {
    if card.is_waiting(today, scope) and log.allows(id, card, @new_per_day) {
      result.has(id)
        or gives_way(card, result, @cards, today)
        or (log.would_count(id, card) and log.new_count_after(result, @cards) >= @new_per_day)
    }
  }

  var trial = @log_of(today), queue = List<Id>()
  waiting = @waiting(today, scope)
  for at, id in waiting {
    invariant keeps_log(log, trial)
    invariant has_no_repeats(queue)
    invariant trial.new_cards.size == log.new_count_after(queue, @cards)
    invariant every it in queue {
      waiting[..at].has(it) and log.allows(it, @cards[it], @new_per_day)
    }

    invariant every it in queue { trial.is_kept_for(@cards[it].mark, it) }
    invariant every turn, holder in trial.turns {
      log.turns.has(turn) or (queue.has(holder) and @cards[holder].mark.takes_turn(turn))
    }

    invariant every it in trial.new_cards { log.new_cards.has(it) or queue.has(it.id) }
    invariant every it in waiting[..at] {
      if log.allows(it, @cards[it], @new_per_day) {
        queue.has(it)
          or gives_way(@cards[it], queue, @cards, today)
          or (log.would_count(it, @cards[it]) and trial.new_cards.size >= @new_per_day)
      }
    }

    spec card = @cards[id]
    prove every it in queue { may_precede(@cards[it], card, today) }
    prove if trial.would_count(id, card) { log.would_count(id, card) }
    prove if log.allows(id, card, @new_per_day) and not trial.allows(id, card, @new_per_day) {
      gives_way(card, queue, @cards, today)
        or (log.would_count(id, card) and trial.new_cards.size >= @new_per_day)
    }

    if trial.admit(id, @cards[id], @new_per_day) { queue.push(id) }
  }

  queue
}

// The queue has a card from the same sentence or list, which comes no later in line.
pub spec fn gives_way(card: Card, queue: [Id], cards: Map<Id, Card>, today: Date) -> Bool {
  any id in queue {
    cards.has(id)
      and are_siblings(card.mark, cards[id].mark)
      and may_precede(cards[id], card, today)
  }
}

// Reviews come before new cards, and those seen longest ago come first, so that the blanks of a
// sentence take turns.
pub spec fn may_precede(first: Card, second: Card, today: Date) -> Bool {
  is_older = (first.last_event()?.date else today) <= (second.last_event()?.date else today)
  second.progress.state is :new or (first.progress.state is not :new and is_older)
}

// The cards that are new or due, and for `:all`, those that a backlog put off.
fn Deck.waiting(self, today: Date, scope: Scope) -> List<Id> {
  claim every id in result { @cards.has(id) and @cards[id].is_waiting(today, scope) }
  claim has_no_repeats(result)
  claim every id, card in @cards {
    if card.is_waiting(today, scope) { result.has(id) }
  }

  claim every a, first in result {
    every b, second in result {
      if a < b { may_precede(@cards[first], @cards[second], today) }
    }
  }

  waiting = @in_reading_order().filter(id => @cards[id].is_waiting(today, scope))
  reviews = waiting
    .filter(id => @cards[id].progress.state is not :new)
    .sorted_by(id => @cards[id].last_seen() else today)
  new_cards = waiting.filter(id => @cards[id].progress.state is :new)
  prove has_no_repeats(waiting)
  prove every id in reviews { @cards[id].progress.state is not :new }
  prove every id in new_cards { @cards[id].progress.state is :new }
  prove has_no_repeats(reviews + new_cards)
  reviews + new_cards
}

// Records that the card is about to be shown, or returns false if it mustn't be today.
pub fn Deck.ask(edit self, id: Id, today: Date, scope: Scope = :share) -> Bool {
  require @cards.has(id)
  spec card = old @cards[id]
  spec before = (old self).log_of(today)
  claim result == (card.is_waiting(today, scope) and before.allows(id, card, @new_per_day))
  claim if result { @days[today].is_kept_for(card.mark, id) }
  claim if result and card.progress.state is :new { is_among(@days[today].new_cards, id, card) }

  claim @log_of(today).new_cards.size <= max(@new_per_day, before.new_cards.size)
  claim @log_of(today).new_cards
    == if result { before.counting(id, card) } else { before.new_cards }
  claim every _, holder in @log_of(today).turns {
    before.has_shown(holder) or (result and holder == id)
  }

  claim @log_of(today).holds_no_more_than(before, card)
  claim @log_of(today).grades == before.grades
  claim identical(@cards, old @cards) and begins_only(old @days, @days, today)

  if not @cards[id].is_waiting(today, scope) { return false }
  begin_day(edit @days, today)
  @days[today].admit(id, @cards[id], @new_per_day)
}

// No card but this one has changed, come or gone.
pub spec fn are_others_alone(was: Map<Id, Card>, now: Map<Id, Card>, id: Id) -> Bool {
  every other: Id { other == id or now.get(other) == was.get(other) }
}

// Records an answer to the card as it was when it was `shown`. Returns false if another run has
// answered, restarted or forgotten it since.
pub fn Deck.answer(edit self, id: Id, shown: Card, grade: Grade, today: Today) -> Bool {
  claim result
    == ((old @cards).get(id) is some(was)
      and was.mark.has_answer_of(shown.mark)
      and was.history == shown.history)
  claim if result {
    is_answered((old @cards)[id], @cards[id], grade, today)
  } else {
    identical(self, old self)
  }

  claim are_others_alone(old @cards, @cards, id)
  claim if result { @days[today].turns.has(@cards[id].mark.sentence) }
  claim if result { @days[today].turns.has(@cards[id].mark.list_turn()) }
  spec before = (old self).log_of(today)
  claim @log_of(today).new_cards == before.new_cards
  claim every _, holder in @log_of(today).turns {
    before.has_shown(holder) or (result and holder == id and not before.has_taken(@cards[id].mark))
  }

  claim if result { @log_of(today).holds_no_more_than(before, @cards[id]) }
  claim if result {
    @log_of(today).grades
      == before.grades + [Graded { id, grade, before: (old @cards)[id].progress }]
  }

  claim begins_only(old @days, @days, today)

  card = @cards.get(id) else return false
  is_as_shown = card.mark.has_answer_of(shown.mark) and card.history == shown.history
  if not is_as_shown { return false }
  progress = card.progress
  @cards[id].answer(grade, today)

  // If the question was left open overnight, its turns are taken on this day too.
  begin_day(edit @days, today)
  @days[today].reserve_turns(@cards[id].mark, id)
  @days[today].add_grade(Graded { id, grade, before: progress })
  true
}

// The last thing that happened to the card is that it got this grade today.
pub spec fn ends_history(graded: Graded, cards: Map<Id, Card>, today: Date) -> Bool {
  cards.has(graded.id)
    and cards[graded.id].history.last() is some(event)
    and event.date == today
    and event.what == :answered(graded.grade)
}

// Takes back the last of today's grades that can be undone, and returns it. The day's log stays as
// it is, so the card still has its turns and its place among the new cards.
pub fn Deck.undo(edit self, today: Date) -> Graded? {
  spec grades = (old self).log_of(today).grades
  claim (result is none) == every it in grades { not ends_history(it, old @cards, today) }
  claim if result is some(graded) {
    any at, it in grades {
      it == graded and ends_history(it, old @cards, today) and every later in at + 1..grades.size {
        not ends_history(grades[later], old @cards, today)
      }
    }
  }

  claim if result is some(graded) {
    is_undone((old @cards)[graded.id], @cards[graded.id], graded.before, today)
      and are_others_alone(old @cards, @cards, graded.id)
  } else {
    identical(self, old self)
  }

  log = try @days.get(today)
  graded = copy try log.grades.last_where(it => it.can_be_undone(@cards, today))
  @cards[graded.id].undo(graded.before, today)
  graded
}

// Returns false if there's no such card, or it isn't suspended.
pub fn Deck.resume(edit self, id: Id, today: Date) -> Bool {
  claim result == ((old @cards).get(id) is some(was) and was.progress.state is :suspended)
  claim if result { is_resumed((old @cards)[id], @cards[id], today) } else { @cards == old @cards }
  claim are_others_alone(old @cards, @cards, id)

  @cards.has(id) and @cards[id].resume(today)
}

pub fn Deck.set_new_per_day(edit self, limit: Size) {
  claim identical(self, Deck { ..old self, new_per_day: limit })

  @new_per_day = limit
}

// Gives each overdue card a day in the coming week, the most urgent first. None is overdue after
// that, so a second session on the same day changes nothing. Returns none if they all fit today.
pub fn Deck.spread_backlog(edit self, today: Today) -> Spread? {
  claim every id, was in old @cards {
    @cards.has(id)
      and if was.is_overdue(today) { is_put_off(was, @cards[id], today) } else { @cards[id] == was }
  }

  overdue = @overdue(today)
  var delays = Map<Id, Delay>()
  for rank, id in overdue {
    invariant every it: Id { delays.has(it) == overdue[..rank].has(it) }

    delays[id] = backlog.delay(rank, overdue.size)
  }

  // Without these two steps, the claim takes a long search.
  prove every id, _ in delays { overdue.has(id) }
  prove every id, card in @cards { delays.has(id) == card.is_overdue(today) }
  put_off(edit @cards, delays, today)

  days = overdue.size.ceil_div(backlog.daily_share(overdue.size))
  if days > 1 { Spread { cards: overdue.size, days } } else { none }
}

// The most urgent come first.
fn Deck.overdue(self, today: Date) -> List<Id> {
  claim every id in result { @cards.has(id) and @cards[id].is_overdue(today) }
  claim every id, card in @cards {
    if card.is_overdue(today) { result.has(id) }
  }

  @cards
    .filter_map((id, card) => if card.is_overdue(today) { id } else { none })
    .sorted_by(id => -backlog.urgency(@cards[id], today))
}

fn put_off(edit cards: Map<Id, Card>, delays: Map<Id, Delay>, today: Today) {
  claim every id, _ in cards { (old cards).has(id) }
  claim every id, was in old cards {
    cards.has(id)
      and if delays.has(id) { is_put_off(was, cards[id], today) } else { cards[id] == was }
  }

  for id, edit card in cards {
    if delays.get(id) is some(delay) {
      card.progress.state = :due(schedule.days_after(today, delay))
    }
  }
}
