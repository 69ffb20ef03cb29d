// A card: what it asks, where it stands and what has happened to it.
import json { Json }
import time { Date }
import ./backlog { Scope }
import ./marks { Mark }
import ./schedule { Grade, Progress, Today }

pub type Id = Int where it >= 1

// `undone` comes directly after the answer that it takes back.
pub type Happening = answered(Grade) | restarted | resumed | undone
pub data Event { date: Date, what: Happening }

// A card that has left the notes keeps its last mark, so that it's known when it comes back.
pub data Card is Json {
  mark: Mark,
  is_in_notes: Bool = true,
  progress: Progress = Progress {},
  history: List<Event> = [],
}

// Nothing has been taken out of the card's history.
pub spec fn keeps_history(was: Card, now: Card) -> Bool {
  was.history.size <= now.history.size and now.history[..was.history.size] == was.history
}

// All that an edit of the notes may do to a card.
pub spec fn is_followed(was: Card, now: Card) -> Bool {
  if now.mark.has_answer_of(was.mark) {
    now.progress == was.progress and now.history == was.history
  } else {
    now.progress == Progress {}
      and keeps_history(was, now)
      and (was.progress.state is :new
        or (now.history.last() is some(event) and event.what is :restarted))
  }
}

// Gives the card the mark that it now has in the notes, or none if it has left them.
pub fn Card.follow(edit self, found: Mark?, today: Today) {
  claim is_followed(old self, self)
  claim @mark == (found else old @mark) and @is_in_notes == (found is not none)

  @is_in_notes = found is not none
  mark = found else return
  if not mark.has_answer_of(@mark) {
    if @progress.state is not :new { @history.push(Event { date: today, what: :restarted }) }
    @progress = Progress {}
  }

  @mark = mark
}

// How many of a history's events there are up to the last that hasn't been taken back.
pub spec fn standing_size(history: [Event]) -> Int {
  claim 0 <= result <= history.size

  ends_undone = history.size >= 2 and history[history.size - 1].what is :undone
  if ends_undone { standing_size(history[..history.size - 2]) } else { history.size }
}

// Its history, without the answers at the end that have been taken back.
pub fn Card.standing_history(self) -> [Event] {
  claim result == @history[..standing_size(@history)]

  var size = @history.size
  while size >= 2 and @history[size - 1].what is :undone { size -= 2 }

  @history[..size]
}

// The date of its last event that stands, or none if it has none.
pub fn Card.last_seen(self) -> Date? { @standing_history().last()?.date }

// The same, for claims.
pub spec fn Card.last_event(self) -> Event? { @history[..standing_size(@history)].last() }

// Returns none if the card is new, suspended or out of the notes.
pub fn Card.due_date(self, today: Date) -> Date? {
  claim (result is not none) == (@is_in_notes and @progress.state is :due(_))

  // Whatever the clock said before, a card is never further off than its gap, or a week.
  claim if result is some(due) { time.days_between(today, due) <= max(@progress.gap + 1, 7) }

  :due(date) = @progress.state else return none
  if not @is_in_notes { return none }

  // A clock that was wrong mustn't put a card away for years. Travel can turn back one day.
  seen = @last_seen() else today
  if time.days_between(today, seen) > 1 { return today }

  // Under such a clock, a card can also be put off with a backlog and never answered.
  is_too_far = time.days_between(today, date) > backlog.most_days
  if is_too_far and seen.plus_days(@progress.gap) is some(gap_ends) and gap_ends < date {
    return gap_ends
  }

  date
}

// Its dates show no sign of a wrong clock: it wasn't seen in the future, and it's due within its
// gap or within a week.
pub spec fn Card.is_on_schedule(self, today: Date) -> Bool {
  @progress.state is :due(date)
    and @last_event() is some(event)
    and time.days_between(today, event.date) <= 1
    and (time.days_between(event.date, date) <= @progress.gap
      or time.days_between(today, date) <= 7)
}

pub fn Card.is_waiting(self, today: Date, scope: Scope = :share) -> Bool {
  claim if result { @is_in_notes and @progress.state is not :suspended }
  claim if @is_in_notes and @progress.state is :new { result }
  claim if @is_in_notes and @progress.state is :due(date) and date <= today { result }

  spec is_caught_up = scope == :all
    and @last_event() is some(event)
    and time.days_between(event.date, today) >= @progress.gap
  claim if @due_date(today) is some(date) { result == (date <= today or is_caught_up) }
  claim if @is_on_schedule(today) and @progress.state is :due(date) and date > today {
    not result or is_caught_up
  }

  due = @due_date(today) else return @is_in_notes and @progress.state is :new

  // Only a backlog puts a card off past the end of its gap.
  due <= today
    or (scope == :all
      and @last_seen() is some(seen)
      and time.days_between(seen, today) >= @progress.gap)
}

// The card was last seen no later than tomorrow, and isn't due before its gap ends.
pub spec fn Card.waits_its_gap(self, today: Date) -> Bool {
  @progress.state is :due(date)
    and @last_event() is some(event)
    and time.days_between(today, event.date) <= 1
    and time.days_between(event.date, date) >= @progress.gap
}

// An answer leaves a card like that, and so does any backlog that puts it off.
pub proof fn no_card_is_due_early(was: Card, now: Card, grade: Grade, today: Today) {
  claim if is_answered(was, now, grade, today) and now.progress.state is not :suspended {
    now.waits_its_gap(today)
  }

  claim if was.waits_its_gap(today) and was.is_overdue(today) and is_put_off(was, now, today) {
    now.waits_its_gap(today)
  }
}

// Whatever day it was given, `review --all` has it waiting from the end of its gap, and not before.
pub proof fn catching_up_starts_when_the_gap_ends(card: Card, today: Date) {
  claim if card.is_in_notes and card.waits_its_gap(today) and card.last_event() is some(event) {
    card.is_waiting(today, :all) == (time.days_between(event.date, today) >= card.progress.gap)
  }
}

// The answer is in the card's history and has set its schedule, and nothing else has changed.
pub spec fn is_answered(was: Card, now: Card, grade: Grade, today: Today) -> Bool {
  now.history == was.history + [Event { date: today, what: :answered(grade) }]
    and now.progress == was.progress.after(grade, today)
    and now.mark == was.mark
    and now.is_in_notes == was.is_in_notes
}

pub fn Card.answer(edit self, grade: Grade, today: Today) {
  claim is_answered(old self, self, grade, today)

  @progress = @progress.after(grade, today)
  @history.push(Event { date: today, what: :answered(grade) })
}

// The card is back at `before`, but due today unless it was new. Its history says so, and still has
// the answer.
pub spec fn is_undone(was: Card, now: Card, before: Progress, today: Date) -> Bool {
  now.history == was.history + [Event { date: today, what: :undone }]
    and now.progress.gap == before.gap
    and now.progress.ease == before.ease
    and now.progress.misses == before.misses
    and (if before.state is :new {
      now.progress.state is :new
    } else {
      now.progress.state == :due(today)
    })
    and now.mark == was.mark
    and now.is_in_notes == was.is_in_notes
}

// Takes back the answer that ends its history. `before` is the progress that it had until then.
pub fn Card.undo(edit self, before: Progress, today: Date) {
  claim is_undone(old self, self, before, today)

  @progress = if before.state is :new { before } else { Progress { ..before, state: :due(today) } }
  @history.push(Event { date: today, what: :undone })
}

pub fn Card.is_overdue(self, today: Date) -> Bool {
  claim if result { @is_waiting(today) and @progress.state is :due(_) }
  claim if @is_in_notes and @is_on_schedule(today) {
    result == (@progress.state is :due(date) and date < today)
  }

  @due_date(today) is some(date) and date < today
}

// The card is now due within the week that starts today, and is otherwise as it was.
pub spec fn is_put_off(was: Card, now: Card, today: Date) -> Bool {
  now.progress.state is :due(date)
    and 0 <= time.days_between(today, date) < 7
    and now == Card { ..was, progress: Progress { ..was.progress, state: now.progress.state } }
}

pub spec fn is_resumed(was: Card, now: Card, today: Date) -> Bool {
  now.history == was.history + [Event { date: today, what: :resumed }]
    and now.progress == Progress { ..was.progress, state: :due(today), misses: 0 }
    and now.mark == was.mark
    and now.is_in_notes == was.is_in_notes
}

// Makes a suspended card due today, with its misses forgiven. Returns false if it isn't suspended.
pub fn Card.resume(edit self, today: Date) -> Bool {
  claim result == (old @progress.state is :suspended)
  claim if result { is_resumed(old self, self, today) } else { self == old self }

  if @progress.state is not :suspended { return false }
  @progress = Progress { ..@progress, state: :due(today), misses: 0 }
  @history.push(Event { date: today, what: :resumed })
  true
}
