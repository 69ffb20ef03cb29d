// How an answer changes the gap before a card is asked again.
import json { Json }
import time { Date }

const longest_gap = 3650

// A card is suspended at this many misses, unless its gap reaches `learned_gap` between them.
pub const miss_limit = 5
const learned_gap = 21

// In days. Only a card that has never been answered has a gap of 0.
pub type Gap = Int where 0 <= it <= longest_gap

// The percentage by which a good answer multiplies the gap.
type Ease = Int where 130 <= it <= 300
type Misses = Int where 0 <= it <= miss_limit

// A date that leaves room in the calendar for the longest gap.
pub type Today = Date where it.year < 9900

pub table Grade | key: Str | ease_change: Int {
  again         | "1"      | -20
  hard          | "2"      | -15
  good          | "3"      | 0
  easy          | "4"      | 15
}

pub type State = new | due(Date) | suspended

pub data Progress is Json {
  state: State = :new,
  gap: Gap = 0,
  ease: Ease = 250,
  misses: Misses = 0,
}

pub fn days_after(today: Today, days: Gap) -> Date {
  claim time.days_between(today, result) == days

  today.plus_days(days) else panic("Today leaves room for any gap")
}

pub fn Progress.next_gap(self, grade: Grade) -> Gap {
  claim result >= 1
  claim if grade == :again { result == 1 } else { result > @gap or result == longest_gap }

  good = max(@gap * @ease / 100, @gap + 2)
  days = match grade {
    :again => 1
    :hard => max(@gap * 120 / 100, @gap + 1)
    :good => good
    :easy => max(good * 130 / 100, good + 2)
  }

  min(days, longest_gap)
}

pub proof fn a_better_answer_never_gives_a_shorter_gap(progress: Progress) {
  claim progress.next_gap(:again) <= progress.next_gap(:hard)
  claim progress.next_gap(:hard) <= progress.next_gap(:good)
  claim progress.next_gap(:good) <= progress.next_gap(:easy)
}

pub fn Progress.after(self, grade: Grade, today: Today) -> Progress {
  claim result.gap == @next_gap(grade)
  claim (result.state is :suspended) == (grade == :again and @misses + 1 >= miss_limit)
  claim result.state is not :new
  claim result.misses
    == if grade == :again { min(@misses + 1, 5) } else if result.gap >= 21 { 0 } else { @misses }

  claim if result.state is :due(date) { time.days_between(today, date) == result.gap }

  gap = @next_gap(grade)
  ease = (@ease + grade.ease_change).clamp(130, 300)
  if grade == :again and @misses + 1 >= miss_limit {
    return Progress { state: :suspended, gap, ease, misses: miss_limit }
  }

  misses = if grade == :again { @misses + 1 } else if gap >= learned_gap { 0 } else { @misses }
  Progress { state: :due(days_after(today, gap)), gap, ease, misses }
}
