// Shares out overdue cards among the coming days.
import time { Date }
import ./cards { Card }

// A backlog takes at most this many days, and fewer if the smallest share a day clears it sooner.
pub const most_days = 7
const smallest_share = 10

// How much of a backlog a session asks: today's share, or all of it.
pub type Scope = share | all

pub type Delay = Int where 0 <= it < most_days
pub data Spread { cards: Size, days: Int }

pub fn daily_share(size: Size) -> Int {
  claim result >= 10 and result * 7 >= size

  // It's no larger than it has to be.
  claim result == 10 or (result - 1) * 7 < size

  max(smallest_share, size.ceil_div(most_days))
}

// How many days the card at this place in the backlog waits.
pub fn delay(rank: Size, size: Size) -> Delay {
  require rank < size
  claim result * daily_share(size) <= rank < (result + 1) * daily_share(size)

  rank / daily_share(size)
}

// How long the card has gone unseen, as a percentage of its gap. The higher this is, the closer it
// is to being forgotten. It grows while a card waits, so none is put off for ever.
pub fn urgency(card: Card, today: Date) -> Int {
  100 * time.days_between(card.last_seen() else today, today) / max(card.progress.gap, 1)
}
