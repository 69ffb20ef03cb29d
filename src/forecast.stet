// Works out the coming workload by studying a copy of the deck, so it follows all the real rules.
import time { Date }
import ./deck { Deck }
import ./schedule { Gap, Today }

pub type Length = Gap where it >= 1

pub data Workload { date: Date, reviews: Int = 0, new_cards: Int = 0 }

// Supposes that every card is answered "good" on the day that it's asked.
pub fn workloads(take deck: Deck, today: Today, length: Length) -> List<Workload> {
  List.filled_by(length, offset => {
    date = Today.of(schedule.days_after(today, offset)) else panic("the clock is before 9000")
    study(edit deck, date)
  })
}

fn study(edit deck: Deck, date: Today) -> Workload {
  var workload = Workload { date }
  _ = deck.spread_backlog(date)
  for id in deck.queue(date) {
    card = copy deck.cards[id]
    if card.progress.state is :new { workload.new_cards += 1 } else { workload.reviews += 1 }
    if not (deck.ask(id, date) and deck.answer(id, card, :good, date)) {
      panic("the queue only has cards that may be asked")
    }
  }

  workload
}
