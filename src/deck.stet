// All that's remembered about a folder of notes, and every way in which that can change.
import json { Json }
import ./cards { Card, Id, is_followed, keeps_history }
import ./matching
import ./notes { Mark }
import ./schedule { Today }

pub type Deck { pub readonly cards: Map<Id, Card> = Map(), next_id: Id = 1 }
  claim every id, _ in @cards { id < @next_id }
  // No answer is ever lost.
  claim every method {
    every id, was in old @cards {
      was.history.is_empty() or (@cards.has(id) and keeps_history(was, @cards[id]))
    }
  }

pub Deck is Json { is_saved = true }

// How many cards an edit of the notes affected.
pub data Changes {
  added: Int = 0,
  reworded: Int = 0,
  restarted: Int = 0,
  gone: Int = 0,
  returned: Int = 0,
}

pub fn Deck.new() -> Deck { Deck {} }

// Brings the deck up to date with all the marks that the notes now hold.
pub fn Deck.follow_notes(edit self, marks: [Mark], today: Today) -> Changes {
  // A card keeps its schedule while its answer is the same, and starts again when that changes.
  claim every id, was in old @cards {
    if @cards.has(id) { is_followed(was, @cards[id]) }
  }

  pairing = matching.pair(@cards, marks)
  changes = count_changes(@cards, pairing)
  for id, edit card in @cards { card.follow(copy pairing.followed.get(id), today) }
  @cards.retain((_, card) => card.is_in_notes or not card.history.is_empty())
  for mark in pairing.fresh {
    @cards[@next_id] = Card { mark }
    @next_id += 1
  }

  changes
}

fn count_changes(cards: Map<Id, Card>, pairing: matching.Pairing) -> Changes {
  var changes = Changes { added: pairing.fresh.size }
  for id, card in cards {
    match pairing.followed.get(id) {
      none => if card.is_in_notes { changes.gone += 1 }
      some(mark) if mark.answer != card.mark.answer => changes.restarted += 1
      some(_) if not card.is_in_notes => changes.returned += 1
      some(mark) => if mark.prompt != card.mark.prompt { changes.reworded += 1 }
    }
  }

  changes
}

// The cards that are in the notes, by file and line.
pub fn Deck.in_reading_order(self) -> List<Id> {
  @cards
    .filter_map((id, card) => if card.is_in_notes { id } else { none })
    .sorted_by(id => (@cards[id].mark.place.file[..], @cards[id].mark.place.line, id))
}
