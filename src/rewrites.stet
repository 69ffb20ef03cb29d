// Finds what an edit has made of each turn, so that one that has been taken today stays taken.
import ./cards { Card, Id }
import ./marks { Mark, Section, Turn }
import ./pairing { Pairing }
import ./wording { Wording }

// A turn's wording before and after an edit.
pub data Rewrite { was: Turn, now: Turn }

// Most turns are traced through their cards, but an edit may leave one with none of its cards, so
// those that were `taken` lately are traced by their words too.
pub fn find(cards: Map<Id, Card>, pairing: Pairing, taken: [Turn]) -> List<Rewrite> {
  claim every id, mark in pairing.followed {
    if cards.has(id) {
      is_traced(result, cards[id].mark.sentence, mark.sentence)
        and is_traced(result, cards[id].mark.list_turn(), mark.list_turn())
    }
  }

  var found = List<Rewrite>()
  for id, mark in pairing.followed {
    invariant every done, now in pairing.followed {
      if cards.has(done) and not _rest.has(done) {
        is_traced(found, cards[done].mark.sentence, now.sentence)
          and is_traced(found, cards[done].mark.list_turn(), now.list_turn())
      }
    }

    trace_to(edit found, cards[id].mark.sentence, mark.sentence)
    trace_to(edit found, cards[id].mark.list_turn(), mark.list_turn())
  }

  found + guessed_rewrites(cards, pairing, taken)
}

fn trace_to(edit found: List<Rewrite>, was: Str, now: Str) {
  if was != now { found.push(Rewrite { was, now }) }
}

pub spec fn is_traced(rewrites: [Rewrite], was: Str, now: Str) -> Bool {
  was == now or rewrites.has(Rewrite { was, now })
}

fn guessed_rewrites(cards: Map<Id, Card>, pairing: Pairing, taken: [Turn]) -> List<Rewrite> {
  var after = Set<Turn>(), found = List<Rewrite>()
  for mark in pairing.fresh { mark.add_turns_to(edit after) }
  for _, mark in pairing.followed { mark.add_turns_to(edit after) }
  vanished = Set.of(taken).difference(after)
  if not vanished.is_empty() { found = closest_rewrites(cards, vanished, after) }

  // A new card brings its sentence to its list, which also stands for any that has left its
  // section.
  var lost_lists = Map<Section, Set<Turn>>()
  for _, card in cards {
    if card.mark.list is some(list) and vanished.has(list.text) {
      lost_lists.get_or_insert(card.mark.section(), Set()).add(list.text)
    }
  }

  for mark in pairing.fresh {
    list = mark.list else continue
    found.push(Rewrite { was: mark.sentence, now: list.text })
    lost = lost_lists.get(mark.section()) else continue
    for was in lost { found.push(Rewrite { was, now: list.text }) }
  }

  found
}

fn closest_rewrites(cards: Map<Id, Card>, vanished: Set<Turn>, after: Set<Turn>) -> List<Rewrite> {
  var before = Set<Turn>(), found = List<Rewrite>()
  for _, card in cards {
    if card.is_in_notes { card.mark.add_turns_to(edit before) }
  }

  // Each becomes just the most alike, or one entry of a word list would hold back all the others.
  arrivals = after.difference(before).map(now => (copy now, Wording(now)))
  for was in vanished {
    wording = Wording(was)
    (now, closest) = arrivals.max_by(it => wording.likeness(it.1)) else continue
    if wording.resembles(closest) { found.push(Rewrite { was, now }) }
  }

  found
}
