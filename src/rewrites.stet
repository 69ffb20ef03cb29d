// Finds what an edit has made of each sentence, and of each list with a lone item, so that one
// that has been asked today stays asked.
import ./cards { Card, Id }
import ./marks { Mark, Section }
import ./pairing { Pairing }
import ./wording { Wording }

// A sentence's wording before and after an edit.
pub data Rewrite { was: Text, now: Text }

// Most sentences and lists are traced through their cards, but an edit may leave one
// with none of its cards, so those that were `shown` lately are traced by their words too.
pub fn find(cards: Map<Id, Card>, pairing: Pairing, shown: [Text]) -> List<Rewrite> {
  claim every id, mark in pairing.followed {
    if cards.has(id) {
      is_traced(result, cards[id].mark.sentence, mark.sentence)
        and is_traced(result, cards[id].mark.group(), mark.group())
    }
  }

  var found = List<Rewrite>()
  for id, mark in pairing.followed {
    invariant every done, now in pairing.followed {
      if cards.has(done) and not _rest.has(done) {
        is_traced(found, cards[done].mark.sentence, now.sentence)
          and is_traced(found, cards[done].mark.group(), now.group())
      }
    }

    trace_to(edit found, cards[id].mark.sentence, mark.sentence)
    trace_to(edit found, cards[id].mark.group(), mark.group())
  }

  found + guessed_rewrites(cards, pairing, shown)
}

fn trace_to(edit found: List<Rewrite>, was: Str, now: Str) {
  if was != now { found.push(Rewrite { was, now }) }
}

pub spec fn is_traced(rewrites: [Rewrite], was: Str, now: Str) -> Bool {
  was == now or rewrites.has(Rewrite { was, now })
}

fn guessed_rewrites(cards: Map<Id, Card>, pairing: Pairing, shown: [Text]) -> List<Rewrite> {
  var after = Set<Text>(), found = List<Rewrite>()
  for mark in pairing.fresh { add_turns(edit after, mark) }
  for _, mark in pairing.followed { add_turns(edit after, mark) }
  vanished = Set.of(shown).difference(after)
  if not vanished.is_empty() { found = closest_rewrites(cards, vanished, after) }

  // A new card brings its sentence to its list, which also stands for any that has left its
  // section.
  var lost_lists = Map<Section, Set<Text>>()
  for _, card in cards {
    if card.mark.list is some(list) and vanished.has(list.text) {
      lost_lists.get_or_insert(card.mark.section(), Set()).add(list.text)
    }
  }

  for mark in pairing.fresh {
    list = mark.list else continue
    found.push(Rewrite { was: mark.sentence, now: list.text })
    lost = lost_lists.get(mark.section()) else continue
    for was in lost { found.push(Rewrite { was, now: list.text }) }
  }

  found
}

fn add_turns(edit turns: Set<Text>, mark: Mark) {
  turns.add(mark.sentence)
  if mark.list is some(list) { turns.add(list.text) }
}

fn closest_rewrites(cards: Map<Id, Card>, vanished: Set<Text>, after: Set<Text>) -> List<Rewrite> {
  var before = Set<Text>(), found = List<Rewrite>()
  for _, card in cards {
    if card.is_in_notes { add_turns(edit before, card.mark) }
  }

  // Each becomes just the most alike, or one entry of a word list would hold back all the others.
  arrivals = after.difference(before).map(now => (copy now, Wording(now)))
  for was in vanished {
    wording = Wording(was)
    (now, closest) = arrivals.max_by(it => wording.likeness(it.1)) else continue
    if wording.resembles(closest) { found.push(Rewrite { was, now }) }
  }

  found
}
