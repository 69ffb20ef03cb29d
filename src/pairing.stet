// Gives each mark in the notes to one card, or finds that it's fresh. A card whose mark is still in
// the notes gets it here. For the rest, `matching` makes guesses, which can't break these rules.
import ./cards { Card, Id }
import ./contexts { Context }
import ./matching
import ./notes { Mark, Survey }

pub data Pairing { followed: Map<Id, Mark> = Map(), fresh: List<Mark> = [] }

// Two such marks are one card, in whichever files they are.
pub spec fn ask_the_same(a: Mark, b: Mark) -> Bool {
  a.prompt == b.prompt and a.answer == b.answer and a.context == b.context
}

// The card may take the place of its unanswered copy.
pub spec fn may_replace(card: Card, replaced: Card) -> Bool {
  replaced.history.is_empty()
    and not card.history.is_empty()
    and replaced.mark.has_answer_of(card.mark)
}

pub fn pair(cards: Map<Id, Card>, marks: [Mark], survey: Survey) -> Pairing {
  // No mark is made up or left out.
  claim every id, found in result.followed { cards.has(id) and marks.has(found) }
  claim every found in result.fresh { marks.has(found) }
  claim every mark in marks {
    (any _, found in result.followed { ask_the_same(found, mark) })
      or (any found in result.fresh { ask_the_same(found, mark) })
  }

  // None is given out twice.
  claim every a, first in result.followed {
    every b, second in result.followed { a == b or not ask_the_same(first, second) }
  }

  claim every a, first in result.fresh {
    every b, second in result.fresh { a == b or not ask_the_same(first, second) }
  }

  claim every _, first in result.followed {
    every second in result.fresh { not ask_the_same(first, second) }
  }

  // A mark that a card already has goes to such a card. If that has never been answered, it may go
  // to one that has, with the same answer.
  claim every _, card in cards {
    every mark in marks {
      if ask_the_same(card.mark, mark) {
        any id, found in result.followed {
          ask_the_same(found, mark)
            and (ask_the_same(cards[id].mark, mark) or may_replace(cards[id], card))
        }
      }
    }
  }

  var ledger = Ledger(marks)
  ledger.assign_unedited(cards)
  spec unedited = ledger
  unpaired = cards.keys().filter(id => not ledger.followed.has(id))
  for id, mark in matching.follow_edits(cards, marks, survey, unpaired, ledger.free_marks()) {
    invariant every key, owner in unedited.owners { ledger.owners.get(key) == owner }

    if cards.has(id) { ledger.assign(id, key_of(mark)) }
  }

  for (id, heir) in matching.heirs(cards, ledger.followed, survey) {
    if cards.has(id) and cards.has(heir) and cards[heir].history.is_empty() {
      ledger.hand_over(heir, id)
    }
  }

  fresh = ledger.free_marks()
  Pairing { followed: ledger.followed, fresh }
}

pub data Key { prompt: Text, answer: Text, context: Context? }

pub fn key_of(mark: Mark) -> Key {
  Key { prompt: mark.prompt, answer: mark.answer, context: mark.context }
}

// The marks, without copies and in the order of the notes, and which card has each.
type Ledger { marks: Map<Key, Mark>, owners: Map<Key, Id> = Map(), followed: Map<Id, Mark> = Map() }
  claim every key, mark in @marks { key_of(mark) == key }
  claim every key, id in @owners { @followed.has(id) and key_of(@followed[id]) == key }
  claim every id, mark in @followed {
    @owners.get(key_of(mark)) == id and @marks.get(key_of(mark)) == mark
  }

fn Ledger.new(marks: [Mark]) -> Ledger {
  claim result.followed.is_empty() and result.owners.is_empty()
  claim every mark in marks { result.marks.has(key_of(mark)) }
  claim every _, mark in result.marks { marks.has(mark) }

  var firsts = Map<Key, Mark>()
  for mark in marks {
    key = key_of(mark)
    if not firsts.has(key) { firsts[key] = mark }
  }

  Ledger { marks: firsts }
}

// Does nothing if there's no such mark, or if it or the card already has a partner.
fn Ledger.assign(edit self, id: Id, take key: Key) {
  if @followed.has(id) or @owners.has(key) { return }
  mark = @marks.get(key) else return
  @followed[id] = mark
  @owners[key] = id
}

// Does nothing unless the first card has a mark and the second has none.
fn Ledger.hand_over(edit self, from: Id, to: Id) {
  if @followed.has(to) { return }
  mark = @followed.swap_remove(from) else return
  @owners[key_of(mark)] = to
  @followed[to] = mark
}

fn Ledger.assign_unedited(edit self, cards: Map<Id, Card>) {
  require @followed.is_empty()
  claim identical(@marks, old @marks)
  claim every key, id in @owners { cards.has(id) and key_of(cards[id].mark) == key }
  claim every _, card in cards {
    @owners.has(key_of(card.mark)) == @marks.has(key_of(card.mark))
  }

  for id, card in cards {
    invariant every key, owner in @owners { cards.has(owner) and key_of(cards[owner].mark) == key }
    invariant every done, it in cards {
      _rest.has(done) or @owners.has(key_of(it.mark)) or not @marks.has(key_of(it.mark))
    }

    @assign(id, key_of(card.mark))
  }
}

fn Ledger.free_marks(self) -> List<Mark> {
  claim every mark in result {
    @marks.get(key_of(mark)) == mark and not @owners.has(key_of(mark))
  }

  claim every key, mark in @marks { @owners.has(key) or result.has(mark) }
  claim every a, first in result {
    every b, second in result { a == b or key_of(first) != key_of(second) }
  }

  @marks.filter((key, _) => not @owners.has(key)).values()
}
