// Gives each mark in the notes to one card, or finds that it's fresh. A card whose mark is still in
// the notes gets it here. For the rest, `matching` makes guesses, which can't break these rules.
import ./cards { Card, Id }
import ./contexts { Context }
import ./marks { Key, Mark, Survey, key_of }
import ./matching/copies
import ./matching/matching
import ./wording { without_layout }

pub data Pairing { followed: Map<Id, Mark> = Map(), fresh: List<Mark> = [] }

// Two such marks are one card, in whichever files they are.
pub spec fn ask_the_same(a: Mark, b: Mark) -> Bool {
  a.prompt == b.prompt and a.answer == b.answer and a.context == b.context
}

// The card may take the place of its unanswered copy.
fn may_replace(card: Card, replaced: Card) -> Bool {
  claim result == is_unanswered_copy(replaced, card)

  replaced.history.is_empty()
    and not card.history.is_empty()
    and card.is_in_notes
    and replaced.mark.has_answer_of(card.mark)
    and without_layout(replaced.mark.own_prompt()) == without_layout(card.mark.own_prompt())
}

// The card has the prompt and the answer of an answered one in the notes, spacing aside, and has
// never been answered itself. A lone item's prompt doesn't include the rest of its list.
pub spec fn is_unanswered_copy(card: Card, original: Card) -> Bool {
  prompt = if card.mark.is_lone_item() { "[...]" } else { card.mark.prompt[..] }
  original_prompt = if original.mark.is_lone_item() { "[...]" } else { original.mark.prompt[..] }
  without_layout(prompt) == without_layout(original_prompt)
    and card.mark.has_answer_of(original.mark)
    and card.history.is_empty()
    and original.is_in_notes
    and not original.history.is_empty()
}

// It's such a copy, and its original may have been deleted, since no mark is sure to be that one's.
pub spec fn is_replaceable(card: Card, cards: Map<Id, Card>, marks: [Mark]) -> Bool {
  any id, original in cards {
    is_unanswered_copy(card, original)
      and every mark in marks { not is_sure(id, cards, mark, marks) }
  }
}

// No two cards ask the same thing, even if one of them has left the notes.
pub spec fn are_distinct(cards: Map<Id, Card>) -> Bool {
  every a, first in cards {
    every b, second in cards { a == b or not ask_the_same(first.mark, second.mark) }
  }
}

// The mark can only be this card's, in whichever context it now is: it has the card's prompt and
// answer, and no other card or mark has that prompt.
pub spec fn is_plain_move(id: Id, cards: Map<Id, Card>, mark: Mark, marks: [Mark]) -> Bool {
  could_move(cards[id].mark, key_of(mark), cards)
    and has_sole_prompt(id, cards)
    and every other in marks { other.prompt != mark.prompt or ask_the_same(other, mark) }
}

// A prompt that shows other blanks can also turn up in another context when just those have moved,
// so there the context has to be new.
pub spec fn could_move(was: Mark, key: Key, cards: Map<Id, Card>) -> Bool {
  was.prompt == key.prompt
    and was.answer == key.answer
    and not was.is_lone_item()
    and (was.role is none or every _, other in cards { other.mark.context != key.context })
}

pub spec fn has_sole_prompt(id: Id, cards: Map<Id, Card>) -> Bool {
  every other_id, other in cards { other_id == id or other.mark.prompt != cards[id].mark.prompt }
}

pub spec fn is_sure(id: Id, cards: Map<Id, Card>, mark: Mark, marks: [Mark]) -> Bool {
  (ask_the_same(cards[id].mark, mark) and are_distinct(cards))
    or is_plain_move(id, cards, mark, marks)
}

pub fn pair(cards: Map<Id, Card>, marks: [Mark], survey: Survey) -> Pairing {
  // No mark is made up or left out.
  claim every id, found in result.followed { cards.has(id) and marks.has(found) }
  claim every found in result.fresh { marks.has(found) }
  claim every mark in marks {
    (any _, found in result.followed { ask_the_same(found, mark) })
      or (any found in result.fresh { ask_the_same(found, mark) })
  }

  // None is given out twice.
  claim every a, first in result.followed {
    every b, second in result.followed { a == b or not ask_the_same(first, second) }
  }

  claim every a, first in result.fresh {
    every b, second in result.fresh { a == b or not ask_the_same(first, second) }
  }

  claim every _, first in result.followed {
    every second in result.fresh { not ask_the_same(first, second) }
  }

  // A mark that a card already has goes to it, and so does one that has plainly moved.
  claim every id, card in cards {
    every mark in marks {
      if is_sure(id, cards, mark, marks) and not is_replaceable(card, cards, marks) {
        result.followed.has(id) and ask_the_same(result.followed[id], mark)
      }
    }
  }

  var ledger = Ledger(marks)
  ledger.assign_unedited(cards)
  unpaired = cards.keys().filter(id => not ledger.followed.has(id))
  free = ledger.free_marks()
  spec unedited = ledger
  if not free.is_empty() { ledger.assign_moved(cards) }
  proof sure_marks_are_owned(cards, marks, unedited, ledger)
  spec sure = ledger
  ledger.assign_guesses(cards, matching.follow_edits(cards, marks, survey, unpaired, free))
  ledger.replace_copies(cards, copies.heirs(cards, ledger.followed, survey))
  prove only_replaces_copies(sure, ledger, cards)
  proof sure_marks_stay(cards, marks, sure, ledger)
  prove every mark in marks { ledger.marks.has(key_of(mark)) }
  fresh = ledger.free_marks()
  Pairing { followed: ledger.followed, fresh }
}

proof fn sure_marks_stay(cards: Map<Id, Card>, marks: [Mark], sure: Ledger, now: Ledger) {
  require only_replaces_copies(sure, now, cards) and owns_sure(sure, cards, marks)
  claim every id, card in cards {
    every mark in marks {
      if is_sure(id, cards, mark, marks) and not is_replaceable(card, cards, marks) {
        now.followed.has(id) and ask_the_same(now.followed[id], mark)
      }
    }
  }
}

spec fn owns_sure(ledger: Ledger, cards: Map<Id, Card>, marks: [Mark]) -> Bool {
  every id, _ in cards {
    every mark in marks {
      if is_sure(id, cards, mark, marks) { ledger.owners.get(key_of(mark)) == id }
    }
  }
}

proof fn sure_marks_are_owned(cards: Map<Id, Card>, marks: [Mark], unedited: Ledger, now: Ledger) {
  require every mark in marks { unedited.marks.has(key_of(mark)) }
  require every _, mark in unedited.marks { marks.has(mark) }
  require every key, id in unedited.owners { cards.has(id) and key_of(cards[id].mark) == key }
  require every _, card in cards {
    unedited.owners.has(key_of(card.mark)) == unedited.marks.has(key_of(card.mark))
  }

  require keeps_owners(unedited, now, cards)
  require owns_moved(now, cards) or every key, _ in unedited.marks { unedited.owners.has(key) }
  claim owns_sure(now, cards, marks)

  prove every id, _ in cards {
    every mark in marks {
      if is_plain_move(id, cards, mark, marks) { is_sole_key(key_of(mark), now.marks) }
    }
  }
}

// The marks, without copies and in the order of the notes, and which card has each.
type Ledger { marks: Map<Key, Mark>, owners: Map<Key, Id> = Map(), followed: Map<Id, Mark> = Map() }
  claim every key, mark in @marks { key_of(mark) == key }
  claim every key, id in @owners { @followed.has(id) and key_of(@followed[id]) == key }
  claim every id, mark in @followed {
    @owners.get(key_of(mark)) == id and @marks.get(key_of(mark)) == mark
  }

fn Ledger.new(marks: [Mark]) -> Ledger {
  claim result.followed.is_empty() and result.owners.is_empty()
  claim every mark in marks { result.marks.has(key_of(mark)) }
  claim every _, mark in result.marks { marks.has(mark) }

  var firsts = Map<Key, Mark>()
  for mark in marks {
    key = key_of(mark)
    if not firsts.has(key) { firsts[key] = mark }
  }

  Ledger { marks: firsts }
}

// Does nothing if there's no such mark, or if it or the card already has a partner.
fn Ledger.assign(edit self, id: Id, take key: Key) {
  if @followed.has(id) or @owners.has(key) { return }
  mark = @marks.get(key) else return
  @followed[id] = mark
  @owners[key] = id
}

// Does nothing unless the first card has a mark and the second has none.
fn Ledger.hand_over(edit self, from: Id, to: Id) {
  if @followed.has(to) { return }
  mark = @followed.swap_remove(from) else return
  @owners[key_of(mark)] = to
  @followed[to] = mark
}

fn Ledger.assign_unedited(edit self, cards: Map<Id, Card>) {
  require @followed.is_empty()
  claim identical(@marks, old @marks)
  claim every key, id in @owners { cards.has(id) and key_of(cards[id].mark) == key }
  claim every _, card in cards {
    @owners.has(key_of(card.mark)) == @marks.has(key_of(card.mark))
  }

  for id, card in cards {
    invariant every key, owner in @owners { cards.has(owner) and key_of(cards[owner].mark) == key }
    invariant every done, it in cards {
      _rest.has(done) or @owners.has(key_of(it.mark)) or not @marks.has(key_of(it.mark))
    }

    @assign(id, key_of(card.mark))
  }
}

spec fn owns_moved(ledger: Ledger, cards: Map<Id, Card>) -> Bool {
  every id, card in cards {
    every key, _ in ledger.marks {
      if has_sole_prompt(id, cards)
          and is_sole_key(key, ledger.marks)
          and could_move(card.mark, key, cards) {
        ledger.owners.get(key) == id
      }
    }
  }
}

// Gives their marks to the cards that have plainly moved.
fn Ledger.assign_moved(edit self, cards: Map<Id, Card>) {
  proved require every key, id in @owners { cards.has(id) and key_of(cards[id].mark) == key }
  claim keeps_owners(old self, self, cards) and owns_moved(self, cards)

  ids = by_sole_prompt(cards, (_, card) => card.mark.prompt)
  keys = by_sole_prompt(@marks, (key, _) => key.prompt)
  known = contexts_of(cards)
  for prompt, id in ids {
    invariant keeps_owners(old self, self, cards)
    invariant every key, owner in @owners { cards[owner].mark.prompt == key.prompt }
    invariant every done, it in ids {
      if not _rest.has(done)
          and keys.get(done) is some(key)
          and could_move(cards[it].mark, key, cards) {
        @owners.get(key) == it
      }
    }

    key = keys.get(prompt) else continue
    was = cards[id].mark

    // Whichever card has this mark has its prompt, and so does whichever mark this card has.
    prove @owners.get(key) is none or @owners.get(key) == id
    prove not @followed.has(id) or key_of(@followed[id]) == key
    if was.answer == key.answer
        and not was.is_lone_item()
        and (was.role is none or not known.has(key.context)) {
      @assign(id, key)
    }
  }
}

fn contexts_of(cards: Map<Id, Card>) -> Set<Context?> {
  claim every context in result {
    any _, card in cards { card.mark.context == context }
  }

  var found = Set<Context?>()
  for _, card in cards { found.add(card.mark.context) }
  found
}

// No mark has come, gone or lost its card, and only cards have marks.
spec fn keeps_owners(was: Ledger, now: Ledger, cards: Map<Id, Card>) -> Bool {
  identical(now.marks, was.marks)
    and (every key, owner in was.owners { now.owners.get(key) == owner })
    and (every _, owner in now.owners { cards.has(owner) })
}

spec fn is_sole_key(key: Key, marks: Map<Key, Mark>) -> Bool {
  every other, _ in marks { other == key or other.prompt != key.prompt }
}

// The keys of the entries whose prompts no others have, by those prompts.
fn by_sole_prompt<K: Key + Copy, V>(
  entries: Map<K, V>,
  prompt_of: fn(K, V) -> Str,
) -> Map<Text, K> {
  claim every prompt, key in result { entries.has(key) and prompt_of(key, entries[key]) == prompt }
  claim every prompt, key in result {
    every other, it in entries { other == key or prompt_of(other, it) != prompt }
  }

  claim every key, value in entries {
    result.get(prompt_of(key, value)) == key or any other, it in entries {
      other != key and prompt_of(other, it) == prompt_of(key, value)
    }
  }

  var firsts = Map<Text, K>(), repeated = Set<Text>()
  for key, value in entries {
    invariant every prompt, first in firsts {
      entries.has(first) and prompt_of(first, entries[first]) == prompt and not _rest.has(first)
    }

    invariant every done, it in entries {
      _rest.has(done)
        or firsts.get(prompt_of(done, it)) == done
        or repeated.has(prompt_of(done, it))
    }

    invariant every one, it in entries {
      not repeated.has(prompt_of(one, it)) or any other, its in entries {
        other != one and prompt_of(other, its) == prompt_of(one, it)
      }
    }

    prompt = prompt_of(key, value)
    if firsts.has(prompt) { repeated.add(prompt) } else { firsts[prompt] = key }
  }

  firsts.filter((prompt, _) => not repeated.has(prompt))
}

fn Ledger.assign_guesses(edit self, cards: Map<Id, Card>, guesses: Map<Id, Mark>) {
  proved require every _, owner in @owners { cards.has(owner) }
  claim keeps_owners(old self, self, cards)

  for id, mark in guesses {
    if cards.has(id) { @assign(id, key_of(mark)) }
  }
}

// Gives the first card of each pair the mark of the second, if it may take that one's place.
fn Ledger.replace_copies(edit self, cards: Map<Id, Card>, pairs: [(Id, Id)]) {
  proved require every _, owner in @owners { cards.has(owner) }
  claim only_replaces_copies(old self, self, cards)

  for (id, heir) in pairs {
    invariant only_replaces_copies(old self, self, cards)
    invariant every it, _ in old @followed { @followed.has(it) or cards[it].history.is_empty() }

    if cards.has(id) and cards.has(heir) and may_replace(cards[id], cards[heir]) {
      @hand_over(heir, id)
    }
  }
}

spec fn only_replaces_copies(was: Ledger, now: Ledger, cards: Map<Id, Card>) -> Bool {
  identical(now.marks, was.marks)
    and (every _, owner in now.owners { cards.has(owner) })
    and every key, owner in was.owners {
      now.owners.get(key) is some(id)
        and cards.has(owner)
        and (id == owner
          or (is_unanswered_copy(cards[owner], cards[id]) and not was.followed.has(id)))
    }
}

fn Ledger.free_marks(self) -> List<Mark> {
  claim every mark in result {
    @marks.get(key_of(mark)) == mark and not @owners.has(key_of(mark))
  }

  claim every key, mark in @marks { @owners.has(key) or result.has(mark) }
  claim every a, first in result {
    every b, second in result { a == b or key_of(first) != key_of(second) }
  }

  @marks.filter((key, _) => not @owners.has(key)).values()
}
