// Guesses which card an edited mark belongs to, since the notes hold no ids.
import ./cards { Card, Id }
import ./notes { Mark }
import ./pairing { Pairing }
import ./trades { Move }
import ./wording { Wording, without_layout }

// The cards and the marks that have no partner yet.
type Matcher { ids: List<Id>, marks: List<Mark>, followed: Map<Id, Mark> = Map() }

// `unpaired` are the cards that aren't among the `marks` as they were, and `free` are the marks
// that no card has.
pub fn follow_edits(
  cards: Map<Id, Card>,
  marks: [Mark],
  take unpaired: List<Id>,
  take free: List<Mark>,
) -> Map<Id, Mark> {
  var matcher = Matcher { ids: unpaired, marks: free }

  // Only spaced or wrapped differently.
  matcher.pair_equal(
    cards,
    _ => true,
    mark => (without_layout(mark.prompt), without_layout(mark.answer)),
  )

  // Given another answer in its own file, or else reworded. In the other order, two cards whose
  // answers traded places would pass as reworded. A prompt that several cards have doesn't say
  // which one a mark belongs to, so it only counts here if its file has gained as many marks as it
  // has lost.
  common = matcher.common_prompts(cards, marks)
  gains = matcher.gains(cards)
  matcher.pair_equal(
    cards,
    card => card.is_in_notes and gains[prompt_and_file(card.mark)] == 0,
    prompt_and_file,
  )

  matcher.pair_reworded(cards, card => card.is_in_notes)

  // Cards that left the notes earlier get what remains. Some are outdated versions of others, so
  // here a restart comes last.
  restarts = Set.of(matcher.marks.filter(mark => not common.has(mark.prompt)).map(prompt_and_file))
  matcher.pair_reworded(
    cards,
    card => not card.is_in_notes and not restarts.has(prompt_and_file(card.mark)),
  )

  // A card that may only have been cut isn't restarted, since it may yet be pasted somewhere.
  gains_left = matcher.gains(cards)
  matcher.pair_equal(
    cards,
    card => if card.is_in_notes {
      gains_left[prompt_and_file(card.mark)] >= 0
    } else {
      not common.has(card.mark.prompt)
    },
    prompt_and_file,
  )

  matcher.restart_trades(cards)
  matcher.followed
}

fn prompt_and_file(mark: Mark) -> (Text, Text) { (mark.prompt, mark.place.file) }

// The prompts of unpaired marks that several cards or marks have, as "Port: [...]" may.
fn Matcher.common_prompts(self, cards: Map<Id, Card>, marks: [Mark]) -> Set<Text> {
  var uses = Map.of(@marks, mark => (copy mark.prompt, Uses {}))
  for _, card in cards {
    if edit uses.get(card.mark.prompt) is some(it) { it.cards += 1 }
  }

  for mark in marks {
    if edit uses.get(mark.prompt) is some(it) { it.answers.add(mark.answer) }
  }

  Set.of(uses.filter((_, it) => it.cards > 1 or it.answers.size > 1).keys())
}

data Uses { cards: Int = 0, answers: Set<Text> = Set() }

// For each prompt and file, its unpaired marks less its unpaired cards that were in the notes.
fn Matcher.gains(self, cards: Map<Id, Card>) -> Map<(Text, Text), Int> {
  var gains = Map<(Text, Text), Int>()
  for mark in @marks { gains.increment(prompt_and_file(mark)) }
  for id in @ids {
    if cards[id].is_in_notes { gains.get_or_insert(prompt_and_file(cards[id].mark), 0) -= 1 }
  }

  gains
}

// Pairs eligible cards with marks that have the same key, in the order of their lines. Cards that
// were in the notes go first.
fn Matcher.pair_equal(
  edit self,
  cards: Map<Id, Card>,
  is_eligible: fn(Card) -> Bool,
  key: fn(Mark) -> (Text, Text),
) {
  var waiting = Map<(Text, Text), Deque<Id>>()
  for id in @ids.sorted_by(id => (not cards[id].is_in_notes, cards[id].mark.place.line)) {
    if is_eligible(cards[id]) {
      waiting.get_or_insert(key(cards[id].mark), Deque()).push_back(id)
    }
  }

  for mark in replace(edit @marks, []) {
    if edit waiting.get(key(mark)) is some(ids) and ids.pop_front() is some(id) {
      @followed[id] = mark
    } else {
      @marks.push(mark)
    }
  }

  @ids = @ids.filter(id => not @followed.has(id))
}

// A card, and the index of a mark that may be its new wording.
data Candidate { id: Id, index: Int, likeness: u8, is_same_file: Bool, full_likeness: u8 }

// Pairs eligible cards with marks that have the same answer, starting with the most alike.
fn Matcher.pair_reworded(edit self, cards: Map<Id, Card>, is_eligible: fn(Card) -> Bool) {
  eligible = @ids.filter(id => is_eligible(cards[id]))
  ids_by_answer = eligible.group_by(id => without_layout(cards[id].mark.answer))
  wordings = Map.of(eligible, id => (id, Wording(cards[id].mark.prompt)))
  var candidates = List<Candidate>()
  for index, mark in @marks {
    ids = ids_by_answer.get(without_layout(mark.answer)) else continue
    wording = Wording(mark.prompt)
    for id in ids {
      likeness = wordings[id].likeness(wording)
      if not could_be_reworded(cards[id], mark, likeness) { continue }
      candidates.push(Candidate {
        id,
        index,
        likeness: u8(likeness),
        is_same_file: cards[id].mark.place.file == mark.place.file,
        full_likeness: u8(wordings[id].full_likeness(wording)),
      })
    }
  }

  candidates.sort_by(it => (100 - it.likeness, not it.is_same_file, 100 - it.full_likeness))
  vacancies = @vacancies(cards)
  var taken = Set<Int>()
  for Candidate { id, index, .. } in candidates {
    if @followed.has(id) or taken.has(index) { continue }
    if vacancies.show_a_shift(cards[id], @marks[index]) { continue }
    taken.add(index)
    @followed[id] = @marks[index]
  }

  for index, mark in replace(edit @marks, []) {
    if not taken.has(index) { @marks.push(mark) }
  }

  @ids = @ids.filter(id => not @followed.has(id))
}

// The prompts and files of the unpaired cards, with whether they were in the notes, and of the
// unpaired marks.
type Vacancies { cards: Set<(Text, Text, Bool)>, marks: Set<(Text, Text)> }

fn Matcher.vacancies(self, cards: Map<Id, Card>) -> Vacancies {
  var vacancies = Vacancies { cards: Set(), marks: Set.of(@marks.map(prompt_and_file)) }
  for id in @ids {
    card = cards[id]
    vacancies.cards.add((copy card.mark.prompt, copy card.mark.place.file, card.is_in_notes))
  }

  vacancies
}

// Whether the card's answer has gone to a neighbor's prompt while its own prompt got another, as
// when "Owner: Ann, Backup: Bob" becomes "Owner: Bob, Backup: Cy". That's not a rewording.
fn Vacancies.show_a_shift(self, card: Card, mark: Mark) -> Bool {
  @cards.has((copy mark.prompt, copy card.mark.place.file, card.is_in_notes))
    and @marks.has((copy card.mark.prompt, copy mark.place.file))
}

// Gives two cards whose answers traded places each other's new marks, in place of their own. As
// with any restart, a mark in another file is a new card instead. Earlier restarts stand.
fn Matcher.restart_trades(edit self, cards: Map<Id, Card>) {
  restarted = @followed.filter((id, mark) => not mark.has_answer_of(cards[id].mark))
  taken = Set.of(restarted.values().map(prompt_and_answer))
  for (first, second) in trades.find(@moves(cards, restarted)) {
    for (move, mark) in [(first, second.now), (second, first.now)] {
      if restarted.has(move.id) { continue }
      _ = @followed.swap_remove(move.id)
      if mark.place.file == move.was.place.file and not taken.has(prompt_and_answer(mark)) {
        @followed[move.id] = mark
      }
    }
  }
}

fn prompt_and_answer(mark: Mark) -> (Text, Text) { (mark.prompt, mark.answer) }

// Where the edited cards' answers have turned up. For a card that doesn't pass as reworded, that's
// the most alike of the marks that don't either.
fn Matcher.moves(self, cards: Map<Id, Card>, restarted: Map<Id, Mark>) -> List<Move> {
  var moves = @followed
    .filter((id, _) => not restarted.has(id))
    .map((id, now) => Move { id, was: cards[id].mark, now })
  var marks_by_answer = (@marks + restarted.values())
    .map(mark => (copy mark, Wording(mark.prompt)))
    .group_by(it => without_layout(it.0.answer))
  for id in (@ids + restarted.keys()).sorted_by(id => not cards[id].is_in_notes) {
    was = cards[id].mark
    edit marks = marks_by_answer.get(without_layout(was.answer)) else continue
    wording = Wording(was.prompt)
    at = marks.find_max_by(it => wording.likeness(it.1)) else continue
    moves.push(Move { id, was, now: marks.remove(at).0 })
  }

  moves
}

// The card and the mark have the same answer, and `likeness` is that of their prompts.
fn could_be_reworded(card: Card, mark: Mark, likeness: Int) -> Bool {
  if has_changed_role(card.mark, mark) { return false }
  if likeness >= wording.resemblance { return true }

  // A card that vanished just as the mark appeared needs less in common with it.
  signs = [
    likeness > 0,
    card.mark.place.file == mark.place.file,
    wording.is_distinctive(mark.answer),
  ]
  card.is_in_notes and signs.count(sign => sign) >= 2
}

// When "Ann reports to Bob" becomes "Bob reports to Ann", it's the answers that have changed.
fn has_changed_role(was: Mark, now: Mark) -> Bool {
  was.role is some(before)
    and now.role is some(after)
    and before.outline == after.outline
    and before.position != after.position
}

// A sentence's wording before and after an edit.
pub data Rewrite { was: Text, now: Text }

// Finds what sentences have become. Most are traced through their cards, but an edit may leave a
// sentence with none of its cards, so those that were `shown` lately are traced by their words too.
pub fn rewrites(cards: Map<Id, Card>, pairing: Pairing, shown: [Text]) -> List<Rewrite> {
  claim every id, mark in pairing.followed {
    if cards.has(id) and cards[id].mark.sentence != mark.sentence {
      any rewrite in result {
        rewrite.was == cards[id].mark.sentence and rewrite.now == mark.sentence
      }
    }
  }

  var found = List<Rewrite>()
  for id, mark in pairing.followed {
    was = cards[id].mark.sentence
    if was != mark.sentence { found.push(Rewrite { was, now: mark.sentence }) }
  }

  before = Set.of(cards.filter_map((_, card) => if card.is_in_notes {
    copy card.mark.sentence
  } else {
    none
  }))

  var after = Set.of(pairing.fresh.map(mark => copy mark.sentence))
  for _, mark in pairing.followed { after.add(mark.sentence) }
  vanished = Set.of(shown).difference(after)
  if vanished.is_empty() { return found }

  // Each becomes just the most alike, or one entry of a word list would hold back all the others.
  arrivals = after.difference(before).map(now => (copy now, Wording(now)))
  for was in vanished {
    wording = Wording(was)
    (now, closest) = arrivals.max_by(it => wording.likeness(it.1)) else continue
    if wording.resembles(closest) { found.push(Rewrite { was, now }) }
  }

  found
}
