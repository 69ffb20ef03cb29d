// Guesses which card an edited mark belongs to, since the notes hold no ids.
import ../cards { Card, Id }
import ../contexts { Context }
import ../lists { Side }
import ../marks { Mark, Survey, key_of }
import ../wording { Wording, without_layout }
import ./facts { context_without_boxes, fact, own_fact }
import ./matcher { Group, Matcher, Pair, in_order }
import ./recuts
import ./rows { cell_of }
import ./spots { Reach, role_spot }
import ./swaps
import ./twins
import ./vacancies { Vacancies }

// `unpaired` are the cards that aren't among the `marks` as they were, and `free` are the marks
// that no card has.
pub fn follow_edits(
  cards: Map<Id, Card>,
  marks: [Mark],
  survey: Survey,
  take unpaired: List<Id>,
  take free: List<Mark>,
) -> Map<Id, Mark> {
  if unpaired.is_empty() or free.is_empty() { return Map() }
  var matcher = Matcher(cards, marks, survey, unpaired, free)

  // Only read, spaced, wrapped or ticked differently.
  pair_recut(edit matcher)
  pair_equal(edit matcher, _ => true, mark => (fact(mark), context_without_boxes(mark)))
  unedited = Set.of(matcher.followed.keys())

  // Reordering columns may make one row read as another did, which isn't a new answer.
  pair_cells(edit matcher, mark => (cell_of(mark), copy mark.place))

  // Given another answer where it stands, or else moved. In the other order, answers that traded
  // contexts would pass as moved.
  common = common_prompts(matcher, marks)
  restart_replaced(edit matcher, :context)
  pair_cells(edit matcher, cell_of)
  for is_in_notes in [true, false] { follow_moves(edit matcher, is_in_notes) }

  // For the same reason, other restarts come before rewordings.
  restart_replaced(edit matcher, :context)
  restart_renamed(edit matcher)
  pair_reworded(edit matcher, card => card.is_in_notes)
  restart_items(edit matcher, :context, :whole_list)
  for reach in Reach.all {
    for side in [Side.both, :above, :below] { restart_items(edit matcher, reach, side) }
  }

  // Cards that left the notes earlier get what remains. Some are outdated versions of others, so
  // here a restart comes last.
  pair_returned(edit matcher, common)
  for reach in Reach.all { restart_leftovers(edit matcher, reach, common) }
  swaps.restart_trades(edit matcher, unedited)
  matcher.followed
}

// Pairs the cards that an earlier release read differently with their marks, on the same lines if
// it can.
fn pair_recut(edit matcher: Matcher) {
  settle_recuts(
    edit matcher,
    matcher.groups(_ => true, mark => (copy mark.answer, copy mark.place)),
  )
  settle_recuts(
    edit matcher,
    matcher.groups(
      card => recuts.has_only_signs(card.mark),
      mark => (copy mark.answer, mark.section()),
    ),
  )
}

fn settle_recuts(edit matcher: Matcher, groups: [Group]) {
  matcher.settle(
    in_order(groups)
      .filter(((id, index)) => recuts.is_recut(matcher.cards[id].mark, matcher.marks[index]))
  )
}

// Pairs the cards in tables with their marks in other columns.
fn pair_cells<K: Key + Copy>(edit matcher: Matcher, key: fn(Mark) -> K) {
  pairs = in_order(matcher.groups(card => rows.is_cell(card.mark), key))
  matcher.settle(pairs.filter(((_, index)) => matcher.headers.tell_apart(matcher.marks[index])))
}

// Pairs the cards that were in the notes, or those that weren't, with their marks in other contexts
// and other lists.
fn follow_moves(edit matcher: Matcher, is_in_notes: Bool) {
  // Of a card that was saved with no context, the first copy in the notes is meant.
  pair_equal(
    edit matcher,
    card => card.is_in_notes == is_in_notes and card.mark.context is none,
    fact,
  )

  // A lone item stays in its own section if it can, however its list has changed.
  pair_moved(
    edit matcher,
    card => card.is_in_notes == is_in_notes and card.mark.is_lone_item(),
    mark => (own_fact(mark), mark.section()),
  )

  pair_moved(edit matcher, card => card.is_in_notes == is_in_notes, fact)
  pair_moved(edit matcher, card => card.is_in_notes == is_in_notes, own_fact)
}

// Pairs the cards that left the notes earlier with their new wordings, unless they're to restart.
fn pair_returned(edit matcher: Matcher, common: Set<Prompt>) {
  filled = Set.of(matcher.marks.flat_map(mark => Reach.all.map(reach => reach.spot(mark))))
  survey = matcher.survey
  pair_reworded(
    edit matcher,
    card => not card.is_in_notes and not Reach.all.any(reach => {
      reach.applies_to(card, survey)
        and filled.has(reach.spot(card.mark))
        and not common.has(Prompt(card.mark, reach))
    }),
  )
}

// Restarts the cards that got new answers as their contexts left their files.
fn restart_renamed(edit matcher: Matcher) {
  pairs = pairs_by_clues(
    matcher,
    card => card.is_in_notes and Reach.file.applies_to(card, matcher.survey),
    mark => Reach.file.spot(mark),
  )

  matcher.settle(pairs)
  restart_replaced(edit matcher, :file)
}

// A prompt that several cards have doesn't say which one a mark belongs to, so it only counts here
// if its spot has gained as many marks as it has lost.
fn restart_replaced(edit matcher: Matcher, reach: Reach) {
  groups = matcher.groups(
    card => card.is_in_notes and reach.applies_to(card, matcher.survey),
    mark => reach.spot(mark),
  )

  matcher.settle(in_order(groups.filter(it => it.ids.size == it.indexes.size)))
}

// Restarts the lone items that got new answers as their lists changed in other ways too.
fn restart_items(edit matcher: Matcher, reach: Reach, side: Side) {
  was = matcher.ids.filter(
    id => matcher.cards[id].is_in_notes and matcher.cards[id].mark.is_lone_item()
  )
  if was.is_empty() { return }
  var slots = lists.slots(was.map(id => copy matcher.cards[id].mark), side)
  for key, slot in lists.slots(matcher.marks, side) { slots[key] = slot }
  groups = matcher.groups(
    card => slots.has(key_of(card.mark)) and reach.applies_to(card, matcher.survey),
    mark => (reach.section(mark), copy slots.get(key_of(mark)) else mark.prompt),
  )

  matcher.settle(in_order(groups.filter(it => it.ids.size <= it.indexes.size)))
}

// A card that may only have been cut isn't restarted, since it may yet be pasted somewhere.
fn restart_leftovers(edit matcher: Matcher, reach: Reach, common: Set<Prompt>) {
  groups = matcher.groups(
    card => reach.applies_to(card, matcher.survey)
      and (card.is_in_notes or not common.has(Prompt(card.mark, reach))),
    mark => reach.spot(mark),
  )

  matcher.settle(in_order(groups.filter(it => it.ids.size <= it.indexes.size)))
}

// The prompts of unpaired marks that several cards or marks have, as "Port: [...]" may, in one
// context or in any.
fn common_prompts(matcher: Matcher, marks: [Mark]) -> Set<Prompt> {
  var common = Set<Prompt>()

  // They only matter to cards that left the notes earlier.
  if matcher.ids.all(id => matcher.cards[id].is_in_notes) { return common }
  for reach in Reach.all {
    var uses = Map.of(matcher.marks, mark => (Prompt(mark, reach), Uses {}))
    for _, card in matcher.cards {
      if edit uses.get(Prompt(card.mark, reach)) is some(it) { it.cards += 1 }
    }

    for mark in marks {
      if edit uses.get(Prompt(mark, reach)) is some(it) { it.answers.add(mark.answer) }
    }

    common.extend(uses.filter((_, it) => it.cards > 1 or it.answers.size > 1).keys())
  }

  common
}

// A prompt in any file, with its context if the reach goes by contexts.
data Prompt { text: Text, context: Context? }

fn Prompt.new(mark: Mark, reach: Reach) -> Prompt {
  Prompt { text: mark.prompt, context: reach.context_of(mark) }
}

data Uses { cards: Int = 0, answers: Set<Text> = Set() }

// Pairs eligible cards with marks that have the same key, in the order of their lines. Cards that
// were in the notes go first.
fn pair_equal<K: Key + Copy>(
  edit matcher: Matcher,
  is_eligible: fn(Card) -> Bool,
  key: fn(Mark) -> K,
) {
  matcher.settle(in_order(matcher.groups(is_eligible, key)))
}

// Pairs eligible cards with marks that have the same key in other contexts. Those that leave no
// choice go first, since they show where their neighbors have gone.
fn pair_moved<K: Key + Copy>(
  edit matcher: Matcher,
  is_eligible: fn(Card) -> Bool,
  key: fn(Mark) -> K,
) {
  groups = matcher.groups(is_eligible, key)
  if groups.is_empty() { return }
  vacancies = Vacancies(matcher.cards, matcher.ids, matcher.marks)
  sure = groups.filter(it => it.ids.size == 1 and it.indexes.size == 1)
  settle_moves(edit matcher, vacancies, in_order(sure))
  settle_moves(edit matcher, vacancies, pairs_by_clues(matcher, is_eligible, key))
  by_file = matcher.groups(is_eligible, mark => (key(mark), copy mark.place.file))
  settle_moves(edit matcher, vacancies, in_order(by_file))
  settle_moves(edit matcher, vacancies, in_order(matcher.groups(is_eligible, key)))
}

fn settle_moves(edit matcher: Matcher, vacancies: Vacancies, pairs: [Pair]) {
  matcher.settle(pairs.filter(((id, index)) => {
    swaps.allow_move(vacancies, matcher.headers, matcher.cards[id], matcher.marks[index])
  }))
}

fn pairs_by_clues<K: Key + Copy>(
  matcher: Matcher,
  is_eligible: fn(Card) -> Bool,
  key: fn(Mark) -> K,
) -> List<Pair> {
  groups = matcher.groups(is_eligible, key)
  if groups.is_empty() { return [] }
  destinations = twins.destinations(
    matcher.followed.map((id, now) => (matcher.cards[id].mark.section(), now.section()))
  )
  groups.flat_map(group => {
    was = group.ids.map(id => copy matcher.cards[id].mark)
    now = group.indexes.map(index => copy matcher.marks[index])
    twins.match_up(was, now, destinations).map((from, to) => (group.ids[from], group.indexes[to]))
  })
}

// A card, and the index of a mark that may be its new wording.
data Candidate {
  id: Id,
  index: Int,
  likeness: u8,
  context_likeness: u8,
  is_same_file: Bool,
  full_likeness: u8,
}

// Pairs eligible cards with marks that have the same answer, starting with the most alike.
fn pair_reworded(edit matcher: Matcher, is_eligible: fn(Card) -> Bool) {
  eligible = matcher.ids.filter(id => is_eligible(matcher.cards[id]))
  ids_by_answer = eligible.group_by(id => without_layout(matcher.cards[id].mark.answer))
  wordings = Map.of(eligible, id => (id, Wording(matcher.cards[id].mark.own_prompt())))
  context_wordings = Map.of(eligible, id => (id, matcher.cards[id].mark.context_wording()))
  var candidates = List<Candidate>()
  for index, mark in matcher.marks {
    ids = ids_by_answer.get(without_layout(mark.answer)) else continue
    (wording, context) = (Wording(mark.own_prompt()), mark.context_wording())
    for id in ids {
      likeness = wordings[id].likeness(wording)
      if not could_be_reworded(matcher.cards[id], mark, likeness) { continue }
      candidates.push(Candidate {
        id,
        index,
        likeness: u8(likeness),
        context_likeness: if matcher.cards[id].mark.context == mark.context {
          100
        } else {
          u8(context_wordings[id].full_likeness(context))
        },
        is_same_file: matcher.cards[id].mark.place.file == mark.place.file,
        full_likeness: u8(wordings[id].full_likeness(wording)),
      })
    }
  }

  candidates.sort_by(
    it => (
      100 - it.likeness,
      100 - it.context_likeness,
      not it.is_same_file,
      100 - it.full_likeness,
    )
  )
  vacancies = Vacancies(matcher.cards, matcher.ids, matcher.marks)
  var pairs = Map<Id, Int>(), taken = Set<Int>(), displaced = Map<Id, u8>()
  for Candidate { id, index, likeness, .. } in candidates {
    if pairs.has(id) or taken.has(index) { continue }

    // An answer that has gone to another part of its sentence isn't looked for in any less alike.
    if displaced.get(id) is some(closest) and likeness < closest { continue }
    if swaps.has_changed_role(matcher.headers, matcher.cards[id].mark, matcher.marks[index]) {
      displaced[id] = likeness
      continue
    }

    if swaps.has_shifted(vacancies, matcher.cards[id], matcher.marks[index]) { continue }
    taken.add(index)
    pairs[id] = index
  }

  matcher.settle(pairs.map((id, index) => (id, index)))
}

// The card and the mark have the same answer, and `likeness` is that of their prompts.
fn could_be_reworded(card: Card, mark: Mark, likeness: Int) -> Bool {
  if likeness >= wording.resemblance { return true }

  // A card that vanished just as the mark appeared needs less in common with it.
  signs = [
    likeness > 0 or is_in_same_role(card.mark, mark),
    card.mark.place.file == mark.place.file,
    wording.is_distinctive(mark.answer),
  ]
  card.is_in_notes and signs.count(sign => sign) >= 2
}

// A row of blanks has no words to share, but it has its headers.
fn is_in_same_role(was: Mark, now: Mark) -> Bool {
  now.context != [] and role_spot(was) is some(spot) and role_spot(now) == spot
}

// Finds the answered cards that have just been deleted, each with an unanswered copy of it that's
// still in the notes.
pub fn heirs(cards: Map<Id, Card>, followed: Map<Id, Mark>, survey: Survey) -> List<(Id, Id)> {
  deleted = cards.filter_map((id, card) => {
    has_left = card.is_in_notes and not followed.has(id)
    if has_left and not card.history.is_empty() and not survey.has_skipped(card.mark.place.file) {
      id
    } else {
      none
    }
  })

  if deleted.is_empty() { return [] }
  var copies = followed
    .filter_map((id, now) => if cards[id].history.is_empty() and now.has_answer_of(cards[id].mark) {
      id
    } else {
      none
    })
    .sorted_by(id => (followed[id].place.file[..], followed[id].place.line))
    .reversed()
    .group_by(id => own_fact(cards[id].mark))
  var found = List<(Id, Id)>()
  for id in deleted {
    if edit copies.get(own_fact(cards[id].mark)) is some(ids) and ids.pop() is some(heir) {
      found.push((id, heir))
    }
  }

  found
}
