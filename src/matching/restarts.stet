// The passes for a card whose answer has changed. It's paired with the mark that has taken its
// spot, and so starts again.
import ../cards { Card }
import ../contexts { Context }
import ../lists { Side }
import ../marks { Mark, Survey, key_of }
import ./matcher { Matcher, in_order }
import ./spots { Reach }
import ./twins

// A prompt that several cards have doesn't say which one a mark belongs to, so it only counts here
// if its spot has gained as many marks as it has lost.
pub fn pair_replaced(edit matcher: Matcher, reach: Reach) {
  groups = matcher.groups(
    card => card.is_in_notes and reach.applies_to(card, matcher.survey),
    mark => reach.spot(mark),
  )

  matcher.settle(in_order(groups.filter(it => it.ids.size == it.indexes.size)))
}

// Pairs the cards that got new answers as their contexts left their files.
pub fn pair_renamed(edit matcher: Matcher) {
  groups = matcher.groups(
    card => card.is_in_notes and Reach.file.applies_to(card, matcher.survey),
    mark => Reach.file.spot(mark),
  )

  matcher.settle(twins.pairs_by_clues(matcher, groups))
  pair_replaced(edit matcher, :file)
}

// Pairs the lone items that got new answers as their lists changed in other ways too. The surest
// signs go first.
pub fn pair_lone_items(edit matcher: Matcher) {
  pair_by_slot(edit matcher, :context, :whole_list)
  for reach in Reach.all {
    for side in [Side.both, :above, :below] { pair_by_slot(edit matcher, reach, side) }
  }
}

fn pair_by_slot(edit matcher: Matcher, reach: Reach, side: Side) {
  was = matcher.ids.filter(id => {
    matcher.cards[id].is_in_notes and matcher.cards[id].mark.is_lone_item()
  })

  if was.is_empty() { return }
  var slots = lists.slots(was.map(id => copy matcher.cards[id].mark), side)
  for key, slot in lists.slots(matcher.marks, side) { slots[key] = slot }

  // A new mark that has no slot goes by its prompt, which hardly ever reads like one.
  groups = matcher.groups(
    card => slots.has(key_of(card.mark)) and reach.applies_to(card, matcher.survey),
    mark => (reach.section(mark), copy slots.get(key_of(mark)) else mark.prompt),
  )

  matcher.settle(in_order(groups.filter(it => it.ids.size <= it.indexes.size)))
}

// Pairs any card whose spot has been taken, unless the spot has lost more marks than it has gained.
// One that may only have been cut isn't restarted, since it may yet be pasted somewhere.
pub fn pair_leftovers(edit matcher: Matcher, common: CommonPrompts) {
  for reach in Reach.all {
    groups = matcher.groups(
      card => may_restart(card, reach, matcher.survey, common),
      mark => reach.spot(mark),
    )

    matcher.settle(in_order(groups.filter(it => it.ids.size <= it.indexes.size)))
  }
}

// Whether a mark in the card's spot could be its new answer, even if it left the notes earlier.
pub fn may_restart(card: Card, reach: Reach, survey: Survey, common: CommonPrompts) -> Bool {
  reach.applies_to(card, survey)
    and (card.is_in_notes or not common.prompts.has(Prompt(card.mark, reach)))
}

// The prompts of unpaired marks that several cards or marks have, as "Port: [...]" may, in one
// context or in any.
pub type CommonPrompts { prompts: Set<Prompt> = Set() }

pub fn CommonPrompts.new(matcher: Matcher, marks: [Mark]) -> CommonPrompts {
  var common = CommonPrompts {}

  // They only matter to cards that left the notes earlier.
  if matcher.ids.all(id => matcher.cards[id].is_in_notes) { return common }
  for reach in Reach.all {
    var uses = Map.of(matcher.marks, mark => (Prompt(mark, reach), Uses {}))
    for _, card in matcher.cards {
      if edit uses.get(Prompt(card.mark, reach)) is some(it) { it.cards += 1 }
    }

    for mark in marks {
      if edit uses.get(Prompt(mark, reach)) is some(it) { it.answers.add(mark.answer) }
    }

    common.prompts.extend(uses.filter((_, it) => it.cards > 1 or it.answers.size > 1).keys())
  }

  common
}

// A prompt in any file, with its context if the reach goes by contexts.
data Prompt { text: Text, context: Context? }

fn Prompt.new(mark: Mark, reach: Reach) -> Prompt {
  Prompt { text: mark.prompt, context: reach.context_of(mark) }
}

data Uses { cards: Int = 0, answers: Set<Text> = Set() }
