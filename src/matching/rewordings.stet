// The passes for a card that has the same answer and another prompt. It keeps its history.
import ../cards { Card, Id }
import ../marks { Mark }
import ../wording { Wording, without_layout }
import ./matcher { Matcher }
import ./restarts { CommonPrompts, may_restart }
import ./spots { Reach, role_spot }
import ./swaps
import ./vacancies { Vacancies }

// Pairs the cards that were in the notes at the last command with their new wordings.
pub fn pair_reworded(edit matcher: Matcher) {
  pair_most_alike(edit matcher, matcher.ids.filter(id => matcher.cards[id].is_in_notes))
}

// The same for the cards that left the notes earlier, unless they're to restart.
pub fn pair_returned(edit matcher: Matcher, common: CommonPrompts) {
  filled = Set.of(matcher.marks.flat_map(mark => Reach.all.map(reach => reach.spot(mark))))
  eligible = matcher.ids.filter(id => {
    card = matcher.cards[id]
    not card.is_in_notes and not Reach.all.any(reach => {
      may_restart(card, reach, matcher.survey, common) and filled.has(reach.spot(card.mark))
    })
  })

  pair_most_alike(edit matcher, eligible)
}

// Pairs these cards with marks that have the same answer, starting with the most alike.
fn pair_most_alike(edit matcher: Matcher, eligible: [Id]) {
  vacancies = Vacancies(matcher.cards, matcher.ids, matcher.marks)
  var pairs = Map<Id, Int>(), taken = Set<Int>(), displaced = Map<Id, u8>()
  for Candidate { id, index, likeness, .. } in candidates(matcher, eligible) {
    if pairs.has(id) or taken.has(index) { continue }

    // An answer that has gone to another part of its sentence isn't looked for in any less alike.
    if displaced.get(id) is some(closest) and likeness < closest { continue }
    card = matcher.cards[id]
    if swaps.has_changed_role(matcher.headers, card.mark, matcher.marks[index]) {
      displaced[id] = likeness
      continue
    }

    if swaps.has_shifted(vacancies, card, matcher.marks[index]) { continue }
    taken.add(index)
    pairs[id] = index
  }

  matcher.settle(pairs.map((id, index) => (id, index)))
}

// A card, and the index of a mark that may be its new wording.
data Candidate {
  id: Id,
  index: Int,
  likeness: u8,
  context_likeness: u8,
  is_same_file: Bool,
  full_likeness: u8,
}

// The most alike come first.
fn candidates(matcher: Matcher, eligible: [Id]) -> List<Candidate> {
  cards = matcher.cards
  ids_by_answer = eligible.group_by(id => without_layout(cards[id].mark.answer))
  wordings = Map.of(eligible, id => (id, Wording(cards[id].mark.own_prompt())))
  context_wordings = Map.of(eligible, id => (id, cards[id].mark.context_wording()))
  var found = List<Candidate>()
  for index, mark in matcher.marks {
    ids = ids_by_answer.get(without_layout(mark.answer)) else continue
    (wording, context) = (Wording(mark.own_prompt()), mark.context_wording())
    for id in ids {
      likeness = wordings[id].likeness(wording)
      if not could_be_reworded(cards[id], mark, likeness) { continue }
      found.push(Candidate {
        id,
        index,
        likeness: u8(likeness),
        context_likeness: if cards[id].mark.context == mark.context {
          100
        } else {
          u8(context_wordings[id].full_likeness(context))
        },
        is_same_file: cards[id].mark.place.file == mark.place.file,
        full_likeness: u8(wordings[id].full_likeness(wording)),
      })
    }
  }

  found.sort_by(
    it => (
      100 - it.likeness,
      100 - it.context_likeness,
      not it.is_same_file,
      100 - it.full_likeness,
    )
  )
  found
}

// The card and the mark have the same answer, and `likeness` is that of their prompts.
fn could_be_reworded(card: Card, mark: Mark, likeness: Int) -> Bool {
  if likeness >= wording.resemblance { return true }

  // A card that vanished just as the mark appeared needs less in common with it.
  signs = [
    likeness > 0 or is_in_same_role(card.mark, mark),
    card.mark.place.file == mark.place.file,
    wording.is_distinctive(mark.answer),
  ]
  card.is_in_notes and signs.count(sign => sign) >= 2
}

// A row of blanks has no words to share, but it has its headers.
fn is_in_same_role(was: Mark, now: Mark) -> Bool {
  now.context != [] and role_spot(was) is some(spot) and role_spot(now) == spot
}
