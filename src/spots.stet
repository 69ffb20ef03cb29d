// Where marks stand, and what the spots that an edit has emptied and filled say about that edit.
import ./cards { Card, Id }
import ./contexts { Context }
import ./marks { Mark, Survey }
import ./sentences { without_box }
import ./wording { without_layout }

// What a card and a mark must have in common to be paired in one pass.
pub data Traits { prompt: Text, answer: Text = "", file: Text = "", context: Context? = none }

// What it asks, however that's spaced or ticked.
pub fn fact(mark: Mark) -> Traits {
  prompt = if mark.is_lone_item() and mark.prompt.contains("] ") {
    mark.prompt.lines()
      .map(line => {
        (bullet, text) = line.cut(' ')
        "{bullet} {without_box(text else "")}"
      })
      .join("\n")
  } else {
    without_box(mark.prompt)
  }

  Traits { prompt: without_layout(prompt), answer: without_layout(mark.answer) }
}

pub fn fact_in_context(mark: Mark) -> Traits {
  Traits { ..fact(mark), context: mark.context.map(parts => parts.map(it => copy without_box(it))) }
}

pub fn own_fact(mark: Mark) -> Traits {
  Traits { prompt: without_layout(mark.own_prompt()), answer: without_layout(mark.answer) }
}

// Where a card's prompt may get another answer: in its own file and context, or anywhere in its
// file if that context has left it.
pub type Reach = context | file

pub fn Reach.applies_to(self, card: Card, survey: Survey) -> Bool {
  self == :context or not survey.has_context_of(card.mark)
}

pub fn Reach.prompt(self, mark: Mark) -> Traits {
  Traits { prompt: mark.prompt, context: if self == :context { mark.context } else { none } }
}

pub fn Reach.spot(self, mark: Mark) -> Traits { Traits { ..@prompt(mark), file: mark.place.file } }

// For one of several blanks, a spot that stays the same when the others' answers change.
pub fn role_spot(mark: Mark) -> Traits? {
  role = try mark.role
  Traits {
    ..Reach.context.spot(mark),
    prompt: "{role.position} {role.outline}",
    answer: mark.answer,
  }
}

// The spots of the unpaired cards, with whether they were in the notes, and of the unpaired marks.
pub type Vacancies { cards: Set<(Traits, Bool)> = Set(), marks: Set<Traits> = Set() }

pub fn Vacancies.new(cards: Map<Id, Card>, unpaired: [Id], free: [Mark]) -> Vacancies {
  var vacancies = Vacancies { marks: Set.of(free.flat_map(spots_of)) }
  for id in unpaired {
    for spot in spots_of(cards[id].mark) { vacancies.cards.add((spot, cards[id].is_in_notes)) }
  }

  vacancies
}

fn spots_of(mark: Mark) -> List<Traits> {
  var spots = Reach.all.map(reach => reach.spot(mark))
  if role_spot(mark) is some(spot) { spots.push(spot) }
  spots
}

// Whether the card may follow its answer to a mark that asks the same in another context.
pub fn Vacancies.allow_move(self, card: Card, mark: Mark) -> Bool {
  if card.mark.section() == mark.section() { return true }

  // If both contexts had this blank and still do, it's the blanks beside it that have moved.
  if role_spot(card.mark) is some(was)
      and role_spot(mark) is some(now)
      and @marks.has(was)
      and @cards.has((now, card.is_in_notes)) {
    return false
  }

  // Lone items in two lists may have traded places, though their prompts differ.
  not @show_a_context_shift(card, mark)
    and (card.mark.prompt == mark.prompt or not @show_a_shift(card, mark))
}

// Whether the card's answer has gone to a neighbor's prompt while its own prompt got another, as
// when "Owner: Ann, Backup: Bob" becomes "Owner: Bob, Backup: Cy". That's not a rewording.
pub fn Vacancies.show_a_shift(self, card: Card, mark: Mark) -> Bool {
  // A card that's still under the same part has no neighbors outside it.
  is_in_place = card.mark.context is some(was)
    and mark.context is some(now)
    and was.last_items(1) == now.last_items(1)
  reach = if is_in_place { Reach.context } else { :file }
  @cards.has((Traits { ..reach.spot(card.mark), prompt: mark.prompt }, card.is_in_notes))
    and @marks.has(Traits { ..reach.spot(mark), prompt: card.mark.prompt })
}

// The same between contexts, which isn't a move. The outer parts of both may have been renamed.
fn Vacancies.show_a_context_shift(self, card: Card, mark: Mark) -> Bool {
  (some(was), some(now)) = (card.mark.context, mark.context) else return false
  contexts.crossings(was, now).any(((neighbors, own)) => {
    @cards.has((Traits { ..Reach.file.spot(card.mark), context: neighbors }, card.is_in_notes))
      and @marks.has(Traits { ..Reach.file.spot(mark), context: own })
  })
}
