// Where marks stand, and what the spots that an edit has emptied and filled say about that edit.
import ../cards { Card, Id }
import ../contexts { Context }
import ../marks { Mark, Role, Section, Survey }

// A prompt in a section. A mark that only gets a new answer stays in its spot.
pub data Spot { section: Section, prompt: Text }

// Where a card's prompt may get another answer: in its own file and context, or anywhere in its
// file if that context has left it.
pub type Reach = context | file

pub fn Reach.applies_to(self, card: Card, survey: Survey) -> Bool {
  self == :context or not survey.has_context_of(card.mark)
}

// The mark's context, if this reach goes by contexts.
pub fn Reach.context_of(self, mark: Mark) -> Context? {
  if self == :context { mark.context } else { none }
}

pub fn Reach.section(self, mark: Mark) -> Section {
  Section { file: mark.place.file, context: @context_of(mark) }
}

pub fn Reach.spot(self, mark: Mark) -> Spot {
  Spot { section: @section(mark), prompt: mark.prompt }
}

// Where one of a sentence's several blanks stands. That stays the same when the others' answers
// change, which its prompt doesn't.
pub data RoleSpot { section: Section, role: Role, answer: Text }

pub fn role_spot(mark: Mark) -> RoleSpot? {
  role = try mark.role
  RoleSpot { section: mark.section(), role, answer: mark.answer }
}

// The spots that the unpaired cards have left, each with whether its card was in the notes, and
// those that the unpaired marks have filled.
pub type Vacancies {
  left: Set<(Spot, Bool)> = Set(),
  filled: Set<Spot> = Set(),
  roles_left: Set<(RoleSpot, Bool)> = Set(),
  roles_filled: Set<RoleSpot> = Set(),
}

pub fn Vacancies.new(cards: Map<Id, Card>, unpaired: [Id], free: [Mark]) -> Vacancies {
  var found = Vacancies {}
  for id in unpaired {
    card = cards[id]
    for reach in Reach.all { found.left.add((reach.spot(card.mark), card.is_in_notes)) }
    if role_spot(card.mark) is some(spot) { found.roles_left.add((spot, card.is_in_notes)) }
  }

  for mark in free {
    for reach in Reach.all { found.filled.add(reach.spot(mark)) }
    if role_spot(mark) is some(spot) { found.roles_filled.add(spot) }
  }

  found
}

// Whether the card may follow its answer to a mark that asks the same in another context.
pub fn Vacancies.allow_move(self, card: Card, mark: Mark) -> Bool {
  if card.mark.section() == mark.section() { return true }

  // If both contexts had this blank and still do, it's the blanks beside it that have moved.
  if role_spot(card.mark) is some(was)
      and role_spot(mark) is some(now)
      and @roles_filled.has(was)
      and @roles_left.has((now, card.is_in_notes)) {
    return false
  }

  // Lone items in two lists may have traded places, though their prompts differ.
  not @show_a_context_shift(card, mark)
    and (card.mark.prompt == mark.prompt or not @show_a_shift(card, mark))
}

// Whether the card's answer has gone to a neighbor's prompt while its own prompt got another, as
// when "Owner: Ann, Backup: Bob" becomes "Owner: Bob, Backup: Cy". That's not a rewording.
pub fn Vacancies.show_a_shift(self, card: Card, mark: Mark) -> Bool {
  // A card that's still under the same part has no neighbors outside it.
  is_in_place = card.mark.context is some(was)
    and mark.context is some(now)
    and was.last_items(1) == now.last_items(1)
  reach = if is_in_place { Reach.context } else { :file }
  @left.has((Spot { section: reach.section(card.mark), prompt: mark.prompt }, card.is_in_notes))
    and @filled.has(Spot { section: reach.section(mark), prompt: card.mark.prompt })
}

// The same between contexts, which isn't a move. The outer parts of both may have been renamed.
fn Vacancies.show_a_context_shift(self, card: Card, mark: Mark) -> Bool {
  (some(was), some(now)) = (card.mark.context, mark.context) else return false
  contexts.crossings(was, now).any(((neighbors, own)) => {
    @left.has((spot_under(neighbors, card.mark), card.is_in_notes))
      and @filled.has(spot_under(own, mark))
  })
}

// The mark's prompt in another context of its file.
fn spot_under(context: Context, mark: Mark) -> Spot {
  Spot { section: Section { file: mark.place.file, context }, prompt: mark.prompt }
}
