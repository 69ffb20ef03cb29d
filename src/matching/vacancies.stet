// What the spots that an edit has emptied and filled say about that edit: whether an answer has
// just shifted to a neighbor's spot.
import ../cards { Card, Id }
import ../contexts { Context }
import ../marks { Mark, Section }
import ./spots { Reach, RoleSpot, Spot, role_spot }

// The spots that the unpaired cards have left, each with whether its card was in the notes, and
// those that the unpaired marks have filled.
pub type Vacancies {
  left: Set<(Spot, Bool)> = Set(),
  filled: Set<Spot> = Set(),
  roles_left: Set<(RoleSpot, Bool)> = Set(),
  roles_filled: Set<RoleSpot> = Set(),
}

pub fn Vacancies.new(cards: Map<Id, Card>, unpaired: [Id], free: [Mark]) -> Vacancies {
  var found = Vacancies {}
  for id in unpaired {
    card = cards[id]
    for reach in Reach.all { found.left.add((reach.spot(card.mark), card.is_in_notes)) }
    if role_spot(card.mark) is some(spot) { found.roles_left.add((spot, card.is_in_notes)) }
  }

  for mark in free {
    for reach in Reach.all { found.filled.add(reach.spot(mark)) }
    if role_spot(mark) is some(spot) { found.roles_filled.add(spot) }
  }

  found
}

// Whether both contexts had this blank and still do, so that it's the blanks beside it that moved.
pub fn Vacancies.show_it_stayed(self, card: Card, mark: Mark) -> Bool {
  role_spot(card.mark) is some(was)
    and role_spot(mark) is some(now)
    and @roles_filled.has(was)
    and @roles_left.has((now, card.is_in_notes))
}

// Whether the card's answer has gone to a neighbor's prompt while its own prompt got another, as
// when "Owner: Ann, Backup: Bob" becomes "Owner: Bob, Backup: Cy".
pub fn Vacancies.show_a_prompt_shift(self, card: Card, mark: Mark) -> Bool {
  // A card that's still under the same part has no neighbors outside it.
  is_in_place = card.mark.context is some(was)
    and mark.context is some(now)
    and was.last_items(1) == now.last_items(1)
  reach = if is_in_place { Reach.context } else { :file }
  @left.has((Spot { section: reach.section(card.mark), prompt: mark.prompt }, card.is_in_notes))
    and @filled.has(Spot { section: reach.section(mark), prompt: card.mark.prompt })
}

// The same between contexts. The outer parts of both may have been renamed.
pub fn Vacancies.show_a_context_shift(self, card: Card, mark: Mark) -> Bool {
  (some(was), some(now)) = (card.mark.context, mark.context) else return false
  contexts.crossings(was, now).any(((neighbors, own)) => {
    @left.has((spot_under(neighbors, card.mark), card.is_in_notes))
      and @filled.has(spot_under(own, mark))
  })
}

// The mark's prompt in another context of its file.
fn spot_under(context: Context, mark: Mark) -> Spot {
  Spot { section: Section { file: mark.place.file, context }, prompt: mark.prompt }
}
