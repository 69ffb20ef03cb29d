// Where a mark stands, apart from its answer.
import ../cards { Card }
import ../contexts { Context }
import ../marks { Mark, Role, Section, Survey }

// A prompt in a section. A mark that only gets a new answer stays in its spot.
pub data Spot { section: Section, prompt: Text }

// Where a card's prompt may get another answer: in its own file and context, or anywhere in its
// file if that context has left it.
pub type Reach = context | file

pub fn Reach.applies_to(self, card: Card, survey: Survey) -> Bool {
  self == :context or not survey.has_context_of(card.mark)
}

// The mark's context, if this reach goes by contexts.
pub fn Reach.context_of(self, mark: Mark) -> Context? {
  if self == :context { mark.context } else { none }
}

pub fn Reach.section(self, mark: Mark) -> Section {
  Section { file: mark.place.file, context: @context_of(mark) }
}

pub fn Reach.spot(self, mark: Mark) -> Spot {
  Spot { section: @section(mark), prompt: mark.prompt }
}

// Where one of a sentence's several blanks stands. That stays the same when the others' answers
// change, which its prompt doesn't.
pub data RoleSpot { section: Section, role: Role, answer: Text }

pub fn role_spot(mark: Mark) -> RoleSpot? {
  role = try mark.role
  RoleSpot { section: mark.section(), role, answer: mark.answer }
}
