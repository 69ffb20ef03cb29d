// What a mark asks, apart from where it stands. A mark that has moved still has the same fact.
import ../contexts { Context }
import ../lists { prompt_without_boxes, without_box }
import ../marks { Mark }
import ../wording { without_layout }

// A prompt and its answer, without their spacing.
pub data Fact { prompt: Text, answer: Text }

// Leaves out a checklist's boxes, so that ticking one changes no fact.
pub fn fact(mark: Mark) -> Fact {
  prompt = prompt_without_boxes(mark)
  Fact { prompt: without_layout(prompt), answer: without_layout(mark.answer) }
}

// Leaves out the other items of a lone item's list. Any other prompt keeps its box here.
pub fn own_fact(mark: Mark) -> Fact {
  Fact { prompt: without_layout(mark.own_prompt()), answer: without_layout(mark.answer) }
}

pub fn context_without_boxes(mark: Mark) -> Context? {
  mark.context.map(parts => parts.map(part => copy without_box(part)))
}
