// What the notes hold once they've been read: their marks, and a survey of the rest. A mark is a
// {{blank}} or a question.
import json { Json }
import ./contexts { Context }
import ./wording { Wording, without_layout }

// What stands in a prompt for the hidden phrase.
pub const hole = "[...]"

pub data Place is Json { file: Text, line: Int }

pub Place is Shown {
  fn text(self) -> Text { "{@file}:{@line}" }
}

// What one card asks. Blanks from one sentence have the same `sentence`, and a question is its own.
pub data Mark is Json {
  prompt: Text,
  answer: Text,
  sentence: Text,
  place: Place,
  role: Role? = none,
  context: Context? = none,  // none if it was saved before marks had contexts
  list: Listed? = none,
}

// Marks with the same key are one card, in whichever files they are.
pub data Key { prompt: Text, answer: Text, context: Context? }

pub fn key_of(mark: Mark) -> Key {
  Key { prompt: mark.prompt, answer: mark.answer, context: mark.context }
}

// The list that a blank is in, if that has a lone item. `text` is the same for all its blanks, and
// `lone_at` is the line of the prompt that a lone item stands on.
pub data Listed { text: Text, lone_at: Int? = none }

pub fn Mark.is_lone_item(self) -> Bool { @list?.lone_at is not none }

// Its prompt, less the other items of its list, which come and go without changing what it asks.
pub fn Mark.own_prompt(self) -> Str {
  if @is_lone_item() { hole } else { @prompt }
}

// Each sentence, and each list with a lone item, has one turn a day, which just one of its cards
// may take. A turn is known by the text of its sentence or list, and a mark takes both of its own.
pub type Turn = Text

// The turn of its list, or if that has none, its sentence's again.
pub fn Mark.list_turn(self) -> Str {
  if @list is some(list) { list.text } else { @sentence }
}

pub spec fn Mark.takes_turn(self, turn: Str) -> Bool { turn == @sentence or turn == @list_turn() }

pub fn Mark.add_turns_to(self, edit turns: Set<Turn>) {
  turns.add(@sentence)
  if @list is some(list) { turns.add(list.text) }
}

// The two are from one sentence, or from one list with a lone item.
pub spec fn are_siblings(a: Mark, b: Mark) -> Bool {
  b.takes_turn(a.sentence) or b.takes_turn(a.list_turn())
}

// A context in one file.
pub data Section { file: Text, context: Context? }

pub fn Mark.section(self) -> Section { Section { file: @place.file, context: @context } }

pub fn Mark.context_wording(self) -> Wording { Wording((@context else []).join(" ")) }

// The parts of its context, as they may be shown with its prompt.
pub fn Mark.shown_context(self) -> Context { contexts.hide_answer(@context else [], @answer) }

// Spacing and line wrapping don't make another answer.
pub fn Mark.has_answer_of(self, other: Mark) -> Bool {
  @answer == other.answer or without_layout(@answer) == without_layout(other.answer)
}

// Where a blank stands among several. `outline` is their sentence with all of them hidden. Blanks
// that are only listed, as in "A, B and C", have the same `position`.
pub data Role { outline: Text, position: Int }

// Whether the text between two blanks does no more than list them.
pub fn only_lists(between: Str) -> Bool {
  between.trim_chars(ascii_set(" ,/&")) is "" | "and" | "or"
}

// What the notes hold besides their marks. A section needn't have any.
pub data Survey {
  sections: Set<Section> = Set(),
  skipped: List<Text> = [],  // the files and folders that couldn't be read
}

pub fn Survey.has_skipped(self, file: Str) -> Bool {
  @skipped.any(name => file == name or file.starts_with("{name}/"))
}

pub fn Survey.has_context_of(self, mark: Mark) -> Bool { @sections.has(mark.section()) }

// Whether the new mark is where it could be the old one with another answer.
pub fn Survey.allows_restart(self, was: Mark, now: Mark) -> Bool {
  was.place.file == now.place.file and (was.context == now.context or not @has_context_of(was))
}
