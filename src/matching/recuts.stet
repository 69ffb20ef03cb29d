// Knows a card that an earlier release cut from the same text at other places. Its old prompt may
// have no words to go by, or those of the next card's question.
import ../layout
import ../marks { Mark, hole }
import ../sentences { has_question_mark, has_word, without_box }
import ./rows

// The two have the same answer, and stand in the same place.
pub fn is_recut(was: Mark, now: Mark) -> Bool {
  if was.is_lone_item() or was.prompt == now.prompt { return false }
  (was_before, some(was_after)) = was.prompt.cut_text(hole) else return false
  (before, some(after)) = now.own_prompt().cut_text(hole) else return false
  if not before.ends_with(was_before) and not was_before.ends_with(before) { return false }

  // It ran on into the next question or label.
  if was_after.strip_prefix(after) is some(lost)
      and (has_question_mark(lost) or layout.leads_on(lost)) {
    return true
  }

  // It was cut off from its own list, row or question.
  if now.is_lone_item() { return has_only_signs(was) }
  is_bare = was.prompt.trim_chars(ascii_set("*_.!")) == hole
  if is_bare or not now.prompt.contains(was.prompt) { return false }
  has_only_signs(was)
    or (was.context == now.context and (rows.is_cell(now) or has_question_mark(before)))
}

pub fn has_only_signs(mark: Mark) -> Bool { not has_word(without_box(mark.prompt)) }
