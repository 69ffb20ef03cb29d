// The passes for a card that an earlier release read differently from the same text. It keeps its
// history.
import ../layout
import ../lists { without_box }
import ../marks { Mark, hole }
import ../prose { has_question_mark, has_word }
import ./facts { fact }
import ./matcher { Group, Matcher, in_order }
import ./rows

// A card that was saved before there were contexts stood for all its copies. The first in the notes
// gets it. This is for the cards that were in the notes, or for those that weren't.
pub fn pair_first_copies(edit matcher: Matcher, is_in_notes: Bool) {
  groups =
    matcher.groups(card => card.is_in_notes == is_in_notes and card.mark.context is none, fact)
  matcher.settle(in_order(groups))
}

// Pairs the cards that were cut from their text at other places, on the same lines if it can. Such
// a card's old prompt may have no words to go by, or those of the next card's question.
//
// A deck doesn't say which release saved a card, so this is tried on every edited card, and also
// takes any edit of the same shape, such as a question that's typed in before "→ {{Ann}}". It
// doesn't ask `swaps`, which is why a swap is missed if a question mark after the blank goes in the
// same edit. README.md gives that limit.
pub fn pair_recut(edit matcher: Matcher) {
  on_one_line = matcher.groups(_ => true, mark => (copy mark.answer, copy mark.place))
  settle_if_recut(edit matcher, on_one_line)
  in_one_section =
    matcher.groups(card => has_only_signs(card.mark), mark => (copy mark.answer, mark.section()))
  settle_if_recut(edit matcher, in_one_section)
}

fn settle_if_recut(edit matcher: Matcher, groups: [Group]) {
  matcher.settle(
    in_order(groups).filter(((id, index)) => is_recut(matcher.cards[id].mark, matcher.marks[index]))
  )
}

// The two have the same answer, and stand in the same place.
fn is_recut(was: Mark, now: Mark) -> Bool {
  if was.is_lone_item() or was.prompt == now.prompt { return false }
  (was_before, some(was_after)) = was.prompt.cut_text(hole) else return false
  (before, some(after)) = now.own_prompt().cut_text(hole) else return false
  if not before.ends_with(was_before) and not was_before.ends_with(before) { return false }

  // It ran on into the next question or label.
  if was_after.strip_prefix(after) is some(lost)
      and (has_question_mark(lost) or layout.leads_on(lost)) {
    return true
  }

  // It was cut off from its own list, row or question.
  if now.is_lone_item() { return has_only_signs(was) }
  is_bare = was.prompt.trim_chars(ascii_set("*_.!")) == hole
  if is_bare or not now.prompt.contains(was.prompt) { return false }
  has_only_signs(was)
    or (was.context == now.context and (rows.is_cell(now) or has_question_mark(before)))
}

fn has_only_signs(mark: Mark) -> Bool { not has_word(without_box(mark.prompt)) }
