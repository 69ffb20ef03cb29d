// Decides whether a blank replies to the question before it, as in "Who signs? {{Ann}}". Such a
// blank is asked with its own question, and never with the next.
//
// A reply is direct if it ends its line, with only signs between it and the question. It's in doubt
// if there are words between, as in "Who signs? The {{boss}}", since its sentence may just be
// wrapped there.
//
// A paragraph tells its `Replies` what it meets as it's read, and they answer two things: where a
// reply ends a sentence that has no stop, and which sentences are asked with the one before.
import unicode
import ./prose {
  has_question_mark, has_word, is_letter_or_digit, is_only_a_stop, is_question, without_closers,
}
import ./sentences { Blank, Sentence }

// A reply that ends its line, and where that line ends.
data OpenReply { blank: Blank, line_end: Int }

// All positions are offsets in the paragraph's text.
pub type Replies {
  question_end: Int = 0,     // of the last question, unless that was in an aside
  direct: Set<Int> = Set(),  // the starts of the direct replies
  open: OpenReply? = none,   // until it's clear whether a question comes next
}

pub fn Replies.new() -> Replies { Replies {} }

// Whether the last blank in the text so far is a direct reply, if the line ends here.
fn is_direct(text: Str, blank: Blank) -> Bool {
  if not is_only_a_stop(without_closers(text[blank.end..])) { return false }
  (question, _) = unicode.split_suffix_where(
    text[..blank.start],
    char => not is_letter_or_digit(char) and char is not '?' | '？' | '`',
  )
  is_question(question)
}

// Returns whether the line ends in a direct reply. `blank` is the last in the `text` so far.
pub fn Replies.end_line(edit self, text: Str, blank: Blank) -> Bool {
  if not is_direct(text, blank) { return false }
  @direct.add(blank.start)
  true
}

// The line that has just ended has no stop, and began at `line_start`. If it ends in a reply, a
// question below may still end its sentence. Only a short line ends in one that's in doubt.
pub fn Replies.break_line(edit self, text: Str, blank: Blank, line_start: Int, is_short: Bool) {
  is_in_line = is_short and line_start < @question_end <= blank.start
  if is_direct(text, blank) or (is_in_line and not has_word(text[blank.end..])) {
    @open = OpenReply { blank, line_end: text.size }
  }
}

pub fn Replies.end_sentence(edit self) { @open = none }

// A question below a reply is a sentence of its own, whatever it starts with, so this returns the
// end of that reply's line. But if the reply is in doubt and the question has a blank, they may be
// one wrapped sentence.
pub fn Replies.end_question(edit self, at: Int, last_blank: Blank?) -> Int? {
  @question_end = at
  OpenReply { blank, line_end } = try @open.take()
  if @direct.has(blank.start) or last_blank == blank { line_end } else { none }
}

// Nothing replies to a question inside the brackets or quotes that began at `start`.
pub fn Replies.end_aside(edit self, start: Int) {
  if @question_end > start { @question_end = 0 }
}

// Whether the sentence starts with a direct reply, or follows the `lead` question on its line and
// ends in a blank.
pub fn Replies.has_reply_to(self, lead: Sentence, sentence: Sentence, starts_line: Bool) -> Bool {
  (some(first), some(last)) = (sentence.blanks.first(), sentence.blanks.last()) else return false
  text = sentence.text
  if @direct.has(sentence.start + first.start) and not has_word(text[..first.start]) { return true }
  not starts_line
    and is_question(without_closers(lead.text))
    and not has_question_mark(text)
    and last.end >= without_closers(text).size
}
