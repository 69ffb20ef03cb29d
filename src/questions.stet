// A Q: line and what follows it, as far as that has been read.
import ./contexts { Context, cover }
import ./layout { Layout, leads_on }
import ./lines { SourceLine }
import ./sentences

pub type Question {
  pub readonly line: Int,
  pub readonly context: Context,
  pub readonly prompt: Text,
  pub readonly answer: Text? = none,
  // an empty line or a rule has come, and only some lines can go on past that
  pub readonly is_paused: Bool = false,
  has_spaced_list: Bool = false,  // its answer has a list that began after an empty line
  is_in_layout: Bool = false,     // the layout has been given its text
}

pub fn Question.new(line: Int, take context: Context, prompt: Str) -> Question {
  Question { line, context, prompt: prompt.trim() }
}

pub fn Question.begin_answer(edit self, text: Str) {
  @answer = text.trim()
  @is_paused = false
}

// Adds to the answer, or to the prompt if there's none yet.
pub fn Question.extend(edit self, separator: Str, text: Str) {
  edit part = if edit @answer is some(answer) { answer } else { @prompt }
  if not part.is_empty() { part.add(separator) }
  part.add(text)
}

// Whether a line with this text could be more of it.
pub fn Question.takes_in(self, text: Str) -> Bool {
  not @is_paused and not sentences.has_blank(text, above: @answer else @prompt)
}

pub fn Question.pause(edit self) { @is_paused = true }

// Goes on past a pause, if the line starts a list or code that the answer leads up to.
pub fn Question.resume_for(edit self, line: SourceLine) {
  if not @is_paused { return }
  answer = @answer else return
  is_leading = answer.is_empty() or answer.ends_with(":") or answer.ends_with("：")
  if line.is_item and (is_leading or @has_spaced_list) {
    @has_spaced_list = true
    @is_paused = false
  } else if is_leading and line.fence_marker() is not none {
    @is_paused = false
  }
}

// Gives the layout its text, as far as the first block inside it. Later calls do nothing.
pub fn Question.lay_out(edit self, edit layout: Layout) {
  if replace(edit @is_in_layout, true) { return }
  text = @covered()
  ending = @answer else @prompt
  layout.set_text(text, text, lead: if ending.is_empty() or leads_on(ending) { text } else { "" })
}

// As a context shows it.
fn Question.covered(self) -> Text {
  answer = @answer else return "Q: {@prompt}"
  if answer.is_empty() { "Q: {@prompt} A:" } else { "Q: {@prompt} A: {cover}" }
}
