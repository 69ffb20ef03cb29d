// Finds the marks in a notes file: each {{blank}}, and each Q: line with its A: line.
import unicode
import ./contexts { cover }
import ./layout { Layout }
import ./lines { Fence, SourceLine }
import ./lists { Member, without_box }
import ./marks { Mark, Place, Role, Section, Survey, hole, only_lists }
import ./questions { Question }
import ./sentences { Line, Problem, Sentence }
import ./tables

pub data Findings {
  marks: List<Mark> = [],
  survey: Survey = Survey {},
  problems: List<Problem> = [],
}

// At most one of `paragraph` and `question` is being read at a time.
type Parser {
  file: Text,
  front_matter: Int,  // how many lines it has
  found: Findings = Findings {},
  layout: Layout = Layout(),
  members: List<Member> = [],
  paragraph: List<Line> = [],
  may_be_underlined: Bool = false,  // the paragraph began where a heading can
  question: Question? = none,
  inner_margin_size: Int = 0,  // of the line that began the paragraph or the question
  fence: Fence? = none,
}

pub fn parse(file: Str, text: Str) -> Findings {
  normal = unicode.nfc(text.trim_prefix("\u{feff}"))
  raw_lines = normal.lines()
  var parser = Parser { file, front_matter: layout.front_matter_size(raw_lines) }
  for index, raw in raw_lines {
    parser.add_line(index + 1, raw, below: raw_lines[index + 1..])
  }

  parser.end_block()
  if parser.fence is some(fence) { parser.report(fence.line, "this block of code never ends") }
  lists.finish(edit parser.found.marks, parser.members, parser.layout.items)
  edit sections = parser.found.survey.sections
  for context in parser.layout.seen { sections.add(Section { file, context }) }

  // Having no context counts as one where a mark has none.
  if parser.found.marks.any(mark => mark.context == []) {
    sections.add(Section { file, context: [] })
  }

  parser.found
}

fn Parser.add_line(edit self, number: Int, raw: Str, below: [Str]) {
  var line = SourceLine(number, raw)
  if @is_wrapped_number(line) { line.read_as_text() }
  if not @is_next_item(line) and edit @question is some(question) { question.resume_for(line) }

  match @classify(line, below) {
    :code(code) => @extend_question("\n", code)
    :closing_fence => @fence = none
    :opening_fence(marker) => @open_fence(line, marker)
    :underline(level) => @add_heading(level)
    :empty => @add_empty_line()
    :rule => @add_rule(line)
    :question(prompt) => @begin_question(line, prompt)
    :answer(text) => @begin_answer(line, text)
    :row => @add_row(line)
    :heading(text) => @add_heading_line(line, text)
    :more_of_question => @continue_question(line)
    :empty_heading => {
      @end_block()
      @add_heading(line.content.size)
    }
    :new_paragraph => @begin_paragraph(line)
    :more_of_paragraph => @paragraph.push(paragraph_line(line, line.text()))
  }
}

// What a line is, where it stands.
type LineKind =
  | code(Text)
  | closing_fence
  | opening_fence(marker: Text)
  | underline(level: Int)
  | empty
  | rule
  | question(prompt: Text)
  | answer(Text)
  | row
  | heading(Text)
  | more_of_question
  | empty_heading
  | new_paragraph
  | more_of_paragraph

// The first kind that fits is the line's.
fn Parser.classify(self, line: SourceLine, below: [Str]) -> LineKind {
  if @fence is some(fence) {
    return if fence.is_closed_by(line) { :closing_fence } else { :code(fence.code_in(line)) }
  }

  if line.fence_marker() is some(marker) { return :opening_fence(marker) }
  if @may_underline(line) and line.underline_level() is some(level) { return :underline(level) }
  if line.content.is_empty() { return :empty }
  if line.is_rule() { return :rule }
  text = line.text()
  if text.strip_prefix("Q:") is some(prompt) { return :question(prompt) }
  if @awaits_answer() and text.strip_prefix("A:") is some(answer) { return :answer(answer) }
  if text.starts_with("|") { return :row }
  if line.heading_text() is some(heading) { return :heading(heading) }
  if @is_label(line, below) { return :new_paragraph }
  if @continues_question(line) { return :more_of_question }
  if @may_be_heading(line) and line.content.trim_chars("#").is_empty() { return :empty_heading }
  if line.is_item or @paragraph.is_empty() { :new_paragraph } else { :more_of_paragraph }
}

// Whether a line that starts with a number, as "443) and so on" does, goes on from the one above.
fn Parser.is_wrapped_number(self, line: SourceLine) -> Bool {
  above = @paragraph.last() else return false
  number = line.leading_number() else return false
  number > 1 and not @is_next_item(line) and above.is_broken_off()
}

// Whether it's an item that's too far out to be inside the paragraph or the question.
fn Parser.is_next_item(self, line: SourceLine) -> Bool {
  line.is_item and line.margin.text.size < @inner_margin_size
}

fn Parser.may_be_heading(self, line: SourceLine) -> Bool {
  line.may_be_heading() and line.number > @front_matter
}

fn Parser.may_underline(self, line: SourceLine) -> Bool {
  @may_be_underlined and @paragraph.size == 1 and @may_be_heading(line)
}

fn Parser.awaits_answer(self) -> Bool { @question is some(question) and question.answer is none }

fn Parser.continues_question(self, line: SourceLine) -> Bool {
  @question is some(question) and not @is_next_item(line) and question.takes_in(line.text())
}

// Whether the line ends one list and leads up to the next. Markdown would take it for the wrapped
// end of the item above.
fn Parser.is_label(self, line: SourceLine, below: [Str]) -> Bool {
  item_depth = @layout.item_depth() else return false
  if line.is_item or line.margin.depth > item_depth { return false }
  if not layout.leads_on(line.text()) { return false }
  next = line.next_with_content(below) else return false
  if not next.is_item or next.margin.depth > item_depth { return false }

  // A blank may be wrapped, and an answer may hold labels and lists of its own.
  question = @question else return not sentences.ends_in_open_blank(@paragraph)
  question.answer is not none and (next.text().starts_with("Q:") or not @continues_question(next))
}

fn Parser.open_fence(edit self, line: SourceLine, take marker: Text) {
  if @question?.is_paused == false { @lay_out_question() } else { @end_block() }
  @begin_block(line)
  @fence = Fence { marker, line: line.number, margin: line.margin.text }
}

// A question may have an empty line before its answer, and an answer before its code or list.
fn Parser.add_empty_line(edit self) {
  if edit @question is some(question) { question.pause() } else { @end_block() }
  @layout.add_empty_line()
}

// A question may have a rule before its answer too, but a rule ends the answer.
fn Parser.add_rule(edit self, line: SourceLine) {
  if edit @question is some(question) and question.answer is none {
    question.pause()
    @lay_out_question()
  } else {
    @end_block()
  }

  // A bullet by itself is an empty item, but "- - -" is none.
  if line.is_item { @layout.begin_block(line.margin.depth) } else { @begin_block(line) }
}

fn Parser.begin_question(edit self, line: SourceLine, prompt: Str) {
  @end_block()
  @begin_block(line)
  @question = Question(line.number, @layout.context(), prompt)
  @inner_margin_size = line.inner_margin_size()
}

fn Parser.begin_answer(edit self, line: SourceLine, text: Str) {
  edit question = @question else panic("only a question has an answer")
  question.begin_answer(text)
  if line.is_item { @begin_question_item(line, "A: {cover}") }
}

fn Parser.continue_question(edit self, line: SourceLine) {
  if line.is_item {
    @begin_question_item(line, if @awaits_answer() { line.text() } else { cover })
  }

  @extend_question(if line.is_item { "\n" } else { " " }, line.content)
}

// A row is one sentence, whatever stops it has.
fn Parser.add_row(edit self, line: SourceLine) {
  @end_block()
  if line.is_item or not @layout.is_in_table() { @begin_block(line) }
  row = sentences.joined(sentences.split([paragraph_line(line, line.text())], edit @found.problems))
  @add_blanks(row, columns: if @layout.is_in_table() { tables.columns(row) } else { Map() })
  covered = row.covered()
  @layout.set_text(row.text, covered)
  @layout.add_row(covered)
}

// Where no heading can stand, the text after the # signs is a paragraph by itself.
fn Parser.add_heading_line(edit self, line: SourceLine, text: Str) {
  @end_block()
  @begin_block(line)
  @paragraph.push(paragraph_line(line, text))
  if @may_be_heading(line) { @add_heading(line.content.bytes.skip(0, "#")) } else { @end_block() }
}

fn Parser.begin_paragraph(edit self, line: SourceLine) {
  @end_block()
  @begin_block(line)
  @inner_margin_size = line.inner_margin_size()
  @may_be_underlined = @may_be_heading(line)
  @paragraph.push(paragraph_line(line, line.text()))
}

fn paragraph_line(line: SourceLine, text: Str) -> Line {
  Line { number: line.number, text, is_indented: line.margin.depth > 0 }
}

fn Parser.begin_block(edit self, line: SourceLine) {
  depth = line.margin.depth
  if line.bullet() is some(it) { @layout.begin_item(depth, it) } else { @layout.begin_block(depth) }
}

// An item inside a question may have cards nested under it, as any other may.
fn Parser.begin_question_item(edit self, line: SourceLine, text: Str) {
  @lay_out_question()
  @begin_block(line)
  @layout.set_text(text, text)
}

fn Parser.lay_out_question(edit self) {
  if edit @question is some(question) { question.lay_out(edit @layout) }
}

fn Parser.extend_question(edit self, separator: Str, text: Str) {
  if edit @question is some(question) { question.extend(separator, text) }
}

fn Parser.end_block(edit self) {
  @lay_out_question()
  if @question.take() is some(question) { @add_question(question) }
  found = @take_paragraph()
  if found.last() is some(last) {
    lead = if layout.leads_on(last.text) { last.covered() } else { "" }
    whole = sentences.joined(found)
    @layout.set_text(whole.text, whole.covered(), lead)
  }
}

// Ends the paragraph, which has turned out to be a heading.
fn Parser.add_heading(edit self, level: Int) {
  @layout.close_headings(level)
  text = sentences.joined(@take_paragraph()).covered()
  @layout.open_heading(level, text)
}

// Adds the paragraph's marks, and returns its sentences.
fn Parser.take_paragraph(edit self) -> List<Sentence> {
  if @paragraph.is_empty() { return [] }
  found = sentences.split(@paragraph, edit @found.problems)
  for sentence in found {
    @add_blanks(sentence, is_item: found.size == 1 and @layout.is_in_item_text)
  }

  @paragraph.clear()
  found
}

fn Parser.add_blanks(
  edit self,
  sentence: Sentence,
  columns: Map<Int, Int> = Map(),
  is_item: Bool = false,
) {
  Sentence { text, blanks, .. } = sentence
  var outline = "", positions = List<Int>(), position = 0, end = 0
  for blank in blanks {
    between = text[end..blank.start]
    if not only_lists(between) { position += 1 }
    positions.push(position)
    outline.add("{between}{hole}")
    end = blank.end
  }

  outline.add(text[end..])
  for index, blank in blanks {
    context = @layout.context(columns.get(blank.start))
    before = text[..blank.start]
    after = text[blank.end..]
    is_lone = sentences.stands_alone(if is_item { without_box(before) } else { before }, after)
    if is_lone and context.is_empty() {
      @report(blank.line, "this blank has no sentence around it")
      continue
    }

    if @layout.item() is some(item) {
      @members.push(Member { mark: @found.marks.size, item, is_whole: is_lone and is_item })
    }

    @found.marks.push(Mark {
      prompt: "{before}{hole}{after}",
      answer: text[blank.start..blank.end],
      sentence: text,
      place: Place { file: @file, line: blank.line },
      role: if blanks.size > 1 { Role { outline, position: positions[index] } } else { none },
      context,
    })
  }
}

fn Parser.add_question(edit self, question: Question) {
  Question { line, context, prompt, .. } = question
  if prompt.is_blank() { return @report(line, "this question is empty") }
  if question.answer is some(answer) and not answer.is_blank() {
    // The answer is in the sentence, or all the questions that read "Port?" would wait their turn.
    sentence = "{prompt}\n{answer}"
    @found.marks.push(Mark {
      prompt,
      answer,
      sentence,
      place: Place { file: @file, line },
      context,
    })
  } else {
    @report(line, "this question has no answer")
  }
}

fn Parser.report(edit self, line: Int, message: Str) {
  @found.problems.push(Problem { line, message })
}
