// Finds the marks in a notes file: each {{blank}}, and each Q: line with its A: line.
import unicode
import ./contexts { cover }
import ./layout { Layout }
import ./lists { Member }
import ./marks { Mark, Place, Role, Section, Survey, hole, only_lists }
import ./questions { Question }
import ./sentences { Line, Problem, Sentence }

pub data Findings {
  marks: List<Mark> = [],
  survey: Survey = Survey {},
  problems: List<Problem> = [],
}

// What indents or quotes a line.
const margin_chars = ascii_set("> \t")

// How many bytes of the line are its margin. The > of ">=" is text.
fn margin_size(line: Str) -> Int {
  size = line.bytes.skip(0, margin_chars)
  if line[..size].ends_with(">") and line[size..].starts_with("=") { size - 1 } else { size }
}

// The rest of the line, with single spaces.
fn without_margin(line: Str) -> Text {
  spaced = unicode.words(line).join(" ")
  spaced[margin_size(spaced)..]
}

// At most one of `paragraph` and `question` is being read at a time.
type Parser {
  file: Text,
  front_matter: Int,  // how many lines it has
  found: Findings = Findings {},
  layout: Layout = Layout(),
  members: List<Member> = [],
  paragraph: List<Line> = [],
  may_be_underlined: Bool = false,  // the paragraph began where a heading can
  question: Question? = none,
  margin: Int = 0,  // an item that's indented less than this isn't inside the paragraph or question
  fence: Fence? = none,
}

// The line that opened a block of code. Its `margin` isn't part of the code.
data Fence { marker: Text, line: Int, margin: Text }

fn Fence.code_in(self, line: Str) -> Text {
  own = line[..margin_size(line)]
  indent = own.strip_prefix(@margin) else own.trim_prefix(@margin.trim_end())
  line[own.size - indent.size..].trim_end()
}

pub fn parse(file: Str, text: Str) -> Findings {
  normal = unicode.nfc(text.trim_prefix("\u{feff}"))
  lines = normal.lines()
  var parser = Parser { file, front_matter: layout.front_matter_size(lines) }
  for index, line in lines { parser.add_line(index + 1, line, below: lines[index + 1..]) }
  parser.end_block()
  if parser.fence is some(fence) { parser.report(fence.line, "this block of code never ends") }
  lists.finish(edit parser.found.marks, parser.members, parser.layout.items)
  edit sections = parser.found.survey.sections
  for context in parser.layout.seen { sections.add(Section { file, context }) }

  // Having no context counts as one where a mark has none.
  if parser.found.marks.any(mark => mark.context == []) {
    sections.add(Section { file, context: [] })
  }

  parser.found
}

fn Parser.add_line(edit self, number: Int, raw: Str, below: [Str]) {
  unquoted = without_margin(raw)
  indent = margin_size(raw)
  item = if @is_wrapped_number(unquoted, indent) { none } else { list_item(unquoted) }
  margin = if item is none { indent } else { indent + 1 }
  depth = layout.depth_of(raw[..indent])
  line = Line { number, text: item else unquoted, is_indented: depth > 0 }
  may_be_heading = item is none and depth < layout.code_depth and number > @front_matter
  bullet = if item is none and unquoted is not "-" | "*" { none } else { some(unquoted.cut(' ').0) }
  is_next_item = item is not none and indent < @margin
  is_label = item is none and @is_label(line.text, depth, below)
  if edit @question is some(question) and question.is_paused and not is_next_item {
    question.resume_for(is_item: item is not none, is_fence: fence_marker(line.text) is not none)
  }

  if @fence is some(fence) {
    is_closing = fence_marker(unquoted) == unquoted and unquoted.starts_with(fence.marker)
    if is_closing { @fence = none } else { @extend_question("\n", fence.code_in(raw)) }
  } else if fence_marker(line.text) is some(marker) {
    if @question?.is_paused == false { @lay_out_question() } else { @end_block() }
    @begin_block(depth, bullet)
    @fence = Fence { marker, line: number, margin: raw[..indent] }
  } else if may_be_heading
      and @may_be_underlined
      and @paragraph.size == 1
      and layout.underline_level(unquoted) is some(level) {
    @add_heading(level)
  } else if line.text.trim_chars(ascii_set("-=*_ ")).is_empty() {
    // A question may have an empty line before its answer, and an answer before its code or list.
    if edit @question is some(question) and (question.answer is none or unquoted.is_empty()) {
      question.pause()
    } else {
      @end_block()
    }

    if unquoted.is_empty() {
      @layout.add_empty_line()
    } else {
      @lay_out_question()
      @begin_block(depth, if bullet == unquoted { bullet } else { none })
    }
  } else if line.text.strip_prefix("Q:") is some(prompt) {
    @end_block()
    @begin_block(depth, bullet)
    @question = Question(number, @layout.context(), prompt)
    @margin = margin
  } else if line.text.strip_prefix("A:") is some(answer)
      and edit @question is some(question)
      and question.answer is none {
    question.begin_answer(answer)
    if bullet is not none { @begin_question_item(depth, bullet, "A: {cover}") }
  } else if heading_or_row(line.text) is some(alone) {
    @end_block()
    is_row = line.text.starts_with("|")
    if not (is_row and item is none and @layout.is_in_table()) { @begin_block(depth, bullet) }
    @paragraph.push(Line { ..line, text: alone })
    if is_row {
      @add_row()
    } else if may_be_heading {
      @add_heading(level: line.text.bytes.skip(0, "#"))
    } else {
      @end_block()
    }
  } else if not is_label and @continues_question(line.text, is_next_item) {
    if item is not none {
      @begin_question_item(depth, bullet, if @question?.answer is none { line.text } else { cover })
    }

    @extend_question(if item is none { " " } else { "\n" }, unquoted)
  } else if may_be_heading and unquoted.trim_chars("#").is_empty() {
    @end_block()
    @add_heading(unquoted.size)
  } else {
    if is_label or item is not none or @question is not none { @end_block() }
    if @paragraph.is_empty() {
      @begin_block(depth, bullet)
      @margin = margin
      @may_be_underlined = may_be_heading
    }

    @paragraph.push(line)
  }
}

// Whether the line ends one list and leads up to the next. Markdown would take it for the wrapped
// end of the item above.
fn Parser.is_label(self, text: Str, depth: Int, below: [Str]) -> Bool {
  item_depth = @layout.item_depth() else return false
  if depth > item_depth or not layout.leads_on(text) { return false }
  next = below.first_where(it => not without_margin(it).is_empty()) else return false
  (indent, unquoted) = (margin_size(next), without_margin(next))
  item = list_item(unquoted) else return false
  if layout.depth_of(next[..indent]) > item_depth { return false }

  // A blank may be wrapped, and an answer may hold labels and lists of its own.
  question = @question else return not sentences.ends_in_open_blank(@paragraph)
  question.answer is not none
    and (item.starts_with("Q:") or not @continues_question(item, is_next_item: indent < @margin))
}

fn Parser.begin_block(edit self, depth: Int, bullet: Str?) {
  if bullet is some(it) { @layout.begin_item(depth, it) } else { @layout.begin_block(depth) }
}

// An item inside a question may have cards nested under it, as any other may.
fn Parser.begin_question_item(edit self, depth: Int, bullet: Str?, text: Str) {
  @lay_out_question()
  @begin_block(depth, bullet)
  @layout.set_text(text, text)
}

fn Parser.lay_out_question(edit self) {
  if edit @question is some(question) { question.lay_out(edit @layout) }
}

// Whether a line that starts with a number, as "443) and so on" does, goes on from the one above.
fn Parser.is_wrapped_number(self, text: Str, indent: Int) -> Bool {
  above = @paragraph.last() else return false
  number = text[..text.bytes.skip(0, ascii_set("0123456789"))].to_int() else return false
  number > 1 and indent >= @margin and above.is_broken_off()
}

fn Parser.continues_question(self, text: Str, is_next_item: Bool) -> Bool {
  not is_next_item and @question is some(question) and question.takes_in(text)
}

fn Parser.extend_question(edit self, separator: Str, text: Str) {
  if edit @question is some(question) { question.extend(separator, text) }
}

fn Parser.end_block(edit self) {
  @lay_out_question()
  if @question.take() is some(question) { @add_question(question) }
  found = @take_paragraph()
  if found.last() is some(last) {
    lead = if layout.leads_on(last.text) { last.covered() } else { "" }
    whole = sentences.joined(found)
    @layout.set_text(whole.text, whole.covered(), lead)
  }
}

// Ends the paragraph, which has turned out to be a heading.
fn Parser.add_heading(edit self, level: Int) {
  @layout.close_headings(level)
  text = sentences.joined(@take_paragraph()).covered()
  @layout.open_heading(level, text)
}

// Ends the paragraph, which is a table's row. That's one sentence, whatever stops it has.
fn Parser.add_row(edit self) {
  row = sentences.joined(sentences.split(replace(edit @paragraph, []), edit @found.problems))
  @add_blanks(row, columns: if @layout.is_in_table() { row.columns() } else { Map() })
  covered = row.covered()
  @layout.set_text(row.text, covered)
  @layout.add_row(covered)
}

// Adds the paragraph's marks, and returns its sentences.
fn Parser.take_paragraph(edit self) -> List<Sentence> {
  found = sentences.split(@paragraph, edit @found.problems)
  for sentence in found {
    @add_blanks(sentence, is_item: found.size == 1 and @layout.is_in_item_text)
  }

  @paragraph.clear()
  found
}

fn Parser.add_blanks(
  edit self,
  sentence: Sentence,
  columns: Map<Int, Int> = Map(),
  is_item: Bool = false,
) {
  Sentence { text, blanks, .. } = sentence
  var outline = "", positions = List<Int>(), position = 0, end = 0
  for blank in blanks {
    between = text[end..blank.start]
    if not only_lists(between) { position += 1 }
    positions.push(position)
    outline.add("{between}{hole}")
    end = blank.end
  }

  outline.add(text[end..])
  for index, blank in blanks {
    context = @layout.context(columns.get(blank.start))
    is_lone = if is_item { sentence.is_only_in_item(blank) } else { sentence.is_only(blank) }
    if is_lone and context.is_empty() {
      @report(blank.line, "this blank has no sentence around it")
      continue
    }

    if @layout.item() is some(item) {
      @members.push(Member { mark: @found.marks.size, item, is_whole: is_lone and is_item })
    }

    @found.marks.push(Mark {
      prompt: "{text[..blank.start]}{hole}{text[blank.end..]}",
      answer: text[blank.start..blank.end],
      sentence: text,
      place: Place { file: @file, line: blank.line },
      role: if blanks.size > 1 { Role { outline, position: positions[index] } } else { none },
      context,
    })
  }
}

fn Parser.add_question(edit self, question: Question) {
  Question { line, context, prompt, .. } = question
  if prompt.is_blank() { return @report(line, "this question is empty") }
  if question.answer is some(answer) and not answer.is_blank() {
    // The answer is in the sentence, or all the questions that read "Port?" would wait their turn.
    sentence = "{prompt}\n{answer}"
    @found.marks.push(Mark {
      prompt,
      answer,
      sentence,
      place: Place { file: @file, line },
      context,
    })
  } else {
    @report(line, "this question has no answer")
  }
}

fn Parser.report(edit self, line: Int, message: Str) {
  @found.problems.push(Problem { line, message })
}

// Returns what follows a bullet or an item's number.
fn list_item(line: Str) -> Str? {
  (marker, rest) = line.cut(' ')
  digits = marker.bytes.count(byte => byte.is_digit())
  is_number = 1 <= digits <= 3 and marker.bytes[digits..] is ['.'] | [')']
  if is_number or marker is "-" | "*" | "+" | "•" { rest } else { none }
}

// Returns the text of a line that can't be part of a longer sentence.
fn heading_or_row(line: Str) -> Str? {
  if line.starts_with("|") { return line }
  if not line.starts_with("#") { return none }
  line.trim_start_chars("#").strip_prefix(" ")
}

fn fence_marker(line: Str) -> Str? {
  length = max(line.bytes.skip(0, "`"), line.bytes.skip(0, "~"))
  if length < 3 or line[length..].has('`') { none } else { line[..length] }
}
