// Splits a paragraph into sentences, and finds the {{blanks}} in them.
//
// In doubt a sentence goes on. Joining two only keeps more blanks apart, while cutting one in two
// would let its blanks be asked on the same day.
import unicode
import ./contexts { cover }
import ./prose {
  code_span, ends_like_prose, has_question_mark, has_word, is_letter_or_digit, is_only_a_stop,
  is_question, starts_sentence, starts_word, without_closers, without_emphasis,
}

// A line of a paragraph, trimmed and with single spaces.
pub data Line { number: Int, text: Text, is_indented: Bool = false }

// A marked phrase. `start` and `end` are offsets in the text that holds it.
pub data Blank { start: Int, end: Int, line: Int }

// `text` has no braces around its blanks, so marking another phrase leaves it the same. `start`
// is its offset in its paragraph.
pub data Sentence { text: Text, blanks: List<Blank>, start: Int = 0 }

// Puts a paragraph's sentences back together.
pub fn joined(sentences: [Sentence]) -> Sentence {
  var whole = Sentence { text: "", blanks: [] }
  for Sentence { text, blanks, start } in sentences {
    whole.text.add(" ".repeat(start - whole.text.size) + text)
    for it in blanks {
      whole.blanks.push(Blank { ..it, start: start + it.start, end: start + it.end })
    }
  }

  whole
}

// The text with all its blanks hidden, as a context shows it.
pub fn Sentence.covered(self) -> Text {
  var shown = "", end = 0
  for blank in @blanks {
    shown.add("{@text[end..blank.start]}{cover}")
    end = blank.end
  }

  shown + @text[end..]
}

// Whether hiding a blank leaves its card nothing to show, with this text before and after it.
pub fn stands_alone(before: Str, after: Str) -> Bool {
  without_emphasis(before).is_empty() and is_only_a_stop(after)
}

fn Sentence.is_lone(self) -> Bool {
  @blanks.any(blank => stands_alone(@text[..blank.start], @text[blank.end..]))
}

// Whether it has more than signs around its blanks.
fn Sentence.has_words(self) -> Bool { has_word(@covered()) }

pub data Problem { line: Int, message: Text }

// A place where a sentence may end. `resumes` is where the next one would start.
data Gap { at: Int, resumes: Int, kind: GapKind, is_line_break: Bool = false }
type GapKind = full_stop | short_line | wrapped_line

// A paragraph as far as it has been read, without its braces.
type Paragraph {
  text: Text = "",
  blanks: List<Blank> = [],
  gaps: List<Gap> = [],
  last_stop: Int = 0,      // where the last thing that looks like the end of prose is
  last_question: Int = 0,  // where the last question mark ends, unless it was in an aside
  // the starts of the blanks that directly follow a question and end a line
  answers: Set<Int> = Set(),
  // the end of an answer's line, until it's clear whether a question is next
  open_answer: Int? = none,
  open_blank: Blank? = none,
  open_asides: Map<Char, List<Int>> = Map(),  // by their closing bracket or quote, where they began
  problems: List<Problem> = [],
}

// A line that's shorter than this wasn't broken for lack of room.
const wrapped_line_columns = 60

// Text that runs over more lines than this, with more blanks too, is a list and not a sentence.
const most_in_a_sentence = 10

const abbreviations = Set.of(
  """
    al approx apr aug ave ca cf co corp dec dept dr eg eq esp est etc excl ext feb fig fri gen govt
    ie inc incl jan jr jul jun lt ltd mar max min mon mr mrs ms mt no nov nr oct ph pp prof ref
    resp rev sat sec sep sept sr st sun thu tue ver viz vol vs wed
    """.words()
    .map(word => "{word}")
)

// Returns all of the paragraph's sentences, and adds any malformed blanks to `problems`.
pub fn split(lines: [Line], edit problems: List<Problem>) -> List<Sentence> {
  var paragraph = Paragraph(lines)
  paragraph.abandon_open_blank()
  problems.extend(paragraph.problems)
  paragraph.sentences()
}

fn Paragraph.new(lines: [Line]) -> Paragraph {
  source = lines.map(line => copy line.text).join("\n")
  var paragraph = Paragraph {}, rest: Str = source, index = 0
  while not rest.is_empty() {
    if rest.starts_with("\n") {
      paragraph.end_line()
      paragraph.add_line_break(lines[index], lines[index + 1])
      index += 1
      rest = rest[1..]
    } else if code_span(rest) is some(code) {
      paragraph.text.add(code.replace("\n", " "))
      index += code.count("\n")
      rest = rest[code.size..]
    } else if rest.starts_with(`{{`) {
      paragraph.open_blank_on(lines[index])
      rest = rest[2..].trim_start_chars(" ")
    } else if paragraph.open_blank is some(blank)
        and closes_blank(rest, paragraph.text[blank.start..]) {
      paragraph.close_blank(blank)
      rest = rest[2..]
    } else {
      char = rest.next_char() else panic("the rest of the paragraph isn't empty")
      paragraph.add_char(char, rest)
    }
  }

  paragraph.end_line()
  paragraph
}

fn Paragraph.end_line(edit self) {
  if ends_like_prose(@text) { @last_stop = @text.size }
  if @direct_answer() is some(blank) { @answers.add(blank.start) }
}

fn Paragraph.add_line_break(edit self, above: Line, below: Line) {
  if @is_at_full_stop() or (@direct_answer() is not none and starts_sentence(below.text)) {
    @add_gap(:full_stop, width: 1, is_line_break: true)
  } else if @open_blank is none {
    if @may_have_answered(above) { @open_answer = @text.size }
    is_short = above.is_short() and not below.is_indented
    @add_gap(if is_short { :short_line } else { :wrapped_line }, width: 1, is_line_break: true)
  }

  @add_space()
}

fn Paragraph.add_char(edit self, char: Char, rest: Str) {
  if char == ' ' {
    if @is_at_full_stop() and starts_sentence(rest) { @add_gap(:full_stop, width: 1) }
    return @add_space()
  }

  // Some quotes may be apostrophes, and “ opens in English but closes in German.
  may_open = char != '\'' or @text.last_bytes(1) is "" | " " | "("
  may_close = not (char is '\'' | '’' | '“' and starts_word(rest))
  may_be_stop = char is '.' | '?' | '!' and not @text.ends_with(" ") and not starts_word(rest)
  @text.push_char(char)
  if @open_blank is not none { return }
  if may_be_stop and @is_at_full_stop() { @last_stop = @text.size }
  if char == '？' or (char == '?' and not starts_word(rest)) { @end_question() }
  if may_close and edit @open_asides.get(char) is some(starts) and starts.pop() is some(start) {
    @withdraw_stops(after: start)
  } else if may_open and closer_of(char) is some(closer) {
    @open_asides.get_or_insert(closer, []).push(@text.size)
  } else if char is '。' | '？' | '！' {
    @add_gap(:full_stop, width: 0)
  }
}

// A question on the line below an answer is a sentence of its own, whatever it starts with. If that
// answer was in doubt and this question has a blank, they may be one wrapped sentence.
fn Paragraph.end_question(edit self) {
  @last_question = @text.size
  (some(at), some(blank)) = (@open_answer.take(), @blanks.last()) else return
  answer = @blanks[@blanks.partition_point(it => it.start < at) - 1]
  if @answers.has(answer.start) or blank == answer {
    @gaps[@gaps.partition_point(gap => gap.at < at)].kind = :full_stop
  }
}

table closer_of(opener: Char) -> Char? {
  '('  => ')'
  '['  => ']'
  '（' => '）'
  '「' => '」'
  '『' => '』'
  '"'  => '"'
  '\'' => '\''
  '“'  => '”'
  '‘'  => '’'
  '„'  => '“'
  '«'  => '»'
  else => none
}

// The stops inside brackets or quotes don't end a sentence. That's only known when they close, so
// that a stray one, as in "[0, 1)", doesn't join the rest of its paragraph.
fn Paragraph.withdraw_stops(edit self, after: Int) {
  if @last_question > after { @last_question = 0 }
  for gap in @gaps.split_off(@gaps.partition_point(gap => gap.at < after)) {
    if gap.kind != :full_stop {
      @gaps.push(gap)
    } else if gap.is_line_break {
      @gaps.push(Gap { ..gap, kind: :wrapped_line })
    }
  }
}

fn Paragraph.add_space(edit self) {
  if @open_blank is some(blank) and blank.start == @text.size { return }
  @text.push(' ')
}

fn Paragraph.add_gap(edit self, kind: GapKind, width: Int, is_line_break: Bool = false) {
  if kind == :full_stop { (@last_stop, @open_answer) = (@text.size, none) }
  @gaps.push(Gap { at: @text.size, resumes: @text.size + width, kind, is_line_break })
}

fn Paragraph.open_blank_on(edit self, line: Line) {
  @abandon_open_blank()
  @open_blank = Blank { start: @text.size, end: @text.size, line: line.number }
}

fn Paragraph.close_blank(edit self, blank: Blank) {
  @open_blank = none
  @text.truncate(blank.start + @text[blank.start..].trim_end().size)
  if @text[blank.start..].is_blank() {
    @problems.push(Problem { line: blank.line, message: "this blank is empty" })
  } else {
    @blanks.push(Blank { ..blank, end: @text.size })
  }
}

fn Paragraph.abandon_open_blank(edit self) {
  blank = @open_blank.take() else return
  @problems.push(Problem { line: blank.line, message: `this {{ has no }}` })
}

// Whether the text so far could be a whole sentence. A stop inside a blank doesn't count, since it
// belongs to the answer.
fn Paragraph.is_at_full_stop(self) -> Bool {
  if @open_blank is not none { return false }
  closed = without_closers(@text)
  if @blanks.last() is some(blank) and blank.end >= closed.size { return false }
  if closed.ends_with("?") or closed.ends_with("!") { return true }
  before = closed.strip_suffix(".") else return false
  if @blanks.last() is some(blank) and blank.end == before.size { return true }
  (_, word) = unicode.split_suffix_where(before, char => unicode.is_letter(char))
  not (before.ends_with(".") or word.char_count() == 1 or abbreviations.has(word.lower_ascii()))
}

// The blank that the text so far ends in, if only signs stand between that and a question.
fn Paragraph.direct_answer(self) -> Blank? {
  (some(blank), none) = (@blanks.last(), @open_blank) else return none
  (question, _) = unicode.split_suffix_where(
    @text[..blank.start],
    char => not is_letter_or_digit(char) and char is not '?' | '？' | '`',
  )
  is_answer = is_only_a_stop(without_closers(@text[blank.end..])) and is_question(question)
  if is_answer { blank } else { none }
}

// Whether the line that has just ended is such an answer, or reads like "Who signs? The {{boss}}".
fn Paragraph.may_have_answered(self, line: Line) -> Bool {
  blank = @blanks.last() else return false
  line_start = @gaps.last_where(gap => gap.is_line_break)?.at else 0
  is_in_line = line.is_short() and line_start < @last_question <= blank.start
  @direct_answer() is not none or (is_in_line and not has_word(@text[blank.end..]))
}

// The gaps at which sentences do end, including the end of the paragraph.
fn Paragraph.ends(self) -> List<Gap> {
  var ends = List<Gap>(), line_breaks = List<Gap>()
  for gap in @gaps + [Gap { at: @text.size, resumes: @text.size, kind: :full_stop }] {
    // Short lines with no stop after them are separate facts, as in a list without bullets.
    if gap.kind != :full_stop and not (gap.kind == :short_line and gap.at >= @last_stop) {
      line_breaks.push(gap)
      continue
    }

    start = ends.last()?.at else 0
    is_list = line_breaks.size >= most_in_a_sentence
      and @blanks.count(blank => start <= blank.start < gap.at) > most_in_a_sentence
    if is_list { ends.extend(line_breaks) }
    line_breaks.clear()
    ends.push(gap)
  }

  ends
}

fn Paragraph.sentences(self) -> List<Sentence> {
  var found = List<Sentence>(), start = 0, lead_start: Int? = none, starts_line = true
  for end in @ends() {
    sentence = @sentence(start, end.at)
    if lead_start is some(from) and @belongs_to(found[found.size - 1], sentence, starts_line) {
      found[found.size - 1] = @sentence(from, end.at)
      lead_start = none
    } else if not sentence.text.is_empty() {
      found.push(sentence)
      lead_start = if sentence.is_lone() { none } else { start }
    }

    (start, starts_line) = (end.resumes, end.is_line_break)
  }

  found
}

// Whether the sentence is to be asked with the one before it, as in "Who signs? {{Ann}}",
// "Who signs? → {{Ann}}" and "Who signs? The {{boss}}".
fn Paragraph.belongs_to(self, lead: Sentence, sentence: Sentence, starts_line: Bool) -> Bool {
  (some(first), some(last)) = (sentence.blanks.first(), sentence.blanks.last()) else return false
  text = sentence.text

  // Signs may be all that's asked, as in "♠ {{spades}}" and then "♣ {{clubs}}".
  is_among_signs = first == last and not sentence.has_words() and lead.has_words()
  starts_with_answer =
    @answers.has(sentence.start + first.start) and not has_word(text[..first.start])
  ends_with_answer = not starts_line
    and is_question(without_closers(lead.text))
    and not has_question_mark(text)
    and last.end >= without_closers(text).size
  sentence.is_lone() or is_among_signs or starts_with_answer or ends_with_answer
}

fn Paragraph.sentence(self, start: Int, end: Int) -> Sentence {
  text = @text[start..end].trim_start()
  offset = end - text.size
  first = @blanks.partition_point(blank => blank.start < start)
  last = @blanks.partition_point(blank => blank.start < end)
  blanks =
    @blanks[first..last].map(it => Blank { ..it, start: it.start - offset, end: it.end - offset })
  Sentence { text, blanks, start: offset }
}

fn Line.is_short(self) -> Bool { unicode.display_width(@text) < wrapped_line_columns }

// Whether the line looks as if it ran out of room in the middle of a sentence.
pub fn Line.is_broken_off(self) -> Bool { not @is_short() and not ends_like_prose(@text) }

// A phrase may hold braces of its own, as {{map[string]struct{}}} does.
fn closes_blank(rest: Str, phrase: Str) -> Bool {
  rest.starts_with("}}") and not (rest.starts_with("}}}") and phrase.count(`{`) > phrase.count("}"))
}

// Whether the line opens a blank outside `code`, which may have begun in the text above it.
pub fn has_blank(line: Str, above: Str = "") -> Bool {
  if not line.contains(`{{`) { return false }
  lines = [Line { number: 1, text: above.replace("\n", " ") }, Line { number: 2, text: line }]
  paragraph = Paragraph(lines)
  paragraph.open_blank?.line == 2 or paragraph.blanks.any(blank => blank.line == 2)
}

pub fn ends_in_open_blank(lines: [Line]) -> Bool { Paragraph(lines).open_blank is not none }
