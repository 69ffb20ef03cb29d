// Splits a paragraph into sentences, and finds the {{blanks}} in them.
//
// In doubt a sentence goes on. Joining two only keeps more blanks apart, while cutting one in two
// would let its blanks be asked on the same day.
import unicode
import ./contexts { cover }
import ./prose {
  code_span, ends_like_prose, has_word, is_only_a_stop, starts_sentence, starts_word,
  without_closers, without_emphasis,
}
import ./replies { Replies }

// A line of a paragraph, trimmed and with single spaces.
pub data Line { number: Int, text: Text, is_indented: Bool = false }

// A marked phrase. `start` and `end` are offsets in the text that holds it.
pub data Blank { start: Int, end: Int, line: Int }

// `text` has no braces around its blanks, so marking another phrase leaves it the same. `start`
// is its offset in its paragraph.
pub data Sentence { text: Text, blanks: List<Blank>, start: Int = 0 }

// Puts a paragraph's sentences back together.
pub fn joined(sentences: [Sentence]) -> Sentence {
  var whole = Sentence { text: "", blanks: [] }
  for Sentence { text, blanks, start } in sentences {
    whole.text.add(" ".repeat(start - whole.text.size) + text)
    for it in blanks {
      whole.blanks.push(Blank { ..it, start: start + it.start, end: start + it.end })
    }
  }

  whole
}

// The text with all its blanks hidden, as a context shows it.
pub fn Sentence.covered(self) -> Text {
  var shown = "", end = 0
  for blank in @blanks {
    shown.add("{@text[end..blank.start]}{cover}")
    end = blank.end
  }

  shown + @text[end..]
}

// Whether hiding a blank leaves its card nothing to show, with this text before and after it.
pub fn stands_alone(before: Str, after: Str) -> Bool {
  without_emphasis(before).is_empty() and is_only_a_stop(after)
}

fn Sentence.is_lone(self) -> Bool {
  @blanks.any(blank => stands_alone(@text[..blank.start], @text[blank.end..]))
}

// Whether it has more than signs around its blanks.
fn Sentence.has_words(self) -> Bool { has_word(@covered()) }

pub data Problem { line: Int, message: Text }

// A place where a sentence may end. `resumes` is where the next one would start.
data Gap { at: Int, resumes: Int, kind: GapKind, is_line_break: Bool = false }
type GapKind = full_stop | short_line | wrapped_line

// A paragraph as far as it has been read, without its braces.
type Paragraph {
  text: Text = "",
  blanks: List<Blank> = [],
  gaps: List<Gap> = [],
  last_stop: Int = 0,  // where the last thing that looks like the end of prose is
  replies: Replies = Replies(),
  open_blank: Blank? = none,
  open_asides: Map<Char, List<Int>> = Map(),  // by their closing bracket or quote, where they began
  problems: List<Problem> = [],
}

// A line that's shorter than this wasn't broken for lack of room.
const wrapped_line_columns = 60

// Text that runs over more lines than this, with more blanks too, is a list and not a sentence.
const most_in_a_sentence = 10

const abbreviations = Set.of(
  """
    al approx apr aug ave ca cf co corp dec dept dr eg eq esp est etc excl ext feb fig fri gen govt
    ie inc incl jan jr jul jun lt ltd mar max min mon mr mrs ms mt no nov nr oct ph pp prof ref
    resp rev sat sec sep sept sr st sun thu tue ver viz vol vs wed
    """.words()
    .map(word => "{word}")
)

// Returns all of the paragraph's sentences, and adds any malformed blanks to `problems`.
pub fn split(lines: [Line], edit problems: List<Problem>) -> List<Sentence> {
  var paragraph = Paragraph(lines)
  paragraph.abandon_open_blank()
  problems.extend(paragraph.problems)
  paragraph.sentences()
}

fn Paragraph.new(lines: [Line]) -> Paragraph {
  source = lines.map(line => copy line.text).join("\n")
  var paragraph = Paragraph {}, rest: Str = source, index = 0
  while not rest.is_empty() {
    if rest.starts_with("\n") {
      paragraph.add_line_break(lines[index], lines[index + 1])
      index += 1
      rest = rest[1..]
    } else if code_span(rest) is some(code) {
      paragraph.text.add(code.replace("\n", " "))
      index += code.count("\n")
      rest = rest[code.size..]
    } else if rest.starts_with(`{{`) {
      paragraph.open_blank_on(lines[index])
      rest = rest[2..].trim_start_chars(" ")
    } else if paragraph.open_blank is some(blank)
        and closes_blank(rest, paragraph.text[blank.start..]) {
      paragraph.close_blank(blank)
      rest = rest[2..]
    } else {
      char = rest.next_char() else panic("the rest of the paragraph isn't empty")
      paragraph.add_char(char, rest)
    }
  }

  paragraph.end_line()
  paragraph
}

// Returns whether the line ends in a direct reply to a question.
fn Paragraph.end_line(edit self) -> ignorable Bool {
  if ends_like_prose(@text) { @last_stop = @text.size }
  @open_blank is none and @blanks.last() is some(blank) and @replies.end_line(@text, blank)
}

fn Paragraph.add_line_break(edit self, above: Line, below: Line) {
  ends_in_reply = @end_line()
  if @is_at_full_stop() or (ends_in_reply and starts_sentence(below.text)) {
    @add_gap(:full_stop, width: 1, is_line_break: true)
  } else if @open_blank is none {
    is_short = above.is_short()
    if @blanks.last() is some(blank) {
      line_start = @gaps.last_where(gap => gap.is_line_break)?.at else 0
      @replies.break_line(@text, blank, line_start, is_short)
    }

    kind = if is_short and not below.is_indented { GapKind.short_line } else { :wrapped_line }
    @add_gap(kind, width: 1, is_line_break: true)
  }

  @add_space()
}

fn Paragraph.add_char(edit self, char: Char, rest: Str) {
  if char == ' ' {
    if @is_at_full_stop() and starts_sentence(rest) { @add_gap(:full_stop, width: 1) }
    return @add_space()
  }

  // Some quotes may be apostrophes, and “ opens in English but closes in German.
  may_open = char != '\'' or @text.last_bytes(1) is "" | " " | "("
  may_close = not (char is '\'' | '’' | '“' and starts_word(rest))
  may_be_stop = char is '.' | '?' | '!' and not @text.ends_with(" ") and not starts_word(rest)
  @text.push_char(char)
  if @open_blank is not none { return }
  if may_be_stop and @is_at_full_stop() { @last_stop = @text.size }
  if char == '？' or (char == '?' and not starts_word(rest)) { @end_question() }
  if may_close and edit @open_asides.get(char) is some(starts) and starts.pop() is some(start) {
    @withdraw_stops(after: start)
    @replies.end_aside(start)
  } else if may_open and closer_of(char) is some(closer) {
    @open_asides.get_or_insert(closer, []).push(@text.size)
  } else if char is '。' | '？' | '！' {
    @add_gap(:full_stop, width: 0)
  }
}

fn Paragraph.end_question(edit self) {
  reply_end = @replies.end_question(@text.size, copy @blanks.last()) else return
  @gaps[@gaps.partition_point(gap => gap.at < reply_end)].kind = :full_stop
}

table closer_of(opener: Char) -> Char? {
  '('  => ')'
  '['  => ']'
  '（' => '）'
  '「' => '」'
  '『' => '』'
  '"'  => '"'
  '\'' => '\''
  '“'  => '”'
  '‘'  => '’'
  '„'  => '“'
  '«'  => '»'
  else => none
}

// The stops inside brackets or quotes don't end a sentence. That's only known when they close, so
// that a stray one, as in "[0, 1)", doesn't join the rest of its paragraph.
fn Paragraph.withdraw_stops(edit self, after: Int) {
  for gap in @gaps.split_off(@gaps.partition_point(gap => gap.at < after)) {
    if gap.kind != :full_stop {
      @gaps.push(gap)
    } else if gap.is_line_break {
      @gaps.push(Gap { ..gap, kind: :wrapped_line })
    }
  }
}

fn Paragraph.add_space(edit self) {
  if @open_blank is some(blank) and blank.start == @text.size { return }
  @text.push(' ')
}

fn Paragraph.add_gap(edit self, kind: GapKind, width: Int, is_line_break: Bool = false) {
  if kind == :full_stop {
    @last_stop = @text.size
    @replies.end_sentence()
  }

  @gaps.push(Gap { at: @text.size, resumes: @text.size + width, kind, is_line_break })
}

fn Paragraph.open_blank_on(edit self, line: Line) {
  @abandon_open_blank()
  @open_blank = Blank { start: @text.size, end: @text.size, line: line.number }
}

fn Paragraph.close_blank(edit self, blank: Blank) {
  @open_blank = none
  @text.truncate(blank.start + @text[blank.start..].trim_end().size)
  if @text[blank.start..].is_blank() {
    @problems.push(Problem { line: blank.line, message: "this blank is empty" })
  } else {
    @blanks.push(Blank { ..blank, end: @text.size })
  }
}

fn Paragraph.abandon_open_blank(edit self) {
  blank = @open_blank.take() else return
  @problems.push(Problem { line: blank.line, message: `this {{ has no }}` })
}

// Whether the text so far could be a whole sentence. A stop inside a blank doesn't count, since it
// belongs to the answer.
fn Paragraph.is_at_full_stop(self) -> Bool {
  if @open_blank is not none { return false }
  closed = without_closers(@text)
  if @blanks.last() is some(blank) and blank.end >= closed.size { return false }
  if closed.ends_with("?") or closed.ends_with("!") { return true }
  before = closed.strip_suffix(".") else return false
  if @blanks.last() is some(blank) and blank.end == before.size { return true }
  (_, word) = unicode.split_suffix_where(before, char => unicode.is_letter(char))
  not (before.ends_with(".") or word.char_count() == 1 or abbreviations.has(word.lower_ascii()))
}

// The gaps at which sentences do end, including the end of the paragraph.
fn Paragraph.ends(self) -> List<Gap> {
  var ends = List<Gap>(), line_breaks = List<Gap>()
  for gap in @gaps + [Gap { at: @text.size, resumes: @text.size, kind: :full_stop }] {
    // Short lines with no stop after them are separate facts, as in a list without bullets.
    if gap.kind != :full_stop and not (gap.kind == :short_line and gap.at >= @last_stop) {
      line_breaks.push(gap)
      continue
    }

    start = ends.last()?.at else 0
    is_list = line_breaks.size >= most_in_a_sentence
      and @blanks.count(blank => start <= blank.start < gap.at) > most_in_a_sentence
    if is_list { ends.extend(line_breaks) }
    line_breaks.clear()
    ends.push(gap)
  }

  ends
}

fn Paragraph.sentences(self) -> List<Sentence> {
  var found = List<Sentence>(), start = 0, lead_start: Int? = none, starts_line = true
  for end in @ends() {
    sentence = @sentence(start, end.at)
    if lead_start is some(from) and @belongs_to(found[found.size - 1], sentence, starts_line) {
      found[found.size - 1] = @sentence(from, end.at)
      lead_start = none
    } else if not sentence.text.is_empty() {
      found.push(sentence)
      lead_start = if sentence.is_lone() { none } else { start }
    }

    (start, starts_line) = (end.resumes, end.is_line_break)
  }

  found
}

// Whether the sentence is to be asked with the one before it, because it has no words of its own or
// is a reply.
fn Paragraph.belongs_to(self, lead: Sentence, sentence: Sentence, starts_line: Bool) -> Bool {
  // Signs may be all that's asked, as in "♠ {{spades}}" and then "♣ {{clubs}}".
  is_among_signs = sentence.blanks.size == 1 and not sentence.has_words() and lead.has_words()
  sentence.is_lone() or is_among_signs or @replies.has_reply_to(lead, sentence, starts_line)
}

fn Paragraph.sentence(self, start: Int, end: Int) -> Sentence {
  text = @text[start..end].trim_start()
  offset = end - text.size
  first = @blanks.partition_point(blank => blank.start < start)
  last = @blanks.partition_point(blank => blank.start < end)
  blanks =
    @blanks[first..last].map(it => Blank { ..it, start: it.start - offset, end: it.end - offset })
  Sentence { text, blanks, start: offset }
}

fn Line.is_short(self) -> Bool { unicode.display_width(@text) < wrapped_line_columns }

// Whether the line looks as if it ran out of room in the middle of a sentence.
pub fn Line.is_broken_off(self) -> Bool { not @is_short() and not ends_like_prose(@text) }

// A phrase may hold braces of its own, as {{map[string]struct{}}} does.
fn closes_blank(rest: Str, phrase: Str) -> Bool {
  rest.starts_with("}}") and not (rest.starts_with("}}}") and phrase.count(`{`) > phrase.count("}"))
}

// Whether the line opens a blank outside `code`, which may have begun in the text above it.
pub fn has_blank(line: Str, above: Str = "") -> Bool {
  if not line.contains(`{{`) { return false }
  lines = [Line { number: 1, text: above.replace("\n", " ") }, Line { number: 2, text: line }]
  paragraph = Paragraph(lines)
  paragraph.open_blank?.line == 2 or paragraph.blanks.any(blank => blank.line == 2)
}

pub fn ends_in_open_blank(lines: [Line]) -> Bool { Paragraph(lines).open_blank is not none }
