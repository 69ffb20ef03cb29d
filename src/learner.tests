// Plays a learner who edits notes and studies in any order, and checks the rules from their side.
// The learner knows which blank is which, and the deck has to work that out from the text.
import ./cards { Card, Event, Id }
import ./deck { Deck }
import ./helpers { day, notes_in }
import ./schedule { Grade, Progress }

type Topic = Int where 0 <= it < 3
type Side = Int where 0 <= it < 2
type Limit = Int where 0 <= it <= 3

// The ways to write a fact. @ is its subject, and 0 and 1 are its blanks. Facts in the second style
// share most of their words, and those in the last two share their whole prompt.
table Style | sides: Int | plain: Str                      | reworded: Str {
  unrelated | 2          | "@ with 0 on 1."                | "On 1, @ through 0."
  alike     | 2          | "Our team's @ job runs 0 in 1." | "In 1, our team runs 0 for the @ job."
  question  | 1          | "Q: Who owns it?\nA: 0"         | "Q: Who owns this one?\nA: 0"
  label     | 1          | "Port: 0"                       | "The port is 0"
}

const subjects = ["Billing invoices nightly", "Search ranks pages", "Mobile apps sync"]

// Edits pile up until a step runs a command.
type Step =
  | reword(Topic)
  | move(Topic)
  | cut_or_paste(Topic)
  | change_answer(Topic, Side)
  | mark_or_unmark(Topic, Side)
  | list
  | set_limit(Limit)
  | look_and_quit
  | answer_one(Grade)
  | answer_all(Grade)
  | undo
  | sleep
  | vacation

// How a blank stands in the notes.
data Spot { is_reworded: Bool, is_moved: Bool, version: Int }

data Blank {
  version: Int = 0,
  is_marked: Bool = true,
  grades: List<Grade> = [],    // the answers that were given since its own answer last changed
  last_spot: Spot? = none,     // where a command last found it
  was_in_notes: Bool = false,  // at the last command
  is_in_doubt: Bool = false,   // see Learner.is_confusing
}

data Sentence {
  style: Style,
  blanks: [Blank; 2] = [Blank {}, Blank {}],
  is_reworded: Bool = false,
  is_moved: Bool = false,
  is_cut: Bool = false,
  asked_today: Side? = none,
}

// Returns none if the blank isn't in the notes.
fn Sentence.spot(self, side: Side) -> Spot? {
  if @is_cut or side >= @style.sides or not @blanks[side].is_marked { return none }
  Spot { is_reworded: @is_reworded, is_moved: @is_moved, version: @blanks[side].version }
}

// A grade that the learner gave today, and the card as it was shown.
data Given { id: Id, shown: Card, grade: Grade, topic: Topic, side: Side }

type Learner {
  deck: Deck = Deck(),
  sentences: [Sentence; 3],
  today: Int = 0,
  limit: Int = 10,
  new_today: Set<Text> = Set(),
  answers_given: Int = 0,
  undoable: List<Given> = [],
  has_edited_today: Bool = false,
}

fn Learner.new(styles: [Style; 3]) -> Learner {
  Learner {
    sentences: [
      Sentence { style: styles[0] },
      Sentence { style: styles[1] },
      Sentence { style: styles[2] },
    ],
  }
}

fn Learner.answer_of(self, topic: Topic, side: Side) -> Text {
  "t{topic}s{side}v{@sentences[topic].blanks[side].version}"
}

fn Learner.file(self, is_moved: Bool) -> Text {
  var text = ""
  for topic, sentence in @sentences {
    if sentence.is_moved != is_moved or sentence.is_cut { continue }
    if sentence.style == :question and sentence.spot(0) is none { continue }
    style = sentence.style
    for char in (if sentence.is_reworded { style.reworded } else { style.plain }).chars {
      if char.to_digit(10) is some(side) {
        answer = @answer_of(topic, side)
        text.add(
          if style != :question and sentence.blanks[side].is_marked { "<{answer}>" } else { answer }
        )
      } else {
        text.add(if char == '@' { subjects[topic] } else { "{char}" })
      }
    }

    text.add(if style.sides == 2 { "\n" } else { "\n\n" })
  }

  text
}

// Returns false if there was nothing to ask.
fn Learner.take_card(edit self, grade: Grade?) -> ignorable Bool {
  _ = @deck.spread_backlog(day(@today))
  id = @deck.queue(day(@today)).first() else return false
  card = copy @deck.cards[id]
  expect @deck.ask(id, day(@today))

  topic = Int(card.mark.answer[1] - '0')
  side = Int(card.mark.answer[3] - '0')
  edit sentence = @sentences[topic]
  expect (sentence.asked_today else side) == side
  sentence.asked_today = side
  if card.progress.state is :new
      and @new_today.add("{card.mark.answer} {sentence.blanks[side].grades.size}") {
    expect @new_today.size <= @limit
  }

  if grade is some(given) {
    expect @deck.answer(id, card, given, day(@today))
    sentence.blanks[side].grades.push(given)
    @answers_given += 1
    @undoable.push(Given { id, shown: card, grade: given, topic, side })
  }

  true
}

fn Learner.undo(edit self) {
  var expected = copy @deck.cards
  undone = @deck.undo(day(@today))
  expect undone?.id == @undoable.last()?.id and undone?.grade == @undoable.last()?.grade
  if @undoable.pop() is some(given) {
    edit card = expected[given.id]
    card.progress = given.shown.progress
    if card.progress.state is not :new { card.progress.state = :due(day(@today)) }
    card.history.push(Event { date: day(@today), what: :undone })
    if card.is_in_notes and not @has_edited_today { expect @deck.queue(day(@today)).has(given.id) }
    if card.mark.answer == @answer_of(given.topic, given.side) {
      _ = @sentences[given.topic].blanks[given.side].grades.pop()
    }
  }

  expect @deck.cards == expected
}

fn Learner.pass_days(edit self, days: Int) {
  @undoable.clear()
  @today += days
  @new_today.clear()
  @has_edited_today = false
  for edit sentence in @sentences { sentence.asked_today = none }
}

fn Learner.take_step(edit self, step: Step) {
  match step {
    :reword(topic) => @sentences[topic].is_reworded = not @sentences[topic].is_reworded
    :move(topic) => @sentences[topic].is_moved = not @sentences[topic].is_moved
    :cut_or_paste(topic) => @sentences[topic].is_cut = not @sentences[topic].is_cut
    :change_answer(topic, side) => {
      edit blank = @sentences[topic].blanks[side]
      blank = Blank { ..blank, version: blank.version + 1, grades: [], is_in_doubt: false }
    }
    :mark_or_unmark(topic, side) => {
      edit blank = @sentences[topic].blanks[side]
      blank.is_marked = not blank.is_marked
    }
    :list => @read_notes()
    :set_limit(limit) => {
      @read_notes()
      @limit = limit
      @deck.set_new_per_day(limit)
    }
    :look_and_quit => {
      @read_notes()
      @take_card(none)
    }
    :answer_one(grade) => {
      @read_notes()
      @take_card(grade)
    }
    :answer_all(grade) => {
      @read_notes()
      while @take_card(grade) {}
      @check_nothing_is_left_out()
    }
    :undo => {
      @read_notes()
      @undo()
    }
    :sleep => @pass_days(1)
    :vacation => @pass_days(30)
  }
}

// What every command starts with.
fn Learner.read_notes(edit self) {
  for topic in 0..3 {
    if @is_confusing(topic) { @sentences[topic].blanks[0].is_in_doubt = true }
  }

  for edit sentence in @sentences {
    for side in 0..2 {
      spot = sentence.spot(side)
      edit blank = sentence.blanks[side]
      if spot != blank.last_known() and not @deck.cards.is_empty() { @has_edited_today = true }
      blank.was_in_notes = spot is not none
      blank.last_spot = spot else blank.last_spot
    }
  }

  notes = notes_in(@file(false), @file(true))
  _ = @deck.follow_notes(notes.marks, notes.survey, day(@today))
  cards = @deck.cards
  @undoable = @undoable.filter(it => cards[it.id].mark.answer == it.shown.mark.answer)
  @check_histories()
}

// Where it was at the last command.
fn Blank.last_known(self) -> Spot? {
  if @was_in_notes { @last_spot } else { none }
}

// When one fact gives up a prompt and another takes it up in that file, the text is the same as if
// an answer had been changed, and README.md says that it's read that way. So the history of a fact
// that was reworded or cut in that edit is in doubt. That of one that was only moved never is.
fn Learner.is_confusing(self, topic: Topic) -> Bool {
  sentence = @sentences[topic]
  was = sentence.blanks[0].last_spot else return false
  is_same_card = was.version == sentence.blanks[0].version
  is_replaced = [0, 1, 2].any(other => @replaces(other, topic) or @replaces(topic, other))
  is_same_card and (is_replaced or @looks_shifted(topic) or @looks_traded(topic))
}

// It and another fact have each been reworded to the other's prompt, in whichever files. The text
// is the same as if their answers had traded places.
fn Learner.looks_traded(self, topic: Topic) -> Bool {
  sentence = @sentences[topic]
  sentence.is_just_reworded() and @sentences.any(it => {
    it.style == sentence.style and it.is_just_reworded() and it.is_reworded != sentence.is_reworded
  })
}

// Whether a fact with one blank has a new wording, and the answer that a command last found.
fn Sentence.is_just_reworded(self) -> Bool {
  (some(was), some(now)) = (@blanks[0].last_spot, @spot(0)) else return false
  @style.sides == 1 and now.is_reworded != was.is_reworded and now.version == was.version
}

// It was reworded to an edited neighbor's prompt, and another edited fact now has its own. If it
// had been cut, the neighbor may be any outdated card that the deck has kept.
fn Learner.looks_shifted(self, topic: Topic) -> Bool {
  sentence = @sentences[topic]
  (some(was), some(now)) = (sentence.blanks[0].last_spot, sentence.spot(0)) else return false
  if sentence.style.sides > 1 or now.is_reworded == was.is_reworded { return false }
  edited = @sentences.filter(it => it.style == sentence.style and not it.is_as_it_was())
  had_neighbor = not sentence.blanks[0].was_in_notes
    or edited.any(it => is_in(it.blanks[0].last_known(), Spot {
      ..was,
      is_reworded: now.is_reworded,
    }))

  had_neighbor and edited.any(it => is_in(it.spot(0), Spot { ..now, is_reworded: was.is_reworded }))
}

fn Learner.replaces(self, arriving: Topic, leaving: Topic) -> Bool {
  (comer, goer) = (@sentences[arriving], @sentences[leaving])
  if arriving == leaving or comer.style != goer.style or comer.style.sides > 1 { return false }
  now = comer.spot(0) else return false
  was = goer.blanks[0].last_spot else return false
  if now.is_reworded != was.is_reworded or comer.is_as_it_was() or goer.is_as_it_was() {
    return false
  }

  has_arrived = not is_in(comer.blanks[0].last_known(), now)
  has_left = not is_in(goer.spot(0), was)
  has_arrived
    and has_left
    and now.is_moved == was.is_moved
    and (goer.blanks[0].was_in_notes or not @is_common(comer.style, now))
}

// Whether the spots have one wording and one file.
fn is_in(spot: Spot?, place: Spot) -> Bool {
  spot is some(it) and it.is_reworded == place.is_reworded and it.is_moved == place.is_moved
}

// Whether a fact with one blank is in the notes as a command last found it, in whichever file. One
// that's cut before it's answered is forgotten, and comes back as a stranger.
fn Sentence.is_as_it_was(self) -> Bool {
  blank = @blanks[0]
  (blank.was_in_notes or not (blank.grades.is_empty() or blank.is_in_doubt))
    and @spot(0) is some(now)
    and blank.last_spot is some(was)
    and (now.is_reworded, now.version) == (was.is_reworded, was.version)
}

// Whether several facts have this prompt, or had it at the last command.
fn Learner.is_common(self, style: Style, spot: Spot) -> Bool {
  alike = @sentences.filter(it => it.style == style)
  alike.count(it => it.spot(0)?.is_reworded == spot.is_reworded) > 1
    or alike.count(it => it.blanks[0].last_known()?.is_reworded == spot.is_reworded) > 1
}

fn Learner.cards_of(self, topic: Topic, side: Side) -> List<Card> {
  answer = @answer_of(topic, side)
  @deck.cards.values().filter(card => card.is_in_notes and card.mark.answer == answer)
}

// Each blank in the notes has one card, with just the answers that the learner gave it.
fn Learner.check_histories(self) {
  events = @deck.cards.values().flat_map(card => copy card.history)
  expect events.count(event => event.what is :answered(_)) == @answers_given
  for topic, sentence in @sentences {
    for side, blank in sentence.blanks {
      found = @cards_of(topic, side)
      expect found.size == if sentence.spot(side) is none { 0 } else { 1 }
      card = found.first() else continue
      start =
        card.history.find_last_where(event => event.what is :restarted).map(at => at + 1) else 0
      answers = standing_grades(card.history[start..])
      expect (card.progress.state is :new) == answers.is_empty()
      if blank.is_in_doubt {
        expect answers.size <= blank.grades.size
      } else {
        expect answers == blank.grades
      }

      // Its schedule is what those grades alone would make it.
      var replayed = Progress {}
      for grade in answers { replayed = replayed.after(grade, day(@today)) }
      expect card.progress == Progress { ..replayed, state: card.progress.state }
      expect (card.progress.state is :suspended) == (replayed.state is :suspended)
    }
  }
}

fn standing_grades(events: [Event]) -> List<Grade> {
  var grades = List<Grade>()
  for event in events {
    if event.what is :answered(grade) {
      grades.push(grade)
    } else {
      expect event.what is :undone and grades.pop() is not none
    }
  }

  grades
}

// After a whole session, a card that's still new or due is held back by one of the daily rules. On
// the day of an edit the deck may hold back more, since in doubt it takes two sentences for one.
fn Learner.check_nothing_is_left_out(self) {
  if @has_edited_today { return }
  for topic, sentence in @sentences {
    if sentence.asked_today is not none { continue }
    for card in @cards_of(topic, 0) + @cards_of(topic, 1) {
      match card.progress.state {
        :new => expect @new_today.size >= @limit
        :due(date) => expect date > day(@today)
        :suspended => {}
      }
    }
  }
}

fn Learner.take_steps(edit self, steps: [Step]) {
  for step in steps { @take_step(step) }
  @read_notes()
}

test "the rules hold through any edits and sessions" (
  styles: [Style; 3],
  limit: Limit,
  steps: List<Step>,
) {
  var learner = Learner(styles)
  learner.take_step(:set_limit(limit))
  learner.take_steps(steps)
}

test "the rules hold with a command after every edit" (limit: Limit, steps: List<Step>) {
  var learner = Learner([:unrelated; 3])
  learner.take_step(:set_limit(limit))
  for step in steps { learner.take_steps([step]) }
}

// What one edit may do to one fact.
fn edits(topic: Topic) -> List<Step> {
  each(
    [],
    [:move(topic)],
    [:reword(topic)],
    [:cut_or_paste(topic)],
    [:change_answer(topic, 0)],
    [:reword(topic), :move(topic)],
    [:change_answer(topic, 0), :move(topic)],
  )
}

test "the rules hold for every way to edit three studied facts at once" {
  var learner = Learner([each(Style.alike, :question, :label); 3])
  if each(false, true) { learner.take_step(:reword(2)) }
  learner.take_steps([:answer_all(:good), :sleep, :answer_all(:hard)])
  learner.take_steps(edits(0) + edits(1) + edits(2) + [:answer_all(:good)])
  for edit sentence in learner.sentences { sentence.is_cut = false }
  learner.take_steps([:answer_all(:good), :vacation, :answer_all(:good)])
}

test "the rules hold when grades are undone after any edit to two of the facts" {
  var learner = Learner([each(Style.alike, :question, :label); 3])
  if each(false, true) { learner.take_steps([:answer_all(:good), :vacation]) }
  learner.take_step(:answer_all(:again))
  learner.take_steps(edits(0) + edits(2) + [:undo, :undo, :answer_one(:easy), :undo, :undo, :undo])
  for edit sentence in learner.sentences { sentence.is_cut = false }
  learner.take_steps([:answer_all(:good), :sleep, :undo, :answer_all(:good)])
}
