// Plays a learner who edits notes and studies in any order, and checks the rules from their side.
// The learner knows which blank is which, and the deck has to work that out from the text.
import ./cards { Happening }
import ./deck { Deck }
import ./helpers { day, marks_in }
import ./schedule { Grade }

type Topic = Int where 0 <= it < 3
type Side = Int where 0 <= it < 2
type Limit = Int where 0 <= it <= 3

type Step =
  | reword(Topic)
  | move(Topic)
  | cut_or_paste(Topic)
  | change_answer(Topic, Side)
  | mark_or_unmark(Topic, Side)
  | set_limit(Limit)
  | look_and_quit
  | answer_one(Grade)
  | answer_all(Grade)
  | sleep
  | vacation

// `grades` are the answers that were given since the blank's own answer last changed.
data Blank { version: Int = 0, is_marked: Bool = true, grades: List<Grade> = [] }

data Sentence {
  blanks: [Blank; 2] = [Blank {}, Blank {}],
  is_reworded: Bool = false,
  is_moved: Bool = false,
  is_cut: Bool = false,
  asked_today: Side? = none,
}

type Learner {
  deck: Deck = Deck(),
  sentences: [Sentence; 3] = [Sentence {}, Sentence {}, Sentence {}],
  today: Int = 0,
  limit: Int = 10,
  new_today: Set<Text> = Set(),
}

const subjects = ["Billing invoices nightly", "Search ranks pages", "Mobile apps sync"]

fn Learner.answer_of(self, topic: Topic, side: Side) -> Text {
  "t{topic}s{side}v{@sentences[topic].blanks[side].version}"
}

fn Learner.file(self, is_moved: Bool) -> Text {
  var text = ""
  for topic, sentence in @sentences {
    if sentence.is_cut or sentence.is_moved != is_moved { continue }
    phrases = List.filled_by(2, side => {
      answer = @answer_of(topic, side)
      if sentence.blanks[side].is_marked { "<{answer}>" } else { answer }
    })

    text.add(
      if sentence.is_reworded {
        "On {phrases[1]}, {subjects[topic]} through {phrases[0]}.\n"
      } else {
        "{subjects[topic]} with {phrases[0]} on {phrases[1]}.\n"
      }
    )
  }

  text
}

// Returns false if there was nothing to ask.
fn Learner.take_card(edit self, grade: Grade?) -> ignorable Bool {
  _ = @deck.spread_backlog(day(@today))
  id = @deck.queue(day(@today)).first() else return false
  card = copy @deck.cards[id]
  expect @deck.ask(id, day(@today))

  topic = Int(card.mark.answer[1] - '0')
  side = Int(card.mark.answer[3] - '0')
  edit sentence = @sentences[topic]
  expect (sentence.asked_today else side) == side
  sentence.asked_today = side
  if sentence.blanks[side].grades.is_empty() and @new_today.add(card.mark.answer) {
    expect @new_today.size <= @limit
  }

  if grade is some(given) {
    expect @deck.answer(id, card, given, day(@today))
    sentence.blanks[side].grades.push(given)
  }

  true
}

fn Learner.pass_days(edit self, days: Int) {
  @today += days
  @new_today.clear()
  for edit sentence in @sentences { sentence.asked_today = none }
}

fn Learner.take_step(edit self, step: Step) {
  match step {
    :reword(topic) => @sentences[topic].is_reworded = not @sentences[topic].is_reworded
    :move(topic) => @sentences[topic].is_moved = not @sentences[topic].is_moved
    :cut_or_paste(topic) => @sentences[topic].is_cut = not @sentences[topic].is_cut
    :change_answer(topic, side) => {
      edit blank = @sentences[topic].blanks[side]
      blank = Blank { version: blank.version + 1, is_marked: blank.is_marked }
    }
    :mark_or_unmark(topic, side) => {
      edit blank = @sentences[topic].blanks[side]
      blank.is_marked = not blank.is_marked
    }
    :set_limit(limit) => {
      @limit = limit
      @deck.set_new_per_day(limit)
    }
    :look_and_quit => @take_card(none)
    :answer_one(grade) => @take_card(grade)
    :answer_all(grade) => while @take_card(grade) {}
    :sleep => @pass_days(1)
    :vacation => @pass_days(30)
  }

  _ = @deck.follow_notes(marks_in(@file(false), @file(true)), day(@today))
}

// Each blank in the notes has one card, with just the answers that the learner gave it.
fn Learner.check_histories(self) {
  for topic, sentence in @sentences {
    for side, blank in sentence.blanks {
      answer = @answer_of(topic, side)
      found = @deck.cards.values().filter(card => card.is_in_notes and card.mark.answer == answer)
      expect found.size == if blank.is_marked and not sentence.is_cut { 1 } else { 0 }
      card = found.first() else continue
      start =
        card.history.find_last_where(event => event.what is :restarted).map(at => at + 1) else 0
      expect card.history[start..].map(event => event.what)
        == blank.grades.map(grade => Happening.answered(grade))
      expect (card.progress.state is :new) == blank.grades.is_empty()
    }
  }
}

test "the rules hold through any edits and sessions" (limit: Limit, steps: List<Step>) {
  var learner = Learner {}
  learner.take_step(:set_limit(limit))
  for step in steps {
    learner.take_step(step)
    learner.check_histories()
  }
}
