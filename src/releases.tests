// Writes a deck as an earlier release saved it. The JSON is spelled out here, so that no change to
// the program's own types can change it.
import json

// The fields that each release saved, besides those of the first.
pub table Release | has_events: Bool | has_contexts: Bool | has_grades: Bool {
  first           | false            | false              | false
  before_contexts | true             | false              | false
  before_undo     | true             | true               | false
  before_labels   | true             | true               | true
}

// `grades` has the date and the name of each. A card with no `due` date is suspended.
pub data Studied {
  due: Text? = "2020-01-05",
  gap: Int = 4,
  ease: Int = 265,
  misses: Int = 0,
  grades: List<(Text, Text)> = [("2020-01-01", "easy")],
}

// A card that was new on day 0, and was answered then.
pub fn good_on_day_0() -> Studied {
  Studied { due: "2027-01-08", gap: 2, ease: 250, grades: [("2027-01-06", "good")] }
}

// By default it's overdue.
pub data SavedCard {
  prompt: Text,
  answer: Text,
  file: Text = "a.md",
  line: Int = 1,
  under: Text? = none,
  role: (Text, Int)? = none,     // an outline, and a position in it
  lone_in: (Text, Int)? = none,  // the text of a list, and a position in it
  studied: Studied = Studied {},
}

// The cards' ids count from 1. The first card is in the log of day 0 if it was answered then.
pub fn Release.deck(self, cards: [SavedCard], new_per_day: Int = 10) -> Text {
  saved = List.filled_by(cards.size, at => "[{at + 1},{@card(cards[at])}]")
  days = if cards[0].studied == good_on_day_0() { "\"2027-01-06\":{@log(cards[0])}" } else { "" }
  object([
    field("cards", "[{saved.join(",")}]"),
    field("next_id", "{cards.size + 1}"),
    field("new_per_day", "{new_per_day}"),
    field("days", object([days])),
  ])
}

fn Release.card(self, card: SavedCard) -> Text {
  Studied { due, gap, ease, misses, grades } = card.studied
  state = if due is some(date) { object([text_field("due", date)]) } else { `"suspended"` }
  events = grades.map(((date, grade)) => {
    object([text_field("date", date), field("what", object([text_field("answered", grade)]))])
  })

  object([
    field("mark", @mark(card)),
    `"is_in_notes":true`,
    field("progress", progress(state, gap, ease, misses)),
    field("history", "[{events.join(",")}]"),
  ])
}

fn Release.mark(self, card: SavedCard) -> Text {
  var fields: List<Text> = [
    text_field("prompt", card.prompt),
    text_field("answer", card.answer),
    text_field("sentence", card.sentence()),
    field("place", object([text_field("file", card.file), field("line", "{card.line}")])),
  ]
  if card.role is some((outline, at)) {
    fields.push(field("role", object([text_field("outline", outline), field("position", "{at}")])))
  }

  if @has_contexts {
    fields.push(field("context", "[{card.under.map(part => json.encode(part)) else ""}]"))
  }

  if @has_contexts and card.lone_in is some((list, at)) {
    fields.push(field("list", object([text_field("text", list), field("lone_at", "{at}")])))
  }

  object(fields)
}

// The log of a day on which just this card was asked. It was new, and its id is 1.
fn Release.log(self, card: SavedCard) -> Text {
  var counted: List<Text> = [`"id":1`, text_field("answer", card.answer)]
  if @has_events { counted.push(`"events":0`) }
  var fields: List<Text> = [
    field("sentences", object([field(card.sentence(), "1")])),
    field("new_cards", "[{object(counted)}]"),
  ]
  if @has_grades {
    graded = object([`"id":1`, `"grade":"good"`, field("before", progress(`"new"`, 0, 250, 0))])
    fields.push(field("grades", "[{graded}]"))
  }

  object(fields)
}

fn SavedCard.sentence(self) -> Text {
  if @lone_in is none { @prompt.replace("[...]", @answer) } else { @answer }
}

fn progress(state: Str, gap: Int, ease: Int, misses: Int) -> Text {
  "\{\"state\":{state},\"gap\":{gap},\"ease\":{ease},\"misses\":{misses}}"
}

fn object(fields: [Text]) -> Text { "\{{fields.join(",")}}" }

fn field(name: Text, value: Str) -> Text { "{json.encode(name)}:{value}" }

fn text_field(name: Text, value: Text) -> Text { field(name, json.encode(value)) }

// What the release saved on day 0, after "Use <Go>." was answered under a limit of one.
pub fn Release.after_one_answer(self) -> Text {
  card = SavedCard { prompt: "Use [...].", answer: "Go", studied: good_on_day_0() }
  @deck([card], new_per_day: 1)
}

test "the first release's deck is written byte for byte" {
  expect Release.first.after_one_answer()
    == `{"cards":[[1,{"mark":{"prompt":"Use [...].","answer":"Go","sentence":"Use Go.",`
      + `"place":{"file":"a.md","line":1}},"is_in_notes":true,"progress":{"state":{"due":`
      + `"2027-01-08"},"gap":2,"ease":250,"misses":0},"history":[{"date":"2027-01-06","what":`
      + `{"answered":"good"}}]}]],"next_id":2,"new_per_day":1,"days":{"2027-01-06":{"sentences":`
      + `{"Use Go.":1},"new_cards":[{"id":1,"answer":"Go"}]}}}`
}
