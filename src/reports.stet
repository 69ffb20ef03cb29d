// The text that commands print.
import printf
import time { Date }
import unicode
import zone
import ./cards { Card, Happening }
import ./contexts
import ./deck { Changes, Deck }
import ./forecast { Workload }
import ./marks { Mark }

const prompt_columns = 60
const context_columns = 24
const bar_columns = 40

// Notes may come from other people, so a terminal mustn't act on what's in them.
pub fn printable(text: Str) -> Text {
  text.lines().map(line => printf.replace_control_chars(line.replace("\t", "    "))).join("\n")
}

fn one_line(text: Str) -> Text { printable(text.words().list().join(" ")) }

// Returns none if the mark has no context.
pub fn context_line(mark: Mark) -> Text? {
  parts = mark.shown_context()
  if parts.is_empty() { none } else { one_line(parts.join(contexts.separator)) }
}

// The prompt, after the last part of its context.
fn short_question(mark: Mark) -> Text {
  prompt = unicode.truncate(one_line(mark.prompt), prompt_columns)
  parts = mark.shown_context()
  last = parts.last() else return prompt
  unicode.truncate(one_line(last), context_columns) + contexts.separator + prompt
}

// Returns none if nothing changed.
pub fn changes(counts: Changes) -> Text? {
  parts = [
    (counts.added, "added"),
    (counts.reworded, "reworded"),
    (counts.restarted, "restarted with a new answer"),
    (counts.gone, "gone"),
    (counts.returned, "back again"),
  ].filter(((count, _)) => count > 0)
  if parts.is_empty() { return none }
  "Cards in the notes: {parts.map(((count, what)) => "{count} {what}").join(", ")}."
}

// The cards in the order of the notes.
pub fn list(deck: Deck, today: Date) -> Text {
  var rows: List<List<Text>> = [["ID", "Due", "Where", "Question"]]
  for id in deck.in_reading_order() {
    card = deck.cards[id]
    rows.push([
      "{id}",
      status(card, today),
      one_line("{card.mark.place}"),
      short_question(card.mark),
    ])
  }

  unicode.format_table(rows, [:right, :left, :left, :left])
}

// One card in full, with its history.
pub fn details(card: Card, today: Date) -> Text {
  var text = "Where:    {one_line("{card.mark.place}")}\n"
  if context_line(card.mark) is some(line) { text.add("Under:    {line}\n") }
  text += """
    Question: {printable(card.mark.prompt)}
    Answer:   {printable(card.mark.answer)}
    Due:      {status(card, today)}

    """
  for event in card.history { text.add("{event.date}  {happening(event.what)}\n") }
  text
}

fn happening(what: Happening) -> Text {
  match what {
    :answered(grade) => grade.name
    :restarted => "restarted with a new answer"
    :resumed => "resumed"
    :undone => "taken back"
  }
}

fn status(card: Card, today: Date) -> Text {
  if not card.is_in_notes { return "gone from the notes" }
  match card.due_date(today) {
    none => if card.progress.state is :new { "new" } else { "suspended" }
    some(date) if date < today => "overdue"
    some(date) => if date == today { "today" } else { "{date}" }
  }
}

// A row for each day, with a bar of # for its reviews and + for its new cards.
pub fn forecast(workloads: [Workload]) -> Text {
  busiest = workloads.map(day => day.reviews + day.new_cards).max() else 0
  cards_per_column = max(busiest.ceil_div(bar_columns), 1)
  var rows: List<List<Text>> = [["Day", "Reviews", "New", ""]]
  for day in workloads {
    rows.push([
      zone.format("%a %Y-%m-%d", day.date.start_of_day()),
      "{day.reviews}",
      "{day.new_cards}",
      "#".repeat(day.reviews.ceil_div(cards_per_column))
        + "+".repeat(day.new_cards.ceil_div(cards_per_column)),
    ])
  }

  unicode.format_table(rows, [:left, :right, :right, :left])
    + "This supposes that you review every day, and answer every card \"good\".\n"
}
