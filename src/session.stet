// Asks today's cards at the terminal. The deck is saved before each question and after each answer,
// and isn't held while the user thinks, so a session can end at any point or overlap another.
import io
import system
import ./backlog { Scope, Spread }
import ./cards { Card, Id }
import ./deck { Deck }
import ./reports { printable }
import ./schedule { Grade }
import ./store

// `left` includes this one. `spread` is the backlog that was shared out just before it, if any.
data Question { id: Id, card: Card, left: Int, spread: Spread? }

pub fn run(notes: Path, scope: Scope) {
  claim before put(question) { last next_question returned some(next) and next == question }
  claim before record(_, question, grade) {
    last put(shown) returned given and shown == question and given == grade
  }

  var answered = 0
  while next_question(notes, scope) is some(question) {
    if question.spread is some(spread) {
      say("{spread.cards} overdue cards have been spread over {spread.days} days.")
    }

    grade = put(question) else {
      say("\nStopped with {question.left.with_noun("card", "cards")} left for today.")
      return
    }

    if record(notes, question, grade) { answered += 1 }
  }

  if answered == 0 {
    say("Nothing to ask today.")
  } else {
    say("\nDone for today: {answered.with_noun("card", "cards")} answered.")
  }
}

fn next_question(notes: Path, scope: Scope) -> Question? {
  // A question is only handed out once the deck has let it in, and has been saved.
  claim if succeeds and result is some(question) {
    last Deck.ask(_, id, _, _) returned true and id == question.id and io.update_private returned _
  }

  store.change(notes, (edit deck, today) => {
    spread = if scope == :share { deck.spread_backlog(today) } else { none }
    queue = deck.queue(today, scope)
    id = queue.first() else return none
    if not deck.ask(id, today, scope) { panic("the queue only has cards that may be asked") }
    Question { id, card: deck.cards[id], left: queue.size, spread }
  })
}

// Returns none if the user stops.
fn put(question: Question) -> Grade? {
  card = question.card
  kind = if card.progress.state is :new { "new" } else { "review" }
  say("\n[{question.left} left] {printable("{card.mark.place}")} ({kind})")
  if reports.context_line(card.mark) is some(line) { say("Under: {line}") }
  say(printable(card.mark.prompt))
  _ = try read_reply("Enter shows the answer, q stops: ")
  say("Answer: {printable(card.mark.answer)}")

  choices = Grade.all.map(grade => {
    "{grade.key} {grade.name} ({card.progress.next_gap(grade)}d)"
  })

  loop {
    reply = try read_reply("{choices.join(", ")}: ")
    if Grade.all.first_where(grade => reply == grade.key or reply == grade.name) is some(grade) {
      return grade
    }

    say("Type 1, 2, 3 or 4, or q to stop.")
  }
}

// Returns whether the answer counted.
fn record(notes: Path, question: Question, grade: Grade) -> Bool {
  claim if succeeds and result {
    last Deck.answer(_, id, _, given, _) returned true and id == question.id and given == grade
  }

  claim before say(_) { io.update_private returned _ }

  recorded = store.change(notes, (edit deck, today) => {
    if deck.answer(question.id, question.card, grade, today) {
      some(deck.cards[question.id].progress)
    } else {
      none
    }
  })

  progress = recorded else {
    say("Not recorded: another run has answered or changed this card.")
    return false
  }

  if progress.state is :due(date) {
    say("Next on {date}.")
  } else {
    say("Suspended after {progress.misses} misses. Reword it, and run: cards resume {question.id}")
  }

  true
}

// Returns none for q, or at the end of the input.
fn read_reply(prompt: Str) -> Text? {
  io.write_stdout(prompt)
  line = io.read_stdin_line(system.no_limit)
  if not Terminal.is_terminal(:input) { say("") }  // Nothing has echoed the end of the line.
  reply = (try line).utf8_lossy().trim().lower_ascii()
  if reply == "q" { none } else { reply }
}

fn say(line: Str) { io.write_stdout("{line}\n") }
