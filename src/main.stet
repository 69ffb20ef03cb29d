// The command line.
import cli
import io
import system
import ./cards { Id }
import ./deck { Deck }
import ./failures { Failure }
import ./folder
import ./forecast
import ./refusals
import ./reports
import ./schedule { Today }
import ./session
import ./store

// The one call that saves the deck is the only way in which a file can change. Folders are only
// opened to be locked.
claim never uses files except [
  files.read,
  io.update_private,
  io.Folder.open_to_edit,
  io.Folder.lock,
]

claim never uses io.update_private except [store.change]

// Asks you about the phrases and questions that are marked in your notes.
data Options {
  notes: cli.File?,  // the folder of notes, if it isn't the current one
  command: Command,
}

type Command =
  | review(Review)             // ask the cards that are due today
  | undo                       // take back the last grade that you gave today
  | forecast(Forecast)         // show how many cards the coming days will have
  | list                       // list the cards, and when each is due
  | show(id: Id)               // show a card with its answer and its history
  | resume(id: Id)             // bring back a suspended card
  | limit(new_per_day: Size?)  // show or set how many new cards a day may have

data Review {
  all: Bool,  // ask the whole backlog today, even the cards that were put off to later days
}

data Forecast {
  days: forecast.Length = 14,  // how many days to show
}

Review is cli.Cli
Forecast is cli.Cli
Options is cli.Cli { notes as "--notes FOLDER", command as "COMMAND" }

// Brings the saved deck up to date with the notes, and returns it. The notes are read during this
// run's turn at the deck, so that an older reading can't replace a newer one.
fn load(notes: Path) -> (Deck, Today) {
  is_new = not folder.has_deck(notes)
  if is_new { refuse_without_cards(notes) }
  (deck, today, changes, warnings) = store.change(notes, (edit deck, today) => {
    contents = folder.read(notes)
    changes = deck.follow_notes(contents.marks, contents.survey, today)
    (copy deck, today, changes, contents.warnings)
  })

  warn(warnings)
  if is_new {
    io.print_error("Starting a new deck for these notes, with its own history and daily limit.")
  }

  if reports.changes(changes) is some(line) { io.print_error(line) }
  (deck, today)
}

// A command that's run in the wrong folder shouldn't leave a deck there.
fn refuse_without_cards(notes: Path) {
  contents = folder.read(notes)
  if not contents.marks.is_empty() { return }
  refusals.refuse_second_deck(notes)
  warn(contents.warnings)
  fail Failure { message: `no cards found. Mark a {{phrase}} in a .md or .txt file first` }
}

fn warn(warnings: [Text]) {
  for warning in warnings { io.print_error("cards: {warning}") }
}

fn run(options: Options) {
  if options.notes is some(given) { refusals.refuse_link_out(given.setting()) }
  notes: Path = options.notes?.path() else "."
  (deck, today) = load(notes)
  match options.command {
    :review(review) => session.run(notes, if review.all { :all } else { :share })
    :undo => undo(notes)
    :forecast(Forecast { days }) =>
      io.write_stdout(reports.forecast(forecast.workloads(deck, today, days)))
    :list => io.write_stdout(reports.list(deck, today))
    :show(id) => {
      card = deck.cards.get(id) else fail Failure { message: "there's no card {id}" }
      io.write_stdout(reports.details(card, today))
    }
    :resume(id) => {
      if not store.change(notes, (edit saved, date) => saved.resume(id, date)) {
        fail Failure { message: "there's no suspended card {id}" }
      }

      is_gone = deck.cards.get(id)?.is_in_notes == false
      outlook = if is_gone { "will be due when it's back in the notes" } else { "is due again" }
      io.write_stdout("Card {id} {outlook}.\n")
    }
    :limit(wanted) => {
      if wanted is some(limit) {
        store.change(notes, (edit saved, _) => saved.set_new_per_day(limit))
      }

      io.write_stdout("New cards a day: {wanted else deck.new_per_day}\n")
    }
  }
}

fn undo(notes: Path) {
  undone = store.change(notes, (edit deck, today) => deck.undo(today))
  graded = undone else fail Failure { message: "nothing to undo" }
  io.write_stdout("Took back \"{graded.grade.name}\" for card {graded.id}.\n")
}

fn main() -> u8 {
  options = cli.read<Options>("cards") catch e { return cli.report(e) }
  run(options) catch e {
    return match e {
      Failure(failure) => io.report(1, "cards: {system.unquoted_line(failure.message)}")
      io.Error { reason: :closed, .. } => 141
      io.Error(reason) => io.report(1, "cards: {reason}")
    }
  }

  0
}
