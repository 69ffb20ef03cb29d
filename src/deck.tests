import ./cards { Event }
import ./helpers { day, marks_in }
import ./schedule { Progress }

fn Deck.edit_notes(edit self, a: Str, b: Str = "", on: Int = 0) -> ignorable Changes {
  @follow_notes(marks_in(a, b), day(on))
}

// A deck whose cards have all been answered.
fn studied(a: Str, b: Str = "") -> Deck {
  var deck = Deck()
  deck.edit_notes(a, b)
  for _, edit card in deck.cards {
    card.progress = card.progress.after(:good, day(0))
    card.history.push(Event { date: day(0), what: :answered(:good) })
  }

  deck
}

// Each card in the notes, as its id and its answer, with a star if it's new.
fn Deck.summary(self) -> Text {
  @cards
    .filter((_, card) => card.is_in_notes)
    .map(
      (id, card) => "{id}={card.mark.answer}{if card.progress.state is :new { "*" } else { "" }}"
    )
    .join(" ")
}

test "moving a card keeps its history" {
  var deck = studied("We use <Go>. Ask <Ann>.\n\nQ: Port?\nA: 80")
  was = copy deck.cards[1]
  expect deck.edit_notes("Q: Port?\nA: 80\n\nAsk <Ann>.", "# New\n- We use\n  <Go>.") == Changes {}
  expect deck.summary() == "1=Go 2=Ann 3=80"
  expect "{deck.cards[1].mark.place}" == "b.md:3"
  expect deck.cards[1].history == was.history and deck.cards[1].progress == was.progress
}

test "a card that's cut now and pasted later keeps its history" {
  var deck = studied("The port is <80>.")
  expect deck.edit_notes("") == Changes { gone: 1 }
  expect deck.edit_notes("", "The port is <443>.") == Changes { added: 1 }
  expect deck.edit_notes("The port is <80>.", "The port is <443>.") == Changes { returned: 1 }
  expect deck.summary() == "1=80 2=443*"
}

test "a copy of a card is the same card" {
  var deck = studied("We use <Go>.")
  expect deck.edit_notes("We use <Go>.", "We use <Go>.") == Changes {}
  expect deck.edit_notes("", "We use <Go>.") == Changes {}
  expect deck.summary() == "1=Go"
}

test "changing an answer restarts the card, and so does changing it back" {
  var deck = studied("Use <-r>.")
  expect deck.edit_notes("Use <-R>.", on: 1) == Changes { restarted: 1 }
  expect deck.cards[1].progress == Progress {}
  expect deck.cards[1].history.last() == Event { date: day(1), what: :restarted }
  expect deck.edit_notes("", "Use <-r>.") == Changes { restarted: 1 }
  expect deck.summary() == "1=-r*"
}

test "of two cards with one prompt, only the changed one restarts" {
  var deck = studied("The port is <80>.", "The port is <22>.")
  deck.edit_notes("The port is <80>.", "The port is <23>.")
  expect deck.summary() == "1=80 2=23*"
}

test "two answers that trade places both restart" {
  var deck = studied("Staging runs in <Ohio>. Production runs in <Oregon>.")
  deck.edit_notes("Staging runs in <Oregon>. Production runs in <Ohio>.")
  expect deck.summary() == "1=Oregon* 2=Ohio*"
}

test "marking another phrase leaves a card alone" {
  var deck = studied("We run <Go> on Linux.")
  expect deck.edit_notes("We run <Go> on <Linux>.") == Changes { added: 1 }
}

test "a deleted card that was never answered is forgotten" {
  var deck = Deck()
  deck.edit_notes("We use <Go>.")
  deck.edit_notes("")
  expect deck.cards.is_empty()
}
