import ../cards { Event }
import ../deck { Changes, edit_notes, set_answer, studied, summary }
import ../helpers { day }
import ../schedule { Progress }
import ./samples { Part, steps }

test "changing an answer restarts the card, and so does changing it back" {
  var deck = studied("Use <-r>.")
  expect edit_notes(edit deck, "Use <-R>.", on: 1) == Changes { restarted: 1 }
  expect deck.cards[1].progress == Progress {}
  expect deck.cards[1].history.last() == Event { date: day(1), what: :restarted }
  expect edit_notes(edit deck, "Use <-r>.") == Changes { restarted: 1 }
  expect summary(deck) == "1=-r*"
  expect edit_notes(edit deck, "", "Use <-R>.") == Changes { added: 1, gone: 1 }
  expect summary(deck) == "2=-R*"
}

test "a space, a hyphen or a long answer's last word makes another answer" {
  long = "In an outage, <page the engineer who is on call, and then tell the"
  var deck = studied(
    "Clean up with <rm -r / tmp>. Push with <-force>. {long} manager>. List files with <ls -l>."
  )
  edit_notes(
    edit deck,
    "Clean up with <rm -r /tmp>. Push with <--force>. {long} director>. List files with <ls   -l>.",
  )
  expect deck.cards.values().map(card => card.progress.state is :new) == [true, true, true, false]
}

const long_answer = "rm -r / tmp && git push --force, and then tell whoever is on call. ".repeat(5)

type Offset = Int where 0 <= it < long_answer.size

test "any one character that's typed into an answer restarts it, unless it's just spacing" (
  at: Offset,
  replaces: Bool,
) {
  typed = List.filled_by(95, index => "{Char(u8(32 + index))}") + ["", "\n", "é", "東"]
  for text in typed {
    edited = long_answer[..at] + text + long_answer[at + if replaces { 1 } else { 0 }..]
    var deck = studied("Q: How?\nA: Somehow")
    set_answer(edit deck, 1, long_answer)
    mark = Mark { ..deck.cards[1].mark, answer: edited }
    _ = deck.follow_notes([mark], Survey { sections: Set.of([mark.section()]) }, day(1))
    is_same = edited.words().list() == long_answer.words().list()
    expect deck.cards.size == 1 and (deck.cards[1].progress.state is :new) == not is_same
  }
}

test "of two cards with one prompt, only the changed one restarts" {
  var deck = studied("The port is <80>.", "The port is <22>.")
  edit_notes(edit deck, "The port is <80>.", "The port is <23>.")
  expect summary(deck) == "1=80 2=23*"
}

test "a card's own new answer comes before a new sentence with its old one" {
  var deck = studied("Staging runs in <Ohio>.")
  edit_notes(edit deck, "Staging runs in <Oregon>. Production runs in <Ohio>.")
  expect summary(deck) == "1=Oregon* 2=Ohio*"
}

// What one edit may do to the sentence "The port is <80>.", in a.md or in b.md.
table PortText | text: Str {
  absent       | ""
  as_it_was    | "The port is <80>."
  reworded     | "The web port is <80>."
  other_answer | "The port is <443>."
  both         | "The web port is <80>. The port is <22>."
}

test "a card is only ever restarted in its own file" (edits: List<(PortText, PortText)>) {
  var deck = studied("The port is <80>.")
  for (a, b) in edits {
    was = copy deck.cards[1].mark
    edit_notes(edit deck, a.text, b.text)
    now = deck.cards[1].mark
    expect now.answer == was.answer or now.place.file == was.place.file
  }
}

test "a card that's cut isn't restarted by a new one with its common prompt" {
  var deck = studied("- Port: <8080>\n- Port: <443>")
  if each(false, true) {
    edit_notes(edit deck, "- Port: <443>", "Port: <2222>")
  } else {
    edit_notes(edit deck, "- Port: <443>")
    edit_notes(edit deck, "- Port: <443>\n- Port: <2222>")
  }

  edit_notes(edit deck, "- Port: <443>\n- Port: <2222>", "Port: <8080>")
  expect summary(deck) == "1=8080 2=443 3=2222*"
}

test "a card that's cut isn't restarted by its neighbor's new answer" {
  var deck = studied("- Port: <8080>\n- Port: <443>")
  edit_notes(edit deck, "- Port: <444>")
  edit_notes(edit deck, "- Port: <444>", "Port: <8080>")
  expect summary(deck) == "1=8080 3=444*"
}

test "cards with one prompt that all get new answers restart in the order of their lines" {
  var deck = studied("- Port: <8080>\n- Port: <443>")
  edit_notes(edit deck, "- Port: <443>\n- Port: <8080>")
  edit_notes(edit deck, "- Port: <444>\n- Port: <8081>")
  expect summary(deck) == "1=8081* 2=444*"
}

test "a prompt that turns up in another context with another answer is a new card" {
  part = each(Part.all)
  staging = part.with_ports([("Staging", 80)])
  var deck = studied(staging)
  if each(false, true) { edit_notes(edit deck, "") }

  // The context is still there, though it has no marks.
  emptied = staging.replace("<80>", "unknown")
  edit_notes(edit deck, "{emptied}\n\n{part.with_ports([("Production", 443)])}")
  expect summary(deck) == "2=443*"
  edit_notes(edit deck, part.with_ports([("Production", 443)]), staging)
  expect summary(deck) == "1=80 2=443*"
}

test "a new answer in another context restarts a card whose own context has left the file" {
  var deck = studied("# Staging\nPort: <80>")
  if each(false, true) { edit_notes(edit deck, "") }
  edit_notes(edit deck, "# Test\nPort: <81>", each("", "# Staging"))
  expect summary(deck, :by_place) == "1=Test:81*"
  edit_notes(edit deck, "", "# Test\nPort: <82>")
  expect summary(deck, :by_place) == "2=Test:82*"
}

test "a card's neighbors show which of several new answers is its own" {
  var deck = studied("# Staging\nPort: <80>\n# Production\nPort: <443>\nAsk <Ann>")
  edit_notes(
    edit deck,
    "{each("", "# A\nPort: <1>\n# B\nPort: <2>\n")}# Live\nPort: <444>\nAsk <Ann>",
  )
  expect summary(deck, :by_place).ends_with("2=Live:444* 3=Live:Ann")
}

test "changing any of a list's answers restarts just those cards" (changed: [Bool; 5]) {
  var deck = studied(steps("a b c d e"))
  names = List.filled_by(5, at => if changed[at] { "new{at}" } else { "abcde"[at..at + 1] })
  heading = if changed.all(it => it) { "Release" } else { each("Release", "Ship") }
  expect edit_notes(edit deck, steps(names.join(" "), heading)).restarted == changed.count(it => it)
  expect deck.in_reading_order() == [1, 2, 3, 4, 5]
  for id, card in deck.cards { expect (card.progress.state is :new) == changed[id - 1] }
}

test "an item's neighbors tell a new answer from a new item" {
  (edited, expected) = each(
    ("n a x c", "1=a 2=x* 3=c 4=n*"),
    ("a x n c", "1=a 2=x* 3=c 4=n*"),
    ("c a x", "1=a 2=x* 3=c"),
    ("x c a", "1=a 2=x* 3=c"),
    ("a c n", "1=a 3=c 4=n*"),
    ("a x", "1=a 4=x*"),
    ("n x", "4=n* 5=x*"),
  )
  var deck = studied(steps("a b c"))
  edit_notes(edit deck, steps(edited))
  expect summary(deck) == expected
}
