import ../deck { Changes, edit_notes, studied, summary }
import ./samples { steps }

test "a copy that hasn't been answered takes the history of its deleted original" {
  var deck = studied("# Inbox\nPort: <80>")
  was = copy deck.cards[1]
  copies = "# Staging\nPort: <80>\n# Test\nPort: <80>"
  expect edit_notes(edit deck, "# Inbox\nPort: <80>", copies) == Changes { added: 2 }
  edit_notes(edit deck, each("# Inbox", ""), each(copies, copies.replace("Port", "Web port")))
  expect summary(deck, :by_place) == "1=Staging:80 3=Test:80*" and deck.cards.size == 2
  expect deck.cards[1].history == was.history and deck.cards[1].progress == was.progress
}

test "a copy that has been answered keeps its own history when its original is deleted" {
  var deck = studied("# Inbox\nPort: <80>", "# Staging\nPort: <80>")
  expect edit_notes(edit deck, "", "# Staging\nPort: <80>") == Changes { gone: 1 }
  expect summary(deck, :by_place) == "2=Staging:80"
}

test "an original that's only edited leaves its copy alone" {
  var deck = studied("# Inbox\nPort: <80>")
  edit_notes(edit deck, "# Inbox\nPort: <80>", "# Staging\nPort: <80>")
  (edited, expected) = each(
    ("# Old\nPort: <80>", "1=Old:80"),
    ("# Inbox\nWeb port: <80>", "1=Inbox:80"),
    ("# Inbox\nPort: <81>", "1=Inbox:81*"),
  )
  edit_notes(edit deck, edited, "# Staging\nPort: <80>")
  expect summary(deck, :by_place) == "{expected} 2=Staging:80*"
}

test "a moved card that shares just its answer with a deleted one is no copy of it" {
  var deck = studied("# Staging\nPort: <80>")
  edit_notes(edit deck, "# Staging\nPort: <80>\n# Limits\nWorkers: <80>")
  edit_notes(edit deck, "", "# {each("Limits", "Quotas")}\nWorkers: <80>")
  expect summary(deck) == "2=80*"
}

test "a card that's given a deleted card's answer is no copy of it" {
  var deck = studied("# Staging\nPort: <80>")
  edit_notes(edit deck, "# Staging\nPort: <80>\n# Production\nPort: <443>")
  for _ in 0..2 { edit_notes(edit deck, "# Production\nPort: <80>") }
  expect summary(deck, :by_place) == "2=Production:80*"
}

test "a list that's copied as it's edited stays where it was, until it's deleted" {
  var deck = studied(steps("a b"))
  edit_notes(edit deck, steps("a b", "Copy") + steps("a b c"))
  expect summary(deck, :by_place) == "3=Copy:a* 4=Copy:b* 1=Release:a 2=Release:b 5=Release:c*"
  edit_notes(edit deck, steps("a b", "Copy"))
  expect summary(deck, :by_place) == "1=Copy:a 2=Copy:b"
}
