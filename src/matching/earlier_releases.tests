import ../deck { Changes, edit_notes, forget_context, studied, summary }

test "a saved card whose answer was cut at an empty line restarts once" {
  var deck = studied("Q: How?\nA: Run this:")
  text = "Q: How?\nA: Run this:\n\n```\nmake\n```"
  expect edit_notes(edit deck, text) == Changes { restarted: 1 }
    and edit_notes(edit deck, text) == Changes {}
}

test "of a card that was saved with no context, the first copy keeps the history" {
  var deck = studied("", "Owner: <Ann>")
  forget_context(edit deck, 1)
  expect edit_notes(edit deck, "# A\nOwner: <Ann>", "Owner: <Ann>") == Changes { added: 1 }
  expect summary(deck, :by_place) == "1=A:Ann 2=:Ann*"
}

test "a card that was saved with no context restarts in its own file" {
  var deck = studied("Port: <80>\nOwner: <Ann>")
  for id in [1, 2] { forget_context(edit deck, id) }
  edit_notes(edit deck, "# A\nPort: <81>", "Owner: <Bob>")
  expect summary(deck, :by_place) == "1=A:81* 3=:Bob*"
}

test "a card that left before contexts were saved doesn't take a renamed card's place" {
  var deck = studied("Owner: <Ann>", "# A\nOwner: <Ann>")
  edit_notes(edit deck, "", "# A\nOwner: <Ann>")
  forget_context(edit deck, 1)
  edit_notes(edit deck, "", "# B\nOwner: <Ann>")
  expect summary(deck, :by_place) == "2=B:Ann"
}
