import ../deck { Changes, edit_notes, studied, summary }
import ../schedule { Progress }

test "blanks that trade places start again, whatever else in their sentence changes" {
  var deck = studied("In 2026 the owner is <Ann> and the backup is <Bob>")
  edit_notes(
    edit deck,
    each(
      "In 2026 the owner is <Bob> and the backup is <Ann>",
      "In 2026 the owner is now <Bob> and the backup is <Ann>",
      "In 2027 the owner is <Bob> and the backup is <Ann>",
      "In 2026 the owner is <Bob> and the backup is <Ann>.",
    ),
  )
  expect summary(deck) == "3=Bob* 4=Ann*"
}

// Ways to write the same two facts, whose answers are @ and #.
table Pair  | texts: Str {
  roles     | "the owner is @ and the backup is #|the backup is # and the owner is @|# is the backup, but @ is the owner|owner: @; backup: #"
  one_verb  | "staging runs on port @ and production on port #|production runs on port # and staging on port @"
  by_extra  | "the port is @, and the old port is #|the old port is #, and the port is @"
  days      | "on Monday, it's @, and on Tuesday, it's #|on Tuesday, it's #, and on Monday, it's @"
  direction | "we copy logs from @ to #|we copy logs to # from @|from @, we copy logs to #"
  relation  | "@ reports to #|@ still reports to #"
  capital   | "@ is the capital of #|the capital of # is @"
  title     | "@ is the #"
  arrow     | "@ → #"
  semicolon | "@; #"
  equal     | "@ is #|@ is now #"
}

// What else an edit may do. @ is the sentence.
table Touch | text: Str {
  nothing   | "@"
  stop      | "@."
  now       | "Now @"
  year      | "@ in 2026."
  next_year | "@ in 2027."
  preamble  | "In the big web team, @"
}

test "however two facts in a sentence are put, each keeps its history just if it keeps its answer" {
  (pair, touch, retouch) = (each(Pair.all), each(Touch.all), each(Touch.all))
  texts = pair.texts.split('|').list()
  (was, now) = (texts[each(0..texts.size)], texts[each(0..texts.size)])
  var deck = studied(touch.text.replace("@", was.replace("@", "<Ann>").replace("#", "<Bob>")))
  before = copy deck.cards
  is_swapped = each(false, true)
  (first, second) = if is_swapped { ("<Bob>", "<Ann>") } else { ("<Ann>", "<Bob>") }
  edit_notes(edit deck, retouch.text.replace("@", now.replace("@", first).replace("#", second)))
  for id in deck.in_reading_order() {
    card = deck.cards[id]
    expect (card.progress.state is :new) == is_swapped
    if not is_swapped { expect card.mark.answer == before[id].mark.answer }
  }
}

test "a sentence can be turned round, and its listed blanks reordered, as it's reworded" {
  (before, after) = each(
    ("The owners are <Ann> and <Bob>.", "The owners are now <Bob> and <Ann>."),
    ("We deploy to <Ann> on <Bob>.", "We deploy every <Bob> into <Ann>."),
    ("Ask <Ann> about <Bob> today.", "Ask about <Bob> with <Ann> today."),
    ("<Ann> is the <Bob>.", "The <Bob> is <Ann>."),
    ("<Ann> reports to <Bob>.", "<Bob> manages <Ann>."),
    ("Owners: <Ann>, <Bob>; backup: <Cy>", "Backup: <Cy>; owners: <Bob>, <Ann>"),
    ("Write [...] for <Ann>, not <Bob>.", "Not <Bob>: write [...] for <Ann>."),
  )
  var deck = studied(before)
  expect edit_notes(edit deck, after) == Changes { reworded: deck.cards.size }
}

test "an answer that takes another blank's part starts again, and leaves the rest alone" {
  (edited, expected) = each(
    ("The owner is now <Cy>, the backup <Bob> and the tester <Ann>.", "2=Bob 4=Cy* 5=Ann*"),
    ("The owner is now <Cy>, the backup <Ann> and the tester <Bob>.", "4=Cy* 5=Ann* 6=Bob*"),
    ("The owner is now <Bob>, the backup <Dee> and the tester <Cy>.", "3=Cy 4=Bob* 5=Dee*"),
    ("The lead is <Bob>, the backup <Ann> and the tester <Cy>.", "3=Cy 4=Bob* 5=Ann*"),
  )
  var deck = studied("The owner is <Ann>, the backup <Bob> and the tester <Cy>.")
  edit_notes(edit deck, edited)
  expect summary(deck) == expected
}

test "swapped blanks don't pass for those of a like sentence that was swapped the other way" {
  (web, mail) =
    ("Web's owner is <@> and its backup <#>.", "Mail's owner is <#> and its backup <@>.")
  var deck = studied("{web} {mail}".replace("@", "Ann").replace("#", "Bob"))
  now = each("is", "is now")
  edit_notes(edit deck, "{web} {mail}".replace("@", "Bob").replace("#", "Ann").replace("is", now))
  expect deck.in_reading_order().all(id => deck.cards[id].progress == Progress {})
}
