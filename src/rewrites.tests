import ./deck { deck_of, edit_notes, study, summary }
import ./helpers { day }

test "editing a sentence doesn't free its other blanks on the same day" {
  var deck = deck_of("The billing service runs <Go> on <Linux>.")
  expect study(edit deck, 0) == "Go"
  if each(false, true) { edit_notes(edit deck, "") }
  edit_notes(
    edit deck,
    "",
    each(
      "The billing service runs <Go> on <Linux>.",
      "Our billing service is <Go> under <Linux>.",
      "The billing service runs Go on <Linux>.",
      "Our <billing> service is in Go on Linux.",
      "The billing service runs <Rust> on <BSD>.",
    ),
  )
  expect study(edit deck, 0) == ""
  expect study(edit deck, 1) != ""
}

test "a sentence that's rewritten from scratch is traced through its cards" {
  var deck = deck_of("The billing service runs <Go> on <Linux>.")
  expect study(edit deck, 0) == "Go"
  edit_notes(edit deck, "Payments are hosted under <Linux> and written in <Rust>.")
  expect study(edit deck, 0) == ""
}

test "a corrected blank is asked again that day, and its neighbor still waits" {
  var deck = deck_of("We run <Go> on <Linux>.")
  expect study(edit deck, 0) == "Go"
  edit_notes(edit deck, "We run <Rust> on <Linux>.")
  expect study(edit deck, 0) == "Rust"
}

test "a similar sentence that's added is its own sentence" {
  var deck = deck_of("Staging servers run in <Ohio>.")
  expect study(edit deck, 0) == "Ohio"
  edit_notes(edit deck, "Staging servers run in <Ohio>. Production servers run in <Oregon>.")
  expect study(edit deck, 0) == "Oregon"
}

test "mending one entry of a word list doesn't hold back those that are added with it" {
  var deck = deck_of("- The German word for dog is <Hund>")
  expect study(edit deck, 0) == "Hund"
  edit_notes(edit deck, "- The German word for a dog is <Hund>\n- The German word for cow is <Kuh>")
  expect study(edit deck, 0) == "Kuh"
}

// What an edit does to one entry of a list whose entries share most of their words.
type EntryEdit = keep | reword | reword_and_change | cut | add

test "an edit holds back no more sentences than were asked" (
  edits: List<EntryEdit>,
  asked: List<Bool>,
) {
  var before = "", after = ""
  for index, it in edits {
    entry = "- The German word for thing{index} is <Ding{index}>\n"
    if it != :add { before.add(entry) }
    after.add(match it {
      :keep | :add => entry
      :reword => entry.replace("The", "One")
      :reword_and_change => entry.replace("The", "One").replace("Ding", "Sache")
      :cut => ""
    })
  }

  var deck = deck_of(before, new_per_day: 2 * edits.size)
  ids = deck.cards.keys().filter(id => asked.get(id - 1) == true)
  subjects = ids.map(id => " {deck.cards[id].mark.sentence.words().get(4) else ""} ")
  for id in ids { expect deck.ask(id, day(0)) }
  edit_notes(edit deck, after)
  held_back = deck.in_reading_order().size - deck.queue(day(0)).size
  expect held_back <= edits.count(it => it is :cut | :reword_and_change) and held_back <= ids.size

  // An entry that was asked is still known, even with a new wording and a new answer.
  for id in deck.queue(day(0)) {
    expect not subjects.any(subject => deck.cards[id].mark.sentence.contains(subject))
      or ids.has(id)
  }
}

test "editing a list doesn't free its other blanks on the same day" {
  var deck = deck_of("To ship:\n1. <Tag>\n2. Test\n3. Press <Go>")
  expect study(edit deck, 0) == "Tag"
  if each(false, true) { edit_notes(edit deck, "") }
  edit_notes(
    edit deck,
    each(
      "To ship:\n1. <Merge>\n2. <Tag>\n3. <Test>\n4. Press <Go>",
      "To ship:\n- <Test>\n- Press <Go>",
      "To ship:\n1. Tag\n2. <Test>\n3. Press Go",
      "Steps:\n1. Tag it\n2. <Test>\n3. Press Go",
      "To ship:\n- <Merge>\n- <Sign>",
      "Steps:\n- <Merge>\n- <Sign>\n- <Wait>\n- <Tag>",
    ),
  )
  expect study(edit deck, 0) == "" and study(edit deck, 1) != ""
}

test "adding a lone item to a list that has been asked from frees no blank that day" {
  var deck = deck_of("To ship:\n- Press <Go>")
  expect study(edit deck, 0) == "Go"
  edit_notes(edit deck, "To ship:\n- <Tag>\n- {each("Press <Go>", "<Press> Go", "<Press> Go now")}")
  expect study(edit deck, 0) == ""
}

test "ticking frees no other item that day, and an item's new answer still restarts it" {
  var deck = deck_of("Tasks:\n- [ ] <Laptop>\n- [ ] <Badge>\n- [ ] <Desk>")
  expect study(edit deck, 0) == "Laptop"
  edit_notes(edit deck, "Tasks:\n- [x] <Laptop>\n- [ ] <Badge>\n- [ ] <Desk>")
  expect study(edit deck, 0) == "" and study(edit deck, 1) == "Badge"
  edit_notes(edit deck, "Tasks:\n- [ ] <Laptop>\n- [x] <Key>\n- [x] <Desk>")
  expect summary(deck) == "1=Laptop 2=Key* 3=Desk*"
}
