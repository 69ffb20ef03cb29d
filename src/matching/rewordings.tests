import ../deck { edit_notes, studied, study, summary }
import ../helpers { marks_in, notes_in }
import ../pairing { pair }

// Shows the cards that are followed from one a.md to a later a.md and b.md, by id and new prompt.
fn followed(before: Str, a: Str, b: Str = "", is_in_notes: Bool = true) -> Text {
  var cards = Map<Id, Card>()
  for index, mark in marks_in(before) { cards[index + 1] = Card { mark, is_in_notes } }
  found = notes_in(a, b)
  pair(cards, found.marks, found.survey).followed
    .map((id, mark) => "{id}: {mark.prompt}")
    .sorted()
    .join(" ")
}

test "a reworded card is followed" {
  expect followed("We deploy on <Tuesday>.", "<Tuesday> is deployment day.")
    == "1: [...] is deployment day."
  expect followed("We deploy on <Tuesday>.", "Code ships every <Tuesday>.")
    == "1: Code ships every [...]."
  expect followed("Q: Which port does Postgres use?\nA: 5432", "Postgres listens on <5432>.")
    == "1: Postgres listens on [...]."
}

test "a card can be reworded and moved at once" {
  expect followed("We deploy on <Tuesday>.", "", "The whole team's big weekly deploy is <Tuesday>.")
    == "1: The whole team's big weekly deploy is [...]."
}

test "the same answer isn't enough to make a mark a card's rewording" {
  expect followed("Q: Is staging backed up?\nA: no", "Q: Can interns merge?\nA: no") == ""
  expect followed("We deploy on <Tuesday>.", "", "Lunch is free on <Tuesday>.") == ""
}

test "a card that left long ago only comes back reworded if it's much alike" {
  before = "We deploy the API on <Tuesday>."
  expect followed(before, "Lunch is free on <Tuesday>.", is_in_notes: false) == ""
  expect followed(before, "APIs ship on <Tuesday>.", is_in_notes: false) == "1: APIs ship on [...]."
}

test "cards with one answer each go to the most alike" {
  expect followed(
    "Billing belongs to <Ann>. Search belongs to <Ann>.",
    "<Ann> owns search. <Ann> owns billing.",
  ) == "1: [...] owns billing. 2: [...] owns search."
  expect followed("Say <go> then <go>.", "Shout <go> then <go>.")
    == "1: Shout [...] then go. 2: Shout go then [...]."
}

test "a card stays with its own mark when a similar one is added" {
  expect followed(
    "Billing belongs to <Ann>.",
    "Billing data belongs to <Ann>. Billing belongs to <Ann>.",
  ) == "1: Billing belongs to [...]."
}

test "a blank is followed when its neighbor's answer changes" {
  expect followed("<Ann> is the <CTO>.", "<Ann> is the <CEO>.")
    == "1: [...] is the CEO. 2: Ann is the [...]."
}

test "blanks that trade roles start again, but a list can be reordered" {
  expect followed("<Ann> reports to <Bob>.", "<Bob> reports to <Ann>.") == ""
  expect followed("Ask <Ann> or <Bob>.", "Ask <Bob> or <Ann>.")
    == "1: Ask Bob or [...]. 2: Ask [...] or Ann."
}

test "a card with a new wording and a new answer is another card" {
  expect followed("We deploy on <Tuesday>.", "Deploys are on <Friday>.") == ""
}

test "a card that left long ago doesn't take the place of one that's reworded" {
  var deck = studied("We deploy on <Tuesday>.")
  edit_notes(edit deck, "Deploys are on <Friday>.")
  expect study(edit deck, 1) == "Friday"
  if each(false, true) { edit_notes(edit deck, "") }
  edit_notes(edit deck, "We deploy on <Friday>.")
  expect summary(deck) == "2=Friday"
}

test "a card is reworded while another with its prompt gets a new answer" {
  var deck = studied("- Port: <8080>\n- Port: <2222>")
  edit_notes(edit deck, "- Web port: <8080>\n- Port: <2223>")
  expect summary(deck) == "1=8080 2=2223*"
}

test "a card is reworded to the prompt of one that gets a new answer" {
  var deck = studied("- Port: <8080>\n- The port is <443>")
  edit_notes(edit deck, "- Port: <443>\n- Port: <8081>")
  expect summary(deck) == "1=8081* 2=443"
}

test "a card is reworded while another file gains its prompt" {
  var deck = studied("- Port: <8080>\n- Port: <443>")
  edit_notes(edit deck, "- Web port: <8080>\n- Port: <443>", "Port: <2222>")
  expect summary(deck) == "1=8080 2=443 3=2222*"
}

test "a card is reworded while another file gains a prompt that only it had" {
  var deck = studied("The port is <8081>.")
  if each(false, true) { edit_notes(edit deck, "") }
  edit_notes(edit deck, "The staging port is <8081>.", "The port is <443>.")
  expect summary(deck) == "1=8081 2=443*"
}
