// Plays a learner whose notes lean on their layout. Every section has the same prompts, and some of
// the same answers, so only its heading says which card is which. A command follows each edit.
import ./cards { Id }
import ./deck { Deck }
import ./helpers { day, notes_in }

type Which = Int where 0 <= it < 3
type Position = Int where 0 <= it < 4

type Step =
  | rename(Which)
  | rename_all
  | move(Which)
  | reorder_sections
  | change_port(Which)
  | swap_ports(Which, Which)
  | add_item(Which, Position, is_lone: Bool)
  | cut_item(Which, Position)
  | lift_item(Which, Position)
  | change_item(Which, Position)
  | answer_one
  | answer_all
  | sleep

// `id` is that of its card, once a command has seen it. `answers` counts those since it last
// changed.
data Blank { text: Text, is_lone: Bool = false, id: Id? = none, answers: Int = 0 }

// Its blanks are an owner, a port and then the steps of its list.
data Service {
  heading: Text,
  blanks: List<Blank>,
  is_moved: Bool = false,
  asked_step: Id? = none,  // today, while the list had a lone item
}

type Learner {
  deck: Deck = Deck(),
  services: List<Service> = [],
  title: Text = "Runbook",
  words_used: Int = 0,
  today: Int = 0,
}

fn Learner.new() -> Learner {
  var learner = Learner {}
  learner.deck.set_new_per_day(1000)
  for _ in 0..3 {
    blanks: List<Blank> = [
      Blank { text: "Ann" },
      Blank { text: learner.new_word() },
      Blank { text: learner.new_word(), is_lone: true },
      Blank { text: learner.new_word() },
    ]
    learner.services.push(Service { heading: learner.new_word(), blanks })
  }

  learner.read_notes()
  learner
}

fn Learner.new_word(edit self) -> Text {
  @words_used += 1
  "w{@words_used}"
}

fn Learner.file(self, is_moved: Bool) -> Text {
  var text = "# {@title}\n"
  for Service { heading, blanks, .. } in @services.filter(it => it.is_moved == is_moved) {
    text.add("## {heading}\nOwner: <{blanks[0].text}>\nPort: <{blanks[1].text}>\n\nTo restart:\n")
    for index, it in blanks[2..] {
      text.add("{index + 1}. {if it.is_lone { "" } else { "Run " }}<{it.text}>\n")
    }
  }

  text
}

// Each blank still has the card that it had, which is new just if its answer hasn't been given.
fn Learner.read_notes(edit self) {
  notes = notes_in(@file(false), @file(true))
  _ = @deck.follow_notes(notes.marks, notes.survey, day(@today))
  for edit service in @services {
    for edit blank in service.blanks {
      found = @deck.cards.filter((_, card) => {
        card.is_in_notes
          and card.mark.answer == blank.text
          and (card.mark.context else []).has(service.heading)
      })

      [id] = found.keys()[..] else panic("{blank.text} has {found.size} cards")
      expect (blank.id else id) == id
      expect (found[id].progress.state is :new) == (blank.answers == 0)
      blank.id = id
    }
  }
}

// Returns false if there was nothing to ask.
fn Learner.answer_one(edit self) -> ignorable Bool {
  id = @deck.queue(day(@today)).first() else return false
  card = copy @deck.cards[id]
  expect @deck.ask(id, day(@today)) and @deck.answer(id, card, :good, day(@today))
  for edit service in @services {
    at = service.blanks.find_where(blank => blank.id == id) else continue
    service.blanks[at].answers += 1
    if at >= 2 and service.blanks.any(blank => blank.is_lone) {
      expect (service.asked_step else id) == id
      service.asked_step = id
    }
  }

  true
}

fn Blank.rewrite(edit self, text: Str) {
  if text != @text { @answers = 0 }
  @text = text
}

fn Learner.take_step(edit self, step: Step) {
  word = @new_word()
  match step {
    :rename(which) => @services[which].heading = word
    :rename_all => @title = word
    :move(which) => @services[which].is_moved = not @services[which].is_moved
    :reorder_sections => @services.reverse()
    :change_port(which) => @services[which].blanks[1].rewrite(word)
    :swap_ports(first, second) => {
      ports = [first, second].map(which => copy @services[which].blanks[1].text)
      @services[first].blanks[1].rewrite(ports[1])
      @services[second].blanks[1].rewrite(ports[0])
    }
    :add_item(which, position, is_lone) => {
      edit blanks = @services[which].blanks
      blanks.insert(2 + position % (blanks.size - 1), Blank { text: word, is_lone })
    }
    :cut_item(which, position) => {
      edit blanks = @services[which].blanks

      // With its last item, the list itself would be gone.
      if blanks.size > 3 { _ = blanks.remove(2 + position % (blanks.size - 2)) }
    }
    :lift_item(which, position) => {
      edit blanks = @services[which].blanks
      item = blanks.remove(2 + position % (blanks.size - 2))
      blanks.insert(2, item)
    }
    :change_item(which, position) => {
      edit blanks = @services[which].blanks
      blanks[2 + position % (blanks.size - 2)].rewrite(word)
    }
    :answer_one => @answer_one()
    :answer_all => while @answer_one() {}
    :sleep => {
      @today += 1
      for edit service in @services { service.asked_step = none }
    }
  }

  @read_notes()
}

test "each card stays with its blank, and each list is asked once a day" (steps: List<Step>) {
  var learner = Learner()
  for step in steps { learner.take_step(step) }
}
