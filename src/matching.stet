// Works out which mark in the notes belongs to which card, since the notes hold no ids.
import ./cards { Card, Id }
import ./notes { Mark }

pub data Pairing { followed: Map<Id, Mark> = Map(), fresh: List<Mark> = [] }

// The cards and the marks that have no partner yet.
type Matcher { ids: List<Id>, marks: List<Mark>, followed: Map<Id, Mark> = Map() }

// Each mark goes to one card or is fresh. Marks that ask just the same thing count as one.
pub fn pair(cards: Map<Id, Card>, marks: [Mark]) -> Pairing {
  var matcher = Matcher { ids: cards.keys(), marks: without_copies(marks) }

  // Untouched or moved.
  matcher.pair_equal(cards, _ => true, mark => (copy mark.prompt, copy mark.answer))

  // Given another answer. A card that left the notes earlier has to be in the same file, or any
  // file's "The port is [...]" would restart it.
  matcher.pair_equal(cards, _ => true, mark => (copy mark.prompt, copy mark.place.file))
  matcher.pair_equal(cards, card => card.is_in_notes, mark => (copy mark.prompt, ""))

  Pairing { followed: matcher.followed, fresh: matcher.marks }
}

fn without_copies(marks: [Mark]) -> List<Mark> {
  var seen = Set<(Text, Text)>()
  marks.filter(mark => seen.add((copy mark.prompt, copy mark.answer)))
}

// Pairs eligible cards with marks that have the same key. Cards that were in the notes go first.
fn Matcher.pair_equal(
  edit self,
  cards: Map<Id, Card>,
  is_eligible: fn(Card) -> Bool,
  key: fn(Mark) -> (Text, Text),
) {
  var waiting = Map<(Text, Text), Deque<Id>>()
  for id in @ids.sorted_by(id => not cards[id].is_in_notes) {
    if is_eligible(cards[id]) {
      waiting.get_or_insert(key(cards[id].mark), Deque()).push_back(id)
    }
  }

  for mark in replace(edit @marks, []) {
    if edit waiting.get(key(mark)) is some(ids) and ids.pop_front() is some(id) {
      @followed[id] = mark
    } else {
      @marks.push(mark)
    }
  }

  @ids = @ids.filter(id => not @followed.has(id))
}
