// Keeps track of which cards and marks the passes of `follow_edits` have paired so far.
import ../cards { Card, Id }
import ../marks { Mark, Survey }
import ./rows { Headers }

pub type Matcher {
  pub readonly cards: read Map<Id, Card>,
  pub readonly survey: read Survey,
  pub readonly headers: Headers,
  pub readonly ids: List<Id>,      // of the cards that have no mark yet
  pub readonly marks: List<Mark>,  // those that have no card yet
  pub followed: Map<Id, Mark> = Map(),
}

// `marks` are all those in the notes, and not just the `free` ones.
pub fn Matcher.new(
  cards: Map<Id, Card>,
  marks: [Mark],
  survey: Survey,
  take unpaired: List<Id>,
  take free: List<Mark>,
) -> Matcher {
  Matcher { cards, survey, headers: Headers(marks), ids: unpaired, marks: free }
}

// A card, and the index of the mark that it's to get. That holds until the next `settle`.
pub type Pair = (Id, Int)

// Unpaired cards that have one key, and the indexes of the unpaired marks that have it too.
pub data Group { ids: List<Id> = [], indexes: List<Int> = [] }

// Each group's cards are in the order of their lines, with those that were in the notes first.
pub fn Matcher.groups<K: Key + Copy>(
  self,
  is_eligible: fn(Card) -> Bool,
  key: fn(Mark) -> K,
) -> List<Group> {
  var groups = Map<K, Group>()
  eligible = @ids.filter(id => is_eligible(@cards[id]))
  if eligible.is_empty() { return [] }
  for id in eligible.sorted_by(id => (not @cards[id].is_in_notes, @cards[id].mark.place.line)) {
    groups.get_or_insert(key(@cards[id].mark), Group {}).ids.push(id)
  }

  for index, mark in @marks {
    if edit groups.get(key(mark)) is some(group) { group.indexes.push(index) }
  }

  groups.values().filter(group => not group.indexes.is_empty())
}

// Pairs each group's first card with its first mark, and so on while there are both.
pub fn in_order(groups: [Group]) -> List<Pair> {
  groups.flat_map(
    it => List.filled_by(min(it.ids.size, it.indexes.size), at => (it.ids[at], it.indexes[at]))
  )
}

// Gives the cards their marks, and so takes both away from the later passes.
pub fn Matcher.settle(edit self, pairs: [Pair]) {
  owners = Map.of(pairs, ((id, index)) => (index, id))
  for index, mark in replace(edit @marks, []) {
    if owners.get(index) is some(id) { @followed[id] = mark } else { @marks.push(mark) }
  }

  @ids = @ids.filter(id => not @followed.has(id))
}
