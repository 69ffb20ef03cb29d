// Tells apart cards that have one prompt and have all left their contexts, as "Owner: {{Ann}}" has
// under each of several headings that were renamed. Lone items with one answer are such cards too.
import ../lists
import ../marks { Mark, Section }
import ../wording { Wording }
import ./matcher { Group, Matcher, Pair }

// Pairs those in each group that some clue tells apart from the rest.
pub fn pairs_by_clues(matcher: Matcher, groups: [Group]) -> List<Pair> {
  if groups.is_empty() { return [] }
  moves = matcher.followed.map((id, now) => (matcher.cards[id].mark.section(), now.section()))
  found = destinations(moves)
  groups.flat_map(group => {
    was = group.ids.map(id => copy matcher.cards[id].mark)
    now = group.indexes.map(index => copy matcher.marks[index])
    match_up(was, now, found).map((from, to) => (group.ids[from], group.indexes[to]))
  })
}

// Where most of the cards that left each section have gone.
type Destinations = Map<Section, Section>

fn destinations(moves: [(Section, Section)]) -> Destinations {
  var counts = Map<(Section, Section), Int>(), found = Destinations()
  for move in moves {
    if move.0 != move.1 { counts.increment(move) }
  }

  for entry in counts.entry_list().sorted_by(entry => entry.value) {
    found[entry.key.0] = entry.key.1
  }

  found
}

// What an old mark and a new one may have in common, the surest first.
type Clue = destination | file | inner_parts | neighbor | word | list_word

fn Clue.signs_in(self, mark: Mark, destination: Section?) -> List<List<Text>> {
  context = mark.context else return []
  match self {
    :destination => if destination is some(it) {
      [[copy it.file] + (it.context else [])]
    } else {
      []
    }
    :file => [[copy mark.place.file]]
    :inner_parts => List.filled_by(context.size, outer => copy context[outer..])
    :neighbor => {
      it = lists.neighbors(mark) else return []
      sides: List<List<Text>> = [["above", copy it.above], ["below", copy it.below]]
      sides.filter(side => not side[1].is_empty())
    }
    :list_word => Wording(mark.list?.text else "").keywords().map(stem => [copy stem])
    :word => mark.context_wording().keywords().map(stem => [copy stem])
  }
}

// Positions among the old marks and among the new ones.
data Holders { was: List<Int> = [], now: List<Int> = [] }

// Pairs the positions of old and new marks that have something in common which no others have.
fn match_up(was: [Mark], now: [Mark], destinations: Destinations) -> Map<Int, Int> {
  var pairs = Map<Int, Int>(), taken = Set<Int>()
  for clue in Clue.all {
    var holders = Map<List<Text>, Holders>()
    for index, mark in was {
      if pairs.has(index) { continue }
      for sign in clue.signs_in(mark, copy destinations.get(mark.section())) {
        holders.get_or_insert(sign, Holders {}).was.push(index)
      }
    }

    for index, mark in now {
      if holders.is_empty() or taken.has(index) { continue }
      for sign in clue.signs_in(mark, mark.section()) {
        if edit holders.get(sign) is some(it) { it.now.push(index) }
      }
    }

    for _, it in holders {
      ([from], [to]) = (it.was[..], it.now[..]) else continue
      if not pairs.has(from) and taken.add(to) { pairs[from] = to }
    }
  }

  pairs
}
