// Finds sentences whose answers have traded places. If they're reworded too, each card would
// otherwise follow its answer to the other's fact.
import ./cards { Id }
import ./notes { Mark }
import ./wording { Wording }

// A card's last mark, and the new one in which its answer has turned up.
pub data Move { id: Id, was: Mark, now: Mark }

// Returns the pairs of moves in which each answer has gone to the other's prompt.
pub fn find(moves: [Move]) -> List<(Move, Move)> {
  edits = moves.map(Edit.new)

  // In a trade, one prompt gains a word that the other loses. That saves comparing all the pairs.
  var losers = Map<Text, List<Int>>()
  for index, it in edits {
    for word in it.was.without(it.now) { losers.get_or_insert(word, []).push(index) }
  }

  var found = List<(Move, Move)>(), paired = Set<Int>()
  for index, it in edits {
    if paired.has(index) { continue }
    suspects = it.now.without(it.was).flat_map(word => copy losers.get(word) else [])
    partners = suspects.filter(other => {
      not paired.has(other)
        and it.goes_to(edits[other])
        and edits[other].goes_to(it)
        and not moves[other].was.has_answer_of(moves[index].was)
    })

    best = partners.max_by(other => it.now.full_likeness(edits[other].was)) else continue
    paired.extend([index, best])
    found.push((moves[index], moves[best]))
  }

  found
}

// The wording of a move's two prompts, and of their sentences with all the blanks hidden.
type Edit { was: Wording, now: Wording, outline_was: Wording, outline_now: Wording }

fn Edit.new(move: Move) -> Edit {
  Edit {
    was: Wording(move.was.prompt),
    now: Wording(move.now.prompt),
    outline_was: Wording(move.was.role?.outline else move.was.prompt),
    outline_now: Wording(move.now.role?.outline else move.now.prompt),
  }
}

// Whether the new prompt is more like the other's old prompt than its own. A prompt also shows its
// sentence's other blanks, and the outlines tell when it's just those that have moved.
fn Edit.goes_to(self, other: Edit) -> Bool {
  @now.is_more_like(other.was, than: @was)
    and not @outline_now.is_more_like(@outline_was, than: other.outline_was)
}
