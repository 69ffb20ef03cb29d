// Finds sentences whose answers have traded places. If they're reworded too, each card would
// otherwise follow its answer to the other's fact.
import ../cards { Id }
import ../marks { Mark }
import ../wording { Wording }

// A card's last mark, and the new one in which its answer has turned up.
pub data Move { id: Id, was: Mark, now: Mark }

// Returns the pairs of moves in which each answer has gone to the other's context or prompt.
pub fn find(moves: [Move]) -> List<(Move, Move)> {
  // The words of a lone item's prompt are those of the other items, and say nothing of its own.
  reworded = moves.filter(
    move => move.was.prompt != move.now.prompt
      and not move.was.is_lone_item()
      and not move.now.is_lone_item()
  )

  // Only their contexts tell apart the cards with one prompt, or the cells of one row.
  var found = List<(Move, Move)>(), paired = Set<Id>()
  with_one_prompt = moves.group_by(move => copy move.was.prompt).values()
  for group in with_one_prompt + reworded.group_by(move => copy move.was.sentence).values() {
    if group.size > 1 { found.extend(crossed(group, Edit.of_contexts, edit paired)) }
  }

  found + crossed(reworded, Edit.of_prompts, edit paired)
}

// Leaves out the cards that are `paired` already, and adds those that it finds.
fn crossed(moves: [Move], edit_of: fn(Move) -> Edit, edit paired: Set<Id>) -> List<(Move, Move)> {
  edits = moves.map(edit_of)

  // In a trade, one prompt gains a word that the other loses. That saves comparing all the pairs.
  var losers = Map<Text, List<Int>>()
  for index, it in edits {
    for word in it.was.without(it.now) { losers.get_or_insert(word, []).push(index) }
  }

  var found = List<(Move, Move)>()
  for index, it in edits {
    if paired.has(moves[index].id) { continue }
    suspects = it.now.without(it.was).flat_map(word => copy losers.get(word) else [])
    partners = suspects.filter(other => {
      not paired.has(moves[other].id)
        and it.goes_to(edits[other])
        and edits[other].goes_to(it)
        and not moves[other].was.has_answer_of(moves[index].was)
    })

    best = partners.max_by(other => it.now.full_likeness(edits[other].was)) else continue
    paired.extend([moves[index].id, moves[best].id])
    found.push((moves[index], moves[best]))
  }

  found
}

// The wording of a move's two prompts or contexts, and of the same with all their blanks hidden.
type Edit { was: Wording, now: Wording, outline_was: Wording, outline_now: Wording }

fn Edit.of_contexts(move: Move) -> Edit {
  (was, now) = (move.was.context_wording(), move.now.context_wording())
  Edit { was, now, outline_was: was, outline_now: now }
}

fn Edit.of_prompts(move: Move) -> Edit {
  Edit {
    was: Wording(move.was.prompt),
    now: Wording(move.now.prompt),
    outline_was: outline_of(move.was),
    outline_now: outline_of(move.now),
  }
}

// Sentences that only differ in their blanks are told apart by their contexts.
fn outline_of(mark: Mark) -> Wording {
  role = mark.role else return Wording(mark.prompt)
  Wording("{role.outline} {(mark.context else []).join(" ")}")
}

// Whether the new prompt is more like the other's old prompt than its own. A prompt also shows its
// sentence's other blanks, and the outlines tell when it's just those that have moved.
fn Edit.goes_to(self, other: Edit) -> Bool {
  @now.is_more_like(other.was, than: @was)
    and not @outline_now.is_more_like(@outline_was, than: other.outline_was)
}
