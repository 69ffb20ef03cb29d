// Tells which part each of a sentence's blanks plays, by the words around it. When "Ann reports to
// Bob" becomes "Bob now reports to Ann", it's the answers that have changed.
import ../marks { Role, hole, only_lists }
import ../wording

// Whether an answer has gone from its own part to another blank's. In doubt it hasn't.
pub fn is_changed(was: Role, now: Role) -> Bool {
  if was.outline == now.outline { return was.position != now.position }
  (some(before), some(after)) = (Part.find(was), Part.find(now)) else return false

  // If it has traded places, then it's with this blank.
  (some(other_before), some(other_after)) =
    (before.neighbor_like(after), after.neighbor_like(before)) else return false
  own = fates(before.cues(), before.all[other_before], after.cues(), after.all[other_after])
  others = fates(before.all[other_before], before.cues(), after.all[other_after], after.cues())
  is_in_order = (before.at < other_before) == (after.at < other_after)
  (have_crossed(own) and have_crossed(others))
    or outweigh(own, others, is_in_order)
    or outweigh(others, own, is_in_order)
}

// A word, and which side of a blank it's on.
data Cue { word: Text, is_before: Bool }

// The cues of each position in a sentence, the nearest first, and which of them is the blank's.
type Part { all: List<List<Cue>>, at: Int }

// Returns none if a "[...]" in the notes has been taken for a blank, and the positions don't fit.
fn Part.find(role: Role) -> Part? {
  pieces = role.outline.split_text(hole)
  var all = List<List<Cue>>(), before = words_in(pieces[0])
  for piece in pieces[1..pieces.size - 1] {
    if only_lists(piece) { continue }
    (after, before_next) = divide(piece)
    all.push(cues_of(before, after))
    before = before_next
  }

  all.push(cues_of(before, words_in(pieces[pieces.size - 1])))
  at = if only_lists(pieces[0]) { role.position } else { role.position - 1 }
  if 0 <= at < all.size { Part { all, at } } else { none }
}

fn Part.cues(self) -> [Cue] { @all[@at] }

// The other position in this sentence that shares the most words with that part.
fn Part.neighbor_like(self, part: Part) -> Int? {
  words = Set.of(part.cues().map(cue => copy cue.word))
  List
    .filled_by(@all.size, at => at)
    .filter(at => at != @at)
    .max_by(at => @all[at].count(cue => words.has(cue.word)))
}

// The words of earlier clauses count as the farthest.
fn cues_of(before: [Text], after: [Text]) -> List<Cue> {
  earlier = before.reversed().map(word => Cue { word, is_before: true })
  near = earlier.find_where(cue => cue.word == clause_break) else earlier.size
  copy earlier[..near] + after.map(word => Cue { word, is_before: false }) + earlier[near..]
}

// Gives the text between two blanks to the first as far as its clause ends, and the rest to the
// second. Inside one clause, both have all of it. If it has no telling word, its signs do instead.
fn divide(between: Str) -> (List<Text>, List<Text>) {
  words = words_in(between)
  if words.all(word => word == clause_break) {
    signs = between.words().map(sign => "{sign}")
    return (signs, signs)
  }

  at = words.find(clause_break) else return (words, words)
  (copy words[..at], copy words[at + 1..])
}

const clause_break = "and"

// Leaves out words that say nothing of a part, as "is" doesn't in "The capital is Paris".
fn words_in(text: Str) -> List<Text> {
  var joined: Text = text
  for sign in [",", ";", "|", "，", "；"] { joined = joined.replace(sign, " {clause_break} ") }
  wording.words_of(joined)
    .filter(word => word is not "is" | "are" | "was" | "were" | "now")
    .map(word => if word is "or" | "but" | "while" { clause_break } else { word })
}

// What has become of a word that told one blank from the other.
type Fate = kept | crossed | unclear

fn fates(own: [Cue], others: [Cue], own_now: [Cue], others_now: [Cue]) -> List<Fate> {
  (shared, mine, theirs) = (Set.of(others), Set.of(own_now), Set.of(others_now))
  own.filter(cue => cue.word != clause_break and not shared.has(cue)).map(cue => {
    // A keyword that only this blank had may have gone to either side, as "owner" may.
    turned = Cue { ..cue, is_before: not cue.is_before }
    may_turn = not wording.is_common(cue.word) and not shared.has(turned)
    sign = if may_turn and not mine.has(cue) and not theirs.has(cue) { turned } else { cue }
    match (mine.has(sign), theirs.has(sign)) {
      (true, false) => Fate.kept
      (false, true) => Fate.crossed
      else => Fate.unclear
    }
  })
}

// Whether a blank's nearest word is now the other's, or all of its words that are left are.
fn have_crossed(words: [Fate]) -> Bool {
  words.first() == :crossed or (words.has(:crossed) and not words.has(:kept))
}

// Whether one blank's words show a trade, though the other's don't. While the blanks stay in order,
// what opens or closes the sentence stays with them, whatever it's about.
fn outweigh(words: [Fate], others: [Fate], is_in_order: Bool) -> Bool {
  if words.first() != :crossed { return false }
  not others.has(:kept) or (is_in_order and (others.has(:crossed) or not words.has(:kept)))
}
