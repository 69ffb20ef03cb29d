// A blank in a table is known by its row and its header, wherever its column stands.
import ../contexts { Context }
import ../marks { Mark, Place }
import ../tables
import ../wording { without_layout }

pub fn is_cell(mark: Mark) -> Bool { mark.sentence.starts_with("|") }

// What stays the same when a table's columns are reordered. The context ends in the cell's header.
pub data Cell { sorted_row: Text, answer: Text, context: Context? }

pub fn cell_of(mark: Mark) -> Cell {
  cells = tables.cells(mark.prompt).filter(cell => not cell.is_empty()).sorted()
  Cell { sorted_row: cells.join("|"), answer: without_layout(mark.answer), context: mark.context }
}

// How many blanks each row in the notes has under each header.
pub type Headers { blanks: Map<(Place, Context?), Int> = Map() }

pub fn Headers.new(marks: [Mark]) -> Headers {
  var headers = Headers {}
  for mark in marks {
    if is_cell(mark) {
      headers.blanks.increment((copy mark.place, copy mark.context))
    }
  }

  headers
}

// Whether its header tells it from the other blanks in its row. With no headers, only its position
// does.
pub fn Headers.tell_apart(self, mark: Mark) -> Bool {
  @blanks.get((copy mark.place, copy mark.context)) == 1
}

// Whether the answer is under the header that it had, even if the headings above have changed.
pub fn Headers.are_kept(self, was: Mark, now: Mark) -> Bool {
  is_cell(was) and @tell_apart(now) and (was.context else []).last() == (now.context else []).last()
}

// Whether it has gone to another header, in a row that has a blank under its own.
pub fn Headers.are_crossed(self, was: Mark, now: Mark) -> Bool {
  is_cell(was) and was.context != now.context and @blanks.has((copy now.place, copy was.context))
}
