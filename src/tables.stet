// Finds the cells in a table's row.
import ./prose { code_span }
import ./sentences { Sentence }

// Splits a table's row at each | that isn't escaped or in code. What's before the first is cell 0.
pub fn cells(row: Str) -> List<Text> {
  var found = List<Text>(), start = 0, at = 0
  while row.bytes[at..].find_in(ascii_set("|`")) is some(offset) {
    at += offset
    if row[at] == '|' and not row[..at].ends_with("\\") {
      found.push(row[start..at].trim())
      start = at + 1
    }

    at += code_span(row[at..])?.size else 1
  }

  found.push(row[start..].trim())
  found
}

// Which cell each blank is in, by the blank's start.
pub fn columns(row: Sentence) -> Map<Int, Int> {
  var found = Map<Int, Int>(), column = 0, end = 0
  for blank in row.blanks {
    column += cells(row.text[end..blank.start]).size - 1
    found[blank.start] = column
    end = blank.end
  }

  found
}
