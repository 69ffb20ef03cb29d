// Keeps track of what the text that's being read stands under.
import ./contexts { Context }

data Heading { level: Int, text: Text }

pub type Layout { headings: List<Heading> = [] }

pub fn Layout.new() -> Layout { Layout {} }

pub fn Layout.context(self) -> Context {
  @headings.map(heading => copy heading.text).filter(part => not part.is_blank())
}

// This comes before a heading's own blanks are read, and `open_heading` after.
pub fn Layout.close_headings(edit self, level: Int) {
  @headings.retain(heading => heading.level < level)
}

pub fn Layout.open_heading(edit self, level: Int, text: Str) {
  unsigned = text.trim_end_chars("#")
  has_closing_signs = unsigned.is_empty() or unsigned.ends_with(" ")
  @headings.push(Heading { level, text: if has_closing_signs { unsigned.trim() } else { text } })
}

// How many of the file's lines are front matter.
pub fn front_matter_size(lines: [Str]) -> Int {
  [first, second, ..] = lines else return 0
  if first.trim_end() != "---" or second.is_blank() { return 0 }
  lines[1..].find_where(line => line.trim_end() is "---" | "...").map(at => at + 2) else 0
}

// The level of the heading that this line would make of the one above.
pub fn underline_level(line: Str) -> Int? {
  if line.starts_with("===") and line.trim_chars("=").is_empty() { return 1 }
  if line.starts_with("---") and line.trim_chars("-").is_empty() { 2 } else { none }
}

// The width of a margin, without the signs that quote it.
pub fn depth_of(margin: Str) -> Int {
  var columns = 0
  for byte in margin.replace("> ", "").replace(">", "").bytes {
    columns = if byte == '\t' { (columns + 1).round_up(4) } else { columns + 1 }
  }

  columns
}

// A line that's indented this far is code, and can't be a heading.
pub const code_depth = 4
