// One line of a notes file, taken apart into its margin, its bullet and its text.
import unicode

// What indents or quotes a line, which is measured in two ways.
pub type Margin {
  // As it's written. Its size, with its > signs, says whether an item is outside a paragraph.
  pub readonly text: Str,
  // In columns, without its > signs. This says which item the line is nested under.
  pub readonly depth: Int,
}

const margin_chars = ascii_set("> \t")

// How many bytes of the line are its margin. The > of ">=" is text.
fn margin_size(line: Str) -> Int {
  size = line.bytes.skip(0, margin_chars)
  if line[..size].ends_with(">") and line[size..].starts_with("=") { size - 1 } else { size }
}

fn depth_of(margin: Str) -> Int {
  var columns = 0
  for byte in margin.replace("> ", "").replace(">", "").bytes {
    columns = if byte == '\t' { (columns + 1).round_up(4) } else { columns + 1 }
  }

  columns
}

// A line that's indented this far is code, and can't be a heading.
const code_depth = 4

pub type SourceLine {
  raw: Str,
  pub readonly number: Int,
  pub readonly margin: Margin,
  pub readonly content: Text,  // what follows the margin, with single spaces
  pub readonly is_item: Bool,
}

pub fn SourceLine.new(number: Int, raw: Str) -> SourceLine {
  margin = raw[..margin_size(raw)]
  spaced = unicode.words(raw).join(" ")
  content = spaced[margin_size(spaced)..]
  SourceLine {
    raw,
    number,
    margin: Margin { text: margin, depth: depth_of(margin) },
    content,
    is_item: starts_item(content),
  }
}

// The first of the lines below this one that isn't empty.
pub fn SourceLine.next_with_content(self, below: [Str]) -> SourceLine? {
  for index, raw in below {
    line = SourceLine(@number + 1 + index, raw)
    if not line.content.is_empty() { return line }
  }

  none
}

fn starts_item(content: Str) -> Bool {
  (marker, some(_)) = content.cut(' ') else return false
  digits = marker.bytes.count(byte => byte.is_digit())
  is_number = 1 <= digits <= 3 and marker.bytes[digits..] is ['.'] | [')']
  is_number or marker is "-" | "*" | "+" | "•"
}

// For a line that only looks like an item.
pub fn SourceLine.read_as_text(edit self) { @is_item = false }

// Its content, less an item's bullet or number.
pub fn SourceLine.text(self) -> Str {
  if @is_item and @content.cut(' ').1 is some(rest) { rest } else { @content }
}

// An item's bullet or number. A bullet with nothing after it is an empty item.
pub fn SourceLine.bullet(self) -> Str? {
  if @is_item or @content is "-" | "*" { @content.cut(' ').0 } else { none }
}

// The number that its content starts with.
pub fn SourceLine.leading_number(self) -> Int? {
  @content[..@content.bytes.skip(0, ascii_set("0123456789"))].to_int()
}

// The shortest margin that an item can have, and be inside the block that this line begins.
pub fn SourceLine.inner_margin_size(self) -> Int {
  @margin.text.size + if @is_item { 1 } else { 0 }
}

pub fn SourceLine.may_be_heading(self) -> Bool { not @is_item and @margin.depth < code_depth }

// The text after its # signs.
pub fn SourceLine.heading_text(self) -> Str? {
  if @text().starts_with("#") { @text().trim_start_chars("#").strip_prefix(" ") } else { none }
}

// The level of the heading that it would make of the line above.
pub fn SourceLine.underline_level(self) -> Int? {
  if @content.starts_with("===") and @content.trim_chars("=").is_empty() { return 1 }
  if @content.starts_with("---") and @content.trim_chars("-").is_empty() { 2 } else { none }
}

// Whether it has no text but the signs of a rule, as "---" and "* * *" have.
pub fn SourceLine.is_rule(self) -> Bool {
  not @content.is_empty() and @text().trim_chars(ascii_set("-=*_ ")).is_empty()
}

// The backticks or tildes with which it would open a block of code.
pub fn SourceLine.fence_marker(self) -> Str? { marker_of(@text()) }

fn marker_of(text: Str) -> Str? {
  length = max(text.bytes.skip(0, "`"), text.bytes.skip(0, "~"))
  if length < 3 or text[length..].has('`') { none } else { text[..length] }
}

// The line that opened a block of code. Its `margin` isn't part of the code.
pub data Fence { marker: Text, line: Int, margin: Text }

pub fn Fence.is_closed_by(self, line: SourceLine) -> Bool {
  marker_of(line.content) == line.content and line.content.starts_with(@marker)
}

pub fn Fence.code_in(self, line: SourceLine) -> Text {
  own = line.margin.text
  indent = own.strip_prefix(@margin) else own.trim_prefix(@margin.trim_end())
  line.raw[own.size - indent.size..].trim_end()
}
