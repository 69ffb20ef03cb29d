// Keeps track of what the text that's being read stands under.
import ./contexts { Context }
import ./tables

data Heading { level: Int, text: Text }

// Its `text` has its blanks filled in.
pub data Item { bullet: Text, text: Text = "" }

// Which of the file's lists an item is in, and where.
pub data ItemId { list: Int, index: Int }

// A list that may still go on. `item` is its latest item, as a context shows it.
data OpenList { id: Int, depth: Int, is_numbered: Bool, lead: Text, item: Text = "" }

// How far a table has been read, with the cells of its first row.
type Table = absent | begun(List<Text>) | headed(List<Text>) | unheaded

pub type Layout {
  headings: List<Heading> = [],
  lists: List<OpenList> = [],  // the outermost first
  lead: Text = "",             // the sentence that would lead up to a list that began here
  table: Table = :absent,
  pub readonly is_in_item_text: Bool = false,
  is_after_empty_line: Bool = false,
  pub readonly seen: Set<Context> = Set(),    // every context that a card could have had so far
  pub readonly items: List<List<Item>> = [],  // of each list so far
}

pub fn Layout.new() -> Layout { Layout {} }

// `column` is for a blank in a table's row.
pub fn Layout.context(self, column: Int? = none) -> Context {
  var parts = @headings.map(heading => copy heading.text)
  for list in @lists { parts.extend([list.lead, list.item]) }
  if @table is :headed(header) and column is some(index) and header.get(index) is some(cell) {
    parts.push(cell)
  }

  parts.retain(part => not part.is_blank())
  parts
}

fn Layout.see(edit self, take context: Context) {
  if not context.is_empty() { @seen.add(context) }
}

// Begins anything but a list item. That ends the lists that it isn't indented under.
pub fn Layout.begin_block(edit self, depth: Int) {
  @lists.retain(list => list.depth < depth)
  @lead = ""
  @table = :absent
  @is_in_item_text = false
  @is_after_empty_line = false
}

pub fn Layout.begin_item(edit self, depth: Int, bullet: Str) {
  is_numbered = bullet[0].is_digit()
  var list = OpenList { id: @items.size, depth, is_numbered, lead: @lead }
  if @lists.first_where(it => it.depth >= depth) is some(above) {
    goes_on = above.is_numbered == is_numbered or not @is_after_empty_line
    list = if goes_on {
      OpenList { ..list, id: above.id, lead: above.lead }
    } else {
      OpenList { ..list, lead: "" }
    }
  }

  if list.id == @items.size { @items.push([]) }
  @items[list.id].push(Item { bullet })
  @begin_block(depth)
  @lists.push(list)
  @is_in_item_text = true
}

// The innermost item that's being read.
pub fn Layout.item(self) -> ItemId? {
  list = try @lists.last()
  ItemId { list: list.id, index: @items[list.id].size - 1 }
}

pub fn Layout.item_depth(self) -> Int? { @lists.last()?.depth }

pub fn Layout.add_empty_line(edit self) {
  @is_after_empty_line = true
  @table = :absent
}

pub fn Layout.is_in_table(self) -> Bool { @table is not :absent }

// Follows the reading of the row's own blanks, which are hidden in `row`.
pub fn Layout.add_row(edit self, row: Str) {
  if @table is :absent {
    @table = :begun(tables.cells(row))
  } else if @table is :begun(first) {
    is_dashes = row.has('-') and row.trim_chars(ascii_set("|-: ")).is_empty()
    width = first.size
    @table = if is_dashes { :headed(first) } else { :unheaded }
    for column in 1..width { @see(@context(column)) }
  }
}

// Gives the text of the block that's being read, with its blanks filled in and with them hidden,
// and its last sentence if that leads up to a list.
pub fn Layout.set_text(edit self, filled: Str, covered: Str, lead: Str = "") {
  if @is_in_item_text and @item() is some(id) {
    @items[id.list][id.index].text = filled
    @lists[@lists.size - 1].item = covered
    @is_in_item_text = false
    @see(@context())
  } else if not lead.is_empty() {
    @lead = lead
    @see(@context() + [copy @lead])
  }
}

// Whether it ends in a colon or a question mark.
pub fn leads_on(sentence: Str) -> Bool {
  plain = sentence.trim_end_chars(ascii_set("*_"))
  [":", "?", "：", "？"].any(sign => plain.ends_with(sign))
}

// This comes before a heading's own blanks are read, and `open_heading` after.
pub fn Layout.close_headings(edit self, level: Int) {
  @begin_block(0)
  @headings.retain(heading => heading.level < level)
}

pub fn Layout.open_heading(edit self, level: Int, text: Str) {
  unsigned = text.trim_end_chars("#")
  has_closing_signs = unsigned.is_empty() or unsigned.ends_with(" ")
  @headings.push(Heading { level, text: if has_closing_signs { unsigned.trim() } else { text } })
  @see(@context())
}

// How many of the file's lines are front matter.
pub fn front_matter_size(lines: [Str]) -> Int {
  [first, second, ..] = lines else return 0
  if first.trim_end() != "---" or second.is_blank() { return 0 }
  lines[1..].find_where(line => line.trim_end() is "---" | "...").map(at => at + 2) else 0
}
