// A blank that's a whole list item has nothing around it but its list, so that's what it asks with.
import ./layout { Item, ItemId }
import ./marks { Key, Listed, Mark, key_of }

// The index of a mark that's in an item, and whether it's the whole of it.
pub data Member { mark: Int, item: ItemId, is_whole: Bool }

// A list is known by this much of its text, which each of its cards is saved with. Two lists that
// only differ later take one turn.
const known_bytes = 500

// Gives each lone item its list for a prompt, and tells all the blanks in that list that they're in
// it.
pub fn finish(edit marks: List<Mark>, members: [Member], lists: [List<Item>]) {
  for id, group in members.group_by(member => member.item.list) {
    if not group.any(member => member.is_whole) { continue }
    items = lists[id]
    text = items.map(item => copy item.text).join("\n")
    lines = items.map(item => copy "{item.bullet} {item.text}".trim_end())
    for Member { mark: at, item, is_whole } in group {
      edit mark = marks[at]
      mark.list = Listed {
        text: text.first_bytes(known_bytes),
        lone_at: if is_whole { item.index } else { none },
      }

      if is_whole {
        var shown = copy lines
        shown[item.index] = "{items[item.index].bullet} {mark.prompt}"
        mark.prompt = shown.join("\n")
      }
    }
  }
}

// Copies of a mark are one card, which only has one list. So this makes one list of all those that
// have a copy, and puts every copy in it.
pub fn join_shared(edit marks: List<Mark>) {
  var lists_by_card = Map<Key, Text>(), joined = Map<Text, Text>()
  for mark in marks {
    list = mark.list else continue
    if list.lone_at is not none { continue }  // Its copies are in lists with the same text.
    first = root(joined, lists_by_card.get_or_insert(key_of(mark), list.text))
    own = root(joined, list.text)
    if own != first { joined[own] = first }
  }

  if lists_by_card.is_empty() { return }
  for edit mark in marks {
    text = mark.list?.text else lists_by_card.get(key_of(mark)) else continue
    mark.list = Listed { text: root(joined, text), lone_at: mark.list?.lone_at }
  }
}

// The list that this one has been joined to, or else itself.
fn root(joined: Map<Text, Text>, list: Str) -> Text {
  var found: Text = list
  while joined.get(found) is some(other) { found = other }
  found
}

// A list item's text, without the box that it starts with in a checklist.
pub fn without_box(text: Str) -> Str {
  if text.first_bytes(4) is "[ ] " | "[x] " | "[X] " { text[4..] } else { text }
}

// The bullet and the text of one line of a lone item's prompt, as `finish` wrote it, less its box.
fn split_item(line: Str) -> (Str, Str) {
  (bullet, text) = line.cut(' ')
  (bullet, without_box(text else ""))
}

// Its prompt without any box, so that it's the same however its list is ticked.
pub fn prompt_without_boxes(mark: Mark) -> Text {
  if not mark.is_lone_item() { return without_box(mark.prompt) }

  // Every box ends like this. Most lists have none, and a long one is slow to take apart.
  if not mark.prompt.contains("] ") { return mark.prompt }
  items = mark.prompt.lines().map(line => {
    (bullet, text) = split_item(line)
    "{bullet} {text}"
  })

  items.join("\n")
}

// The text of the items around a lone one, which is empty at an end of its list.
pub data Neighbors { above: Text, below: Text }

pub fn neighbors(mark: Mark) -> Neighbors? {
  at = try mark.list?.lone_at
  lines = mark.prompt.lines()
  Neighbors { above: item_text(lines, at - 1), below: item_text(lines, at + 1) }
}

fn item_text(lines: [Str], at: Int) -> Text {
  line = lines.get(at) else return ""
  split_item(line).1
}

// What a run of lone items can be known by, when all their answers have changed.
pub type Side = whole_list | both | above | below

// Says where each lone item among the marks stands, by the nearest items that aren't among them. An
// end of a list isn't enough to go on, since every list has one.
pub fn slots(marks: [Mark], side: Side) -> Map<Key, Text> {
  var found = Map<Key, Text>(), start = 0
  items = marks
    .filter(mark => mark.is_lone_item())
    .sorted_by(mark => (mark.place.file[..], mark.place.line))
  for end, mark in items {
    if items.get(end + 1) is some(next) and is_next_item(mark, next) { continue }
    run = items[start..end + 1]
    start = end + 1
    (some(first), some(last)) =
      (neighbors(run[0]), neighbors(mark)) else panic("they're lone items")
    (above, below) = (first.above, last.below)
    slot = match side {
      :whole_list if above.is_empty() and below.is_empty() => "\n{run.size}"
      :both if not (above.is_empty() and below.is_empty()) => "{above}\n{below}"
      :above if not above.is_empty() => "{above}\n"
      :below if not below.is_empty() => "\n{below}"
      else => continue
    }

    for it in run { found[key_of(it)] = copy slot }
  }

  found
}

fn is_next_item(mark: Mark, next: Mark) -> Bool {
  mark.section() == next.section()
    and mark.list_turn() == next.list_turn()
    and mark.list?.lone_at.map(at => at + 1) == next.list?.lone_at
}
