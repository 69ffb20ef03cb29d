// A blank that's a whole list item has nothing around it but its list, so that's what it asks with.
import ./layout { Item, ItemId }
import ./notes { Mark }

// The index of a mark that's in an item, and whether it's the whole of it.
pub data Member { mark: Int, item: ItemId, is_whole: Bool }

// Gives each lone item its list for a prompt.
pub fn finish(edit marks: List<Mark>, members: [Member], lists: [List<Item>]) {
  for member in members {
    if not member.is_whole { continue }
    edit mark = marks[member.mark]
    var prompt = ""
    for index, item in lists[member.item.list] {
      if index > 0 { prompt.push('\n') }
      text = if index == member.item.index { mark.prompt } else { item.text }
      prompt.add("{item.bullet} {text}".trim_end())
    }

    mark.prompt = prompt
  }
}
