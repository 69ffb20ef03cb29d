import time { Date }
import ./lists
import ./marks { Mark }
import ./notes
import ./schedule { Today }

// Day 0 is 2027-01-06.
pub fn day(number: Int) -> Today {
  (Date { year: 2027, month: 1, day: 6 }).plus_days(number) else panic("that's a date")
}

// Lets a test write <phrase> for a blank. One whose notes need > for itself names another `closer`.
pub fn marked(text: Str, closer: Str = ">") -> Text {
  text.replace("<", `{{`).replace(closer, "}}")
}

// What's found in the files a.md and b.md.
pub fn notes_in(a: Str, b: Str = "") -> notes.Findings {
  var found = notes.parse("a.md", marked(a))
  other = notes.parse("b.md", marked(b))
  found.marks.extend(other.marks)
  found.survey.sections.add_all(other.survey.sections)
  lists.join_shared(edit found.marks)
  found
}

pub fn marks_in(text: Str) -> List<Mark> { notes_in(text).marks }

// Notes with this many unrelated sentences, whose answers are 1, 2 and so on.
pub fn many_facts(count: Size) -> Text {
  List.filled_by(count, index => "- Fact{index + 1} is <{index + 1}>\n").join("")
}
