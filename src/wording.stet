// How alike two pieces of text are, judged by the words that carry their meaning.
import unicode

const common_words = Set.of(
  """
    a all an and any are as at be been but by can do does each every for from has have how i if in
    into is it its no not of on or our s so that the their there these they this to us use used
    uses was we were what when where which who why will with you your
    """.words()
    .map(word => "{word}")
)

pub fn is_common(word: Str) -> Bool { common_words.has(word) }

// Only this much of a word is compared, so that "deploys" matches "deployed".
const stem_chars = 5

// The `stems` are of its keywords, and `all_stems` of its common words too.
pub type Wording { stems: Set<Text>, all_stems: Set<Text> }

pub fn Wording.new(text: Str) -> Wording {
  words = words_of(text)
  keywords = words.filter(word => not is_common(word))
  telling = if keywords.is_empty() { words } else { keywords }
  Wording {
    stems: Set.of(telling.map(word => stem(word))),
    all_stems: Set.of(words.map(word => stem(word))),
  }
}

// The percentage of the two texts' keywords that they share. It's 0 only if they share none.
pub fn Wording.likeness(self, other: Wording) -> Int { percent_shared(@stems, other.stems) }

// The same for all their words, which tells "Copy from" from "Copy to".
pub fn Wording.full_likeness(self, other: Wording) -> Int {
  percent_shared(@all_stems, other.all_stems)
}

fn percent_shared(first: Set<Text>, second: Set<Text>) -> Int {
  shared = first.count(word => second.has(word))
  if shared == 0 { 0 } else { (200 * shared).ceil_div(first.size + second.size) }
}

// Common words only count between two texts that have the same keywords.
pub fn Wording.is_more_like(self, other: Wording, than: Wording) -> Bool {
  if other.stems == than.stems { return @full_likeness(other) > @full_likeness(than) }
  @likeness(other) > @likeness(than)
}

pub fn Wording.keywords(self) -> List<Text> { @stems.keys() }

// The stems of the words that the other text lacks.
pub fn Wording.without(self, other: Wording) -> List<Text> {
  @all_stems.difference(other.all_stems).keys()
}

pub const resemblance = 50

pub fn Wording.resembles(self, other: Wording) -> Bool { @likeness(other) >= resemblance }

// Whether unrelated cards are unlikely to have this answer, as they well may have "no" or "3".
pub fn is_distinctive(answer: Str) -> Bool {
  match words_of(answer)[..] {
    [word] => word is not "yes" | "no" | "true" | "false"
      and not (word.size <= 2 and word.to_int() is not none)
    else => true
  }
}

// The text with one space between its words, and none between Chinese or Japanese letters, where a
// line may break anywhere.
pub fn without_layout(text: Str) -> Text {
  var plain = "", is_after_wide = false
  for word in unicode.words(text) {
    widths = word.char_list().map(unicode.char_width)
    if not plain.is_empty() and not (is_after_wide and widths.first() == 2) { plain.push(' ') }
    plain.add(word)
    is_after_wide = widths.last() == 2
  }

  plain
}

fn stem(word: Str) -> Text {
  if word.bytes.any(byte => byte.is_digit()) { return word }
  word.trim_suffix("s").first_chars(stem_chars)
}

// Chinese and Japanese have no spaces, so each wide letter counts as a word.
pub fn words_of(text: Str) -> List<Text> {
  var spaced = ""
  for char in unicode.lower(text).chars {
    if not unicode.is_letter(char) and not unicode.is_digit(char) {
      spaced.push(' ')
    } else if unicode.char_width(char) > 1 {
      spaced.add(" {char} ")
    } else {
      spaced.push_char(char)
    }
  }

  spaced.words().map(word => "{word}")
}

expect Wording("We deploy the API.").likeness(Wording("APIs are deployed")) == 100
expect Wording("The port is").likeness(Wording("The limit is")) == 0
expect Wording("It is").resembles(Wording("That is"))
expect Wording("日本の首都は").resembles(Wording("日本国の首都が"))
expect is_distinctive("Tuesday") and is_distinctive("5432") and is_distinctive("no limit")
expect not is_distinctive("Yes.") and not is_distinctive("42")

expect without_layout(" rm -r\n\t/ tmp ") == "rm -r / tmp"
  and without_layout("東\n京 A") == "東京 A"
