// Small tests on running text: its words, its stops and its `code`.
import unicode

pub fn without_emphasis(text: Str) -> Str { text.trim_chars(ascii_set("*_")) }

pub fn is_only_a_stop(text: Str) -> Bool { without_emphasis(text) is "" | "." | "!" | "。" }

pub fn ends_like_prose(text: Str) -> Bool {
  without_closers(text).last_bytes(1) is "." | "?" | "!" | ":"
}

pub fn is_question(text: Str) -> Bool { text.ends_with("?") or text.ends_with("？") }

pub fn has_question_mark(text: Str) -> Bool { text.has('?') or text.contains("？") }

// Without the brackets, quotes and emphasis that may follow a stop.
pub fn without_closers(text: Str) -> Str {
  unicode.split_suffix_where(text, char => char is ')' | '"' | '”' | '*' | '_').0
}

// The line's next word decides, whatever braces, brackets or signs come before it. Code may start
// one.
pub fn starts_sentence(rest: Str) -> Bool {
  var word = unicode.split_prefix_where(
    rest,
    char => not is_letter_or_digit(char) and char is not '`' | '\n',
  ).1
  first = word.next_char() else return false
  first != '\n' and not unicode.is_lower(first) and not first.is_digit()
}

pub fn starts_word(rest: Str) -> Bool {
  not unicode.split_prefix_where(rest, is_letter_or_digit).0.is_empty()
}

pub fn has_word(text: Str) -> Bool {
  not unicode.split_prefix_where(text, char => not is_letter_or_digit(char)).1.is_empty()
}

pub fn is_letter_or_digit(char: Char) -> Bool { unicode.is_letter(char) or unicode.is_digit(char) }

// Returns the `code` that the text starts with, or just its opening backticks if nothing closes it.
pub fn code_span(text: Str) -> Str? {
  ticks = text[..text.bytes.skip(0, "`")]
  if ticks.is_empty() { return none }
  length = text[ticks.size..].find_bytes(ticks) else return ticks
  code = text[..length + 2 * ticks.size]

  // A stray backtick mustn't hide the lines below it, so there the closing one has to end a word.
  ends_word =
    code.trim_suffix(ticks).last_bytes(1) is not " " | "\n" and not starts_word(text[code.size..])
  if code.has('\n') and not ends_word { ticks } else { code }
}
