// What a card stands under in its notes, and how much of that it may show.
import unicode
import ./prose { is_letter_or_digit }

// The parts, outermost first. Their blanks are hidden, but not a card's own answer, or changing
// that answer would move the card to another context.
pub type Context = List<Text>

// What stands in a context for a phrase that it hides.
pub const cover = "___"

pub const separator = " > "

// The two contexts with their differing inner parts exchanged, for each number of inner parts.
pub fn crossings(first: [Text], second: [Text]) -> List<(Context, Context)> {
  var found = List<(Context, Context)>()
  for inner in 1..=max(first.size, second.size) {
    (first_inner, second_inner) = (first.last_items(inner), second.last_items(inner))
    if first_inner == second_inner { continue }
    found.push(
      (
        copy first[..first.size - first_inner.size] + second_inner,
        copy second[..second.size - second_inner.size] + first_inner,
      )
    )
  }

  found
}

// Hides the answer wherever it stands as whole words, even if it runs from one part into the next.
pub fn hide_answer(context: [Text], answer: Str) -> Context {
  var shown: Context = copy context
  for form in [without_stop(answer), bare(answer)] {
    wanted = tokens_of(form).map(token => copy token.folded)
    if not wanted.is_empty() { shown = hide(shown, wanted) }
  }

  shown
}

fn is_stop(char: Char) -> Bool { char is '.' | '!' | '?' | '。' | '！' | '？' }

// An answer that's nothing but stops keeps them.
fn without_stop(answer: Str) -> Str {
  (before, _) = unicode.split_suffix_where(answer, is_stop)
  if before.is_blank() { answer } else { before }
}

// Without the signs of code or emphasis around it.
fn bare(answer: Str) -> Str {
  without_stop(without_stop(answer).trim_chars(ascii_set("`*_")))
}

fn hide(parts: [Text], wanted: [Text]) -> Context {
  // No part has a line break, so one can stand for the separator.
  text = parts.join("\n>\n")
  tokens = tokens_of(text)
  folded = tokens.map(token => copy token.folded)
  var shown = "", done = 0
  for at, token in tokens {
    if token.start < done or folded[at..].first_items(wanted.size) != wanted { continue }
    end = tokens[at + wanted.size - 1].end
    shown.add(text[done..token.start])
    shown.add(text[token.start..end].split('\n').map(_ => cover).join("\n"))
    done = end
  }

  shown.add(text[done..])
  var hidden = Context()
  for index, line in shown.lines() {
    if index % 2 == 0 { hidden.push(line) }
  }

  hidden
}

// A word or a single sign. Chinese and Japanese have no spaces, so each wide letter is a word.
data Token { start: Int, end: Int, folded: Text }

fn tokens_of(text: Str) -> List<Token> {
  var tokens = List<Token>(), start = 0
  while start < text.size {
    var rest = text[start..]
    (word, _) = unicode.split_prefix_where(rest, is_narrow_letter_or_digit)
    char = rest.next_char() else panic("there's text left")
    end = start + max(word.size, char.utf8_size())
    if not char.is_space() {
      tokens.push(Token { start, end, folded: unicode.fold_full(text[start..end]) })
    }

    start = end
  }

  tokens
}

fn is_narrow_letter_or_digit(char: Char) -> Bool {
  is_letter_or_digit(char) and unicode.char_width(char) < 2
}
