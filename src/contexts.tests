fn shown(context: Str, answer: Str) -> Text {
  hide_answer(context.split('/').map(part => "{part}"), answer).join(separator)
}

test "an answer is hidden as whole words, in any case" {
  expect shown("ANN's annual checks/Ask ann, not Joann", "Ann")
    == "___'s annual checks > Ask ___, not Joann"
  expect shown("Make  bounce, or make/bounce", "make\nbounce") == "___, or make > bounce"
  expect shown("Ports 80 and 8080", "80") == "Ports ___ and 8080"
  expect shown("STRASSE/ÉCOLE", "Straße") == "___ > ÉCOLE" and shown("ÉCOLE", "école") == "___"
  expect shown("東京都の川", "東京\n都") == "___の川"
  expect shown("Using C++ (or C)", "c++") == "Using ___ (or C)"
}

test "an answer is hidden whatever its final stop and the signs around it" {
  answer = each("rollback.", "Rollback!", "`rollback`", "**rollback**.", "_rollback._")
  expect shown("Rollback/On *rollback*.", answer) == "___ > On *___*."
}

test "an answer that's only signs is hidden" {
  expect shown("Use . here", ".") == "Use ___ here" and shown("Use * here", "*") == "Use ___ here"
  expect shown("a > b/c", ">") == "a ___ b > c" and hide_answer([], "a").is_empty()
}

test "an answer that runs over several parts is hidden in each" {
  expect shown("Mac/Open Settings/Network tab", "Settings > Network") == "Mac > Open ___ > ___ tab"
}

table Word | text: Str {
  ann      | "Ann"
  loud     | "ANN"
  annual   | "annual"
  bob      | "Bob"
  arrow    | ">"
}

type Phrase = List<Word> where 1 <= it.size <= 3

fn written(phrase: [Word]) -> Text { phrase.map(word => word.text).join(" ") }

test "no context shows its answer, and one without it is left alone" (
  parts: List<Phrase>,
  answer: Phrase,
) {
  context = parts.map(part => written(part))
  hidden = hide_answer(context, written(answer) + each("", "."))
  needle = " {written(answer)} ".lower_ascii()
  expect hidden.size == context.size
  if not " {context.join(" > ")} ".lower_ascii().contains(needle) { expect hidden == context }

  // The separators are always there, so they give nothing away.
  if answer.any(word => word != :arrow) {
    expect not " {hidden.join(" > ")} ".lower_ascii().contains(needle)
  }
}
