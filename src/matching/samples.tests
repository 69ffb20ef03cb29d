// Notes that several of the tests in this folder are built from.

pub table Value | text: Str {
  ohio          | "Ohio"
  oregon        | "Oregon"
  three         | "3"
  five          | "5"
}

// The ways to give a card the context @.
pub table Part | text: Str {
  heading      | "# @\nPort: <#>"
  lead         | "@:\n- Port: <#>"
  item         | "- @\n  - Port: <#>"
  column       | "| @ |\n|-|\n| <#> |"
}

pub fn Part.with_ports(self, ports: [(Str, Int)]) -> Text {
  ports.map(((name, port)) => @text.replace("@", name).replace("<#>", "<{port}>")).join("\n\n")
}

// The port under each of four headings. Answers repeat, so some cards are each other's twins.
pub fn hosts(top: Str, names: [Str], ports: [Value], is_reversed: Bool = false) -> Text {
  var sections = List.filled_by(4, at => "## {names[at]}\nPort: <{ports[at].text}>\n")
  if is_reversed { sections.reverse() }
  "# {top}\n{sections.join("")}"
}

pub fn steps(names: Str, heading: Str = "Release") -> Text {
  var text = "# {heading}\n"
  for index, name in names.words().list() { text.add("{index + 1}. <{name}>\n") }
  text
}
