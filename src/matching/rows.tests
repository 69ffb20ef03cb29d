import ../cards { Card }
import ../deck { edit_notes, studied, summary }
import ../schedule { Progress }
import ./samples { Value }

test "cells keep their histories when their columns trade places, headers and all" {
  var deck = studied(
    "| Service | Owner | Backup |\n|-|-|-|\n| web | <Ann> | <Bob> |\n| mail | <Cy> | <Dee> |"
  )
  edit_notes(
    edit deck,
    "| Service | Backup | Owner |\n|-|-|-|\n| web | <Bob> | <Ann> |\n| mail | <Dee> | <Cy> |",
  )
  expect summary(deck, :by_place) == "1=Owner:Ann 2=Backup:Bob 3=Owner:Cy 4=Backup:Dee"
}

const headers = ["Owner", "Backup", "Tester"]

type Column = Int where 0 <= it < 3

// A table whose rows start with a name. `order` lists its other columns.
fn roster(rows: [[Value; 3]], order: [Int], is_name_last: Bool = false) -> Text {
  var lines = [["Service"] + order.map(at => headers[at])].map(cells => cells.map(it => "{it}"))
  for index, row in rows {
    lines.push(["host{index}"] + order.map(at => "<{row[at].text}>"))
  }

  for edit cells in lines {
    if is_name_last { cells.push(cells.remove(0)) }
  }

  text = lines.map(cells => "| {cells.join(" | ")} |")
  "{text[0]}\n|-|-|-|-|\n{text[1..].join("\n")}"
}

test "wherever the columns go, a cell keeps its history just if it keeps its answer" (
  rows: [[Value; 3]; 3],
  ranks: [u8; 3],
  is_name_last: Bool,
  exchanged: (Column, Column),
) {
  var deck = studied(roster(rows, [0, 1, 2])), edited = rows.map(row => row)
  was = copy deck.cards
  for edit row in edited { row.swap(exchanged.0, exchanged.1) }
  edit_notes(edit deck, roster(edited, [0, 1, 2].sorted_by(at => ranks[at]), is_name_last))
  for id in deck.in_reading_order() {
    Card { mark, progress, .. } = deck.cards[id]
    column = headers.find((mark.context else [])[0]) else panic("it's under a header")
    own_id = 3 * (mark.place.line - 3) + column + 1
    if mark.answer == was[own_id].mark.answer {
      expect id == own_id and progress == was[id].progress
    } else {
      expect progress == Progress {}
    }
  }
}

test "cells keep their histories when their columns are reordered along with other edits" {
  var deck = studied("# A\n| Service | Owner | Backup |\n|-|-|-|\n| web | <Ann> | <Bob> |")
  if each(false, true) { edit_notes(edit deck, "") }
  (heading, name) = (each("A", "B"), each("web", "web site"))
  edited = "# {heading}\n\n| Service | Backup | Owner |\n|-|-|-|\n| {name} | <Bob> | <Ann> |"
  if each(false, true) { edit_notes(edit deck, edited) } else { edit_notes(edit deck, "", edited) }
  expect summary(deck) == "1=Ann 2=Bob"
}

test "cells keep their histories when reordering columns makes two rows read as each other did" {
  var deck =
    studied("| Role | Reads | Pays |\n|-|-|-|\n| <dev> | yes | no |\n| <boss> | no | yes |")
  edit_notes(
    edit deck,
    "| Role | Pays | Reads |\n|-|-|-|\n| <dev> | no | yes |\n| <boss> | yes | no |",
  )
  expect summary(deck) == "1=dev 2=boss"
  edit_notes(
    edit deck,
    "| Role | Pays | Reads |\n|-|-|-|\n| <boss> | no | yes |\n| <dev> | yes | no |",
  )
  expect summary(deck) == "1=boss* 2=dev*"
}

test "cells that trade places in a row restart under their headers" {
  table = "| Service | Timeout | Retries |\n|-|-|-|\n| auth |"
  var deck = studied("{table} <30> | <2> |")
  edit_notes(edit deck, "{table} <2> | <30> |")
  expect summary(deck, :by_place) == "1=Timeout:2* 2=Retries:30*"
}

test "cells that no header tells apart start again when they trade places" {
  above = each("", "# A\n", "# A\n| | | |\n|-|-|-|\n", "| Service | Name | Name |\n|-|-|-|\n")
  var deck = studied("{above}| web | <Ann> | <Bob> |")
  edit_notes(edit deck, "{above}| web | <Bob> | <Ann> |{each("", " 2027 |")}")
  expect summary(deck) == "3=Bob* 4=Ann*"
}
