import tasks
import server/scenarios {
  CommandResult, becomes_true, check_all_or_nothing, move_clock, run_command, write_file,
}
import ../helpers { marked }
import ../main { answers_in, misses, review, start_session, with_notes }
import ../releases { Release, SavedCard, Studied }

const failing_notes = "We deploy on <Tuesday>.\nThe cache is <Redis>.\n"

// The cards of those notes, with four misses each.
fn failing_cards() -> List<SavedCard> {
  missed = Studied { gap: 1, ease: 170, misses: 4, grades: misses(4) }
  goods: List<(Text, Text)> = [("2020-01-05", "good"), ("2020-01-08", "good")]
  recovered = Studied { ..missed, due: "2020-01-13", gap: 5, grades: misses(4) + goods }
  [
    SavedCard { line: 1, prompt: "We deploy on [...].", answer: "Tuesday", studied: missed },
    SavedCard { line: 2, prompt: "The cache is [...].", answer: "Redis", studied: recovered },
  ]
}

fn took_back(grade: Str, id: Int) -> CommandResult {
  CommandResult { stdout: "Took back \"{grade}\" for card {id}.\n" }
}

fn nothing_to_undo() -> CommandResult {
  CommandResult { exit_code: 1, stderr: "cards: nothing to undo\n" }
}

test "undo takes back the grades that suspended two cards, and they're asked again" with scenarios {
  with_notes(failing_notes, () => {
    write_file(".cards.json", Release.before_contexts.deck(failing_cards()))
    asked = "\n[2 left] a.md:1 (review)\nWe deploy on [...].\nEnter shows the answer, q stops: \n"
      + "Answer: Tuesday\n1 again (1d), 2 hard (2d), 3 good (3d), 4 easy (5d): \n"
      + "Suspended after 5 misses. Reword it, and run: cards resume 1\n"
      + "\n[1 left] a.md:2 (review)\nThe cache is [...].\nEnter shows the answer, q stops: \n"
      + "Answer: Redis\n1 again (1d), 2 hard (6d), 3 good (8d), 4 easy (10d): \n"
    expect run_command("review", input: "\n1\n\n1\n").stdout
      == "{asked}Suspended after 5 misses. Reword it, and run: cards resume 2\n"
        + "\nDone for today: 2 cards answered.\n"
    expect run_command("undo") == took_back("again", 2)
    expect run_command("list").stdout == """
      ID  Due        Where   Question
       1  suspended  a.md:1  We deploy on [...].
       2  today      a.md:2  The cache is [...].

      """
    expect run_command("undo") == took_back("again", 1)
    expect run_command("undo") == nothing_to_undo()
    expect run_command("review", input: "\n1\n\nq\n").stdout
      == "{asked}\nStopped with 1 card left for today.\n"
    expect run_command("undo") == took_back("again", 1)
  })
}

test "undo takes --notes and no id, and leaves an earlier release's grades alone" with scenarios {
  (notes, deck) = each(
    (failing_notes[..], Release.before_contexts.deck(failing_cards())),
    ("Use <Go>.", Release.first.after_one_answer()),
  )
  with_notes("", () => {
    write_file("notes/a.md", marked(notes))
    write_file("notes/.cards.json", deck)
    expect run_command("undo --notes notes") == nothing_to_undo()
    expect run_command("undo 1 --notes notes").exit_code == 2
  })
}

test "undo reaches today's other sessions until local midnight, and show lists it" with scenarios {
  with_notes("Use <Go>. Ask <Ann>. Tell <Bob>.", () => {
    for grade in ["2", "1", "4"] { review(grade, count: 1) }
    expect run_command("undo") == took_back("easy", 3)
    move_clock(2h + 50m)
    expect run_command("TZ=JST-9 undo") == took_back("again", 2)
    expect run_command("show 2").stdout
      .ends_with("Due:      new\n2027-01-06  again\n2027-01-06  taken back\n")
    move_clock(20m)
    expect run_command("TZ=JST-9 undo") == nothing_to_undo()
  })
}

test "undo reads the notes first, and so sees that a card has restarted" with scenarios {
  with_notes("Use <Go>. Ask <Ann>.", () => {
    review()
    write_file("a.md", marked("Use <Go>. Ask <Bob>."))
    expect run_command("undo").stdout == took_back("good", 1).stdout
    expect run_command("undo") == nothing_to_undo()
  })
}

test "a session that's open asks a card again once another run has undone it" with scenarios {
  with_notes("Use <Go>. Ask <Ann>.", () => {
    open = start_session("Use [...]")
    open.type_text("\n1\n")
    expect becomes_true(1s, () => open.stdout().contains("Ask [...]"))
    expect run_command("undo") == took_back("again", 1)
    open.type_text("\n3\n\n3\n")
    expect open.wait_for_exit(1s) == 0 and answers_in(open.stdout()) == ["Go", "Ann", "Go"]
    expect run_command("list").stdout.count("2027-01-08") == 2
  })
}

test "a session asks again if another run grades and undoes its open question" with scenarios {
  with_notes("Use <Go>.", () => {
    idle = start_session("Use [...]")
    review("1")
    expect run_command("undo") == took_back("again", 1)
    idle.type_text("\n2\n\n3\n")
    expect idle.wait_for_exit(1s) == 0 and idle.stdout().contains("Not recorded")
    expect run_command("list").stdout.contains("1  2027-01-08")
  })
}

test "undos that race each take back another grade" with scenarios {
  with_notes("Use <Go>. Ask <Ann>.", () => {
    review()
    simulate(only: [], () => {
      results = tasks.map([1, 2, 3], _ => run_command("undo"))
      expect results.sorted_by(it => copy it.stdout)
        == [nothing_to_undo(), took_back("good", 1), took_back("good", 2)]
    })
  })
}

test "whatever fails, an undo is whole or absent" with scenarios {
  with_notes("We use <Go>.", () => {
    review()
    check_all_or_nothing("undo", reads: ["show 1"])
  })
}
