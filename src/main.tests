// These tests run the real main on a simulated machine.
import server/scenarios { CommandResult, read_file, remove_file, run_command, write_file }
import ./helpers { marked }

// Runs the scene on a machine whose only notes are in a.md.
fn with_notes(text: Str, scene: fn()) {
  scenarios.run(main, autostart: false, files: [("a.md", marked(text))], scene)
}

test "list shows the cards in every notes file" with scenarios {
  with_notes("We use <Go>.", () => {
    write_file("ops/b.TXT", "\nQ: Port?\nA: 80\n")
    for ignored in ["ci.yaml", ".git/c.md", "ops/.d.md"] {
      write_file(ignored, marked("No <card>."))
    }

    expect run_command("list") == CommandResult {
      stdout: """
        ID  Due  Where        Question
         1  new  a.md:1       We use [...].
         2  new  ops/b.TXT:2  Port?

        """,
      stderr: "Cards in the notes: 2 added.\n",
    }

    expect run_command("list").stderr == ""
  })
}

test "a card keeps its id when its file is renamed" with scenarios {
  with_notes("We use <Go>.", () => {
    _ = run_command("list")
    remove_file("a.md")
    write_file("b.md", marked("Ask <Ann>. We use <Go>."))
    expect run_command("list").stdout.contains("1  new  b.md:1  We use [...].")
  })
}

test "--notes names another folder, which has its own deck" with scenarios {
  with_notes("We use <Go>.", () => {
    write_file("work/b.md", marked("Ask <Ann>."))
    expect run_command("--notes work list").stdout.lines()[1..] == [" 1  new  b.md:1  Ask [...]."]
    expect read_file("work/.cards.json") is not none and read_file(".cards.json") is none
    expect run_command("--notes typo list")
      == CommandResult { exit_code: 1, stderr: "cards: \"typo\": no such file or folder\n" }
  })
}

test "a folder with no cards is left alone" with scenarios {
  with_notes("An <open blank.", () => {
    result = run_command("list")
    expect result.exit_code == 1
    expect result.stderr.starts_with("cards: a.md:1: this \{\{ has no }}\ncards: no cards found.")
    expect read_file(".cards.json") is none
  })
}

test "a file that isn't text is skipped with a warning" with scenarios {
  with_notes("We use <Go>.", () => {
    write_file("b.txt", [0xff])
    result = run_command("list")
    expect result.exit_code == 0 and result.stdout.contains("We use")
    expect result.stderr.starts_with("cards: b.txt: skipped: ")
  })
}

test "a damaged deck isn't overwritten" with scenarios {
  with_notes("We use <Go>.", () => {
    write_file(".cards.json", `{"cards":[[1,`)
    result = run_command("list")
    expect result.exit_code == 1 and result.stderr.contains("was left as it is")
    expect read_file(".cards.json") == `{"cards":[[1,`
  })
}

test "notes can't send commands to the terminal" with scenarios {
  with_notes("We \u{1b}[2J use <Go>.", () => {
    expect run_command("list").stdout.contains("We \u{fffd}[2J use")
  })
}
