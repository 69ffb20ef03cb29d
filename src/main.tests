// These tests run the real main on a simulated machine, and so do those in commands/, which share
// the helpers at the top.
import file_details
import server/scenarios {
  CommandResult, HostProcess, becomes_true, move_clock, main_host, read_file, remove_file,
  run_command, start_command, write_file,
}
import ./helpers { day, many_facts, marked }
import ./releases { Release, SavedCard, Studied }

// Runs the scene on a machine whose only notes are in a.md.
pub fn with_notes(text: Str, scene: fn()) {
  scenarios.run(main, autostart: false, files: [("a.md", marked(text))], () => {
    move_clock(day(0).start_of_day() + 12h - Clock.now())
    scene()
  })
}

pub fn answers_in(output: Str) -> List<Text> {
  output.lines().filter_map(line => line.strip_prefix("Answer: ").map(answer => "{answer}"))
}

// Gives one grade to at most `count` cards, and returns their answers.
pub fn review(grade: Str = "3", count: Int = 99, env: Str = "") -> ignorable Text {
  result = run_command("{env} review", input: "\n{grade}\n".repeat(count))
  expect result.exit_code == 0
  answers_in(result.stdout).join(" ")
}

pub fn start_session(first_prompt: Str) -> HostProcess {
  process = start_command("review")
  expect becomes_true(1s, () => process.stdout().contains(first_prompt))
  process
}

// Answers 25 new cards, and then stays away for a month.
pub fn after_vacation(scene: fn()) {
  with_notes(many_facts(25), () => {
    _ = run_command("limit 25")
    review()
    move_clock(24h * 30)
    scene()
  })
}

// One miss a day, from 2020-01-01.
pub fn misses(count: Size) -> List<(Text, Text)> {
  List.filled_by(count, at => ("2020-01-0{at + 1}", "again"))
}

// What `list` prints, without its header.
pub fn listed() -> List<Text> {
  run_command("list").stdout.lines()[1..].map(line => "{line}")
}

test "list shows the cards in every notes file" with scenarios {
  with_notes("We use <Go>.", () => {
    write_file("ops/b.TXT", "\nQ: Port?\nA: 80\n")
    for ignored in ["ci.yaml", ".git/c.md", "ops/.d.md"] {
      write_file(ignored, marked("No <card>."))
    }

    expect run_command("list") == CommandResult {
      stdout: """
        ID  Due  Where        Question
         1  new  a.md:1       We use [...].
         2  new  ops/b.TXT:2  Port?

        """,
      stderr: """
        Starting a new deck for these notes, with its own history and daily limit.
        Cards in the notes: 2 added.

        """,
    }

    expect run_command("list").stderr == ""
  })
}

test "a card keeps its id when its file is renamed" with scenarios {
  with_notes("We use <Go>.", () => {
    _ = run_command("list")
    remove_file("a.md")
    write_file("b.md", marked("Ask <Ann>. We use <Go>."))
    expect run_command("list").stdout.contains("1  new  b.md:1  We use [...].")
  })
}

test "--notes names another folder, which has its own deck" with scenarios {
  with_notes("We use <Go>.", () => {
    write_file("work/b.md", marked("Ask <Ann>."))
    expect run_command("--notes work list").stdout.lines()[1..] == [" 1  new  b.md:1  Ask [...]."]
    expect read_file("work/.cards.json") is not none and read_file(".cards.json") is none
    expect run_command("--notes typo list")
      == CommandResult { exit_code: 1, stderr: "cards: \"typo\": no such file or folder\n" }
  })
}

test "a folder with no cards is left alone" with scenarios {
  with_notes("An <open blank.", () => {
    result = run_command("list")
    expect result.exit_code == 1
    expect result.stderr.starts_with("cards: a.md:1: this \{\{ has no }}\ncards: no cards found.")
    expect read_file(".cards.json") is none
  })
}

test "a file that isn't text is skipped with a warning" with scenarios {
  with_notes("We use <Go>.", () => {
    write_file("b.txt", [0xff])
    result = run_command("list")
    expect result.exit_code == 0 and result.stdout.contains("We use")
    expect result.stderr.starts_with("cards: b.txt: skipped: ")
  })
}

test "a file that can't be read for a while keeps its cards' history" with scenarios {
  with_notes("- Port: <8080>\n- Port: <443>", () => {
    review()
    write_file("a.md", [0xff])
    write_file("b.md", marked("Port: <22>"))
    expect run_command("show 1").stdout.contains("gone from the notes")
    write_file("a.md", marked("- Port: <8080>\n- Port: <443>"))
    result = run_command("list")
    expect result.stderr == "Cards in the notes: 2 back again.\n"
    expect result.stdout.count("2027-01-08") == 2
  })
}

test "a copy doesn't take the history of a card whose file can't be read" with scenarios {
  with_notes("# A\nUse <Go>.", () => {
    write_file("ops/b.md", marked("# B\nAsk <Ann>."))
    review()
    write_file("c.md", marked("# C\nUse <Go>. Ask <Ann>."))
    _ = run_command("list")
    write_file("a.md", [0xff])
    main_host().run_function(() => file_details.chmod("ops", 0))
    output = run_command("list").stdout
    expect output.count("new") == 2 and not output.contains("2027")
  })
}

test "a card that keeps failing is suspended until it's resumed" with scenarios {
  with_notes("We use <Go>.", () => {
    for _ in 0..4 {
      expect review("1") == "Go"
      move_clock(24h)
    }

    expect run_command("resume 1")
      == CommandResult { exit_code: 1, stderr: "cards: there's no suspended card 1\n" }
    expect run_command("review", input: "\n1\n").stdout.contains("Suspended after 5 misses")
    move_clock(24h * 9)
    expect review() == "" and run_command("list").stdout.contains("1  suspended")
    expect run_command("resume 1") == CommandResult { stdout: "Card 1 is due again.\n" }
    expect run_command("show 1").stdout.ends_with("2027-01-19  resumed\n")
    expect run_command("review", input: "\n1\n").stdout.contains("Next on 2027-01-20")
  })
}

test "resume doesn't call a card due if it has left the notes" with scenarios {
  with_notes("We use <Go>.", () => {
    for _ in 0..5 {
      review("1")
      move_clock(24h)
    }

    write_file("a.md", marked("Our language is <Golang>."))
    expect run_command("resume 1").stdout == "Card 1 will be due when it's back in the notes.\n"
    write_file("a.md", marked("We use <Go>."))
    expect run_command("list").stdout.contains("1  today")
  })
}

test "a card that was saved as suspended can be resumed" with scenarios {
  with_notes("The cache is <Redis>.\n", () => {
    studied = Studied { due: none, gap: 1, ease: 150, misses: 5, grades: misses(5) }
    card = SavedCard { prompt: "The cache is [...].", answer: "Redis", studied }
    write_file(".cards.json", Release.before_labels.deck([card]))
    expect run_command("resume 1") == CommandResult { stdout: "Card 1 is due again.\n" }
  })
}
