// These tests run the real main on a simulated machine, and so do those in commands/, which share
// the helpers at the top.
import file_details
import server/scenarios {
  CommandResult, HostProcess, becomes_true, move_clock, main_host, read_file, remove_file,
  run_command, start_command, write_file,
}
import ./helpers { day, many_facts, marked }
import ./releases { Release, SavedCard, Studied }

// Runs the scene on a machine whose only notes are in a.md.
pub fn with_notes(text: Str, scene: fn()) {
  scenarios.run(main, autostart: false, files: [("a.md", marked(text))], () => {
    move_clock(day(0).start_of_day() + 12h - Clock.now())
    scene()
  })
}

pub fn answers_in(output: Str) -> List<Text> {
  output.lines().filter_map(line => line.strip_prefix("Answer: ").map(answer => "{answer}"))
}

// Gives one grade to at most `count` cards, and returns their answers.
pub fn review(grade: Str = "3", count: Int = 99, env: Str = "") -> ignorable Text {
  result = run_command("{env} review", input: "\n{grade}\n".repeat(count))
  expect result.exit_code == 0
  answers_in(result.stdout).join(" ")
}

pub fn start_session(first_prompt: Str) -> HostProcess {
  process = start_command("review")
  expect becomes_true(1s, () => process.stdout().contains(first_prompt))
  process
}

// Answers 25 new cards, and then stays away for a month.
pub fn after_vacation(scene: fn()) {
  with_notes(many_facts(25), () => {
    _ = run_command("limit 25")
    review()
    move_clock(24h * 30)
    scene()
  })
}

// One miss a day, from 2020-01-01.
pub fn misses(count: Size) -> List<(Text, Text)> {
  List.filled_by(count, at => ("2020-01-0{at + 1}", "again"))
}

// What `list` prints, without its header.
pub fn listed() -> List<Text> {
  run_command("list").stdout.lines()[1..].map(line => "{line}")
}

test "list shows the cards in every notes file" with scenarios {
  with_notes("We use <Go>.", () => {
    write_file("ops/b.TXT", "\nQ: Port?\nA: 80\n")
    for ignored in ["ci.yaml", ".git/c.md", "ops/.d.md"] {
      write_file(ignored, marked("No <card>."))
    }

    expect run_command("list") == CommandResult {
      stdout: """
        ID  Due  Where        Question
         1  new  a.md:1       We use [...].
         2  new  ops/b.TXT:2  Port?

        """,
      stderr: """
        Starting a new deck for these notes, with its own history and daily limit.
        Cards in the notes: 2 added.

        """,
    }

    expect run_command("list").stderr == ""
  })
}

test "a card keeps its id when its file is renamed" with scenarios {
  with_notes("We use <Go>.", () => {
    _ = run_command("list")
    remove_file("a.md")
    write_file("b.md", marked("Ask <Ann>. We use <Go>."))
    expect run_command("list").stdout.contains("1  new  b.md:1  We use [...].")
  })
}

test "--notes names another folder, which has its own deck" with scenarios {
  with_notes("We use <Go>.", () => {
    write_file("work/b.md", marked("Ask <Ann>."))
    expect run_command("--notes work list").stdout.lines()[1..] == [" 1  new  b.md:1  Ask [...]."]
    expect read_file("work/.cards.json") is not none and read_file(".cards.json") is none
    expect run_command("--notes typo list")
      == CommandResult { exit_code: 1, stderr: "cards: \"typo\": no such file or folder\n" }
  })
}

test "a folder with no cards is left alone" with scenarios {
  with_notes("An <open blank.", () => {
    result = run_command("list")
    expect result.exit_code == 1
    expect result.stderr.starts_with("cards: a.md:1: this \{\{ has no }}\ncards: no cards found.")
    expect read_file(".cards.json") is none
  })
}

test "a file that isn't text is skipped with a warning" with scenarios {
  with_notes("We use <Go>.", () => {
    write_file("b.txt", [0xff])
    result = run_command("list")
    expect result.exit_code == 0 and result.stdout.contains("We use")
    expect result.stderr.starts_with("cards: b.txt: skipped: ")
  })
}

test "notes can't send commands to the terminal" with scenarios {
  with_notes("We \u{1b}[2J use <Go>.", () => {
    expect run_command("list").stdout.contains("We \u{fffd}[2J use")
  })
}

test "a file that can't be read for a while keeps its cards' history" with scenarios {
  with_notes("- Port: <8080>\n- Port: <443>", () => {
    review()
    write_file("a.md", [0xff])
    write_file("b.md", marked("Port: <22>"))
    expect run_command("show 1").stdout.contains("gone from the notes")
    write_file("a.md", marked("- Port: <8080>\n- Port: <443>"))
    result = run_command("list")
    expect result.stderr == "Cards in the notes: 2 back again.\n"
    expect result.stdout.count("2027-01-08") == 2
  })
}

test "show gives a card's history through a rewording and a new answer" with scenarios {
  with_notes("We deploy on <Tuesday>.", () => {
    review()
    move_clock(48h)
    write_file("a.md", marked("\nDeploys are on <Tuesday>."))
    review("2")
    write_file("a.md", marked("\nDeploys are on <Friday>."))
    expect run_command("show 1") == CommandResult {
      stdout: """
        Where:    a.md:2
        Question: Deploys are on [...].
        Answer:   Friday
        Due:      new
        2027-01-06  good
        2027-01-08  hard
        2027-01-08  restarted with a new answer

        """,
      stderr: "Cards in the notes: 1 restarted with a new answer.\n",
    }

    expect run_command("show 2")
      == CommandResult { exit_code: 1, stderr: "cards: there's no card 2\n" }
  })
}

test "a card that keeps failing is suspended until it's resumed" with scenarios {
  with_notes("We use <Go>.", () => {
    for _ in 0..4 {
      expect review("1") == "Go"
      move_clock(24h)
    }

    expect run_command("resume 1")
      == CommandResult { exit_code: 1, stderr: "cards: there's no suspended card 1\n" }
    expect run_command("review", input: "\n1\n").stdout.contains("Suspended after 5 misses")
    move_clock(24h * 9)
    expect review() == "" and run_command("list").stdout.contains("1  suspended")
    expect run_command("resume 1") == CommandResult { stdout: "Card 1 is due again.\n" }
    expect run_command("show 1").stdout.ends_with("2027-01-19  resumed\n")
    expect run_command("review", input: "\n1\n").stdout.contains("Next on 2027-01-20")
  })
}

test "resume doesn't call a card due if it has left the notes" with scenarios {
  with_notes("We use <Go>.", () => {
    for _ in 0..5 {
      review("1")
      move_clock(24h)
    }

    write_file("a.md", marked("Our language is <Golang>."))
    expect run_command("resume 1").stdout == "Card 1 will be due when it's back in the notes.\n"
    write_file("a.md", marked("We use <Go>."))
    expect run_command("list").stdout.contains("1  today")
  })
}

test "a context hides its blanks, and the card's own answer" with scenarios {
  notes = "# The <Ohio> region\nIt has <three> zones.\n\n## ANN's annual checks\n- Owner: <Ann>\n"
    + "- Month: <May>\n\n## Rollback\nQ: Which target undoes a deploy?\nA: rollback.\n"
  with_notes(notes, () => {
    expect run_command("list").stdout == """
      ID  Due  Where   Question
       1  new  a.md:1  The [...] region
       2  new  a.md:2  The ___ region > It has [...] zones.
       3  new  a.md:5  ___'s annual checks > Owner: [...]
       4  new  a.md:6  ANN's annual checks > Month: [...]
       5  new  a.md:9  ___ > Which target undoes a deploy?

      """
    expect run_command("show 3").stdout
      .starts_with("Where:    a.md:5\nUnder:    The ___ region > ___'s annual checks\nQuestion: ")
    expect run_command("review", input: "\n3\n".repeat(9)).stdout
      .contains("a.md:9 (new)\nUnder: The ___ region > ___\nWhich target")
  })
}

test "list cuts a context once its answer is hidden, and leaves the prompt its room"
    with scenarios {
  prompt = "{"very ".repeat(10)}old: "
  with_notes("# \u{1b}Ask the Release Captain before you ship\n{prompt}<release captain>", () => {
    expect run_command("list").stdout
      .ends_with("  \u{fffd}Ask the ___ before you… > {prompt}[...]\n")
    expect not run_command("review").stdout.contains("\u{1b}")
  })
}

test "a copy doesn't take the history of a card whose file can't be read" with scenarios {
  with_notes("# A\nUse <Go>.", () => {
    write_file("ops/b.md", marked("# B\nAsk <Ann>."))
    review()
    write_file("c.md", marked("# C\nUse <Go>. Ask <Ann>."))
    _ = run_command("list")
    write_file("a.md", [0xff])
    main_host().run_function(() => file_details.chmod("ops", 0))
    output = run_command("list").stdout
    expect output.count("new") == 2 and not output.contains("2027")
  })
}

test "list and show give each kind of context" with scenarios {
  notes = "# Payments\nIt listens on port <8443>.\n\n## Staging\n- Port: <8081>\n- Owner: <Ann>\n\n"
    + "Production\n----------\n- Owner: <Ann>\n- Database\n  - Port: <5432>\n\n"
    + "| Service | Timeout | Retries |\n|-|-|-|\n| auth | <30 s> | <2> |\n\n"
    + "# Search\n```sh\n# Not a heading\n```\nQ: How do I restart it?\nA: make bounce\n"
  with_notes(notes, () => {
    write_file("b.md", marked("---\ntitle: Tips\n---\nWe deploy on <Tuesday>.\n"))
    expect run_command("list").stdout == """
      ID  Due  Where    Question
       1  new  a.md:2   Payments > It listens on port [...].
       2  new  a.md:5   Staging > Port: [...]
       3  new  a.md:6   Staging > Owner: [...]
       4  new  a.md:10  Production > Owner: [...]
       5  new  a.md:12  Database > Port: [...]
       6  new  a.md:16  Timeout > | auth | [...] | 2 |
       7  new  a.md:16  Retries > | auth | 30 s | [...] |
       8  new  a.md:22  Search > How do I restart it?
       9  new  b.md:4   We deploy on [...].

      """
    expect run_command("show 5").stdout == """
      Where:    a.md:12
      Under:    Payments > Production > Database
      Question: Port: [...]
      Answer:   5432
      Due:      new

      """
  })
}

test "a list's lone items are asked with the list, and followed as it grows" with scenarios {
  list = "1. <Tag>\n2. <Test>\n3. Press <Go>"
  notes =
    "# Releases\nWe ship weekly. To release:\n\n{list}\n\n## SLO\n<A target for reliability>\n"
  with_notes(notes, () => {
    write_file("b.md", marked("- <Bob>\n"))
    result = run_command("review", input: "q\n")
    expect result.stderr.contains("b.md:1")
    expect result.stdout
      == "\n[2 left] a.md:4 (new)\nUnder: Releases > To release:\n1. [...]\n2. Test\n3. Press Go\n"
        + "Enter shows the answer, q stops: \n\nStopped with 2 cards left for today.\n"
    write_file(
      "a.md",
      marked(notes.replace(list, "1. <Merge>\n2. <Tag>\n3. <Test>\n4. Press <Go>")),
    )
    expect run_command("list").stdout == """
      ID  Due  Where    Question
       5  new  a.md:4   To release: > 1. [...] 2. Tag 3. Test 4. Press Go
       1  new  a.md:5   To release: > 1. Merge 2. [...] 3. Test 4. Press Go
       2  new  a.md:6   To release: > 1. Merge 2. Tag 3. [...] 4. Press Go
       3  new  a.md:7   To release: > Press [...]
       4  new  a.md:10  SLO > [...]

      """
    expect review() == "Tag A target for reliability"
  })
}

test "a label directly below a list leads up to the next" with scenarios {
  with_notes(
    "Safe to wipe:\n- The <staging> database.\nNever wipe:\n- The <billing> database.",
    () => {
      write_file("b.md", marked("Who signs releases?\n- <Ann>\nWho approves leave?\n- <Bob>\n"))
      write_file(
        "c.md",
        marked(
          "- We deploy on <Tuesday> after\nthe captain signs.\n- You need\nthese:\n  - The <tag> name."
        ),
      )
      expect listed() == [
        " 1  new  a.md:2  Safe to wipe: > The [...] database.",
        " 2  new  a.md:4  Never wipe: > The [...] database.",
        " 3  new  b.md:2  Who signs releases? > - [...]",
        " 4  new  b.md:4  Who approves leave? > - [...]",
        " 5  new  c.md:1  We deploy on [...] after the captain signs.",
        " 6  new  c.md:5  You need these: > The [...] name.",
      ]
    },
  )
}

test "a blank is asked with its whole row, or with the question before its arrow" with scenarios {
  rows = "| Who signs releases? | <Ann> |\n| Who approves leave? | <Bob> |\n"
  with_notes("| Question | Answer |\n|-|-|\n{rows}| Who orders laptops? | <Ann> |\n", () => {
    write_file(
      "b.md",
      marked("| Service | Job | Owner |\n|-|-|-|\n| redis | Caches sessions. | <Ann> |\n"),
    )
    write_file("c.md", marked("- Who books rooms? → <Cy>\n- Who pays bills? → <Cy>\n"))
    expect listed() == [
      " 1  new  a.md:3  Answer > | Who signs releases? | [...] |",
      " 2  new  a.md:4  Answer > | Who approves leave? | [...] |",
      " 3  new  a.md:5  Answer > | Who orders laptops? | [...] |",
      " 4  new  b.md:3  Owner > | redis | Caches sessions. | [...] |",
      " 5  new  c.md:1  Who books rooms? → [...]",
      " 6  new  c.md:2  Who pays bills? → [...]",
    ]
  })
}

test "a blank is asked with its own question, whatever the next starts with" with scenarios {
  with_notes("who signs releases? <Ann>\nwho approves leave? <Bob>\n", () => {
    write_file(
      "b.md",
      marked(
        "Who books rooms?\n<Cy>\n2FA is reset by whom?\n<Dee>\nkubectl is set up by whom? <Eve>"
      ),
    )
    expect listed() == [
      " 1  new  a.md:1  who signs releases? [...]",
      " 2  new  a.md:2  who approves leave? [...]",
      " 3  new  b.md:2  Who books rooms? [...]",
      " 4  new  b.md:4  2FA is reset by whom? [...]",
      " 5  new  b.md:5  kubectl is set up by whom? [...]",
    ]
  })
}

test "a checklist's item is asked with its list" with scenarios {
  with_notes("Tasks:\n- [ ] <Laptop>\n- [x] <Badge>\n", () => {
    expect run_command("review", input: "q\n").stdout
      == "\n[1 left] a.md:2 (new)\nUnder: Tasks:\n- [ ] [...]\n- [x] Badge\n"
        + "Enter shows the answer, q stops: \n\nStopped with 1 card left for today.\n"
  })
}

test "a card that was saved as suspended can be resumed" with scenarios {
  with_notes("The cache is <Redis>.\n", () => {
    studied = Studied { due: none, gap: 1, ease: 150, misses: 5, grades: misses(5) }
    card = SavedCard { prompt: "The cache is [...].", answer: "Redis", studied }
    write_file(".cards.json", Release.before_labels.deck([card]))
    expect run_command("resume 1") == CommandResult { stdout: "Card 1 is due again.\n" }
  })
}

test "list gives a card for each blank in prose, short lines, a question and a quote"
    with scenarios {
  notes = "Ask Dr. <Lee> (room 4. North) about <leave>. Pay is on the <25th>.\n\n"
    + "web: <80>\ndb: <5432>\n\nWho signs? The <boss>\n\nRun `echo <x>` in <bash>.\n"
  with_notes(notes, () => {
    write_file("b.md", "---\ntitle: Tips\n---\nOps\n===\n> Page \{\{Ann}}\n> at night.\n")
    expect run_command("list").stdout == """
      ID  Due  Where   Question
       1  new  a.md:1  Ask Dr. [...] (room 4. North) about leave.
       2  new  a.md:1  Ask Dr. Lee (room 4. North) about [...].
       3  new  a.md:1  Pay is on the [...].
       4  new  a.md:3  web: [...]
       5  new  a.md:4  db: [...]
       6  new  a.md:6  Who signs? The [...]
       7  new  a.md:8  Run `echo \{\{x}}` in [...].
       8  new  b.md:6  Ops > Page [...] at night.

      """
  })
}
