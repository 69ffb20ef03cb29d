// How `list` and `show` give the cards that the notes hold.
import server/scenarios { CommandResult, move_clock, run_command, write_file }
import ../helpers { marked }
import ../main { listed, review, with_notes }
import ../releases { Release }

test "list gives a card for each blank in prose, short lines, a question and a quote"
    with scenarios {
  notes = "Ask Dr. <Lee> (room 4. North) about <leave>. Pay is on the <25th>.\n\n"
    + "web: <80>\ndb: <5432>\n\nWho signs? The <boss>\n\nRun `echo <x>` in <bash>.\n"
  with_notes(notes, () => {
    write_file("b.md", "---\ntitle: Tips\n---\nOps\n===\n> Page \{\{Ann}}\n> at night.\n")
    expect run_command("list").stdout == """
      ID  Due  Where   Question
       1  new  a.md:1  Ask Dr. [...] (room 4. North) about leave.
       2  new  a.md:1  Ask Dr. Lee (room 4. North) about [...].
       3  new  a.md:1  Pay is on the [...].
       4  new  a.md:3  web: [...]
       5  new  a.md:4  db: [...]
       6  new  a.md:6  Who signs? The [...]
       7  new  a.md:8  Run `echo \{\{x}}` in [...].
       8  new  b.md:6  Ops > Page [...] at night.

      """
  })
}

test "a label directly below a list leads up to the next" with scenarios {
  with_notes(
    "Safe to wipe:\n- The <staging> database.\nNever wipe:\n- The <billing> database.",
    () => {
      write_file("b.md", marked("Who signs releases?\n- <Ann>\nWho approves leave?\n- <Bob>\n"))
      write_file(
        "c.md",
        marked(
          "- We deploy on <Tuesday> after\nthe captain signs.\n- You need\nthese:\n  - The <tag> name."
        ),
      )
      expect listed() == [
        " 1  new  a.md:2  Safe to wipe: > The [...] database.",
        " 2  new  a.md:4  Never wipe: > The [...] database.",
        " 3  new  b.md:2  Who signs releases? > - [...]",
        " 4  new  b.md:4  Who approves leave? > - [...]",
        " 5  new  c.md:1  We deploy on [...] after the captain signs.",
        " 6  new  c.md:5  You need these: > The [...] name.",
      ]
    },
  )
}

test "a blank is asked with its whole row, or with the question before its arrow" with scenarios {
  rows = "| Who signs releases? | <Ann> |\n| Who approves leave? | <Bob> |\n"
  with_notes("| Question | Answer |\n|-|-|\n{rows}| Who orders laptops? | <Ann> |\n", () => {
    write_file(
      "b.md",
      marked("| Service | Job | Owner |\n|-|-|-|\n| redis | Caches sessions. | <Ann> |\n"),
    )
    write_file("c.md", marked("- Who books rooms? → <Cy>\n- Who pays bills? → <Cy>\n"))
    expect listed() == [
      " 1  new  a.md:3  Answer > | Who signs releases? | [...] |",
      " 2  new  a.md:4  Answer > | Who approves leave? | [...] |",
      " 3  new  a.md:5  Answer > | Who orders laptops? | [...] |",
      " 4  new  b.md:3  Owner > | redis | Caches sessions. | [...] |",
      " 5  new  c.md:1  Who books rooms? → [...]",
      " 6  new  c.md:2  Who pays bills? → [...]",
    ]
  })
}

test "a blank is asked with its own question, whatever the next starts with" with scenarios {
  with_notes("who signs releases? <Ann>\nwho approves leave? <Bob>\n", () => {
    write_file(
      "b.md",
      marked(
        "Who books rooms?\n<Cy>\n2FA is reset by whom?\n<Dee>\nkubectl is set up by whom? <Eve>"
      ),
    )
    expect listed() == [
      " 1  new  a.md:1  who signs releases? [...]",
      " 2  new  a.md:2  who approves leave? [...]",
      " 3  new  b.md:2  Who books rooms? [...]",
      " 4  new  b.md:4  2FA is reset by whom? [...]",
      " 5  new  b.md:5  kubectl is set up by whom? [...]",
    ]
  })
}

test "a checklist's item is asked with its list" with scenarios {
  with_notes("Tasks:\n- [ ] <Laptop>\n- [x] <Badge>\n", () => {
    expect run_command("review", input: "q\n").stdout
      == "\n[1 left] a.md:2 (new)\nUnder: Tasks:\n- [ ] [...]\n- [x] Badge\n"
        + "Enter shows the answer, q stops: \n\nStopped with 1 card left for today.\n"
  })
}

test "a list's lone items are asked with the list, and followed as it grows" with scenarios {
  list = "1. <Tag>\n2. <Test>\n3. Press <Go>"
  notes =
    "# Releases\nWe ship weekly. To release:\n\n{list}\n\n## SLO\n<A target for reliability>\n"
  with_notes(notes, () => {
    write_file("b.md", marked("- <Bob>\n"))
    result = run_command("review", input: "q\n")
    expect result.stderr.contains("b.md:1")
    expect result.stdout
      == "\n[2 left] a.md:4 (new)\nUnder: Releases > To release:\n1. [...]\n2. Test\n3. Press Go\n"
        + "Enter shows the answer, q stops: \n\nStopped with 2 cards left for today.\n"
    write_file(
      "a.md",
      marked(notes.replace(list, "1. <Merge>\n2. <Tag>\n3. <Test>\n4. Press <Go>")),
    )
    expect run_command("list").stdout == """
      ID  Due  Where    Question
       5  new  a.md:4   To release: > 1. [...] 2. Tag 3. Test 4. Press Go
       1  new  a.md:5   To release: > 1. Merge 2. [...] 3. Test 4. Press Go
       2  new  a.md:6   To release: > 1. Merge 2. Tag 3. [...] 4. Press Go
       3  new  a.md:7   To release: > Press [...]
       4  new  a.md:10  SLO > [...]

      """
    expect review() == "Tag A target for reliability"
  })
}

test "list and show give each kind of context" with scenarios {
  notes = "# Payments\nIt listens on port <8443>.\n\n## Staging\n- Port: <8081>\n- Owner: <Ann>\n\n"
    + "Production\n----------\n- Owner: <Ann>\n- Database\n  - Port: <5432>\n\n"
    + "| Service | Timeout | Retries |\n|-|-|-|\n| auth | <30 s> | <2> |\n\n"
    + "# Search\n```sh\n# Not a heading\n```\nQ: How do I restart it?\nA: make bounce\n"
  with_notes(notes, () => {
    write_file("b.md", marked("---\ntitle: Tips\n---\nWe deploy on <Tuesday>.\n"))
    expect run_command("list").stdout == """
      ID  Due  Where    Question
       1  new  a.md:2   Payments > It listens on port [...].
       2  new  a.md:5   Staging > Port: [...]
       3  new  a.md:6   Staging > Owner: [...]
       4  new  a.md:10  Production > Owner: [...]
       5  new  a.md:12  Database > Port: [...]
       6  new  a.md:16  Timeout > | auth | [...] | 2 |
       7  new  a.md:16  Retries > | auth | 30 s | [...] |
       8  new  a.md:22  Search > How do I restart it?
       9  new  b.md:4   We deploy on [...].

      """
    expect run_command("show 5").stdout == """
      Where:    a.md:12
      Under:    Payments > Production > Database
      Question: Port: [...]
      Answer:   5432
      Due:      new

      """
  })
}

test "a context hides its blanks, and the card's own answer" with scenarios {
  notes = "# The <Ohio> region\nIt has <three> zones.\n\n## ANN's annual checks\n- Owner: <Ann>\n"
    + "- Month: <May>\n\n## Rollback\nQ: Which target undoes a deploy?\nA: rollback.\n"
  with_notes(notes, () => {
    expect run_command("list").stdout == """
      ID  Due  Where   Question
       1  new  a.md:1  The [...] region
       2  new  a.md:2  The ___ region > It has [...] zones.
       3  new  a.md:5  ___'s annual checks > Owner: [...]
       4  new  a.md:6  ANN's annual checks > Month: [...]
       5  new  a.md:9  ___ > Which target undoes a deploy?

      """
    expect run_command("show 3").stdout
      .starts_with("Where:    a.md:5\nUnder:    The ___ region > ___'s annual checks\nQuestion: ")
    expect run_command("review", input: "\n3\n".repeat(9)).stdout
      .contains("a.md:9 (new)\nUnder: The ___ region > ___\nWhich target")
  })
}

test "list cuts a context once its answer is hidden, and leaves the prompt its room"
    with scenarios {
  prompt = "{"very ".repeat(10)}old: "
  with_notes("# \u{1b}Ask the Release Captain before you ship\n{prompt}<release captain>", () => {
    expect run_command("list").stdout
      .ends_with("  \u{fffd}Ask the ___ before you… > {prompt}[...]\n")
    expect not run_command("review").stdout.contains("\u{1b}")
  })
}

test "notes can't send commands to the terminal" with scenarios {
  with_notes("We \u{1b}[2J use <Go>.", () => {
    expect run_command("list").stdout.contains("We \u{fffd}[2J use")
  })
}

test "show gives a card's history through a rewording and a new answer" with scenarios {
  with_notes("We deploy on <Tuesday>.", () => {
    review()
    move_clock(48h)
    write_file("a.md", marked("\nDeploys are on <Tuesday>."))
    review("2")
    write_file("a.md", marked("\nDeploys are on <Friday>."))
    expect run_command("show 1") == CommandResult {
      stdout: """
        Where:    a.md:2
        Question: Deploys are on [...].
        Answer:   Friday
        Due:      new
        2027-01-06  good
        2027-01-08  hard
        2027-01-08  restarted with a new answer

        """,
      stderr: "Cards in the notes: 1 restarted with a new answer.\n",
    }

    expect run_command("show 2")
      == CommandResult { exit_code: 1, stderr: "cards: there's no card 2\n" }
  })
}
