// Decks that earlier releases saved.
import server/scenarios { CommandResult, move_clock, run_command, write_file }
import ../helpers { marked }
import ../main { listed, review, with_notes }
import ../releases { Release, SavedCard, Studied, good_on_day_0 }

test "a deck from any earlier release keeps its schedule and its day's count" with scenarios {
  release = each(Release.all)
  with_notes("Use <Go>. Ask <Ann>.", () => {
    write_file(".cards.json", release.after_one_answer())
    expect review() == ""
    move_clock(48h)
    expect review() == "Go Ann"
  })
}

test "a deck with no contexts keeps its cards through swaps, renames and moves" with scenarios {
  rest = "- Owner: <Ann>\n- Region: <Ohio>\n- Restart with <make bounce>\n\n# Production"
  with_notes("# Staging\n- Port: <8081>\n{rest}\n- Port: <443>\n- Owner: <Ann>\n", () => {
    studied = Studied { due: "2020-01-08", gap: 2, ease: 250, grades: [("2020-01-06", "good")] }
    cards: List<SavedCard> = [
      SavedCard { line: 2, prompt: "Port: [...]", answer: "8081", studied },
      SavedCard { line: 3, prompt: "Owner: [...]", answer: "Ann", studied },
      SavedCard { line: 4, prompt: "Region: [...]", answer: "Ohio", studied },
      SavedCard { line: 5, prompt: "Restart with [...]", answer: "make bounce", studied },
      SavedCard { line: 8, prompt: "Port: [...]", answer: "443", studied },
    ]
    write_file(".cards.json", Release.before_contexts.deck(cards))
    listing = """
      ID  Due      Where   Question
       1  overdue  a.md:2  Staging > Port: [...]
       2  overdue  a.md:3  Staging > Owner: [...]
       3  overdue  a.md:4  Staging > Region: [...]
       4  overdue  a.md:5  Staging > Restart with [...]
       5  overdue  a.md:8  Production > Port: [...]
       6  new      a.md:9  Production > Owner: [...]

      """
    expect run_command("list").stdout == listing

    write_file("a.md", marked("# Staging\n- Port: <443>\n{rest}\n- Port: <8081>\n- Owner: <Ann>\n"))
    expect run_command("list") == CommandResult {
      stdout: listing.replace("1  overdue", "1  new    ").replace("5  overdue", "5  new    "),
      stderr: "Cards in the notes: 2 restarted with a new answer.\n",
    }

    live = "# Live\n- Port: <8081>\n- Owner: <Ann>\n- Region: <Oregon>\n"
    write_file("a.md", marked("# Staging\n- Port: <443>\n- Owner: <Ann>\n\n{live}"))
    write_file("b.md", marked("# Runbook\n- Restart with <make bounce>\n"))
    expect run_command("list").stdout == """
      ID  Due      Where   Question
       1  new      a.md:2  Staging > Port: [...]
       2  overdue  a.md:3  Staging > Owner: [...]
       5  new      a.md:6  Live > Port: [...]
       6  new      a.md:7  Live > Owner: [...]
       7  new      a.md:8  Live > Region: [...]
       4  overdue  b.md:2  Runbook > Restart with [...]

      """
  })
}

test "what a deck with no contexts asked today holds back its copies, its list and new cards"
    with scenarios {
  with_notes("# A\n- Press <Go>\n- <Tag>\n# B\nPress <Go>\nAsk <Ann>\nTell <Bob>", () => {
    card = SavedCard { line: 2, prompt: "Press [...]", answer: "Go", studied: good_on_day_0() }
    write_file(".cards.json", Release.first.deck([card], new_per_day: 2))
    expect review() == "Ann"
    move_clock(24h)
    expect review() == "Tag Go"
  })
}

test "a saved card that was under the wrong label, or ran on into one, is kept" with scenarios {
  wiping = "Safe to wipe:\n- The <staging> database.\nNever wipe:\n- The <billing> database.\n"
  with_notes("{wiping}\nTest:\n- Port: <80>\nLive:\n- Port: <443>", () => {
    write_file(".cards.json", Release.before_labels.deck([
      SavedCard {
        line: 2,
        prompt: "The [...] database.",
        answer: "staging",
        under: "Safe to wipe:",
      },
      SavedCard {
        line: 4,
        prompt: "The [...] database.",
        answer: "billing",
        under: "Safe to wipe:",
      },
      SavedCard { line: 7, prompt: "Port: [...] Live:", answer: "80", under: "Test:" },
      SavedCard { line: 9, prompt: "Port: [...]", answer: "443", under: "Test:" },
    ]))
    expect listed() == [
      " 1  overdue  a.md:2  Safe to wipe: > The [...] database.",
      " 2  overdue  a.md:4  Never wipe: > The [...] database.",
      " 3  overdue  a.md:7  Test: > Port: [...]",
      " 4  overdue  a.md:9  Live: > Port: [...]",
    ]
  })
}

test "a saved card that was asked with the next question is kept" with scenarios {
  with_notes(
    "who owns web? <Ann>\nwho backs web? <Bob>\nwho owns mail? <Ann>\nhow many? <3>",
    () => {
      write_file(".cards.json", Release.before_labels.deck([
        SavedCard { line: 1, prompt: "[...] who backs web?", answer: "Ann" },
        SavedCard { line: 2, prompt: "[...] who owns mail?", answer: "Bob" },
        SavedCard { line: 3, prompt: "[...] how many? 3", answer: "Ann" },
        SavedCard { line: 4, prompt: "Ann how many? [...]", answer: "3" },
      ]))
      expect run_command("list") == CommandResult {
        stdout: """
          ID  Due      Where   Question
           1  overdue  a.md:1  who owns web? [...]
           2  overdue  a.md:2  who backs web? [...]
           3  overdue  a.md:3  who owns mail? [...]
           4  overdue  a.md:4  how many? [...]

          """,
        stderr: "Cards in the notes: 4 reworded.\n",
      }
    },
  )
}

test "a saved card that had only signs to ask is kept, even with a common answer" with scenarios {
  (above, answer) = (each("", "\n"), each("Laptop", "3", "Yes"))
  text = "Tasks:\n- [x] <@>\n- [ ] <Badge>\n\n| Q | A |\n|-|-|\n| Which? | <@> |\n\nWhat? →\n<@>"
  with_notes(above + text.replace("@", answer), () => {
    write_file(".cards.json", Release.before_labels.deck([
      SavedCard { line: 2, prompt: "[ ] [...]", answer, under: "Tasks:" },
      SavedCard { line: 3, prompt: "[ ] [...]", answer: "Badge", under: "Tasks:" },
      SavedCard { line: 7, prompt: "| [...] |", answer, under: "A" },
      SavedCard { line: 10, prompt: "→ [...]", answer },
    ]))
    expect listed() == [
      " 1  overdue  a.md:{2 + above.size}   Tasks: > - [x] [...] - [ ] Badge",
      " 2  overdue  a.md:{3 + above.size}   Tasks: > - [x] {answer} - [ ] [...]",
      " 3  overdue  a.md:{7 + above.size}   A > | Which? | [...] |",
      " 4  overdue  a.md:{10 + above.size}  What? → [...]",
    ]
  })
}

test "a saved sentence's cards are kept if it's turned round, but not if they're swapped"
    with scenarios {
  with_notes("The backup is <Bob> and the owner is <Ann>.", () => {
    outline = "The owner is [...] and the backup is [...]."
    cards: List<SavedCard> = [
      SavedCard {
        line: 1,
        prompt: "The owner is [...] and the backup is Bob.",
        answer: "Ann",
        role: (outline, 1),
      },
      SavedCard {
        line: 1,
        prompt: "The owner is Ann and the backup is [...].",
        answer: "Bob",
        role: (outline, 2),
      },
    ]
    write_file(".cards.json", Release.before_labels.deck(cards))
    expect listed() == [
      " 1  overdue  a.md:1  The backup is Bob and the owner is [...].",
      " 2  overdue  a.md:1  The backup is [...] and the owner is Ann.",
    ]

    write_file(".cards.json", Release.before_labels.deck(cards))
    write_file("a.md", marked("The owner is now <Bob> and the backup is <Ann>."))
    expect run_command("review", input: "q\n").stdout
      .starts_with("\n[1 left] a.md:1 (new)\nThe owner is now [...] and the backup is Ann.\n")
  })
}

test "a saved table's cards follow their columns, and restart if just the answers move"
    with scenarios {
  services = "| Service | Backup | Owner |\n|-|-|-|\n| web | <Bob> | <Ann> |\n"
  regions = "| Region | Primary | Standby |\n|-|-|-|\n| east | <Oregon> | <Ohio> |\n"
  with_notes("{services}\n{regions}", () => {
    (web, east) = ("| web | [...] | [...] |", "| east | [...] | [...] |")
    write_file(".cards.json", Release.before_labels.deck([
      SavedCard {
        line: 3,
        prompt: "| web | [...] | Bob |",
        answer: "Ann",
        under: "Owner",
        role: (web, 1),
      },
      SavedCard {
        line: 3,
        prompt: "| web | Ann | [...] |",
        answer: "Bob",
        under: "Backup",
        role: (web, 2),
      },
      SavedCard {
        line: 7,
        prompt: "| east | [...] | Oregon |",
        answer: "Ohio",
        under: "Primary",
        role: (east, 1),
      },
      SavedCard {
        line: 7,
        prompt: "| east | Ohio | [...] |",
        answer: "Oregon",
        under: "Standby",
        role: (east, 2),
      },
    ]))
    expect listed() == [
      " 1  overdue  a.md:3  Owner > | web | Bob | [...] |",
      " 2  overdue  a.md:3  Backup > | web | [...] | Ann |",
      " 3  new      a.md:7  Primary > | east | [...] | Ohio |",
      " 4  new      a.md:7  Standby > | east | Oregon | [...] |",
    ]
  })
}

test "saved cards are followed as their headings are renamed, a list is edited and a file is cut"
    with scenarios {
  with_notes(
    "# Post\n- Port: <25>\n- Owner: <Ann>\n\n# Site\n- Port: <80>\n- Owner: <Ann>\n",
    () => {
      write_file("b.md", marked("To ship:\n1. <Merge>\n2. <Tag>\n3. <Check>\n4. <Push>\n"))
      var cards: List<SavedCard> = [
        SavedCard { line: 2, prompt: "Port: [...]", answer: "80", under: "Web" },
        SavedCard { line: 3, prompt: "Owner: [...]", answer: "Ann", under: "Web" },
        SavedCard { line: 6, prompt: "Port: [...]", answer: "25", under: "Mail" },
        SavedCard { line: 7, prompt: "Owner: [...]", answer: "Ann", under: "Mail" },
      ]
      for at, answer in ["Tag", "Test", "Push"] {
        cards.push(SavedCard {
          file: "b.md",
          line: at + 2,
          prompt: "1. Tag\n2. Test\n3. Push".replace(answer, "[...]"),
          answer,
          under: "To ship:",
          lone_in: ("Tag\nTest\nPush", at),
        })
      }

      cards.push(SavedCard { file: "c.md", prompt: "The cache is [...].", answer: "Redis" })
      write_file(".cards.json", Release.before_labels.deck(cards))
      expect run_command("list").stdout == """
        ID  Due      Where   Question
         3  overdue  a.md:2  Post > Port: [...]
         4  overdue  a.md:3  Post > Owner: [...]
         1  overdue  a.md:6  Site > Port: [...]
         2  overdue  a.md:7  Site > Owner: [...]
         9  new      b.md:2  To ship: > 1. [...] 2. Tag 3. Check 4. Push
         5  overdue  b.md:3  To ship: > 1. Merge 2. [...] 3. Check 4. Push
         6  new      b.md:4  To ship: > 1. Merge 2. Tag 3. [...] 4. Push
         7  overdue  b.md:5  To ship: > 1. Merge 2. Tag 3. Check 4. [...]

        """
      expect run_command("show 8").stdout == """
        Where:    c.md:1
        Question: The cache is [...].
        Answer:   Redis
        Due:      gone from the notes
        2020-01-01  easy

        """
    },
  )
}
