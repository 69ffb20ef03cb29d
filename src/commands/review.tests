// Sessions, alone and at the same time.
import tasks
import server/scenarios { CommandResult, move_clock, remove_file, run_command, write_file }
import ../helpers { marked }
import ../main { answers_in, review, start_session, with_notes }

test "a session asks, grades and schedules each of the day's cards" with scenarios {
  with_notes("We run <Go> on <Linux>.\n\nQ: Port?\nA: 80", () => {
    expect run_command("review", input: "\n3\nmy guess\n7\nAgain\n").stdout
        .lines()
        .map(line => line.trim())
      == """

        [2 left] a.md:1 (new)
        We run [...] on Linux.
        Enter shows the answer, q stops:
        Answer: Go
        1 again (1d), 2 hard (1d), 3 good (2d), 4 easy (4d):
        Next on 2027-01-08.

        [1 left] a.md:3 (new)
        Port?
        Enter shows the answer, q stops:
        Answer: 80
        1 again (1d), 2 hard (1d), 3 good (2d), 4 easy (4d):
        Type 1, 2, 3 or 4, or q to stop.
        1 again (1d), 2 hard (1d), 3 good (2d), 4 easy (4d):
        Next on 2027-01-07.

        Done for today: 2 cards answered.
        """.lines()
    expect run_command("review") == CommandResult { stdout: "Nothing to ask today.\n" }
    move_clock(24h)
    expect review() == "80 Linux"
  })
}

test "stopping keeps the answers so far" with scenarios {
  ending = each("", "q\n", "\n", "\nq\n")
  with_notes("Use <Go>. Ask <Ann>.", () => {
    expect run_command("review", input: "\n3\n{ending}").stdout
      .ends_with("Stopped with 1 card left for today.\n")
    expect review() == "Ann"
  })
}

test "a reply that's no grade is asked for again, and q stops there" with scenarios {
  with_notes("We run <Go> on <Linux>.\nThe cache is <Redis>.\nWe deploy on <Tuesday>.\n", () => {
    expect run_command("limit 2").stdout == "New cards a day: 2\n"
    grades = "1 again (1d), 2 hard (1d), 3 good (2d), 4 easy (4d): \n"
    expect run_command("review", input: "\n7\nq\n") == CommandResult {
      stdout: "\n[2 left] a.md:1 (new)\nWe run [...] on Linux.\nEnter shows the answer, q stops: \n"
        + "Answer: Go\n{grades}Type 1, 2, 3 or 4, or q to stop.\n{grades}"
        + "\nStopped with 2 cards left for today.\n",
    }
  })
}

test "the limit on new cards holds across sessions" with scenarios {
  with_notes("Use <Go>. Ask <Ann>. Tell <Bob>. Call <Cy>.", () => {
    expect run_command("limit").stdout == "New cards a day: 10\n"
    expect run_command("limit 2").stdout == "New cards a day: 2\n"
    expect run_command("limit -1").exit_code == 2
    expect review(count: 1) == "Go" and review() == "Ann" and review() == ""
    move_clock(24h)
    expect review() == "Bob Cy"
  })
}

test "a day ends at local midnight" with scenarios {
  with_notes("We run <Go> on <Linux>.", () => {
    expect review(env: "TZ=JST-9") == "Go"
    move_clock(2h + 50m)
    expect review(env: "TZ=JST-9") == ""
    move_clock(20m)
    expect review(env: "TZ=JST-9") == "Linux"
  })
}

test "a session that's left open doesn't block another, or undo its answers" with scenarios {
  with_notes("We run <Go> on <Linux>. Ask <Ann>.", () => {
    idle = start_session("We run [...]")
    expect review("4") == "Go Ann"
    idle.type_text("\n1\n")
    expect idle.wait_for_exit(1s) == 0 and idle.stdout().contains("Not recorded")
    expect run_command("list").stdout.count("2027-01-10") == 2
  })
}

test "edits while a question is open don't lose its answer or free its sibling" with scenarios {
  with_notes("The billing service runs <Go> on <Linux>.", () => {
    open = start_session("runs [...]")
    remove_file("a.md")
    write_file("b.md", marked("Our billing service is <Go> under <Linux>."))
    expect run_command("list").stderr == "Cards in the notes: 2 reworded.\n"
    open.type_text("\n3\n")
    expect open.wait_for_exit(1s) == 0 and answers_in(open.stdout()) == ["Go"]
    expect run_command("show 1").stdout.ends_with("2027-01-06  good\n") and review() == ""
  })
}

test "an answer to a card that another run has forgotten is reported" with scenarios {
  with_notes("Use <Go>.", () => {
    open = start_session("Use [...]")
    remove_file("a.md")
    _ = run_command("list")
    open.type_text("\n3\n")
    expect open.wait_for_exit(1s) == 0 and open.stdout().contains("Not recorded")
  })
}

test "sessions that race share one day's limits" with scenarios {
  with_notes("We run <Go> on <Linux>. Ask <Ann>. Tell <Bob>.", () => {
    _ = run_command("limit 2")
    simulate(only: [], () => {
      outputs =
        tasks.map([1, 2, 3], _ => run_command("review", input: "\n3\n".repeat(9)).stdout).join("")
      expect Set.of(answers_in(outputs)) == Set.of(["Go", "Ann"])
      expect outputs.count("Next on") == 2
    })
  })
}

test "sessions that race share a list's turn" with scenarios {
  with_notes("To ship:\n1. <Tag>\n2. <Test>\n3. Press <Go>", () => {
    _ = run_command("list")
    simulate(only: [], () => {
      outputs = tasks.map([1, 2, 3], _ => run_command("review", input: "\n3\n".repeat(9)).stdout)
      expect Set.of(answers_in(outputs.join(""))) == Set.of(["Tag"])
    })
  })
}
