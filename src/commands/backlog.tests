// Coming back from a vacation, with `review` or `review --all`.
import server/scenarios { move_clock, run_command, write_file }
import ../helpers { many_facts, marked }
import ../main { after_vacation, answers_in, review, with_notes }

test "a vacation's backlog takes several days" with scenarios {
  after_vacation(() => {
    expect run_command("list").stdout.count("overdue") == 25
    expect run_command("review").stdout
      .starts_with("25 overdue cards have been spread over 3 days.")
    for count in [10, 10, 5, 0] {
      expect review().words().count() == count and review() == ""
      move_clock(24h)
    }
  })
}

test "a session under a wrong clock leaves the cards that it didn't ask on time" with scenarios {
  with_notes("We use <Go>.", () => {
    review()
    move_clock(24h * 9000)
    review(count: 0)
    move_clock(24h * -9000)
    for status in ["2027-01-08", "2027-01-08", "today", "overdue"] {
      expect run_command("list").stdout.contains("1  {status}")
      move_clock(24h)
    }

    expect review() == "Go"
  })
}

test "--all asks the whole backlog" with scenarios {
  after_vacation(() => {
    expect answers_in(run_command("review --all", input: "\n3\n".repeat(99)).stdout).size == 25
  })
}

test "--all asks a backlog that has already been spread" with scenarios {
  with_notes(many_facts(11), () => {
    _ = run_command("limit 11")
    review()
    move_clock(24h * 30)
    stopped = "Enter shows the answer, q stops: \n\nStopped with"
    expect run_command("review", input: "q\n").stdout
      == "11 overdue cards have been spread over 2 days.\n\n[10 left] a.md:1 (review)\n"
        + "Fact1 is [...]\n{stopped} 10 cards left for today.\n"
    expect run_command("review --all", input: "q\n").stdout
      == "\n[11 left] a.md:1 (review)\nFact1 is [...]\n{stopped} 11 cards left for today.\n"
  })
}

type Answers = Int where 0 <= it <= 12

type DaysAway = Int where 1 <= it <= 3

type Visit = share(Answers) | catch_up(Answers) | away(DaysAway)

type Visits = List<Visit> where it.size <= 4

// What a learner who always answers "hard" knows of a card, in days since the first.
data Known { seen: Int, gap: Int }

fn numbers_in(output: Str) -> List<Int> { answers_in(output).filter_map(answer => answer.to_int()) }

test "--all asks just the cards whose gaps have ended, and moves no others" (visits: Visits)
    with scenarios {
  after_vacation(() => {
    var known = List.filled(25, Known { seen: 0, gap: 2 }), today = 30
    review(count: 0)
    for visit in visits {
      var asked = List<Int>()
      match visit {
        :away(days) => {
          move_clock(24h * days)
          today += days
        }
        :share(count) =>
          asked = numbers_in(run_command("review", input: "\n2\n".repeat(count)).stdout)
        :catch_up(count) => {
          before = run_command("list").stdout.lines().map(line => line.words().list().join(" "))
          output = run_command("review --all", input: "\n2\n".repeat(count)).stdout
          asked = numbers_in(output)
          ready = List
            .filled_by(25, index => index + 1)
            .filter(n => known[n - 1].seen + known[n - 1].gap <= today)
            .sorted_by(n => known[n - 1].seen)
          expect asked == ready.first_items(count)
          expect ready.is_empty() or output.starts_with("\n[{ready.size} left]")
          for row, line in run_command("list").stdout.lines() {
            expect asked.has(row) or line.words().list().join(" ") == before[row]
          }
        }
      }

      for n in asked {
        known[n - 1] = Known { seen: today, gap: known[n - 1].gap + 1 }
      }
    }
  })
}

test "--all keeps both daily rules" with scenarios {
  with_notes("{many_facts(10)}\nWe run <Go> on <Linux>.", () => {
    _ = run_command("limit 11")
    review()
    move_clock(24h)
    review()
    move_clock(24h * 30)
    write_file("b.md", marked("Ask <Ann>. Tell <Bob>."))
    _ = run_command("limit 1")
    review(count: 0)
    for expected in ["1 2 3 4 5 6 7 8 9 10 Go Ann", ""] {
      output = run_command("review --all", input: "\n3\n".repeat(99)).stdout
      expect answers_in(output).join(" ") == expected
    }
  })
}
