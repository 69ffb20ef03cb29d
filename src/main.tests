// These tests run the real main on a simulated machine, and so do those in commands/, which share
// the helpers at the top.
import file_details
import tasks
import server/scenarios {
  CommandResult, HostProcess, becomes_true, check_all_or_nothing, move_clock, main_host, read_file,
  remove_file, run_command, start_command, write_file,
}
import ./helpers { day, many_facts, marked }
import ./releases { Release, SavedCard, Studied }

// Runs the scene on a machine whose only notes are in a.md.
pub fn with_notes(text: Str, scene: fn()) {
  scenarios.run(main, autostart: false, files: [("a.md", marked(text))], () => {
    move_clock(day(0).start_of_day() + 12h - Clock.now())
    scene()
  })
}

pub fn answers_in(output: Str) -> List<Text> {
  output.lines().filter_map(line => line.strip_prefix("Answer: ").map(answer => "{answer}"))
}

// Gives one grade to at most `count` cards, and returns their answers.
pub fn review(grade: Str = "3", count: Int = 99, env: Str = "") -> ignorable Text {
  result = run_command("{env} review", input: "\n{grade}\n".repeat(count))
  expect result.exit_code == 0
  answers_in(result.stdout).join(" ")
}

pub fn start_session(first_prompt: Str) -> HostProcess {
  process = start_command("review")
  expect becomes_true(1s, () => process.stdout().contains(first_prompt))
  process
}

// Answers 25 new cards, and then stays away for a month.
pub fn after_vacation(scene: fn()) {
  with_notes(many_facts(25), () => {
    _ = run_command("limit 25")
    review()
    move_clock(24h * 30)
    scene()
  })
}

// One miss a day, from 2020-01-01.
pub fn misses(count: Size) -> List<(Text, Text)> {
  List.filled_by(count, at => ("2020-01-0{at + 1}", "again"))
}

// What `list` prints, without its header.
pub fn listed() -> List<Text> {
  run_command("list").stdout.lines()[1..].map(line => "{line}")
}

test "list shows the cards in every notes file" with scenarios {
  with_notes("We use <Go>.", () => {
    write_file("ops/b.TXT", "\nQ: Port?\nA: 80\n")
    for ignored in ["ci.yaml", ".git/c.md", "ops/.d.md"] {
      write_file(ignored, marked("No <card>."))
    }

    expect run_command("list") == CommandResult {
      stdout: """
        ID  Due  Where        Question
         1  new  a.md:1       We use [...].
         2  new  ops/b.TXT:2  Port?

        """,
      stderr: """
        Starting a new deck for these notes, with its own history and daily limit.
        Cards in the notes: 2 added.

        """,
    }

    expect run_command("list").stderr == ""
  })
}

test "a card keeps its id when its file is renamed" with scenarios {
  with_notes("We use <Go>.", () => {
    _ = run_command("list")
    remove_file("a.md")
    write_file("b.md", marked("Ask <Ann>. We use <Go>."))
    expect run_command("list").stdout.contains("1  new  b.md:1  We use [...].")
  })
}

test "--notes names another folder, which has its own deck" with scenarios {
  with_notes("We use <Go>.", () => {
    write_file("work/b.md", marked("Ask <Ann>."))
    expect run_command("--notes work list").stdout.lines()[1..] == [" 1  new  b.md:1  Ask [...]."]
    expect read_file("work/.cards.json") is not none and read_file(".cards.json") is none
    expect run_command("--notes typo list")
      == CommandResult { exit_code: 1, stderr: "cards: \"typo\": no such file or folder\n" }
  })
}

test "a folder with no cards is left alone" with scenarios {
  with_notes("An <open blank.", () => {
    result = run_command("list")
    expect result.exit_code == 1
    expect result.stderr.starts_with("cards: a.md:1: this \{\{ has no }}\ncards: no cards found.")
    expect read_file(".cards.json") is none
  })
}

test "a file that isn't text is skipped with a warning" with scenarios {
  with_notes("We use <Go>.", () => {
    write_file("b.txt", [0xff])
    result = run_command("list")
    expect result.exit_code == 0 and result.stdout.contains("We use")
    expect result.stderr.starts_with("cards: b.txt: skipped: ")
  })
}

test "notes can't send commands to the terminal" with scenarios {
  with_notes("We \u{1b}[2J use <Go>.", () => {
    expect run_command("list").stdout.contains("We \u{fffd}[2J use")
  })
}

test "a session asks, grades and schedules each of the day's cards" with scenarios {
  with_notes("We run <Go> on <Linux>.\n\nQ: Port?\nA: 80", () => {
    expect run_command("review", input: "\n3\nmy guess\n7\nAgain\n").stdout
        .lines()
        .map(line => line.trim())
      == """

        [2 left] a.md:1 (new)
        We run [...] on Linux.
        Enter shows the answer, q stops:
        Answer: Go
        1 again (1d), 2 hard (1d), 3 good (2d), 4 easy (4d):
        Next on 2027-01-08.

        [1 left] a.md:3 (new)
        Port?
        Enter shows the answer, q stops:
        Answer: 80
        1 again (1d), 2 hard (1d), 3 good (2d), 4 easy (4d):
        Type 1, 2, 3 or 4, or q to stop.
        1 again (1d), 2 hard (1d), 3 good (2d), 4 easy (4d):
        Next on 2027-01-07.

        Done for today: 2 cards answered.
        """.lines()
    expect run_command("review") == CommandResult { stdout: "Nothing to ask today.\n" }
    move_clock(24h)
    expect review() == "80 Linux"
  })
}

test "stopping keeps the answers so far" with scenarios {
  ending = each("", "q\n", "\n", "\nq\n")
  with_notes("Use <Go>. Ask <Ann>.", () => {
    expect run_command("review", input: "\n3\n{ending}").stdout
      .ends_with("Stopped with 1 card left for today.\n")
    expect review() == "Ann"
  })
}

test "the limit on new cards holds across sessions" with scenarios {
  with_notes("Use <Go>. Ask <Ann>. Tell <Bob>. Call <Cy>.", () => {
    expect run_command("limit").stdout == "New cards a day: 10\n"
    expect run_command("limit 2").stdout == "New cards a day: 2\n"
    expect run_command("limit -1").exit_code == 2
    expect review(count: 1) == "Go" and review() == "Ann" and review() == ""
    move_clock(24h)
    expect review() == "Bob Cy"
  })
}

test "a day ends at local midnight" with scenarios {
  with_notes("We run <Go> on <Linux>.", () => {
    expect review(env: "TZ=JST-9") == "Go"
    move_clock(2h + 50m)
    expect review(env: "TZ=JST-9") == ""
    move_clock(20m)
    expect review(env: "TZ=JST-9") == "Linux"
  })
}

test "a session that's left open doesn't block another, or undo its answers" with scenarios {
  with_notes("We run <Go> on <Linux>. Ask <Ann>.", () => {
    idle = start_session("We run [...]")
    expect review("4") == "Go Ann"
    idle.type_text("\n1\n")
    expect idle.wait_for_exit(1s) == 0 and idle.stdout().contains("Not recorded")
    expect run_command("list").stdout.count("2027-01-10") == 2
  })
}

test "edits while a question is open don't lose its answer or free its sibling" with scenarios {
  with_notes("The billing service runs <Go> on <Linux>.", () => {
    open = start_session("runs [...]")
    remove_file("a.md")
    write_file("b.md", marked("Our billing service is <Go> under <Linux>."))
    expect run_command("list").stderr == "Cards in the notes: 2 reworded.\n"
    open.type_text("\n3\n")
    expect open.wait_for_exit(1s) == 0 and answers_in(open.stdout()) == ["Go"]
    expect run_command("show 1").stdout.ends_with("2027-01-06  good\n") and review() == ""
  })
}

test "an answer to a card that another run has forgotten is reported" with scenarios {
  with_notes("Use <Go>.", () => {
    open = start_session("Use [...]")
    remove_file("a.md")
    _ = run_command("list")
    open.type_text("\n3\n")
    expect open.wait_for_exit(1s) == 0 and open.stdout().contains("Not recorded")
  })
}

test "a file that can't be read for a while keeps its cards' history" with scenarios {
  with_notes("- Port: <8080>\n- Port: <443>", () => {
    review()
    write_file("a.md", [0xff])
    write_file("b.md", marked("Port: <22>"))
    expect run_command("show 1").stdout.contains("gone from the notes")
    write_file("a.md", marked("- Port: <8080>\n- Port: <443>"))
    result = run_command("list")
    expect result.stderr == "Cards in the notes: 2 back again.\n"
    expect result.stdout.count("2027-01-08") == 2
  })
}

test "sessions that race share one day's limits" with scenarios {
  with_notes("We run <Go> on <Linux>. Ask <Ann>. Tell <Bob>.", () => {
    _ = run_command("limit 2")
    simulate(only: [], () => {
      outputs =
        tasks.map([1, 2, 3], _ => run_command("review", input: "\n3\n".repeat(9)).stdout).join("")
      expect Set.of(answers_in(outputs)) == Set.of(["Go", "Ann"])
      expect outputs.count("Next on") == 2
    })
  })
}

test "a vacation's backlog takes several days" with scenarios {
  after_vacation(() => {
    expect run_command("list").stdout.count("overdue") == 25
    expect run_command("review").stdout
      .starts_with("25 overdue cards have been spread over 3 days.")
    for count in [10, 10, 5, 0] {
      expect review().words().count() == count and review() == ""
      move_clock(24h)
    }
  })
}

test "a session under a wrong clock leaves the cards that it didn't ask on time" with scenarios {
  with_notes("We use <Go>.", () => {
    review()
    move_clock(24h * 9000)
    review(count: 0)
    move_clock(24h * -9000)
    for status in ["2027-01-08", "2027-01-08", "today", "overdue"] {
      expect run_command("list").stdout.contains("1  {status}")
      move_clock(24h)
    }

    expect review() == "Go"
  })
}

test "--all asks the whole backlog" with scenarios {
  after_vacation(() => {
    expect answers_in(run_command("review --all", input: "\n3\n".repeat(99)).stdout).size == 25
  })
}

test "--all asks a backlog that has already been spread" with scenarios {
  with_notes(many_facts(11), () => {
    _ = run_command("limit 11")
    review()
    move_clock(24h * 30)
    stopped = "Enter shows the answer, q stops: \n\nStopped with"
    expect run_command("review", input: "q\n").stdout
      == "11 overdue cards have been spread over 2 days.\n\n[10 left] a.md:1 (review)\n"
        + "Fact1 is [...]\n{stopped} 10 cards left for today.\n"
    expect run_command("review --all", input: "q\n").stdout
      == "\n[11 left] a.md:1 (review)\nFact1 is [...]\n{stopped} 11 cards left for today.\n"
  })
}

type Answers = Int where 0 <= it <= 12

type DaysAway = Int where 1 <= it <= 3

type Visit = share(Answers) | catch_up(Answers) | away(DaysAway)

type Visits = List<Visit> where it.size <= 4

// What a learner who always answers "hard" knows of a card, in days since the first.
data Known { seen: Int, gap: Int }

fn numbers_in(output: Str) -> List<Int> { answers_in(output).filter_map(answer => answer.to_int()) }

test "--all asks just the cards whose gaps have ended, and moves no others" (visits: Visits)
    with scenarios {
  after_vacation(() => {
    var known = List.filled(25, Known { seen: 0, gap: 2 }), today = 30
    review(count: 0)
    for visit in visits {
      var asked = List<Int>()
      match visit {
        :away(days) => {
          move_clock(24h * days)
          today += days
        }
        :share(count) =>
          asked = numbers_in(run_command("review", input: "\n2\n".repeat(count)).stdout)
        :catch_up(count) => {
          before = run_command("list").stdout.lines().map(line => line.words().list().join(" "))
          output = run_command("review --all", input: "\n2\n".repeat(count)).stdout
          asked = numbers_in(output)
          ready = List
            .filled_by(25, index => index + 1)
            .filter(n => known[n - 1].seen + known[n - 1].gap <= today)
            .sorted_by(n => known[n - 1].seen)
          expect asked == ready.first_items(count)
          expect ready.is_empty() or output.starts_with("\n[{ready.size} left]")
          for row, line in run_command("list").stdout.lines() {
            expect asked.has(row) or line.words().list().join(" ") == before[row]
          }
        }
      }

      for n in asked {
        known[n - 1] = Known { seen: today, gap: known[n - 1].gap + 1 }
      }
    }
  })
}

test "--all keeps both daily rules" with scenarios {
  with_notes("{many_facts(10)}\nWe run <Go> on <Linux>.", () => {
    _ = run_command("limit 11")
    review()
    move_clock(24h)
    review()
    move_clock(24h * 30)
    write_file("b.md", marked("Ask <Ann>. Tell <Bob>."))
    _ = run_command("limit 1")
    review(count: 0)
    for expected in ["1 2 3 4 5 6 7 8 9 10 Go Ann", ""] {
      output = run_command("review --all", input: "\n3\n".repeat(99)).stdout
      expect answers_in(output).join(" ") == expected
    }
  })
}

test "show gives a card's history through a rewording and a new answer" with scenarios {
  with_notes("We deploy on <Tuesday>.", () => {
    review()
    move_clock(48h)
    write_file("a.md", marked("\nDeploys are on <Tuesday>."))
    review("2")
    write_file("a.md", marked("\nDeploys are on <Friday>."))
    expect run_command("show 1") == CommandResult {
      stdout: """
        Where:    a.md:2
        Question: Deploys are on [...].
        Answer:   Friday
        Due:      new
        2027-01-06  good
        2027-01-08  hard
        2027-01-08  restarted with a new answer

        """,
      stderr: "Cards in the notes: 1 restarted with a new answer.\n",
    }

    expect run_command("show 2")
      == CommandResult { exit_code: 1, stderr: "cards: there's no card 2\n" }
  })
}

test "a card that keeps failing is suspended until it's resumed" with scenarios {
  with_notes("We use <Go>.", () => {
    for _ in 0..4 {
      expect review("1") == "Go"
      move_clock(24h)
    }

    expect run_command("resume 1")
      == CommandResult { exit_code: 1, stderr: "cards: there's no suspended card 1\n" }
    expect run_command("review", input: "\n1\n").stdout.contains("Suspended after 5 misses")
    move_clock(24h * 9)
    expect review() == "" and run_command("list").stdout.contains("1  suspended")
    expect run_command("resume 1") == CommandResult { stdout: "Card 1 is due again.\n" }
    expect run_command("show 1").stdout.ends_with("2027-01-19  resumed\n")
    expect run_command("review", input: "\n1\n").stdout.contains("Next on 2027-01-20")
  })
}

test "resume doesn't call a card due if it has left the notes" with scenarios {
  with_notes("We use <Go>.", () => {
    for _ in 0..5 {
      review("1")
      move_clock(24h)
    }

    write_file("a.md", marked("Our language is <Golang>."))
    expect run_command("resume 1").stdout == "Card 1 will be due when it's back in the notes.\n"
    write_file("a.md", marked("We use <Go>."))
    expect run_command("list").stdout.contains("1  today")
  })
}

test "the forecast allows for the backlog, the limit and blanks that wait" with scenarios {
  after_vacation(() => {
    write_file("b.md", marked("We run <Go> on <Linux>. Ask <Ann>. Tell <Bob>."))
    _ = run_command("limit 2")
    saved = read_file(".cards.json")
    expect run_command("forecast --days 6").stdout == """
      Day             Reviews  New
      Fri 2027-02-05       10    2  ##########++
      Sat 2027-02-06       10    2  ##########++
      Sun 2027-02-07        7    0  #######
      Mon 2027-02-08        2    0  ##
      Tue 2027-02-09        0    0
      Wed 2027-02-10       10    0  ##########
      This supposes that you review every day, and answer every card "good".

      """
    expect read_file(".cards.json") == saved
    refused = run_command("forecast --days 0")
    expect refused.exit_code == 2
      and refused.stdout.is_empty()
      and refused.stderr.contains("--days")
  })
}

test "the forecast comes true" with scenarios {
  with_notes("We run <Go> on <Linux> in <Ohio>.\n{many_facts(4)}", () => {
    _ = run_command("limit 2")
    review(count: 1)
    forecast = run_command("forecast").stdout
    for row in forecast.lines()[1..15] {
      output = run_command("review", input: "\n3\n".repeat(9)).stdout
      expect row.words().list()[2..4].join(" ")
        == "{output.count("(review)")} {output.count("(new)")}"
      move_clock(24h)
    }
  })
}

test "a context hides its blanks, and the card's own answer" with scenarios {
  notes = "# The <Ohio> region\nIt has <three> zones.\n\n## ANN's annual checks\n- Owner: <Ann>\n"
    + "- Month: <May>\n\n## Rollback\nQ: Which target undoes a deploy?\nA: rollback.\n"
  with_notes(notes, () => {
    expect run_command("list").stdout == """
      ID  Due  Where   Question
       1  new  a.md:1  The [...] region
       2  new  a.md:2  The ___ region > It has [...] zones.
       3  new  a.md:5  ___'s annual checks > Owner: [...]
       4  new  a.md:6  ANN's annual checks > Month: [...]
       5  new  a.md:9  ___ > Which target undoes a deploy?

      """
    expect run_command("show 3").stdout
      .starts_with("Where:    a.md:5\nUnder:    The ___ region > ___'s annual checks\nQuestion: ")
    expect run_command("review", input: "\n3\n".repeat(9)).stdout
      .contains("a.md:9 (new)\nUnder: The ___ region > ___\nWhich target")
  })
}

test "list cuts a context once its answer is hidden, and leaves the prompt its room"
    with scenarios {
  prompt = "{"very ".repeat(10)}old: "
  with_notes("# \u{1b}Ask the Release Captain before you ship\n{prompt}<release captain>", () => {
    expect run_command("list").stdout
      .ends_with("  \u{fffd}Ask the ___ before you… > {prompt}[...]\n")
    expect not run_command("review").stdout.contains("\u{1b}")
  })
}

test "a copy doesn't take the history of a card whose file can't be read" with scenarios {
  with_notes("# A\nUse <Go>.", () => {
    write_file("ops/b.md", marked("# B\nAsk <Ann>."))
    review()
    write_file("c.md", marked("# C\nUse <Go>. Ask <Ann>."))
    _ = run_command("list")
    write_file("a.md", [0xff])
    main_host().run_function(() => file_details.chmod("ops", 0))
    output = run_command("list").stdout
    expect output.count("new") == 2 and not output.contains("2027")
  })
}

test "list and show give each kind of context" with scenarios {
  notes = "# Payments\nIt listens on port <8443>.\n\n## Staging\n- Port: <8081>\n- Owner: <Ann>\n\n"
    + "Production\n----------\n- Owner: <Ann>\n- Database\n  - Port: <5432>\n\n"
    + "| Service | Timeout | Retries |\n|-|-|-|\n| auth | <30 s> | <2> |\n\n"
    + "# Search\n```sh\n# Not a heading\n```\nQ: How do I restart it?\nA: make bounce\n"
  with_notes(notes, () => {
    write_file("b.md", marked("---\ntitle: Tips\n---\nWe deploy on <Tuesday>.\n"))
    expect run_command("list").stdout == """
      ID  Due  Where    Question
       1  new  a.md:2   Payments > It listens on port [...].
       2  new  a.md:5   Staging > Port: [...]
       3  new  a.md:6   Staging > Owner: [...]
       4  new  a.md:10  Production > Owner: [...]
       5  new  a.md:12  Database > Port: [...]
       6  new  a.md:16  Timeout > | auth | [...] | 2 |
       7  new  a.md:16  Retries > | auth | 30 s | [...] |
       8  new  a.md:22  Search > How do I restart it?
       9  new  b.md:4   We deploy on [...].

      """
    expect run_command("show 5").stdout == """
      Where:    a.md:12
      Under:    Payments > Production > Database
      Question: Port: [...]
      Answer:   5432
      Due:      new

      """
  })
}

test "a list's lone items are asked with the list, and followed as it grows" with scenarios {
  list = "1. <Tag>\n2. <Test>\n3. Press <Go>"
  notes =
    "# Releases\nWe ship weekly. To release:\n\n{list}\n\n## SLO\n<A target for reliability>\n"
  with_notes(notes, () => {
    write_file("b.md", marked("- <Bob>\n"))
    result = run_command("review", input: "q\n")
    expect result.stderr.contains("b.md:1")
    expect result.stdout
      == "\n[2 left] a.md:4 (new)\nUnder: Releases > To release:\n1. [...]\n2. Test\n3. Press Go\n"
        + "Enter shows the answer, q stops: \n\nStopped with 2 cards left for today.\n"
    write_file(
      "a.md",
      marked(notes.replace(list, "1. <Merge>\n2. <Tag>\n3. <Test>\n4. Press <Go>")),
    )
    expect run_command("list").stdout == """
      ID  Due  Where    Question
       5  new  a.md:4   To release: > 1. [...] 2. Tag 3. Test 4. Press Go
       1  new  a.md:5   To release: > 1. Merge 2. [...] 3. Test 4. Press Go
       2  new  a.md:6   To release: > 1. Merge 2. Tag 3. [...] 4. Press Go
       3  new  a.md:7   To release: > Press [...]
       4  new  a.md:10  SLO > [...]

      """
    expect review() == "Tag A target for reliability"
  })
}

test "sessions that race share a list's turn" with scenarios {
  with_notes("To ship:\n1. <Tag>\n2. <Test>\n3. Press <Go>", () => {
    _ = run_command("list")
    simulate(only: [], () => {
      outputs = tasks.map([1, 2, 3], _ => run_command("review", input: "\n3\n".repeat(9)).stdout)
      expect Set.of(answers_in(outputs.join(""))) == Set.of(["Tag"])
    })
  })
}

const failing_notes = "We deploy on <Tuesday>.\nThe cache is <Redis>.\n"

// The cards of those notes, with four misses each.
fn failing_cards() -> List<SavedCard> {
  missed = Studied { gap: 1, ease: 170, misses: 4, grades: misses(4) }
  goods: List<(Text, Text)> = [("2020-01-05", "good"), ("2020-01-08", "good")]
  recovered = Studied { ..missed, due: "2020-01-13", gap: 5, grades: misses(4) + goods }
  [
    SavedCard { line: 1, prompt: "We deploy on [...].", answer: "Tuesday", studied: missed },
    SavedCard { line: 2, prompt: "The cache is [...].", answer: "Redis", studied: recovered },
  ]
}

fn took_back(grade: Str, id: Int) -> CommandResult {
  CommandResult { stdout: "Took back \"{grade}\" for card {id}.\n" }
}

fn nothing_to_undo() -> CommandResult {
  CommandResult { exit_code: 1, stderr: "cards: nothing to undo\n" }
}

test "undo takes back the grades that suspended two cards, and they're asked again" with scenarios {
  with_notes(failing_notes, () => {
    write_file(".cards.json", Release.before_contexts.deck(failing_cards()))
    asked = "\n[2 left] a.md:1 (review)\nWe deploy on [...].\nEnter shows the answer, q stops: \n"
      + "Answer: Tuesday\n1 again (1d), 2 hard (2d), 3 good (3d), 4 easy (5d): \n"
      + "Suspended after 5 misses. Reword it, and run: cards resume 1\n"
      + "\n[1 left] a.md:2 (review)\nThe cache is [...].\nEnter shows the answer, q stops: \n"
      + "Answer: Redis\n1 again (1d), 2 hard (6d), 3 good (8d), 4 easy (10d): \n"
    expect run_command("review", input: "\n1\n\n1\n").stdout
      == "{asked}Suspended after 5 misses. Reword it, and run: cards resume 2\n"
        + "\nDone for today: 2 cards answered.\n"
    expect run_command("undo") == took_back("again", 2)
    expect run_command("list").stdout == """
      ID  Due        Where   Question
       1  suspended  a.md:1  We deploy on [...].
       2  today      a.md:2  The cache is [...].

      """
    expect run_command("undo") == took_back("again", 1)
    expect run_command("undo") == nothing_to_undo()
    expect run_command("review", input: "\n1\n\nq\n").stdout
      == "{asked}\nStopped with 1 card left for today.\n"
    expect run_command("undo") == took_back("again", 1)
  })
}

test "undo takes --notes and no id, and leaves an earlier release's grades alone" with scenarios {
  (notes, deck) = each(
    (failing_notes[..], Release.before_contexts.deck(failing_cards())),
    ("Use <Go>.", Release.first.after_one_answer()),
  )
  with_notes("", () => {
    write_file("notes/a.md", marked(notes))
    write_file("notes/.cards.json", deck)
    expect run_command("undo --notes notes") == nothing_to_undo()
    expect run_command("undo 1 --notes notes").exit_code == 2
  })
}

test "undo reaches today's other sessions until local midnight, and show lists it" with scenarios {
  with_notes("Use <Go>. Ask <Ann>. Tell <Bob>.", () => {
    for grade in ["2", "1", "4"] { review(grade, count: 1) }
    expect run_command("undo") == took_back("easy", 3)
    move_clock(2h + 50m)
    expect run_command("TZ=JST-9 undo") == took_back("again", 2)
    expect run_command("show 2").stdout
      .ends_with("Due:      new\n2027-01-06  again\n2027-01-06  taken back\n")
    move_clock(20m)
    expect run_command("TZ=JST-9 undo") == nothing_to_undo()
  })
}

test "undo reads the notes first, and so sees that a card has restarted" with scenarios {
  with_notes("Use <Go>. Ask <Ann>.", () => {
    review()
    write_file("a.md", marked("Use <Go>. Ask <Bob>."))
    expect run_command("undo").stdout == took_back("good", 1).stdout
    expect run_command("undo") == nothing_to_undo()
  })
}

test "a session that's open asks a card again once another run has undone it" with scenarios {
  with_notes("Use <Go>. Ask <Ann>.", () => {
    open = start_session("Use [...]")
    open.type_text("\n1\n")
    expect becomes_true(1s, () => open.stdout().contains("Ask [...]"))
    expect run_command("undo") == took_back("again", 1)
    open.type_text("\n3\n\n3\n")
    expect open.wait_for_exit(1s) == 0 and answers_in(open.stdout()) == ["Go", "Ann", "Go"]
    expect run_command("list").stdout.count("2027-01-08") == 2
  })
}

test "a session asks again if another run grades and undoes its open question" with scenarios {
  with_notes("Use <Go>.", () => {
    idle = start_session("Use [...]")
    review("1")
    expect run_command("undo") == took_back("again", 1)
    idle.type_text("\n2\n\n3\n")
    expect idle.wait_for_exit(1s) == 0 and idle.stdout().contains("Not recorded")
    expect run_command("list").stdout.contains("1  2027-01-08")
  })
}

test "undos that race each take back another grade" with scenarios {
  with_notes("Use <Go>. Ask <Ann>.", () => {
    review()
    simulate(only: [], () => {
      results = tasks.map([1, 2, 3], _ => run_command("undo"))
      expect results.sorted_by(it => copy it.stdout)
        == [nothing_to_undo(), took_back("good", 1), took_back("good", 2)]
    })
  })
}

test "whatever fails, an undo is whole or absent" with scenarios {
  with_notes("We use <Go>.", () => {
    review()
    check_all_or_nothing("undo", reads: ["show 1"])
  })
}

test "a label directly below a list leads up to the next" with scenarios {
  with_notes(
    "Safe to wipe:\n- The <staging> database.\nNever wipe:\n- The <billing> database.",
    () => {
      write_file("b.md", marked("Who signs releases?\n- <Ann>\nWho approves leave?\n- <Bob>\n"))
      write_file(
        "c.md",
        marked(
          "- We deploy on <Tuesday> after\nthe captain signs.\n- You need\nthese:\n  - The <tag> name."
        ),
      )
      expect listed() == [
        " 1  new  a.md:2  Safe to wipe: > The [...] database.",
        " 2  new  a.md:4  Never wipe: > The [...] database.",
        " 3  new  b.md:2  Who signs releases? > - [...]",
        " 4  new  b.md:4  Who approves leave? > - [...]",
        " 5  new  c.md:1  We deploy on [...] after the captain signs.",
        " 6  new  c.md:5  You need these: > The [...] name.",
      ]
    },
  )
}

test "a blank is asked with its whole row, or with the question before its arrow" with scenarios {
  rows = "| Who signs releases? | <Ann> |\n| Who approves leave? | <Bob> |\n"
  with_notes("| Question | Answer |\n|-|-|\n{rows}| Who orders laptops? | <Ann> |\n", () => {
    write_file(
      "b.md",
      marked("| Service | Job | Owner |\n|-|-|-|\n| redis | Caches sessions. | <Ann> |\n"),
    )
    write_file("c.md", marked("- Who books rooms? → <Cy>\n- Who pays bills? → <Cy>\n"))
    expect listed() == [
      " 1  new  a.md:3  Answer > | Who signs releases? | [...] |",
      " 2  new  a.md:4  Answer > | Who approves leave? | [...] |",
      " 3  new  a.md:5  Answer > | Who orders laptops? | [...] |",
      " 4  new  b.md:3  Owner > | redis | Caches sessions. | [...] |",
      " 5  new  c.md:1  Who books rooms? → [...]",
      " 6  new  c.md:2  Who pays bills? → [...]",
    ]
  })
}

test "a blank is asked with its own question, whatever the next starts with" with scenarios {
  with_notes("who signs releases? <Ann>\nwho approves leave? <Bob>\n", () => {
    write_file(
      "b.md",
      marked(
        "Who books rooms?\n<Cy>\n2FA is reset by whom?\n<Dee>\nkubectl is set up by whom? <Eve>"
      ),
    )
    expect listed() == [
      " 1  new  a.md:1  who signs releases? [...]",
      " 2  new  a.md:2  who approves leave? [...]",
      " 3  new  b.md:2  Who books rooms? [...]",
      " 4  new  b.md:4  2FA is reset by whom? [...]",
      " 5  new  b.md:5  kubectl is set up by whom? [...]",
    ]
  })
}

test "a checklist's item is asked with its list" with scenarios {
  with_notes("Tasks:\n- [ ] <Laptop>\n- [x] <Badge>\n", () => {
    expect run_command("review", input: "q\n").stdout
      == "\n[1 left] a.md:2 (new)\nUnder: Tasks:\n- [ ] [...]\n- [x] Badge\n"
        + "Enter shows the answer, q stops: \n\nStopped with 1 card left for today.\n"
  })
}

test "a reply that's no grade is asked for again, and q stops there" with scenarios {
  with_notes("We run <Go> on <Linux>.\nThe cache is <Redis>.\nWe deploy on <Tuesday>.\n", () => {
    expect run_command("limit 2").stdout == "New cards a day: 2\n"
    grades = "1 again (1d), 2 hard (1d), 3 good (2d), 4 easy (4d): \n"
    expect run_command("review", input: "\n7\nq\n") == CommandResult {
      stdout: "\n[2 left] a.md:1 (new)\nWe run [...] on Linux.\nEnter shows the answer, q stops: \n"
        + "Answer: Go\n{grades}Type 1, 2, 3 or 4, or q to stop.\n{grades}"
        + "\nStopped with 2 cards left for today.\n",
    }
  })
}

test "a card that was saved as suspended can be resumed" with scenarios {
  with_notes("The cache is <Redis>.\n", () => {
    studied = Studied { due: none, gap: 1, ease: 150, misses: 5, grades: misses(5) }
    card = SavedCard { prompt: "The cache is [...].", answer: "Redis", studied }
    write_file(".cards.json", Release.before_labels.deck([card]))
    expect run_command("resume 1") == CommandResult { stdout: "Card 1 is due again.\n" }
  })
}

test "list gives a card for each blank in prose, short lines, a question and a quote"
    with scenarios {
  notes = "Ask Dr. <Lee> (room 4. North) about <leave>. Pay is on the <25th>.\n\n"
    + "web: <80>\ndb: <5432>\n\nWho signs? The <boss>\n\nRun `echo <x>` in <bash>.\n"
  with_notes(notes, () => {
    write_file("b.md", "---\ntitle: Tips\n---\nOps\n===\n> Page \{\{Ann}}\n> at night.\n")
    expect run_command("list").stdout == """
      ID  Due  Where   Question
       1  new  a.md:1  Ask Dr. [...] (room 4. North) about leave.
       2  new  a.md:1  Ask Dr. Lee (room 4. North) about [...].
       3  new  a.md:1  Pay is on the [...].
       4  new  a.md:3  web: [...]
       5  new  a.md:4  db: [...]
       6  new  a.md:6  Who signs? The [...]
       7  new  a.md:8  Run `echo \{\{x}}` in [...].
       8  new  b.md:6  Ops > Page [...] at night.

      """
  })
}
