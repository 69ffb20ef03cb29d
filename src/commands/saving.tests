// The saved deck, under damage, races and crashes.
import server/scenarios {
  check_all_or_nothing, check_concurrent, read_file, run_command, write_file,
}
import ../main { review, with_notes }
import ../releases { Release }

test "a damaged deck isn't overwritten" with scenarios {
  with_notes("We use <Go>.", () => {
    write_file(".cards.json", `{"cards":[[1,`)
    result = run_command("list")
    expect result.exit_code == 1 and result.stdout.is_empty()
    expect result.stderr.starts_with("cards: .cards.json can't be read, and was left as it is")
    expect read_file(".cards.json") == `{"cards":[[1,`
  })
}

test "a deck is still saved in the last release's format" with scenarios {
  with_notes("Use <Go>.", () => {
    _ = run_command("limit 1")
    review()
    expect read_file(".cards.json") == Release.before_labels.after_one_answer()
  })
}

table Concurrent | arguments: Str {
  list           | "list"
  lower_limit    | "limit 1"
  raise_limit    | "limit 20"
}

test "two commands at once act as if one ran after the other" (
  first: Concurrent,
  second: Concurrent,
) with scenarios {
  with_notes("Use <Go>.", () => check_concurrent(first.arguments, second.arguments))
}

test "whatever fails, a change to the deck is whole or absent" with scenarios {
  with_notes("We use <Go>.", () => {
    review()
    check_all_or_nothing("limit 3", reads: ["limit", "show 1"])
  })
}

test "an answer that was confirmed survives a kill, a power cut or a failing disk" with scenarios {
  with_notes("We use <Go>. Ask <Ann>. Tell <Bob>.", () => {
    _ = run_command("limit 2")
    output =
      simulate(except: [:clock_jump], () => run_command("review", input: "\n3\n".repeat(3)).stdout)
    list = run_command("list")
    expect list.exit_code == 0 and list.stdout.count("2027-01-08") >= output.count("Next on")
    review()
    expect run_command("list").stdout.count("2027-01-08") == 2
  })
}
