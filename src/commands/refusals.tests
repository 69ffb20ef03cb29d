// The folders in which no deck is started.
import file_details
import server/scenarios {
  CommandResult, becomes_true, check_concurrent, main_host, read_file, remove_file, run_command,
  start_command, write_file,
}
import ../helpers { marked }
import ../main { with_notes }
import ../releases { Release }

// What a command says when it won't start a deck. The simulated machine's current folder is /here.
fn refusal(folder: Str) -> CommandResult {
  CommandResult {
    exit_code: 1,
    stderr: "cards: a deck in {folder} would share these notes. Name that folder with --notes\n",
  }
}

test "a deck isn't started below another" with scenarios {
  with_notes("", () => {
    write_file("team/ops/a.md", marked("We deploy on <Tuesday>."))
    _ = run_command("--notes team list")
    expect run_command("list --notes team/ops") == refusal("/here/team")
    expect read_file("team/ops/.cards.json") is none
  })
}

test "a deck isn't started above another" with scenarios {
  with_notes("", () => {
    write_file("ops/a.md", marked("We deploy on <Tuesday>."))
    _ = run_command("--notes ops list")
    expect run_command("list") == refusal("/here/ops")
    expect read_file(".cards.json") is none
  })
}

test "decks that already share notes go on, with a warning" with scenarios {
  with_notes("Use <Go>.", () => {
    write_file("work/b.md", marked("Use <Go>."))
    for deck in [".cards.json", "work/.cards.json"] {
      write_file(deck, Release.first.after_one_answer())
    }

    expect run_command("--notes work limit") == CommandResult { stdout: "New cards a day: 1\n" }
    expect run_command("limit") == CommandResult {
      stdout: "New cards a day: 1\n",
      stderr: "cards: work/.cards.json: another deck also asks the cards in that folder\n",
    }
  })
}

// A tree in which each folder has one note. `asks` has a letter for each note that its deck asks.
table Spot     | path: Str  | real: Str      | asks: Str {
  top          | "."        | "/here"        | "TABCS"
  a            | "a"        | "/here/a"      | "ABC"
  b            | "a/b"      | "/here/a/b"    | "BC"
  c            | "a/b/c"    | "/here/a/b/c"  | "C"
  sibling      | "ab"       | "/here/ab"     | "S"
  hidden       | "a/.h"     | "/here/a/.h"   | "HU"
  under_hidden | "a/.h/u"   | "/here/a/.h/u" | "U"
  link_in      | "ab/to_b"  | "/here/a/b"    | "BC"
  link_out     | "a/to_far" | "/here/.x/far" | "F"
}

fn with_tree(scene: fn()) {
  with_notes("", () => {
    for spot in Spot.all {
      write_file("{spot.real}/note.md", marked("Note {spot.asks[..1]} is <here>."))
    }

    main_host().run_function(() => {
      file_details.make_symlink("../a/b", "ab/to_b")
      file_details.make_symlink("../.x/far", "a/to_far")
    })

    scene()
  })
}

type Spots = List<Spot> where it.size <= 5

test "a deck is started exactly when no other would share its notes" (spots: Spots) with scenarios {
  with_tree(() => {
    var decks = List<Spot>()
    for spot in spots {
      rivals = decks.filter(it => it.real != spot.real and it.asks.bytes.any(c => spot.asks.has(c)))
      result = run_command("--notes {spot.path} list")
      expect (read_file("{spot.real}/.cards.json") is not none) == rivals.is_empty()
      if rivals.is_empty() {
        expect result.exit_code == 0 and result.stdout.count("Note") == spot.asks.size
        expect result.stderr.contains("Starting a new deck")
          == decks.all(it => it.real != spot.real)
        decks.push(spot)
      } else {
        expect rivals.any(rival => result == refusal(rival.real))
      }
    }
  })
}

test "every command refuses a second deck, even in a folder with no cards" with scenarios {
  command =
    each("review", "review --all", "forecast", "list", "show 1", "resume 1", "limit 3", "undo")
  with_notes("Use <Go>.", () => {
    write_file("ops/b.md", marked(each("Ask <Ann>.", "")))
    _ = run_command("list")
    expect run_command("--notes ops {command}") == refusal("/here")
    expect read_file("ops/.cards.json") is none
  })
}

test "of two commands at once, above and below, just one starts a deck" with scenarios {
  (first, second) = each((".", "ops/web"), ("ops/web", "."))
  with_notes("", () => {
    write_file("ops/web/b.md", marked("Ask <Ann>."))
    check_concurrent("--notes {first} list", "--notes {second} list")
    expect [first, second].count(it => run_command("--notes {it} list").exit_code == 0) == 1
  })
}

test "an open session doesn't start a deck where one has been moved from" with scenarios {
  with_notes("", () => {
    write_file("ops/b.md", marked("Ask <Ann>."))
    open = start_command("--notes ops review")
    expect becomes_true(1s, () => open.stdout().contains("Ask [...]"))
    write_file(".cards.json", read_file("ops/.cards.json") else panic("the session saved it"))
    remove_file("ops/.cards.json")
    open.type_text("\n3\n")
    expect open.wait_for_exit(1s) == 1 and read_file("ops/.cards.json") is none
  })
}

test "a deck can be started between folders that can't be read, or on a disk with no locks"
    with scenarios {
  with_notes("", () => {
    for name in ["a/b/c.md", "a/b/locked/d.md"] { write_file(name, marked("Ask <Ann>.")) }
    if each(false, true) {
      main_host().edit_disk(disk => disk.has_flock = false)
    } else {
      main_host().run_function(() => {
        file_details.chmod("a/b/locked", 0)
        file_details.chmod("a", 0o100)
      })
    }

    expect run_command("--notes a/b list").stdout.contains("Ask [...].")
  })
}

fn link_refusal(real: Str) -> CommandResult {
  CommandResult {
    exit_code: 1,
    stderr: "cards: a link leads out of the current folder, to {real}. Name that folder with --notes\n",
  }
}

test "a link to a folder outside the current one is refused, and the real folder named"
    with scenarios {
  with_notes("", () => {
    write_file("/far/a.md", marked("Ask <Ann>."))
    main_host().run_function(() => file_details.make_symlink("/far", "notes"))
    expect run_command("list --notes notes") == link_refusal("/far")
    expect read_file("/far/.cards.json") is none
    expect run_command("list --notes /far").stdout.contains("Ask [...].")
  })
}

// Ways to name a folder through links, and whether one of those leaves the current folder.
table Route  | path: Str       | real: Str  | leaves: Bool {
  out        | "notes"         | "/far"     | true
  slash      | "./notes/"      | "/far"     | true
  below      | "notes/sub"     | "/far/sub" | true
  and_up     | "notes/sub/.."  | "/far"     | true
  absolute   | "/here/notes"   | "/far"     | true
  from_above | "../here/notes" | "/far"     | true
  deep       | "in/out"        | "/far/sub" | true
  twice      | "again"         | "/far"     | true
  inside     | "near"          | "/here/in" | false
  and_back   | "up/here/in"    | "/here/in" | false
  outside    | "../elsewhere"  | "/far"     | false
  no_link    | "in/../../far"  | "/far"     | false
}

test "a folder that's named through links is either studied, or refused by its real name"
    with scenarios {
  (route, has_deck) = (each(Route.all), each(false, true))
  with_notes("", () => {
    for folder in ["/far", "/far/sub", "in"] { write_file("{folder}/a.md", marked("Ask <Ann>.")) }
    main_host().run_function(() => {
      file_details.make_symlink("../far", "notes")
      file_details.make_symlink("/far/sub", "in/out")
      file_details.make_symlink("notes", "again")
      file_details.make_symlink("/here/in", "near")
      file_details.make_symlink("..", "up")
      file_details.make_symlink("far", "/elsewhere")
    })

    if has_deck {
      expect run_command("list --notes {route.real}").exit_code == 0
    }

    result = run_command("list --notes {route.path}")
    if route.leaves {
      expect result == link_refusal(route.real)
    } else {
      expect result.stdout.contains("Ask [...].")
    }

    expect (read_file("{route.real}/.cards.json") is not none) == (has_deck or not route.leaves)
  })
}
