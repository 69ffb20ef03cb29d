// Reads the notes files in a folder and in the folders below it, and says where its deck is.
import io
import ./lists
import ./marks { Mark, Survey }
import ./notes

const extensions = [".md", ".markdown", ".txt"]

// The deck's name is written in the path itself, since Stet would take one that's interpolated for
// data, and treat a deck that's a link differently.
pub fn deck_file(folder: Path) -> Path { "{folder}/.cards.json" }

pub const deck_name: Text = deck_file(".").display().trim_prefix("./")

// This is asked of other folders too. If it called `deck_file`, `stet check` could no longer tell
// that only the folder of notes is written to.
pub fn has_deck(folder: Path) -> Bool { io.exists("{folder}/.cards.json") }

pub data Contents { marks: List<Mark> = [], survey: Survey = Survey {}, warnings: List<Text> = [] }

fn Contents.skip(edit self, name: Str, reason: Str) {
  @warnings.push("{name}: skipped: {reason}")
  @survey.skipped.push(name)
}

// What can't be read gets a warning. Its cards count as gone, and come back when it can be read.
pub fn read(folder: Path) -> Contents {
  var contents = Contents {}
  entries = io.walk(
    folder,
    enter: below => not is_hidden(below),
    on_failure: (below, e) => contents.skip(below, "{e.reason}"),
  )

  for entry in entries {
    if entry.name.ends_with("/{deck_name}") {
      contents.warnings.push("{entry.name}: another deck also asks the cards in that folder")
    }

    if not is_notes(entry.name) or entry.stat.kind == :folder { continue }
    if entry.stat.kind != :file {
      contents.skip(entry.name, "not an ordinary file")
      continue
    }

    text = io.read_text(entry.path) catch e {
      contents.skip(entry.name, "{e.reason}")
      continue
    }

    found = notes.parse(entry.name, text)
    contents.marks.extend(found.marks)
    contents.survey.sections.add_all(found.survey.sections)
    for problem in found.problems {
      contents.warnings.push("{entry.name}:{problem.line}: {problem.message}")
    }
  }

  lists.join_shared(edit contents.marks)
  contents
}

// The folders whose notes include this one's, nearest first. `read` follows no link, so they're
// found from where the folder really is.
pub fn outer_folders(folder: Path) -> List<Path> {
  var found = List<Path>(), outer = folder
  real = io.real_path(folder)
  for name in reverse real.split('/').filter(name => not name.is_empty()) {
    if is_hidden(name) { break }
    outer = "{outer}/.."
    found.push(outer)
  }

  found
}

// The folders whose notes this one's include.
pub fn inner_folders(folder: Path) -> List<Path> {
  entries = io.walk(folder, enter: below => not is_hidden(below), on_failure: (_, _) => {})
  entries.filter_map(entry => if entry.stat.kind == :folder and not is_hidden(entry.name) {
    copy entry.path
  } else {
    none
  })
}

fn is_hidden(path: Str) -> Bool { path.starts_with(".") or path.contains("/.") }

fn is_notes(path: Str) -> Bool {
  not is_hidden(path) and extensions.any(extension => path.lower_ascii().ends_with(extension))
}
