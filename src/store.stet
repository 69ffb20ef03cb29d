// Keeps the deck in a file beside the notes.
import io
import json
import system
import zone
import ./deck { Deck }
import ./folder { inner_folders, outer_folders }
import ./schedule { Today }

// A reason to stop, in words for the user.
pub data Failure { message: Text }

fn deck_file(folder: Path) -> Path { "{folder}/.cards.json" }

pub fn exists(folder: Path) -> Bool { io.exists(deck_file(folder)) }

// Every change to the saved deck goes through here. Runs take turns, and each starts from what's
// on disk, so sessions that overlap can't undo each other's work or use the same allowance twice.
// `apply` is called again if something else replaces the file meanwhile.
pub fn change<R, E>(folder: Path, apply: readonly fn(edit Deck, Today) -> R fails E) -> R {
  local = zone.local(system.time_zone()) catch e { fail Failure { message: "{e}" } }
  _locks = if exists(folder) { [] } else { reserve(folder) }
  var outcome: R? = none
  io.update_private(deck_file(folder), saved => {
    var deck = if saved is some(bytes) { decode(bytes) } else { Deck() }
    outcome = apply(edit deck, today_in(local))
    json.encode(deck).into_bytes()
  })

  outcome else panic("a successful update has called its closure")
}

// Fails if a deck in this folder would ask notes that another deck asks. A folder that can't be
// searched has no deck that this user could study.
pub fn refuse_second_deck(folder: Path) {
  for other in outer_folders(folder) + inner_folders(folder) {
    has_deck = io.exists("{other}/.cards.json") catch io.Error { reason: :denied, .. } { false }
    if has_deck {
      name = io.real_path(other)
      fail Failure {
        message: "a deck in {name} would share these notes. Name that folder with --notes",
      }
    }
  }
}

// Fails if the folder is named through a link that leads out of the current one. The limits in
// package.stet deny a write there, since a clone may have planted that link.
pub fn refuse_link_out(given: system.Setting) {
  folder: Path = "{given}"

  // A current folder that has been removed, or can't be searched, has no link to follow.
  is_inside = io.is_within(folder, ".") catch io.Error { reason: :missing | :denied, .. } { return }
  if is_inside or not io.exists(folder) { return }
  var above: Path = if given.starts_with("/") { "/" } else { "." }
  for name in given.split_settings("/") {
    if name[..] is "" | "." { continue }
    path: Path = "{above}/{name}"
    if name != ".." and io.is_within(above, ".") and not io.is_within(path, ".") {
      real = io.real_path(folder)
      fail Failure {
        message: "a link leads out of the current folder, to {real}. Name that folder with --notes",
      }
    }

    above = path
  }
}

// Makes sure that a deck may be started here. Until the locks are dropped, no other run can start
// one above or below. The exclusive lock comes last, so that two runs never wait for each other.
fn reserve(folder: Path) -> List<io.Lock> {
  var locks = List<io.Lock>()
  for outer in outer_folders(folder) {
    locks.push(io.Folder.open_to_read(outer).lock(shared: true)) catch io.Error {
      reason: :denied | :unsupported,
      ..,
    } {}
  }

  locks.push(io.Folder.open_to_edit(folder).lock()) catch io.Error { reason: :unsupported, .. } {}
  refuse_second_deck(folder)
  locks
}

fn decode(saved: [u8]) -> Deck {
  json.decode_saved<Deck>(saved) catch e {
    fail Failure { message: ".cards.json can't be read, and was left as it is: {e}" }
  }
}

// The calendar ends with the year 9999, and forecasts and gaps need room before that.
fn today_in(local: zone.Zone) -> Today {
  date = local.to_local(Clock.now()).date
  if date.year >= 9000 {
    fail Failure { message: "the clock says {date}, which can't be right" }
  }

  date
}
