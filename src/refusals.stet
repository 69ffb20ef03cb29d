// Refuses the folders in which a deck mustn't be kept.
import io
import system
import ./failures { Failure }
import ./folder { has_deck, inner_folders, outer_folders }

// Fails if a deck in this folder would ask notes that another deck asks. A folder that can't be
// searched has no deck that this user could study.
pub fn refuse_second_deck(folder: Path) {
  for other in outer_folders(folder) + inner_folders(folder) {
    is_taken = has_deck(other) catch io.Error { reason: :denied, .. } { false }
    if is_taken {
      name = io.real_path(other)
      fail Failure {
        message: "a deck in {name} would share these notes. Name that folder with --notes",
      }
    }
  }
}

// Fails if the folder is named through a link that leads out of the current one. The limits in
// package.stet deny a write there, since a clone may have planted that link.
pub fn refuse_link_out(given: system.Setting) {
  folder: Path = "{given}"

  // A current folder that has been removed, or can't be searched, has no link to follow.
  is_inside = io.is_within(folder, ".") catch io.Error { reason: :missing | :denied, .. } { return }
  if is_inside or not io.exists(folder) { return }
  var above: Path = if given.starts_with("/") { "/" } else { "." }
  for name in given.split_settings("/") {
    if name[..] is "" | "." { continue }
    path: Path = "{above}/{name}"
    if name != ".." and io.is_within(above, ".") and not io.is_within(path, ".") {
      real = io.real_path(folder)
      fail Failure {
        message: "a link leads out of the current folder, to {real}. Name that folder with --notes",
      }
    }

    above = path
  }
}

// Makes sure that a deck may be started here. Until the locks are dropped, no other run can start
// one above or below. The exclusive lock comes last, so that two runs never wait for each other.
pub fn reserve(folder: Path) -> List<io.Lock> {
  var locks = List<io.Lock>()
  for outer in outer_folders(folder) {
    locks.push(io.Folder.open_to_read(outer).lock(shared: true)) catch io.Error {
      reason: :denied | :unsupported,
      ..,
    } {}
  }

  locks.push(io.Folder.open_to_edit(folder).lock()) catch io.Error { reason: :unsupported, .. } {}
  refuse_second_deck(folder)
  locks
}
