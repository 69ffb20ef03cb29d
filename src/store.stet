// Keeps the deck in a file beside the notes.
import io
import json
import system
import zone
import ./deck { Deck }
import ./failures { Failure }
import ./folder { deck_file, deck_name, has_deck }
import ./refusals
import ./schedule { Today }

// Every change to the saved deck goes through here. Runs take turns, and each starts from what's
// on disk, so sessions that overlap can't undo each other's work or use the same allowance twice.
// `apply` is called again if something else replaces the file meanwhile.
pub fn change<R, E>(folder: Path, apply: readonly fn(edit Deck, Today) -> R fails E) -> R {
  local = zone.local(system.time_zone()) catch e { fail Failure { message: "{e}" } }
  _locks = if has_deck(folder) { [] } else { refusals.reserve(folder) }
  var outcome: R? = none
  io.update_private(deck_file(folder), saved => {
    var deck = if saved is some(bytes) { decode(bytes) } else { Deck() }
    outcome = apply(edit deck, today_in(local))
    json.encode(deck).into_bytes()
  })

  outcome else panic("a successful update has called its closure")
}

fn decode(saved: [u8]) -> Deck {
  json.decode_saved<Deck>(saved) catch e {
    fail Failure { message: "{deck_name} can't be read, and was left as it is: {e}" }
  }
}

// The calendar ends with the year 9999, and forecasts and gaps need room before that.
fn today_in(local: zone.Zone) -> Today {
  date = local.to_local(Clock.now()).date
  if date.year >= 9000 {
    fail Failure { message: "the clock says {date}, which can't be right" }
  }

  date
}
