// Adds up what's in a merchant's holds, and logs the new ones.
import printf
import system
import time
import unix { Stderr }
import ./store { NewHold, Shelf }

pub const columns = "merchant\thold\tmissing\tdrops\taccepted"

data Held { missing: Int = 0, drops: Int = 0 }

// Returns a line for each hold, starting with the oldest.
pub fn lines(store_folder: Path, merchant: Str) -> Text {
  var catalog = Shelf.of(store_folder, merchant).open_catalog() else return ""
  var by_hold = Map<Moment, Held>()
  while catalog.next() is some(entry) {
    hold = entry.hold() else continue
    edit held = by_hold.get_or_insert(hold, Held {})
    if entry.held_row() is none { held.missing += 1 } else { held.drops += 1 }
  }

  // A merchant names its own file, and a tab or a line break there could forge a row.
  name = printf.replace_control_chars(merchant)
  by_hold
    .map((hold, held) => (hold, held))
    .sorted_by(((hold, _)) => hold)
    .map(
      ((
        hold,
        held,
      )) => "{name}\t{time.format(hold)}\t{held.missing}\t{held.drops}\t{catalog.header.products}\n"
    )
    .join("")
}

// Logs the holds that are saved but not yet logged. Returns false if that has to be tried again.
pub fn log_new(shelf: Shelf, merchant: Str) -> Bool {
  // A hold only counts as logged once its line has been written.
  claim before Shelf.mark_logged(_, marked) {
    any Shelf.unlogged_holds(_, asked) returned owed {
      asked == marked and every hold in owed { log(new: hold) returned true }
    }
  }

  catalog = shelf.open_catalog() else return true
  unlogged = shelf.unlogged_holds(catalog.header.source)
  if unlogged.is_empty() { return true }
  for at, new in unlogged {
    invariant every hold in unlogged[..at] { log(new: hold) returned true }

    if not log(merchant, new) { return false }
  }

  shelf.mark_logged(catalog.header.source) catch e {
    Log.line("{merchant}: that may be logged again, because of {e}")
    return false
  }

  true
}

// `Log.line` wouldn't say whether the line was written.
fn log(merchant: Str, new: NewHold) -> Bool {
  claim if result { Stderr.write returned :done }

  hold = system.unquoted_line(time.format(new.hold))
  line: LogLine = "{merchant}: new hold {hold}: {new.products} held until approved"
  Stderr.write("{line}\n") is :done
}
