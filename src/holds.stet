// Logs a merchant's new holds.
import system
import time
import unix { Stderr }
import ./store { NewHold, Shelf }

// Logs the holds that are saved but not yet logged. Returns false if that has to be tried again.
pub fn log_new(shelf: Shelf, merchant: Str) -> Bool {
  // A hold only counts as logged once its line has been written.
  claim before Shelf.mark_logged(_, marked) {
    any Shelf.unlogged_holds(_, asked) returned owed {
      asked == marked and every hold in owed { log(new: hold) returned true }
    }
  }

  catalog = shelf.open_catalog() else return true
  unlogged = shelf.unlogged_holds(catalog.header.source)
  if unlogged.is_empty() { return true }
  for at, new in unlogged {
    invariant every hold in unlogged[..at] { log(new: hold) returned true }

    if not log(merchant, new) { return false }
  }

  shelf.mark_logged(catalog.header.source) catch e {
    Log.line("{merchant}: that may be logged again, because of {e}")
    return false
  }

  true
}

// `Log.line` wouldn't say whether the line was written.
fn log(merchant: Str, new: NewHold) -> Bool {
  claim if result { Stderr.write returned :done }

  hold = system.unquoted_line(time.format(new.hold))
  line: LogLine = "{merchant}: new hold {hold}: {new.products} held until approved"
  Stderr.write("{line}\n") is :done
}
