// Makes sure that every hold that's saved is logged, since that line is what calls the operator.
//
// An upload can be interrupted after it has saved a hold. So the catalog's Source has the lines
// that are owed, as `owed_after` gives them. The watcher calls `log_new` when it starts and after
// each upload, and then at each scan for as long as that fails. Once the lines are written,
// `log_new` saves a mark beside the catalog, which is much cheaper than saving the catalog again.
//
// The mark is a copy of the whole Source, because it mustn't match a later upload's. An export
// that's sent again has the same time, may make no list, and may even owe the very same line. But
// its file's version differs. And an approval leaves the Source alone, so the mark outlasts one.
import bytes
import io
import system
import time
import unix { Stderr }
import ./store { Shelf, Source }

// An upload put this many products into a hold.
pub data NewHold { hold: Moment, products: Int }

// Returns what an upload has to save: the holds that were still unlogged, and then its own.
pub fn owed_after(
  take unlogged: List<NewHold>,
  exported: Moment,
  newly_held: Int,
) -> List<NewHold> {
  if newly_held > 0 {
    unlogged.push(NewHold { hold: exported, products: newly_held })
  }

  unlogged
}

// A mark that can't be read counts as none, since a spare line is better than a missing one.
pub fn unlogged_holds(shelf: Shelf, source: Source) -> List<NewHold> {
  if source.new_holds.is_empty() { return [] }
  mark = io.read(shelf.logged_mark()) catch _ { return source.new_holds }
  if bytes.try_decode<Source>(mark) == source { [] } else { source.new_holds }
}

// Logs the holds that are saved but not yet logged. Returns false if that has to be tried again.
pub fn log_new(shelf: Shelf, merchant: Str) -> Bool {
  // A hold only counts as logged once its line has been written.
  claim before mark_logged(_, marked) {
    any unlogged_holds(_, asked) returned owed {
      asked == marked and every hold in owed { log(new: hold) returned true }
    }
  }

  catalog = shelf.open_catalog() else return true
  unlogged = unlogged_holds(shelf, catalog.header.source)
  if unlogged.is_empty() { return true }
  for at, new in unlogged {
    invariant every hold in unlogged[..at] { log(new: hold) returned true }

    if not log(merchant, new) { return false }
  }

  mark_logged(shelf, catalog.header.source) catch e {
    Log.line("{merchant}: that may be logged again, because of {e}")
    return false
  }

  true
}

// `Log.line` wouldn't say whether the line was written.
fn log(merchant: Str, new: NewHold) -> Bool {
  claim if result { Stderr.write returned :done }

  hold = system.unquoted_line(time.format(new.hold))
  line: LogLine = "{merchant}: new hold {hold}: {new.products} held until approved"
  Stderr.write("{line}\n") is :done
}

// This needs no lock, since there's only one watcher, and approvals leave the source alone.
fn mark_logged(shelf: Shelf, source: Source) { io.save(shelf.logged_mark(), bytes.encode(source)) }
