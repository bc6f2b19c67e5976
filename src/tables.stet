// Prints the tables of the commands `catalog`, `replay`, `doubts` and `holds`.
import io
import printf
import time
import ./products
import ./replaying { Replay }
import ./store { Catalog, Shelf }

pub fn print_catalog(take catalog: Catalog) {
  io.with_stdout(add => {
    add("{products.columns}\n")
    while catalog.next() is some(entry) { add("{entry.product.cells()}\n") }
  })
}

pub fn print_replay(take replay: Replay) {
  io.with_stdout(add => {
    add("{products.columns}\n")
    while replay.next() is some(product) { add("{product.cells()}\n") }
  })
}

pub fn print_doubts(take catalog: Catalog) {
  io.with_stdout(add => {
    add("doubt\tsince\tnew_price\t{products.columns}\n")
    while catalog.next() is some(entry) {
      doubt = entry.doubt else continue
      cells = match (entry.guard, doubt) {
        (some(:held(hold, none)), _) => "held-missing\t{time.format(hold)}\t"
        (some(:held(hold, some(row))), _) => "held-drop\t{time.format(hold)}\t{row.offer.price}"
        (_, :missing(since)) => "missing\t{time.format(since)}\t"
        (_, :drop(price, since)) => "drop\t{time.format(since)}\t{price}"
      }

      add("{cells}\t{entry.product.cells()}\n")
    }
  })
}

// Returns false if a merchant's catalog couldn't be read.
pub fn print_holds(store_folder: Path) -> Bool {
  // A misspelled store mustn't look like one with no holds.
  if not io.exists(store_folder) { fail io.error(store_folder, :missing) }

  merchants = store.merchants(store_folder)
  var is_complete = true
  io.with_stdout(add => {
    add("merchant\thold\tmissing\tdrops\taccepted\n")
    for merchant in merchants {
      lines = hold_lines(store_folder, merchant) catch e {
        Log.line("{merchant}: {e}")
        is_complete = false
        continue
      }

      add(lines)
    }
  })

  is_complete
}

data Held { missing: Int = 0, drops: Int = 0 }

// Returns a line for each of the merchant's holds, starting with the oldest.
fn hold_lines(store_folder: Path, merchant: Str) -> Text {
  var catalog = Shelf.of(store_folder, merchant).open_catalog() else return ""
  var by_hold = Map<Moment, Held>()
  while catalog.next() is some(entry) {
    hold = entry.hold() else continue
    edit held = by_hold.get_or_insert(hold, Held {})
    if entry.held_row() is none { held.missing += 1 } else { held.drops += 1 }
  }

  // A merchant names its own file, and a tab or a line break there could forge a row.
  name = printf.replace_control_chars(merchant)
  accepted = catalog.header.products
  var lines = ""
  for (hold, held) in by_hold.map((hold, held) => (hold, held)).sorted_by(pair => pair.0) {
    lines.add("{name}\t{time.format(hold)}\t{held.missing}\t{held.drops}\t{accepted}\n")
  }

  lines
}
