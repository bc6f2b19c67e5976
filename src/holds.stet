// Adds up what's in a merchant's holds.
import printf
import time
import ./store { Shelf }

pub const columns = "merchant\thold\tmissing\tdrops\taccepted"

data Held { missing: Int = 0, drops: Int = 0 }

// Returns a line for each hold, starting with the oldest.
pub fn lines(store_folder: Path, merchant: Str) -> Text {
  var catalog = Shelf.of(store_folder, merchant).open_catalog() else return ""
  var by_hold = Map<Moment, Held>()
  while catalog.next() is some(entry) {
    hold = entry.hold() else continue
    edit held = by_hold.get_or_insert(hold, Held {})
    if entry.held_row() is none { held.missing += 1 } else { held.drops += 1 }
  }

  // A merchant names its own file, and a tab or a line break there could forge a row.
  name = printf.replace_control_chars(merchant)
  by_hold
    .map((hold, held) => (hold, held))
    .sorted_by(((hold, _)) => hold)
    .map(
      ((
        hold,
        held,
      )) => "{name}\t{time.format(hold)}\t{held.missing}\t{held.drops}\t{catalog.header.products}\n"
    )
    .join("")
}
