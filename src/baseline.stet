// What an upload takes over from the last one, and what it hands on to the next.
import ./arrivals { Version }
import ./hold_log { NewHold }
import ./outcomes { Tally }
import ./rules { Upload }
import ./sizes { Sizes }
import ./store { Header, Shelf, Source }

pub data Baseline { last_list: Int, last_export: Moment?, sizes: Sizes, unlogged: List<NewHold> }

// `saved` is the header of the merchant's catalog, which a new merchant doesn't have.
pub fn Baseline.of(shelf: Shelf, saved: read Header?) -> Baseline {
  header = saved
    else return Baseline { last_list: 0, last_export: none, sizes: Sizes {}, unlogged: [] }

  Baseline {
    last_list: header.last_list,
    last_export: header.source.exported,
    sizes: header.source.sizes,
    unlogged: hold_log.unlogged_holds(shelf, header.source),
  }
}

// Returns what to save with the catalog that this upload leaves.
pub fn Baseline.source_after(self, upload: Upload, file: Version, tally: Tally) -> Source {
  Source {
    exported: upload.exported,
    file,
    sizes: @sizes.after(upload, tally.products),
    new_holds: hold_log.owed_after(@unlogged, upload.exported, tally.newly_held),
  }
}
