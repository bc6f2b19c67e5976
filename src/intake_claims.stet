// The terms in `take_upload`'s claims, in their order. Each is about the calls it has made so far.
part of intake

spec fn was_last_seen_as(settled: Version) -> Bool {
  last file_details.metadata_of returned found and Version.of(found) == settled
}

// It has the opening line's time, and is whole just if the parser found it so, which a feed with no
// closing line never is.
spec fn is_as_stated(upload: Upload) -> Bool {
  (last feed.parse_opening returned stated and upload.exported == stated)
    and (last Parser.gap returned gap and upload.is_whole == (gap is none))
    and if upload.is_whole {
      any Parser.add_line(_, line, _) returned _ { feed.closing_count(line) is not none }
    }
}

// The opening line gives this moment, and no closing line gives another.
spec fn is_only_time_stated(exported: Moment) -> Bool {
  (last feed.parse_opening returned stated and exported == stated)
    and every Parser.add_line(_, line, _) returned _ {
      if feed.closing_micros(line) is some(closed) { closed == exported.micros() }
    }
}

// The list is the saved catalog's, and the export is no older than that catalog's.
spec fn follows_saved(last_list: Int, exported: Moment) -> Bool {
  any Shelf.recover returned saved {
    match saved {
      some(was) => was.header.source.exported <= exported and last_list == was.header.last_list
      none => last_list == 0
    }
  }
}

spec fn is_measured_by_saved_sizes(used: Conditions) -> Bool {
  any Shelf.recover returned saved {
    used.earlier_size == (saved?.header.source.sizes else Sizes {}).earlier(used.upload.exported)
  }
}

spec fn adds_to_saved_sizes(source: Source, tally: Tally) -> Bool {
  last Parser.gap returned gap
    and any Shelf.recover returned saved {
      upload = Upload { exported: source.exported, is_whole: gap is none }
      source.sizes == (saved?.header.source.sizes else Sizes {}).after(upload, tally.products)
    }
}

// A new hold is saved with what it takes to log it, and none that's still unlogged is dropped.
spec fn owes_every_hold(source: Source, tally: Tally) -> Bool {
  own = NewHold { hold: source.exported, products: tally.newly_held }
  (if tally.newly_held > 0 { source.new_holds.has(own) })
    and (Shelf.recover returned none
      or any Shelf.recover returned some(saved) {
        any hold_log.unlogged_holds(_, asked) returned owed {
          asked == saved.header.source and owed.all(hold => source.new_holds.has(hold))
        }
      })
}
