// Why a doubted price can be trusted to be an export's: no upload makes one up, or moves it.
part of promises

spec fn is_founded(history: [Event], entry: Entry) -> Bool {
  if entry.doubt is some(:drop(price, since)) {
    was_priced(history, since, entry.product, price)
  } else {
    true
  }
}

// A held loss is the one that was in doubt before the hold was made.
spec fn hold_fits_doubt(entry: Entry) -> Bool {
  hold = entry.hold() else return true
  match (entry.doubt, entry.held_row()) {
    (some(:drop(price, since)), some(row)) =>
      since < hold and rules.is_near(row.offer.price, price, 100)
    (some(:missing(since)), none) => since < hold
    else => false
  }
}

proof fn doubts_were_said(history: [Event]) {
  require is_history(history)

  claim every entry in catalog_after(history) {
    is_founded(history, entry) and hold_fits_doubt(entry)
  }

  if history.last() is some(last) {
    earlier = history[..history.size - 1]
    doubts_were_said(earlier)
    prove every entry in last.entries() {
      is_founded(history, entry) and hold_fits_doubt(entry)
    } by {
      match last {
        :upload(compared) => {
          stays_founded(earlier, compared, entry)
          hold_keeps_fitting(source_of(compared, entry), compared.terms())
        }
        :approval(approved) => approval_raises_no_doubt(approved, entry)
      }
    }
  }
}

proof fn stays_founded(earlier: [Event], last: Compared, kept: Entry) {
  require last.is_right(), last.entries.has(kept)
  require every entry in last.sides.accepted { is_founded(earlier, entry) }

  claim is_founded(earlier + [:upload(last)], kept)

  finding = source_of(last, kept)
  prove last.found.has(finding)
}

proof fn hold_keeps_fitting(finding: Finding, terms: Terms) {
  require if finding is :seen(entry, _) { hold_fits_doubt(entry) }

  claim if finding.after(terms) is some(kept) { hold_fits_doubt(kept) }
}

proof fn approval_raises_no_doubt(approved: Approved, kept: Entry) {
  require approved.is_right(), approved.entries.has(kept)

  claim approved.accepted.has(kept) or (kept.doubt is none and kept.guard is none)

  approved_members(approved)
}

proof fn collapse_was_doubted(finding: Finding, terms: Terms, change: Change) {
  require finding.change(terms) == change

  claim if change is :change(prior, product)
      and not rules.is_plausible(product.offer.price, prior.price, terms.max_drop) {
    finding is :seen(entry, _)
      and entry.product.code == prior.code
      and entry.doubt is some(:drop(said, exported))
      and exported < terms.upload.exported
      and rules.is_near(product.offer.price, said, terms.max_drop)
  }
}
