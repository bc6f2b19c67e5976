// Why a doubted price can be trusted to be an export's: no upload makes one up, or moves it.
part of promises

spec fn is_founded(history: [Compared], entry: Entry) -> Bool {
  if entry.doubt is some(:drop(price, since)) {
    was_priced(history, since, entry.product, price)
  } else {
    true
  }
}

proof fn doubts_were_said(history: [Compared]) {
  require is_history(history)

  claim every entry in catalog_after(history) { is_founded(history, entry) }

  if history.last() is some(last) {
    earlier = history[..history.size - 1]
    doubts_were_said(earlier)
    prove every entry in last.entries { is_founded(history, entry) } by {
      stays_founded(earlier, last, entry)
    }
  }
}

proof fn stays_founded(earlier: [Compared], last: Compared, kept: Entry) {
  require last.is_right(), last.entries.has(kept)
  require every entry in last.sides.accepted { is_founded(earlier, entry) }

  claim is_founded(earlier + [last], kept)

  finding = source_of(last, kept)
  prove last.found.has(finding)
}
