// Why the first pass gives each accepted product its own rows, and misses no stray.
part of comparing

import /src/findings { believed, has_code, is_catalog }

spec fn is_stray(sides: Sides, stray: Stray) -> Bool {
  match stray {
    :vanished(entry) => sides.has_vanished(entry)
    :appeared(product) => sides.has_appeared(product)
    :unusable(code, details) => sides.has_unusable(code, details)
  }
}

// What the first pass leaves: each match once, each stray once, and nothing else.
spec fn is_matched_all(sides: Sides, found: [Finding], strays: [Stray]) -> Bool {
  (every finding: Finding { found.count_of(finding) == Int(sides.is_matched(finding)) })
    and every stray: Stray { strays.count_of(stray) == Int(is_stray(sides, stray)) }
}

// `row` stands for all the rows with the lowest code, and `rest` is the others.
spec fn is_next_row(rows: [Row], row: Row, rest: [Row]) -> Bool {
  believed(rows, row.code) == row
    and (every code: Text { code >= row.code or believed(rows, code) is none })
    and every code: Text {
      believed(rest, code) == if code > row.code { believed(rows, code) } else { none }
    }
}

// The pass is right so far, when the rows in `left` are still to come.
spec fn is_matching(
  all: [Row],
  left: [Row],
  catalog: Cursor,
  found: [Finding],
  strays: [Stray],
) -> Bool {
  opaque
  if not is_catalog(catalog.read()) { return true }

  done = Sides { accepted: catalog.passed, rows: all }
  is_abreast(all, left, catalog)
    and (every finding: Finding { found.count_of(finding) == Int(done.is_matched(finding)) })
    and every stray: Stray {
      is_to_come = match stray {
        :vanished(_) => false
        :appeared(product) => believed(left, product.code) is not none
        :unusable(code, _) => believed(left, code) is not none
      }

      strays.count_of(stray) == Int(is_stray(done, stray) and not is_to_come)
    }
}

// Neither side has passed a code that the other has yet to reach.
spec fn is_abreast(all: [Row], left: [Row], catalog: Cursor) -> Bool {
  every code: Text {
    if believed(left, code) is some(row) {
      believed(all, code) == row and catalog.passed.all(entry => entry.product.code < code)
    } else {
      believed(all, code) is none
        or not (catalog.current is some(entry) and entry.product.code <= code)
    }
  }
}

spec fn Cursor.then(self, next: Entry?) -> Cursor { Cursor { current: next, passed: @read() } }

proof fn vanishes(
  all: [Row],
  left: [Row],
  catalog: Cursor,
  found: [Finding],
  strays: [Stray],
  entry: Entry,
) {
  require is_matching(all, left, catalog, found, strays), catalog.current == entry
  require every code: Text { code > entry.product.code or believed(left, code) is none }

  claim every next: Entry? {
    is_matching(all, left, catalog.then(next), found, strays + [:vanished(entry)])
  }
}

proof fn stays(
  all: [Row],
  left: [Row],
  catalog: Cursor,
  found: [Finding],
  strays: [Stray],
  row: Row,
  rest: [Row],
  entry: Entry,
  sighting: Sighting,
) {
  require is_matching(all, left, catalog, found, strays), is_next_row(left, row, rest)
  require catalog.current == entry, entry.product.code == row.code
  require findings.own_sighting(left, row.code) == sighting

  claim every next: Entry? {
    is_matching(all, rest, catalog.then(next), found + [:seen(entry, sighting)], strays)
  }
}

proof fn appears(
  all: [Row],
  left: [Row],
  catalog: Cursor,
  found: [Finding],
  strays: [Stray],
  row: Row,
  rest: [Row],
) {
  require is_matching(all, left, catalog, found, strays), is_next_row(left, row, rest)
  require if catalog.current is some(entry) { entry.product.code > row.code }

  claim match row.listing {
    :priced(offer) => is_matching(
      all,
      rest,
      catalog,
      found,
      strays + [:appeared(Product { code: row.code, offer })],
    )
    :bad(some(details)) =>
      is_matching(all, rest, catalog, found, strays + [:unusable(row.code, details)])
    :bad(none) | :sold_out(_, _) => is_matching(all, rest, catalog, found, strays)
  }
}

proof fn rows_are_merged(rows: [Row], rest: [Row]) {
  require rows.size > 0, sorting.is_in_order(rows), sorting.skips_to(rows, rows[0].code, rest)
  require not sorting.starts_with_key(rest, rows[0].code)

  spec own = rows[..rows.size - rest.size]
  spec row = if own.any(other => other != rows[0]) {
    details = rows[0].details()
    details_differ = own.any(other => other.details() != details)
    Row { code: rows[0].code, listing: :bad(if details_differ { none } else { details }) }
  } else {
    rows[0]
  }

  claim is_next_row(rows, row, rest)
}
