// Why a second reading changes nothing: it sees each product just as the first did.
part of promises

spec fn is_rereading(first: Compared, second: Compared) -> Bool {
  first.is_right()
    and second.sides.accepted == first.entries
    and are_believed_alike(first.sides.rows, second.sides.rows)
    and first.upload == second.upload
    and first.limits.max_drop == second.limits.max_drop
}

spec fn is_left_alone(compared: Compared, finding: Finding) -> Bool {
  match finding {
    :seen(entry, _) => compared.after(finding) == entry
    :new(_, _) => compared.after(finding) is none
  }
}

proof fn due_is_kept(compared: Compared, finding: Finding) {
  require compared.is_right()

  claim if compared.sides.is_due(finding) and compared.after(finding) is some(kept) {
    compared.entries.has(kept)
  }
}

// A code is only still new if its renumbering was held back, or it waits for a whole feed.
proof fn still_appeared(first: Compared, second: Compared, product: Product) {
  require is_rereading(first, second), second.sides.has_appeared(product)

  claim first.sides.has_appeared(product) and first.sides.lacks_one_with(product.offer.details)
  claim if first.upload.is_whole {
    any entry: Entry { first.sides.is_pair(entry, product) }
  }

  prove every entry in first.sides.accepted { entry.product.code != product.code } by {
    due_is_kept(first, :seen(entry, :listed(product)))
  }

  due_is_kept(first, :new(product, first.sides.lacks_one_with(product.offer.details)))
}

proof fn still_vanished(first: Compared, second: Compared, kept: Entry, finding: Finding) {
  require is_rereading(first, second), second.sides.has_vanished(kept)
  require first.sides.is_due(finding), first.after(finding) == kept

  claim finding is :seen(entry, _)
    and first.sides.has_vanished(entry)
    and entry.product == kept.product
}

proof fn still_unusable(first: Compared, second: Compared) {
  require is_rereading(first, second)

  claim every code: Text {
    every details: Text {
      first.sides.has_unusable(code, details) == second.sides.has_unusable(code, details)
    }
  } by {
    if findings.own_sighting(first.sides.rows, code) == :unusable {
      is_neither_added_nor_removed(first, code)
    }
  }
}

proof fn is_neither_added_nor_removed(compared: Compared, code: Text) {
  require compared.is_right(), findings.own_sighting(compared.sides.rows, code) == :unusable

  claim findings.has_code(compared.entries, code)
    == findings.has_code(compared.sides.accepted, code)

  if compared.sides.accepted.first_where(each => each.product.code == code) is some(entry) {
    due_is_kept(compared, :seen(entry, :unusable))
  } else if compared.entries.first_where(each => each.product.code == code) is some(kept) {
    prove compared.sides.is_due(source_of(compared, kept))
  }
}

proof fn still_a_pair(first: Compared, second: Compared, entry: Entry, product: Product) {
  require is_rereading(first, second),
    second.sides.has_appeared(product),
    first.sides.is_pair(entry, product)

  claim first.after(:seen(entry, :listed(product))) is some(kept)
    and second.sides.is_pair(kept, product)

  spec pair: Finding = :seen(entry, :listed(product))
  due_is_kept(first, pair)
  still_unusable(first, second)
  prove first.after(pair) is some(kept)
    and second.sides.has_vanished(kept)
    and kept.product == entry.product
  prove every other: Product {
    if second.sides.has_appeared(other) { first.sides.has_appeared(other) }
  } by {
    still_appeared(first, second, other)
  }

  prove every other: Entry {
    if second.sides.has_vanished(other) and other.product.offer.details == product.offer.details {
      first.after(pair) == other
    }
  } by {
    finding = source_of(first, other)
    still_vanished(first, second, other, finding)
    one_finding_for_a_code(first.sides, finding, pair, entry.product.code)
  }
}

// A feed that isn't whole leaves the products that it lacks just as they were.
proof fn still_lacks(first: Compared, second: Compared) {
  require is_rereading(first, second), not first.upload.is_whole

  claim every entry: Entry {
    first.sides.has_vanished(entry) == second.sides.has_vanished(entry)
  } by {
    if first.sides.has_vanished(entry) { entry_is_seen(first, entry) }
    if second.sides.has_vanished(entry) {
      still_vanished(first, second, entry, source_of(first, entry))
    }
  }

  members(first)
}

// And their lookalikes stay new.
proof fn still_waits(first: Compared, second: Compared, entry: Entry, product: Product) {
  require is_rereading(first, second), not first.upload.is_whole
  require first.sides.has_vanished(entry), product.offer.details == entry.product.offer.details

  claim first.sides.has_appeared(product) == second.sides.has_appeared(product)

  if second.sides.has_appeared(product) { still_appeared(first, second, product) }
  if first.sides.has_appeared(product) {
    prove every other in first.entries { other.product.code != product.code } by {
      prove first.sides.is_due(source_of(first, other))
    }
  }
}

// The finding that gave the catalog this entry.
spec fn source_of(compared: Compared, entry: Entry) -> Finding {
  opaque

  claim if compared.is_right() and compared.entries.has(entry) {
    compared.sides.is_due(result) and compared.after(result) == entry
  } by {
    members(compared)
  }

  compared.found.first_where(finding => compared.after(finding) == entry) else :seen(entry, :absent)
}

proof fn finding_is_left_alone(first: Compared, second: Compared, finding: Finding) {
  require is_rereading(first, second), second.sides.is_due(finding)

  claim is_left_alone(second, finding)

  if finding is :seen(kept, _) {
    source = source_of(first, kept)
    is_seen_again(first, second, source, kept)

    // The catalog has no code twice, so that's the only finding about this entry.
    outcome_is_a_catalog(first)
  } else {
    product = finding.product()
    still_appeared(first, second, product)
    prove every entry: Entry {
      if first.sides.is_pair(entry, product) { false }
    } by {
      still_a_pair(first, second, entry, product)
    }

    if not first.upload.is_whole { still_lacks(first, second) }
  }
}

proof fn is_seen_again(first: Compared, second: Compared, source: Finding, kept: Entry) {
  require is_rereading(first, second), first.sides.is_due(source), first.after(source) == kept

  claim second.sides.is_due(
    :seen(kept, if source is :seen(_, sighting) { sighting } else { :listed(kept.product) })
  )

  still_unusable(first, second)
  if source is :seen(entry, :absent) and not first.upload.is_whole {
    still_lacks(first, second)
    prove every product: Product {
      if product.offer.details == entry.product.offer.details {
        first.sides.has_appeared(product) == second.sides.has_appeared(product)
      }
    } by {
      still_waits(first, second, entry, product)
    }
  }

  if source is :seen(entry, :absent) and first.upload.is_whole {
    prove every product: Product {
      if second.sides.is_pair(kept, product) { first.sides.is_pair(entry, product) }
    } by {
      still_appeared(first, second, product)
    }
  }

  if source is :seen(entry, :listed(product))
      and first.sides.is_pair(entry, product)
      and kept.product != product {
    prove every other in first.entries { other.product.code != product.code } by {
      one_finding_for_a_code(first.sides, source, source_of(first, other), product.code)
    }

    still_a_pair(first, second, entry, product)
  }
}

proof fn all_is_left_alone(compared: Compared) {
  require compared.is_right(), every finding in compared.found { is_left_alone(compared, finding) }

  claim compared.list.is_empty() and compared.entries == compared.sides.accepted

  accepted = compared.sides.accepted
  members(compared)
  prove every entry in accepted { compared.entries.has(entry) } by {
    entry_is_seen(compared, entry)
  }

  prove every entry in compared.entries { accepted.has(entry) }
  outcome_is_a_catalog(compared)
  same_members_sorted(compared.entries, accepted, (x, y) => x.product.code < y.product.code)
}
