// Why the second pass finds the pairs that findings.stet asks for.
part of comparing

// What's found among all the strays that have the same details.
spec fn findings_among(lookalikes: [Stray]) -> [Finding] {
  match lookalikes {
    [:vanished(entry), :appeared(product)] | [:appeared(product), :vanished(entry)] => [
      :seen(entry, :listed(product)),
    ]
    else => all_unpaired(lookalikes, has_vanished(lookalikes))
  }
}

spec fn has_vanished(strays: [Stray]) -> Bool { strays.any(stray => stray is :vanished(_)) }

spec fn all_unpaired(strays: [Stray], any_vanished: Bool) -> [Finding] {
  strays.filter_map(stray => unpaired(stray, any_vanished))
}

spec fn unpaired(stray: Stray, any_vanished: Bool) -> Finding? {
  match stray {
    :vanished(entry) => :seen(entry, :absent)
    :appeared(product) => :new(product, any_vanished)
    :unusable(_, _) => none
  }
}

spec fn times_among(strays: [Stray], finding: Finding) -> Int {
  findings_among(sorting.with_key(strays, finding.product().offer.details)).count_of(finding)
}

proof fn vanished_come_first(all: [Stray]) {
  require all.size > 0, sorting.is_in_order(all)

  claim (all[0] is :vanished(_)) == has_vanished(sorting.with_key(all, all[0].sort_key()))
}

// If the first few of a group aren't a pair, then nor is the whole group.
proof fn group_is_unpaired(all: [Stray], few: [Stray], rest: [Stray]) {
  require all.size > 0, sorting.is_in_order(all), sorting.skips_to(all, all[0].sort_key(), rest)
  require not sorting.starts_with_key(rest, all[0].sort_key())

  spec read = all[..all.size - rest.size]

  require read.size >= 3 or read == few
  require few is not ([:vanished(_), :appeared(_)] | [:appeared(_), :vanished(_)])

  claim findings_among(sorting.with_key(all, all[0].sort_key()))
    == all_unpaired(read, all[0] is :vanished(_))

  sorting.first_group(all, all[0].sort_key(), rest)
  vanished_come_first(all)
}

proof fn group_is_counted(all: [Stray], details: Text, rest: [Stray], earlier: [Finding]) {
  require sorting.is_in_order(all), sorting.skips_to(all, details, rest)
  require not sorting.starts_with_key(rest, details)

  spec later = findings_among(sorting.with_key(all, details))
  claim every finding: Finding {
    (earlier + later).count_of(finding) + times_among(rest, finding)
      == earlier.count_of(finding) + times_among(all, finding)
  }

  sorting.first_group(all, details, rest)
  prove every finding in later { finding.product().offer.details == details }
}

// The group has each stray with these details once, and nothing else.
spec fn is_group(sides: Sides, details: Text, group: [Stray]) -> Bool {
  every stray: Stray {
    group.count_of(stray) == Int(is_stray(sides, stray) and stray.sort_key() == details)
  }
}

spec fn is_just(group: [Stray], entry: Entry, product: Product) -> Bool {
  group == [:vanished(entry), :appeared(product)] or group == [:appeared(product), :vanished(entry)]
}

proof fn pair_is_whole_group(
  sides: Sides,
  details: Text,
  group: [Stray],
  entry: Entry,
  product: Product,
) {
  require is_group(sides, details, group)

  claim (sides.is_pair(entry, product) and product.offer.details == details)
    == is_just(group, entry, product)

  spec halves: [Stray] = [:vanished(entry), :appeared(product)]
  if sides.is_pair(entry, product) and product.offer.details == details {
    prove is_permutation(group, halves)
  } else {
    prove every other: Entry {
      group.has(:vanished(other))
        == (sides.has_vanished(other) and other.product.offer.details == details)
    }

    prove every other: Product {
      group.has(:appeared(other)) == (sides.has_appeared(other) and other.offer.details == details)
    }

    prove every code: Text {
      group.has(:unusable(code, details)) == sides.has_unusable(code, details)
    }
  }
}

proof fn group_finds_what_is_due(sides: Sides, group: [Stray], finding: Finding) {
  require is_group(sides, finding.product().offer.details, group)

  claim findings_among(group).count_of(finding) == Int(sides.is_unmatched(finding))

  details = finding.product().offer.details
  prove every entry: Entry {
    every product: Product {
      (sides.is_pair(entry, product) and product.offer.details == details)
        == is_just(group, entry, product)
    }
  } by {
    pair_is_whole_group(sides, details, group, entry, product)
  }

  group_has_the_vanished(sides, details, group)
  unpaired_are_counted(group, has_vanished(group), finding)
}

proof fn group_has_the_vanished(sides: Sides, details: Text, group: [Stray]) {
  require is_group(sides, details, group)

  claim has_vanished(group) == sides.lacks_one_with(details)

  prove every entry: Entry {
    group.has(:vanished(entry))
      == (sides.has_vanished(entry) and entry.product.offer.details == details)
  }
}

proof fn unpaired_are_counted(group: [Stray], any_vanished: Bool, finding: Finding) {
  claim all_unpaired(group, any_vanished).count_of(finding) == match finding {
    :seen(entry, :absent) => group.count_of(:vanished(entry))
    :seen(_, _) => 0
    :new(product, resembles_vanished) => if resembles_vanished == any_vanished {
      group.count_of(:appeared(product))
    } else {
      0
    }
  }
}

proof fn passes_find_what_is_due(
  sides: Sides,
  matched: [Finding],
  strays: [Stray],
  sorted: [Stray],
  found: [Finding],
) {
  require is_matched_all(sides, matched, strays), is_permutation(sorted, strays)
  require every finding: Finding {
    found.count_of(finding) == matched.count_of(finding) + times_among(sorted, finding)
  }

  claim sides.is_compared_in(found)

  prove every finding: Finding {
    times_among(sorted, finding) == Int(sides.is_unmatched(finding))
  } by {
    group_finds_what_is_due(
      sides,
      sorting.with_key(sorted, finding.product().offer.details),
      finding,
    )
  }
}
