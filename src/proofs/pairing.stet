// Why the second pass finds the pairs that findings.stet asks for.
part of comparing

// What's found among all the strays that have the same details.
spec fn findings_among(lookalikes: [Stray]) -> [Finding] {
  match lookalikes {
    [:vanished(entry), :appeared(product)] | [:appeared(product), :vanished(entry)] => [
      :seen(entry, :listed(product)),
    ]
    else => lookalikes.map(unpaired)
  }
}

spec fn unpaired(stray: Stray) -> Finding {
  match stray {
    :vanished(entry) => :seen(entry, :absent)
    :appeared(product) => :new(product)
  }
}

spec fn times_among(strays: [Stray], finding: Finding) -> Int {
  findings_among(sorting.with_key(strays, finding.product().offer.details)).count_of(finding)
}

proof fn group_is_counted(all: [Stray], details: Text, rest: [Stray], earlier: [Finding]) {
  require sorting.is_in_order(all), sorting.skips_to(all, details, rest)
  require not sorting.starts_with_key(rest, details)

  spec later = findings_among(sorting.with_key(all, details))
  claim every finding: Finding {
    (earlier + later).count_of(finding) + times_among(rest, finding)
      == earlier.count_of(finding) + times_among(all, finding)
  }

  sorting.first_group(all, details, rest)
  prove every finding in later { finding.product().offer.details == details }
}

// The group has each stray with these details once, and nothing else.
spec fn is_group(sides: Sides, details: Text, group: [Stray]) -> Bool {
  every stray: Stray {
    group.count_of(stray) == Int(is_stray(sides, stray) and stray.sort_key() == details)
  }
}

spec fn is_just(group: [Stray], entry: Entry, product: Product) -> Bool {
  group == [:vanished(entry), :appeared(product)] or group == [:appeared(product), :vanished(entry)]
}

proof fn pair_is_whole_group(
  sides: Sides,
  details: Text,
  group: [Stray],
  entry: Entry,
  product: Product,
) {
  require is_group(sides, details, group)

  claim (sides.is_pair(entry, product) and product.offer.details == details)
    == is_just(group, entry, product)

  spec halves: [Stray] = [:vanished(entry), :appeared(product)]
  if sides.is_pair(entry, product) and product.offer.details == details {
    prove is_permutation(group, halves)
  } else {
    prove every other: Entry {
      group.has(:vanished(other))
        == (sides.has_vanished(other) and other.product.offer.details == details)
    }

    prove every other: Product {
      group.has(:appeared(other)) == (sides.has_appeared(other) and other.offer.details == details)
    }
  }
}

proof fn group_finds_what_is_due(sides: Sides, group: [Stray], finding: Finding) {
  require is_group(sides, finding.product().offer.details, group)

  claim findings_among(group).count_of(finding) == Int(sides.is_unmatched(finding))

  details = finding.product().offer.details
  prove every entry: Entry {
    every product: Product {
      (sides.is_pair(entry, product) and product.offer.details == details)
        == is_just(group, entry, product)
    }
  } by {
    pair_is_whole_group(sides, details, group, entry, product)
  }

  unpaired_are_counted(group, finding)
}

proof fn unpaired_are_counted(group: [Stray], finding: Finding) {
  claim group.map(unpaired).count_of(finding) == match finding {
    :seen(entry, :absent) => group.count_of(:vanished(entry))
    :seen(_, _) => 0
    :new(product) => group.count_of(:appeared(product))
  }
}

proof fn passes_find_what_is_due(
  sides: Sides,
  matched: [Finding],
  strays: [Stray],
  sorted: [Stray],
  found: [Finding],
) {
  require is_matched_all(sides, matched, strays), is_permutation(sorted, strays)
  require every finding: Finding {
    found.count_of(finding) == matched.count_of(finding) + times_among(sorted, finding)
  }

  claim sides.is_compared_in(found)

  prove every finding: Finding {
    times_among(sorted, finding) == Int(sides.is_unmatched(finding))
  } by {
    group_finds_what_is_due(
      sides,
      sorting.with_key(sorted, finding.product().offer.details),
      finding,
    )
  }
}
