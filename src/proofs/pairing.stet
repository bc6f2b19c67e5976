// Why the second pass finds the pairs that findings.stet asks for.
part of comparing

// What's found among all the strays that have the same details.
spec fn findings_among(lookalikes: [Stray]) -> [Finding] {
  match lookalikes {
    [:vanished(entry), :appeared(product)] | [:appeared(product), :vanished(entry)] => [
      :seen(entry, :listed(product)),
    ]
    else => lookalikes.map(unpaired)
  }
}

spec fn unpaired(stray: Stray) -> Finding {
  match stray {
    :vanished(entry) => :seen(entry, :absent)
    :appeared(product) => :new(product)
  }
}

spec fn times_among(strays: [Stray], finding: Finding) -> Int {
  findings_among(sorting.with_key(strays, finding.product().offer.details)).count_of(finding)
}

proof fn group_is_counted(all: [Stray], details: Text, rest: [Stray], earlier: [Finding]) {
  require sorting.is_in_order(all), sorting.skips_to(all, details, rest)
  require not sorting.starts_with_key(rest, details)

  spec later = findings_among(sorting.with_key(all, details))
  claim every finding: Finding {
    (earlier + later).count_of(finding) + times_among(rest, finding)
      == earlier.count_of(finding) + times_among(all, finding)
  }

  sorting.first_group(all, details, rest)
  prove every finding in later { finding.product().offer.details == details }
}
