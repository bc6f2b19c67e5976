// What's in the catalog and the list that a comparison makes, and why neither has a code twice.
part of promises

import /src/findings { Terms }

spec fn is_about(finding: Finding, code: Text) -> Bool {
  finding.product().code == code or (finding is :seen(_, :listed(product)) and product.code == code)
}

proof fn one_finding_for_a_code(sides: Sides, a: Finding, b: Finding, code: Text) {
  require findings.is_catalog(sides.accepted)

  claim if sides.is_due(a) and sides.is_due(b) and is_about(a, code) and is_about(b, code) {
    a == b
  }
}

spec fn are_apart(a: Finding, b: Finding) -> Bool {
  every code: Text { not (is_about(a, code) and is_about(b, code)) }
}

spec fn are_all_apart(found: [Finding]) -> Bool {
  every j in 0..found.size {
    every i in 0..j { are_apart(found[i], found[j]) }
  }
}

proof fn findings_are_apart(compared: Compared) {
  require compared.is_right()

  claim are_all_apart(compared.found)

  found = compared.found

  prove every j in 0..found.size {
    every i in 0..j {
      every code: Text { not (is_about(found[i], code) and is_about(found[j], code)) }
    }
  } by {
    one_finding_for_a_code(compared.sides, found[i], found[j], code)
  }
}

proof fn keeps_to_its_codes(finding: Finding, terms: Terms) {
  claim if finding.after(terms) is some(entry) { is_about(finding, entry.product.code) }
  claim if finding.change(terms) is some(change) {
    every code: Text {
      if is_change_to(change, code) { is_about(finding, code) }
    }
  }
}

spec fn is_change_to(change: Change, code: Text) -> Bool {
  change.prior()?.code == code or change.product()?.code == code
}

proof fn entries_are_distinct(found: [Finding], terms: Terms) {
  require are_all_apart(found)

  claim findings.entries_of(found, terms).all_distinct(entry => entry.product.code)

  if found.size > 0 {
    entries_are_distinct(found[..found.size - 1], terms)
    prove every finding in found {
      if finding.after(terms) is some(entry) { is_about(finding, entry.product.code) }
    }
  }
}

// So the next comparison may start from it.
pub proof fn outcome_is_a_catalog(compared: Compared) {
  require compared.is_right()

  claim findings.is_catalog(compared.entries)

  findings_are_apart(compared)
  entries_are_distinct(compared.found, compared.terms())
}

spec fn share_no_code(a: Change, b: Change) -> Bool {
  every code: Text { not (is_change_to(a, code) and is_change_to(b, code)) }
}

spec fn has_no_code_twice(list: [Change]) -> Bool {
  every j in 0..list.size {
    every i in 0..j { share_no_code(list[i], list[j]) }
  }
}

proof fn changes_are_distinct(found: [Finding], terms: Terms) {
  require are_all_apart(found)

  claim has_no_code_twice(findings.changes_of(found, terms))

  if found.size > 0 {
    changes_are_distinct(found[..found.size - 1], terms)
    prove every finding in found {
      if finding.change(terms) is some(change) {
        every code: Text {
          if is_change_to(change, code) { is_about(finding, code) }
        }
      }
    } by {
      keeps_to_its_codes(finding, terms)
    }
  }
}

proof fn changes_are_apart(compared: Compared) {
  require compared.is_right()

  claim has_no_code_twice(compared.list)

  findings_are_apart(compared)
  changes_are_distinct(compared.found, compared.terms())
}

proof fn members(compared: Compared) {
  require compared.is_right()

  claim every entry: Entry {
    compared.entries.has(entry) == compared.found.any(finding => compared.after(finding) == entry)
  }

  claim every change: Change {
    compared.list.has(change) == compared.found.any(finding => compared.change(finding) == change)
  }
}

// No accepted product is passed over.
pub proof fn entry_is_seen(compared: Compared, entry: Entry) {
  require compared.is_right(), compared.sides.accepted.has(entry)

  claim any finding in compared.found { finding is :seen(seen, _) and seen == entry }

  sides = compared.sides
  if findings.own_sighting(sides.rows, entry.product.code) is some(sighting) {
    prove compared.found.count_of(:seen(entry, sighting)) == 1
  } else {
    prove every product: Product {
      if sides.is_pair(entry, product) {
        compared.found.count_of(:seen(entry, :listed(product))) == 1
      }
    }

    prove compared.found.count_of(:seen(entry, :absent)) == 1
      or any product: Product { sides.is_pair(entry, product) }
  }
}

proof fn sold_out_is_sighted(rows: [Row], code: Text) {
  claim is_sold_out(rows, code) == (findings.own_sighting(rows, code) == :sold_out)
}

// It's `unusable` if another row of that code disagrees.
proof fn sold_out_code_is_matched(sides: Sides, finding: Finding, code: Text) {
  require sides.is_due(finding)
  require sides.rows.any(row => row.code == code and row.listing is :sold_out(_, _))

  claim if is_about(finding, code) { finding is :seen(_, :sold_out | :unusable) }
}

proof fn harm_is_the_losses(sides: Sides, found: [Finding], terms: Terms) {
  require every finding in found { sides.is_due(finding) }

  claim findings.changes_of(found, terms)
      .count(change => is_harmful(change, sides.rows, terms.max_drop))
    == if terms.is_mass_loss {
      0
    } else {
      findings.losses_in(found, terms.upload, terms.max_drop).size
    }

  if found.last() is some(last) {
    harm_is_the_losses(sides, found[..found.size - 1], terms)
    sold_out_is_sighted(sides.rows, last.product().code)
  }
}
