// Why the order of rows is ignored: what's due depends only on which rows there are, and items with
// distinct codes have only one order.
part of promises

spec fn are_believed_alike(a: [Row], b: [Row]) -> Bool {
  every code: Text { findings.believed(a, code) == findings.believed(b, code) }
}

proof fn same_rows_are_believed(a: [Row], b: [Row]) {
  require are_same_rows(a, b)

  claim are_believed_alike(a, b)
}

proof fn same_is_due(a: Sides, b: Sides, finding: Finding) {
  require a.accepted == b.accepted, are_believed_alike(a.rows, b.rows)

  claim a.is_due(finding) == b.is_due(finding)
}

proof fn same_entries(a: Compared, b: Compared) {
  require a.is_right(), b.is_right(), is_permutation(a.found, b.found)
  require a.terms() == b.terms()

  claim a.entries == b.entries

  outcome_is_a_catalog(a)
  outcome_is_a_catalog(b)
  same_members_sorted(a.entries, b.entries, (x, y) => x.product.code < y.product.code)
}

proof fn same_list(a: Compared, b: Compared) {
  require a.is_right(), b.is_right(), is_permutation(a.found, b.found)
  require a.terms() == b.terms()

  claim a.list == b.list

  // No two changes have the same code, so sorting leaves nothing to the order that they came in.
  list_has_no_ties(a)
  list_has_no_ties(b)  // The same goes for the other list.
  same_members_sorted(a.list, b.list, (x, y) => x.sort_key() < y.sort_key())
}

proof fn list_has_no_ties(compared: Compared) {
  require compared.is_right()

  claim compared.list.strictly_sorted((x, y) => x.sort_key() < y.sort_key())

  changes_are_apart(compared)
  prove every change in compared.list { is_change_to(change, change.sort_key()) }
}
