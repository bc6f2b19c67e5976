type Cell = Text where not it.contains("\t")

data Sample { code: Cell, price: Won, name: Cell, option: Cell, link: Cell }

fn Sample.product(self) -> Product {
  details = "{@name}\t농심\t\t{@option}"
  Product { code: @code, offer: Offer { price: @price, details, link: @link } }
}

test "a change reads back from its line" (before: Sample?, after: Sample?) {
  change = between(before?.product(), after?.product()) else return
  expect Change.parse(change.cells()) == change
  expect change.cells().count("\t") == columns.count("\t")
}

test "a line that doesn't fit its action isn't a change" {
  expect Change.parse("remove\tA\t5\t\t\t\t\t\t\t") == :remove(Prior { code: "A", price: 5 })
  line = each(
    "",
    "remove\tA\t5",
    "add\tA\t5\t\t\t\t\t\t\t",
    "change\tA\t5\tA\t0\t김\t\t\t\t",
    "delete\tA\t5\t\t\t\t\t\t\t",
  )
  expect Change.parse(line) is none
}
