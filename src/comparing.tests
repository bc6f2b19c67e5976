import io
import system { FakeDisk }
import ./products { Offer }
import ./samples { usual_limits }

with Fs, Disk, FileInfo, FileControl = FakeDisk.new()

// Reads products written as "CODE:NAME:PRICE", with spaces between them.
fn products_of(text: Str) -> List<Product> {
  text.words().map(word => {
    [code, name, digits] = word.split(':').list() else panic("a product has three parts")
    price = products.parse_won(digits) else panic("a price")
    Product { code, offer: Offer { price, details: name, link: "/{code}" } }
  })
}

// Returns the changes, in memory and on disk alike.
fn changes_from(accepted: Str, uploaded: Str, is_whole: Bool = true) -> Text {
  io.make_folders("scratch")
  space = Space { folder: "scratch", memory: each(0, 1 << 20) }
  var rows = Sorter.new<Row>(space), catalog = products_of(accepted).reversed()
  for product in products_of(uploaded) {
    rows.add(Row { code: product.code, listing: :priced(product.offer) })
  }

  upload = Upload { exported: Moment.epoch(), is_whole }
  conditions = Conditions { upload, limits: usual_limits }
  var outcome =
    compare(rows.finish(), conditions, space, () => Entry { product: try catalog.pop() })
  var found = List<Text>()
  while outcome.changes.next() is some(change) {
    found.push(match change {
      :add(product) => "+{product.code}"
      :change(prior, product) => "{prior.code}>{product.code}:{product.offer.price}"
      :remove(prior) => "-{prior.code}"
    })
  }

  expect outcome.tally.changes() == found.size
  found.join(" ")
}

test "only what differs is a change, whatever the order of the rows" {
  expect changes_from("A:김:10 B:쌀:20 D:배:30", "D:배:30 C:감:5 B:쌀:21 A:김:10") == "B>B:21 +C"
}

test "a product whose details match uniquely is renumbered" {
  expect changes_from("A:김:10 Y:쌀:20", "Z:김:11 B:쌀:20") == "Y>B:20 A>Z:11"
}

test "a lookalike that kept its code doesn't stop a pair" {
  expect changes_from("A:김:10 B:김:10", "A:김:10 C:김:10") == "B>C:10"
}

test "lookalikes that vanish or appear together aren't paired" {
  expect changes_from("A:김:10 B:김:10", "C:김:10") == "+C"
  expect changes_from("A:김:10", "B:김:10 C:김:10") == "+B +C"
  expect changes_from("A:김:1 C:김:1 D:김:1", "B:김:1 E:김:1") == "+B +E"
}

test "in a partial feed, a renumbered product waits and isn't added a second time" {
  expect changes_from("A:김:10", "B:김:10 C:쌀:20", is_whole: false) == "+C"
}

test "in a partial feed, any lookalike of a product that it lacks waits" {
  accepted = each("M:김:10", "M:김:10 N:김:10")
  expect changes_from(accepted, "A:김:1 B:김:1 C:김:1 D:김:1 Z:김:1", is_whole: false) == ""
  expect changes_from("M:김:10", "A:김:1 M:김:10 Z:김:1", is_whole: false) == "+A +Z"
}

test "a repeated row counts once, and rows that disagree aren't believed" {
  expect changes_from("A:김:10", "A:김:11 A:김:11") == "A>A:11"
  expect changes_from("A:김:10", "A:김:11 A:김:12 A:김:11 B:쌀:1 B:쌀:2") == ""
}
