// Says what a comparison has to find in a whole upload. Only proofs use this, so it needs no sorts.
import ./changes { Change }
import ./feed { Row }
import ./holding { Limits }
import ./products { Product }
import ./rules { Entry, Percent, Sighting, Upload }
import ./sorting

// What an upload says of an accepted product, or a new code that isn't paired with one.
pub spec type Finding = seen(Entry, Sighting) | new(Product, resembles_vanished: Bool)

// The product that it's about, as it was before if it isn't new.
pub spec fn Finding.product(self) -> Product {
  match self {
    :seen(entry, _) => entry.product
    :new(product, _) => product
  }
}

pub spec fn Finding.before(self) -> Product? {
  match self {
    :seen(entry, _) => entry.product
    :new(_, _) => none
  }
}

// It's one of the losses that count toward the operator's limits.
pub spec fn Finding.is_loss(self, upload: Upload, max_drop: Percent) -> Bool {
  self is :seen(entry, sighting)
    and entry.guard is none
    and sighting is not :sold_out
    and not (rules.review(entry, sighting, upload, max_drop) is some(kept)
      and rules.is_plausible(kept.product.offer.price, entry.product.offer.price, max_drop))
}

pub spec fn losses_in(found: [Finding], upload: Upload, max_drop: Percent) -> [Finding] {
  found.filter(finding => finding.is_loss(upload, max_drop))
}

pub proof fn as_many_losses(a: [Finding], b: [Finding], upload: Upload, max_drop: Percent) {
  require is_permutation(a, b)

  claim losses_in(a, upload, max_drop).size == losses_in(b, upload, max_drop).size
}

// All that a finding is decided by.
pub spec data Terms { upload: Upload, max_drop: Percent, is_mass_loss: Bool }

pub spec fn Finding.after(self, terms: Terms) -> Entry? {
  match self {
    :seen(entry, sighting) =>
      holding.decide(entry, sighting, terms.upload, terms.max_drop, terms.is_mass_loss)
    :new(product, resembles_vanished) => rules.admit(product, resembles_vanished, terms.upload)
  }
}

pub spec fn Finding.change(self, terms: Terms) -> Change? {
  changes.between(@before(), @after(terms)?.product)
}

pub spec fn entries_of(found: [Finding], terms: Terms) -> [Entry] {
  found.filter_map(finding => finding.after(terms))
}

pub spec fn changes_of(found: [Finding], terms: Terms) -> [Change] {
  found.filter_map(finding => finding.change(terms))
}

// What all the rows with this code come to, which is none if there aren't any.
pub spec fn believed(rows: [Row], code: Text) -> Row? {
  first = try rows.first_where(row => row.code == code)
  if rows.all(row => row.code != code or row == first) { return first }
  details_agree = rows.all(row => row.code != code or row.details() == first.details())
  Row { code, listing: :bad(if details_agree { first.details() } else { none }) }
}

pub spec fn offers(rows: [Row], product: Product) -> Bool {
  believed(rows, product.code) is some(row) and row.listing == :priced(product.offer)
}

// What the rows say under this code, if they list it.
pub spec fn own_sighting(rows: [Row], code: Text) -> Sighting? {
  row = try believed(rows, code)
  match row.listing {
    :priced(offer) => :listed(Product { code, offer })
    :sold_out(_, _) => :sold_out
    :bad(_) => :unusable
  }
}

// A catalog is in order of code, and has no code twice.
pub spec fn is_catalog(entries: [Entry]) -> Bool {
  every j in 0..entries.size {
    every i in 0..j { entries[i].product.code < entries[j].product.code }
  }
}

pub spec fn has_code(entries: [Entry], code: Text) -> Bool {
  entries.any(entry => entry.product.code == code)
}

// All that a comparison reads.
pub spec data Sides { accepted: List<Entry>, rows: List<Row> }

pub spec fn Sides.has_vanished(self, entry: Entry) -> Bool {
  @accepted.has(entry) and believed(@rows, entry.product.code) is none
}

pub spec fn Sides.lacks_one_with(self, details: Text) -> Bool {
  any entry: Entry {
    @has_vanished(entry) and entry.product.offer.details == details
  }
}

pub spec fn Sides.has_appeared(self, product: Product) -> Bool {
  offers(@rows, product) and not has_code(@accepted, product.code)
}

// This is a new code with these details, whose rows are bad or disagree.
pub spec fn Sides.has_unusable(self, code: Text, details: Text) -> Bool {
  believed(@rows, code) == Row { code, listing: :bad(details) } and not has_code(@accepted, code)
}

// The finding is about a product that kept its code, and has what its own rows say.
pub spec fn Sides.is_matched(self, finding: Finding) -> Bool {
  finding is :seen(entry, sighting)
    and @accepted.has(entry)
    and own_sighting(@rows, entry.product.code) == sighting
}

// One vanished and the other appeared, and nothing else that did either has their details.
pub spec fn Sides.is_pair(self, entry: Entry, product: Product) -> Bool {
  details = product.offer.details
  @has_vanished(entry)
    and @has_appeared(product)
    and entry.product.offer.details == details
    and (every code: Text { not @has_unusable(code, details) })
    and (every other: Entry {
      if @has_vanished(other) and other.product.offer.details == details { other == entry }
    })
    and every other: Product {
      if @has_appeared(other) and other.offer.details == details { other == product }
    }
}

// The finding is about a product that vanished or appeared, or about a pair of them.
pub spec fn Sides.is_unmatched(self, finding: Finding) -> Bool {
  match finding {
    :seen(entry, :listed(product)) => @is_pair(entry, product)
    :seen(entry, :absent) => @has_vanished(entry)
      and not any product: Product { @is_pair(entry, product) }
    :seen(_, :sold_out | :unusable) => false
    :new(product, resembles_vanished) => @has_appeared(product)
      and resembles_vanished == @lacks_one_with(product.offer.details)
      and not any entry: Entry { @is_pair(entry, product) }
  }
}

pub spec fn Sides.is_due(self, finding: Finding) -> Bool {
  @is_matched(finding) or @is_unmatched(finding)
}

// Each finding that's due was made once, and no other was made.
pub spec fn Sides.is_compared_in(self, found: [Finding]) -> Bool {
  every finding: Finding { found.count_of(finding) == Int(@is_due(finding)) }
}

// One comparison: what it was given, what it found, and the catalog and the list that it made.
pub spec data Compared {
  sides: Sides,
  upload: Upload,
  limits: Limits,
  earlier_size: Int?,
  found: List<Finding>,
  entries: List<Entry>,
  list: List<Change>,
}

pub spec fn Compared.terms(self) -> Terms {
  losses = losses_in(@found, @upload, @limits.max_drop).size
  is_mass_loss = @limits.are_exceeded_by(losses, @sides.accepted.size, @earlier_size)
  Terms { upload: @upload, max_drop: @limits.max_drop, is_mass_loss }
}

pub spec fn Compared.after(self, finding: Finding) -> Entry? { finding.after(@terms()) }

pub spec fn Compared.change(self, finding: Finding) -> Change? { finding.change(@terms()) }

// Each finding gave the catalog its entry and the list its change, and they have nothing else.
pub spec fn Compared.is_right(self) -> Bool {
  is_catalog(@sides.accepted)
    and @sides.is_compared_in(@found)
    and is_permutation(@entries, entries_of(@found, @terms()))
    and is_permutation(@list, changes_of(@found, @terms()))
    and sorting.is_in_order(@entries)
    and sorting.is_in_order(@list)
}
