// Says what a comparison has to find in a whole upload. Only proofs use this, so it needs no sorts.
import ./changes { Change }
import ./products { Product }
import ./rules { Entry, Percent, Sighting, Upload }

// What an upload says of an accepted product, or a product that it adds.
pub spec type Finding = seen(Entry, Sighting) | new(Product)

// The product that it's about, as it was before if it isn't new.
pub spec fn Finding.product(self) -> Product {
  match self {
    :seen(entry, _) => entry.product
    :new(product) => product
  }
}

pub spec fn Finding.before(self) -> Product? {
  match self {
    :seen(entry, _) => entry.product
    :new(_) => none
  }
}

pub spec fn Finding.after(self, upload: Upload, max_drop: Percent) -> Entry? {
  match self {
    :seen(entry, sighting) => rules.review(entry, sighting, upload, max_drop)
    :new(product) => Entry { product }
  }
}

pub spec fn Finding.change(self, upload: Upload, max_drop: Percent) -> Change? {
  changes.between(@before(), @after(upload, max_drop)?.product)
}

pub spec fn entries_of(found: [Finding], upload: Upload, max_drop: Percent) -> [Entry] {
  found.filter_map(finding => finding.after(upload, max_drop))
}

pub spec fn changes_of(found: [Finding], upload: Upload, max_drop: Percent) -> [Change] {
  found.filter_map(finding => finding.change(upload, max_drop))
}
