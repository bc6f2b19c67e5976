// Decides what an upload does to one product, unless holding.stet keeps that back.
import bytes { Bytes }
import ./products { Product, Won }
import ./sorting { Sortable }

pub type Percent = Int where 0 <= it <= 100

// Something that one export said, and that a later one has to say again. `since` is the time of the
// export that first said it.
pub type Doubt = missing(since: Moment) | drop(price: Won, since: Moment)

// Keeps uploads from removing a product or collapsing its price. A hold is named by the time of the
// export that made it, and `row` is what approval would publish, or none if it would remove the
// product. It's in a box so that the many entries with no guard stay small.
pub type Guard = held(hold: Moment, row: Box<Product>?) | out_of_hold

// A product of the accepted catalog.
pub data Entry is Bytes { product: Product, doubt: Doubt? = none, guard: Guard? = none }

pub Entry is Sortable {
  fn sort_key(self) -> Str { @product.code }
}

pub fn Entry.hold(self) -> Moment? {
  if @guard is some(:held(hold, _)) { hold } else { none }
}

pub fn Entry.held_row(self) -> read Product? {
  if @guard is some(:held(_, some(row))) { row.value } else { none }
}

pub data Upload { exported: Moment, is_whole: Bool }

// What an upload says of an accepted product. If it was renumbered, it's listed under another code.
pub type Sighting = listed(Product) | sold_out | unusable | absent

pub fn is_extreme_drop(from: Won, to: Won, max_drop: Percent) -> Bool {
  i128(to) * 100 < i128(from) * (100 - max_drop)
}

// A repricer moves a price a little every hour, so a near price counts as the same one.
fn says_again(price: Won, doubted: Won, max_drop: Percent) -> Bool {
  i128((price - doubted).abs()) * 10 <= doubted and not is_extreme_drop(doubted, price, max_drop)
}

fn confirms(upload: Upload, since: Moment) -> Bool { upload.is_whole and upload.exported > since }

// Returns what becomes of the entry, which is none if it's removed.
pub fn review(entry: Entry, sighting: Sighting, upload: Upload, max_drop: Percent) -> Entry? {
  // A product is removed exactly when a whole feed lacks it or has it sold out, and it has been
  // missing since an earlier export.
  claim (result is none)
    == (sighting is :absent | :sold_out
      and upload.is_whole
      and entry.doubt is some(:missing(since))
      and since < upload.exported)

  // A listing is accepted exactly when nothing speaks against it. Otherwise nothing changes.
  claim if result is some(after) {
    if sighting is :listed(product) and is_believable(entry, product, upload, max_drop) {
      after == Entry { product, doubt: none }
    } else {
      after.product == entry.product
    }
  }

  // Only a whole feed takes a code out of the catalog, even by renumbering.
  claim upload.is_whole or (result is some(after) and after.product.code == entry.product.code)

  // A new doubt is about what this upload said, and bears its time.
  claim if result is some(after) and after.doubt != entry.doubt {
    match after.doubt {
      some(:missing(since)) => since == upload.exported
        and (sighting is :sold_out or (upload.is_whole and sighting is :absent))
      some(:drop(price, since)) =>
        since == upload.exported and sighting is :listed(product) and product.offer.price == price
      none => sighting is :listed(_) | :unusable
    }
  }

  // A sold-out row that doesn't remove its product leaves it in doubt as missing, in any feed.
  claim if sighting is :sold_out and result is some(after) {
    after.doubt
      == if entry.doubt is some(:missing(_)) { entry.doubt } else { :missing(upload.exported) }
  }

  // A near price that can't confirm leaves the doubt with its first price and time. Any other
  // extreme price starts a new one, unless its new code has to wait for a whole feed.
  claim if sighting is :listed(product)
      and (upload.is_whole or product.code == entry.product.code)
      and not is_believable(entry, product, upload, max_drop) {
    if entry.doubt is some(:drop(doubted, _)) and is_near(product.offer.price, doubted, max_drop) {
      result == entry
    } else {
      result == Entry { ..entry, doubt: :drop(product.offer.price, upload.exported) }
    }
  }

  match sighting {
    :listed(product) => review_listed(entry, product, upload, max_drop)
    :unusable => Entry { ..entry, doubt: none }
    :absent if not upload.is_whole => entry
    :absent | :sold_out => review_missing(entry, upload)
  }
}

pub spec fn is_plausible(price: Int, from: Int, max_drop: Int) -> Bool {
  (from - price) * 100 <= from * max_drop
}

// It's from 90% to 110% of the doubted price, and isn't itself an extreme drop from it.
pub spec fn is_near(price: Int, doubted: Int, max_drop: Int) -> Bool {
  doubted * 90 <= price * 100 <= doubted * 110 and is_plausible(price, doubted, max_drop)
}

spec fn is_believable(entry: Entry, listed: Product, upload: Upload, max_drop: Int) -> Bool {
  needs_no_doubt = is_plausible(listed.offer.price, entry.product.offer.price, max_drop)
  was_said_before = entry.doubt is some(:drop(price, since))
    and is_near(listed.offer.price, price, max_drop)
    and since < upload.exported
  if upload.is_whole {
    needs_no_doubt or was_said_before
  } else {
    needs_no_doubt and listed.code == entry.product.code
  }
}

fn review_listed(entry: Entry, listed: Product, upload: Upload, max_drop: Percent) -> Entry {
  // The old code may be in the part that's missing.
  if listed.code != entry.product.code and not upload.is_whole { return entry }

  price = listed.offer.price
  if not is_extreme_drop(entry.product.offer.price, price, max_drop) {
    return Entry { product: listed }
  }

  // The rest of the row waits with its price, so that the portal never shows a mix of two rows.
  if entry.doubt is some(:drop(doubted, since)) and says_again(price, doubted, max_drop) {
    // The doubt keeps its first price, or feeds that can't confirm could walk it down.
    return if confirms(upload, since) { Entry { product: listed } } else { entry }
  }

  Entry { ..entry, doubt: :drop(price, upload.exported) }
}

fn review_missing(entry: Entry, upload: Upload) -> Entry? {
  if entry.doubt is some(:missing(since)) {
    return if confirms(upload, since) { none } else { entry }
  }

  Entry { ..entry, doubt: :missing(upload.exported) }
}

// Returns the entry for a new code that wasn't paired, or none if it has to wait. If it has the
// details of a product that the upload lacks, only a whole feed can show that it isn't that one.
pub fn admit(take product: Product, resembles_vanished: Bool, upload: Upload) -> Entry? {
  claim if upload.is_whole or not resembles_vanished { result == Entry { product, doubt: none } }

  if resembles_vanished and not upload.is_whole { none } else { Entry { product } }
}

pub proof fn rereading_changes_nothing(
  entry: Entry,
  sighting: Sighting,
  upload: Upload,
  max_drop: Percent,
) {
  claim if review(entry, sighting, upload, max_drop) is some(once) {
    review(once, sighting, upload, max_drop) == once
  }
}

// A merchant's one bad export does no harm, even if it's read first in part and then whole.
pub proof fn one_export_removes_nothing(
  product: Product,
  first: (Sighting, Upload),
  second: (Sighting, Upload),
  max_drop: Percent,
) {
  require first.1.exported == second.1.exported

  claim review(Entry { product }, first.0, first.1, max_drop) is some(once)
    and review(once, second.0, second.1, max_drop) is not none
}

// Doubt is only a delay: what two whole exports in a row agree on is accepted.
pub proof fn two_exports_are_believed(
  entry: Entry,
  sighting: Sighting,
  first: Upload,
  second: Upload,
  max_drop: Percent,
) {
  require first.is_whole and second.is_whole and first.exported < second.exported
  require if entry.doubt is some(:missing(since) | :drop(_, since)) { since <= first.exported }

  claim if review(entry, sighting, first, max_drop) is some(once) {
    twice = review(once, sighting, second, max_drop)
    match sighting {
      :listed(product) => twice == Entry { product }
      :unusable => twice == Entry { ..entry, doubt: none }
      :absent | :sold_out => twice is none
    }
  }
}

// A price cut waits for only one more export, even if the price has moved a little by then.
pub proof fn moving_price_is_believed(
  accepted: Product,
  first: (Product, Upload),
  second: (Product, Upload),
  max_drop: Percent,
) {
  require first.1.is_whole and second.1.is_whole and first.1.exported < second.1.exported
  require is_near(second.0.offer.price, first.0.offer.price, max_drop)

  claim review(Entry { product: accepted }, :listed(first.0), first.1, max_drop) is some(once)
    and review(once, :listed(second.0), second.1, max_drop) == Entry { product: second.0 }
}
