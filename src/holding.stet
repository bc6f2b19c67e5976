// Keeps back the losses that rules.stet confirms, when they need a person's approval.
//
// `proposed` is always what `rules.review` would make of an entry, which is none for a removal.
import ./rules { Entry, Percent, Sighting, Upload }

pub type Count = Int where it >= 1

// What the operator lets uploads do by themselves.
pub data Limits { max_drop: Percent, hold_from: Count, max_loss: Percent }

// All that an upload's rows are judged by, apart from the catalog. `earlier_size` is from
// sizes.stet, which has none until there have been two whole exports.
pub data Conditions { upload: Upload, limits: Limits, earlier_size: Int? = none }

// `accepted` is the size of the catalog before the upload.
pub fn Limits.is_mass_loss(self, losses: Int, accepted: Int, earlier_size: Int? = none) -> Bool {
  claim result == @are_exceeded_by(losses, accepted, earlier_size)

  size = min(accepted, earlier_size else accepted)
  losses >= @hold_from and i128(losses) * 100 > i128(size) * @max_loss
}

pub spec fn Limits.are_exceeded_by(self, losses: Int, accepted: Int, earlier_size: Int?) -> Bool {
  losses >= @hold_from
    and (losses * 100 > accepted * @max_loss
      or (earlier_size is some(size) and losses * 100 > size * @max_loss))
}

// The product is removed, or its price collapses.
fn is_harmed(before: Entry, after: Entry?, max_drop: Percent) -> Bool {
  claim result
    != (after is some(kept)
      and rules.is_plausible(kept.product.offer.price, before.product.offer.price, max_drop))

  left = after else return true
  rules.is_extreme_drop(before.product.offer.price, left.product.offer.price, max_drop)
}

// A loss is a confirmed removal or extreme drop that counts toward the limits. A guarded product's
// doesn't count, since it's held however few there are. Nor does a removal by a sold-out row: half
// a shop can sell out at once, so that's no sign of a broken export.
pub fn is_loss(entry: Entry, sighting: Sighting, proposed: Entry?, max_drop: Percent) -> Bool {
  entry.guard is none and sighting is not :sold_out and is_harmed(entry, proposed, max_drop)
}

// Returns what becomes of the entry, which is none if it's removed.
pub fn decide(
  entry: Entry,
  sighting: Sighting,
  upload: Upload,
  max_drop: Percent,
  is_mass_loss: Bool,
) -> Entry? {
  spec unheld = rules.review(entry, sighting, upload, max_drop)
  spec is_protected = entry.guard is not none or (is_mass_loss and sighting is not :sold_out)

  // Whatever the upload says, such a product stays, and its price doesn't collapse.
  claim if is_protected {
    result is some(kept)
      and kept.product.offer.price * 100 >= entry.product.offer.price * (100 - max_drop)
  }

  // A guard ends exactly when a row is accepted, and until then the product stays as it is.
  claim if entry.guard is not none and result is some(kept) {
    if sighting is :listed(row)
        and (upload.is_whole or row.code == entry.product.code)
        and rules.is_plausible(row.offer.price, entry.product.offer.price, max_drop) {
      kept == Entry { product: row, doubt: none, guard: none }
    } else {
      kept.guard is not none and kept.product == entry.product
    }
  }

  // Its removal or drop is held with this upload's row, in the product's hold or else a new one.
  claim if is_protected and is_harmed(entry, unheld, max_drop) {
    result is some(kept)
      and kept.product == entry.product
      and kept.doubt == entry.doubt
      and kept.hold() == (entry.hold() else upload.exported)
      and kept.held_row() == unheld?.product
  }

  // Otherwise a product stays in its hold just as long as its doubt stays as it was.
  claim if unheld is some(due) and not is_harmed(entry, unheld, max_drop) {
    result is some(kept)
      and kept.product == due.product
      and kept.doubt == due.doubt
      and if due.doubt == entry.doubt { kept == due } else { kept.hold() is none }
  }

  // Nothing else is held or guarded.
  claim if not is_protected { result == unheld and result?.guard is none }

  proposed = rules.review(entry, sighting, upload, max_drop)
  if not is_loss(entry, sighting, proposed, max_drop) {
    return apply_guard(entry, proposed, upload, max_drop)
  }

  if is_mass_loss { held(entry, proposed, upload) } else { proposed }
}

// Returns what becomes of an entry that suffers no loss, however many others do.
pub fn apply_guard(
  entry: Entry,
  take proposed: Entry?,
  upload: Upload,
  max_drop: Percent,
) -> Entry? {
  if entry.guard is none { return proposed }
  if is_harmed(entry, proposed, max_drop) { return held(entry, proposed, upload) }

  if edit proposed is some(left) and left.guard is not none and left.doubt != entry.doubt {
    left.guard = :out_of_hold
  }

  proposed
}

// The product stays as it is, and what was proposed is kept for approval.
fn held(entry: Entry, proposed: Entry?, upload: Upload) -> Entry {
  hold = entry.hold() else upload.exported
  Entry { ..entry, guard: :held(hold, proposed.map(lost => Box.of(lost.product))) }
}

// It makes no difference whether the second reading would count as a mass loss.
pub proof fn rereading_changes_nothing(
  entry: Entry,
  sighting: Sighting,
  upload: Upload,
  max_drop: Percent,
  is_mass_loss: (Bool, Bool),
) {
  claim if decide(entry, sighting, upload, max_drop, is_mass_loss.0) is some(once) {
    decide(once, sighting, upload, max_drop, is_mass_loss.1) == once
  }
}

pub type Kind = missing | drops

// What the operator has approved: one hold, or just one kind of loss in it.
pub data Approval { hold: Moment, only: Kind? }

fn Approval.covers(self, entry: Entry) -> Bool {
  kind: Kind = if entry.held_row() is none { :missing } else { :drops }
  entry.hold() == @hold and (@only else kind) == kind
}

// Returns the code that approval would give the product, if that isn't the one it has.
pub fn Approval.new_code(self, entry: Entry) -> Text? {
  row = try entry.held_row()
  if @covers(entry) and row.code != entry.product.code { row.code } else { none }
}

pub spec fn Approval.names(self, entry: Entry) -> Bool {
  match entry.guard {
    some(:held(hold, none)) => hold == @hold and @only != :drops
    some(:held(hold, some(_))) => hold == @hold and @only != :missing
    some(:out_of_hold) | none => false
  }
}

// Returns what becomes of the entry, which is none if it's removed.
pub fn Approval.apply(self, entry: Entry, is_new_code_taken: Bool) -> Entry? {
  // Any other product keeps its row, its doubt and its guard.
  claim if is_new_code_taken or not @names(entry) { result == entry }

  // An approved loss is carried out, and leaves no doubt and no guard.
  claim if @names(entry) and not is_new_code_taken {
    result?.product == entry.held_row() and result?.doubt is none and result?.guard is none
  }

  if is_new_code_taken or not @covers(entry) { return entry }
  Entry { product: try entry.held_row() }
}
