// SPEC.md's promises about whole catalogs. Each is proved of any comparison or approval that
// `is_right`, as `comparing.compare` and `approving.carry_out` claim that theirs are.
part proofs/approvals, proofs/doubts, proofs/members, proofs/order, proofs/replay, proofs/rereading

import ./changes { Change }
import ./feed { Row }
import ./findings { Compared, Finding, Sides }
import ./products { Offer, Product }
import ./rules { Entry }
import ./verdicts { Approved }

// What the portal has, by code.
pub type Portal = SpecMap<Text, Offer>

// The portal has exactly these products, with the same prices, details and links.
pub spec fn shows(portal: Portal, catalog: [Entry]) -> Bool {
  every product: Product {
    (portal.get(product.code) == product.offer) == catalog.any(entry => entry.product == product)
  }
}

// This is none if the portal doesn't have the change's old code at its old price, or if its new
// code is taken.
spec fn applied(portal: Portal, change: Change) -> Portal? {
  var after = portal
  if change.prior() is some(prior) {
    if after.get(prior.code)?.price != prior.price { return none }
    after = after.without(prior.code)
  }

  product = change.product() else return after
  if after.has(product.code) { none } else { after.with_entry(product.code, product.offer) }
}

pub spec fn replayed(portal: Portal, list: [Change]) -> Portal? {
  last = list.last() else return portal
  applied(try replayed(portal, list[..list.size - 1]), last)
}

// Every change in a list fits, and together they lead from the old catalog to the new one.
pub proof fn list_leads_to_catalog(compared: Compared, portal: Portal) {
  require compared.is_right(), shows(portal, compared.sides.accepted)

  claim replayed(portal, compared.list) is some(after) and shows(after, compared.entries)

  changes_fit(compared, portal)
  changes_are_apart(compared)
  replay_in_any_order(portal, compared.list)
  if replayed(portal, compared.list) is some(after) { sum_is_catalog(compared, portal, after) }
}

// So do an approval's, and its catalog has no code twice.
pub proof fn approval_leads_to_catalog(approved: Approved, portal: Portal) {
  require approved.is_right(), shows(portal, approved.accepted)

  claim replayed(portal, approved.list) is some(after) and shows(after, approved.entries)
  claim findings.is_catalog(approved.entries)

  approved_changes_fit(approved, portal)
  verdicts_are_apart(approved)
  results_are_distinct(approved.verdicts, approved.approval)
  replay_in_any_order(portal, approved.list)
  if replayed(portal, approved.list) is some(after) {
    prove every product: Product {
      (after.get(product.code) == product.offer)
        == approved.entries.any(entry => entry.product == product)
    } by {
      approved_sum_has_product(approved, portal, after, product)
    }
  }
}

// What takes a merchant from one catalog to the next.
pub spec type Event = upload(Compared) | approval(Approved)

spec fn Event.follows(self, catalog: [Entry]) -> Bool {
  match self {
    :upload(compared) => compared.is_right() and compared.sides.accepted == catalog
    :approval(approved) => approved.is_right() and approved.accepted == catalog
  }
}

spec fn Event.entries(self) -> [Entry] {
  match self {
    :upload(compared) => compared.entries
    :approval(approved) => approved.entries
  }
}

spec fn Event.list(self) -> [Change] {
  match self {
    :upload(compared) => compared.list
    :approval(approved) => approved.list
  }
}

// A merchant's uploads and approvals from the first on, each with the catalog that the last one
// left.
spec fn is_history(history: [Event]) -> Bool {
  every at, event in history { event.follows(catalog_after(history[..at])) }
}

spec fn catalog_after(history: [Event]) -> [Entry] {
  if history.last() is some(last) { last.entries() } else { [] }
}

spec fn portal_after(history: [Event]) -> Portal? {
  last = history.last() else return SpecMap<Text, Offer>()
  replayed(try portal_after(history[..history.size - 1]), last.list())
}

// Replaying all of the lists, from nothing, gives exactly the accepted catalog.
pub proof fn lists_add_up_to_catalog(history: [Event]) {
  require is_history(history)

  claim portal_after(history) is some(portal) and shows(portal, catalog_after(history))

  if history.last() is some(last) {
    earlier = history[..history.size - 1]
    lists_add_up_to_catalog(earlier)
    if portal_after(earlier) is some(portal) {
      match last {
        :upload(compared) => list_leads_to_catalog(compared, portal)
        :approval(approved) => approval_leads_to_catalog(approved, portal)
      }
    }
  }
}

// The same rows, in any order and however often each is repeated.
spec fn are_same_rows(a: [Row], b: [Row]) -> Bool {
  every row: Row { a.has(row) == b.has(row) }
}

// They give the same catalog with the same doubts, and the same list in the same order.
pub proof fn order_of_rows_is_ignored(a: Compared, b: Compared) {
  require a.is_right(), b.is_right(), are_same_rows(a.sides.rows, b.sides.rows)
  require a.sides.accepted == b.sides.accepted, a.earlier_size == b.earlier_size
  require a.upload == b.upload, a.limits == b.limits

  claim a.entries == b.entries and a.list == b.list

  same_rows_are_believed(a.sides.rows, b.sides.rows)
  prove every finding: Finding { a.found.count_of(finding) == b.found.count_of(finding) } by {
    same_is_due(a.sides, b.sides, finding)
  }

  findings.as_many_losses(a.found, b.found, a.upload, a.limits.max_drop)
  same_entries(a, b)
  same_list(a, b)
}

// Reading an upload again, even with its rows reordered, makes no list and confirms no doubt.
pub proof fn second_reading_changes_nothing(first: Compared, second: Compared) {
  require first.is_right(), second.is_right(), second.sides.accepted == first.entries
  require are_same_rows(first.sides.rows, second.sides.rows)
  require first.upload == second.upload, first.limits.max_drop == second.limits.max_drop

  claim second.list.is_empty() and second.entries == first.entries

  same_rows_are_believed(first.sides.rows, second.sides.rows)
  prove every finding in second.found { is_left_alone(second, finding) } by {
    finding_is_left_alone(first, second, finding)
  }

  all_is_left_alone(second)
}

// A feed that isn't whole takes no code out of the catalog, and asks the portal to delete none.
pub proof fn partial_feed_removes_nothing(compared: Compared) {
  require compared.is_right(), not compared.upload.is_whole

  claim every entry in compared.sides.accepted {
    findings.has_code(compared.entries, entry.product.code)
  } by {
    entry_is_seen(compared, entry)
  }

  claim every change in compared.list {
    if change.prior() is some(prior) { change.product()?.code == prior.code }
  }
}

// Nor does it add what could be the new code of a product that it lacks. That would lose the
// renumbering for good, and let a collapsed price through as a new product's.
pub proof fn partial_feed_adds_no_successor(compared: Compared, entry: Entry, product: Product) {
  require compared.is_right(), not compared.upload.is_whole
  require compared.sides.accepted.has(entry), entry.product.offer.details == product.offer.details
  require every row in compared.sides.rows { row.code != entry.product.code }

  claim not compared.list.has(:add(product))

  members(compared)
  prove compared.sides.has_vanished(entry)
}

// Whatever an upload says, a product that no earlier export put in doubt is still on sale, at a
// price that hasn't collapsed. It has its own code, or else that of its only lookalike.
pub proof fn one_export_does_no_harm(compared: Compared, entry: Entry) {
  require compared.is_right(), compared.sides.accepted.has(entry)
  require if entry.doubt is some(:missing(since) | :drop(_, since)) {
    since >= compared.upload.exported
  }

  spec was = entry.product
  claim any kept in compared.entries {
    (kept.product.code == was.code or compared.sides.is_pair(entry, kept.product))
      and kept.product.offer.price * 100 >= was.offer.price * (100 - compared.limits.max_drop)
  }

  entry_is_seen(compared, entry)
  if compared.found.first_where(each => each is :seen(seen, _) and seen == entry) is some(finding) {
    prove compared.sides.is_due(finding)
    prove compared.after(finding) is some(kept) and compared.entries.has(kept)
  }
}

// The feed has a sold-out row with this code, and no other row disagrees with it.
spec fn is_sold_out(rows: [Row], code: Text) -> Bool {
  rows.any(
    row => row.code == code
      and row.listing is :sold_out(_, _)
      and rows.all(other => other.code != code or other == row)
  )
}

// A sold-out row never adds a product or changes one, whatever other rows its code has. All that
// the portal can be told about that code is to remove it.
pub proof fn sold_out_row_changes_nothing(compared: Compared, row: Row) {
  require compared.is_right(), compared.sides.rows.has(row), row.listing is :sold_out(_, _)

  claim every kept in compared.entries {
    if kept.product.code == row.code {
      compared.sides.accepted.any(entry => entry.product == kept.product)
    }
  } by {
    prove compared.sides.is_due(source_of(compared, kept))
  }

  claim every change in compared.list {
    if is_change_to(change, row.code) { change is :remove(_) }
  }

  prove every finding in compared.found {
    if compared.change(finding) is some(change) and is_change_to(change, row.code) {
      change is :remove(_)
    }
  } by {
    sold_out_code_is_matched(compared.sides, finding, row.code)
  }
}

// A sold-out product goes as soon as a whole feed confirms that it's missing, unless it's guarded.
// The limits make no difference, and nor does what else the upload loses.
pub proof fn sold_out_product_is_removed(compared: Compared, entry: Entry) {
  require compared.is_right(), compared.sides.accepted.has(entry)
  require is_sold_out(compared.sides.rows, entry.product.code)

  claim compared.list.has(:remove(changes.Prior.of(entry.product)))
    == (compared.upload.is_whole
      and entry.guard is none
      and entry.doubt is some(:missing(since))
      and since < compared.upload.exported)

  members(compared)
  sold_out_is_sighted(compared.sides.rows, entry.product.code)
  prove compared.found.count_of(:seen(entry, :sold_out)) == 1
  prove every other in compared.found {
    if compared.change(other) == :remove(changes.Prior.of(entry.product)) {
      other == :seen(entry, :sold_out)
    }
  } by {
    one_finding_for_a_code(compared.sides, other, :seen(entry, :sold_out), entry.product.code)
  }
}

// Each loss that counts toward the limits is that of a product whose code has no sold-out row.
pub proof fn sold_out_product_is_no_loss(compared: Compared, row: Row) {
  require compared.is_right(), compared.sides.rows.has(row), row.listing is :sold_out(_, _)

  claim every loss in findings.losses_in(
    compared.found, compared.upload, compared.limits.max_drop,
  ) {
    loss.product().code != row.code
  } by {
    sold_out_code_is_matched(compared.sides, loss, row.code)
  }
}

// No upload removes a guarded product or collapses its price, whatever its options. Nor does one
// whose losses are too many do that to any product that isn't sold out.
pub proof fn guarded_product_is_safe(compared: Compared, entry: Entry) {
  require compared.is_right(), compared.sides.accepted.has(entry)
  require entry.guard is not none
    or (compared.terms().is_mass_loss and not is_sold_out(compared.sides.rows, entry.product.code))

  spec was = entry.product
  claim any kept in compared.entries {
    (kept.product.code == was.code or compared.sides.is_pair(entry, kept.product))
      and kept.product.offer.price * 100 >= was.offer.price * (100 - compared.limits.max_drop)
  }

  entry_is_seen(compared, entry)
  if compared.found.first_where(each => each is :seen(seen, _) and seen == entry) is some(finding) {
    prove compared.sides.is_due(finding)
  }
}

// By this change the portal loses a product that isn't sold out, or sees a price collapse.
spec fn is_harmful(change: Change, rows: [Row], max_drop: Int) -> Bool {
  match change {
    :add(_) => false
    :change(prior, product) => product.offer.price * 100 < prior.price * (100 - max_drop)
    :remove(prior) => not is_sold_out(rows, prior.code)
  }
}

// Whatever an upload says, its list has no more such changes than the operator allows, by either
// count.
pub proof fn harm_is_limited(compared: Compared) {
  require compared.is_right()

  spec limits = compared.limits
  spec harm =
    compared.list.count(change => is_harmful(change, compared.sides.rows, limits.max_drop))
  claim harm < limits.hold_from or harm * 100 <= compared.sides.accepted.size * limits.max_loss
  claim if compared.earlier_size is some(size) {
    harm < limits.hold_from or harm * 100 <= size * limits.max_loss
  }

  harm_is_the_losses(compared.sides, compared.found, compared.terms())
}

// An upload of the export with this time had a row that gave the accepted product this price, under
// its own code or a new one.
spec fn was_priced(history: [Event], exported: Moment, product: Product, price: Int) -> Bool {
  any event in history {
    event is :upload(compared)
      and compared.upload.exported == exported
      and any finding in compared.found {
        finding is :seen(entry, :listed(row))
          and entry.product == product
          and findings.offers(compared.sides.rows, row)
          and row.offer.price == price
      }
  }
}

// Whatever came before, no upload's list makes a price collapse unless an earlier export gave that
// product that price, or one that it's near.
pub proof fn collapse_was_said_before(history: [Event], next: Compared, change: Change) {
  require is_history(history), next.is_right(), next.sides.accepted == catalog_after(history)
  require next.list.has(change)

  claim if change is :change(prior, product)
      and not rules.is_plausible(product.offer.price, prior.price, next.limits.max_drop) {
    any entry in next.sides.accepted {
      entry.product.code == prior.code
        and entry.doubt is some(:drop(said, exported))
        and was_priced(history, exported, entry.product, said)
        and exported < next.upload.exported
        and rules.is_near(product.offer.price, said, next.limits.max_drop)
    }
  }

  doubts_were_said(history)
  if next.found.first_where(each => next.change(each) == change) is some(finding) {
    prove next.sides.is_due(finding)
    collapse_was_doubted(finding, next.terms(), change)
  }
}

// Nor does an approval. It publishes only prices that are near one from an export before the
// hold's, and removes only products that have been missing since such an export.
pub proof fn approved_loss_was_said_before(history: [Event], next: Approved, change: Change) {
  require is_history(history), next.is_right(), next.accepted == catalog_after(history)
  require next.list.has(change)

  claim any entry in next.accepted {
    carries_out(change, entry) and match (entry.doubt, change.product()) {
      (some(:drop(said, exported)), some(row)) => exported < next.approval.hold
        and was_priced(history, exported, entry.product, said)
        and said * 90 <= row.offer.price * 100 <= said * 110
      (some(:missing(since)), none) => since < next.approval.hold
      else => false
    }
  }

  approval_keeps_to_its_hold(next)
  doubts_were_said(history)
}

// Approval changes only products in the hold that was named. Every other keeps its row, its doubt
// and its guard, and the portal is told nothing but the held losses.
pub proof fn approval_keeps_to_its_hold(approved: Approved) {
  require approved.is_right()

  claim every entry in approved.accepted {
    approved.approval.names(entry) or approved.entries.has(entry)
  }

  claim every change in approved.list {
    any entry in approved.accepted {
      approved.approval.names(entry) and carries_out(change, entry)
    }
  }

  approved_members(approved)
}

spec fn carries_out(change: Change, held: Entry) -> Bool {
  change.prior() == changes.Prior { code: held.product.code, price: held.product.offer.price }
    and change.product() == held.held_row()
}

// And it carries out each of them, unless another product has the new code or wants it too.
pub proof fn approval_leaves_nothing_out(approved: Approved, entry: Entry) {
  require approved.is_right(), approved.accepted.has(entry), approved.approval.names(entry)
  require if entry.held_row() is some(row) {
    every other in approved.accepted {
      other == entry or (other.product.code != row.code and other.held_row()?.code != row.code)
    }
  }

  claim match entry.held_row() {
    some(row) => approved.entries.has(Entry { product: row })
    none => approved.list.has(:remove(changes.Prior.of(entry.product)))
  }
}
