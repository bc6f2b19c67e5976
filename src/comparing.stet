// Compares an upload with the accepted catalog, without holding either of them in memory.
//
// The first pass goes through both in order of code. What's in only one of them is sorted by its
// details, so that a second pass finds the two halves of a renumbered product side by side.
// Losses are put aside until the end, since it's their number that decides whether they're held.
part proofs/losses, proofs/matching, proofs/pairing

import bytes { Bytes }
import ./changes { Change }
import ./feed { Row }
import ./findings { Finding, Sides, Terms }
import ./holding { Conditions }
import ./outcomes { Draft, Outcome }
import ./products { Product }
import ./promises { Portal }
import ./rules { Entry, Percent, Sighting, Upload }
import ./sorting { Sortable, Sorted, Sorter, Space }

// The sorts that hold memory at the same time: rows, strays, losses, entries and changes.
pub const sorts_at_once = 5

// A product whose code is only in the catalog, or only in the upload. An `unusable` one is a new
// code with a bad row, which can't be added but still keeps its lookalikes from being paired.
type Stray = vanished(Entry) | appeared(Product) | unusable(code: Text, details: Text)

Stray is Bytes

Stray is Sortable {
  fn sort_key(self) -> Str {
    match self {
      :vanished(entry) => entry.product.offer.details
      :appeared(product) => product.offer.details
      :unusable(_, details) => details
    }
  }

  // So the first of a group of lookalikes shows whether any of them vanished.
  fn sort_rank(self) -> Int {
    if self is :vanished(_) { 0 } else { 1 }
  }
}

// `holding.is_loss` says what counts as one.
data Loss is Bytes { entry: Entry, sighting: Sighting }

Loss is Sortable {
  fn sort_key(self) -> Str { @entry.product.code }
}

type Comparison {
  upload: Upload,
  max_drop: Percent,
  draft: Draft,
  losses: Sorter<Loss>,
  loss_count: Int = 0,
  found: ProofOnly<List<Finding>> = proof_only([]),
}
  claim every method { @upload == old @upload and @max_drop == old @max_drop }
  claim every method {
    if succeeds and (old self).is_in_step() { @is_in_step() }
  }

// What's in the draft so far is right whether or not the losses turn out to be too many.
spec fn Comparison.is_in_step(self) -> Bool {
  decided = @found.filter(finding => not finding.is_loss(@upload, @max_drop))
  has_decided(@draft, decided, @terms(false))
    and has_decided(@draft, decided, @terms(true))
    and as_findings(@losses.added) == findings.losses_in(@found, @upload, @max_drop)
    and @loss_count == @losses.added.size
}

spec fn Comparison.terms(self, is_mass_loss: Bool) -> Terms {
  Terms { upload: @upload, max_drop: @max_drop, is_mass_loss }
}

spec fn has_decided(draft: Draft, found: [Finding], terms: Terms) -> Bool {
  draft.entries.added == findings.entries_of(found, terms)
    and draft.changes.added == findings.changes_of(found, terms)
    and draft.tally.counts(draft.entries.added, draft.changes.added)
}

// A place in the accepted catalog.
type Cursor { current: Entry?, passed: ProofOnly<List<Entry>> = proof_only([]) }

spec fn Cursor.read(self) -> [Entry] {
  if @current is some(entry) { @passed + [entry] } else { @passed }
}

fn Cursor.advance(edit self, take next: Entry?) {
  claim self == (old self).then(next)

  @passed = proof_only(@read())
  @current = next
}

// `next_accepted` gives the accepted catalog in order of code.
pub fn compare<E>(
  take rows: Sorted<Row>,
  conditions: Conditions,
  space: Space,
  next_accepted: fn() -> Entry? fails E,
) -> Outcome {
  // Each accepted product is decided about once, with its own rows or else its only lookalike's,
  // and the outcome has just what was decided.
  claim if succeeds and result.was_read_faithfully() {
    result.compared(rows.owed, conditions).is_right()
  }

  // So the changes lead from the old catalog to the new one.
  claim every portal: Portal {
    if succeeds and result.was_read_faithfully() and promises.shows(portal, result.accepted) {
      promises.replayed(portal, result.changes.owed) is some(after)
        and promises.shows(after, result.entries.owed)
    }
  } by {
    promises.list_leads_to_catalog(result.compared(rows.owed, conditions), portal)
  }

  // The store relies on the tally, to know whether there's a list and where the catalog ends.
  claim if succeeds and result.was_read_faithfully() {
    result.tally.counts(result.entries.owed, result.changes.owed)
  }

  Conditions { upload, limits, earlier_size } = conditions
  var comparison = Comparison {
    upload,
    max_drop: limits.max_drop,
    draft: Draft.new(space),
    losses: Sorter.new<Loss>(space),
  }

  var catalog = Cursor { current: next_accepted() }, strays = Sorter.new<Stray>(space)
  accepted = comparison.match_codes(edit rows, edit catalog, edit strays, next_accepted)
  spec matched = comparison.found
  spec unsorted = strays.added
  var by_details = strays.finish()
  spec sorted = by_details.owed
  comparison.pair(edit by_details)
  proof if rows.is_faithful and by_details.is_faithful and findings.is_catalog(catalog.read()) {
    passes_find_what_is_due(
      Sides { accepted: catalog.read(), rows: old rows.owed },
      matched,
      unsorted,
      sorted,
      comparison.found,
    )
  }

  is_mass_loss = limits.is_mass_loss(comparison.loss_count, accepted, earlier_size)
  spec found = comparison.found
  var outcome = decide_losses(comparison, is_mass_loss)
  outcome.accepted = proof_only(catalog.read())
  outcome.were_passes_faithful =
    proof_only(outcome.were_passes_faithful and rows.is_faithful and by_details.is_faithful)
  proof if outcome.was_read_faithfully() {
    findings.as_many_losses(outcome.found, found, upload, limits.max_drop)
    prove outcome.compared(old rows.owed, conditions).terms().is_mass_loss == is_mass_loss
  }

  outcome
}

// Holds all of the losses or none of them, which completes the outcome.
fn decide_losses(take comparison: Comparison, is_mass_loss: Bool) -> Outcome {
  proved require comparison.is_in_step()

  spec terms = (old comparison).terms(is_mass_loss)
  claim if succeeds and result.was_sorted_faithfully() {
    is_permutation(result.found, comparison.found)
      and is_permutation(result.entries.owed, findings.entries_of(result.found, terms))
      and is_permutation(result.changes.owed, findings.changes_of(result.found, terms))
      and result.tally.counts(result.entries.owed, result.changes.owed)
  }

  Comparison { upload, max_drop, found, .. } = comparison
  spec unsorted = comparison.losses.added
  var draft = take comparison.draft, losses = (take comparison.losses).finish()
  spec sorted = losses.owed
  spec others = found.filter(finding => not finding.is_loss(upload, max_drop))
  spec var done: [Loss] = []
  while losses.next() is some(loss) {
    invariant has_decided(draft, others + as_findings(done), terms)
    invariant if losses.is_faithful {
      done + losses.owed == sorted and is_permutation(sorted, unsorted)
    }

    draft.record(
      loss.entry,
      holding.decide(loss.entry, loss.sighting, upload, max_drop, is_mass_loss),
    )

    prove others + as_findings(done + [loss])
      == (others + as_findings(done)) + [Finding.seen(loss.entry, loss.sighting)]
    spec done = done + [loss]
  }

  proof if losses.is_faithful { losses_come_last(found, unsorted, done, upload, max_drop) }
  var outcome = draft.finish()
  outcome.found = proof_only(others + as_findings(done))
  outcome.were_passes_faithful = proof_only(losses.is_faithful)
  outcome
}

// Decides about each product whose code is on both sides, and leaves the others in `strays`.
// Returns the size of the catalog.
fn Comparison.match_codes<E>(
  edit self,
  edit rows: Sorted<Row>,
  edit catalog: Cursor,
  edit strays: Sorter<Stray>,
  next_accepted: fn() -> Entry? fails E,
) -> Int {
  proved require @found.is_empty() and catalog.passed.is_empty() and strays.added.is_empty()

  spec all = old rows.owed
  claim if succeeds { result == catalog.read().size }
  claim if succeeds and rows.is_faithful and findings.is_catalog(catalog.read()) {
    is_matched_all(Sides { accepted: catalog.read(), rows: all }, @found, strays.added)
  }

  var accepted = 0
  spec var left = rows.owed
  while @next_row(edit rows) is some(row) {
    invariant left == rows.owed and accepted == catalog.passed.size
    invariant if rows.is_faithful { is_matching(all, left, catalog, @found, strays.added) }

    while catalog.current is some(entry) and entry.product.code < row.code {
      proof if rows.is_faithful { vanishes(all, left, catalog, @found, strays.added, entry) }
      strays.add(:vanished(entry))
      catalog.advance(next_accepted())
      accepted += 1
    }

    if catalog.current is some(entry) and entry.product.code == row.code {
      sighting = sighting_in(row)
      proof if rows.is_faithful {
        stays(all, left, catalog, @found, strays.added, row, rows.owed, entry, sighting)
      }

      @decide_or_defer(entry, sighting)
      catalog.advance(next_accepted())
      accepted += 1
    } else {
      proof if rows.is_faithful {
        appears(all, left, catalog, @found, strays.added, row, rows.owed)
      }

      match row.listing {
        :priced(offer) => strays.add(:appeared(Product { code: row.code, offer }))
        :bad(some(details)) => strays.add(:unusable(row.code, details))
        :bad(none) | :sold_out(_, _) => {}
      }
    }

    spec left = rows.owed
  }

  while catalog.current is some(entry) {
    proof if rows.is_faithful { vanishes(all, [], catalog, @found, strays.added, entry) }
    strays.add(:vanished(entry))
    catalog.advance(next_accepted())
    accepted += 1
  }

  accepted
}

fn sighting_in(row: Row) -> Sighting {
  match row.listing {
    :priced(offer) => :listed(Product { code: row.code, offer })
    :sold_out(_, _) => :sold_out
    :bad(_) => :unusable
  }
}

// Returns one row for each code. If a code's rows disagree none is believed, since to take the
// first or the last would depend on their order.
fn Comparison.next_row(edit self, edit rows: Sorted<Row>) -> Row? {
  spec all = old rows.owed
  claim @found == old @found
  claim if succeeds and rows.is_faithful {
    old rows.is_faithful and match result {
      some(next) => is_next_row(all, next, rows.owed)
      none => all.is_empty()
    }
  }

  row = try rows.next()
  var is_conflicting = false, details_differ = false
  while rows.next_with_key(row.code) is some(repeat) {
    invariant if rows.is_faithful {
      old rows.is_faithful
        and sorting.skips_to(all, row.code, rows.owed)
        and all[0] == row
        and is_conflicting == all[..all.size - rows.owed.size].any(other => other != row)
        and details_differ
          == all[..all.size - rows.owed.size].any(other => other.details() != row.details())
    }

    is_conflicting |= repeat != row
    details_differ |= repeat.details() != row.details()
  }

  proof if rows.is_faithful { rows_are_merged(all, rows.owed) }
  if not is_conflicting { return row }

  @draft.tally.conflicting_codes += 1
  Row { code: row.code, listing: :bad(if details_differ { none } else { row.details() }) }
}

fn Comparison.pair(edit self, edit strays: Sorted<Stray>) {
  spec all = old strays.owed
  claim if succeeds and strays.is_faithful { old strays.is_faithful }
  claim if succeeds and strays.is_faithful {
    every finding: Finding {
      @found.count_of(finding) == (old @found).count_of(finding) + times_among(all, finding)
    }
  }

  while @pair_next(edit strays) {}
}

// Decides about the next stray and all of its lookalikes. Returns false if there are no more.
fn Comparison.pair_next(edit self, edit strays: Sorted<Stray>) -> Bool {
  spec all = old strays.owed
  claim if succeeds and strays.is_faithful {
    old strays.is_faithful and (result or strays.owed.is_empty())
  }

  claim if succeeds and strays.is_faithful {
    every finding: Finding {
      @found.count_of(finding) + times_among(strays.owed, finding)
        == (old @found).count_of(finding) + times_among(all, finding)
    }
  }

  first = strays.next() else return false
  details = copy first.sort_key()

  // There may be millions of lookalikes, but three are enough to rule out a pair.
  var lookalikes: List<Stray> = [first]
  while lookalikes.size < 3 and strays.next_with_key(details) is some(next) {
    invariant if strays.is_faithful {
      old strays.is_faithful
        and all == lookalikes + strays.owed
        and sorting.skips_to(all, details, strays.owed)
    }

    lookalikes.push(next)
  }

  if renumbering(lookalikes) is some((entry, product)) {
    @decide_or_defer(entry, :listed(product))
    proof if strays.is_faithful {
      sorting.first_group(all, details, strays.owed)
      prove sorting.with_key(all, details) == lookalikes
      prove @found == old @found + findings_among(sorting.with_key(all, details))
    }
  } else {
    any_vanished = lookalikes[0] is :vanished(_)
    spec few = lookalikes
    for at, stray in take lookalikes {
      invariant @found == old @found + all_unpaired(few[..at], any_vanished)

      @leave_unpaired(stray, any_vanished)
    }

    while strays.next_with_key(details) is some(stray) {
      invariant if strays.is_faithful {
        spec read = all.size - strays.owed.size
        old strays.is_faithful
          and sorting.skips_to(all, details, strays.owed)
          and all[0] == few[0]
          and @found == old @found + all_unpaired(all[..read], any_vanished)
          and (read >= 3
            or (all[..read] == few and not sorting.starts_with_key(strays.owed, details)))
      }

      @leave_unpaired(stray, any_vanished)
    }

    proof if strays.is_faithful {
      group_is_unpaired(all, few, strays.owed)
      prove all[0].sort_key() == details and any_vanished == (all[0] is :vanished(_))
      prove @found == old @found + findings_among(sorting.with_key(all, details))
    }
  }

  proof if strays.is_faithful { group_is_counted(all, details, strays.owed, old @found) }

  true
}

// Returns the old and the new product, if these strays are one product that was renumbered.
fn renumbering(lookalikes: [Stray]) -> (Entry, Product)? {
  claim (result is not none)
    == (lookalikes.count(stray => stray is :vanished(_)) == 1
      and lookalikes.count(stray => stray is :appeared(_)) == 1
      and lookalikes.count(stray => stray is :unusable(_, _)) == 0)
  claim if result is some((entry, product)) {
    lookalikes.has(:vanished(entry)) and lookalikes.has(:appeared(product))
  }

  match lookalikes {
    [:vanished(entry), :appeared(product)] | [:appeared(product), :vanished(entry)] =>
      (entry, product)
    else => none
  }
}

fn Comparison.leave_unpaired(edit self, take stray: Stray, any_vanished: Bool) {
  claim @found == old @found + all_unpaired([stray], any_vanished)

  match take stray {
    :vanished(entry) => @decide_or_defer(entry, :absent)
    :appeared(product) => @admit(product, any_vanished)
    :unusable(_, _) => {}
  }
}

// A loss waits for `decide_losses`, and anything else is decided now.
fn Comparison.decide_or_defer(edit self, entry: Entry, sighting: Sighting) {
  claim @found == old @found + [:seen(entry, sighting)]

  @found = proof_only(@found + [:seen(entry, sighting)])
  proposed = rules.review(entry, sighting, @upload, @max_drop)
  proof only_losses_wait(entry, sighting, @upload, @max_drop)
  if holding.is_loss(entry, sighting, proposed, @max_drop) {
    @losses.add(Loss { entry, sighting })
    @loss_count += 1
  } else {
    @draft.record(entry, holding.apply_guard(entry, proposed, @upload, @max_drop))
  }
}

fn Comparison.admit(edit self, take product: Product, resembles_vanished: Bool) {
  @found = proof_only(@found + [:new(product, resembles_vanished)])
  @draft.record(none, rules.admit(product, resembles_vanished, @upload))
}
