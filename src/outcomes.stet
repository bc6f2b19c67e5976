// Collects a merchant's next catalog, and the changes that lead to it.
import ./changes { Change }
import ./feed { Row }
import ./findings { Compared, Finding, Sides }
import ./holding { Approval, Conditions }
import ./rules { Entry }
import ./sorting { Sorted, Sorter, Space }
import ./verdicts { Approved, Verdict }

pub data Tally {
  products: Int = 0,
  doubted: Int = 0,
  held: Int = 0,
  newly_held: Int = 0,
  added: Int = 0,
  changed: Int = 0,
  renumbered: Int = 0,
  removed: Int = 0,
  conflicting_codes: Int = 0,
}

pub fn Tally.changes(self) -> Int { @added + @changed + @renumbered + @removed }

pub spec fn Tally.counts(self, entries: [Entry], list: [Change]) -> Bool {
  @products == entries.size and @added + @changed + @renumbered + @removed == list.size
}

// The next catalog, and the changes that lead to it, both in order of code.
pub type Outcome {
  pub entries: Sorted<Entry>,
  pub changes: Sorted<Change>,
  pub tally: Tally,
  pub accepted: ProofOnly<List<Entry>> = proof_only([]),   // The catalog that was read.
  pub found: ProofOnly<List<Finding>> = proof_only([]),    // What an upload found.
  pub decided: ProofOnly<List<Verdict>> = proof_only([]),  // What an approval decided.
  pub were_passes_faithful: ProofOnly<Bool> = proof_only(true),
}

pub spec fn Outcome.was_sorted_faithfully(self) -> Bool {
  @were_passes_faithful and @entries.is_faithful and @changes.is_faithful
}

// What the claims ask of the disk: each sort gave what it owed, and the saved catalog was one.
pub spec fn Outcome.was_read_faithfully(self) -> Bool {
  @was_sorted_faithfully() and findings.is_catalog(@accepted)
}

pub spec fn Outcome.compared(self, rows: [Row], conditions: Conditions) -> Compared {
  Compared {
    sides: Sides { accepted: @accepted, rows },
    upload: conditions.upload,
    limits: conditions.limits,
    earlier_size: conditions.earlier_size,
    found: @found,
    entries: @entries.owed,
    list: @changes.owed,
  }
}

pub spec fn Outcome.approved(self, approval: Approval) -> Approved {
  Approved {
    accepted: @accepted,
    approval,
    verdicts: @decided,
    entries: @entries.owed,
    list: @changes.owed,
  }
}

// An outcome that's still being collected.
pub data Draft { entries: Sorter<Entry>, changes: Sorter<Change>, tally: Tally = Tally {} }

pub fn Draft.new(space: Space) -> Draft {
  Draft { entries: Sorter.new<Entry>(space), changes: Sorter.new<Change>(space) }
}

// Every entry and every change goes through here, which keeps the catalog and the list in step.
pub fn Draft.record(edit self, before: read Entry?, take after: Entry?) {
  claim if succeeds {
    @entries.added == old @entries.added + (if after is some(kept) { [kept] } else { [] })
      and @changes.added
        == old @changes.added
          + (if changes.between(before?.product, after?.product) is some(made) {
            [made]
          } else {
            []
          })
  }

  claim if succeeds and (old @tally).counts(old @entries.added, old @changes.added) {
    @tally.counts(@entries.added, @changes.added)
  }

  if changes.between(before?.product, after?.product) is some(change) {
    match change {
      :add(_) => @tally.added += 1
      :change(prior, product) if prior.code != product.code => @tally.renumbered += 1
      :change(_, _) => @tally.changed += 1
      :remove(_) => @tally.removed += 1
    }

    @changes.add(change)
  }

  entry = after else return
  @tally.products += 1
  if entry.doubt is not none { @tally.doubted += 1 }
  if entry.hold() is not none {
    @tally.held += 1
    if before?.hold() is none { @tally.newly_held += 1 }
  }

  @entries.add(entry)
}

pub fn Draft.finish(take self) -> Outcome {
  claim if succeeds and result.entries.is_faithful and result.changes.is_faithful {
    is_permutation(result.entries.owed, @entries.added)
      and is_permutation(result.changes.owed, @changes.added)
      and result.tally == @tally
  }

  Draft { entries, changes: list, tally } = take self
  Outcome { entries: entries.finish(), changes: list.finish(), tally }
}
