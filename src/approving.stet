// Carries out a hold that the operator has approved, without keeping the catalog in memory.
//
// A drop may come with a new code, which another product may have taken since. So those drops are
// sorted along with the catalog's codes, and decided in a second pass.
part proofs/bidding

import bytes { Bytes }
import time
import ./findings
import ./holding { Approval }
import ./outcomes { Draft, Outcome, Tally }
import ./rules { Entry }
import ./sorting { Sortable, Sorter, Space }
import ./store { Shelf }
import ./verdicts { Verdict }

// The sorts that hold memory at the same time: bids, entries and changes.
pub const sorts_at_once = 3

pub data NothingToApprove { hold: Moment }

NothingToApprove is Shown {
  fn text(self) -> LogLine {
    "there's nothing to carry out in the hold of {time.Timestamp.of(@hold)}"
  }
}

// Returns the number of the list that it published, and what's in that list and the new catalog.
pub fn approve(shelf: Shelf, approval: Approval, space: Space) -> (Int?, Tally) {
  // The catalog is read in this approval's turn, and all that's carried out is saved at once.
  claim before Shelf.recover(_) { Shelf.lock returned _ }
  claim before carry_out(named, _, _) { named == approval }
  claim Shelf.commit.calls.size <= 1
  claim if succeeds { Shelf.commit returned _ }
  claim if fails NothingToApprove { Shelf.commit never called }

  // It makes the next list, and the last accepted export stays the last.
  claim before Shelf.commit(_, last_list, source, made) {
    made.tally.changes() != 0
      and any Shelf.recover returned some(saved) {
        last_list == saved.header.last_list and source == saved.header.source
      }
  }

  _turn = shelf.lock(forever)
  var catalog = shelf.recover() else fail NothingToApprove { hold: approval.hold }
  header = copy catalog.header
  outcome = carry_out(approval, space, () => catalog.next())
  tally = copy outcome.tally
  if tally.changes() == 0 { fail NothingToApprove { hold: approval.hold } }

  (shelf.commit(header.last_list, header.source, outcome), tally)
}

// A product has this code, or else `mover` would get it with its held row.
data Bid is Bytes { code: Text, mover: Entry? }

Bid is Sortable {
  fn sort_key(self) -> Str { @code }

  // The first bid for a code wins, so a product keeps the one that it has.
  fn sort_rank(self) -> Int {
    if @mover is none { 0 } else { 1 }
  }
}

// `next_accepted` gives the accepted catalog.
fn carry_out<E>(
  approval: Approval,
  space: Space,
  next_accepted: fn() -> Entry? fails E,
) -> Outcome {
  claim if succeeds and result.was_read_faithfully() {
    result.approved(approval).is_right()
      and result.tally.counts(result.entries.owed, result.changes.owed)
  }

  var draft = Draft.new(space), bids = Sorter.new<Bid>(space)
  spec var accepted: [Entry] = []
  while next_accepted() is some(entry) {
    invariant has_decided(draft, unopposed(accepted, approval), approval)
    invariant are_all_bids(bids.added, accepted, approval)

    spec accepted = accepted + [entry]
    bids.add(Bid { code: entry.product.code, mover: none })
    if approval.new_code(entry) is some(code) {
      bids.add(Bid { code, mover: entry })
    } else {
      draft.record(entry, approval.apply(entry, false))
    }
  }

  spec unsorted = bids.added
  var by_code = bids.finish(), last_code: Text? = none
  spec sorted = by_code.owed
  spec var done: [Bid] = []
  while by_code.next() is some(bid) {
    invariant has_decided(draft, unopposed(accepted, approval) + awarded(done), approval)
    invariant last_code == done.last()?.code
    invariant if by_code.is_faithful {
      done + by_code.owed == sorted
        and is_permutation(sorted, unsorted)
        and sorting.is_in_order(sorted)
    }

    spec done = done + [bid]
    if bid.mover is some(entry) {
      draft.record(entry, approval.apply(entry, last_code == bid.code))
    }

    last_code = bid.code
  }

  proof if by_code.is_faithful and findings.is_catalog(accepted) {
    passes_decide_what_is_due(unsorted, done, accepted, approval)
  }

  var outcome = draft.finish()
  outcome.accepted = proof_only(accepted)
  outcome.decided = proof_only(unopposed(accepted, approval) + awarded(done))
  outcome.were_passes_faithful = proof_only(by_code.is_faithful)
  outcome
}
