// Carries out a hold that the operator has approved, without keeping the catalog in memory.
//
// A drop may come with a new code, which another product may have taken since. So those drops are
// sorted along with the catalog's codes, and decided in a second pass.
import bytes { Bytes }
import time
import ./holding { Approval }
import ./outcomes { Draft, Outcome, Tally }
import ./rules { Entry }
import ./sorting { Sortable, Sorter, Space }
import ./store { Shelf }

// The sorts that hold memory at the same time: bids, entries and changes.
pub const sorts_at_once = 3

pub data NothingToApprove { hold: Moment }

NothingToApprove is Shown {
  fn text(self) -> LogLine {
    "there's nothing to carry out in the hold of {time.Timestamp.of(@hold)}"
  }
}

// Returns the number of the list that it published, and what's in that list and the new catalog.
pub fn approve(shelf: Shelf, approval: Approval, space: Space) -> (Int?, Tally) {
  _turn = shelf.lock(forever)
  var catalog = shelf.recover() else fail NothingToApprove { hold: approval.hold }
  header = copy catalog.header
  outcome = carry_out(approval, space, () => catalog.next())
  tally = copy outcome.tally
  if tally.changes() == 0 { fail NothingToApprove { hold: approval.hold } }

  (shelf.commit(header.last_list, header.source, outcome), tally)
}

// A product has this code, or else `mover` would get it with its held row.
data Bid is Bytes { code: Text, mover: Entry? }

Bid is Sortable {
  fn sort_key(self) -> Str { @code }

  // The first bid for a code wins, so a product keeps the one that it has.
  fn sort_rank(self) -> Int {
    if @mover is none { 0 } else { 1 }
  }
}

// `next_accepted` gives the accepted catalog.
fn carry_out<E>(
  approval: Approval,
  space: Space,
  next_accepted: fn() -> Entry? fails E,
) -> Outcome {
  var draft = Draft.new(space), bids = Sorter.new<Bid>(space)
  while next_accepted() is some(entry) {
    bids.add(Bid { code: entry.product.code, mover: none })
    if approval.new_code(entry) is some(code) {
      bids.add(Bid { code, mover: entry })
    } else {
      draft.record(entry, approval.apply(entry, false))
    }
  }

  var by_code = bids.finish(), last_code: Text? = none
  while by_code.next() is some(bid) {
    if bid.mover is some(entry) {
      draft.record(entry, approval.apply(entry, last_code == bid.code))
    }

    last_code = bid.code
  }

  draft.finish()
}
