// Why sorting the bids shows which new codes are taken.
part of approving

spec fn has_decided(draft: Draft, decided: [Verdict], approval: Approval) -> Bool {
  draft.entries.added == verdicts.entries_of(decided, approval)
    and draft.changes.added == verdicts.changes_of(decided, approval)
    and draft.tally.counts(draft.entries.added, draft.changes.added)
}

spec fn is_bid(bid: Bid, accepted: [Entry], approval: Approval) -> Bool {
  entry = bid.mover else return findings.has_code(accepted, bid.code)
  accepted.has(entry) and approval.new_code(entry) == bid.code
}

spec fn movers(bids: [Bid]) -> [Entry] { bids.filter_map(bid => bid.mover) }

proof fn movers_are_counted(bids: [Bid], entry: Entry) {
  claim movers(bids).count_of(entry) == bids.count(bid => bid.mover == entry)
}

proof fn same_movers(a: [Bid], b: [Bid]) {
  require is_permutation(a, b)

  claim is_permutation(movers(a), movers(b))

  prove every entry: Entry { movers(a).count_of(entry) == movers(b).count_of(entry) } by {
    movers_are_counted(a, entry)
    movers_are_counted(b, entry)  // The same goes for the other list.
  }
}

spec fn are_all_bids(bids: [Bid], accepted: [Entry], approval: Approval) -> Bool {
  (every bid: Bid { bids.has(bid) == is_bid(bid, accepted, approval) })
    and is_permutation(movers(bids), accepted.filter(entry => approval.new_code(entry) is not none))
}

// What the first pass decides.
spec fn unopposed(accepted: [Entry], approval: Approval) -> [Verdict] {
  accepted
    .filter(entry => approval.new_code(entry) is none)
    .map(entry => Verdict { entry, is_new_code_taken: false })
}

// What the second pass decides.
spec fn awarded(bids: [Bid]) -> [Verdict] {
  claim result.map(verdict => verdict.entry) == movers(bids)
  claim every verdict in result {
    any at in 0..bids.size { is_verdict_at(verdict, bids, at) }
  }

  last = bids.last() else return []
  earlier = bids[..bids.size - 1]
  entry = last.mover else return awarded(earlier)
  awarded(earlier) + [Verdict { entry, is_new_code_taken: earlier.last()?.code == last.code }]
}

spec fn is_verdict_at(verdict: Verdict, bids: [Bid], at: Int) -> Bool {
  0 <= at < bids.size
    and bids[at].mover == verdict.entry
    and verdict.is_new_code_taken == (at > 0 and bids[at - 1].code == bids[at].code)
}

proof fn bid_is_judged_fairly(
  bids: [Bid],
  accepted: [Entry],
  approval: Approval,
  verdict: Verdict,
  at: Int,
) {
  require are_all_bids(bids, accepted, approval), sorting.is_in_order(bids)
  require findings.is_catalog(accepted), is_verdict_at(verdict, bids, at)

  claim verdict.is_fair(accepted, approval)

  prove is_bid(bids[at], accepted, approval)

  if verdict.is_new_code_taken {
    prove accepted.count_of(verdict.entry) <= 1
    movers_are_counted(bids, verdict.entry)
    prove bids[at - 1].mover != verdict.entry
  } else {
    prove not bids.has(Bid { code: bids[at].code, mover: none })
  }
}

proof fn each_has_one_verdict(bids: [Bid], accepted: [Entry], approval: Approval) {
  require are_all_bids(bids, accepted, approval)

  claim is_permutation(
    (unopposed(accepted, approval) + awarded(bids)).map(verdict => verdict.entry),
    accepted,
  )

  staying = accepted.filter(entry => approval.new_code(entry) is none)
  prove unopposed(accepted, approval).map(verdict => verdict.entry) == staying
}

proof fn one_bid_wins(bids: [Bid], accepted: [Entry], approval: Approval) {
  require are_all_bids(bids, accepted, approval), sorting.is_in_order(bids)

  claim verdicts.gives_no_code_twice(awarded(bids), approval)

  prove every bid in bids { is_bid(bid, accepted, approval) }

  // The bids for a code are side by side, so each but the first follows another.
  prove every j in 0..bids.size {
    every i in 0..j {
      if bids[i].code == bids[j].code { bids[j - 1].code == bids[j].code }
    }
  }
}

proof fn passes_decide_what_is_due(
  bids: [Bid],
  sorted: [Bid],
  accepted: [Entry],
  approval: Approval,
) {
  require are_all_bids(bids, accepted, approval), findings.is_catalog(accepted)
  require is_permutation(sorted, bids), sorting.is_in_order(sorted)

  claim verdicts.are_due(unopposed(accepted, approval) + awarded(sorted), accepted, approval)

  same_movers(sorted, bids)
  prove every verdict in awarded(sorted) {
    every at in 0..sorted.size {
      if is_verdict_at(verdict, sorted, at) { verdict.is_fair(accepted, approval) }
    }
  } by {
    bid_is_judged_fairly(sorted, accepted, approval, verdict, at)
  }

  each_has_one_verdict(sorted, accepted, approval)
  one_bid_wins(sorted, accepted, approval)
}
