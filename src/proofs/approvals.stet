// Why an approval's list leads to its catalog: no two verdicts touch the same code.
part of promises

import /src/holding { Approval }
import /src/verdicts { Verdict }

spec fn touches(verdict: Verdict, code: Text, approval: Approval) -> Bool {
  verdict.entry.product.code == code or verdict.after(approval)?.product.code == code
}

spec fn touch_no_code_twice(decided: [Verdict], approval: Approval) -> Bool {
  every j in 0..decided.size {
    every i in 0..j {
      every code: Text {
        not (touches(decided[i], code, approval) and touches(decided[j], code, approval))
      }
    }
  }
}

proof fn verdicts_are_apart(approved: Approved) {
  require approved.is_right()

  claim touch_no_code_twice(approved.verdicts, approved.approval)

  prove approved.verdicts.map(verdict => verdict.entry).all_distinct(entry => entry.product.code)
}

proof fn approved_members(approved: Approved) {
  require approved.is_right()

  claim every entry: Entry {
    approved.accepted.has(entry) == approved.verdicts.any(verdict => verdict.entry == entry)
  }

  claim every entry: Entry {
    approved.entries.has(entry)
      == approved.verdicts.any(verdict => verdict.after(approved.approval) == entry)
  }

  claim every change: Change {
    approved.list.has(change)
      == approved.verdicts.any(verdict => verdict.change(approved.approval) == change)
  }
}

proof fn results_are_distinct(decided: [Verdict], approval: Approval) {
  require touch_no_code_twice(decided, approval)

  claim verdicts.entries_of(decided, approval).all_distinct(entry => entry.product.code)
  claim has_no_code_twice(verdicts.changes_of(decided, approval))

  if decided.size > 0 {
    results_are_distinct(decided[..decided.size - 1], approval)
    prove every verdict in decided {
      if verdict.after(approval) is some(entry) { touches(verdict, entry.product.code, approval) }
    }

    prove every verdict in decided {
      if verdict.change(approval) is some(change) {
        every code: Text {
          is_change_to(change, code) == touches(verdict, code, approval)
        }
      }
    }
  }
}

// Under a verdict's codes, the portal has its old product and nothing else.
proof fn portal_has_entry(accepted: [Entry], approval: Approval, portal: Portal, verdict: Verdict) {
  require shows(portal, accepted), accepted.has(verdict.entry), verdict.is_fair(accepted, approval)

  claim every code: Text {
    if touches(verdict, code, approval) {
      portal.get(code) == offer_at(verdict.entry.product, code)
    }
  } by {
    if portal.get(code) is some(offer) { is_shown(portal, accepted, Product { code, offer }) }
  }
}

proof fn approved_changes_fit(approved: Approved, portal: Portal) {
  require approved.is_right(), shows(portal, approved.accepted)

  claim every change in approved.list { fits(portal, change) }

  prove every verdict in approved.verdicts {
    if verdict.change(approved.approval) is some(change) { fits(portal, change) }
  } by {
    portal_has_entry(approved.accepted, approved.approval, portal, verdict)
  }
}

proof fn approved_sum_has_product(
  approved: Approved,
  portal: Portal,
  after: Portal,
  product: Product,
) {
  require approved.is_right(),
    shows(portal, approved.accepted),
    is_sum(portal, approved.list, after)

  claim (after.get(product.code) == product.offer)
    == approved.entries.any(entry => entry.product == product)

  approval = approved.approval
  approved_members(approved)
  prove every other in approved.verdicts {
    touches(other, product.code, approval)
      or not (other.change(approval) is some(change) and is_change_to(change, product.code))
  }

  if approved.verdicts.first_where(each => touches(each, product.code, approval)) is some(verdict) {
    verdicts_are_apart(approved)
    portal_has_entry(approved.accepted, approval, portal, verdict)
    prove every other in approved.verdicts {
      other == verdict or not touches(other, product.code, approval)
    }

    prove after.get(product.code) == offer_at(verdict.after(approval)?.product, product.code)
  }
}
