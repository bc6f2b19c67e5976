// Says what an approval has to decide in a whole catalog. Only proofs use this.
import ./changes { Change }
import ./findings
import ./holding { Approval }
import ./rules { Entry }
import ./sorting

pub spec data Verdict { entry: Entry, is_new_code_taken: Bool }

pub spec fn Verdict.after(self, approval: Approval) -> Entry? {
  approval.apply(@entry, @is_new_code_taken)
}

pub spec fn Verdict.change(self, approval: Approval) -> Change? {
  changes.between(@entry.product, @after(approval)?.product)
}

pub spec fn entries_of(verdicts: [Verdict], approval: Approval) -> [Entry] {
  verdicts.filter_map(verdict => verdict.after(approval))
}

pub spec fn changes_of(verdicts: [Verdict], approval: Approval) -> [Change] {
  verdicts.filter_map(verdict => verdict.change(approval))
}

// A new code counts as taken if it's in the catalog, and otherwise only if two drops want it.
pub spec fn Verdict.is_fair(self, accepted: [Entry], approval: Approval) -> Bool {
  code = approval.new_code(@entry) else return not @is_new_code_taken
  if findings.has_code(accepted, code) { return @is_new_code_taken }
  not @is_new_code_taken
    or accepted.any(other => other != @entry and approval.new_code(other) == code)
}

pub spec fn Verdict.gets(self, code: Text, approval: Approval) -> Bool {
  approval.new_code(@entry) == code and not @is_new_code_taken
}

// Each product has one verdict, and no two of them get the same new code.
pub spec fn are_due(verdicts: [Verdict], accepted: [Entry], approval: Approval) -> Bool {
  is_permutation(verdicts.map(verdict => verdict.entry), accepted)
    and (every verdict in verdicts { verdict.is_fair(accepted, approval) })
    and gives_no_code_twice(verdicts, approval)
}

pub spec fn gives_no_code_twice(verdicts: [Verdict], approval: Approval) -> Bool {
  every a in verdicts {
    every b in verdicts {
      every code: Text {
        if a.gets(code, approval) and b.gets(code, approval) { a == b }
      }
    }
  }
}

// One approval: what it was given, what it decided, and the catalog and the list that it made.
pub spec data Approved {
  accepted: List<Entry>,
  approval: Approval,
  verdicts: List<Verdict>,
  entries: List<Entry>,
  list: List<Change>,
}

pub spec fn Approved.is_right(self) -> Bool {
  findings.is_catalog(@accepted)
    and are_due(@verdicts, @accepted, @approval)
    and is_permutation(@entries, entries_of(@verdicts, @approval))
    and is_permutation(@list, changes_of(@verdicts, @approval))
    and sorting.is_in_order(@entries)
}
