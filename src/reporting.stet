// Tells the operator what an upload or an approval did.
import io
import ./intake { Receipt }
import ./outcomes { Tally }

// Prints the report line. Returns false if it had to go to standard error instead.
pub fn print_line(merchant: Str, list: Int?, tally: Tally) -> Bool {
  claim if result { io.write_stdout returned _ } else { Log.line called }

  line: LogLine = "{merchant}: {summary(list, tally)}"
  io.write_stdout("{line}\n") catch e {
    Log.line("{line} (couldn't write to standard output: {e.reason})")
    return false
  }

  true
}

fn summary(list: Int?, tally: Tally) -> LogLine {
  Tally { added, changed, renumbered, removed, .. } = tally
  made: LogLine = if list is some(number) {
    "list {number} ({added} added, {changed} changed, {renumbered} renumbered, {removed} removed)"
  } else {
    "no changes"
  }

  held: LogLine = if tally.held > 0 { ", {tally.held} held" } else { "" }
  "{made}, {tally.products} accepted, {tally.doubted} in doubt{held}"
}

// Logs what was wrong with a feed that was accepted all the same.
pub fn log_warnings(merchant: Str, receipt: Receipt) {
  if receipt.first_bad_row is some(bad) {
    Log.line("{merchant}: bad rows: {receipt.bad_rows}. Line {bad.line_number} {bad.fault.message}")
  }

  if receipt.tally.conflicting_codes > 0 {
    Log.line("{merchant}: codes whose rows disagree: {receipt.tally.conflicting_codes}")
  }

  if receipt.gap is some(gap) {
    Log.line("{merchant}: this upload removes and confirms nothing, because {gap.message}")
  }
}
