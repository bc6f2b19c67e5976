// What the tests in scenarios/ share. They run the real main on a simulated machine.
import time
import server/scenarios { CommandResult, read_file, run_command, write_file }
import ./products

pub fn with_machine(scene: fn()) {
  scenarios.run(main, autostart: false, files: [("inbox/.keep", "")], scene)
}

pub type Closing = long | short | missing | written(Text)

// Returns a feed of rows such as "A 김 5000, B 쌀 30000", with _ for an empty cell. It's exported
// now, or else at that hour of one morning in Korea.
pub fn feed_of(
  rows: Str,
  hour: Int? = none,
  closing: Closing = :long,
  columns: Str = "code name price",
) -> Text {
  exported = hour.map(at => "2026-12-01T{at.zero_pad(2)}:00:00+09:00") else time.format(Clock.now())
  lines = rows.split(',').filter(row => not row.is_empty()).map(row => "{row.trim()}\n")
  closing_line = match closing {
    :long => "#end {lines.size} {exported}\n"
    :short => "#end {lines.size}\n"
    :missing => ""
    :written(line) => line
  }

  "#feed {exported}\n{columns}\n{lines.join("")}{closing_line}".replace(" ", "\t").replace("_", "")
}

pub fn upload(text: Str, options: Str = "") -> CommandResult {
  write_file("inbox/mart.tsv", text)
  run_command("once inbox store {options}".trim())
}

pub fn changes_in(number: Int) -> List<Text> {
  text = read_file("store/lists/mart/{number.zero_pad(8)}.tsv") else panic("no list {number}")
  lines = text.lines()
  lines[2..lines.size - 1].map(line => line.words().list().join(" "))
}

pub fn has_list(number: Int) -> Bool {
  read_file("store/lists/mart/{number.zero_pad(8)}.tsv") is not none
}

// Returns the line that an accepted upload or an approval prints.
pub fn report_line(
  list: Int? = none,
  added: Int = 0,
  changed: Int = 0,
  renumbered: Int = 0,
  removed: Int = 0,
  accepted: Int = 0,
  doubted: Int = 0,
  held: Int = 0,
  merchant: Str = "mart",
) -> Text {
  changes = "{added} added, {changed} changed, {renumbered} renumbered, {removed} removed"
  made = list.map(number => "list {number} ({changes})") else "no changes"
  ending = if held > 0 { ", {held} held" } else { "" }
  "\"{merchant}\": {made}, {accepted} accepted, {doubted} in doubt{ending}\n"
}

pub fn hold_line(hold: Str, held: Int) -> Text {
  "\"mart\": new hold {hold}: {held} held until approved\n"
}

pub const left_for_next_run = "\"mart\": left for the next run\n"

pub fn refused_because(reason: Str) -> CommandResult {
  CommandResult { exit_code: 1, stderr: "\"mart\": refused, because {reason}\n" }
}

pub const doubts_header = "doubt\tsince\tnew_price\t{products.columns}\n"
pub const holds_header = "merchant\thold\tmissing\tdrops\taccepted\n"

// One upload and one scan make fewer calls to the disk than this.
pub const most_calls = 220

// The commands that show what a store has accepted.
pub const reads: List<Text> = ["catalog store mart", "doubts store mart"]

pub const broken_rows = "B 쌀 300, Z 배 90, D 감 700"
pub const approve_hold = "approve store mart 2026-12-01T02:00:00Z"

// Makes the hold that `approve_hold` names. It has A's removal, B's drop, and C's drop under the
// new code Z.
pub fn make_hold_of_three() {
  _ = upload(feed_of("A 김 5000, B 쌀 30000, C 배 9000, D 감 700", hour: 9))
  for hour in [10, 11] { _ = upload(feed_of(broken_rows, hour), "--hold-from 3") }
}
