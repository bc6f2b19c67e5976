// These tests run the real main on a simulated machine.
import io
import time
import server/scenarios {
  CommandResult, check_all_or_nothing, check_concurrent, main_host, power_loss, read_file,
  read_file_bytes, remove_file, run_command, set_disk_fault, start_command, wait, write_file,
}

pub fn with_machine(scene: fn()) {
  scenarios.run(main, autostart: false, files: [("inbox/.keep", "")], scene)
}

pub type Closing = long | short | missing | written(Text)

// Returns a feed of rows such as "A 김 5000, B 쌀 30000". It's exported now, or else at that hour
// of one morning in Korea.
pub fn feed_of(
  rows: Str,
  hour: Int? = none,
  closing: Closing = :long,
  columns: Str = "code name price",
) -> Text {
  exported = hour.map(at => "2026-12-01T{at.zero_pad(2)}:00:00+09:00") else time.format(Clock.now())
  lines = rows.split(',').filter(row => not row.is_empty()).map(row => "{row.trim()}\n")
  closing_line = match closing {
    :long => "#end {lines.size} {exported}\n"
    :short => "#end {lines.size}\n"
    :missing => ""
    :written(line) => line
  }

  "#feed {exported}\n{columns}\n{lines.join("")}{closing_line}".replace(" ", "\t")
}

pub fn upload(text: Str, options: Str = "") -> CommandResult {
  write_file("inbox/mart.tsv", text)
  run_command("once inbox store {options}".trim())
}

pub fn changes_in(number: Int) -> List<Text> {
  text = read_file("store/lists/mart/{number.zero_pad(8)}.tsv") else panic("no list {number}")
  lines = text.lines()
  lines[2..lines.size - 1].map(line => line.words().list().join(" "))
}

pub fn has_list(number: Int) -> Bool {
  read_file("store/lists/mart/{number.zero_pad(8)}.tsv") is not none
}

// Returns the line that an accepted upload or an approval prints.
pub fn report_line(
  list: Int? = none,
  added: Int = 0,
  changed: Int = 0,
  renumbered: Int = 0,
  removed: Int = 0,
  accepted: Int = 0,
  doubted: Int = 0,
  held: Int = 0,
  merchant: Str = "mart",
) -> Text {
  changes = "{added} added, {changed} changed, {renumbered} renumbered, {removed} removed"
  made = list.map(number => "list {number} ({changes})") else "no changes"
  ending = if held > 0 { ", {held} held" } else { "" }
  "\"{merchant}\": {made}, {accepted} accepted, {doubted} in doubt{ending}\n"
}

pub fn hold_line(hold: Str, held: Int) -> Text {
  "\"mart\": new hold {hold}: {held} held until approved\n"
}

const left_for_next_run = "\"mart\": left for the next run\n"

pub fn refused_because(reason: Str) -> CommandResult {
  CommandResult { exit_code: 1, stderr: "\"mart\": refused, because {reason}\n" }
}

fn failed_because(reason: Str) -> CommandResult {
  CommandResult { exit_code: 1, stderr: "\"mart\": failed: {reason}\n{left_for_next_run}" }
}

fn already_published(number: Int) -> Text {
  "list {number} is already published, but the catalog is older"
}

pub const doubts_header = "doubt\tsince\tnew_price\t{products.columns}\n"
pub const holds_header = "merchant\thold\tmissing\tdrops\taccepted\n"

// One upload and one scan make fewer calls to the disk than this.
pub const most_calls = 220

// The commands that show what a store has accepted.
pub const reads: List<Text> = ["catalog store mart", "doubts store mart"]

pub const broken_rows = "B 쌀 300, Z 배 90, D 감 700"
pub const approve_hold = "approve store mart 2026-12-01T02:00:00Z"

// Makes the hold that `approve_hold` names. It has A's removal, B's drop, and C's drop under the
// new code Z.
pub fn make_hold_of_three() {
  _ = upload(feed_of("A 김 5000, B 쌀 30000, C 배 9000, D 감 700", hour: 9))
  for hour in [10, 11] { _ = upload(feed_of(broken_rows, hour), "--hold-from 3") }
}

test "a command that can't start exits with 2" with scenarios {
  with_machine(() => {
    expect run_command("once nowhere store")
      == CommandResult { exit_code: 2, stderr: "pricewatch: \"nowhere\": no such file or folder\n" }
    expect run_command("catalog store mart") == CommandResult {
      exit_code: 2,
      stderr: "pricewatch: no upload has been accepted from mart\n",
    }

    expect run_command("once inbox store --max-drop 101").exit_code == 2
    expect run_command("once inbox store --hold-from 0").exit_code == 2
    expect run_command("once inbox store --max-loss 101").exit_code == 2
    expect run_command("once inbox store --settle 0s").exit_code == 2
  })
}

test "a file that's still changing is left for the next run" with scenarios {
  with_machine(() => {
    text = feed_of("A 김 5")
    write_file("inbox/mart.tsv", text.cut_text("#end").0)
    run = start_command("once inbox store")
    wait(9s)
    write_file("inbox/mart.tsv", text)
    expect run.wait_for_exit(1m) == 0 and run.stdout() == ""
    expect run.stderr() == left_for_next_run
  })
}

test "the watcher takes an upload once it has settled, and only once" with scenarios {
  with_machine(() => {
    watching = start_command("watch inbox store")
    wait(1s)
    text = feed_of("A 김 5000, B 쌀 30000")
    for size in [40, 60, text.size] {
      write_file("inbox/mart.tsv", text.bytes[..size])
      wait(9s)
      expect not has_list(1)
    }

    wait(2s)
    expect changes_in(1) == ["add A 5000 김", "add B 30000 쌀"]

    write_file("inbox/mart.tsv", feed_of("A 김 5000"))
    wait(1h)
    expect not has_list(2) and watching.stdout().lines().size == 2

    write_file("inbox/mart.tsv", feed_of("A 김 5000"))
    wait(11s)
    expect changes_in(2) == ["remove B 30000"]
  })
}

const open_for_writing = "\"mart\": waiting, because its file is open for writing\n"

test "a file that's open for writing is left for the next run, with the reason" with scenarios {
  with_machine(() => {
    _writer = io.open_to_write("inbox/mart.tsv")
    expect upload(feed_of("A 김 5000"))
      == CommandResult { stderr: "{open_for_writing}{left_for_next_run}" }
  })
}

// Each is followed by a pause, which is long enough for the file to settle unless it's a `hurry`.
type WriterStep = export | hurry | open | close | idle

test "each version that settles is taken, or else logged once" (steps: [WriterStep; 12])
    with scenarios {
  with_machine(() => {
    write_file("inbox/mart.tsv", feed_of("A 김 5000"))
    watching = start_command("watch inbox store")
    var writer: io.File? = none, is_taken = false, is_logged = false, reports = 0, waits = 0
    for step in steps {
      match step {
        :export | :hurry => {
          write_file("inbox/mart.tsv", feed_of("A 김 5000"))
          is_taken = false
          is_logged = false
        }
        :open => writer = io.open_to_write("inbox/mart.tsv")
        :close => writer = none
        :idle => wait(1m)
      }

      wait(if step is :hurry { 1s } else { 11s })
      if step is not :hurry and not is_taken {
        if writer is none { reports += 1 } else if not is_logged { waits += 1 }
        is_taken = writer is none
        is_logged = true
      }

      expect watching.stdout().lines().size == reports
      expect watching.stderr() == open_for_writing.repeat(waits)
    }
  })
}

test "an upload is tried again when the disk has room, but a refused one isn't" with scenarios {
  with_machine(() => {
    watching = start_command("watch inbox store")
    write_file("inbox/bad.tsv", "")
    write_file("inbox/mart.tsv", feed_of("A 김 5000"))
    wait(1s)
    set_disk_fault(:full)
    wait(5m)
    expect not has_list(1) and watching.stderr().contains("\"mart\": failed")

    set_disk_fault(:ok)
    wait(61s)
    expect has_list(1) and watching.stderr().count("refused") == 1
  })
}

test "a file that can't be looked at doesn't stop other merchants' uploads" with scenarios {
  (command, exit_code) = each(("once", some(1)), ("watch", none))
  with_machine(() => {
    write_file("inbox/bad.tsv", feed_of("A 김 5000"))
    write_file("inbox/mart.tsv", feed_of("A 김 5000"))
    main_host().edit_disk(disk => { disk.denied = ["inbox/bad.tsv"] })
    running = start_command("{command} inbox store")
    wait(11s)
    expect has_list(1) and running.exit_code() == exit_code
    expect running.stderr().starts_with("\"bad\": failed")
  })
}

test "whichever call to the disk fails, the watcher goes on and catches up" with scenarios {
  passing = each(0..=most_calls)
  with_machine(() => {
    watching = start_command("watch inbox store")
    wait(1s)
    write_file("inbox/mart.tsv", feed_of("A 김 5000"))
    main_host().edit_disk(disk => { disk.failing_calls = [passing] })
    wait(61s)  // This takes in the upload, and a scan.

    // The last choice meets no fault, which shows that every call has had its turn.
    unused = main_host().edit_disk(disk => replace(edit disk.failing_calls, []))
    if passing == most_calls { expect not unused.is_empty() }

    wait(2m)
    expect watching.exit_code() is none and not watching.stderr().contains("refused")
    expect changes_in(1) == ["add A 5000 김"] and not has_list(2)
  })
}

test "a list that can't be published at the start is tried again" with scenarios {
  with_machine(() => {
    _ = upload(feed_of("A 김 5000"))
    remove_file("inbox/mart.tsv")

    // This is what a kill leaves, just after the catalog is saved.
    published = "store/lists/mart/00000001.tsv"
    write_file("store/state/mart/00000001.tsv", read_file(published) else panic("it was accepted"))
    remove_file(published)

    main_host().edit_disk(disk => { disk.denied = ["store/lists/mart"] })
    watching = start_command("watch inbox store")
    wait(1s)
    expect watching.stderr().contains("denied") and not has_list(1)

    main_host().edit_disk(disk => disk.denied.clear())
    wait(61s)
    expect has_list(1)
  })
}

test "whichever fails, the portal gets what was accepted, even if its file is gone" with scenarios {
  passing = each(0..most_calls)
  with_machine(() => {
    _ = upload(feed_of("A 김 5000"))
    _ = start_command("watch inbox store")
    wait(1s)
    write_file("inbox/mart.tsv", feed_of("A 김 5100"))
    main_host().edit_disk(disk => { disk.failing_calls = [passing] })
    wait(11s)
    main_host().edit_disk(disk => disk.failing_calls.clear())
    remove_file("inbox/mart.tsv")

    wait(61s)
    expect run_command("replay store/lists/mart") == run_command("catalog store mart")
  })
}

test "only one program writes to a store" with scenarios {
  with_machine(() => {
    _ = start_command("watch inbox store")
    wait(1s)
    expect run_command("once inbox store") == CommandResult {
      exit_code: 2,
      stderr: "pricewatch: another pricewatch is using this store\n",
    }
  })
}

test "a store that was tampered with is reported, and its lists stay as they are" with scenarios {
  with_machine(() => {
    _ = upload(feed_of("A 김 5000"))
    backup = read_file_bytes("store/state/mart/catalog") else panic("it was accepted")
    _ = upload(feed_of("A 김 5100"))

    current = read_file_bytes("store/state/mart/catalog") else panic("it was accepted")
    write_file("store/state/mart/catalog", current[..current.size - 1])
    expect upload(feed_of("A 김 5200")) == failed_because("\"store/state/mart/catalog\" is damaged")

    // The old catalog has 5000, but the portal doesn't, so even that isn't "no changes".
    write_file("store/state/mart/catalog", backup)
    for price in [5200, 5000] {
      expect upload(feed_of("A 김 {price}")) == failed_because(already_published(2))
    }

    expect changes_in(2) == ["change A 5000 A 5100 김"] and not has_list(3)
  })
}

test "a restored catalog doesn't reuse the number of a list that was archived" with scenarios {
  with_machine(() => {
    _ = upload(feed_of("A 김 5000"))
    io.copy_file("store/state/mart/catalog", "backup")
    _ = upload(feed_of("A 김 5000, B 쌀 30000"))
    io.copy_file("store/state/mart/catalog", "current")
    io.rename("store/lists", "archive")

    io.copy_file("backup", "store/state/mart/catalog")
    expect upload(feed_of("A 김 4000")) == failed_because(already_published(2))
    expect not has_list(2)

    io.copy_file("current", "store/state/mart/catalog")
    expect run_command("once inbox store").exit_code == 0
    expect changes_in(3) == ["change A 5000 A 4000 김"]
  })
}

test "a lost catalog doesn't start again while any list remains, and others go on" with scenarios {
  with_machine(() => {
    write_file(
      "store/lists/mart/00000003.tsv",
      "#changes\t3\t2026-12-01T02:00:00.000Z\naction\told_code\told_price\t{products.columns}\n"
        + "change\tA\t5100\tA\t5000\t김\t\t\t\t\n#end\t1\n",
    )

    text = feed_of("A 김 4000", hour: 12)
    write_file("inbox/shop.tsv", text)
    expect upload(text) == CommandResult {
      ..failed_because(already_published(1)),
      stdout: report_line(list: 1, added: 1, accepted: 1, merchant: "shop"),
    }
  })
}

test "an approval says that the catalog is behind, whether or not that has the hold"
    with scenarios {
  with_machine(() => {
    make_hold_of_three()
    io.copy_file("store/state/mart/catalog", "backup")
    _ = run_command(approve_hold)
    io.rename("store/lists", "archive")
    if each(false, true) {
      io.remove_tree("store/state")
    } else {
      io.copy_file("backup", "store/state/mart/catalog")
    }

    number = if io.exists("store/state") { 2 } else { 1 }
    for command in [approve_hold, "approve store mart 2026-12-01T05:00:00Z"] {
      expect run_command(command)
        == CommandResult { exit_code: 2, stderr: "pricewatch: {already_published(number)}\n" }
    }

    expect not io.exists("store/lists")
  })
}

// Leaves an upload in the inbox that adds, changes, removes and doubts a product.
fn queue_busy_upload() {
  _ = upload(feed_of("A 김 5000, B 쌀 30000, C 배 9000"))
  _ = upload(feed_of("A 김 5000, B 쌀 30000"))
  write_file("inbox/mart.tsv", feed_of("A 김 5100, B 쌀 300, D 감 700"))
}

test "whatever fails, an upload is accepted whole or not at all" with scenarios {
  with_machine(() => {
    queue_busy_upload()
    check_all_or_nothing("once inbox store", reads: reads)
  })
}

test "whatever fails, a list that the portal has seen stays as it is" with scenarios {
  with_machine(() => {
    queue_busy_upload()
    simulate(() => { _ = run_command("once inbox store") })
    seen = read_file("store/lists/mart/00000002.tsv")

    // The interrupted upload is gone by the time of the next run.
    expect upload(feed_of("A 김 5200, B 쌀 30000")).exit_code == 0
    power_loss()

    if seen is not none { expect read_file("store/lists/mart/00000002.tsv") == seen }
    catalog = run_command("catalog store mart")
    expect catalog.stdout.contains("A\t5200") and run_command("replay store/lists/mart") == catalog
  })
}

test "whatever fails, the next start gives the portal what was accepted" with scenarios {
  with_machine(() => {
    queue_busy_upload()
    simulate(() => { _ = run_command("once inbox store") })

    // The merchant may never upload again.
    write_file("empty/.keep", "")
    expect run_command("once empty store") == CommandResult {}
    expect run_command("replay store/lists/mart") == run_command("catalog store mart")
  })
}

test "two commands at once act as if one ran after the other" with scenarios {
  second = each("once inbox store", "catalog store mart", "replay store/lists/mart")
  with_machine(() => {
    queue_busy_upload()
    check_concurrent("once inbox store", second, reads: reads, busy: ["another pricewatch"])
  })
}

test "any command's report lines go to standard error if they can't be printed" with scenarios {
  (command, lines, exit_code) = each(
    ("once inbox store", 2, some(2)),
    ("watch inbox store", 2, none),
    (approve_hold, 1, some(2)),
  )
  with_machine(() => {
    make_hold_of_three()
    write_file("inbox/bad.tsv", "")
    for merchant in ["one", "two"] { write_file("inbox/{merchant}.tsv", feed_of("A 김 5000")) }
    running = start_command(command)
    running.close_output()
    wait(11s)
    expect running.stderr().count(" 0 in doubt (couldn't write to standard output: ") == lines
    expect running.exit_code() == exit_code
  })
}
