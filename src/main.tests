// These tests run the real main on a simulated machine.
import io
import sim
import time
import server/scenarios {
  CommandResult, check_all_or_nothing, check_concurrent, main_host, power_loss, read_file,
  read_file_bytes, remove_file, run_command, set_disk_fault, start_command, wait, write_file,
}

pub fn with_machine(scene: fn()) {
  scenarios.run(main, autostart: false, files: [("inbox/.keep", "")], scene)
}

pub type Closing = long | short | missing | written(Text)

// Returns a feed of rows such as "A 김 5000, B 쌀 30000". It's exported now, or else at that hour
// of one morning in Korea.
pub fn feed_of(
  rows: Str,
  hour: Int? = none,
  closing: Closing = :long,
  columns: Str = "code name price",
) -> Text {
  exported = hour.map(at => "2026-12-01T{at.zero_pad(2)}:00:00+09:00") else time.format(Clock.now())
  lines = rows.split(',').filter(row => not row.is_empty()).map(row => "{row.trim()}\n")
  closing_line = match closing {
    :long => "#end {lines.size} {exported}\n"
    :short => "#end {lines.size}\n"
    :missing => ""
    :written(line) => line
  }

  "#feed {exported}\n{columns}\n{lines.join("")}{closing_line}".replace(" ", "\t")
}

pub fn upload(text: Str, options: Str = "") -> CommandResult {
  write_file("inbox/mart.tsv", text)
  run_command("once inbox store {options}".trim())
}

pub fn changes_in(number: Int) -> List<Text> {
  text = read_file("store/lists/mart/{number.zero_pad(8)}.tsv") else panic("no list {number}")
  lines = text.lines()
  lines[2..lines.size - 1].map(line => line.words().list().join(" "))
}

pub fn has_list(number: Int) -> Bool {
  read_file("store/lists/mart/{number.zero_pad(8)}.tsv") is not none
}

// Returns the line that an accepted upload or an approval prints.
pub fn report_line(
  list: Int? = none,
  added: Int = 0,
  changed: Int = 0,
  renumbered: Int = 0,
  removed: Int = 0,
  accepted: Int = 0,
  doubted: Int = 0,
  held: Int = 0,
  merchant: Str = "mart",
) -> Text {
  changes = "{added} added, {changed} changed, {renumbered} renumbered, {removed} removed"
  made = list.map(number => "list {number} ({changes})") else "no changes"
  ending = if held > 0 { ", {held} held" } else { "" }
  "\"{merchant}\": {made}, {accepted} accepted, {doubted} in doubt{ending}\n"
}

pub fn hold_line(hold: Str, held: Int) -> Text {
  "\"mart\": new hold {hold}: {held} held until approved\n"
}

const left_for_next_run = "\"mart\": left for the next run\n"

pub fn refused_because(reason: Str) -> CommandResult {
  CommandResult { exit_code: 1, stderr: "\"mart\": refused, because {reason}\n" }
}

fn failed_because(reason: Str) -> CommandResult {
  CommandResult { exit_code: 1, stderr: "\"mart\": failed: {reason}\n{left_for_next_run}" }
}

fn already_published(number: Int) -> Text {
  "list {number} is already published, but the catalog is older"
}

pub const doubts_header = "doubt\tsince\tnew_price\t{products.columns}\n"
const holds_header = "merchant\thold\tmissing\tdrops\taccepted\n"

fn has_hold() -> Bool { run_command("holds store").stdout != holds_header }

// One upload and one scan make fewer calls to the disk than this.
const most_calls = 220

// The commands that show what a store has accepted.
const reads: List<Text> = ["catalog store mart", "doubts store mart"]

const broken_rows = "B 쌀 300, Z 배 90, D 감 700"
pub const approve_hold = "approve store mart 2026-12-01T02:00:00Z"

// Makes the hold that `approve_hold` names. It has A's removal, B's drop, and C's drop under the
// new code Z.
pub fn make_hold_of_three() {
  _ = upload(feed_of("A 김 5000, B 쌀 30000, C 배 9000, D 감 700", hour: 9))
  for hour in [10, 11] { _ = upload(feed_of(broken_rows, hour), "--hold-from 3") }
}

test "a command that can't start exits with 2" with scenarios {
  with_machine(() => {
    expect run_command("once nowhere store")
      == CommandResult { exit_code: 2, stderr: "pricewatch: \"nowhere\": no such file or folder\n" }
    expect run_command("catalog store mart") == CommandResult {
      exit_code: 2,
      stderr: "pricewatch: no upload has been accepted from mart\n",
    }

    expect run_command("once inbox store --max-drop 101").exit_code == 2
    expect run_command("once inbox store --hold-from 0").exit_code == 2
    expect run_command("once inbox store --max-loss 101").exit_code == 2
    expect run_command("once inbox store --settle 0s").exit_code == 2
  })
}

test "a file that's still changing is left for the next run" with scenarios {
  with_machine(() => {
    text = feed_of("A 김 5")
    write_file("inbox/mart.tsv", text.cut_text("#end").0)
    run = start_command("once inbox store")
    wait(9s)
    write_file("inbox/mart.tsv", text)
    expect run.wait_for_exit(1m) == 0 and run.stdout() == ""
    expect run.stderr() == left_for_next_run
  })
}

test "the watcher takes an upload once it has settled, and only once" with scenarios {
  with_machine(() => {
    watching = start_command("watch inbox store")
    wait(1s)
    text = feed_of("A 김 5000, B 쌀 30000")
    for size in [40, 60, text.size] {
      write_file("inbox/mart.tsv", text.bytes[..size])
      wait(9s)
      expect not has_list(1)
    }

    wait(2s)
    expect changes_in(1) == ["add A 5000 김", "add B 30000 쌀"]

    write_file("inbox/mart.tsv", feed_of("A 김 5000"))
    wait(1h)
    expect not has_list(2) and watching.stdout().lines().size == 2

    write_file("inbox/mart.tsv", feed_of("A 김 5000"))
    wait(11s)
    expect changes_in(2) == ["remove B 30000"]
  })
}

const open_for_writing = "\"mart\": waiting, because its file is open for writing\n"

test "a file that's open for writing is left for the next run, with the reason" with scenarios {
  with_machine(() => {
    _writer = io.open_to_write("inbox/mart.tsv")
    expect upload(feed_of("A 김 5000"))
      == CommandResult { stderr: "{open_for_writing}{left_for_next_run}" }
  })
}

// Each is followed by a pause, which is long enough for the file to settle unless it's a `hurry`.
type WriterStep = export | hurry | open | close | idle

test "each version that settles is taken, or else logged once" (steps: [WriterStep; 12])
    with scenarios {
  with_machine(() => {
    write_file("inbox/mart.tsv", feed_of("A 김 5000"))
    watching = start_command("watch inbox store")
    var writer: io.File? = none, is_taken = false, is_logged = false, reports = 0, waits = 0
    for step in steps {
      match step {
        :export | :hurry => {
          write_file("inbox/mart.tsv", feed_of("A 김 5000"))
          is_taken = false
          is_logged = false
        }
        :open => writer = io.open_to_write("inbox/mart.tsv")
        :close => writer = none
        :idle => wait(1m)
      }

      wait(if step is :hurry { 1s } else { 11s })
      if step is not :hurry and not is_taken {
        if writer is none { reports += 1 } else if not is_logged { waits += 1 }
        is_taken = writer is none
        is_logged = true
      }

      expect watching.stdout().lines().size == reports
      expect watching.stderr() == open_for_writing.repeat(waits)
    }
  })
}

test "an upload is tried again when the disk has room, but a refused one isn't" with scenarios {
  with_machine(() => {
    watching = start_command("watch inbox store")
    write_file("inbox/bad.tsv", "")
    write_file("inbox/mart.tsv", feed_of("A 김 5000"))
    wait(1s)
    set_disk_fault(:full)
    wait(5m)
    expect not has_list(1) and watching.stderr().contains("\"mart\": failed")

    set_disk_fault(:ok)
    wait(61s)
    expect has_list(1) and watching.stderr().count("refused") == 1
  })
}

test "a file that can't be looked at doesn't stop other merchants' uploads" with scenarios {
  (command, exit_code) = each(("once", some(1)), ("watch", none))
  with_machine(() => {
    write_file("inbox/bad.tsv", feed_of("A 김 5000"))
    write_file("inbox/mart.tsv", feed_of("A 김 5000"))
    main_host().edit_disk(disk => { disk.denied = ["inbox/bad.tsv"] })
    running = start_command("{command} inbox store")
    wait(11s)
    expect has_list(1) and running.exit_code() == exit_code
    expect running.stderr().starts_with("\"bad\": failed")
  })
}

test "whichever call to the disk fails, the watcher goes on and catches up" with scenarios {
  passing = each(0..=most_calls)
  with_machine(() => {
    watching = start_command("watch inbox store")
    wait(1s)
    write_file("inbox/mart.tsv", feed_of("A 김 5000"))
    main_host().edit_disk(disk => { disk.failing_calls = [passing] })
    wait(61s)  // This takes in the upload, and a scan.

    // The last choice meets no fault, which shows that every call has had its turn.
    unused = main_host().edit_disk(disk => replace(edit disk.failing_calls, []))
    if passing == most_calls { expect not unused.is_empty() }

    wait(2m)
    expect watching.exit_code() is none and not watching.stderr().contains("refused")
    expect changes_in(1) == ["add A 5000 김"] and not has_list(2)
  })
}

test "a list that can't be published at the start is tried again" with scenarios {
  with_machine(() => {
    _ = upload(feed_of("A 김 5000"))
    remove_file("inbox/mart.tsv")

    // This is what a kill leaves, just after the catalog is saved.
    published = "store/lists/mart/00000001.tsv"
    write_file("store/state/mart/00000001.tsv", read_file(published) else panic("it was accepted"))
    remove_file(published)

    main_host().edit_disk(disk => { disk.denied = ["store/lists/mart"] })
    watching = start_command("watch inbox store")
    wait(1s)
    expect watching.stderr().contains("denied") and not has_list(1)

    main_host().edit_disk(disk => disk.denied.clear())
    wait(61s)
    expect has_list(1)
  })
}

test "whichever fails, the portal gets what was accepted, even if its file is gone" with scenarios {
  passing = each(0..most_calls)
  with_machine(() => {
    _ = upload(feed_of("A 김 5000"))
    _ = start_command("watch inbox store")
    wait(1s)
    write_file("inbox/mart.tsv", feed_of("A 김 5100"))
    main_host().edit_disk(disk => { disk.failing_calls = [passing] })
    wait(11s)
    main_host().edit_disk(disk => disk.failing_calls.clear())
    remove_file("inbox/mart.tsv")

    wait(61s)
    expect run_command("replay store/lists/mart") == run_command("catalog store mart")
  })
}

test "only one program writes to a store" with scenarios {
  with_machine(() => {
    _ = start_command("watch inbox store")
    wait(1s)
    expect run_command("once inbox store") == CommandResult {
      exit_code: 2,
      stderr: "pricewatch: another pricewatch is using this store\n",
    }
  })
}

test "a store that was tampered with is reported, and its lists stay as they are" with scenarios {
  with_machine(() => {
    _ = upload(feed_of("A 김 5000"))
    backup = read_file_bytes("store/state/mart/catalog") else panic("it was accepted")
    _ = upload(feed_of("A 김 5100"))

    current = read_file_bytes("store/state/mart/catalog") else panic("it was accepted")
    write_file("store/state/mart/catalog", current[..current.size - 1])
    expect upload(feed_of("A 김 5200")) == failed_because("\"store/state/mart/catalog\" is damaged")

    // The old catalog has 5000, but the portal doesn't, so even that isn't "no changes".
    write_file("store/state/mart/catalog", backup)
    for price in [5200, 5000] {
      expect upload(feed_of("A 김 {price}")) == failed_because(already_published(2))
    }

    expect changes_in(2) == ["change A 5000 A 5100 김"] and not has_list(3)
  })
}

test "a restored catalog doesn't reuse the number of a list that was archived" with scenarios {
  with_machine(() => {
    _ = upload(feed_of("A 김 5000"))
    io.copy_file("store/state/mart/catalog", "backup")
    _ = upload(feed_of("A 김 5000, B 쌀 30000"))
    io.copy_file("store/state/mart/catalog", "current")
    io.rename("store/lists", "archive")

    io.copy_file("backup", "store/state/mart/catalog")
    expect upload(feed_of("A 김 4000")) == failed_because(already_published(2))
    expect not has_list(2)

    io.copy_file("current", "store/state/mart/catalog")
    expect run_command("once inbox store").exit_code == 0
    expect changes_in(3) == ["change A 5000 A 4000 김"]
  })
}

test "a lost catalog doesn't start again while any list remains, and others go on" with scenarios {
  with_machine(() => {
    write_file(
      "store/lists/mart/00000003.tsv",
      "#changes\t3\t2026-12-01T02:00:00.000Z\naction\told_code\told_price\t{products.columns}\n"
        + "change\tA\t5100\tA\t5000\t김\t\t\t\t\n#end\t1\n",
    )

    text = feed_of("A 김 4000", hour: 12)
    write_file("inbox/shop.tsv", text)
    expect upload(text) == CommandResult {
      ..failed_because(already_published(1)),
      stdout: report_line(list: 1, added: 1, accepted: 1, merchant: "shop"),
    }
  })
}

test "an approval says that the catalog is behind, whether or not that has the hold"
    with scenarios {
  with_machine(() => {
    make_hold_of_three()
    io.copy_file("store/state/mart/catalog", "backup")
    _ = run_command(approve_hold)
    io.rename("store/lists", "archive")
    if each(false, true) {
      io.remove_tree("store/state")
    } else {
      io.copy_file("backup", "store/state/mart/catalog")
    }

    number = if io.exists("store/state") { 2 } else { 1 }
    for command in [approve_hold, "approve store mart 2026-12-01T05:00:00Z"] {
      expect run_command(command)
        == CommandResult { exit_code: 2, stderr: "pricewatch: {already_published(number)}\n" }
    }

    expect not io.exists("store/lists")
  })
}

// Leaves an upload in the inbox that adds, changes, removes and doubts a product.
fn queue_busy_upload() {
  _ = upload(feed_of("A 김 5000, B 쌀 30000, C 배 9000"))
  _ = upload(feed_of("A 김 5000, B 쌀 30000"))
  write_file("inbox/mart.tsv", feed_of("A 김 5100, B 쌀 300, D 감 700"))
}

test "whatever fails, an upload is accepted whole or not at all" with scenarios {
  with_machine(() => {
    queue_busy_upload()
    check_all_or_nothing("once inbox store", reads: reads)
  })
}

test "whatever fails, a list that the portal has seen stays as it is" with scenarios {
  with_machine(() => {
    queue_busy_upload()
    simulate(() => { _ = run_command("once inbox store") })
    seen = read_file("store/lists/mart/00000002.tsv")

    // The interrupted upload is gone by the time of the next run.
    expect upload(feed_of("A 김 5200, B 쌀 30000")).exit_code == 0
    power_loss()

    if seen is not none { expect read_file("store/lists/mart/00000002.tsv") == seen }
    catalog = run_command("catalog store mart")
    expect catalog.stdout.contains("A\t5200") and run_command("replay store/lists/mart") == catalog
  })
}

test "whatever fails, the next start gives the portal what was accepted" with scenarios {
  with_machine(() => {
    queue_busy_upload()
    simulate(() => { _ = run_command("once inbox store") })

    // The merchant may never upload again.
    write_file("empty/.keep", "")
    expect run_command("once empty store") == CommandResult {}
    expect run_command("replay store/lists/mart") == run_command("catalog store mart")
  })
}

test "two commands at once act as if one ran after the other" with scenarios {
  second = each("once inbox store", "catalog store mart", "replay store/lists/mart")
  with_machine(() => {
    queue_busy_upload()
    check_concurrent("once inbox store", second, reads: reads, busy: ["another pricewatch"])
  })
}

test "losses are held from --hold-from on, if they're more than --max-loss" with scenarios {
  command = each("once", "watch")
  (options, accepted, lost, is_held) = each(
    ("", 99, 20, true),
    ("", 100, 20, false),
    ("", 19, 19, false),
    (" --hold-from 1", 4, 1, true),
    (" --max-loss 0", 100, 20, true),
    (" --max-loss 100", 20, 20, false),
  )
  with_machine(() => {
    rows = List.filled_by(accepted, n => "P{n} 김{n} 5000")
    broken = (rows[lost..] + ["P0 김0 50"]).join(", ")
    _ = upload(feed_of(rows.join(", ")))
    _ = upload(feed_of(broken))

    // A product that this upload adds doesn't count as accepted before it.
    hold = time.format(Clock.now())
    write_file("inbox/mart.tsv", feed_of("{broken}, N 쌀 100"))
    running = start_command("{command} inbox store{options}")
    wait(11s)
    if is_held {
      expect running.stdout().ends_with(" {accepted + 1} accepted, {lost} in doubt, {lost} held\n")
      expect running.stderr() == hold_line(hold, lost)
      expect changes_in(2) == ["add N 100 쌀"]
    } else {
      expect running.stdout().ends_with(" accepted, 0 in doubt\n") and running.stderr() == ""
      expect changes_in(2).size == lost + 1
    }
  })
}

test "holds shows every merchant whose catalog can be read, until its feed is mended"
    with scenarios {
  with_machine(() => {
    expect run_command("holds store")
      == CommandResult { exit_code: 2, stderr: "pricewatch: \"store\": no such file or folder\n" }
    _ = run_command("once inbox store")
    expect run_command("holds store") == CommandResult { stdout: holds_header }

    // B is held before A is, so the catalog has the later hold first.
    full = "A 김 5000, B 감 700"
    for (hour, rows) in [(9, full[..]), (10, "A 김 5000"), (11, "A 김 50"), (12, "A 김 50")] {
      text = feed_of(rows, hour, closing: :short).trim_end()
      for merchant in ["한빛", "Z\tZ"] { write_file("inbox/{merchant}.tsv", text) }
      _ = upload(text, "--hold-from 1")
    }

    [first, mart, last] = ["Z\u{fffd}Z", "mart", "한빛"].map(name => {
      "{name}\t2026-12-01T02:00:00.000Z\t1\t0\t2\n{name}\t2026-12-01T03:00:00.000Z\t0\t1\t2\n"
    }) else panic("there are three")

    expect run_command("holds store")
      == CommandResult { stdout: "{holds_header}{first}{mart}{last}" }

    saved = read_file_bytes("store/state/mart/catalog") else panic("it was accepted")
    write_file("store/state/mart/catalog", saved[..each(0, saved.size - 1)])
    expect run_command("holds store") == CommandResult {
      exit_code: 2,
      stdout: "{holds_header}{first}{last}",
      stderr: "\"mart\": \"store/state/mart/catalog\" is damaged\n",
    }

    write_file("store/state/mart/catalog", saved)
    expect upload(feed_of(full, hour: 13, closing: :written("#end 2")))
      == CommandResult { stdout: report_line(accepted: 2) }
    expect run_command("holds store") == CommandResult { stdout: "{holds_header}{first}{last}" }
  })
}

test "a broken export's losses wait in their holds until one is approved" with scenarios {
  with_machine(() => {
    steady = "H 무 10000, I 파 10000, J 꿀 10000"
    full =
      "A 김 10000, B 감 10000, C 쌀 10000, D 배 10000, E 귤 10000, F 밤 10000, G 콩 10000, {steady}"
    expect upload(feed_of(full, hour: 9), "--hold-from 3")
      == CommandResult { stdout: report_line(list: 1, added: 10, accepted: 10) }

    broken = "C 쌀 100, Z 배 100, E 귤 100, F 밤 10000, G 콩 10000, {steady}"
    expect upload(feed_of(broken, hour: 10), "--hold-from 3")
      == CommandResult { stdout: report_line(accepted: 10, doubted: 5) }

    rest = "F 밤 9000, {steady}, K 잣 10000"
    repeated = "C 쌀 105, Z 배 100, E 귤 100, {rest}"
    expect upload(feed_of(repeated, hour: 11), "--hold-from 3") == CommandResult {
      stdout: report_line(list: 2, added: 1, changed: 1, accepted: 11, doubted: 6, held: 5),
      stderr: hold_line("2026-12-01T02:00:00.000Z", 5),
    }

    moved = "A 김 10000, C 쌀 110, Z 배 100"
    expect upload(feed_of("{moved}, E 귤 10, {rest}", hour: 12), "--hold-from 3") == CommandResult {
      stdout: report_line(list: 3, removed: 1, accepted: 10, doubted: 4, held: 3),
    }

    last = feed_of("{moved}, E 귤 11, {rest}", hour: 13)
    expect upload(last, "--hold-from 3 --max-loss 100") == CommandResult {
      stdout: report_line(accepted: 10, doubted: 4, held: 4),
      stderr: hold_line("2026-12-01T04:00:00.000Z", 1),
    }

    expect run_command("holds store") == CommandResult {
      stdout: "{holds_header}mart\t2026-12-01T02:00:00.000Z\t1\t2\t10\nmart\t2026-12-01T04:00:00.000Z\t0\t1\t10\n",
    }

    expect run_command("doubts store mart").stdout.lines()[1..4] == [
      "held-missing\t2026-12-01T02:00:00.000Z\t\tB\t10000\t감\t\t\t\t",
      "held-drop\t2026-12-01T02:00:00.000Z\t110\tC\t10000\t쌀\t\t\t\t",
      "held-drop\t2026-12-01T02:00:00.000Z\t100\tD\t10000\t배\t\t\t\t",
    ]

    expect run_command("approve store mart 2026-12-01T11:00:00+09:00") == CommandResult {
      stdout: report_line(
        list: 4,
        changed: 1,
        renumbered: 1,
        removed: 1,
        accepted: 9,
        doubted: 1,
        held: 1,
      ),
    }

    expect changes_in(4) == ["remove B 10000", "change C 10000 C 110 쌀", "change D 10000 Z 100 배"]
    expect run_command("doubts store mart") == CommandResult {
      stdout: "{doubts_header}held-drop\t2026-12-01T04:00:00.000Z\t11\tE\t10000\t귤\t\t\t\t\n",
    }

    // The last upload is still the last.
    expect read_file("store/lists/mart/00000004.tsv")
        ?.starts_with("#changes\t4\t2026-12-01T04:00:00.000Z\n")
      == true
    expect run_command("once inbox store") == CommandResult {}
    expect upload(last).stdout == report_line(accepted: 9, doubted: 1, held: 1)
    expect upload(feed_of(full, hour: 12))
      == refused_because("it was exported before the last one that was accepted")
  })
}

test "a large wrong feed's own additions don't keep the real shop from being held" with scenarios {
  with_machine(() => {
    real = "A 김 5000, B 쌀 30000"
    five = "C 감 10000, D 배 10000, E 귤 10000, F 밤 10000, G 콩 10000"
    wrong = "{five}, H 무 10000, I 파 10000, J 꿀 10000"
    reordered = wrong.split(',').list().reversed().join(",")
    mended = "{real}, {five}, H 무 10000"
    waiting = report_line(accepted: 10, doubted: 2)
    uploads: List<(Text, Text)> = [
      (feed_of(real, hour: 9), report_line(list: 1, added: 2, accepted: 2)),
      (feed_of(wrong, hour: 10), report_line(list: 2, added: 8, accepted: 10, doubted: 2)),
      (feed_of(reordered, hour: 10), waiting),
      (feed_of(five, hour: 11, closing: :missing), waiting),
      (feed_of(wrong, hour: 12), report_line(accepted: 10, doubted: 2, held: 2)),
      (feed_of(mended, hour: 13), waiting),
      (feed_of(mended, hour: 14), report_line(list: 3, removed: 2, accepted: 8)),
    ]

    for (text, report) in uploads {
      ended = upload(text, "--hold-from 2")
      expect ended.exit_code == 0 and ended.stdout == report
    }
  })
}

const once_holding_any_loss = "once inbox store --hold-from 1"
const removal_is_held = hold_line("2026-12-01T02:00:00.000Z", 1)

// Leaves an upload in the inbox that confirms A's removal. It makes a list even if that's held,
// unless B's price is 30000.
fn queue_confirmed_removal(price: Int) {
  _ = upload(feed_of("A 김 5000, B 쌀 30000", hour: 9))
  _ = upload(feed_of("B 쌀 30000", hour: 10))
  write_file("inbox/mart.tsv", feed_of("B 쌀 {price}", hour: 11))
}

test "a hold whose list couldn't be published is logged by the next run" with scenarios {
  with_machine(() => {
    queue_confirmed_removal(31_000)
    main_host().edit_disk(disk => { disk.denied = ["store/lists/mart/00000002.tsv"] })
    expect run_command(once_holding_any_loss).exit_code == 1 and has_hold()

    main_host().edit_disk(disk => disk.denied.clear())
    expect run_command(once_holding_any_loss) == CommandResult { stderr: removal_is_held }
      and has_list(2)
    expect run_command(once_holding_any_loss) == CommandResult {}
  })
}

test "whatever fails, a hold is logged exactly if it's saved" with scenarios {
  price = each(30_000, 31_000)
  with_machine(() => {
    queue_confirmed_removal(price)
    var log = simulate(() => run_command(once_holding_any_loss)).stderr

    remove_file("inbox/mart.tsv")
    log += run_command(once_holding_any_loss).stderr
    expect log.contains(removal_is_held) == has_hold()
    expect run_command(once_holding_any_loss) == CommandResult {}
  })
}

test "wherever its upload is killed, a hold is logged, even if it then ends" with scenarios {
  operation = each(1..=most_calls)
  (price, is_approved) = each((30_000, true), (31_000, false))
  with_machine(() => {
    queue_confirmed_removal(price)
    (first, killed) = sim.pause_at_file_operation(
      operation,
      1s,
      () => run_command(once_holding_any_loss),
      caller => sim.kill(caller),
    )
    if operation == most_calls { expect killed is none }

    was_saved = has_hold()
    if is_approved { _ = run_command(approve_hold) }
    next = upload(feed_of("A 김 5000, B 쌀 30000", hour: 12))
    expect (first.stderr + next.stderr).contains(removal_is_held) == was_saved and not has_hold()
    if killed is none { expect first.stderr == removal_is_held and next.stderr == "" }
  })
}

test "whichever call to the disk fails, a running watcher's hold is logged" with scenarios {
  passing = each(0..=most_calls)
  with_machine(() => {
    queue_confirmed_removal(each(30_000, 31_000))
    watching = start_command("watch inbox store --hold-from 1")
    wait(1s)
    main_host().edit_disk(disk => { disk.failing_calls = [passing] })
    wait(11s)
    unused = main_host().edit_disk(disk => replace(edit disk.failing_calls, []))
    if passing == most_calls { expect not unused.is_empty() }

    wait(61s)
    log = watching.stderr()
    wait(2m)
    expect log.contains(removal_is_held) and watching.stderr() == log
  })
}

test "an approval that has nothing to carry out says so, and changes nothing" with scenarios {
  with_machine(() => {
    make_hold_of_three()
    expect run_command("{approve_hold} --only missing --memory 1").stdout.ends_with(", 2 held\n")
    expect changes_in(2) == ["remove A 5000"]

    saved = read_file_bytes("store/state/mart/catalog")
    expect run_command("{approve_hold} --only missing") == CommandResult {
      exit_code: 2,
      stderr: "pricewatch: there's nothing to carry out in the hold of 2026-12-01T02:00:00Z\n",
    }

    for command in [
      approve_hold.replace("00Z", "00.000001Z"),
      approve_hold.replace("Z", ""),
      approve_hold.replace("mart", "nobody"),
      "{approve_hold} --only both",
    ] {
      expect run_command(command) is CommandResult { exit_code: 2, stdout: "", .. }
    }

    expect read_file_bytes("store/state/mart/catalog") == saved and not has_list(3)
    expect read_file("store/locks/nobody") is none
  })
}

test "any command's report lines go to standard error if they can't be printed" with scenarios {
  (command, lines, exit_code) = each(
    ("once inbox store", 2, some(2)),
    ("watch inbox store", 2, none),
    (approve_hold, 1, some(2)),
  )
  with_machine(() => {
    make_hold_of_three()
    write_file("inbox/bad.tsv", "")
    for merchant in ["one", "two"] { write_file("inbox/{merchant}.tsv", feed_of("A 김 5000")) }
    running = start_command(command)
    running.close_output()
    wait(11s)
    expect running.stderr().count(" 0 in doubt (couldn't write to standard output: ") == lines
    expect running.exit_code() == exit_code
  })
}

test "a drop whose new code has been taken stays held, and the others go ahead" with scenarios {
  with_machine(() => {
    make_hold_of_three()
    _ = upload(feed_of("Z 밤 800, B 쌀 310", hour: 12, closing: :missing))
    expect run_command("{approve_hold} --only drops").stdout.ends_with(", 2 held\n")
    expect changes_in(3) == ["change B 30000 B 300 쌀"]
    expect run_command("{approve_hold} --only drops").exit_code == 2
    expect run_command("holds store").stdout
      == "{holds_header}mart\t2026-12-01T02:00:00.000Z\t1\t1\t5\n"
  })
}

test "whatever fails, an approval happens wholly or not at all" with scenarios {
  with_machine(() => {
    make_hold_of_three()
    check_all_or_nothing(approve_hold, reads: reads)
  })
}

test "whatever fails, approving again gives the portal that list once" with scenarios {
  with_machine(() => {
    make_hold_of_three()
    simulate(() => { _ = run_command(approve_hold) })
    _ = run_command(approve_hold)
    power_loss()
    expect changes_in(2).size == 3 and not has_list(3)
    expect run_command("replay store/lists/mart") == run_command("catalog store mart")
  })
}

test "wherever an approval is killed, a running watcher gives the portal what it saved"
    with scenarios {
  operation = each(1..=most_calls)
  with_machine(() => {
    make_hold_of_three()
    watching = start_command("watch inbox store")
    wait(11s)
    (_, killed) = sim.pause_at_file_operation(
      operation,
      1s,
      () => run_command(approve_hold),
      caller => sim.kill(caller),
    )
    if operation == most_calls { expect killed is none }

    wait(61s)
    expect watching.exit_code() is none and watching.stderr() == ""
    expect run_command("replay store/lists/mart") == run_command("catalog store mart")
  })
}

test "an approval and an upload or another approval take turns" with scenarios {
  other = each("once inbox store --settle 100ms", "{approve_hold} --only drops", "holds store")
  (first, second) = each((approve_hold, other[..]), (other[..], approve_hold))
  with_machine(() => {
    make_hold_of_three()
    write_file("inbox/mart.tsv", feed_of("A 김 5100, {broken_rows}", hour: 12))
    check_concurrent(first, second, reads: reads + ["replay store/lists/mart"])
  })
}

test "an upload that waits for an approval doesn't stop other merchants" with scenarios {
  (command, exit_code) = each(("once", some(0)), ("watch", none))
  with_machine(() => {
    make_hold_of_three()
    set_disk_fault(:stalled("store/lists/mart"))
    approving_run = start_command(approve_hold)
    wait(1s)

    for merchant in ["mart", "other"] {
      write_file("inbox/{merchant}.tsv", feed_of("N 밤 100, {broken_rows}", hour: 12))
    }

    running = start_command("{command} inbox store")
    wait(15s)
    expect running.stdout().starts_with("\"other\": list 1") and running.exit_code() is none
    expect approving_run.exit_code() is none

    set_disk_fault(:ok)
    wait(1s)
    expect approving_run.exit_code() == 0 and changes_in(2).size == 3
    expect running.exit_code() == exit_code and running.stderr() == ""
    expect changes_in(3) == ["add N 100 밤"]
  })
}
