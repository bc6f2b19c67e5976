// Which losses are held, and how they're shown.
import time
import server/scenarios {
  CommandResult, read_file, read_file_bytes, run_command, start_command, wait, write_file,
}
import ../main {
  changes_in, doubts_header, feed_of, hold_line, holds_header, refused_because, report_line, upload,
  with_machine,
}

test "losses are held from --hold-from on, if they're more than --max-loss" with scenarios {
  command = each("once", "watch")
  (options, accepted, lost, is_held) = each(
    ("", 99, 20, true),
    ("", 100, 20, false),
    ("", 19, 19, false),
    (" --hold-from 1", 4, 1, true),
    (" --max-loss 0", 100, 20, true),
    (" --max-loss 100", 20, 20, false),
  )
  with_machine(() => {
    rows = List.filled_by(accepted, n => "P{n} 김{n} 5000")
    broken = (rows[lost..] + ["P0 김0 50"]).join(", ")
    _ = upload(feed_of(rows.join(", ")))
    _ = upload(feed_of(broken))

    // A product that this upload adds doesn't count as accepted before it.
    hold = time.format(Clock.now())
    write_file("inbox/mart.tsv", feed_of("{broken}, N 쌀 100"))
    running = start_command("{command} inbox store{options}")
    wait(11s)
    if is_held {
      expect running.stdout().ends_with(" {accepted + 1} accepted, {lost} in doubt, {lost} held\n")
      expect running.stderr() == hold_line(hold, lost)
      expect changes_in(2) == ["add N 100 쌀"]
    } else {
      expect running.stdout().ends_with(" accepted, 0 in doubt\n") and running.stderr() == ""
      expect changes_in(2).size == lost + 1
    }
  })
}

test "a large wrong feed's own additions don't keep the real shop from being held" with scenarios {
  with_machine(() => {
    real = "A 김 5000, B 쌀 30000"
    five = "C 감 10000, D 배 10000, E 귤 10000, F 밤 10000, G 콩 10000"
    wrong = "{five}, H 무 10000, I 파 10000, J 꿀 10000"
    reordered = wrong.split(',').list().reversed().join(",")
    mended = "{real}, {five}, H 무 10000"
    waiting = report_line(accepted: 10, doubted: 2)
    uploads: List<(Text, Text)> = [
      (feed_of(real, hour: 9), report_line(list: 1, added: 2, accepted: 2)),
      (feed_of(wrong, hour: 10), report_line(list: 2, added: 8, accepted: 10, doubted: 2)),
      (feed_of(reordered, hour: 10), waiting),
      (feed_of(five, hour: 11, closing: :missing), waiting),
      (feed_of(wrong, hour: 12), report_line(accepted: 10, doubted: 2, held: 2)),
      (feed_of(mended, hour: 13), waiting),
      (feed_of(mended, hour: 14), report_line(list: 3, removed: 2, accepted: 8)),
    ]

    for (text, report) in uploads {
      ended = upload(text, "--hold-from 2")
      expect ended.exit_code == 0 and ended.stdout == report
    }
  })
}

test "holds shows every merchant whose catalog can be read, until its feed is mended"
    with scenarios {
  with_machine(() => {
    expect run_command("holds store")
      == CommandResult { exit_code: 2, stderr: "pricewatch: \"store\": no such file or folder\n" }
    _ = run_command("once inbox store")
    expect run_command("holds store") == CommandResult { stdout: holds_header }

    // B is held before A is, so the catalog has the later hold first.
    full = "A 김 5000, B 감 700"
    for (hour, rows) in [(9, full[..]), (10, "A 김 5000"), (11, "A 김 50"), (12, "A 김 50")] {
      text = feed_of(rows, hour, closing: :short).trim_end()
      for merchant in ["한빛", "Z\tZ"] { write_file("inbox/{merchant}.tsv", text) }
      _ = upload(text, "--hold-from 1")
    }

    [first, mart, last] = ["Z\u{fffd}Z", "mart", "한빛"].map(name => {
      "{name}\t2026-12-01T02:00:00.000Z\t1\t0\t2\n{name}\t2026-12-01T03:00:00.000Z\t0\t1\t2\n"
    }) else panic("there are three")

    expect run_command("holds store")
      == CommandResult { stdout: "{holds_header}{first}{mart}{last}" }

    saved = read_file_bytes("store/state/mart/catalog") else panic("it was accepted")
    write_file("store/state/mart/catalog", saved[..each(0, saved.size - 1)])
    expect run_command("holds store") == CommandResult {
      exit_code: 2,
      stdout: "{holds_header}{first}{last}",
      stderr: "\"mart\": \"store/state/mart/catalog\" is damaged\n",
    }

    write_file("store/state/mart/catalog", saved)
    expect upload(feed_of(full, hour: 13, closing: :written("#end 2")))
      == CommandResult { stdout: report_line(accepted: 2) }
    expect run_command("holds store") == CommandResult { stdout: "{holds_header}{first}{last}" }
  })
}

test "a broken export's losses wait in their holds until one is approved" with scenarios {
  with_machine(() => {
    steady = "H 무 10000, I 파 10000, J 꿀 10000"
    full =
      "A 김 10000, B 감 10000, C 쌀 10000, D 배 10000, E 귤 10000, F 밤 10000, G 콩 10000, {steady}"
    expect upload(feed_of(full, hour: 9), "--hold-from 3")
      == CommandResult { stdout: report_line(list: 1, added: 10, accepted: 10) }

    broken = "C 쌀 100, Z 배 100, E 귤 100, F 밤 10000, G 콩 10000, {steady}"
    expect upload(feed_of(broken, hour: 10), "--hold-from 3")
      == CommandResult { stdout: report_line(accepted: 10, doubted: 5) }

    rest = "F 밤 9000, {steady}, K 잣 10000"
    repeated = "C 쌀 105, Z 배 100, E 귤 100, {rest}"
    expect upload(feed_of(repeated, hour: 11), "--hold-from 3") == CommandResult {
      stdout: report_line(list: 2, added: 1, changed: 1, accepted: 11, doubted: 6, held: 5),
      stderr: hold_line("2026-12-01T02:00:00.000Z", 5),
    }

    moved = "A 김 10000, C 쌀 110, Z 배 100"
    expect upload(feed_of("{moved}, E 귤 10, {rest}", hour: 12), "--hold-from 3") == CommandResult {
      stdout: report_line(list: 3, removed: 1, accepted: 10, doubted: 4, held: 3),
    }

    last = feed_of("{moved}, E 귤 11, {rest}", hour: 13)
    expect upload(last, "--hold-from 3 --max-loss 100") == CommandResult {
      stdout: report_line(accepted: 10, doubted: 4, held: 4),
      stderr: hold_line("2026-12-01T04:00:00.000Z", 1),
    }

    expect run_command("holds store") == CommandResult {
      stdout: "{holds_header}mart\t2026-12-01T02:00:00.000Z\t1\t2\t10\nmart\t2026-12-01T04:00:00.000Z\t0\t1\t10\n",
    }

    expect run_command("doubts store mart").stdout.lines()[1..4] == [
      "held-missing\t2026-12-01T02:00:00.000Z\t\tB\t10000\t감\t\t\t\t",
      "held-drop\t2026-12-01T02:00:00.000Z\t110\tC\t10000\t쌀\t\t\t\t",
      "held-drop\t2026-12-01T02:00:00.000Z\t100\tD\t10000\t배\t\t\t\t",
    ]

    expect run_command("approve store mart 2026-12-01T11:00:00+09:00") == CommandResult {
      stdout: report_line(
        list: 4,
        changed: 1,
        renumbered: 1,
        removed: 1,
        accepted: 9,
        doubted: 1,
        held: 1,
      ),
    }

    expect changes_in(4) == ["remove B 10000", "change C 10000 C 110 쌀", "change D 10000 Z 100 배"]
    expect run_command("doubts store mart") == CommandResult {
      stdout: "{doubts_header}held-drop\t2026-12-01T04:00:00.000Z\t11\tE\t10000\t귤\t\t\t\t\n",
    }

    // The last upload is still the last.
    expect read_file("store/lists/mart/00000004.tsv")
        ?.starts_with("#changes\t4\t2026-12-01T04:00:00.000Z\n")
      == true
    expect run_command("once inbox store") == CommandResult {}
    expect upload(last).stdout == report_line(accepted: 9, doubted: 1, held: 1)
    expect upload(feed_of(full, hour: 12))
      == refused_because("it was exported before the last one that was accepted")
  })
}
