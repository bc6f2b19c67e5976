// Approvals, including those that are interrupted or meet another command.
import sim
import server/scenarios {
  CommandResult, check_all_or_nothing, check_concurrent, power_loss, read_file, read_file_bytes,
  run_command, set_disk_fault, start_command, wait, write_file,
}
import ../main {
  Closing, approve_hold, broken_rows, changes_in, feed_of, has_list, hold_line, holds_header,
  make_hold_of_three, most_calls, reads, refused_because, report_line, upload, with_machine,
}
import ../products

test "approved drops go through, while held removals wait even if they sell out" with scenarios {
  options = "--settle 100ms --max-drop 30 --hold-from 2"
  columns = "link price option code name brand"
  with_machine(() => {
    for name in [".next.tsv", "notes.txt", "old/mart.tsv"] {
      write_file("inbox/{name}", "no feed\n")
    }

    full = "/a 10000 10매 A 김 한빛, /b 10000 5kg B 쌀 _, /c 10000 _ C 배 _, /d 10000 _ D 배 _, "
      + "/e 10000 _ E 감 _, /f 10000 _ F 귤 _"
    repeats = "/a 10000 10매 A 김 한빛, /g 500 _ G 밤 _, /g 600 _ G 밤 _"
    first = feed_of("{full}, {repeats}", hour: 9, columns: columns).replace("\n", "\r\n")
    expect upload("\u{feff}{first}", options) == CommandResult {
      stdout: report_line(list: 1, added: 6, accepted: 6),
      stderr: "\"mart\": codes whose rows disagree: 1\n",
    }

    low = "/a 7000 10매 A 김 한빛, /b 6999 5kg B 쌀 _, /y 10000 _ Y 배 _, /e2 10000 _ E 감 _, /f 100 _ F 귤 _"
    expect upload(feed_of(low, hour: 10, columns: columns), options) == CommandResult {
      stdout: report_line(list: 2, added: 1, changed: 2, accepted: 7, doubted: 4),
    }

    miscounted: Closing = :written("#end 6 2026-12-01T11:00:00+09:00\n")
    expect upload(feed_of(low, hour: 11, closing: miscounted, columns: columns), options)
      == CommandResult {
        stdout: report_line(accepted: 7, doubted: 4),
        stderr: "\"mart\": this upload removes and confirms nothing, because its closing line gives another number of rows\n",
      }

    reordered = low.split(',').list().reversed().join(",")
    expect upload(feed_of(reordered, hour: 11, columns: columns), options) == CommandResult {
      stdout: report_line(accepted: 7, doubted: 4, held: 4),
      stderr: hold_line("2026-12-01T02:00:00.000Z", 4),
    }

    expect run_command("{approve_hold} --only drops") == CommandResult {
      stdout: report_line(list: 3, changed: 2, accepted: 7, doubted: 2, held: 2),
    }

    sold_out = feed_of("{low}, /c 품절 _ C 배 _, /d 품절 _ D 배 _", hour: 12, columns: columns)
    expect upload(sold_out, options)
      == CommandResult { stdout: report_line(accepted: 7, doubted: 2, held: 2) }
    expect upload(feed_of(full, hour: 9, columns: columns), options)
      == refused_because("it was exported before the last one that was accepted")
    expect run_command("replay store/lists/mart") == CommandResult {
      stdout: """
        {products.columns}
        A\t7000\t김\t한빛\t\t10매\t/a
        B\t6999\t쌀\t\t\t5kg\t/b
        C\t10000\t배\t\t\t\t/c
        D\t10000\t배\t\t\t\t/d
        E\t10000\t감\t\t\t\t/e2
        F\t100\t귤\t\t\t\t/f
        Y\t10000\t배\t\t\t\t/y

        """,
    }
  })
}

test "an approval that has nothing to carry out says so, and changes nothing" with scenarios {
  with_machine(() => {
    make_hold_of_three()
    expect run_command("{approve_hold} --only missing --memory 1").stdout.ends_with(", 2 held\n")
    expect changes_in(2) == ["remove A 5000"]

    saved = read_file_bytes("store/state/mart/catalog")
    expect run_command("{approve_hold} --only missing") == CommandResult {
      exit_code: 2,
      stderr: "pricewatch: there's nothing to carry out in the hold of 2026-12-01T02:00:00Z\n",
    }

    for command in [
      approve_hold.replace("00Z", "00.000001Z"),
      approve_hold.replace("Z", ""),
      approve_hold.replace("mart", "nobody"),
      "{approve_hold} --only both",
    ] {
      expect run_command(command) is CommandResult { exit_code: 2, stdout: "", .. }
    }

    expect read_file_bytes("store/state/mart/catalog") == saved and not has_list(3)
    expect read_file("store/locks/nobody") is none
  })
}

test "a drop whose new code has been taken stays held, and the others go ahead" with scenarios {
  with_machine(() => {
    make_hold_of_three()
    _ = upload(feed_of("Z 밤 800, B 쌀 310", hour: 12, closing: :missing))
    expect run_command("{approve_hold} --only drops").stdout.ends_with(", 2 held\n")
    expect changes_in(3) == ["change B 30000 B 300 쌀"]
    expect run_command("{approve_hold} --only drops").exit_code == 2
    expect run_command("holds store").stdout
      == "{holds_header}mart\t2026-12-01T02:00:00.000Z\t1\t1\t5\n"
  })
}

test "whatever fails, an approval happens wholly or not at all" with scenarios {
  with_machine(() => {
    make_hold_of_three()
    check_all_or_nothing(approve_hold, reads: reads)
  })
}

test "whatever fails, approving again gives the portal that list once" with scenarios {
  with_machine(() => {
    make_hold_of_three()
    simulate(() => { _ = run_command(approve_hold) })
    _ = run_command(approve_hold)
    power_loss()
    expect changes_in(2).size == 3 and not has_list(3)
    expect run_command("replay store/lists/mart") == run_command("catalog store mart")
  })
}

test "wherever an approval is killed, a running watcher gives the portal what it saved"
    with scenarios {
  operation = each(1..=most_calls)
  with_machine(() => {
    make_hold_of_three()
    watching = start_command("watch inbox store")
    wait(11s)
    (_, killed) = sim.pause_at_file_operation(
      operation,
      1s,
      () => run_command(approve_hold),
      caller => sim.kill(caller),
    )
    if operation == most_calls { expect killed is none }

    wait(61s)
    expect watching.exit_code() is none and watching.stderr() == ""
    expect run_command("replay store/lists/mart") == run_command("catalog store mart")
  })
}

test "an approval and an upload or another approval take turns" with scenarios {
  other = each("once inbox store --settle 100ms", "{approve_hold} --only drops", "holds store")
  (first, second) = each((approve_hold, other[..]), (other[..], approve_hold))
  with_machine(() => {
    make_hold_of_three()
    write_file("inbox/mart.tsv", feed_of("A 김 5100, {broken_rows}", hour: 12))
    check_concurrent(first, second, reads: reads + ["replay store/lists/mart"])
  })
}

test "an upload that waits for an approval doesn't stop other merchants" with scenarios {
  (command, exit_code) = each(("once", some(0)), ("watch", none))
  with_machine(() => {
    make_hold_of_three()
    set_disk_fault(:stalled("store/lists/mart"))
    approving_run = start_command(approve_hold)
    wait(1s)

    for merchant in ["mart", "other"] {
      write_file("inbox/{merchant}.tsv", feed_of("N 밤 100, {broken_rows}", hour: 12))
    }

    running = start_command("{command} inbox store")
    wait(15s)
    expect running.stdout().starts_with("\"other\": list 1") and running.exit_code() is none
    expect approving_run.exit_code() is none

    set_disk_fault(:ok)
    wait(1s)
    expect approving_run.exit_code() == 0 and changes_in(2).size == 3
    expect running.exit_code() == exit_code and running.stderr() == ""
    expect changes_in(3) == ["add N 100 밤"]
  })
}
