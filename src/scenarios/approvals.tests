// Approvals, including those that are interrupted or meet another command.
import sim
import server/scenarios {
  CommandResult, check_all_or_nothing, check_concurrent, power_loss, read_file, read_file_bytes,
  run_command, set_disk_fault, start_command, wait, write_file,
}
import ../main {
  approve_hold, broken_rows, changes_in, feed_of, has_list, holds_header, make_hold_of_three,
  most_calls, reads, upload, with_machine,
}

test "an approval that has nothing to carry out says so, and changes nothing" with scenarios {
  with_machine(() => {
    make_hold_of_three()
    expect run_command("{approve_hold} --only missing --memory 1").stdout.ends_with(", 2 held\n")
    expect changes_in(2) == ["remove A 5000"]

    saved = read_file_bytes("store/state/mart/catalog")
    expect run_command("{approve_hold} --only missing") == CommandResult {
      exit_code: 2,
      stderr: "pricewatch: there's nothing to carry out in the hold of 2026-12-01T02:00:00Z\n",
    }

    for command in [
      approve_hold.replace("00Z", "00.000001Z"),
      approve_hold.replace("Z", ""),
      approve_hold.replace("mart", "nobody"),
      "{approve_hold} --only both",
    ] {
      expect run_command(command) is CommandResult { exit_code: 2, stdout: "", .. }
    }

    expect read_file_bytes("store/state/mart/catalog") == saved and not has_list(3)
    expect read_file("store/locks/nobody") is none
  })
}

test "a drop whose new code has been taken stays held, and the others go ahead" with scenarios {
  with_machine(() => {
    make_hold_of_three()
    _ = upload(feed_of("Z 밤 800, B 쌀 310", hour: 12, closing: :missing))
    expect run_command("{approve_hold} --only drops").stdout.ends_with(", 2 held\n")
    expect changes_in(3) == ["change B 30000 B 300 쌀"]
    expect run_command("{approve_hold} --only drops").exit_code == 2
    expect run_command("holds store").stdout
      == "{holds_header}mart\t2026-12-01T02:00:00.000Z\t1\t1\t5\n"
  })
}

test "whatever fails, an approval happens wholly or not at all" with scenarios {
  with_machine(() => {
    make_hold_of_three()
    check_all_or_nothing(approve_hold, reads: reads)
  })
}

test "whatever fails, approving again gives the portal that list once" with scenarios {
  with_machine(() => {
    make_hold_of_three()
    simulate(() => { _ = run_command(approve_hold) })
    _ = run_command(approve_hold)
    power_loss()
    expect changes_in(2).size == 3 and not has_list(3)
    expect run_command("replay store/lists/mart") == run_command("catalog store mart")
  })
}

test "wherever an approval is killed, a running watcher gives the portal what it saved"
    with scenarios {
  operation = each(1..=most_calls)
  with_machine(() => {
    make_hold_of_three()
    watching = start_command("watch inbox store")
    wait(11s)
    (_, killed) = sim.pause_at_file_operation(
      operation,
      1s,
      () => run_command(approve_hold),
      caller => sim.kill(caller),
    )
    if operation == most_calls { expect killed is none }

    wait(61s)
    expect watching.exit_code() is none and watching.stderr() == ""
    expect run_command("replay store/lists/mart") == run_command("catalog store mart")
  })
}

test "an approval and an upload or another approval take turns" with scenarios {
  other = each("once inbox store --settle 100ms", "{approve_hold} --only drops", "holds store")
  (first, second) = each((approve_hold, other[..]), (other[..], approve_hold))
  with_machine(() => {
    make_hold_of_three()
    write_file("inbox/mart.tsv", feed_of("A 김 5100, {broken_rows}", hour: 12))
    check_concurrent(first, second, reads: reads + ["replay store/lists/mart"])
  })
}

test "an upload that waits for an approval doesn't stop other merchants" with scenarios {
  (command, exit_code) = each(("once", some(0)), ("watch", none))
  with_machine(() => {
    make_hold_of_three()
    set_disk_fault(:stalled("store/lists/mart"))
    approving_run = start_command(approve_hold)
    wait(1s)

    for merchant in ["mart", "other"] {
      write_file("inbox/{merchant}.tsv", feed_of("N 밤 100, {broken_rows}", hour: 12))
    }

    running = start_command("{command} inbox store")
    wait(15s)
    expect running.stdout().starts_with("\"other\": list 1") and running.exit_code() is none
    expect approving_run.exit_code() is none

    set_disk_fault(:ok)
    wait(1s)
    expect approving_run.exit_code() == 0 and changes_in(2).size == 3
    expect running.exit_code() == exit_code and running.stderr() == ""
    expect changes_in(3) == ["add N 100 밤"]
  })
}
