// A hold that's saved is logged, whatever interrupts its upload.
import sim
import server/scenarios {
  CommandResult, main_host, remove_file, run_command, start_command, wait, write_file,
}
import ../main {
  approve_hold, feed_of, has_list, hold_line, holds_header, most_calls, upload, with_machine,
}

const once_holding_any_loss = "once inbox store --hold-from 1"
const removal_is_held = hold_line("2026-12-01T02:00:00.000Z", 1)

// Leaves an upload in the inbox that confirms A's removal. It makes a list even if that's held,
// unless B's price is 30000.
fn queue_confirmed_removal(price: Int) {
  _ = upload(feed_of("A 김 5000, B 쌀 30000", hour: 9))
  _ = upload(feed_of("B 쌀 30000", hour: 10))
  write_file("inbox/mart.tsv", feed_of("B 쌀 {price}", hour: 11))
}

fn has_hold() -> Bool { run_command("holds store").stdout != holds_header }

test "a hold whose list couldn't be published is logged by the next run" with scenarios {
  with_machine(() => {
    queue_confirmed_removal(31_000)
    main_host().edit_disk(disk => { disk.denied = ["store/lists/mart/00000002.tsv"] })
    expect run_command(once_holding_any_loss).exit_code == 1 and has_hold()

    main_host().edit_disk(disk => disk.denied.clear())
    expect run_command(once_holding_any_loss) == CommandResult { stderr: removal_is_held }
      and has_list(2)
    expect run_command(once_holding_any_loss) == CommandResult {}
  })
}

test "whatever fails, a hold is logged exactly if it's saved" with scenarios {
  price = each(30_000, 31_000)
  with_machine(() => {
    queue_confirmed_removal(price)
    var log = simulate(() => run_command(once_holding_any_loss)).stderr

    remove_file("inbox/mart.tsv")
    log += run_command(once_holding_any_loss).stderr
    expect log.contains(removal_is_held) == has_hold()
    expect run_command(once_holding_any_loss) == CommandResult {}
  })
}

test "wherever its upload is killed, a hold is logged, even if it then ends" with scenarios {
  operation = each(1..=most_calls)
  (price, is_approved) = each((30_000, true), (31_000, false))
  with_machine(() => {
    queue_confirmed_removal(price)
    (first, killed) = sim.pause_at_file_operation(
      operation,
      1s,
      () => run_command(once_holding_any_loss),
      caller => sim.kill(caller),
    )
    if operation == most_calls { expect killed is none }

    was_saved = has_hold()
    if is_approved { _ = run_command(approve_hold) }
    next = upload(feed_of("A 김 5000, B 쌀 30000", hour: 12))
    expect (first.stderr + next.stderr).contains(removal_is_held) == was_saved and not has_hold()
    if killed is none { expect first.stderr == removal_is_held and next.stderr == "" }
  })
}

test "whichever call to the disk fails, a running watcher's hold is logged" with scenarios {
  passing = each(0..=most_calls)
  with_machine(() => {
    queue_confirmed_removal(each(30_000, 31_000))
    watching = start_command("watch inbox store --hold-from 1")
    wait(1s)
    main_host().edit_disk(disk => { disk.failing_calls = [passing] })
    wait(11s)
    unused = main_host().edit_disk(disk => replace(edit disk.failing_calls, []))
    if passing == most_calls { expect not unused.is_empty() }

    wait(61s)
    log = watching.stderr()
    wait(2m)
    expect log.contains(removal_is_held) and watching.stderr() == log
  })
}
