// Uploads that meet a failing disk, a kill, a power cut or another command.
import server/scenarios {
  CommandResult, check_all_or_nothing, check_concurrent, main_host, power_loss, read_file,
  remove_file, run_command, set_disk_fault, start_command, wait, write_file,
}
import ../main { changes_in, feed_of, has_list, most_calls, reads, upload, with_machine }

test "an upload is tried again when the disk has room, but a refused one isn't" with scenarios {
  with_machine(() => {
    watching = start_command("watch inbox store")
    write_file("inbox/bad.tsv", "")
    write_file("inbox/mart.tsv", feed_of("A 김 5000"))
    wait(1s)
    set_disk_fault(:full)
    wait(5m)
    expect not has_list(1) and watching.stderr().contains("\"mart\": failed")

    set_disk_fault(:ok)
    wait(61s)
    expect has_list(1) and watching.stderr().count("refused") == 1
  })
}

test "a file that can't be looked at doesn't stop other merchants' uploads" with scenarios {
  (command, exit_code) = each(("once", some(1)), ("watch", none))
  with_machine(() => {
    write_file("inbox/bad.tsv", feed_of("A 김 5000"))
    write_file("inbox/mart.tsv", feed_of("A 김 5000"))
    main_host().edit_disk(disk => { disk.denied = ["inbox/bad.tsv"] })
    running = start_command("{command} inbox store")
    wait(11s)
    expect has_list(1) and running.exit_code() == exit_code
    expect running.stderr().starts_with("\"bad\": failed")
  })
}

test "whichever call to the disk fails, the watcher goes on and catches up" with scenarios {
  passing = each(0..=most_calls)
  with_machine(() => {
    watching = start_command("watch inbox store")
    wait(1s)
    write_file("inbox/mart.tsv", feed_of("A 김 5000"))
    main_host().edit_disk(disk => { disk.failing_calls = [passing] })
    wait(61s)  // This takes in the upload, and a scan.

    // The last choice meets no fault, which shows that every call has had its turn.
    unused = main_host().edit_disk(disk => replace(edit disk.failing_calls, []))
    if passing == most_calls { expect not unused.is_empty() }

    wait(2m)
    expect watching.exit_code() is none and not watching.stderr().contains("refused")
    expect changes_in(1) == ["add A 5000 김"] and not has_list(2)
  })
}

test "a list that can't be published at the start is tried again" with scenarios {
  with_machine(() => {
    _ = upload(feed_of("A 김 5000"))
    remove_file("inbox/mart.tsv")

    // This is what a kill leaves, just after the catalog is saved.
    published = "store/lists/mart/00000001.tsv"
    write_file("store/state/mart/00000001.tsv", read_file(published) else panic("it was accepted"))
    remove_file(published)

    main_host().edit_disk(disk => { disk.denied = ["store/lists/mart"] })
    watching = start_command("watch inbox store")
    wait(1s)
    expect watching.stderr().contains("denied") and not has_list(1)

    main_host().edit_disk(disk => disk.denied.clear())
    wait(61s)
    expect has_list(1)
  })
}

test "whichever fails, the portal gets what was accepted, even if its file is gone" with scenarios {
  passing = each(0..most_calls)
  with_machine(() => {
    _ = upload(feed_of("A 김 5000"))
    _ = start_command("watch inbox store")
    wait(1s)
    write_file("inbox/mart.tsv", feed_of("A 김 5100"))
    main_host().edit_disk(disk => { disk.failing_calls = [passing] })
    wait(11s)
    main_host().edit_disk(disk => disk.failing_calls.clear())
    remove_file("inbox/mart.tsv")

    wait(61s)
    expect run_command("replay store/lists/mart") == run_command("catalog store mart")
  })
}

// Leaves an upload in the inbox that adds, changes, removes and doubts a product.
fn queue_busy_upload() {
  _ = upload(feed_of("A 김 5000, B 쌀 30000, C 배 9000"))
  _ = upload(feed_of("A 김 5000, B 쌀 30000"))
  write_file("inbox/mart.tsv", feed_of("A 김 5100, B 쌀 300, D 감 700"))
}

test "whatever fails, an upload is accepted whole or not at all" with scenarios {
  with_machine(() => {
    queue_busy_upload()
    check_all_or_nothing("once inbox store", reads: reads)
  })
}

test "whatever fails, a list that the portal has seen stays as it is" with scenarios {
  with_machine(() => {
    queue_busy_upload()
    simulate(() => { _ = run_command("once inbox store") })
    seen = read_file("store/lists/mart/00000002.tsv")

    // The interrupted upload is gone by the time of the next run.
    expect upload(feed_of("A 김 5200, B 쌀 30000")).exit_code == 0
    power_loss()

    if seen is not none { expect read_file("store/lists/mart/00000002.tsv") == seen }
    catalog = run_command("catalog store mart")
    expect catalog.stdout.contains("A\t5200") and run_command("replay store/lists/mart") == catalog
  })
}

test "whatever fails, the next start gives the portal what was accepted" with scenarios {
  with_machine(() => {
    queue_busy_upload()
    simulate(() => { _ = run_command("once inbox store") })

    // The merchant may never upload again.
    write_file("empty/.keep", "")
    expect run_command("once empty store") == CommandResult {}
    expect run_command("replay store/lists/mart") == run_command("catalog store mart")
  })
}

test "two commands at once act as if one ran after the other" with scenarios {
  second = each("once inbox store", "catalog store mart", "replay store/lists/mart")
  with_machine(() => {
    queue_busy_upload()
    check_concurrent("once inbox store", second, reads: reads, busy: ["another pricewatch"])
  })
}
