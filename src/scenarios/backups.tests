// Stores that were damaged, archived or restored.
import io
import server/scenarios { CommandResult, read_file_bytes, run_command, write_file }
import ../main {
  approve_hold, changes_in, feed_of, has_list, left_for_next_run, make_hold_of_three, report_line,
  upload, with_machine,
}
import ../products

fn failed_because(reason: Str) -> CommandResult {
  CommandResult { exit_code: 1, stderr: "\"mart\": failed: {reason}\n{left_for_next_run}" }
}

fn already_published(number: Int) -> Text {
  "list {number} is already published, but the catalog is older"
}

test "a store that was tampered with is reported, and its lists stay as they are" with scenarios {
  with_machine(() => {
    _ = upload(feed_of("A 김 5000"))
    backup = read_file_bytes("store/state/mart/catalog") else panic("it was accepted")
    _ = upload(feed_of("A 김 5100"))

    current = read_file_bytes("store/state/mart/catalog") else panic("it was accepted")
    write_file("store/state/mart/catalog", current[..current.size - 1])
    expect upload(feed_of("A 김 5200")) == failed_because("\"store/state/mart/catalog\" is damaged")

    // The old catalog has 5000, but the portal doesn't, so even that isn't "no changes".
    write_file("store/state/mart/catalog", backup)
    for price in [5200, 5000] {
      expect upload(feed_of("A 김 {price}")) == failed_because(already_published(2))
    }

    expect changes_in(2) == ["change A 5000 A 5100 김"] and not has_list(3)
  })
}

test "a restored catalog doesn't reuse the number of a list that was archived" with scenarios {
  with_machine(() => {
    _ = upload(feed_of("A 김 5000"))
    io.copy_file("store/state/mart/catalog", "backup")
    _ = upload(feed_of("A 김 5000, B 쌀 30000"))
    io.copy_file("store/state/mart/catalog", "current")
    io.rename("store/lists", "archive")

    io.copy_file("backup", "store/state/mart/catalog")
    expect upload(feed_of("A 김 4000")) == failed_because(already_published(2))
    expect not has_list(2)

    io.copy_file("current", "store/state/mart/catalog")
    expect run_command("once inbox store").exit_code == 0
    expect changes_in(3) == ["change A 5000 A 4000 김"]
  })
}

test "a lost catalog doesn't start again while any list remains, and others go on" with scenarios {
  with_machine(() => {
    write_file(
      "store/lists/mart/00000003.tsv",
      "#changes\t3\t2026-12-01T02:00:00.000Z\naction\told_code\told_price\t{products.columns}\n"
        + "change\tA\t5100\tA\t5000\t김\t\t\t\t\n#end\t1\n",
    )

    text = feed_of("A 김 4000", hour: 12)
    write_file("inbox/shop.tsv", text)
    expect upload(text) == CommandResult {
      ..failed_because(already_published(1)),
      stdout: report_line(list: 1, added: 1, accepted: 1, merchant: "shop"),
    }
  })
}

test "an approval says that the catalog is behind, whether or not that has the hold"
    with scenarios {
  with_machine(() => {
    make_hold_of_three()
    io.copy_file("store/state/mart/catalog", "backup")
    _ = run_command(approve_hold)
    io.rename("store/lists", "archive")
    if each(false, true) {
      io.remove_tree("store/state")
    } else {
      io.copy_file("backup", "store/state/mart/catalog")
    }

    number = if io.exists("store/state") { 2 } else { 1 }
    for command in [approve_hold, "approve store mart 2026-12-01T05:00:00Z"] {
      expect run_command(command)
        == CommandResult { exit_code: 2, stderr: "pricewatch: {already_published(number)}\n" }
    }

    expect not io.exists("store/lists")
  })
}
