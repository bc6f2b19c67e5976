// Rows that say that a product is sold out.
import server/scenarios { CommandResult, run_command }
import ../main {
  approve_hold, changes_in, doubts_header, feed_of, hold_line, make_hold_of_three, report_line,
  upload, with_machine,
}
import ../products

fn bad_price_at(line: Int) -> Text {
  "\"mart\": bad rows: 1. Line {line} has a price that isn't a whole number of won above 0\n"
}

test "sold-out products leave the portal without an operator, and come back as new" with scenarios {
  with_machine(() => {
    steady = "H 무 10000, I 파 10000, J 꿀 10000"
    rest = "{steady}, K 잣 품절"
    full =
      "A 김 10000, B 감 10000, C 쌀 10000, D 배 10000, E 귤 10000, F 밤 10000, G 콩 10000, {rest}"
    expect upload(feed_of(full, hour: 9), "--hold-from 3")
      == CommandResult { stdout: report_line(list: 1, added: 10, accepted: 10) }

    sale = "A 김 품절, B 감 품절, D 배 품절, E 귤 0, {rest}"
    expect upload(feed_of(sale, hour: 10), "--hold-from 3")
      == CommandResult { stdout: report_line(accepted: 10, doubted: 6), stderr: bad_price_at(6) }

    doubts = [("A", "김"), ("B", "감"), ("C", "쌀"), ("D", "배"), ("F", "밤"), ("G", "콩")].map(
      ((code, name)) => "missing\t2026-12-01T01:00:00.000Z\t\t{code}\t10000\t{name}\t\t\t\t\n"
    )
    expect run_command("doubts store mart")
      == CommandResult { stdout: "{doubts_header}{doubts.join("")}" }

    // Of five removals, only F's and G's are losses.
    again = "A 김 품절, B 감 품절, C 쌀 품절, D 배 9000, E 귤 0, {rest}"
    expect upload(feed_of(again, hour: 11), "--hold-from 3") == CommandResult {
      stdout: report_line(list: 2, changed: 1, removed: 5, accepted: 5),
      stderr: bad_price_at(7),
    }

    restocked = "A 김 8000, B 감 품절, C 쌀 품절, D 배 품절, E 귤 10000"
    expect upload(feed_of("{restocked}, H 무 품절, K 잣 품절", hour: 12), "--hold-from 3")
      == CommandResult { stdout: report_line(list: 3, added: 1, accepted: 6, doubted: 4) }

    // H was sold out but is now left out, so it's a loss, and is held with I and J.
    expect upload(feed_of("{restocked}, K 잣 품절", hour: 13), "--hold-from 3") == CommandResult {
      stdout: report_line(list: 4, removed: 1, accepted: 5, doubted: 3, held: 3),
      stderr: hold_line("2026-12-01T04:00:00.000Z", 3),
    }

    expect changes_in(4) == ["remove D 9000"]

    // A makes no pair with Y, and W doesn't stop that of E and Z.
    lookalikes = "A 김 품절, Y 김 7000, Z 귤 10000, W 귤 품절, {steady}"
    expect upload(feed_of(lookalikes, hour: 14), "--hold-from 3") == CommandResult {
      stdout: report_line(list: 5, added: 1, renumbered: 1, accepted: 6, doubted: 1),
    }

    expect changes_in(5) == ["add Y 7000 김", "change E 10000 Z 10000 귤"]
    catalog = ["A 8000 김", "H 10000 무", "I 10000 파", "J 10000 꿀", "Y 7000 김", "Z 10000 귤"]
      .map(row => "{row.replace(" ", "\t")}\t\t\t\t\n")
      .join("")
    expect run_command("catalog store mart")
      == CommandResult { stdout: "{products.columns}\n{catalog}" }
  })
}

test "a sold-out row in a feed with no closing line raises a doubt, but removes nothing"
    with scenarios {
  with_machine(() => {
    _ = upload(feed_of("A 김 5000", hour: 9))
    for hour in [10, 11] {
      expect upload(feed_of("A 돌김 품절", hour, closing: :missing)).stdout
        == report_line(accepted: 1, doubted: 1)
    }

    _ = upload(feed_of("A 돌김 품절", hour: 11))
    expect changes_in(2) == ["remove A 5000"]
  })
}

test "a sold-out row that another of its code disagrees with is a bad row" with scenarios {
  (other, warning) = each(("A 김 5000", ""), ("A 김 0", bad_price_at(4)), ("A 돌김 품절", ""))
  with_machine(() => {
    _ = upload(feed_of("A 김 5000", hour: 9))
    expect upload(feed_of("A 김 품절, A 김 품절", hour: 10))
      == CommandResult { stdout: report_line(accepted: 1, doubted: 1) }
    expect upload(feed_of("A 김 품절, {other}", hour: 11)) == CommandResult {
      stdout: report_line(accepted: 1),
      stderr: "{warning}\"mart\": codes whose rows disagree: 1\n",
    }
  })
}

test "a guarded product that sells out stays until its removal is approved" with scenarios {
  with_machine(() => {
    make_hold_of_three()
    for hour in [12, 13] {
      _ = upload(feed_of("A 김 품절, B 쌀 품절, C 배 9000, D 감 품절", hour))
    }

    expect changes_in(2) == ["remove D 700"]
    _ = run_command(approve_hold)
    expect changes_in(3) == ["remove A 5000"]
    _ = run_command("approve store mart 2026-12-01T13:00:00+09:00")
    expect changes_in(4) == ["remove B 30000"]
  })
}
