// What whole uploads change, and what waits for a second one.
import time
import server/scenarios { CommandResult, run_command, start_command, wait, write_file }
import ../main { Closing, changes_in, doubts_header, feed_of, has_list, upload, with_machine }
import ../products

test "a merchant's morning" with scenarios {
  closing = each(Closing.long, Closing.short)
  with_machine(() => {
    expect upload(feed_of("A 김 5000, B 쌀 30000, C 배 9000, D 감 700", closing: closing))
      == CommandResult {
        stdout: "\"mart\": list 1 (4 added, 0 changed, 0 renumbered, 0 removed), 4 accepted, 0 in doubt\n",
      }

    rows = "Z 배 9100, B 쌀 3000, A 김 4990"
    expect upload(feed_of(rows, closing: closing)).stdout.ends_with("4 accepted, 2 in doubt\n")
    expect changes_in(2) == ["change A 5000 A 4990 김", "change C 9000 Z 9100 배"]
    expect run_command("once inbox store") == CommandResult {}

    _ = upload(feed_of(rows, closing: closing))
    expect changes_in(3) == ["change B 30000 B 3000 쌀", "remove D 700"]
    expect upload(feed_of("A 김 4990, B 쌀 3000, Z 배 9100", closing: closing)).stdout
      == "\"mart\": no changes, 3 accepted, 0 in doubt\n"
    expect run_command("catalog store mart").stdout
      == "{products.columns}\nA\t4990\t김\t\t\t\t\nB\t3000\t쌀\t\t\t\t\nZ\t9100\t배\t\t\t\t\n"
    expect run_command("replay store/lists/mart") == run_command("catalog store mart")
  })
}

test "a price cut reaches the portal even if the price keeps moving" with scenarios {
  with_machine(() => {
    _ = upload(feed_of("A 김 50000"))
    _ = upload(feed_of("A 김 19910"))
    expect not has_list(2)

    expect upload(feed_of("A 김 19911")).stdout.ends_with(", 0 in doubt\n")
    expect changes_in(2) == ["change A 50000 A 19911 김"]

    _ = upload(feed_of("A 김 19912"))
    expect changes_in(3) == ["change A 19911 A 19912 김"]
  })
}

test "--max-drop sets how far a price may fall unconfirmed, to the won" with scenarios {
  command = each("once", "watch")
  (option, lowest) =
    each(("", 5000), (" --max-drop 0", 10_000), (" --max-drop 10", 9000), (" --max-drop 99", 100))
  with_machine(() => {
    _ = upload(feed_of("A 김 10000, B 쌀 10000"))
    write_file("inbox/mart.tsv", feed_of("A 김 {lowest}, B 쌀 {lowest - 1}"))
    _ = start_command("{command} inbox store{option}")
    wait(11s)
    expect run_command("catalog store mart").stdout
      == "{products.columns}\nA\t{lowest}\t김\t\t\t\t\nB\t10000\t쌀\t\t\t\t\n"
    doubts = run_command("doubts store mart").stdout
    expect doubts.count("\ndrop\t") == 1 and doubts.contains("\t{lowest - 1}\tB\t")
  })
}

test "with --max-drop 100 no price is doubted, but a removal still is" with scenarios {
  with_machine(() => {
    _ = upload(feed_of("A 김 10000, B 쌀 10000"))
    write_file("inbox/mart.tsv", feed_of("A 김 1"))
    expect run_command("once inbox store --max-drop 100").stdout.ends_with(", 1 in doubt\n")
    expect changes_in(2) == ["change A 10000 A 1 김"]
  })
}

test "doubts shows what is waiting, and since when" with scenarios {
  with_machine(() => {
    _ = upload(feed_of("A 김 5000, B 쌀 30000, C 배 9000"))
    since = time.format(Clock.now())
    _ = upload(feed_of("A 김 5000, B 쌀 3000"))
    expect run_command("doubts store mart").stdout
      == "{doubts_header}drop\t{since}\t3000\tB\t30000\t쌀\t\t\t\t\n"
        + "missing\t{since}\t\tC\t9000\t배\t\t\t\t\n"
  })
}

test "a lookalike stops a pair even if its price can't be used" with scenarios {
  lookalike = each("B 김 문의", "B 김 0", "B 김 10000, B 김 9900", "B 김 품절, B 김 9900")
  with_machine(() => {
    _ = upload(feed_of("A 김 10000"))
    _ = upload(feed_of("{lookalike}, C 김 30000"))
    expect changes_in(2) == ["add C 30000 김"]
  })
}
