// Feeds that have bad rows, are cut short, or mix two exports.
import time
import server/scenarios { CommandResult, read_file_bytes, run_command, write_file }
import ../main {
  Closing, changes_in, doubts_header, feed_of, has_list, refused_because, report_line, upload,
  with_machine,
}
import ../products

test "what's wrong with an upload is reported, and other merchants go on" with scenarios {
  with_machine(() => {
    write_file("inbox/bad.tsv", "<html>")
    expect upload(feed_of("A 김 5, B 쌀 0, C 배 1, C 배 2", closing: :missing)) == CommandResult {
      exit_code: 1,
      stdout: report_line(list: 1, added: 1, accepted: 1),
      stderr: """
        "bad": refused, because it doesn't open with #feed and the time of its export
        "mart": bad rows: 1. Line 4 has a price that isn't a whole number of won above 0
        "mart": codes whose rows disagree: 1
        "mart": this upload removes and confirms nothing, because it has no closing line

        """,
    }
  })
}

test "a transfer that breaks off is no way around the doubt of a drop" with scenarios {
  with_machine(() => {
    _ = upload(feed_of("A 김 10000, B 김 10000"))

    // A becomes C. But until B's row arrives, either of them could have.
    rows = "C 김 100, B 김 10000"
    text = feed_of(rows)
    _ = upload(text.cut_text("B\t").0)
    _ = upload(text)
    expect not has_list(2)

    _ = upload(feed_of(rows))
    expect changes_in(2) == ["change A 10000 C 100 김"]
  })
}

test "a row that begins with #end is refused at once, and isn't published" with scenarios {
  with_machine(() => {
    expect upload(feed_of("A 5000 김, #end 1500 x, B 700 감", columns: "code price name"))
      == refused_because("it goes on after its closing line")
    expect not has_list(1)
  })
}

test "a store that has the code #end opens, and that product can be removed" with scenarios {
  with_machine(() => {
    _ = upload(feed_of("x #end 1500", columns: "name code price"))
    expect run_command("catalog store mart").stdout == "{products.columns}\n#end\t1500\tx\t\t\t\t\n"
    expect run_command("replay store/lists/mart") == run_command("catalog store mart")

    for _ in 0..2 { _ = upload(feed_of("")) }
    expect changes_in(2) == ["remove #end 1500"]
  })
}

const mixes_exports = "it mixes two exports: its opening and closing lines give different times"

test "old rows under a new opening line don't confirm themselves" with scenarios {
  with_machine(() => {
    _ = upload(feed_of("A 김 5000, B 감 700"))
    closing: Closing = :written("#end 1 {time.format(Clock.now())}\n")
    _ = upload(feed_of("A 김 50", closing: closing))
    saved = read_file_bytes("store/state/mart/catalog")

    // The next transfer overwrites the file in place, and breaks off after its opening line.
    expect upload(feed_of("A 김 50", closing: closing)) == refused_because(mixes_exports)
    expect read_file_bytes("store/state/mart/catalog") == saved and not has_list(2)
  })
}

test "near prices wait through a mixed feed and a cut one, until a whole one comes" with scenarios {
  with_machine(() => {
    full = "A 김 5000, B 감 700, C 쌀 50000, D 배 50000, E 귤 50000"
    expect upload(feed_of(full, hour: 9, closing: :written("#end 5 2026-12-01T00:00:00Z\n")))
      == CommandResult { stdout: report_line(list: 1, added: 5, accepted: 5) }

    low = "A 김 50, C 쌀 20000, D 배 20000, E 귤 20000"
    closing: Closing = :written("#end 4 2026-12-01T10:00:00+09:00")
    waiting = report_line(accepted: 5, doubted: 5)
    expect upload(feed_of(low, hour: 10, closing: closing)) == CommandResult { stdout: waiting }
    expect upload(feed_of(low, hour: 11, closing: closing)) == refused_because(mixes_exports)

    moved = "A 김 50, C 쌀 22000, D 배 18000, E 귤 17999"
    expect upload(feed_of(moved, hour: 11, closing: :written("#end 4 2026-12-01T1")))
      == CommandResult {
        stdout: waiting,
        stderr: "\"mart\": this upload removes and confirms nothing, because its closing line is cut short or malformed\n",
      }

    expect upload(feed_of(moved, hour: 11)) == CommandResult {
      stdout: report_line(list: 2, changed: 3, removed: 1, accepted: 4, doubted: 1),
    }

    expect run_command("doubts store mart") == CommandResult {
      stdout: "{doubts_header}drop\t2026-12-01T02:00:00.000Z\t17999\tE\t50000\t귤\t\t\t\t\n",
    }

    reserved = "A 김 60, #end 1500 x, C 쌀 22000, D 배 18000, E 귤 17999"
    expect upload(feed_of(reserved, hour: 12, closing: :short))
      == refused_because("it goes on after its closing line")
    expect run_command("replay store/lists/mart") == CommandResult {
      stdout: "{products.columns}\nA\t50\t김\t\t\t\t\nC\t22000\t쌀\t\t\t\t\nD\t18000\t배\t\t\t\t\nE\t50000\t귤\t\t\t\t\n",
    }
  })
}
