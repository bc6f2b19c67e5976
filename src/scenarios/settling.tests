// When a file in the inbox is taken, and when it's left alone.
import io
import server/scenarios { CommandResult, start_command, wait, write_file }
import ../main { changes_in, feed_of, has_list, left_for_next_run, upload, with_machine }

test "a file that's still changing is left for the next run" with scenarios {
  with_machine(() => {
    text = feed_of("A 김 5")
    write_file("inbox/mart.tsv", text.cut_text("#end").0)
    run = start_command("once inbox store")
    wait(9s)
    write_file("inbox/mart.tsv", text)
    expect run.wait_for_exit(1m) == 0 and run.stdout() == ""
    expect run.stderr() == left_for_next_run
  })
}

test "the watcher takes an upload once it has settled, and only once" with scenarios {
  with_machine(() => {
    watching = start_command("watch inbox store")
    wait(1s)
    text = feed_of("A 김 5000, B 쌀 30000")
    for size in [40, 60, text.size] {
      write_file("inbox/mart.tsv", text.bytes[..size])
      wait(9s)
      expect not has_list(1)
    }

    wait(2s)
    expect changes_in(1) == ["add A 5000 김", "add B 30000 쌀"]

    write_file("inbox/mart.tsv", feed_of("A 김 5000"))
    wait(1h)
    expect not has_list(2) and watching.stdout().lines().size == 2

    write_file("inbox/mart.tsv", feed_of("A 김 5000"))
    wait(11s)
    expect changes_in(2) == ["remove B 30000"]
  })
}

const open_for_writing = "\"mart\": waiting, because its file is open for writing\n"

test "a file that's open for writing is left for the next run, with the reason" with scenarios {
  with_machine(() => {
    _writer = io.open_to_write("inbox/mart.tsv")
    expect upload(feed_of("A 김 5000"))
      == CommandResult { stderr: "{open_for_writing}{left_for_next_run}" }
  })
}

// Each is followed by a pause, which is long enough for the file to settle unless it's a `hurry`.
type WriterStep = export | hurry | open | close | idle

test "each version that settles is taken, or else logged once" (steps: [WriterStep; 12])
    with scenarios {
  with_machine(() => {
    write_file("inbox/mart.tsv", feed_of("A 김 5000"))
    watching = start_command("watch inbox store")
    var writer: io.File? = none, is_taken = false, is_logged = false, reports = 0, waits = 0
    for step in steps {
      match step {
        :export | :hurry => {
          write_file("inbox/mart.tsv", feed_of("A 김 5000"))
          is_taken = false
          is_logged = false
        }
        :open => writer = io.open_to_write("inbox/mart.tsv")
        :close => writer = none
        :idle => wait(1m)
      }

      wait(if step is :hurry { 1s } else { 11s })
      if step is not :hurry and not is_taken {
        if writer is none { reports += 1 } else if not is_logged { waits += 1 }
        is_taken = writer is none
        is_logged = true
      }

      expect watching.stdout().lines().size == reports
      expect watching.stderr() == open_for_writing.repeat(waits)
    }
  })
}
