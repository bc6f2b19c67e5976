// Commands that can't start, or can't print.
import server/scenarios { CommandResult, run_command, start_command, wait, write_file }
import ../main { approve_hold, feed_of, make_hold_of_three, with_machine }

test "a command that can't start exits with 2" with scenarios {
  with_machine(() => {
    expect run_command("once nowhere store")
      == CommandResult { exit_code: 2, stderr: "pricewatch: \"nowhere\": no such file or folder\n" }
    expect run_command("catalog store mart") == CommandResult {
      exit_code: 2,
      stderr: "pricewatch: no upload has been accepted from mart\n",
    }

    expect run_command("once inbox store --max-drop 101").exit_code == 2
    expect run_command("once inbox store --hold-from 0").exit_code == 2
    expect run_command("once inbox store --max-loss 101").exit_code == 2
    expect run_command("once inbox store --settle 0s").exit_code == 2
  })
}

test "only one program writes to a store" with scenarios {
  with_machine(() => {
    _ = start_command("watch inbox store")
    wait(1s)
    expect run_command("once inbox store") == CommandResult {
      exit_code: 2,
      stderr: "pricewatch: another pricewatch is using this store\n",
    }
  })
}

test "any command's report lines go to standard error if they can't be printed" with scenarios {
  (command, lines, exit_code) = each(
    ("once inbox store", 2, some(2)),
    ("watch inbox store", 2, none),
    (approve_hold, 1, some(2)),
  )
  with_machine(() => {
    make_hold_of_three()
    write_file("inbox/bad.tsv", "")
    for merchant in ["one", "two"] { write_file("inbox/{merchant}.tsv", feed_of("A 김 5000")) }
    running = start_command(command)
    running.close_output()
    wait(11s)
    expect running.stderr().count(" 0 in doubt (couldn't write to standard output: ") == lines
    expect running.exit_code() == exit_code
  })
}
