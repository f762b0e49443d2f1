// Runs that meet a lock, another run or a request to stop.
import file_details
import server/scenarios { CommandResult, main_host, read_file, run_command, write_file }
import ./helpers/interruptions {
  busy_command, expect_drained, interrupt_after_overwrite, run_overlapping, with_busy_mailbox,
}
import ./helpers/machine { issues, with_mailbox }
import ./helpers/posts { fresh_post }

test "a mailbox that stays locked is left for later" with scenarios {
  with_mailbox(fresh_post("a"), () => {
    write_file("mbox.lock", "4711\n")
    expect run_command("mbox out --max-age 0s {each("", "--wait 0s")}")
      == CommandResult { exit_code: 75, stderr: "digest: \"mbox\": it's busy\n" }
    expect issues().is_empty()
    expect run_command("mbox out --max-age 0s --no-dot-lock")
      == CommandResult { stdout: "published issue-0001.eml (1 post)\n0 posts waiting\n" }
    expect issues() == [["a"]]
  })
}

test "a delivery in progress is left alone when the mailbox is named by a link" with scenarios {
  half = copy fresh_post("a")[..150]
  with_mailbox(half, () => {
    write_file("mbox.lock", "4711\n")
    main_host().run_function(() => file_details.make_symlink("mbox", "link"))
    expect run_command("link out")
      == CommandResult { exit_code: 75, stderr: "digest: \"link\": it's busy\n" }
    expect read_file("mbox") == half
  })
}

test "runs that overlap publish each post once" with scenarios {
  with_busy_mailbox(() => {
    run_overlapping(busy_command)
    expect_drained([])
  })
}

test "a run that's told to stop first finishes with the mailbox" with scenarios {
  b = fresh_post("b")
  with_busy_mailbox(() => {
    interrupt_after_overwrite(each(:term, :int, :hup))
    expect read_file("mbox") == b and read_file("mbox.lock") is none
    expect run_command(busy_command) == CommandResult { stdout: "1 post waiting\n" }
  })
}

test "a run that's waiting for a lock stops at once" with scenarios {
  with_busy_mailbox(() => {
    write_file("mbox.lock", "4711\n")
    process = scenarios.start_command(busy_command)
    scenarios.wait(1s)
    process.signal(:term)
    expect process.wait_for_exit(1s) == 143
    expect read_file("mbox.lock") == "4711\n" and issues().is_empty()
  })
}
