// Giving up an unsent issue with --skip.
import server/scenarios { CommandResult, read_file, run_command, write_file }
import ./helpers/machine { deliver, has_folder, hidden_files, with_mailbox }
import ./helpers/mailers {
  FakeRelay, Relay, addresses, expect_sent, handed_over, with_sendmail, with_two_unsent,
}
import ./helpers/posts { old_post }

with Relay = FakeRelay {}

test "a skipped issue keeps its file, and lets the rest go" with scenarios {
  with_two_unsent(() => {
    deliver(old_post(3))
    expect run_command("mbox out").stdout
      == "published issue-0044.eml (1 post)\n0 posts waiting\n2 issues unsent\n"

    deliver(old_post(4))
    number = each(44, 41, 45, 0)
    expect run_command("mbox out --mailer true {addresses} --skip {number}") == CommandResult {
      exit_code: 1,
      stderr: "digest: can't skip issue {number}, which isn't unsent\n",
    }

    expect run_command("mbox out --mailer true {addresses} --skip 42") == CommandResult {
      stdout: "published issue-0045.eml (1 post)\n0 posts waiting\nskipped issue-0042.eml\nsent issue-0043.eml\nsent issue-0045.eml\n",
    }

    expect handed_over() == [43, 45] and hidden_files() == [".state"]
    expect read_file("out/issue-0042.eml") is not none
    expect run_command("mbox out --skip {each(42, 43)}").exit_code == 1
  })
}

test "issues can be skipped with sending off, and all that are named or none" with scenarios {
  with_two_unsent(() => {
    expect run_command("mbox out --skip 42 --skip 44").exit_code == 1
    (options, lines) = each(
      ("--skip 0043", "skipped issue-0043.eml\n1 issue unsent\n"),
      ("--skip 43 --skip 42 --skip 43", "skipped issue-0042.eml\nskipped issue-0043.eml\n"),
    )
    expect run_command("mbox out {options}") == CommandResult { stdout: "0 posts waiting\n{lines}" }
  })
}

test "a skip that's refused doesn't make the folder" with scenarios {
  with_mailbox(old_post(1), () => {
    expect run_command("mbox out {with_sendmail} --skip 1").exit_code == 1
    expect read_file("mbox") == old_post(1) and not has_folder()
  })
}

test "a skip is refused if another run sends the issue first" with scenarios {
  with_two_unsent(() => {
    sender = scenarios.start_command("mbox out --mailer slow {addresses}")
    scenarios.wait(1s)
    expect run_command("mbox out --skip 43")
      == CommandResult { exit_code: 1, stderr: "digest: can't skip issue 43, which isn't unsent\n" }
    expect sender.wait_for_exit(1s) == 0 and handed_over() == [42, 43]
  })
}

test "a skip is left for later along with a busy mailbox" with scenarios {
  with_two_unsent(() => {
    write_file("mbox.lock", "4711\n")
    busy = run_command("mbox out --skip 42")
    expect busy.exit_code == 75 and busy.stdout == "2 issues unsent\n"
  })
}

test "whatever fails in a skip, no other issue is lost, and a skip that's reported lasts"
    with scenarios {
  set_time_limit(120s)
  with_two_unsent(() => {
    first = simulate(() => run_command("mbox out --skip 42 {with_sendmail}"))
    if not first.stdout.contains("skipped") { _ = run_command("mbox out --skip 42") }
    expect run_command("mbox out {with_sendmail}").exit_code == 0
    expect_sent([43], repeats: if first.exit_code == 0 { 0 } else { 1 })
  })
}

test "a run that's killed beside its mailer leaves no copy once the issue is skipped"
    with scenarios {
  with_mailbox(old_post(1), () => {
    process = scenarios.start_command("mbox out --mailer stuck {addresses}")
    scenarios.wait(1m)
    process.signal(:kill)
    expect run_command("mbox out --skip 1").stdout == "0 posts waiting\nskipped issue-0001.eml\n"
    expect hidden_files() == [".state"]
  })
}
