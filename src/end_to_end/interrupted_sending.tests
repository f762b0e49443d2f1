// Sending across crashes, signals and overlapping runs.
import server/scenarios { CommandResult, read_file, run_command }
import ./helpers/interruptions {
  busy_command, expect_drained, interrupt, kill_at, operation_limit, run_overlapping,
  with_busy_mailbox,
}
import ./helpers/mailers {
  FakeRelay, Relay, addresses, expect_sent, handed_over, with_sendmail, with_two_unsent,
}

with Relay = FakeRelay {}

test "whatever fails, each issue is sent whole and in order, and at most one is repeated"
    with scenarios {
  set_time_limit(120s)
  with_busy_mailbox(() => {
    sending = "{busy_command} --max-age 0s {with_sendmail}"
    first = simulate(() => run_command(sending))
    expect run_command(sending).exit_code == 0
    scenarios.power_loss()
    expect run_command(sending) == CommandResult { stdout: "0 posts waiting\n" }
    expect_drained([])
    expect_sent([1, 2], repeats: if first.exit_code == 0 { 0 } else { 1 })
  })
}

test "after a kill, an issue is sent just if the run that made it had sending on" with scenarios {
  set_time_limit(120s)
  operation = each(1..=operation_limit)
  was_on = each(true, false)
  with_busy_mailbox(() => {
    was_killed = kill_at(operation, if was_on { with_sendmail } else { "" })
    next = run_command("{busy_command} {if was_on { "" } else { with_sendmail }}")
    is_remade = next.stdout.contains("issue-0001.eml (2 posts)")
    expect next.exit_code == 0 and run_command("{busy_command} {with_sendmail}").exit_code == 0
    expect_drained([])
    if was_on != is_remade {
      expect_sent([1], repeats: if was_on and was_killed { 1 } else { 0 })
    } else {
      expect handed_over().is_empty()
    }
  })
}

test "runs that overlap send each issue once, in order" with scenarios {
  with_busy_mailbox(() => {
    run_overlapping("{busy_command} --max-age 0s --mailer slow {addresses}")
    expect_sent([1, 2], repeats: 0)
  })
}

test "a run that's told to stop lets its mailer finish, and starts no other" with scenarios {
  with_two_unsent(() => {
    process = scenarios.start_command("mbox out --mailer slow {addresses}")
    scenarios.wait(1s)
    process.signal(each(:term, :int, :hup))
    expect process.wait_for_exit(1m) is not none
    expect process.stdout() == "0 posts waiting\nsent issue-0042.eml\n1 issue unsent\n"
    expect run_command("mbox out {with_sendmail}").exit_code == 0
    expect_sent([42, 43], repeats: 0)
  })
}

test "a run that's told to stop before it's done with the mailbox sends nothing" with scenarios {
  with_busy_mailbox(() => {
    stopped = interrupt("{busy_command} {with_sendmail}", :term, () => {
      read_file("out/issue-0001.eml") is not none
    })

    expect stopped.exit_code == 143
    expect stopped.stdout.ends_with("1 post waiting\n1 issue unsent\n") and stopped.stderr == ""
    expect handed_over().is_empty()
  })
}
