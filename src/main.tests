// These tests run the real main on a simulated machine.
import server/scenarios { CommandResult, read_file, run_command, write_file }
import ./end_to_end/helpers/interruptions {
  busy_command, expect_drained, interrupt, kill_at, operation_limit, run_overlapping,
  with_busy_mailbox,
}
import ./end_to_end/helpers/machine {
  deliver, has_folder, hidden_files, issues, with_mailbox, with_urgent,
}
import ./end_to_end/helpers/mailers {
  FakeRelay, Relay, addresses, expect_sent, expect_whole_issues, handed_over, with_sendmail,
  with_two_unsent,
}
import ./end_to_end/helpers/posts { old_conversation, old_post, torn }

with Relay = FakeRelay {}

test "a wrong option is refused" with scenarios {
  option = each("--max-size 0", "--max-size lots", "--max-age=-1h", "--wait soon")
  with_mailbox("", () => { expect run_command("mbox out {option}").exit_code == 2 })
}

test "an issue is addressed and sent once, and what's set aside isn't" with scenarios {
  with_mailbox(old_conversation() + torn, () => {
    expect run_command("mbox out --mailer true {addresses} --reply-to club@example.org")
      == CommandResult {
        stdout: "set aside incomplete-0001.mbox (it ends in its body)\n"
          + "published issue-0001.eml (2 posts)\n0 posts waiting\nsent issue-0001.eml\n",
      }

    expect run_command("mbox out --mailer false {addresses}")
      == CommandResult { stdout: "0 posts waiting\n" }
    [attempt] = Relay.attempts else panic("one issue is handed over")
    expect attempt.arguments == ["-i", "-f", "digest@example.org", "--", "members@example.org"]
    expect attempt.input
      == "From: digest@example.org\nTo: members@example.org\n"
        + "Reply-To: club@example.org\nMessage-ID: {attempt.field("message-id")}\n"
        + (try read_file("out/issue-0001.eml"))
    expect hidden_files() == [".state"]
  })
}

test "a refused issue holds up the rest, and is tried again with the next run's addresses"
    with scenarios {
  with_mailbox(old_conversation(), () => {
    expect run_command("mbox out --max-size 1 --mailer false {addresses}") == CommandResult {
      exit_code: 75,
      stdout: "published issue-0001.eml (1 post)\npublished issue-0002.eml (1 post)\n0 posts waiting\n2 issues unsent\n",
      stderr: "digest: false didn't take issue-0001.eml: it exited with code 1\n",
    }

    published = read_file("out/issue-0001.eml") else panic("it was published")
    scenarios.remove_file("out/issue-0001.eml")
    write_file("out/issue-0002.eml", "edited")
    deliver(old_post(3))
    expect run_command("mbox out") == CommandResult {
      stdout: "published issue-0003.eml (1 post)\n0 posts waiting\n2 issues unsent\n",
    }

    expect run_command("mbox out --mailer sendmail --from +a@b --to c@d")
      == CommandResult { stdout: "0 posts waiting\nsent issue-0001.eml\nsent issue-0002.eml\n" }
    expect handed_over() == [1, 1, 2]
    ids = Relay.attempts.map(attempt => attempt.field("message-id"))
    expect Relay.attempts[1].input == "From: +a@b\nTo: c@d\nMessage-ID: {ids[0]}\n{published}"
    expect ids[2] != ids[0]
  })
}

test "the same issue in another folder has another Message-ID" with scenarios {
  with_mailbox("", () => {
    for folder in ["out", "other"] {
      deliver(old_post(1))
      expect run_command("mbox {folder} {with_sendmail}").exit_code == 0
    }

    expect Relay.attempts[0].field("message-id") != Relay.attempts[1].field("message-id")
  })
}

test "a mailer that can't be started leaves the issue unsent" with scenarios {
  Exec.only_scripts = true
  with_mailbox(old_post(1), () => {
    expect run_command("mbox out --mailer no-such-mailer {addresses}") == CommandResult {
      exit_code: 75,
      stdout: "published issue-0001.eml (1 post)\n0 posts waiting\n1 issue unsent\n",
      stderr: "digest: no-such-mailer didn't take issue-0001.eml: no such file or folder\n",
    }
  })
}

test "a mailer is stopped after --send-wait, which is 5 minutes by default" with scenarios {
  (option, limit) = each(("", 5m), ("--send-wait 1h", 1h))
  with_mailbox(old_post(1), () => {
    process = scenarios.start_command("mbox out --mailer stuck {addresses} {option}")
    expect process.wait_for_exit(limit - 1s) is none
    expect process.wait_for_exit(3s) == 75
    expect process.stderr() == "digest: stuck didn't take issue-0001.eml: it timed out\n"
    expect process.stdout().ends_with("1 issue unsent\n")
  })
}

test "a mailer's output is dropped, and its errors are passed on" with scenarios {
  with_mailbox(old_post(1), () => {
    expect run_command("mbox out --mailer chatty {addresses}") == CommandResult {
      stdout: "published issue-0001.eml (1 post)\n0 posts waiting\nsent issue-0001.eml\n",
      stderr: "the relay is slow\n",
    }
  })
}

test "a run that has failed sends nothing" with scenarios {
  with_mailbox(old_post(1), () => {
    expect run_command("mbox out --mailer false {addresses}").exit_code == 75
    write_file("mbox", "Friday: star party\n")
    failed = run_command("mbox out {with_sendmail}")
    expect failed.exit_code == 1 and failed.stdout == "1 issue unsent\n" and handed_over() == [1]
  })
}

fn expect_wrong_option(options: Str, name: Str) {
  with_mailbox(old_post(1), () => {
    refused = run_command("mbox out {options}")
    expect refused.exit_code == 2 and refused.stdout == "" and refused.stderr.contains(name)
    expect read_file("mbox") == old_post(1) and not has_folder()
  })
}

test "a wrong option for sending is named, and changes nothing" with scenarios {
  (options, name) = each(
    ("--mailer true", "--from"),
    ("--mailer true --from a@b", "--to"),
    (copy addresses, "--mailer"),
    ("--mailer '' {addresses}", "--mailer"),
    ("--skip last", "--skip"),
    ("--reply-to a@b", "--reply-to"),
    ("--send-wait 5m", "--send-wait"),
    ("{with_sendmail} --send-wait 0s", "--send-wait"),
    ("{with_sendmail} --reply-to club", "--reply-to"),
    ("--mailer true --from=-a@b --to c@d", "--from"),
    ("--mailer true --from a@b --to 'members@example.org\nBcc: eve'", "--to"),
  )
  expect_wrong_option(options, name)
}

test "a skipped issue keeps its file, and lets the rest go" with scenarios {
  with_two_unsent(() => {
    deliver(old_post(3))
    expect run_command("mbox out").stdout
      == "published issue-0044.eml (1 post)\n0 posts waiting\n2 issues unsent\n"

    deliver(old_post(4))
    number = each(44, 41, 45, 0)
    expect run_command("mbox out --mailer true {addresses} --skip {number}") == CommandResult {
      exit_code: 1,
      stderr: "digest: can't skip issue {number}, which isn't unsent\n",
    }

    expect run_command("mbox out --mailer true {addresses} --skip 42") == CommandResult {
      stdout: "published issue-0045.eml (1 post)\n0 posts waiting\nskipped issue-0042.eml\nsent issue-0043.eml\nsent issue-0045.eml\n",
    }

    expect handed_over() == [43, 45] and hidden_files() == [".state"]
    expect read_file("out/issue-0042.eml") is not none
    expect run_command("mbox out --skip {each(42, 43)}").exit_code == 1
  })
}

test "issues can be skipped with sending off, and all that are named or none" with scenarios {
  with_two_unsent(() => {
    expect run_command("mbox out --skip 42 --skip 44").exit_code == 1
    (options, lines) = each(
      ("--skip 0043", "skipped issue-0043.eml\n1 issue unsent\n"),
      ("--skip 43 --skip 42 --skip 43", "skipped issue-0042.eml\nskipped issue-0043.eml\n"),
    )
    expect run_command("mbox out {options}") == CommandResult { stdout: "0 posts waiting\n{lines}" }
  })
}

test "a skip that's refused doesn't make the folder" with scenarios {
  with_mailbox(old_post(1), () => {
    expect run_command("mbox out {with_sendmail} --skip 1").exit_code == 1
    expect read_file("mbox") == old_post(1) and not has_folder()
  })
}

test "a skip is refused if another run sends the issue first" with scenarios {
  with_two_unsent(() => {
    sender = scenarios.start_command("mbox out --mailer slow {addresses}")
    scenarios.wait(1s)
    expect run_command("mbox out --skip 43")
      == CommandResult { exit_code: 1, stderr: "digest: can't skip issue 43, which isn't unsent\n" }
    expect sender.wait_for_exit(1s) == 0 and handed_over() == [42, 43]
  })
}

test "a skip is left for later along with a busy mailbox" with scenarios {
  with_two_unsent(() => {
    write_file("mbox.lock", "4711\n")
    busy = run_command("mbox out --skip 42")
    expect busy.exit_code == 75 and busy.stdout == "2 issues unsent\n"
  })
}

test "whatever fails, each issue is sent whole and in order, and at most one is repeated"
    with scenarios {
  set_time_limit(120s)
  with_busy_mailbox(() => {
    sending = "{busy_command} --max-age 0s {with_sendmail}"
    first = simulate(() => run_command(sending))
    expect run_command(sending).exit_code == 0
    scenarios.power_loss()
    expect run_command(sending) == CommandResult { stdout: "0 posts waiting\n" }
    expect_drained([])
    expect_sent([1, 2], repeats: if first.exit_code == 0 { 0 } else { 1 })
  })
}

test "whatever fails in a skip, no other issue is lost, and a skip that's reported lasts"
    with scenarios {
  set_time_limit(120s)
  with_two_unsent(() => {
    first = simulate(() => run_command("mbox out --skip 42 {with_sendmail}"))
    if not first.stdout.contains("skipped") { _ = run_command("mbox out --skip 42") }
    expect run_command("mbox out {with_sendmail}").exit_code == 0
    expect_sent([43], repeats: if first.exit_code == 0 { 0 } else { 1 })
  })
}

test "after a kill, an issue is sent just if the run that made it had sending on" with scenarios {
  set_time_limit(120s)
  operation = each(1..=operation_limit)
  was_on = each(true, false)
  with_busy_mailbox(() => {
    was_killed = kill_at(operation, if was_on { with_sendmail } else { "" })
    next = run_command("{busy_command} {if was_on { "" } else { with_sendmail }}")
    is_remade = next.stdout.contains("issue-0001.eml (2 posts)")
    expect next.exit_code == 0 and run_command("{busy_command} {with_sendmail}").exit_code == 0
    expect_drained([])
    if was_on != is_remade {
      expect_sent([1], repeats: if was_on and was_killed { 1 } else { 0 })
    } else {
      expect handed_over().is_empty()
    }
  })
}

test "a run that's killed beside its mailer leaves no copy once the issue is skipped"
    with scenarios {
  with_mailbox(old_post(1), () => {
    process = scenarios.start_command("mbox out --mailer stuck {addresses}")
    scenarios.wait(1m)
    process.signal(:kill)
    expect run_command("mbox out --skip 1").stdout == "0 posts waiting\nskipped issue-0001.eml\n"
    expect hidden_files() == [".state"]
  })
}

test "runs that overlap send each issue once, in order" with scenarios {
  with_busy_mailbox(() => {
    run_overlapping("{busy_command} --max-age 0s --mailer slow {addresses}")
    expect_sent([1, 2], repeats: 0)
  })
}

test "a run that's told to stop lets its mailer finish, and starts no other" with scenarios {
  with_two_unsent(() => {
    process = scenarios.start_command("mbox out --mailer slow {addresses}")
    scenarios.wait(1s)
    process.signal(each(:term, :int, :hup))
    expect process.wait_for_exit(1m) is not none
    expect process.stdout() == "0 posts waiting\nsent issue-0042.eml\n1 issue unsent\n"
    expect run_command("mbox out {with_sendmail}").exit_code == 0
    expect_sent([42, 43], repeats: 0)
  })
}

test "a run that's told to stop before it's done with the mailbox sends nothing" with scenarios {
  with_busy_mailbox(() => {
    stopped = interrupt("{busy_command} {with_sendmail}", :term, () => {
      read_file("out/issue-0001.eml") is not none
    })

    expect stopped.exit_code == 143
    expect stopped.stdout.ends_with("1 post waiting\n1 issue unsent\n") and stopped.stderr == ""
    expect handed_over().is_empty()
  })
}

test "the mailer can deliver to the mailbox" with scenarios {
  with_mailbox(old_conversation(), () => {
    expect run_command("mbox out --max-size 1 --mailer loopback {addresses}").exit_code == 0
    expect run_command("mbox out --max-age 0s").exit_code == 0
    expect issues() == [["Saturn"], ["Saturn"], ["back", "back"]]
  })
}

// A run that has one new post to publish, or none.
data SendingRun { has_post: Bool, mailer: Temper?, should_skip: Bool }
type Temper = takes | refuses
type SendingRuns = List<SendingRun> where it.size <= 10

test "any series of runs prints and sends what a queue of numbers would" (runs: SendingRuns)
    with scenarios {
  set_time_limit(120s)
  with_mailbox("", () => {
    var queue = List<Int>(), tried = List<Int>(), last = 0
    for step in runs {
      var options = "", lines = "", exit_code = 0
      skipped = if step.should_skip { copy queue.last() } else { none }
      if step.has_post {
        last += 1
        deliver(old_post(last))
        lines.add("published issue-{last.zero_pad(4)}.eml (1 post)\n")
        if step.mailer is not none { queue.push(last) }
      }

      lines.add("0 posts waiting\n")
      if skipped is some(number) {
        options.add(" --skip {number}")
        lines.add("skipped issue-{number.zero_pad(4)}.eml\n")
        queue.retain(other => other != number)
      }

      if step.mailer is some(temper) { options.add(" --mailer {temper is :takes} {addresses}") }
      if step.mailer == :takes {
        for number in queue { lines.add("sent issue-{number.zero_pad(4)}.eml\n") }
        tried.append(replace(edit queue, []))
      } else if step.mailer == :refuses and queue.first() is some(number) {
        tried.push(number)
        exit_code = 75
      }

      if queue.size > 0 {
        lines.add("{queue.size} issue{if queue.size > 1 { "s" } else { "" }} unsent\n")
      }

      ran = run_command("mbox out{options}")
      expect ran.exit_code == exit_code and ran.stdout == lines and handed_over() == tried
    }

    expect_whole_issues()
  })
}

test "a wrong urgent address is named, and changes nothing" with scenarios {
  option = each(
    "--urgent notices",
    "--urgent",
    "--urgent ''",
    "--urgent=-a@b",
    "--urgent a@b,c@d",
    "--urgent 'Club <a@b>'",
    "--urgent notices {with_urgent}",
    "{with_urgent} --urgent notices",
  )
  expect_wrong_option(option, "--urgent")
}
