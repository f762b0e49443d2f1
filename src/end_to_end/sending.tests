// Handing issues to the mailer, when nothing interrupts the run.
import server/scenarios { CommandResult, read_file, run_command, write_file }
import ./helpers/machine { deliver, hidden_files, issues, with_mailbox }
import ./helpers/mailers {
  FakeRelay, Relay, addresses, expect_whole_issues, handed_over, with_sendmail,
}
import ./helpers/posts { old_conversation, old_post, torn }

with Relay = FakeRelay {}

test "an issue is addressed and sent once, and what's set aside isn't" with scenarios {
  with_mailbox(old_conversation() + torn, () => {
    expect run_command("mbox out --mailer true {addresses} --reply-to club@example.org")
      == CommandResult {
        stdout: "set aside incomplete-0001.mbox (it ends in its body)\n"
          + "published issue-0001.eml (2 posts)\n0 posts waiting\nsent issue-0001.eml\n",
      }

    expect run_command("mbox out --mailer false {addresses}")
      == CommandResult { stdout: "0 posts waiting\n" }
    [attempt] = Relay.attempts else panic("one issue is handed over")
    expect attempt.arguments == ["-i", "-f", "digest@example.org", "--", "members@example.org"]
    expect attempt.input
      == "From: digest@example.org\nTo: members@example.org\n"
        + "Reply-To: club@example.org\nMessage-ID: {attempt.field("message-id")}\n"
        + (try read_file("out/issue-0001.eml"))
    expect hidden_files() == [".state"]
  })
}

test "a refused issue holds up the rest, and is tried again with the next run's addresses"
    with scenarios {
  with_mailbox(old_conversation(), () => {
    expect run_command("mbox out --max-size 1 --mailer false {addresses}") == CommandResult {
      exit_code: 75,
      stdout: "published issue-0001.eml (1 post)\npublished issue-0002.eml (1 post)\n0 posts waiting\n2 issues unsent\n",
      stderr: "digest: false didn't take issue-0001.eml: it exited with code 1\n",
    }

    published = read_file("out/issue-0001.eml") else panic("it was published")
    scenarios.remove_file("out/issue-0001.eml")
    write_file("out/issue-0002.eml", "edited")
    deliver(old_post(3))
    expect run_command("mbox out") == CommandResult {
      stdout: "published issue-0003.eml (1 post)\n0 posts waiting\n2 issues unsent\n",
    }

    expect run_command("mbox out --mailer sendmail --from +a@b --to c@d")
      == CommandResult { stdout: "0 posts waiting\nsent issue-0001.eml\nsent issue-0002.eml\n" }
    expect handed_over() == [1, 1, 2]
    ids = Relay.attempts.map(attempt => attempt.field("message-id"))
    expect Relay.attempts[1].input == "From: +a@b\nTo: c@d\nMessage-ID: {ids[0]}\n{published}"
    expect ids[2] != ids[0]
  })
}

test "the same issue in another folder has another Message-ID" with scenarios {
  with_mailbox("", () => {
    for folder in ["out", "other"] {
      deliver(old_post(1))
      expect run_command("mbox {folder} {with_sendmail}").exit_code == 0
    }

    expect Relay.attempts[0].field("message-id") != Relay.attempts[1].field("message-id")
  })
}

test "a mailer that can't be started leaves the issue unsent" with scenarios {
  Exec.only_scripts = true
  with_mailbox(old_post(1), () => {
    expect run_command("mbox out --mailer no-such-mailer {addresses}") == CommandResult {
      exit_code: 75,
      stdout: "published issue-0001.eml (1 post)\n0 posts waiting\n1 issue unsent\n",
      stderr: "digest: no-such-mailer didn't take issue-0001.eml: no such file or folder\n",
    }
  })
}

test "a mailer is stopped after --send-wait, which is 5 minutes by default" with scenarios {
  (option, limit) = each(("", 5m), ("--send-wait 1h", 1h))
  with_mailbox(old_post(1), () => {
    process = scenarios.start_command("mbox out --mailer stuck {addresses} {option}")
    expect process.wait_for_exit(limit - 1s) is none
    expect process.wait_for_exit(3s) == 75
    expect process.stderr() == "digest: stuck didn't take issue-0001.eml: it timed out\n"
    expect process.stdout().ends_with("1 issue unsent\n")
  })
}

test "a mailer's output is dropped, and its errors are passed on" with scenarios {
  with_mailbox(old_post(1), () => {
    expect run_command("mbox out --mailer chatty {addresses}") == CommandResult {
      stdout: "published issue-0001.eml (1 post)\n0 posts waiting\nsent issue-0001.eml\n",
      stderr: "the relay is slow\n",
    }
  })
}

test "a run that has failed sends nothing" with scenarios {
  with_mailbox(old_post(1), () => {
    expect run_command("mbox out --mailer false {addresses}").exit_code == 75
    write_file("mbox", "Friday: star party\n")
    failed = run_command("mbox out {with_sendmail}")
    expect failed.exit_code == 1 and failed.stdout == "1 issue unsent\n" and handed_over() == [1]
  })
}

test "the mailer can deliver to the mailbox" with scenarios {
  with_mailbox(old_conversation(), () => {
    expect run_command("mbox out --max-size 1 --mailer loopback {addresses}").exit_code == 0
    expect run_command("mbox out --max-age 0s").exit_code == 0
    expect issues() == [["Saturn"], ["Saturn"], ["back", "back"]]
  })
}

// A run that has one new post to publish, or none.
data SendingRun { has_post: Bool, mailer: Temper?, should_skip: Bool }
type Temper = takes | refuses
type SendingRuns = List<SendingRun> where it.size <= 10

test "any series of runs prints and sends what a queue of numbers would" (runs: SendingRuns)
    with scenarios {
  set_time_limit(120s)
  with_mailbox("", () => {
    var queue = List<Int>(), tried = List<Int>(), last = 0
    for step in runs {
      var options = "", lines = "", exit_code = 0
      skipped = if step.should_skip { copy queue.last() } else { none }
      if step.has_post {
        last += 1
        deliver(old_post(last))
        lines.add("published issue-{last.zero_pad(4)}.eml (1 post)\n")
        if step.mailer is not none { queue.push(last) }
      }

      lines.add("0 posts waiting\n")
      if skipped is some(number) {
        options.add(" --skip {number}")
        lines.add("skipped issue-{number.zero_pad(4)}.eml\n")
        queue.retain(other => other != number)
      }

      if step.mailer is some(temper) { options.add(" --mailer {temper is :takes} {addresses}") }
      if step.mailer == :takes {
        for number in queue { lines.add("sent issue-{number.zero_pad(4)}.eml\n") }
        tried.append(replace(edit queue, []))
      } else if step.mailer == :refuses and queue.first() is some(number) {
        tried.push(number)
        exit_code = 75
      }

      if queue.size > 0 {
        lines.add("{queue.size} issue{if queue.size > 1 { "s" } else { "" }} unsent\n")
      }

      ran = run_command("mbox out{options}")
      expect ran.exit_code == exit_code and ran.stdout == lines and handed_over() == tried
    }

    expect_whole_issues()
  })
}
