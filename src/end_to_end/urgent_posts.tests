// What --urgent publishes ahead of the other mail.
import server/scenarios { CommandResult, read_file, run_command, write_file }
import ./helpers/interruptions { run_overlapping }
import ./helpers/machine { deliver, issues, never_overdue, set_aside, with_mailbox, with_urgent }
import ./helpers/mailers { FakeRelay, Relay, addresses, expect_sent }
import ./helpers/posts { fresh_post, notice, old_conversation, old_post, post_with }

with Relay = FakeRelay {}

test "a notice is published at once, and the other posts wait unchanged" with scenarios {
  (question, reply) = (old_post(1), old_post(2, answers: 1))
  with_mailbox(question + notice(3) + reply, () => {
    expect run_command("mbox out {never_overdue} {each("", "--urgent other@example.org")}")
      == CommandResult { stdout: "3 posts waiting\n" }
    expect run_command("mbox out {never_overdue} {with_urgent}")
      == CommandResult { stdout: "published issue-0001.eml (1 post)\n2 posts waiting\n" }
    expect issues() == [["Tonight is off"]] and read_file("mbox") == question + reply
    expect run_command("mbox out {with_urgent}")
      == CommandResult { stdout: "published issue-0002.eml (2 posts)\n0 posts waiting\n" }
  })
}

test "a notice goes ahead of overdue posts, in an issue of its own" with scenarios {
  with_mailbox(old_conversation() + notice(3), () => {
    expect run_command("mbox out {with_urgent}").stdout
      == "published issue-0001.eml (1 post)\npublished issue-0002.eml (2 posts)\n0 posts waiting\n"
    expect issues() == [["Tonight is off"], ["Saturn", "Saturn"]]
  })
}

test "only the address in the From field makes a post urgent" with scenarios {
  deliveries = [
    post_with("Mars", from: `"notices@example.org" <eve@example.org>`, sender: "eve@example.org"),
    post_with("M42", from: "Cy <cy@example.org>", sender: "notices@example.org"),
    post_with("Tonight is off", from: "Club <NOTICES@Example.ORG>", sender: "bounce@example.org"),
    post_with("M31", from: "oldnotices@example.org", sender: "oldnotices@example.org"),
    post_with("Venus", sender: "notices@example.org"),
    post_with("Aurora", from: "alerts@example.org (Aurora watch)", sender: "bounce@example.org"),
  ]
  with_mailbox(deliveries.join(""), () => {
    expect run_command("mbox out {never_overdue} {with_urgent} --urgent Alerts@example.org")
      == CommandResult { stdout: "published issue-0001.eml (2 posts)\n4 posts waiting\n" }
    expect issues() == [["Tonight is off", "Aurora"]]
  })
}

test "notices that overflow an issue go on in the next, which isn't filled up" with scenarios {
  later = notice(4, "The gate is shut", "Park in the lane.")
    + notice(5, "Friday instead", "Bring a red torch.")
  with_mailbox(old_post(1) + notice(3) + later, () => {
    expect run_command("mbox out {never_overdue} --max-size 400 {with_urgent}").stdout
      == "published issue-0001.eml (2 posts)\npublished issue-0002.eml (1 post)\n1 post waiting\n"
    expect issues() == [["Tonight is off", "The gate is shut"], ["Friday instead"]]
  })
}

test "an incomplete notice is set aside" with scenarios {
  half = copy notice(3).trim_suffix("ng in.\n\n")
  with_mailbox(old_post(1) + half, () => {
    expect run_command("mbox out {never_overdue} {with_urgent}") == CommandResult {
      stdout: "set aside incomplete-0001.mbox (it ends in its body)\n1 post waiting\n",
    }

    expect set_aside() == [half]
  })
}

test "an urgent issue is numbered and sent like any other" with scenarios {
  with_mailbox(old_post(1) + notice(3), () => {
    write_file("out/issue-0041.eml", "Subject: Digest, issue 41\n\nA back issue.\n")
    expect run_command("mbox out {never_overdue} {with_urgent} --mailer true {addresses}")
      == CommandResult {
        stdout: "published issue-0042.eml (1 post)\n1 post waiting\nsent issue-0042.eml\n",
      }

    expect_sent([42], repeats: 0)
  })
}

// A notice that answers the first of two waiting posts.
fn with_urgent_reply(scene: fn()) {
  reply = post_with("off", from: "notices@example.org", answers: "party")
  with_mailbox(fresh_post("party") + fresh_post("other") + reply, scene)
}

test "whatever fails, a notice comes out once, after what it answers and ahead of the rest"
    with scenarios {
  set_time_limit(120s)
  with_urgent_reply(() => {
    _ = simulate(() => run_command("mbox out {with_urgent}"))
    deliver(notice(3) + fresh_post("late"))
    expect run_command("mbox out {with_urgent}").stdout.ends_with("\n2 posts waiting\n")
    scenarios.power_loss()
    expect run_command("mbox out --max-age 0s").exit_code == 0

    // The two notices share an issue if the first run committed nothing.
    found = issues()
    expect found == [["party", "off"], ["Tonight is off"], ["other", "late"]]
      or found == [["party", "off", "Tonight is off"], ["other", "late"]]
  })
}

test "runs that overlap publish and send a notice once" with scenarios {
  with_urgent_reply(() => {
    run_overlapping("mbox out {with_urgent} --mailer slow {addresses}")
    expect issues() == [["party", "off"]]
    expect_sent([1], repeats: 0)
  })
}
