// Which posts a run publishes, and in which issues.
import server/scenarios { CommandResult, read_file, run_command, write_file }
import ./helpers/machine { issued_messages, issues, never_overdue, with_mailbox }
import ./helpers/posts { fresh_post, from_ann, post_with }

test "full issues are published, and the rest waits until it's overdue" with scenarios {
  (b, c) = (fresh_post("b"), fresh_post("c"))
  with_mailbox(fresh_post("reply", answers: "a") + b + fresh_post("a"), () => {
    expect run_command("mbox out") == CommandResult { stdout: "3 posts waiting\n" }
    expect run_command("mbox out --max-size 400")
      == CommandResult { stdout: "published issue-0001.eml (2 posts)\n1 post waiting\n" }
    expect read_file("mbox") == b and read_file("mbox.lock") is none

    scenarios.move_clock(23h)
    write_file("mbox", b + c)
    expect run_command("mbox out").stdout == "2 posts waiting\n"
    scenarios.move_clock(1h)
    expect run_command("mbox out").stdout == "published issue-0002.eml (2 posts)\n0 posts waiting\n"
    expect issues() == [["a", "reply"], ["b", "c"]] and read_file("mbox") == ""
    expect run_command("mbox out") == CommandResult { stdout: "0 posts waiting\n" }
  })
}

fn from_bob() -> Text {
  post_with("Re: Saturn", from: "Bob <bob@example.org>", id: "2", answers: "1", body: "Titan too.")
}

test "an issue is due at just the size that the mailbox stores" with scenarios {
  with_mailbox(from_ann() + from_bob(), () => {
    expect run_command("mbox out {never_overdue} --max-size 314")
      == CommandResult { stdout: "2 posts waiting\n" }
    expect run_command("mbox out {never_overdue} --max-size 313")
      == CommandResult { stdout: "published issue-0001.eml (2 posts)\n0 posts waiting\n" }
  })
}

test "posts that answer each other share an issue, however small it should be" with scenarios {
  reply =
    post_with("Re: Saturn", from: "Cy <cy@example.org>", id: "3", answers: "2", body: "And Rhea.")
  with_mailbox(reply + from_ann(answers: "2") + from_bob(), () => {
    expect run_command("mbox out --max-size 1") == CommandResult {
      stdout: "published issue-0001.eml (2 posts)\npublished issue-0002.eml (1 post)\n0 posts waiting\n",
    }

    expect issued_messages()[1][0].ends_with("And Rhea.\n")
  })
}

test "a post whose From line has no date is due at once, and takes others along" with scenarios {
  undated = "From cy@example.org\nFrom: Cy <cy@example.org>\nSubject: M42\n"
    + "Message-ID: <3@example.org>\n\nFour stars in the Trapezium.\n\n"
  with_mailbox(from_ann() + undated, () => {
    expect run_command("mbox out {never_overdue}")
      == CommandResult { stdout: "published issue-0001.eml (2 posts)\n0 posts waiting\n" }
  })
}
