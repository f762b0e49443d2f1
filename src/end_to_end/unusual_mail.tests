// Mail that's easy to misread.
import server/scenarios { CommandResult, read_file, run_command }
import ./helpers/machine {
  deliver, issued_messages, issues, never_overdue, set_aside, with_mailbox, with_urgent,
}
import ./helpers/posts { notice, old_post, post_with, torn }

test "a notice with prose that resembles a From line is published whole" with scenarios {
  body = "When: From dusk Sat Jan 9 18:30 until 2300\nWhere: Hill Farm\n\nBring a coat."
  with_mailbox(old_post(1) + notice(3, "Star party moved", body), () => {
    expect run_command("mbox out {never_overdue} {with_urgent}")
      == CommandResult { stdout: "published issue-0001.eml (1 post)\n1 post waiting\n" }
    expect issues() == [["Star party moved"]] and issued_messages()[0][0].ends_with("\n\n{body}\n")
  })
}

test "a header is read under a From line that's quoted twice" with scenarios {
  reply = post_with(
    "Re: Saturn",
    from: "Club <notices@example.org>",
    id: "3",
    answers: "1",
    header_top: ">>From notices@example.org Sun Jan  5 22:04:00 2020\n",
  )
  with_mailbox(reply + old_post(1) + post_with("M42"), () => {
    expect run_command("mbox out {never_overdue} {with_urgent}")
      == CommandResult { stdout: "published issue-0001.eml (2 posts)\n1 post waiting\n" }
    expect (try read_file("out/issue-0001.eml")).contains(
      "  1. Saturn (unknown)\n  2.   Re: Saturn (Club)\n"
    )
  })
}

test "a Content-Length counts under From lines that are quoted more than once" with scenarios {
  line = "From di@example.org Sun Jan  5 22:03:00 2020\n"
  header_top = ">>>{line}>>{line}From: Di <di@example.org>\nContent-Length: 5000\n"
  short = post_with("Aurora", header_top: header_top)
  with_mailbox(short + old_post(1), () => {
    expect run_command("mbox out") == CommandResult {
      stdout: "set aside incomplete-0001.mbox (it's shorter than its Content-Length)\n"
        + "published issue-0001.eml (1 post)\n0 posts waiting\n",
    }

    expect set_aside() == [short]
  })
}

test "a cut delivery doesn't swallow a message whose header begins unusually" with scenarios {
  first_line =
    each("X-Spam+Score: 0", "1-Id: x", "Received : x", ">>From a Sun Jan  5 22:04:00 2020")
  whole =
    post_with("Tonight is off", from: "Club <notices@example.org>", header_top: "{first_line}\n")
  with_mailbox(torn + whole, () => {
    expect run_command("mbox out {never_overdue} {with_urgent}") == CommandResult {
      stdout: "set aside incomplete-0001.mbox (it ends in its body)\n"
        + "published issue-0001.eml (1 post)\n0 posts waiting\n",
    }

    expect set_aside() == [torn]
    expect (try read_file("out/issue-0001.eml")).contains("1. Tonight is off (Club)\n")
  })
}

test "a From line and a header that are pasted with a mark before each line are text"
    with scenarios {
  body = "This came back:\n|From bob@example.org Sun Jan  5 21:00:00 2020\n|Subject: Titan\n\nWhy?"
  with_mailbox(post_with("An odd bounce", body: body), () => {
    expect run_command("mbox out")
      == CommandResult { stdout: "published issue-0001.eml (1 post)\n0 posts waiting\n" }
    expect issued_messages() == [["Subject: An odd bounce\n\n{body}\n"]]
  })
}

test "a multipart that quotes its closing boundary is published only if it's whole" with scenarios {
  cut = post_with(
    "Mars",
    body: "--=-=-=\n\nYour post ended like this:\n> --=-=-=--\n\n"
      + "--=-=-=\nContent-Type: image/png\nContent-Transfer-Encoding: base64",
    header_top: "Content-Type: multipart/mixed; boundary=\"=-=-=\"\n",
  )
  with_mailbox(old_post(1) + cut, () => {
    expect run_command("mbox out") == CommandResult {
      stdout: "set aside incomplete-0001.mbox (its last MIME part isn't closed)\n"
        + "published issue-0001.eml (1 post)\n0 posts waiting\n",
    }

    deliver("{cut}iVBORw0KGgo=\n--=-=-=--\n\n")
    expect run_command("mbox out").stdout == "published issue-0002.eml (1 post)\n0 posts waiting\n"
    expect set_aside() == [cut] and issues() == [["Saturn"], ["Mars"]]
  })
}
