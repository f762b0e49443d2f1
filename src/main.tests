// These tests run the real main on a simulated machine.
import extra/mime
import server/scenarios { CommandResult, read_file, run_command, write_file }

// Every post is this long, so that "--max-size 400" makes issues of two.
const post_size = 200

// Returns a delivery that has just arrived.
fn mail(id: Str, answers: Str = "") -> Text {
  date = zone.format("%a %b %e %H:%M:%S %Y", Clock.now())
  reply = if answers.is_empty() { "" } else { "In-Reply-To: <{answers}@club>\n" }
  header = "From ann@club {date}\nMessage-ID: <{id}@club>\n{reply}Subject: {id}\n\n"
  "{header.pad_end(post_size - 2, '*')}\n\n"
}

fn with_mailbox(contents: Str, scene: fn()) {
  scenarios.run(main, autostart: false, files: [("mbox", contents)], scene)
}

// Returns the subjects of the posts in each issue.
fn issues() -> List<List<Text>> {
  var found = List<List<Text>>()
  while read_file("out/issue-{(found.size + 1).zero_pad(4)}.eml") is some(text) {
    (root, problems) = mime.parse(text, mime.Limits {})
    expect problems.is_empty()
    found.push(root.parts[1].parts.map(part => {
      mime.Headers.parse(part.body).get_text("subject") else panic("every post has a subject")
    }))
  }

  found
}

test "full issues are published, and the rest waits until it's overdue" with scenarios {
  (b, c) = (mail("b"), mail("c"))
  with_mailbox(mail("reply", answers: "a") + b + mail("a"), () => {
    expect run_command("mbox out") == CommandResult { stdout: "3 posts waiting\n" }
    expect run_command("mbox out --max-size 400")
      == CommandResult { stdout: "published issue-0001.eml (2 posts)\n1 post waiting\n" }
    expect read_file("mbox") == b and read_file("mbox.lock") is none

    scenarios.move_clock(23h)
    write_file("mbox", b + c)
    expect run_command("mbox out").stdout == "2 posts waiting\n"
    scenarios.move_clock(1h)
    expect run_command("mbox out").stdout == "published issue-0002.eml (2 posts)\n0 posts waiting\n"
    expect issues() == [["a", "reply"], ["b", "c"]] and read_file("mbox") == ""
    expect run_command("mbox out") == CommandResult { stdout: "0 posts waiting\n" }
  })
}

test "an incomplete delivery is set aside even if no issue is due" with scenarios {
  (first, torn, reply) = (mail("a"), copy mail("b")[..150], mail("c", answers: "b"))
  with_mailbox(first + torn + reply, () => {
    expect run_command("mbox out").stdout
      == "set aside incomplete-0001.mbox (it ends in its body)\n2 posts waiting\n"
    expect read_file("out/incomplete-0001.mbox") == torn and read_file("mbox") == first + reply
  })
}

test "a file that isn't a mailbox is left alone" with scenarios {
  with_mailbox("Friday: star party\n", () => {
    expect run_command("mbox out")
      == CommandResult { exit_code: 1, stderr: "digest: \"mbox\" isn't a mailbox\n" }
    expect read_file("mbox") == "Friday: star party\n"
    expect run_command("typo out")
      == CommandResult { exit_code: 1, stderr: "digest: \"typo\": no such file or folder\n" }
  })
}

test "a mailbox that stays locked is left for later" with scenarios {
  with_mailbox(mail("a"), () => {
    write_file("mbox.lock", "4711\n")
    expect run_command("mbox out --max-age 0s")
      == CommandResult { exit_code: 75, stderr: "digest: \"mbox\": it's busy\n" }
    expect issues().is_empty()
    expect run_command("mbox out --max-age 0s --no-dot-lock").exit_code == 0
    expect issues() == [["a"]]
  })
}

test "a wrong option is refused" with scenarios {
  option = each("--max-size 0", "--max-size lots", "--max-age=-1h", "--wait soon")
  with_mailbox("", () => { expect run_command("mbox out {option}").exit_code == 2 })
}
