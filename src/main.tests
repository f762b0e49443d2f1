// These tests run the real main on a simulated machine.
import file_details
import io
import sim
import tasks
import unix
import extra/mime
import server/scenarios { CommandResult, main_host, read_file, run_command, write_file }

// Every post is this long, so that "--max-size 400" makes issues of two.
const post_size = 200

// Returns a delivery that has just arrived.
fn mail(id: Str, answers: Str = "") -> Text {
  date = zone.format("%a %b %e %H:%M:%S %Y", Clock.now())
  reply = if answers.is_empty() { "" } else { "In-Reply-To: <{answers}@club>\n" }
  header = "From ann@club {date}\nMessage-ID: <{id}@club>\n{reply}Subject: {id}\n\n"
  "{header.pad_end(post_size - 2, '*')}\n\n"
}

fn with_mailbox(contents: Str, scene: fn()) {
  scenarios.run(main, autostart: false, files: [("mbox", contents)], scene)
}

// Returns the messages in each issue, as a mail program finds them.
fn issued_messages() -> List<List<Text>> {
  var found = List<List<Text>>()
  while read_file("out/issue-{(found.size + 1).zero_pad(4)}.eml") is some(text) {
    (root, problems) = mime.parse(text, mime.Limits {})
    expect problems.is_empty()
    found.push(root.parts[1].parts.map(part => part.body.utf8_lossy()))
  }

  found
}

// Returns the subjects of the posts in each issue.
fn issues() -> List<List<Text>> {
  issued_messages().map(messages => messages.map(message => {
    mime.Headers.parse(message).get_text("subject") else panic("every post has a subject")
  }))
}

// Returns the contents of each file that was set aside.
fn set_aside() -> List<Text> {
  var found = List<Text>()
  while read_file("out/incomplete-{(found.size + 1).zero_pad(4)}.mbox") is some(text) {
    found.push(text)
  }

  found
}

test "full issues are published, and the rest waits until it's overdue" with scenarios {
  (b, c) = (mail("b"), mail("c"))
  with_mailbox(mail("reply", answers: "a") + b + mail("a"), () => {
    expect run_command("mbox out") == CommandResult { stdout: "3 posts waiting\n" }
    expect run_command("mbox out --max-size 400")
      == CommandResult { stdout: "published issue-0001.eml (2 posts)\n1 post waiting\n" }
    expect read_file("mbox") == b and read_file("mbox.lock") is none

    scenarios.move_clock(23h)
    write_file("mbox", b + c)
    expect run_command("mbox out").stdout == "2 posts waiting\n"
    scenarios.move_clock(1h)
    expect run_command("mbox out").stdout == "published issue-0002.eml (2 posts)\n0 posts waiting\n"
    expect issues() == [["a", "reply"], ["b", "c"]] and read_file("mbox") == ""
    expect run_command("mbox out") == CommandResult { stdout: "0 posts waiting\n" }
  })
}

test "an incomplete delivery is set aside even if no issue is due" with scenarios {
  (first, half, reply) = (mail("a"), copy mail("b")[..150], mail("c", answers: "b"))
  with_mailbox(first + half + reply, () => {
    expect run_command("mbox out").stdout
      == "set aside incomplete-0001.mbox (it ends in its body)\n2 posts waiting\n"
    expect read_file("out/incomplete-0001.mbox") == half and read_file("mbox") == first + reply
  })
}

test "a file that isn't a mailbox is left alone" with scenarios {
  with_mailbox("Friday: star party\n", () => {
    expect run_command("mbox out")
      == CommandResult { exit_code: 1, stderr: "digest: \"mbox\" isn't a mailbox\n" }
    expect read_file("mbox") == "Friday: star party\n"
    expect run_command("typo out")
      == CommandResult { exit_code: 1, stderr: "digest: \"typo\": no such file or folder\n" }
  })
}

test "a file is left alone even if its first bytes could begin a delivery" with scenarios {
  contents = each("\0\0\0\u{18}ftypmp42", "From the secretary\n\nDues are due.\n")
  with_mailbox(contents, () => {
    expect run_command("mbox out")
      == CommandResult { exit_code: 1, stderr: "digest: \"mbox\" isn't a mailbox\n" }
    expect read_file("mbox") == contents
  })
}

// What a delivery leaves if it stops before its first field has a name.
type Stump = zeros | cut(size: StumpSize)
type StumpSize = Int where 1 <= it <= 45
type Stumps = List<Stump> where 1 <= it.size <= 4

test "stumps alone are set aside, but not when they're the start of some other file" (
  stumps: Stumps,
) with scenarios {
  contents = stumps
    .map(stump => match stump {
      :zeros => "\0\0\0"
      :cut(size) => copy mail("a")[..size]
    })
    .join("")
  with_mailbox(contents, () => {
    expect run_command("mbox out").exit_code == 0
    expect read_file("mbox") == ""
    expect set_aside().join("") == contents

    other = "{contents[..min(contents.size, 20)]} star party\nBring a flask.\n"
    write_file("mbox", other)
    expect run_command("mbox out").exit_code == 1 and read_file("mbox") == other
  })
}

test "a mailbox that stays locked is left for later" with scenarios {
  with_mailbox(mail("a"), () => {
    write_file("mbox.lock", "4711\n")
    expect run_command("mbox out --max-age 0s")
      == CommandResult { exit_code: 75, stderr: "digest: \"mbox\": it's busy\n" }
    expect issues().is_empty()
    expect run_command("mbox out --max-age 0s --no-dot-lock").exit_code == 0
    expect issues() == [["a"]]
  })
}

test "a delivery in progress is left alone when the mailbox is named by a link" with scenarios {
  half = copy mail("a")[..150]
  with_mailbox(half, () => {
    write_file("mbox.lock", "4711\n")
    main_host().run_function(() => file_details.make_symlink("mbox", "link"))
    expect run_command("link out")
      == CommandResult { exit_code: 75, stderr: "digest: \"link\": it's busy\n" }
    expect read_file("mbox") == half
  })
}

test "a damaged state stops the run before it touches the mailbox" with scenarios {
  message = mail("a")
  with_mailbox(message, () => {
    write_file("out/.state", "nonsense")
    expect run_command("mbox out --max-age 0s")
      == CommandResult { exit_code: 1, stderr: "digest: out/.state is damaged\n" }
    expect read_file("mbox") == message and issues().is_empty()
  })
}

test "a wrong option is refused" with scenarios {
  option = each("--max-size 0", "--max-size lots", "--max-age=-1h", "--wait soon")
  with_mailbox("", () => { expect run_command("mbox out {option}").exit_code == 2 })
}

// ## Crashes and races

const command = "mbox out --max-size 400"
const torn = "From bob@club Tue Jan  5 21:30:00 2027\nSubject: torn\n\nThe seeing w"

// `command` publishes a and its reply, sets the torn delivery aside, and moves b to the top.
fn with_busy_mailbox(scene: fn()) {
  with_mailbox(mail("reply", answers: "a") + mail("b") + mail("a") + torn, scene)
}

// Appends to the mailbox as a mailer does, durably and in place.
fn deliver(message: Str) {
  main_host().run_function(() => {
    file = io.open_to_write("mbox")
    file.add(message)
    file.sync()
  })
}

// Runs `command`, and kills it before this file operation. Returns false if it ended first.
fn kill_at(operation: Int) -> Bool {
  (_, killed) = sim.pause_at_file_operation(operation, 1m, () => run_command(command), sim.kill)
  killed is not none
}

// Runs `command` on a slow disk, and sends it a signal as soon as it has overwritten the mailbox.
fn interrupt_after_overwrite(signal: unix.SignalKind) {
  scenarios.set_disk_fault(:slow(100ms))
  process = scenarios.start_command(command)
  while not (read_file("mbox") else "").has(0) { scenarios.wait(50ms) }
  process.signal(signal)
  _ = process.wait_for_exit(1m)
  scenarios.set_disk_fault(:ok)
}

// More than the file operations of any run here.
const operation_limit = 200

// Drains the busy mailbox, and checks that its mail and the `later` posts each came out once.
fn expect_drained(later: [Text]) {
  expect run_command("{command} --max-age 0s").exit_code == 0
  expect issues().flat_map(posts => posts) == ["a", "reply", "b"].map(s => copy s) + later
  expect read_file("out/incomplete-0001.mbox") == torn
  expect read_file("out/incomplete-0002.mbox") is none
  expect read_file("mbox") == "" and read_file("mbox.lock") is none
}

test "whatever fails, each message comes out once, with those that arrive afterward"
    with scenarios {
  with_busy_mailbox(() => {
    _ = simulate(() => run_command(command))
    later: List<Text> = each([], ["c"], ["c", "d", "e", "f"])
    for id in later { deliver(mail(id)) }

    expect run_command(command).exit_code == 0
    scenarios.power_loss()
    expect_drained(later)
  })
}

test "whatever fails in a recovery, the new mail is kept" with scenarios {
  with_busy_mailbox(() => {
    interrupt_after_overwrite(:kill)
    deliver(mail("c"))
    _ = simulate(() => run_command(command))
    deliver(mail("d"))
    expect_drained(["c", "d"])
  })
}

test "a kill at any point loses no later mail, and repeats no issue that was sent" with scenarios {
  set_time_limit(120s)
  operation = each(1..=operation_limit)
  with_busy_mailbox(() => {
    was_killed = kill_at(operation)
    if operation == operation_limit { expect not was_killed }
    sent = read_file("out/issue-0001.eml")
    scenarios.remove_file("out/issue-0001.eml")
    deliver(mail("c"))

    expect run_command(command).exit_code == 0
    if sent is some(text) {
      expect read_file("out/issue-0001.eml") is none
      write_file("out/issue-0001.eml", text)
    }

    expect_drained(["c"])
  })
}

test "a second delivery of the very same bytes isn't taken for the first" with scenarios {
  set_time_limit(120s)
  message = mail("a") + mail("b")
  with_mailbox(message, () => {
    _ = kill_at(each(1..=operation_limit))
    deliver(message)
    expect run_command(command).exit_code == 0
    expect issues().flat_map(posts => posts).sorted() == ["a", "a", "b", "b"]
  })
}

test "runs that overlap publish each post once" with scenarios {
  with_busy_mailbox(() => {
    results = simulate(only: [], () => tasks.map_index(3, _ => run_command("{command} --wait 1h")))
    expect results.all(result => result.exit_code == 0)
    expect_drained([])
  })
}

test "a mailbox that's edited after a crash is left alone until the run is abandoned"
    with scenarios {
  b = mail("b")
  with_busy_mailbox(() => {
    interrupt_after_overwrite(:kill)
    refilled = mail("c") + mail("d") + mail("e") + mail("f")
    write_file("mbox", refilled)
    expect run_command("mbox out") == CommandResult {
      exit_code: 1,
      stderr: "digest: \"mbox\" was edited after an interrupted run; tidy it by hand, then pass --abandon\n",
    }

    expect read_file("mbox") == refilled

    expect run_command("mbox out --abandon").stdout
      == "saved rescued-0001.mbox (the posts that were to stay in the mailbox)\n4 posts waiting\n"
    expect read_file("out/rescued-0001.mbox") == b and read_file("mbox") == refilled
    expect run_command("mbox out") == CommandResult { stdout: "4 posts waiting\n" }
  })
}

test "a run that can be finished isn't abandoned, or applied to another mailbox" with scenarios {
  with_busy_mailbox(() => {
    interrupt_after_overwrite(:kill)
    write_file("other", "")
    refused = run_command(each("other out", "other out --abandon"))
    expect refused.exit_code == 1 and refused.stderr.contains("/here/mbox")

    expect run_command("mbox out --abandon").stdout
      == "finished an interrupted run\n1 post waiting\n"
    expect_drained([])
  })
}

test "a run that's told to stop first finishes with the mailbox" with scenarios {
  b = mail("b")
  with_busy_mailbox(() => {
    interrupt_after_overwrite(each(:term, :int, :hup))
    expect read_file("mbox") == b and read_file("mbox.lock") is none
    expect run_command(command) == CommandResult { stdout: "1 post waiting\n" }
  })
}

test "a run that's waiting for a lock stops at once" with scenarios {
  with_busy_mailbox(() => {
    write_file("mbox.lock", "4711\n")
    process = scenarios.start_command(command)
    scenarios.wait(1s)
    process.signal(:term)
    expect process.wait_for_exit(1s) == 143
    expect read_file("mbox.lock") == "4711\n" and issues().is_empty()
  })
}

// ## Any history

type Event =
  | post
  | reply             // It answers the latest post.
  | overtaking_reply  // It arrives just ahead of the post that it answers.
  | torn_post(size: TornSize)
  | half_a_day
  | whole_run
  | killed_run(operation: KillPoint)
  | power_cut

type TornSize = Int where 1 <= it < post_size
type KillPoint = Int where 1 <= it <= 120
type History = List<Event> where it.size <= 16

// What mailers have delivered. `replies` pairs each reply with the post that it answers.
data Delivered { messages: List<Text> = [], replies: List<(Int, Int)> = [], torn: Text = "" }

// Returns the next message's delivery.
fn Delivered.add(edit self, answered: Int? = none) -> Text {
  delivery = mail("m{@messages.size}", answered.map(number => "m{number}") else "")
  if answered is some(number) { @replies.push((@messages.size, number)) }
  @messages.push(copy delivery[delivery.find_or_end('\n') + 1..delivery.size - 1])
  delivery
}

fn play(event: Event, edit delivered: Delivered) {
  count = delivered.messages.size
  match event {
    :post => deliver(delivered.add())
    :reply => deliver(delivered.add(if count > 0 { count - 1 } else { none }))
    :overtaking_reply => {
      question = delivered.add()
      deliver(delivered.add(count) + question)
    }
    :torn_post(size) => {
      stump = copy mail("torn")[..size]
      deliver(stump)
      delivered.torn.add(stump)
    }
    :half_a_day => scenarios.move_clock(12h)
    :whole_run => { expect run_command(command).exit_code == 0 }
    :killed_run(operation) => _ = kill_at(operation)
    :power_cut => scenarios.power_loss()
  }
}

test "after any history, each message is read once, whole, and after what it answers" (
  history: History,
) with scenarios {
  set_time_limit(120s)
  with_mailbox("", () => {
    var delivered = Delivered {}
    for event in history { play(event, edit delivered) }
    expect run_command("{command} --max-age 0s").exit_code == 0
    expect read_file("mbox") == ""

    digests = issued_messages()
    expect digests.all(messages => 1 <= messages.size <= 2)
    in_order = digests.flat_map(messages => messages)
    expect in_order.sorted() == delivered.messages.sorted()
    for (reply, answered) in delivered.replies {
      expect (try in_order.find(delivered.messages[answered]))
        < (try in_order.find(delivered.messages[reply]))
    }

    expect set_aside().join("") == delivered.torn
  })
}
