// What the next run makes of a kill, a power cut or a failing disk.
import server/scenarios { CommandResult, read_file, run_command, write_file }
import ./helpers/interruptions {
  busy_command, expect_drained, interrupt_after_overwrite, kill_at, operation_limit,
  with_busy_mailbox,
}
import ./helpers/machine { deliver, issued_messages, issues, set_aside, with_mailbox }
import ./helpers/posts { fresh_post, fresh_post_size, torn }

test "whatever fails, each message comes out once, with those that arrive afterward"
    with scenarios {
  set_time_limit(120s)
  with_busy_mailbox(() => {
    _ = simulate(() => run_command(busy_command))
    later: List<Text> = each([], ["c"], ["c", "d", "e", "f"])
    for id in later { deliver(fresh_post(id)) }

    expect run_command(busy_command).exit_code == 0
    scenarios.power_loss()
    expect_drained(later)
  })
}

test "whatever fails in a recovery, the new mail is kept" with scenarios {
  with_busy_mailbox(() => {
    interrupt_after_overwrite(:kill)
    deliver(fresh_post("c"))
    _ = simulate(() => run_command(busy_command))
    deliver(fresh_post("d"))
    expect_drained(["c", "d"])
  })
}

test "a kill at any point loses no later mail, and repeats no issue that was moved out"
    with scenarios {
  set_time_limit(120s)
  operation = each(1..=operation_limit)
  with_busy_mailbox(() => {
    _ = kill_at(operation)
    moved_out = read_file("out/issue-0001.eml")
    scenarios.remove_file("out/issue-0001.eml")
    deliver(fresh_post("c"))

    expect run_command(busy_command).exit_code == 0
    if moved_out is some(text) {
      expect read_file("out/issue-0001.eml") is none
      write_file("out/issue-0001.eml", text)
    }

    expect_drained(["c"])
  })
}

test "a second delivery of the very same bytes isn't taken for the first" with scenarios {
  set_time_limit(120s)
  message = fresh_post("a") + fresh_post("b")
  with_mailbox(message, () => {
    _ = kill_at(each(1..=operation_limit))
    deliver(message)
    expect run_command(busy_command).exit_code == 0
    expect issues().flat_map(posts => posts).sorted() == ["a", "a", "b", "b"]
  })
}

test "a mailbox that's edited after a crash is left alone until the run is abandoned"
    with scenarios {
  b = fresh_post("b")
  with_busy_mailbox(() => {
    interrupt_after_overwrite(:kill)
    refilled = fresh_post("c") + fresh_post("d") + fresh_post("e") + fresh_post("f")
    write_file("mbox", refilled)
    expect run_command("mbox out") == CommandResult {
      exit_code: 1,
      stderr: "digest: \"mbox\" was edited after an interrupted run; tidy it by hand, then pass --abandon\n",
    }

    expect read_file("mbox") == refilled

    expect run_command("mbox out --abandon").stdout
      == "saved rescued-0001.mbox (the posts that were to stay in the mailbox)\n4 posts waiting\n"
    expect read_file("out/rescued-0001.mbox") == b and read_file("mbox") == refilled
    expect run_command("mbox out") == CommandResult { stdout: "4 posts waiting\n" }
  })
}

test "a run that can be finished isn't abandoned, or applied to another mailbox" with scenarios {
  with_busy_mailbox(() => {
    interrupt_after_overwrite(:kill)
    write_file("other", "")
    refused = run_command(each("other out", "other out --abandon"))
    expect refused.exit_code == 1 and refused.stderr.contains("/here/mbox")

    expect run_command("mbox out --abandon").stdout
      == "finished an interrupted run\n1 post waiting\n"
    expect_drained([])
  })
}

test "a damaged state stops the run before it touches the mailbox" with scenarios {
  message = fresh_post("a")
  with_mailbox(message, () => {
    write_file("out/.state", "nonsense")
    expect run_command("mbox out --max-age 0s")
      == CommandResult { exit_code: 1, stderr: "digest: out/.state is damaged\n" }
    expect read_file("mbox") == message and issues().is_empty()
  })
}

type Event =
  | post
  | reply             // It answers the latest post.
  | overtaking_reply  // It arrives just ahead of the post that it answers.
  | torn_post(size: TornSize)
  | half_a_day
  | whole_run
  | killed_run(operation: KillPoint)
  | power_cut

type TornSize = Int where 1 <= it < fresh_post_size
type KillPoint = Int where 1 <= it <= 120
type History = List<Event> where it.size <= 16

// What delivery agents have delivered. `replies` pairs each reply with the post that it answers.
data Delivered { messages: List<Text> = [], replies: List<(Int, Int)> = [], torn: Text = "" }

// Returns the next message's delivery.
fn Delivered.add(edit self, answered: Int? = none) -> Text {
  delivery = fresh_post("m{@messages.size}", answered.map(number => "m{number}") else "")
  if answered is some(number) { @replies.push((@messages.size, number)) }
  @messages.push(copy delivery[delivery.find_or_end('\n') + 1..delivery.size - 1])
  delivery
}

fn play(event: Event, edit delivered: Delivered) {
  count = delivered.messages.size
  match event {
    :post => deliver(delivered.add())
    :reply => deliver(delivered.add(if count > 0 { count - 1 } else { none }))
    :overtaking_reply => {
      question = delivered.add()
      deliver(delivered.add(count) + question)
    }
    :torn_post(size) => {
      stump = copy fresh_post("torn")[..size]
      deliver(stump)
      delivered.torn.add(stump)
    }
    :half_a_day => scenarios.move_clock(12h)
    :whole_run => { expect run_command(busy_command).exit_code == 0 }
    :killed_run(operation) => _ = kill_at(operation)
    :power_cut => scenarios.power_loss()
  }
}

test "after any history, each message is read once, whole, and after what it answers" (
  history: History,
) with scenarios {
  set_time_limit(120s)
  with_mailbox("", () => {
    var delivered = Delivered {}
    for event in history { play(event, edit delivered) }
    expect run_command("{busy_command} --max-age 0s").exit_code == 0
    expect read_file("mbox") == ""

    digests = issued_messages()
    expect digests.all(messages => 1 <= messages.size <= 2)
    in_order = digests.flat_map(messages => messages)
    expect in_order.sorted() == delivered.messages.sorted()
    for (reply, answered) in delivered.replies {
      expect (try in_order.find(delivered.messages[answered]))
        < (try in_order.find(delivered.messages[reply]))
    }

    expect set_aside().join("") == delivered.torn
  })
}
