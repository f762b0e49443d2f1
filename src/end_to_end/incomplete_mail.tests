// Deliveries that were cut off, and files that only begin like one.
import server/scenarios { CommandResult, read_file, run_command, write_file }
import ./helpers/machine { never_overdue, set_aside, with_mailbox }
import ./helpers/posts { fresh_post, from_ann }

test "an incomplete delivery is set aside even if no issue is due" with scenarios {
  (first, half, reply) =
    (fresh_post("a"), copy fresh_post("b")[..150], fresh_post("c", answers: "b"))
  with_mailbox(first + half + reply, () => {
    expect run_command("mbox out").stdout
      == "set aside incomplete-0001.mbox (it ends in its body)\n2 posts waiting\n"
    expect read_file("out/incomplete-0001.mbox") == half and read_file("mbox") == first + reply
  })
}

test "each incomplete delivery gets a file and a reason of its own" with scenarios {
  cut = "From cy@example.org Sun Jan  5 22:00:00 2020\nFrom: Cy <cy@example.org>\nSubj"
  stump = "From di@exam"
  with_mailbox("{cut}{from_ann()}{stump}", () => {
    expect run_command("mbox out {never_overdue}") == CommandResult {
      stdout: "set aside incomplete-0001.mbox (it ends in its header)\n"
        + "set aside incomplete-0002.mbox (it has no whole From line)\n1 post waiting\n",
    }

    expect set_aside() == [cut, stump] and read_file("mbox") == from_ann()
  })
}

test "a file that isn't a mailbox is left alone" with scenarios {
  contents = each("Friday: star party\n", "Friday: star party\nBring a flask.\n")
  with_mailbox(contents, () => {
    expect run_command("mbox out")
      == CommandResult { exit_code: 1, stderr: "digest: \"mbox\" isn't a mailbox\n" }
    expect read_file("mbox") == contents
    expect run_command("typo out")
      == CommandResult { exit_code: 1, stderr: "digest: \"typo\": no such file or folder\n" }
  })
}

test "a file is left alone even if its first bytes could begin a delivery" with scenarios {
  contents = each("\0\0\0\u{18}ftypmp42", "From the secretary\n\nDues are due.\n")
  with_mailbox(contents, () => {
    expect run_command("mbox out")
      == CommandResult { exit_code: 1, stderr: "digest: \"mbox\" isn't a mailbox\n" }
    expect read_file("mbox") == contents
  })
}

// What a delivery leaves if it stops before its first field has a name.
type Stump = zeros | cut(size: StumpSize)
type StumpSize = Int where 1 <= it <= 45
type Stumps = List<Stump> where 1 <= it.size <= 4

test "stumps alone are set aside, but not when they're the start of some other file" (
  stumps: Stumps,
) with scenarios {
  contents = stumps
    .map(stump => match stump {
      :zeros => "\0\0\0"
      :cut(size) => copy fresh_post("a")[..size]
    })
    .join("")
  with_mailbox(contents, () => {
    expect run_command("mbox out").exit_code == 0
    expect read_file("mbox") == ""
    expect set_aside().join("") == contents

    other = "{contents[..min(contents.size, 20)]} star party\nBring a flask.\n"
    write_file("mbox", other)
    expect run_command("mbox out").exit_code == 1 and read_file("mbox") == other
  })
}
