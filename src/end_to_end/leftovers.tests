// Clearing up the files that a killed run leaves.
import io
import server/scenarios { main_host, read_file, run_command, write_file }
import ./helpers/interruptions {
  busy_command, interrupt, kill_at, operation_limit, with_busy_mailbox,
}
import ./helpers/machine { hidden_files, issues, names_in, with_mailbox }
import ./helpers/mailers { with_sendmail }
import ./helpers/posts { old_post }

fn has_half_saved_copy() -> Bool {
  hidden_files().any(name => name.contains("unsent") and name.ends_with(".saving~"))
}

test "a half-saved copy of an issue is removed by a run with sending off" with scenarios {
  with_mailbox(old_post(1), () => {
    write_file("out/notes", "")
    _ = interrupt("mbox out {with_sendmail}", :kill, has_half_saved_copy)
    expect run_command("mbox out").exit_code == 0
    expect hidden_files() == [".state"]
  })
}

// Other people's files, some of which another program is still saving.
const strangers: List<Text> = [
  "notes.saving~",
  ".state.saving~",
  ".sending.bak",
  ".notes.0123456789abcdef.saving~",
  ".issue-0001.eml.0123456789abcdef.saving~",
  "..state.bak.0123456789abcdef.saving~",
  "..unsent-1.0123456789abcdef.saving~",
  "..staged-notes.0123456789abcdef.saving~",
]

// Runs `first` on the busy mailbox, and then a run that succeeds. That has to leave just the
// strangers' files, the state, the files that it has published and the copies that it counts.
fn expect_tidy_after(next_options: Str, first: fn()) {
  with_busy_mailbox(() => {
    main_host().run_function(() => {
      io.make_folders("out")
      for name in strangers { io.save("out/{name}", "theirs") }
    })

    beside_mailbox = names_in(".")
    first()
    next = run_command("mbox out {next_options}")
    expect next.exit_code == 0

    var expected = strangers + [".state", "incomplete-0001.mbox"]
    if issues().size > 0 { expected.push("issue-0001.eml") }
    if next.stdout.ends_with("1 issue unsent\n") { expected.push(".unsent-0001") }
    expect names_in("out") == expected.sorted() and names_in(".") == beside_mailbox
    expect strangers.all(name => read_file("out/{name}") == "theirs")
  })
}

// No issue is due in the next run, so it doesn't save the killed run's files again.
test "after a kill at any point, a run that succeeds leaves only the files that should be there"
    with scenarios {
  set_time_limit(120s)
  operation = each(1..=operation_limit)
  expect_tidy_after(each("", with_sendmail), () => { _ = kill_at(operation, with_sendmail) })
}

test "whatever fails, the next run that succeeds leaves only the files that should be there"
    with scenarios {
  set_time_limit(120s)
  expect_tidy_after("", () => {
    _ = simulate(() => run_command("{busy_command} {with_sendmail}"))
  })
}
