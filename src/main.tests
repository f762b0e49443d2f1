// The command line. The other tests that run the real main are in end_to_end/, by topic.
import server/scenarios { read_file, run_command }
import ./end_to_end/helpers/machine { has_folder, with_mailbox, with_urgent }
import ./end_to_end/helpers/mailers { addresses, with_sendmail }
import ./end_to_end/helpers/posts { old_post }

test "a wrong option is refused" with scenarios {
  option = each("--max-size 0", "--max-size lots", "--max-age=-1h", "--wait soon")
  with_mailbox("", () => { expect run_command("mbox out {option}").exit_code == 2 })
}

fn expect_wrong_option(options: Str, name: Str) {
  with_mailbox(old_post(1), () => {
    refused = run_command("mbox out {options}")
    expect refused.exit_code == 2 and refused.stdout == "" and refused.stderr.contains(name)
    expect read_file("mbox") == old_post(1) and not has_folder()
  })
}

test "a wrong option for sending is named, and changes nothing" with scenarios {
  (options, name) = each(
    ("--mailer true", "--from"),
    ("--mailer true --from a@b", "--to"),
    (copy addresses, "--mailer"),
    ("--mailer '' {addresses}", "--mailer"),
    ("--skip last", "--skip"),
    ("--reply-to a@b", "--reply-to"),
    ("--send-wait 5m", "--send-wait"),
    ("{with_sendmail} --send-wait 0s", "--send-wait"),
    ("{with_sendmail} --reply-to club", "--reply-to"),
    ("--mailer true --from=-a@b --to c@d", "--from"),
    ("--mailer true --from a@b --to 'members@example.org\nBcc: eve'", "--to"),
  )
  expect_wrong_option(options, name)
}

test "a wrong urgent address is named, and changes nothing" with scenarios {
  option = each(
    "--urgent notices",
    "--urgent",
    "--urgent ''",
    "--urgent=-a@b",
    "--urgent a@b,c@d",
    "--urgent 'Club <a@b>'",
    "--urgent notices {with_urgent}",
    "{with_urgent} --urgent notices",
  )
  expect_wrong_option(option, "--urgent")
}
