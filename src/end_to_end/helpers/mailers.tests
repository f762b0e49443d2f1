// The fake mailers of the end-to-end tests, and what they were handed.
import io
import tasks
import extra/mime
import server/scenarios { read_file, run_command, write_file }
import /src/mailbox
import ./machine { hidden_files, with_mailbox }
import ./posts { fresh_post, old_conversation }

pub const addresses = "--from digest@example.org --to members@example.org"
pub const with_sendmail = "--mailer sendmail {addresses}"

// What the mailers were handed. It's kept off the machine, so no crash loses it.
pub port Relay {
  record(attempt: Attempt)
}

pub data Attempt { arguments: List<Text>, input: Text }
pub shared type FakeRelay { pub attempts: List<Attempt> = [] }

pub FakeRelay is Relay {
  fn record(edit self, attempt: Attempt) { @attempts.push(attempt) }
}

with Relay = FakeRelay {}

// Plays each of the mailers that the tests name.
pub fn run_mailer(name: Str) -> u8 {
  input = io.read_stdin() catch _ { return 74 }
  Relay.record(Attempt { arguments: Env.args().map(word => "{word}"), input: input.utf8_lossy() })
  match name {
    "sendmail" | "true" => 0
    "chatty" => {
      Console.print("queued")
      io.report(0, "the relay is slow")
    }
    "loopback" => {
      post_back() catch _ { return 75 }
      0
    }
    "slow" => if tasks.sleep(10s) is :woke { 0 } else { 1 }
    "stuck" => if tasks.sleep(24h) is :woke { 0 } else { 1 }
    else => 1
  }
}

// Delivers a post to the mailbox, and fails unless its locks are free.
fn post_back() {
  mailbox.with_locks(
    mailbox.Location { path: "mbox" },
    0s,
    _ => io.open_to_write("mbox").add(fresh_post("back")),
  )
}

pub fn Attempt.field(self, name: Str) -> Text {
  mime.Headers.parse(@input).get_text(name) else panic("every message has this field")
}

// Returns the number of the issue in each attempt.
pub fn handed_over() -> List<Int> {
  Relay.attempts.map(attempt => {
    attempt.field("subject").trim_prefix("Digest, issue ").to_int() else panic("it's an issue")
  })
}

// Issues 42 and 43 are unsent.
pub fn with_two_unsent(scene: fn()) {
  with_mailbox(old_conversation(), () => {
    write_file("out/issue-0041.eml", "Subject: Digest, issue 41\n\nA back issue.\n")
    refused = run_command("mbox out --max-size 1 --mailer false {addresses}")
    expect refused.exit_code == 75 and refused.stderr.contains("issue-0042.eml")
    expect refused.stdout
      == "published issue-0042.eml (1 post)\npublished issue-0043.eml (1 post)\n0 posts waiting\n2 issues unsent\n"
    Relay.attempts.clear()
    scene()
  })
}

// Checks that each attempt was the whole published issue, and had that issue's own Message-ID.
pub fn expect_whole_issues() {
  var ids = Map<Int, Text>()
  for at, number in handed_over() {
    attempt = Relay.attempts[at]
    id = copy ids.get_or_insert(number, attempt.field("message-id"))
    expect attempt.input
      == "From: digest@example.org\nTo: members@example.org\nMessage-ID: {id}\n"
        + (try read_file("out/issue-{number.zero_pad(4)}.eml"))
  }

  expect Set.of(ids.values()).size == ids.size
}

// Checks that just these issues were handed over, in order, with up to `repeats` tries over again.
pub fn expect_sent(numbers: [Int], repeats: Int) {
  var tried = handed_over()
  expect tried.size <= numbers.size + repeats
  tried.dedup()
  expect tried == numbers
  expect_whole_issues()
  expect hidden_files() == [".state"]
}
