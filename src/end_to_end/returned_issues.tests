// Sent issues that are delivered back to the mailbox.
import server/scenarios { CommandResult, run_command }
import ./helpers/machine { deliver, issues, never_overdue, set_aside, with_mailbox }
import ./helpers/mailers { FakeRelay, Relay, with_sendmail }
import ./helpers/posts { fresh_post, post_with, torn }

with Relay = FakeRelay {}

const returned_issue = """
  From digest@example.org Sun Jan  5 22:00:00 2020
  From: digest@example.org
  To: members@example.org
  Message-ID: <5f0c1d2e3a4b69788796a5b4c3d2e1f0@digest.invalid>
  Subject: Digest, issue 41
  MIME-Version: 1.0
  Content-Type: multipart/mixed; boundary="issue-1"

  --issue-1

  Digest, issue 41
  1 post in 1 conversation

  --issue-1--


  """

test "an issue that comes back is set aside, and a reply to it is a post" with scenarios {
  id = "<5f0c1d2e3a4b69788796a5b4c3d2e1f0@digest.invalid>"
  body = "You wrote:\nMessage-ID: {id}\n\nI saw it too."
  reply = post_with("Re: Digest, issue 41", id: "2", body: body, header_top: "In-Reply-To: {id}\n")
  with_mailbox(returned_issue + reply, () => {
    expect run_command("mbox out {never_overdue} --urgent digest@example.org {with_sendmail}")
      == CommandResult {
        stdout: "set aside incomplete-0001.mbox (it's an issue that came back)\n1 post waiting\n",
      }

    expect run_command("mbox out {with_sendmail}") == CommandResult {
      stdout: "published issue-0001.eml (1 post)\n0 posts waiting\nsent issue-0001.eml\n",
    }

    expect set_aside() == [returned_issue] and issues() == [["Re: Digest, issue 41"]]
  })
}

// What mail programs may do to an issue on its way back.
data Route { relays: RelayCount, id_field: IdField, has_cr_lf: Bool }
type RelayCount = Int where 0 <= it <= 2

table IdField | text: Str {
  unchanged   | "Message-ID: "
  recased     | "Message-Id:"
  folded      | "Message-ID:\n\t"
  commented   | "Message-ID: (was <1@example.org>) "
}

// Returns the delivery of a message that the mailer was handed.
fn Route.delivery(self, sent: Str) -> Text {
  line = "From list@example.org Sun Jan  5 22:00:00 2020\n"
  message = sent.replace("\nMessage-ID: <", "\n{@id_field.text}<").replace("\nFrom ", "\n>From ")
  earlier = List.filled_by(@relays, at => "{">".repeat(@relays - at)}{line}").join("")
  whole = "{line}{earlier}Received: by example.org\n{message}\n"
  if @has_cr_lf { whole.replace("\n", "\r\n") } else { whole }
}

table Neighbor | text: Str {
  nothing      | ""
  stump        | "From a"
  cut          | torn
}

table NextRun | options: Str {
  plain       | ""
  patient     | never_overdue
  sending     | "--max-size 1 {with_sendmail}"
  hurried     | "{never_overdue} --urgent digest@example.org {with_sendmail}"
}

test "however a sent issue comes back, it's kept intact, and no post goes out twice" (
  route: Route,
  before: Neighbor,
  after: Neighbor,
  next: NextRun,
  is_same_folder: Bool,
) with scenarios {
  set_time_limit(120s)
  with_mailbox(post_with("first", body: ">From the hill"), () => {
    first_folder = if is_same_folder { "out" } else { "other" }
    expect run_command("mbox {first_folder} {with_sendmail}").exit_code == 0
    returned = route.delivery(Relay.attempts[0].input)
    deliver("{before.text}{returned}{after.text}{fresh_post("second")}")

    ran = run_command("mbox out {next.options}")
    expect ran.exit_code == 0 and ran.stdout.count("(it's an issue that came back)") == 1
    expect set_aside()
      == [before.text, returned, after.text].filter(text => text != "").map(text => copy text)

    expect run_command("mbox out --max-age 0s {with_sendmail}").exit_code == 0
    expect issues() == if is_same_folder { [["first"], ["second"]] } else { [["second"]] }
    expect Relay.attempts.count(attempt => attempt.input.contains("From the hill")) == 1
  })
}
