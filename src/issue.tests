import extra/mime
import ./post
import ./samples { sample_now }

fn issue_of(title: Str, messages: [Text]) -> List<u8> {
  stored = messages.map(message => "From a Tue Jan  5 21:30:00 2027\n{message}\n")
  posts = List.filled_by(stored.size, at => post.read(at, stored[at], zone.Zone.new_utc()))
  render(title, 7, sample_now(), conversations.arrange(posts))
}

// Reads an issue as a mail program would, and returns its contents list and its posts.
fn read_back(issue: [u8]) -> (Text, List<Text>) {
  (root, problems) = mime.parse(issue, mime.Limits {})
  expect problems.is_empty()
  [list, digest] = root.parts else panic("an issue has two parts")
  (list.text_lossy(), digest.parts.map(part => part.body.utf8_lossy()))
}

test "an issue lists its conversations, and then has each post in full" {
  question = "From: Ann Lee <ann@x>\nSubject: Saturn\nMessage-ID: <1@x>\n\nRings?\n"
  other = "To: club@x\n\nCloudy.\n\n"
  reply = "From: bob@x\nSubject: Re: Saturn\nIn-Reply-To: <1@x>\n\nEdge on.\n"
  issue = issue_of("Club digest", [question, other, reply])
  expect issue.starts_with("Date: Fri, 15 Jan 2027 08:00:00 +0000\nSubject: Club digest, issue 7\n")

  (list, posts) = read_back(issue)
  expect posts == [question, reply, other]
  expect list == """
    Club digest, issue 7
    3 posts in 2 conversations

      1. Saturn (Ann Lee)
      2.   Re: Saturn (bob@x)

      3. (no subject) (unknown)

    """
}

test "the mailbox's quoting is undone" {
  issue = issue_of("Digest", ["Subject: x\n\n>From here\n>>From there\n> From afar\n>Fro\n"])
  expect read_back(issue).1 == ["Subject: x\n\nFrom here\n>From there\n> From afar\n>Fro\n"]
}

test "an issue that's posted to the list stays one post" {
  inner = issue_of("Digest", ["Subject: x\n\ny\n"]).utf8_lossy()
  expect read_back(issue_of("Digest", [inner])).1 == [inner]
}

test "a subject can't add lines to the contents list, or make one too long" {
  subject = each("=?utf-8?q?a=0A=1B_2._b?=", "ë".repeat(2000))
  lines =
    read_back(issue_of("Digest", ["Subject: {subject}\n\ny\n"])).0.lines().map(line => copy line)
  expect lines.size == 4 and lines[3].size < 998 and not lines[3].has(0x1b)
}

test "any title reads back" {
  title = each("Sternwarte Zürich, Beobachtungen für Mitglieder ★", "long ".repeat(300))
  headers = mime.Headers.parse(issue_of(title, ["Subject: x\n\ny\n"]))
  expect headers.get_text("subject") == "{title}, issue 7"
  expect headers.raw.is_ascii() and headers.raw.split('\n').all(line => line.size < 998)
}

table Line | stored: Str         | shown: Str {
  plain    | "Clear skies.\n"    | "Clear skies.\n"
  blank    | "\n"                | "\n"
  windows  | "Cloudy.\r\n"       | "Cloudy.\r\n"
  quoted   | ">From here\n"      | "From here\n"
  requoted | ">>From here\n"     | ">From here\n"
  mid_line | "Seen >From here\n" | "Seen >From here\n"
  boundary | "--post-\n"         | "--post-\n"
}

test "a mail program finds each post, at its place in the contents list" (
  bodies: List<List<Line>>,
) {
  var stored = List<Text>(), shown = List<Text>(), listing = List<Text>()
  for at, body in bodies + [[]] {
    header = "From: m{at}@x\nSubject: Night {at}\n\n"
    stored.push(header + body.map(line => line.stored).join(""))
    shown.push(header + body.map(line => line.shown).join(""))
    listing.push("{at + 1}. Night {at} (m{at}@x)")
  }

  (list, posts) = read_back(issue_of("Digest", stored))
  expect posts == shown
  expect list.lines()[2..].filter(line => not line.is_empty()).map(line => copy line.trim())
    == listing
}
