// Writes an issue as one mail message: a contents list, and then a MIME digest (RFC 2046).
import codec
import printf
import sha256
import zone
import ./conversations { Entry }
import ./deliveries
import ./separator

// These keep the lines within the lengths that mail allows (RFC 5322 and RFC 2047).
const max_listed_bytes = 300
const max_plain_subject_bytes = 900
const max_encoded_word_bytes = 39

pub fn render(title: Str, number: Int, date: Moment, entries: [Entry]) -> List<u8> {
  // After the contents list come the posts and nothing else: each once, in full and in order.
  claim is_issue(result, title, number, date, entries)

  tag = boundary_tag(entries)
  var out = front(title, number, date, entries, tag).into_bytes()
  spec start = out
  for at, entry in entries {
    invariant out == start + entries[..at].flat_map(done => part_of(done, tag))

    out.extend("\n--post-{tag}\nContent-Type: message/rfc822\nContent-Transfer-Encoding: 8bit\n\n")
    add_unquoted(edit out, deliveries.message(entry.post.bytes))
  }

  out.extend("\n--post-{tag}--\n\n--issue-{tag}--\n")
  out
}

// Returns all that comes before the first post.
fn front(title: Str, number: Int, date: Moment, entries: [Entry], tag: Str) -> Text {
  heading = "{printf.replace_control_chars(title)}, issue {number}"
  """
    Date: {zone.format("%a, %d %b %Y %H:%M:%S +0000", date)}
    Subject: {encode_subject(heading)}
    MIME-Version: 1.0
    Content-Type: multipart/mixed; boundary="issue-{tag}"
    Content-Transfer-Encoding: 8bit

    --issue-{tag}
    Content-Type: text/plain; charset=utf-8
    Content-Transfer-Encoding: 8bit

    {heading}
    {contents(entries)}
    --issue-{tag}
    Content-Type: multipart/digest; boundary="post-{tag}"
    Content-Transfer-Encoding: 8bit

    """
}

// Lists the posts, with a paragraph for each conversation.
fn contents(entries: [Entry]) -> Text {
  runs = entries.chunks_by(entry => entry.conversation)
  posts = entries.size.with_noun("post", "posts")
  var text = "{posts} in {runs.size.with_noun("conversation", "conversations")}\n", number = 0
  for run in runs {
    text.add("\n")
    for at, entry in run {
      number += 1
      indent = if at == 0 { "" } else { "  " }
      subject = listed(entry.post.subject, "(no subject)")
      author = listed(entry.post.author, "unknown")
      text.add("{"{number}".pad_start(3)}. {indent}{subject} ({author})\n")
    }
  }

  text
}

// Makes a sender's words fit on one line of the contents list.
fn listed(words: Str, if_blank: Str) -> Text {
  if words.is_blank() { return if_blank }
  safe = printf.replace_control_chars(words.words().list().join(" "))
  if safe.size <= max_listed_bytes { safe } else { "{safe.first_bytes(max_listed_bytes)}…" }
}

// No post can contain a boundary that's made from its own hash.
fn boundary_tag(entries: [Entry]) -> Text {
  var hash = sha256.Sha256.new()
  for entry in entries { hash.add(entry.post.bytes) }
  codec.hex(hash.digest()[..16])
}

fn encode_subject(subject: Str) -> Text {
  if subject.is_ascii() and subject.size <= max_plain_subject_bytes { return subject }

  var words = List<Text>(), rest = subject
  while not rest.is_empty() {
    piece = rest.first_bytes(max_encoded_word_bytes)
    words.push("=?utf-8?b?{codec.base64(piece)}?=")
    rest = rest[piece.size..]
  }

  words.join("\n ")
}

// Removes the > that the mailbox put before each line that could be taken for a separator.
fn add_unquoted(edit out: List<u8>, message: [u8]) {
  claim out == old out + unquoted(message)

  var rest = message
  while not rest.is_empty() {
    invariant out + unquoted(rest) == old out + unquoted(message)

    end = min(rest.find_or_end('\n') + 1, rest.size)
    out.extend(if separator.begins_quoted(rest) { rest[1..end] } else { rest[..end] })
    rest = rest[end..]
  }
}

// The file is this issue's front, and then a digest of just these posts.
pub spec fn is_issue(file: [u8], title: Str, number: Int, date: Moment, entries: [Entry]) -> Bool {
  opaque
  tag = boundary_tag(entries)
  file == front(title, number, date, entries, tag).bytes + digest_of(entries, tag)
}

// A MIME digest of these posts, and the end of the issue.
spec fn digest_of(entries: [Entry], tag: [u8]) -> [u8] {
  entries.flat_map(entry => part_of(entry, tag))
    + "\n--post-"
    + tag
    + "--\n\n--issue-"
    + tag
    + "--\n"
}

spec fn part_of(entry: Entry, tag: [u8]) -> [u8] {
  "\n--post-".bytes
    + tag
    + "\nContent-Type: message/rfc822\nContent-Transfer-Encoding: 8bit\n\n"
    + unquoted(deliveries.message_in(entry.post.bytes))
}

// Every line of `text`, with one > less if it's a quoted From line.
spec fn unquoted(text: [u8]) -> [u8] {
  if text.size == 0 { return [] }
  end = (text.find_where(byte => byte == '\n') else text.size - 1) + 1
  text[if is_quoted_from(text) { 1 } else { 0 }..end] + unquoted(text[end..])
}

spec fn is_quoted_from(text: [u8]) -> Bool {
  any quotes in 1..text.size {
    text[..quotes].all(byte => byte == '>') and text[quotes..].starts_with("From ")
  }
}
