// Writes an issue as one mail message: a contents list, and then a MIME digest (RFC 2046).
import codec
import printf
import sha256
import zone
import ./conversations { Entry }
import ./deliveries

// These keep the lines within the lengths that mail allows (RFC 5322 and RFC 2047).
const max_listed_bytes = 300
const max_plain_subject_bytes = 900
const max_encoded_word_bytes = 39

pub fn render(title: Str, number: Int, date: Moment, entries: [Entry]) -> List<u8> {
  heading = "{printf.replace_control_chars(title)}, issue {number}"
  tag = boundary_tag(entries)
  front = """
    Date: {zone.format("%a, %d %b %Y %H:%M:%S +0000", date)}
    Subject: {encode_subject(heading)}
    MIME-Version: 1.0
    Content-Type: multipart/mixed; boundary="issue-{tag}"
    Content-Transfer-Encoding: 8bit

    --issue-{tag}
    Content-Type: text/plain; charset=utf-8
    Content-Transfer-Encoding: 8bit

    {heading}
    {contents(entries)}
    --issue-{tag}
    Content-Type: multipart/digest; boundary="post-{tag}"
    Content-Transfer-Encoding: 8bit

    """

  var out = front.into_bytes()
  for entry in entries {
    out.extend("\n--post-{tag}\nContent-Type: message/rfc822\nContent-Transfer-Encoding: 8bit\n\n")
    add_unquoted(edit out, deliveries.message(entry.post.bytes))
  }

  out.extend("\n--post-{tag}--\n\n--issue-{tag}--\n")
  out
}

// Lists the posts, with a paragraph for each conversation.
fn contents(entries: [Entry]) -> Text {
  runs = entries.chunks_by(entry => entry.conversation)
  posts = entries.size.with_noun("post", "posts")
  var text = "{posts} in {runs.size.with_noun("conversation", "conversations")}\n", number = 0
  for run in runs {
    text.add("\n")
    for at, entry in run {
      number += 1
      indent = if at == 0 { "" } else { "  " }
      subject = listed(entry.post.subject, "(no subject)")
      author = listed(entry.post.author, "unknown")
      text.add("{"{number}".pad_start(3)}. {indent}{subject} ({author})\n")
    }
  }

  text
}

// Makes a sender's words fit on one line of the contents list.
fn listed(words: Str, if_blank: Str) -> Text {
  if words.is_blank() { return if_blank }
  safe = printf.replace_control_chars(words.words().list().join(" "))
  if safe.size <= max_listed_bytes { safe } else { "{safe.first_bytes(max_listed_bytes)}…" }
}

// No post can contain a boundary that's made from its own hash.
fn boundary_tag(entries: [Entry]) -> Text {
  var hash = sha256.Sha256.new()
  for entry in entries { hash.add(entry.post.bytes) }
  codec.hex(hash.digest()[..16])
}

fn encode_subject(subject: Str) -> Text {
  if subject.is_ascii() and subject.size <= max_plain_subject_bytes { return subject }

  var words = List<Text>(), rest = subject
  while not rest.is_empty() {
    piece = rest.first_bytes(max_encoded_word_bytes)
    words.push("=?utf-8?b?{codec.base64(piece)}?=")
    rest = rest[piece.size..]
  }

  words.join("\n ")
}

// Removes the > that the mailbox put before each line that could be taken for a separator.
fn add_unquoted(edit out: List<u8>, message: [u8]) {
  var rest = message
  while not rest.is_empty() {
    end = min(rest.find_or_end('\n') + 1, rest.size)
    quotes = rest.skip(0, ">")
    is_quoted = quotes > 0 and rest[quotes..].starts_with("From ")
    out.extend(if is_quoted { rest[1..end] } else { rest[..end] })
    rest = rest[end..]
  }
}
