// Reads the IDs in a Message-ID, In-Reply-To or References field. A missed ID can put a reply
// before what it answers, so this accepts more than RFC 5322 and mime.parse_message_ids do.
import extra/mime

// How the ID of every issue ends, whichever folder it's from.
pub const issue_ending = "@digest.invalid"

const word_ends = ascii_set(" \t\r\n,;()<>\"")
const angle_brackets = ascii_set("<>")

data Token { text: Text, is_bracketed: Bool }

// Returns a message's own ID.
pub fn own(headers: mime.Headers) -> Text? { in_fields(headers, "message-id").first() }

pub fn in_fields(headers: mime.Headers, name: Str) -> List<Text> {
  headers.get_all(name).flat_map(value => parse(value))
}

// Returns the IDs in order, without their angle brackets.
fn parse(value: [u8]) -> List<Text> {
  tokens = tokens_of(mime.decode_header_text(value))  // Some mail programs encode a long ID.
  if tokens is [only] { return [only.text] }

  // In "<1@club>; from ann@club on Tuesday", the bare word is an address.
  has_words = tokens.any(token => not token.is_bracketed and not token.text.has('@'))
  needs_brackets = has_words and tokens.any(token => token.is_bracketed)
  tokens
    .filter(token => token.is_bracketed or (not needs_brackets and token.text.has('@')))
    .map(token => token.text)
}

// Returns the words and the bracketed IDs that aren't in comments. A ( or < that's never closed is
// just punctuation.
fn tokens_of(field: Str) -> List<Token> {
  var tokens = List<Token>(), comment_starts = List<Size>(), is_quoted = false, rest = field
  while rest.get(0) is some(first) {
    var size = 1
    match first {
      '"' if comment_starts.is_empty() => is_quoted = not is_quoted
      '(' if not is_quoted => comment_starts.push(tokens.size)
      ')' => if comment_starts.pop() is some(start) { tokens.truncate(start) }
      '<' => if rest[1..].find_in(angle_brackets) is some(length) and rest[length + 1] == '>' {
        size = length + 2
        text = rest[1..length + 1].words().list().join("")  // It may have been folded.
        if not text.is_empty() { tokens.push(Token { text, is_bracketed: true }) }
      }
      else => if not word_ends.has(first) {
        size = rest.find_in(word_ends) else rest.size
        tokens.push(Token { text: rest[..size], is_bracketed: false })
      }
    }

    rest = rest[size..]
  }

  tokens
}
