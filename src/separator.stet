// The line that a delivery agent writes before each message in a mailbox, such as
// "From ann@example.org Tue Jan  5 21:30:00 2027". There are three kinds:
// - A dated one begins its line, like that one.
// - An undated one begins its line and has just the sender. It counts only if a header follows.
// - One in mid-line comes after a delivery that was cut off. It needs both a date and a header.
import zone
import ./dates { Date }

pub const marker = "From "
const blanks = ascii_set(" \t")
const name_bytes = ascii_set_where(c => c is '!'..='~' and c != ':')

// Postfix keeps a message's earlier separator in this header field, where it separates nothing.
const saved_separator_field = "X-Mailbox-Line: "

// Returns the offset in `line` at which a delivery begins, if one does. `following` is all that
// comes after the line. The offset isn't 0 if the delivery before was cut off in mid-line.
pub fn find(line: [u8], following: [u8]) -> Size? {
  claim if result is some(at) { at < line.size and line[at..].starts_with("From ") }

  // A line that has both a cut-off separator and the next one is judged by the second.
  if last_in_mid_line(line) is some(at) {
    return if starts_with_header(following) and not is_quoting(line[..at]) { at } else { none }
  }

  if not line.starts_with(marker) { return none }
  if is_dated(line) { return 0 }
  if is_undated(line) and starts_with_header(following) { return 0 }
  none
}

// Prose is quoted only at the start of a line, so elsewhere the date has to be strict.
fn last_in_mid_line(line: [u8]) -> Size? {
  for at in reverse 1..line.size - marker.size {
    if line[at] == 'F' and date_of(line[at..], dates.parse_strict) is not none { return at }
  }

  none
}

fn is_dated(line: [u8]) -> Bool { date_of(line, dates.parse_loose) is not none }

// The two words are "From" and the sender.
fn is_undated(line: [u8]) -> Bool { line.words().count() == 2 }

// Returns the time of delivery, if the separator gives a valid one.
pub fn arrival(line: [u8], local: zone.Zone) -> Moment? {
  (try date_of(line, dates.parse_loose)).moment(local)
}

// Returns whether `bytes` begin with a From line that has been quoted, any number of times.
pub fn begins_quoted(bytes: [u8]) -> Bool {
  quotes = bytes.skip(0, ">")
  quotes > 0 and bytes[quotes..].starts_with(marker)
}

// A message that one delivery agent pipes to another can keep its earlier separators, quoted, above
// its header. Returns what follows them.
pub fn skip_earlier(message: [u8]) -> [u8] {
  var rest = message
  while begins_quoted(rest) and rest.cut('\n').1 is some(next) { rest = next }
  rest
}

// Returns whether `bytes` begin with an earlier separator, or with a field's name and its colon.
// RFC 5322 lets a name begin with a mark too, but so does pasted mail, as in "|Subject: Titan".
fn starts_with_header(bytes: [u8]) -> Bool {
  if begins_quoted(bytes) { return true }
  bytes.first() is some(first)
    and (first.is_letter() or first.is_digit())
    and bytes.get(bytes.skip(bytes.skip(0, name_bytes), blanks)) == ':'
}

// Returns the date, if `line` is "From ", a sender and then something that `parse` reads.
fn date_of(line: [u8], parse: fn([u8]) -> Date?) -> Date? {
  rest = try line.strip_prefix(marker)

  // Most senders are one word, even if it has a stray quote.
  parse(rest[try rest.find_in(blanks)..]) else parse(try after_address(rest))
}

// Returns what follows an address, which may have spaces in quotes or after a backslash.
fn after_address(text: [u8]) -> [u8]? {
  var is_quoted = false, is_escaped = false
  for at, byte in text {
    if is_escaped {
      is_escaped = false
    } else if byte == '\\' {
      is_escaped = true
    } else if byte == '"' {
      is_quoted = not is_quoted
    } else if blanks.has(byte) and not is_quoted {
      return text[at..]
    }
  }

  none
}

// Returns whether a separator that has `prefix` before it on its line is a message's own text.
fn is_quoting(prefix: [u8]) -> Bool {
  prefix.all(byte => byte == '>') or prefix == saved_separator_field.bytes
}
