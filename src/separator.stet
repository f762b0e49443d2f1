// The line that a mailer writes before each message in a mailbox, such as
// "From ann@example.org Tue Jan  5 21:30:00 2027".
import zone

const marker = "From "
const quoted_marker = ">From "
const weekdays: List<Text> = ["Mon", "Tue", "Wed", "Thu", "Fri", "Sat", "Sun"]
const blanks = ascii_set(" \t")
const name_bytes = ascii_set_where(c => c.is_letter() or c.is_digit() or c is '-' | '_' | '.')

// Postfix keeps a message's earlier separator in this header field, where it separates nothing.
const saved_separator_field = "X-Mailbox-Line: "

// Returns the offset in `line` at which a delivery begins, if one does. `following` is all that
// comes after the line. The offset isn't 0 if the delivery before was cut off in mid-line.
pub fn find(line: [u8], following: [u8]) -> Size? {
  claim if result is some(at) { at < line.size and line[at..].starts_with("From ") }

  var at: Size? = none
  for index in reverse 0..line.size {
    if line[index] == 'F' and date_text(line[index..]) is not none {
      at = index
      break
    }
  }

  if at is some(index) {
    if index == 0 or (not is_quoting(line[..index]) and starts_with_header(following)) {
      return index
    }
  } else if line.starts_with(marker)
      and line.words().count() == 2
      and starts_with_header(following) {
    return 0  // Some mailers give just the sender.
  }

  none
}

// Returns the time of delivery, if the separator gives a valid one. Mailers write local time.
pub fn arrival(line: [u8], local: zone.Zone) -> Moment? {
  parsed = try zone.parse_email_date(try (try date_text(line)).utf8())
  match parsed.moment_in(local) {
    :unique(moment) | :ambiguous(moment, _) | :skipped(moment, _) => moment
  }
}

// Returns whether `bytes` begin as a delivery does that was cut off in its separator. That includes
// several such deliveries in a row, and the zeros that a power cut can leave in place of one.
pub fn could_begin(bytes: [u8]) -> Bool {
  var rest = bytes.trim_end()
  while rest.first() == 'F' {
    if rest.starts_with(marker) or marker.bytes.starts_with(rest) { return true }
    rest = rest.strip_prefix("From")
      else rest.strip_prefix("Fro")
      else rest.strip_prefix("Fr")
      else rest[1..]
  }

  rest.first() == 0
}

// Returns whether all of `bytes` could be such stumps, and not just their start.
pub fn are_stumps(bytes: [u8]) -> Bool {
  text = bytes.filter(byte => byte != 0)
  whole_lines = text[..text.find_last('\n') else 0]
  (text.trim().is_empty() or could_begin(text.trim())) and whole_lines.split('\n').all(line => {
    line.trim().is_empty() or could_begin(line) or line.contains(marker)
  })
}

// A message that one mailer pipes to another can keep its earlier separators, quoted, above its
// header. Returns what follows them.
pub fn skip_earlier(message: [u8]) -> [u8] {
  var rest = message
  while rest.starts_with(quoted_marker) and rest.cut('\n').1 is some(next) { rest = next }
  rest
}

// Returns whether `bytes` begin with an earlier separator, or with a field's name and its colon.
fn starts_with_header(bytes: [u8]) -> Bool {
  if bytes.starts_with(quoted_marker) { return true }
  bytes.first() is some(first) and first.is_letter() and bytes.get(bytes.skip(0, name_bytes)) == ':'
}

// Returns the date, if `line` has the shape of a separator with one.
fn date_text(line: [u8]) -> List<u8>? {
  rest = try line.strip_prefix(marker)

  // Most senders are one word, even if it has a stray quote.
  date_in(rest[try rest.find_in(blanks)..]) else date_in(try after_address(rest))
}

// Returns what follows an address, which may have spaces in quotes or after a backslash.
fn after_address(text: [u8]) -> [u8]? {
  var is_quoted = false, is_escaped = false
  for at, byte in text {
    if is_escaped {
      is_escaped = false
    } else if byte == '\\' {
      is_escaped = true
    } else if byte == '"' {
      is_quoted = not is_quoted
    } else if blanks.has(byte) and not is_quoted {
      return text[at..]
    }
  }

  none
}

// A weekday, a month, a day and a time are followed by a year, and perhaps by a zone.
fn date_in(text: [u8]) -> List<u8>? {
  var words = List<[u8]>()
  for word in text.words() {
    if word == "remote".bytes { break }  // UUCP adds "remote from HOST".
    if words.size == 7 { return none }
    words.push(word)
  }

  [weekday, _, day, time, _, ..] = words else return none
  is_date = weekdays.any(name => name.bytes == weekday)
    and day.parse_digits(10) is not none
    and time.has(':')
    and words[4..].any(word => word.size == 4 and word.parse_digits(10) is not none)

  if is_date { words.join(" ") } else { none }
}

// Returns whether a separator that has `prefix` before it on its line is a message's own text.
fn is_quoting(prefix: [u8]) -> Bool {
  prefix.all(byte => byte == '>') or prefix == saved_separator_field.bytes
}
