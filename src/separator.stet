// The line that a mailer writes before each message in a mailbox, such as
// "From ann@example.org Tue Jan  5 21:30:00 2027".
import zone

pub const marker = "From "
const weekdays: List<Text> = ["Mon", "Tue", "Wed", "Thu", "Fri", "Sat", "Sun"]

const months: List<Text> = [
  "january", "february", "march", "april", "may", "june",
  "july", "august", "september", "october", "november", "december",
]

// Every other zone's abbreviation ends in T.
const irregular_zones: List<Text> = [
  "Z", "UT", "UTC", "MEZ", "MESZ", "MSK", "MSD", "WIB", "WITA", "ChST",
]

const clock_bytes = ascii_set("0123456789:.")
const parentheses = ascii_set("()")
const blanks = ascii_set(" \t")
const name_bytes = ascii_set_where(c => c is '!'..='~' and c != ':')

// Postfix keeps a message's earlier separator in this header field, where it separates nothing.
const saved_separator_field = "X-Mailbox-Line: "

// Returns the offset in `line` at which a delivery begins, if one does. `following` is all that
// comes after the line. The offset isn't 0 if the delivery before was cut off in mid-line.
pub fn find(line: [u8], following: [u8]) -> Size? {
  claim if result is some(at) { at < line.size and line[at..].starts_with("From ") }

  var at: Size? = none
  for index in reverse 0..line.size {
    // A mailer quotes prose only at the start of a line, so elsewhere the date has to be strict.
    if line[index] == 'F' and date_text(line[index..], is_strict: index > 0) is not none {
      at = index
      break
    }
  }

  if at is some(index) {
    if index == 0 or (not is_quoting(line[..index]) and starts_with_header(following)) {
      return index
    }
  } else if line.starts_with(marker)
      and line.words().count() == 2
      and starts_with_header(following) {
    return 0  // Some mailers give just the sender.
  }

  none
}

// Returns the time of delivery, if the separator gives a valid one. Mailers write local time.
pub fn arrival(line: [u8], local: zone.Zone) -> Moment? {
  parsed = try zone.parse_email_date(try (try date_text(line, is_strict: false)).utf8())
  match parsed.moment_in(local) {
    :unique(moment) | :ambiguous(moment, _) | :skipped(moment, _) => moment
  }
}

// Returns whether `bytes` begin with a From line that has been quoted, any number of times.
pub fn begins_quoted(bytes: [u8]) -> Bool {
  quotes = bytes.skip(0, ">")
  quotes > 0 and bytes[quotes..].starts_with(marker)
}

// A message that one mailer pipes to another can keep its earlier separators, quoted, above its
// header. Returns what follows them.
pub fn skip_earlier(message: [u8]) -> [u8] {
  var rest = message
  while begins_quoted(rest) and rest.cut('\n').1 is some(next) { rest = next }
  rest
}

// Returns whether `bytes` begin with an earlier separator, or with a field's name and its colon.
// RFC 5322 lets a name begin with a mark too, but so does pasted mail, as in "|Subject: Titan".
fn starts_with_header(bytes: [u8]) -> Bool {
  if begins_quoted(bytes) { return true }
  bytes.first() is some(first)
    and (first.is_letter() or first.is_digit())
    and bytes.get(bytes.skip(bytes.skip(0, name_bytes), blanks)) == ':'
}

// Returns the date, if `line` has the shape of a separator with one. A strict date has no word
// besides its own parts, a zone and "remote from HOST".
fn date_text(line: [u8], is_strict: Bool) -> List<u8>? {
  rest = try line.strip_prefix(marker)

  // Most senders are one word, even if it has a stray quote.
  date_in(rest[try rest.find_in(blanks)..], is_strict)
    else date_in(try after_address(rest), is_strict)
}

// Returns what follows an address, which may have spaces in quotes or after a backslash.
fn after_address(text: [u8]) -> [u8]? {
  var is_quoted = false, is_escaped = false
  for at, byte in text {
    if is_escaped {
      is_escaped = false
    } else if byte == '\\' {
      is_escaped = true
    } else if byte == '"' {
      is_quoted = not is_quoted
    } else if blanks.has(byte) and not is_quoted {
      return text[at..]
    }
  }

  none
}

// A weekday, a month, a day and a time are followed by a year, and perhaps by a zone.
fn date_in(text: [u8], is_strict: Bool) -> List<u8>? {
  var words = List<[u8]>(), relay = List<[u8]>()  // UUCP adds "remote from HOST".
  for word in text.words() {
    if relay.is_empty() and word != "remote".bytes { words.push(word) } else { relay.push(word) }
    if words.size > 7 { return none }
    if relay.size > 3 { break }
  }

  [weekday, month, day, time, _, ..] = words else return none
  is_date = weekdays.any(name => name.bytes == weekday)
    and day.parse_digits(10) is not none
    and time.has(':')
    and words[4..].any(word => is_year(word))
  if not is_date { return none }

  if is_strict {
    has_only_its_parts = is_month(month)
      and day.size <= 2
      and is_clock(time)
      and words[4..].count(word => not is_zone(word)) == 1
      and (relay.is_empty() or (relay.size == 3 and relay[1] == "from".bytes))
    if not has_only_its_parts { return none }
  }

  words.join(" ")
}

fn is_year(word: [u8]) -> Bool { word.size == 4 and word.parse_digits(10) is not none }

fn is_month(word: [u8]) -> Bool {
  word.size >= 3 and months.any(name => name.bytes.starts_with(word.lower_ascii()))
}

fn is_clock(word: [u8]) -> Bool {
  not word.is_empty() and word.all(byte => clock_bytes.has(byte))
}

// A zone is an offset, as in -0500 or GMT+05:30, or an abbreviation, as in EST, (CEST) or CHADT.
fn is_zone(word: [u8]) -> Bool {
  offset = word.strip_prefix("GMT") else word.strip_prefix("UTC") else word
  if offset.first() is some('+' | '-') { return is_clock(offset[1..]) }

  name = word.trim_chars(parentheses)
  has_zone_ending = match name.size {
    3 | 4 => name.ends_with("T")
    5 => name.ends_with("ST") or name.ends_with("DT")
    else => false
  }

  (has_zone_ending and name.all(byte => byte is 'A'..='Z'))
    or irregular_zones.any(zone => zone.bytes == name)
}

// Returns whether a separator that has `prefix` before it on its line is a message's own text.
fn is_quoting(prefix: [u8]) -> Bool {
  prefix.all(byte => byte == '>') or prefix == saved_separator_field.bytes
}
