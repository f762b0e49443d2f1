// The date in a separator, such as "Tue Jan  5 21:30:00 2027".
import zone

const weekdays: List<Text> = ["Mon", "Tue", "Wed", "Thu", "Fri", "Sat", "Sun"]

const months: List<Text> = [
  "january", "february", "march", "april", "may", "june",
  "july", "august", "september", "october", "november", "december",
]

// Every other zone's abbreviation ends in T.
const irregular_zones: List<Text> = [
  "Z", "UT", "UTC", "MEZ", "MESZ", "MSK", "MSD", "WIB", "WITA", "ChST",
]

const clock_bytes = ascii_set("0123456789:.")
const parentheses = ascii_set("()")

// The longest date has a weekday, a month, a day, a time, a year and a zone of two words, such as
// "MET DST". Stopping there also keeps a long line that has many a "From " quick to search.
const max_words = 7

// UUCP adds "remote from HOST" after the date.
const relay_words = 3

// `words` are those before any "remote". `relay` has the rest, as far as one word too many.
pub type Date { words: List<[u8]>, relay: List<[u8]> }

// Reads anything that has the shape of a date: a weekday, a month, a day and a time, and then a
// year among up to three more words.
pub inline fn parse_loose(text: [u8]) -> Date? {
  var words = List<[u8]>(), relay = List<[u8]>()
  for word in text.words() {
    if relay.is_empty() and word != "remote".bytes { words.push(word) } else { relay.push(word) }
    if words.size > max_words { return none }
    if relay.size > relay_words { break }
  }

  [weekday, _, day, time, _, ..] = words else return none
  is_date = weekdays.any(name => name.bytes == weekday)
    and day.parse_digits(10) is not none
    and time.has(':')
    and words[4..].any(word => is_year(word))
  if is_date { Date { words, relay } } else { none }
}

// Reads a date that has no word besides its own parts, a zone and "remote from HOST".
pub fn parse_strict(text: [u8]) -> Date? {
  date = try parse_loose(text)
  [_, month, day, time, ..] = date.words else panic("every date has these parts")
  has_only_its_parts = is_month(month)
    and day.size <= 2
    and is_clock(time)
    and date.words[4..].count(word => not is_zone(word)) == 1
    and (date.relay.is_empty() or is_relay(date.relay))
  if has_only_its_parts { date } else { none }
}

// Returns none if there's no such time. A date that names no zone is in `local` time.
pub fn Date.moment(self, local: zone.Zone) -> Moment? {
  parsed = try zone.parse_email_date(try @words.join(" ").utf8())
  match parsed.moment_in(local) {
    :unique(moment) | :ambiguous(moment, _) | :skipped(moment, _) => moment
  }
}

fn is_relay(words: [[u8]]) -> Bool { words.size == relay_words and words[1] == "from".bytes }

fn is_year(word: [u8]) -> Bool { word.size == 4 and word.parse_digits(10) is not none }

fn is_month(word: [u8]) -> Bool {
  word.size >= 3 and months.any(name => name.bytes.starts_with(word.lower_ascii()))
}

fn is_clock(word: [u8]) -> Bool {
  not word.is_empty() and word.all(byte => clock_bytes.has(byte))
}

// A zone is an offset, as in -0500 or GMT+05:30, or an abbreviation, as in EST, (CEST) or CHADT.
fn is_zone(word: [u8]) -> Bool {
  offset = word.strip_prefix("GMT") else word.strip_prefix("UTC") else word
  if offset.first() is some('+' | '-') { return is_clock(offset[1..]) }

  name = word.trim_chars(parentheses)
  has_zone_ending = match name.size {
    3 | 4 => name.ends_with("T")
    5 => name.ends_with("ST") or name.ends_with("DT")
    else => false
  }

  (has_zone_ending and name.all(byte => byte is 'A'..='Z'))
    or irregular_zones.any(zone => zone.bytes == name)
}
