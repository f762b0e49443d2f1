// Splits a mailbox into what each delivery wrote, and tells which of them are posts.
import extra/mime
import ./message_ids
import ./separator
import ./stumps

const line_endings = ascii_set("\r\n")

pub data Delivery { bytes: [u8], kind: Kind }

pub type Kind =
  | post
  | returned_issue  // A sent issue that was delivered back to the mailbox, whole.
  | incomplete(Flaw)

// Why a delivery is incomplete.
pub table Flaw | description: Str {
  no_separator | "it has no whole From line"
  no_body      | "it ends in its header"
  no_ending    | "it ends in its body"
  short_body   | "it's shorter than its Content-Length"
  open_part    | "its last MIME part isn't closed"
}

fn Kind.is_complete(self) -> Bool { self is not :incomplete(_) }

// Returns what the user is told about a delivery that's set aside, which is any but a post.
pub fn Kind.reason_to_set_aside(self) -> Str? {
  match self {
    :post => none
    :returned_issue => "it's an issue that came back"
    :incomplete(flaw) => flaw.description
  }
}

// Returns the deliveries in order.
pub fn split(mailbox: [u8]) -> List<Delivery> {
  // Put together, they are the mailbox, apart from any blank lines at its top.
  claim joined(result) == mailbox[mailbox.skip(0, line_endings)..]
  claim every byte in mailbox[..mailbox.size - joined(result).size] { byte is '\r' | '\n' }

  // None is empty. Only one that's framed as a finished delivery, and isn't an issue, is a post.
  claim every delivery in result { is_sound(delivery) }

  var deliveries = List<Delivery>(), start = mailbox.skip(0, line_endings), at = start
  while mailbox[at..].find('\n') is some(length) {
    invariant joined(deliveries) == mailbox[mailbox.skip(0, line_endings)..start]

    next_line = at + length + 1
    if separator.find(mailbox[at..at + length], mailbox[next_line..]) is some(offset) {
      add(edit deliveries, mailbox[start..at + offset])
      start = at + offset
    }

    at = next_line
  }

  add(edit deliveries, mailbox[start..])
  deliveries
}

// Returns the header and body of a complete delivery, without what the mailbox put around them.
pub fn message(delivery: [u8]) -> [u8] {
  claim result == message_in(delivery)

  rest = delivery.cut('\n').1 else panic("a complete delivery has a separator")
  without_closing_line(rest) else panic("a complete delivery ends in a blank line")
}

// Returns the header of a complete delivery.
pub fn header(delivery: [u8]) -> mime.Headers {
  mime.Headers.parse(separator.skip_earlier(message(delivery)))
}

// Adds what lies between two separators. A delivery that was cut off in its own separator can only
// be found here, as a stump after a complete message.
fn add(edit deliveries: List<Delivery>, bytes: [u8]) {
  from bytes
  claim joined(deliveries) == joined(old deliveries) + bytes
  claim if (old deliveries).all(delivery => is_sound(delivery)) {
    every delivery in deliveries { is_sound(delivery) }
  }

  if bytes.is_empty() { return }

  var end = bytes.size
  while end > 0 and without_closing_line(bytes[..end]) is none { end -= 1 }
  if stumps.could_begin(bytes[end..]) and kind_of(bytes[..end]).is_complete() {
    deliveries.push(Delivery { bytes: bytes[..end], kind: kind_of(bytes[..end]) })
    deliveries.push(Delivery { bytes: bytes[end..], kind: :incomplete(:no_separator) })
  } else {
    deliveries.push(Delivery { bytes, kind: kind_of(bytes) })
  }
}

fn kind_of(delivery: [u8]) -> Kind {
  claim if result is not :incomplete(_) { is_framed(delivery) }
  claim if result is :post { not has_issue_id(delivery) }

  if flaw_in_frame(delivery) is some(flaw) { return :incomplete(flaw) }

  headers = header(delivery)
  body = separator.skip_earlier(message(delivery))[headers.raw.size..]
  if flaw_in_body(headers, body) is some(flaw) { return :incomplete(flaw) }
  if message_ids.own(headers) is some(id) and id.ends_with(message_ids.issue_ending) {
    return :returned_issue
  }

  :post
}

// Looks for the From line, the blank line after the header, and the closing blank line.
fn flaw_in_frame(delivery: [u8]) -> Flaw? {
  (line, some(rest)) = delivery.cut('\n') else return :no_separator
  if separator.find(line, rest) != 0 { return :no_separator }
  if not has_blank_line(rest) { return :no_body }
  content = without_closing_line(rest) else return :no_ending
  if not has_blank_line(content) { return :no_body }
  none
}

// A delivery that happened to be cut off just after a blank line has a whole frame. That's found
// only if its header says how its body ends.
fn flaw_in_body(headers: mime.Headers, body: [u8]) -> Flaw? {
  if headers.get("content-length") is some(value)
      and value.trim().parse_digits(10) is some(length)
      and body.size < length
      and size_as_sent(body) != length {
    return :short_body
  }

  if is_left_open(headers, body) { return :open_part }
  none
}

// Returns whether a message, or the one that's its whole body, is a multipart that isn't closed.
fn is_left_open(outer_headers: mime.Headers, outer_body: [u8]) -> Bool {
  var headers = outer_headers, body = outer_body
  while headers.content_type() == "message/rfc822" and headers.transfer_encoding() is :identity {
    mail = separator.skip_earlier(body)
    headers = mime.Headers.parse(mail)
    body = mail[headers.raw.size..]
  }

  headers.content_type().starts_with("multipart/")
    and headers.param_lossy("content-type", "boundary") is some(boundary)
    and not body.starts_with("--{boundary}--")
    and not body.contains("\n--{boundary}--")
}

// A sender's Content-Length counts a CR on every line, and none of the mailbox's quoting.
fn size_as_sent(body: [u8]) -> Int {
  var size = 0, rest = body
  while rest.cut('\n') is (line, some(next)) {
    if separator.begins_quoted(line) { size -= 1 }
    size += (line.strip_suffix("\r") else line).size + 2
    rest = next
  }

  size
}

fn has_blank_line(bytes: [u8]) -> Bool { bytes.contains("\n\n") or bytes.contains("\n\r\n") }

// Drops the blank line that a delivery agent writes last. Returns none if there isn't one.
fn without_closing_line(bytes: [u8]) -> [u8]? {
  if bytes.ends_with("\n\n") { return bytes[..bytes.size - 1] }
  if bytes.ends_with("\n\r\n") { return bytes[..bytes.size - 2] }
  none
}

pub spec fn joined(deliveries: [Delivery]) -> [u8] {
  deliveries.flat_map(delivery => delivery.bytes)
}

// What lies between a delivery's first line and its last, which is blank.
pub spec fn message_in(delivery: [u8]) -> [u8] {
  start = (delivery.find_where(byte => byte == '\n') else delivery.size) + 1
  end = delivery.size - if delivery.ends_with("\r\n") { 2 } else { 1 }
  if start <= end { delivery[start..end] } else { [] }
}

spec fn is_sound(delivery: Delivery) -> Bool {
  delivery.bytes.size > 0
    and if delivery.kind is :post {
      is_framed(delivery.bytes) and not has_issue_id(delivery.bytes)
    }
}

pub spec fn has_issue_id(delivery: [u8]) -> Bool {
  message_ids.own(header(delivery)) is some(id) and id.ends_with("@digest.invalid")
}

// It begins with a From line, and ends with a blank line.
spec fn is_framed(delivery: [u8]) -> Bool {
  delivery.starts_with("From ") and (delivery.ends_with("\n\n") or delivery.ends_with("\n\r\n"))
}
