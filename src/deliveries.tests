const from_line = "From ann@example.org Tue Jan  5 21:30:00 2027\n"
const first = "{from_line}Message-ID: <1@club>\nSubject: Saturn\n\nThe rings are edge on.\n\n"
const second = "From bob@example.org Wed Jan  6 04:10:00 2027\nSubject: M42\n\nFour stars.\n\n"

fn pieces(mailbox: Str) -> List<(Text, Kind)> {
  split(mailbox).map(delivery => (delivery.bytes.utf8_lossy(), delivery.kind))
}

test "complete messages are split at their separators" {
  expect pieces(each("", "\n")).is_empty()
  expect pieces("{each("", "\n")}{first}{second}") == [(first, :post), (second, :post)]
  expect message(second) == "Subject: M42\n\nFour stars.\n".bytes
}

test "lines may end in CR LF" {
  windows = first.replace("\n", "\r\n")
  expect pieces(windows + windows) == [(windows, :post), (windows, :post)]
}

test "a message isn't taken for part of the one before because of its From line" {
  line = each(
    `From "bob \"m42\" lee"@example.org Wed Jan  6 04:10:00 2027`,
    "From bob Wed Jan  6 04:10:00 2027 remote from example.org",
  )
  odd = "{line}\nSubject: M42\n\nFour stars.\n\n"
  expect pieces(first + odd) == [(first, :post), (odd, :post)]
}

test "text that only looks like a separator stays in its message" {
  body = each("From the dark site\nSeeing: 3/5\n", ">{from_line}Subject: old\n", "From Ann\n")
  whole = "{from_line}Subject: Notes\n\n{body}\n"
  expect pieces(whole + second) == [(whole, :post), (second, :post)]
}

test "a delivery that's cut at any byte is set apart, and its neighbors are whole" {
  torn = first[..each(1..first.size)]
  before = each("", second)
  after = each("", second)
  found = pieces("{before}{torn}{after}")
  expect found.filter(piece => piece.1 is not :post).map(piece => piece.0) == [torn]
  expect found.filter(piece => piece.1 is :post).map(piece => piece.0)
    == [before, after].filter(text => not text.is_empty()).map(text => copy text)
}

test "two cut deliveries in a row leave their neighbors whole" {
  for one in 1..first.size {
    for other in 1..first.size {
      torn = first[..one] + first[..other]
      found = pieces("{second}{torn}{second}")
      expect found.filter(piece => piece.1 is :post).map(piece => piece.0) == [second, second]
      expect found.filter(piece => piece.1 is not :post).map(piece => piece.0).join("") == torn
    }
  }
}

test "zeros from a power cut are set apart" {
  expect pieces("{first}\0\0\0{second}")
    == [(first, :post), ("\0\0\0", :incomplete(:no_separator)), (second, :post)]
}

test "a cut at a paragraph break is found if the header says how the body ends" {
  sized = "{from_line}Content-Length: 9\n\none\n\n"
  expect kind_of(sized) == :incomplete(:short_body)
  expect kind_of("{sized}two\n\n") is :post

  parts = "{from_line}Content-Type: multipart/mixed; boundary=b\n\n--b\n\none\n\n"
  expect kind_of(parts) == :incomplete(:open_part)
  expect kind_of("{parts}--b--\n\n") is :post
}

test "a message is whole if its Content-Length counts the CR LF that it was sent with" {
  expect kind_of("{from_line}Content-Length: 10\n\none\ntwo\n\n") is :post
}

table BodyLine | sent: Str      | stored: Str {
  plain        | "Clear skies." | "Clear skies."
  blank        | ""             | ""
  reply        | "> Rings?"     | "> Rings?"
  quoted       | "From here"    | ">From here"
  requoted     | ">From here"   | ">>From here"
}

test "Content-Length passes a whole message, whoever counted it, and catches its cuts" (
  lines: List<BodyLine>,
) {
  ending = each("\n", "\r\n")
  body = lines.map(line => "{line.stored}{ending}").join("")
  by_agent = "{from_line}Content-Length: {body.size}\n\n{body}{ending}"
  expect kind_of(by_agent) is :post

  sent = lines.map(line => "{line.sent}\r\n").join("")
  by_sender = "{from_line}Content-Length: {sent.size}\n\n{body}{ending}"
  expect kind_of(by_sender) is :post
  if ending == "\n" {
    for size in 1..by_sender.size { expect kind_of(by_sender[..size]) is :incomplete(_) }
  }
}

test "an empty body still needs the closing line" {
  expect kind_of("{from_line}Subject: Clear!\n\n") == :incomplete(:no_body)
  expect kind_of("{from_line}Subject: Clear!\n\n\n") is :post
}

test "earlier From lines above a header change nothing about where a delivery ends" {
  earlier = each(
    "",
    ">{from_line}",
    ">{from_line}>{from_line}",
    ">>{from_line}",
    ">>>{from_line}>{from_line}",
  )
  (header, body) = each(
    ("Subject: x", "one\n"),
    ("Content-Length: 9", "one\n\ntwo\n"),
    ("Content-Type: multipart/mixed; boundary=b", "--b\n\none\n\n--b--\n"),
  )
  whole = "{from_line}{earlier}{header}\n\n{body}\n"
  torn = whole[..each(1..whole.size)]

  // README.md has the cut that makes the next From line look quoted.
  next = if torn.trim_end_chars(">").ends_with("\n") and torn.ends_with(">") { "" } else { whole }
  found = pieces("{second}{torn}{next}")
  expect found.filter(piece => piece.1 is not :post).map(piece => piece.0) == [torn]
  expect found.map(piece => piece.0)
    == [second, torn, next].filter(text => not text.is_empty()).map(text => copy text)
}

table Scrap  | text: Str {
  dated      | "From a Tue Jan  5 21:30:00 2027"
  undated    | "From a"
  stump      | "Fr"
  field      | "Subject: x"
  quote      | ">"
  newline    | "\n"
  blank_line | "\n\n"
  windows    | "\r\n"
  whole      | "From a Tue Jan  5 21:30:00 2027\nSubject: x\n\ny\n\n"
}

test "no byte is lost, and messages that are put back read the same" (scraps: List<Scrap>) {
  mailbox = "x" + scraps.map(scrap => scrap.text).join("")
  found = pieces(mailbox)
  expect found.map(piece => piece.0).join("") == mailbox

  posts = found.filter(piece => piece.1 is :post)
  expect pieces(posts.map(piece => piece.0).join("")) == posts
}

test "only a complete delivery's own ID makes it an issue that came back" {
  expect kind_of("{from_line}Message-ID: <1@digest.invalid>\n\ny\n\n") is :returned_issue
  expect kind_of("{from_line}Message-ID: <1@digest.invalid>\n\ny\n") == :incomplete(:no_ending)

  fields = each(
    "Message-ID: <1@digest.invalid.org>",
    "Message-ID: <1@mydigest.invalid>",
    "Message-ID: <2@club> (was <1@digest.invalid>)",
    "References: <1@digest.invalid>",
    "Resent-Message-ID: <1@digest.invalid>",
    "Content-Type: message/rfc822\n\nMessage-ID: <1@digest.invalid>",
  )
  expect kind_of("{from_line}{fields}\n\ny\n\n") is :post
}

test "a message is found by any first field, and by nothing else" {
  blanks = each("", " ", " \t ")
  (before, separator_line) = each((first[..first.size - 5], from_line), (first[..], "From ann\n"))
  for code in 0..=255 {
    byte = u8(code)
    is_alphanumeric = byte is 'a'..='z' | 'A'..='Z' | '0'..='9'
    is_in_name = 33 <= code <= 126 and byte != ':'
    for (name, is_field) in [
      (concat([[byte], "Id"]), is_alphanumeric),
      (concat(["X", [byte], "Id"]), is_in_name or byte == ':'),  // X is a name too.
    ] {
      next = concat([separator_line, name, blanks, ": x\n\nFour stars.\n\n"])
      mailbox = concat([before, next])
      expect split(mailbox).map(delivery => delivery.bytes)
        == if is_field { [before.bytes, next[..]] } else { [mailbox[..]] }
    }
  }
}

test "a multipart that's forwarded as a whole message has to be closed too" {
  inner = "Content-Type: multipart/mixed; boundary=b\n\n--b\nContent-Type: image/png\n\n"
  expect kind_of("{from_line}Content-Type: message/rfc822\n\n{inner}") == :incomplete(:open_part)
}

// A line inside a multipart whose boundary is "b". None of them closes it.
table PartLine | text: Str {
  plain        | "Clear skies."
  blank        | ""
  next_part    | "--b"
  quoted       | "> --b--"
  indented     | " --b--"
  mentioned    | "It ended in --b--"
  longer_rule  | "---b--"
  other_end    | "--bb--"
}

type PartLines = List<PartLine> where it.size <= 12
type ForwardCount = Int where 0 <= it <= 3

test "a multipart is whole just if it isn't cut, whatever it says and however it's forwarded" (
  lines: PartLines,
  forwards: ForwardCount,
  has_cr_lf: Bool,
) {
  ending = if has_cr_lf { "\r\n" } else { "\n" }
  top = (from_line + "Content-Type: message/rfc822\n\n".repeat(forwards)).replace("\n", ending)
  text = lines.map(line => "{line.text}\n").join("")
  multipart = "Content-Type: multipart/mixed; boundary=b\n\n{text}--b--\n\n".replace("\n", ending)
  expect kind_of(top + multipart) is :post
  for size in 1..multipart.size { expect kind_of(top + multipart[..size]) is :incomplete(_) }
}

test "an encoded message's boundary isn't looked for, since it isn't stored as it's spelled" {
  outer = "Content-Type: message/rfc822\nContent-Transfer-Encoding: quoted-printable\n\n"
  inner = "Content-Type: multipart/mixed; boundary=3D\"=3Db\"\n\n--=3Db\n\none\n--=3Db--\n\n"
  expect kind_of("{from_line}{outer}{inner}") is :post
}
