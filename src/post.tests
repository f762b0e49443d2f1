import codec

fn delivery(header: Str) -> Text {
  "From a Tue Jan  5 21:30:00 2027\n{header}\n\nClear skies.\n\n"
}

test "a post's header is decoded" {
  bytes = delivery("""
    From: =?utf-8?q?Zo=C3=AB?= <zoe@example.org>
    Subject: Re: Saturn's
     rings
    MESSAGE-ID: <3@club>
    References: <1@club>
     <2@club>
    In-Reply-To: your message of Monday <2@club>
    """)
  found = read(0, bytes, zone.Zone.new_utc())
  expect (found.author, found.subject) == ("Zoë", "Re: Saturn's rings")
  expect found.id == "3@club" and found.answered_ids == ["1@club", "2@club", "2@club"]
  expect "{try found.arrival}" == "2027-01-05T21:30:00.000Z"
}

test "IDs needn't have brackets, and no field is required" {
  bytes = delivery("Message-ID: 2@club\nIn-Reply-To: 1@club")
  found = read(0, bytes, zone.Zone.new_utc())
  expect found.id == "2@club" and found.answered_ids == ["1@club"]
  expect (found.author, found.subject) == ("", "")
}

test "an empty ID links nothing" {
  bytes = delivery("Message-ID: <>\nIn-Reply-To: <>")
  found = read(0, bytes, zone.Zone.new_utc())
  expect found.id is none and found.answered_ids.is_empty()
}

test "a reply's ID is found however its mail program wrote it" {
  field = each(
    "=?utf-8?q?=3C1=40cl?=\n =?utf-8?q?ub=3E?=",  // Python writes a long ID like this.
    "<0@club> 1@club",
    "1@club, 0@club",
    "1@club(Ann)",
    "1@club (Ann <ann@club>)",
    "your message :-( <1@club>",
  )
  found = read(0, delivery("In-Reply-To: {field}"), zone.Zone.new_utc())
  expect found.answered_ids.has("1@club")
}

table Spelling | before: Str | after: Str {
  bracketed    | "<"         | ">"
  bare         | ""          | ""
  unclosed     | "<"         | ""
}

// What may come between two IDs. None of it is an ID, though some looks like one.
table Filler | text: Str {
  space      | " "
  fold       | "\n\t"
  comma      | ","
  semicolon  | "; "
  comment    | "(Ann)"
  address    | " (ann@club's message, from Ann (CET) <ann@club>) "
  unclosed   | " ("
}

data Mention { number: u8, spelling: Spelling, filler: Filler }

// Returns `value` as encoded words (RFC 2047), which break it at any byte.
fn encoded(value: Str) -> Text {
  value.bytes.chunks(7).map(chunk => "=?utf-8?b?{codec.base64(chunk)}?=").join("\n ")
}

test "a field gives just the IDs that were written in it" (
  mentions: List<Mention>,
  is_encoded: Bool,
) {
  ids = mentions.map(mention => "{mention.number}@club")
  var value = ""
  for at, mention in mentions {
    value.add("{mention.spelling.before}{ids[at]}{mention.spelling.after}{mention.filler.text}")
  }

  if is_encoded { value = encoded(value) }
  bytes = delivery("Message-ID: {value}\n{each("References", "In-Reply-To")}: {value}")
  found = read(0, bytes, zone.Zone.new_utc())
  expect found.answered_ids == ids and found.id == ids.first()
}

test "an address among words doesn't join posts that answer different ones" {
  field = each(
    "<1@club>; from ann@club on Tue, Jan 05, 2027",
    "ann@club's message of \"Tue, 5 Jan\" <1@club>",
    `"<1@club>"`,
    `":(" <1@club> ":)"`,
    `your 8" report <1@club> of "Tuesday"`,
    "<1@\n club>",
  )
  expect read(0, delivery("In-Reply-To: {field}"), zone.Zone.new_utc()).answered_ids == ["1@club"]
}

test "a word with no @ is an ID only if it's alone" {
  found = read(0, delivery("Message-ID: 4711\nIn-Reply-To: your message"), zone.Zone.new_utc())
  expect found.id == "4711" and found.answered_ids.is_empty()
}

test "a header is read after the From line of an earlier delivery" {
  bytes = delivery(">From b Tue Jan  5 21:29:00 2027\nSubject: Saturn\nMessage-ID: <1@club>")
  found = read(0, bytes, zone.Zone.new_utc())
  expect found.id == "1@club" and found.subject == "Saturn"
}

fn is_from_club(header: Str) -> Bool {
  bytes = "From desk@club Tue Jan  5 21:30:00 2027\n{header}\n\nFrom: desk@club\n\n"
  read(0, bytes, zone.Zone.new_utc()).is_from(["alerts@club", "Desk@club"])
}

test "a post is from the first address in its first From field, in any ASCII case" {
  expect is_from_club(
    each(
      "From: desk@club",
      "FROM: The Club <DESK@Club>",
      "From: alerts@club (Aurora watch)",
      "From: Club, The\n <desk@club>",
      "From: =?utf-8?q?Zo=C3=AB?= <desk@club>",
      "From: desk@club\r\nSubject: Off\r",
      "From: desk@club, eve@club",
      "From: desk@club\nFrom: eve@club",
    )
  )
}

test "a name, a comment, a later address or another line doesn't say who a post is from" {
  expect not is_from_club(
    each(
      "Subject: No From field",
      "From:",
      "From: olddesk@club",
      "From: desk@club.org",
      "From: des\u{212A}@club",  // Unicode's lower case of the Kelvin sign is k.
      "From: \"desk@club\" <eve@club>",
      "From: \"<desk@club>\" <eve@club>",
      "From: desk@club <eve@club>",
      "From: desk@club <eve@club",
      "From: desk@club <>",
      "From: Club <desk@club",
      "From: =?utf-8?q?=3Cdesk=40club=3E?=",
      "From: eve@club (desk@club)",
      "From: eve@club, desk@club",
      "From: eve@club\nFrom: desk@club",
      "From:\nFrom: desk@club",
      "Sender: desk@club\nReply-To: desk@club\nResent-From: desk@club",
      ">From desk@club Tue Jan  5 21:29:00 2027\nSubject: Forwarded",
    )
  )
}

// How often each of a message's earlier From lines has been quoted.
type QuoteCount = Int where 1 <= it <= 40

test "earlier From lines, however they're quoted, change nothing that's read from a header" (
  counts: List<QuoteCount>,
) {
  earlier = counts.map(count => "{">".repeat(count)}From b Tue Jan  5 21:29:00 2027\n").join("")
  header = "From: Ann <ann@club>\nSubject: Saturn\nMessage-ID: <2@club>\nReferences: <1@club>"
  (plain, relayed) = (delivery(header), delivery(earlier + header))
  expect read(0, relayed, zone.Zone.new_utc())
    == Post { ..read(0, plain, zone.Zone.new_utc()), bytes: relayed.bytes }
}
