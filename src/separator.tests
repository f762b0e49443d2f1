const header = "Subject: Saturn\n"
const usual = "From ann@example.org Tue Jan  5 21:30:00 2027"

test "the separators that delivery agents write are found" {
  line = each(
    usual,
    "{usual}\r",
    "From ann@example.org  Tue Jan 05 21:30:00 +0000 2027",
    "From ann@example.org Tue Jan  5 21:30 EST 2027",
    "From \"ann lee\"@example.org Tue Jan  5 21:30:00 2027",
    "From  Tue Jan  5 21:30:00 2027",
    "From - Tue Feb 30 21:30:00 2027",
    "From MAILER-DAEMON",
  )
  expect find(line, header) == 0
}

test "a message's own text isn't a separator" {
  line = each(
    "From the dark site we saw M33",
    "From dusk until Tue Jan  5 21:30:00 2027",
    "From: ann@example.org",
    ">{usual}",
    ">>{usual}",
    "X-Mailbox-Line: {usual}",
  )
  expect find(line, header) is none
}

test "a separator in mid-line counts only if a header follows" {
  expect find("the seeing was{usual}", header) == 14
  expect find("Message-ID: <a@b>{usual}", header) == 17
  expect find("{usual}{usual}", header) == usual.size
  expect find("> {usual}", "> {header}") is none
  expect find("it began with {usual}", "and went on") is none
}

test "the time of arrival is local, unless it names a zone" {
  berlin = try zone.parse_posix("CET-1")
  expect "{try arrival(usual, berlin)}" == "2027-01-05T20:30:00.000Z"
  expect "{try arrival("From a Tue Jan 5 21:30:00 -0500 2027", berlin)}"
    == "2027-01-06T02:30:00.000Z"
  expect arrival(each("From a", "From a Tue Feb 30 21:30:00 2027"), berlin) is none
}

// The pieces of an address's local part (RFC 5321), which its sender chooses.
table SenderPiece | text: Str {
  word            | "ann"
  dot             | "."
  escaped_space   | `\ `
  quoted_space    | `"ann lee"`
  quoted_quote    | `"8\" scope"`
  quoted_escape   | `"a \\"`
  quoted_weekday  | `" Tue "`
}

table Gap | text: Str {
  space   | " "
  spaces  | "  "
  tab     | "\t"
}

table Stamp  | text: Str {
  plain      | "Tue Jan  5 21:30:00 2027"
  no_seconds | "Tue Jan 05 21:30 2027"
  zone_first | "Tue Jan  5 23:30:00 MET DST 2027"
  zone_last  | "Tue Jan  5 16:30:00 2027 -0500"
}

table Ending | text: Str {
  plain      | ""
  windows    | "\r"
  relayed    | " remote from example.org"
}

test "a From line is found and dated, whoever sent the message" (
  sender: List<SenderPiece>,
  gap: Gap,
  stamp: Stamp,
  ending: Ending,
) {
  address = "{sender.map(piece => piece.text).join("")}@example.org"
  line = "From {address}{gap.text}{stamp.text}{ending.text}"
  expect find(line, header) == 0
  expect find("the seeing was{line}", header) == 14
  expect find(">{line}", header) is none
  expect "{try arrival(line, zone.Zone.new_utc())}" == "2027-01-05T21:30:00.000Z"
}

table ZoneSpelling | text: Str {
  missing          | ""
  offset           | "-0500"
  hours            | "+03"
  colon            | "+05:30"
  from_gmt         | "GMT+0530"
  commented        | "+0100 (CET)"
  universal        | "UTC"
  eastern          | "EST"
  summer           | "MET DST"
  new_zealand      | "NZDT"
  chatham          | "CHAST"
  moscow           | "MSK"
  guam             | "ChST"
  bali             | "WITA"
}

// None of these belongs in a date, though some come close.
table Prose | text: Str {
  until     | "until"
  shouted   | "UNTIL"
  short     | "AT"
  about     | "ABOUT"
  evening   | "PM"
  place     | "Hill"
  weather   | "wet"
  dash      | "-"
  number    | "12"
  end       | "2300"
  span      | "18:30-late"
  aside     | "(dark)"
  remote    | "remote"
}

test "in mid-line, a date makes a separator just if every word belongs in it" (
  zone: ZoneSpelling,
  is_zone_first: Bool,
  is_relayed: Bool,
  prose: Prose,
) {
  end = if is_zone_first { "{zone.text} 2027" } else { "2027 {zone.text}" }
  date = "Sat Jan 9 18:30 {end}{if is_relayed { " remote from hill" } else { "" }}"
  expect find("When: From dusk {date}", header) == 6

  words = date.words().map(word => copy word)
  for at in 0..=words.size {
    var added = copy words
    added.insert(at, prose.text)
    expect find("When: From dusk {added.join(" ")}", header) is none
  }

  // A number could be the day or the year, and any word could be the host.
  for at in 0..words.size {
    if (words[at], prose) is ("9", :number) | ("2027", :end) | ("remote", :remote) | ("hill", _) {
      continue
    }

    var changed = copy words
    changed[at] = prose.text
    expect find("When: From dusk {changed.join(" ")}", header) is none
  }
}

test "at the start of a line, where prose would have been quoted, a date may have other words" {
  expect find("From a Sat Jan 9 18:30 {each("local 2027", "2027 remote")}", header) == 0
}
