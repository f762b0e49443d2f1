fn delivery(header: Str) -> Text {
  "From a Tue Jan  5 21:30:00 2027\n{header}\n\nClear skies.\n\n"
}

test "a post's header is decoded" {
  bytes = delivery("""
    From: =?utf-8?q?Zo=C3=AB?= <zoe@example.org>
    Subject: Re: Saturn's
     rings
    MESSAGE-ID: <3@club>
    References: <1@club>
     <2@club>
    In-Reply-To: your message of Monday <2@club>
    """)
  found = read(0, bytes, zone.Zone.new_utc())
  expect (found.author, found.subject) == ("Zoë", "Re: Saturn's rings")
  expect found.id == "3@club" and found.answered_ids == ["1@club", "2@club", "2@club"]
  expect "{try found.arrival}" == "2027-01-05T21:30:00.000Z"
}

test "IDs needn't have brackets, and no field is required" {
  bytes = delivery("Message-ID: 2@club\nIn-Reply-To: 1@club")
  found = read(0, bytes, zone.Zone.new_utc())
  expect found.id == "2@club" and found.answered_ids == ["1@club"]
  expect (found.author, found.subject) == ("", "")
}

test "an empty ID links nothing" {
  bytes = delivery("Message-ID: <>\nIn-Reply-To: <>")
  found = read(0, bytes, zone.Zone.new_utc())
  expect found.id is none and found.answered_ids.is_empty()
}

test "a reply's ID is found however its mail program wrote it" {
  field = each(
    "=?utf-8?q?=3C1=40cl?=\n =?utf-8?q?ub=3E?=",  // Python writes a long ID like this.
    "<0@club> 1@club",
    "1@club, 0@club",
    "1@club(Ann)",
    "1@club (Ann <ann@club>)",
    "your message :-( <1@club>",
  )
  found = read(0, delivery("In-Reply-To: {field}"), zone.Zone.new_utc())
  expect found.answered_ids.has("1@club")
}
