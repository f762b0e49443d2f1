const header = "Subject: Saturn\n"
const usual = "From ann@example.org Tue Jan  5 21:30:00 2027"

test "the separators that mailers write are found" {
  line = each(
    usual,
    "{usual}\r",
    "From ann@example.org  Tue Jan 05 21:30:00 +0000 2027",
    "From ann@example.org Tue Jan  5 21:30 EST 2027",
    "From \"ann lee\"@example.org Tue Jan  5 21:30:00 2027",
    "From  Tue Jan  5 21:30:00 2027",
    "From - Tue Feb 30 21:30:00 2027",
    "From MAILER-DAEMON",
  )
  expect find(line, header) == 0
}

test "a message's own text isn't a separator" {
  line = each(
    "From the dark site we saw M33",
    "From dusk until Tue Jan  5 21:30:00 2027",
    "From: ann@example.org",
    ">{usual}",
    ">>{usual}",
    "X-Mailbox-Line: {usual}",
  )
  expect find(line, header) is none
}

test "a separator in mid-line counts only if a header follows" {
  expect find("the seeing was{usual}", header) == 14
  expect find("Message-ID: <a@b>{usual}", header) == 17
  expect find("{usual}{usual}", header) == usual.size
  expect find("> {usual}", "> {header}") is none
  expect find("it began with {usual}", "and went on") is none
}

test "the time of arrival is local, unless it names a zone" {
  berlin = try zone.parse_posix("CET-1")
  expect "{try arrival(usual, berlin)}" == "2027-01-05T20:30:00.000Z"
  expect "{try arrival("From a Tue Jan 5 21:30:00 -0500 2027", berlin)}"
    == "2027-01-06T02:30:00.000Z"
  expect arrival(each("From a", "From a Tue Feb 30 21:30:00 2027"), berlin) is none
}

test "the start of a separator is told from other text" {
  expect could_begin(each("F", "From", "Fr\n", "From ann@exa", "FrFroFrom a", "\0\0"))
  expect not could_begin(each("", "Friday", "From: ann", "Saturn"))
}
