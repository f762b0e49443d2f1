// The mail that the end-to-end tests deliver.
import zone

// Returns the whole delivery of a post. `sender` and `date` make its From line, and `header_top` is
// put just below that. A field that's empty is left out.
pub fn post_with(
  subject: Str,
  from: Str = "",
  id: Str = "",
  answers: Str = "",
  body: Str = "The rings are opening again.",
  header_top: Str = "",
  sender: Str = "ann@example.org",
  date: Str = "Sun Jan  5 22:10:00 2020",
) -> Text {
  var text = "From {sender} {date}\n{header_top}"
  if not from.is_empty() { text.add("From: {from}\n") }
  text.add("Subject: {subject}\n")
  if not id.is_empty() { text.add("Message-ID: <{id}@example.org>\n") }
  if not answers.is_empty() { text.add("In-Reply-To: <{answers}@example.org>\n") }
  "{text}\n{body}\n\n"
}

// Every fresh post is this long, so that "--max-size 400" makes issues of two.
pub const fresh_post_size = 200

// Returns a post that has just arrived, and whose subject is its ID.
pub fn fresh_post(id: Str, answers: Str = "") -> Text {
  date = zone.format("%a %b %e %H:%M:%S %Y", Clock.now())
  empty = post_with(id, id: id, answers: answers, body: "", sender: "ann@club", date: date)
  "{empty.trim_suffix("\n\n").pad_end(fresh_post_size - 2, '*')}\n\n"
}

// Returns a post that's long overdue.
pub fn old_post(id: Int, answers: Int? = none) -> Text {
  post_with("Saturn", id: "{id}", answers: answers.map(other => "{other}") else "")
}

pub fn old_conversation() -> Text { old_post(1) + old_post(2, answers: 1) }

// Returns `old_post(1)` with a From field.
pub fn from_ann(answers: Str = "") -> Text {
  post_with("Saturn", from: "Ann <ann@example.org>", id: "1", answers: answers)
}

pub fn notice(id: Int, subject: Str = "Tonight is off", body: Str = "Cloud is coming in.") -> Text {
  sender = "notices@example.org"
  post_with(subject, from: "Club <{sender}>", id: "{id}", body: body, sender: sender)
}

pub const torn = "From bob@club Tue Jan  5 21:30:00 2027\nSubject: torn\n\nThe seeing w"
