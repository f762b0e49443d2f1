// Decides, by age and size, which posts fill which issues and which go on waiting.
import ./conversations { Entry }
import ./links { answers }
import ./post { Post }

pub type ByteCount = Int where it > 0

// `max_size` is the most bytes of mail in an issue, and `max_age` is how long a post may wait.
pub data Policy { max_size: ByteCount, max_age: Duration }

pub data Plan { issues: List<[Entry]>, waiting: [Entry] }

// A mailer that's set to another time zone can date a post up to this far ahead.
const max_clock_lead = 26h

// Cuts posts that are in reading order into all the issues that are due.
pub fn make(entries: [Entry], policy: Policy, now: Moment) -> Plan {
  from entries

  // Each post is in exactly one issue, or is still waiting.
  claim result.issues.flat_map(issue => issue) + result.waiting == entries

  // No post is in an issue before one that it answers.
  claim every at, issue in result.issues {
    answers_none(issue, result.waiting)
      and every later in at + 1..result.issues.size { answers_none(issue, result.issues[later]) }
  }

  // What's left wouldn't fill an issue, and none of it has waited too long.
  claim result.waiting.sum(entry => entry.post.bytes.size) < policy.max_size
  claim every entry in result.waiting {
    entry.post.arrival is some(arrival) and -26h <= now - arrival < policy.max_age
  }

  var issues = List<[Entry]>(), start: Size = 0, end: Size = 0, size = 0
  for next in breaks(entries, policy.max_size) {
    invariant every issue in issues { answers_none(issue, entries[start..]) }
    invariant is_safe_break(entries, end)

    more = size_of(entries[end..next])
    if start < end and size + more > policy.max_size {
      issues.push(entries[start..end])
      (start, size) = (end, 0)
    }

    (end, size) = (next, size + more)
  }

  // Every issue so far is due, since there's more mail than it has room for.
  rest = entries[start..]
  if not is_due(rest, policy, now) { return Plan { issues, waiting: rest } }
  issues.push(rest)
  Plan { issues, waiting: [] }
}

fn is_due(entries: [Entry], policy: Policy, now: Moment) -> Bool {
  size_of(entries) >= policy.max_size
    or entries.any(entry => is_overdue(entry.post, policy.max_age, now))
}

// A post with no believable time of arrival might otherwise wait forever.
fn is_overdue(post: Post, max_age: Duration, now: Moment) -> Bool {
  arrival = post.arrival else return true
  arrival - now > max_clock_lead or max(now - arrival, 0s) >= max_age
}

fn size_of(entries: [Entry]) -> Int { entries.sum(entry => entry.post.bytes.size) }

// Returns the places where an issue may end, in ascending order. One is inside a conversation only
// if that's too large for any issue.
fn breaks(entries: [Entry], max_size: ByteCount) -> List<Size> {
  claim every at in result { is_safe_break(entries, at) }

  var sizes = Map<Size, Int>()
  for entry in entries {
    sizes.get_or_insert(entry.conversation, 0) += entry.post.bytes.size
  }

  breaks_between_replies(entries).filter(at => {
    if at == entries.size { return true }
    conversation = entries[at].conversation
    conversation != entries[at - 1].conversation or sizes[conversation] > max_size
  })
}

// Returns each place where no post before it answers a post after it.
fn breaks_between_replies(entries: [Entry]) -> List<Size> {
  claim every at in result { is_safe_break(entries, at) }

  var last_with_id = Map<Text, Size>()
  for at, entry in entries {
    invariant every other in 0..at {
      if entries[other].post.id is some(id) { last_with_id.get(id) is some(last) and other <= last }
    }

    if entry.post.id is some(id) { last_with_id[id] = at }
  }

  var places = List<Size>(), furthest: Size = 0
  for at, entry in entries {
    invariant every reply in 0..at {
      every other in furthest + 1..entries.size {
        not answers(entries[reply].post, entries[other].post)
      }
    }

    for id in entry.post.answered_ids {
      if last_with_id.get(id) is some(answered) { furthest = max(furthest, answered) }
    }

    if furthest <= at { places.push(at + 1) }
  }

  places
}

spec fn answers_none(replies: [Entry], others: [Entry]) -> Bool {
  every reply in replies {
    every other in others { not answers(reply.post, other.post) }
  }
}

spec fn is_safe_break(entries: [Entry], at: Int) -> Bool {
  0 <= at <= entries.size and every before in 0..at {
    every after in at..entries.size { not answers(entries[before].post, entries[after].post) }
  }
}
