// Decides, by age and size, which posts fill which issues and which go on waiting.
part proofs/plan

import ./conversations { Entry, is_arranged }
import ./links { answers }
import ./post { Post }

pub type ByteCount = Int where it > 0

// `max_size` is the most bytes of mail in an issue, and `max_age` is how long a post may wait.
pub data Policy { max_size: ByteCount, max_age: Duration }

pub data Plan { issues: List<[Entry]>, waiting: [Entry] }

// A delivery agent that's set to another time zone can date a post up to this far ahead.
const max_clock_lead = 26h

// Cuts posts that are in reading order into all the issues that are due.
pub fn make(entries: [Entry], policy: Policy, now: Moment) -> Plan {
  from entries
  proved require is_arranged(entries)

  // Each post is in exactly one issue, or is still waiting.
  claim result.issues.flat_map(issue => issue) + result.waiting == entries

  // No post is in an issue before one that it answers.
  claim every at, issue in result.issues {
    answers_none(issue, result.waiting)
      and every later in at + 1..result.issues.size { answers_none(issue, result.issues[later]) }
  }

  // What's left wouldn't fill an issue, and none of it has waited too long.
  claim result.waiting.sum(entry => entry.post.bytes.size) < policy.max_size
  claim every entry in result.waiting {
    entry.post.arrival is some(arrival) and -26h <= now - arrival < policy.max_age
  }

  claim if policy.max_age <= 0s { result.waiting.size == 0 }

  // No issue is empty, and only a single post or a circle makes one that's too large.
  claim every issue in result.issues { is_right_size(issue, policy.max_size) }

  // A conversation that fits in an issue isn't split.
  claim every issue in result.issues { splits_none_that_fits(entries, issue, policy.max_size) }

  // An issue is made only if the mail that's still waiting would fill it, or some is overdue.
  claim every at in 0..result.issues.size {
    calls_for_issue(entries[count_before(result.issues, at)..], policy, now)
  }

  // It ends only where what comes next doesn't fit.
  claim every at, issue in result.issues {
    is_full(entries, count_before(result.issues, at), issue.size, policy.max_size)
  }

  places = breaks(entries, policy.max_size)
  var issues = List<[Entry]>(), start: Size = 0, end: Size = 0, size = 0
  for index, next in places {
    invariant every issue in issues { answers_none(issue, entries[start..]) }
    invariant is_safe_break(entries, end)
    invariant start <= end and end == if index == 0 { 0 } else { places[index - 1] }
    invariant start == count_before(issues, issues.size)
    invariant start == 0 or may_end_at(entries, start, policy.max_size)
    invariant size == total_size(entries[start..end])
    invariant size <= policy.max_size
      or every at in start + 1..end { not may_end_at(entries, at, policy.max_size) }
    invariant are_well_cut(entries, issues, policy, now)

    prove end < next and may_end_at(entries, next, policy.max_size)
    prove every at in end + 1..next { not may_end_at(entries, at, policy.max_size) }
    more = size_of(entries[end..next])
    if start < end and size + more > policy.max_size {
      proof overflow_is_due(entries, start, end, next, policy.max_size)
      proof one_more_issue(entries, issues, start, end, policy, now)
      issues.push(entries[start..end])
      (start, size) = (end, 0)
    }

    (end, size) = (next, size + more)
  }

  // Every issue so far is due, since there's more mail than it has room for.
  prove entries.size == 0 or places.has(entries.size)
  prove end == entries.size
  rest = entries[start..]
  if not is_due(rest, policy, now) { return Plan { issues, waiting: rest } }
  proof one_more_issue(entries, issues, start, entries.size, policy, now)
  issues.push(rest)
  Plan { issues, waiting: [] }
}

fn is_due(entries: [Entry], policy: Policy, now: Moment) -> Bool {
  claim result == calls_for_issue(entries, policy, now)

  size_of(entries) >= policy.max_size
    or entries.any(entry => is_overdue(entry.post, policy.max_age, now))
}

// A post with no believable time of arrival might otherwise wait forever.
fn is_overdue(post: Post, max_age: Duration, now: Moment) -> Bool {
  arrival = post.arrival else return true
  arrival - now > max_clock_lead or max(now - arrival, 0s) >= max_age
}

fn size_of(entries: [Entry]) -> Int { entries.sum(entry => entry.post.bytes.size) }

// Returns the places where an issue may end, in ascending order. One is inside a conversation only
// if that's too large for any issue.
fn breaks(entries: [Entry], max_size: ByteCount) -> List<Size> {
  claim is_ascending(result)
  claim every at: Size { result.has(at) == may_end_at(entries, at, max_size) }

  sizes = conversation_sizes(entries)
  breaks_between_replies(entries).filter(at => {
    if at == entries.size { return true }
    conversation = entries[at].conversation
    conversation != entries[at - 1].conversation or sizes[conversation] > max_size
  })
}

// Returns the bytes of mail in each conversation.
pub fn conversation_sizes(entries: [Entry]) -> Map<Size, Int> {
  claim every conversation: Size {
    (result.get(conversation) else 0) == conversation_size(entries, conversation)
  }

  var sizes = Map<Size, Int>()
  for at, entry in entries {
    invariant every conversation: Size {
      (sizes.get(conversation) else 0) == conversation_size(entries[..at], conversation)
    }

    sizes.get_or_insert(entry.conversation, 0) += entry.post.bytes.size
  }

  sizes
}

// Returns each place where no post before it answers a post after it.
fn breaks_between_replies(entries: [Entry]) -> List<Size> {
  claim is_ascending(result)
  claim every at: Size { result.has(at) == (at > 0 and is_safe_break(entries, at)) }

  var last_with_id = Map<Text, Size>()
  for at, entry in entries {
    invariant every other in 0..at {
      if entries[other].post.id is some(id) { last_with_id.get(id) is some(last) and other <= last }
    }

    invariant every id, last in last_with_id { last < at and entries[last].post.id == id }

    if entry.post.id is some(id) { last_with_id[id] = at }
  }

  var places = List<Size>(), furthest: Size = 0
  for at, entry in entries {
    invariant every reply in 0..at {
      every other in furthest + 1..entries.size {
        not answers(entries[reply].post, entries[other].post)
      }
    }

    invariant furthest == 0
      or (furthest < entries.size
        and any reply in 0..at { answers(entries[reply].post, entries[furthest].post) })
    invariant every place: Size {
      places.has(place) == (0 < place <= at and is_safe_break(entries, place))
    }

    for id in entry.post.answered_ids {
      if last_with_id.get(id) is some(answered) { furthest = max(furthest, answered) }
    }

    if furthest <= at { places.push(at + 1) }
  }

  places
}

pub spec fn answers_none(replies: [Entry], others: [Entry]) -> Bool {
  every reply in replies {
    every other in others { not answers(reply.post, other.post) }
  }
}

spec fn is_safe_break(entries: [Entry], at: Int) -> Bool {
  0 <= at <= entries.size and every before in 0..at {
    every after in at..entries.size { not answers(entries[before].post, entries[after].post) }
  }
}

spec fn is_ascending(places: [Size]) -> Bool {
  every later, place in places {
    every earlier in 0..later { places[earlier] < place }
  }
}

spec fn total_size(entries: [Entry]) -> Int { entries.sum(entry => entry.post.bytes.size) }

pub spec fn conversation_size(entries: [Entry], conversation: Int) -> Int {
  entries.sum(entry => if entry.conversation == conversation { entry.post.bytes.size } else { 0 })
}

// The number of posts in the issues before this one.
spec fn count_before(issues: [[Entry]], at: Int) -> Int {
  require 0 <= at <= issues.size

  issues[..at].sum(issue => issue.size)
}

pub spec fn is_right_size(issue: [Entry], max_size: Int) -> Bool {
  issue.size > 0
    and (total_size(issue) <= max_size or every entry in issue { entry.rank == issue[0].rank })
}

pub spec fn splits_none_that_fits(entries: [Entry], issue: [Entry], max_size: Int) -> Bool {
  every member in issue {
    if conversation_size(entries, member.conversation) <= max_size {
      every other in entries {
        if other.conversation == member.conversation { issue.has(other) }
      }
    }
  }
}

// A post is overdue at once if it has no time of arrival, or one that's over 26 hours ahead.
spec fn calls_for_issue(waiting: [Entry], policy: Policy, now: Moment) -> Bool {
  total_size(waiting) >= policy.max_size or any entry in waiting {
    policy.max_age <= 0s
      or not (entry.post.arrival is some(arrival) and -26h <= now - arrival < policy.max_age)
  }
}

// Ending an issue here would put no reply early, and split no conversation that fits.
spec fn may_end_at(entries: [Entry], at: Int, max_size: Int) -> Bool {
  at > 0
    and is_safe_break(entries, at)
    and (at == entries.size
      or entries[at].conversation != entries[at - 1].conversation
      or conversation_size(entries, entries[at].conversation) > max_size)
}

// No issue that begins at `start` could have more than `count` posts.
spec fn is_full(entries: [Entry], start: Int, count: Int, max_size: Int) -> Bool {
  0 <= start and 0 <= count and every end in start + count + 1..=entries.size {
    if may_end_at(entries, end, max_size) { total_size(entries[start..end]) > max_size }
  }
}
