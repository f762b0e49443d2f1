// Puts the urgent posts ahead of the other mail, in issues of their own.
part proofs/urgent

import ./conversations { Entry, is_arranged }
import ./links { answers, is_chained }
import ./plan { ByteCount, Plan, Policy, answers_none, conversation_size }
import ./post { Post }

// The posts that are published at once, and the other mail. Each is in reading order.
pub type Queue { pub readonly ahead: List<Entry>, pub readonly behind: List<Entry> }
  claim is_arranged(@ahead), is_arranged(@behind)
  claim answers_none(@ahead, @behind)

// A post is urgent if it's from one of `addresses`. It takes along its whole conversation if that
// fits in an issue, and otherwise just the posts that it answers, directly or through others.
pub fn divide(posts: [Post], addresses: [Text], max_size: ByteCount) -> Queue {
  proved require every at, post in posts { post.position == at }
  spec usual = conversations.arrange(posts)

  // No post is lost or repeated, and none that's urgent is behind.
  claim is_permutation((result.ahead + result.behind).map(entry => entry.post), posts)
  claim every entry in result.behind { not is_urgent(entry.post, addresses) }

  // The posts that are ahead keep their usual order, and the others are arranged by themselves.
  claim result.ahead == usual.filter(entry => has_post(result.ahead, entry.post))
  claim last conversations.arrange(rest) returned arranged
    and rest == posts.filter(post => not has_post(result.ahead, post))
    and result.behind == arranged

  // A conversation that fits in an issue is all ahead or all behind, and no post is ahead unless an
  // urgent one needs it.
  claim plan.splits_none_that_fits(usual, result.ahead, max_size)
  claim every entry in result.ahead { is_needed(posts, usual, entry, addresses, max_size) }

  // With no urgent post, nothing changes.
  claim if every post in posts { not is_urgent(post, addresses) } {
    result.ahead.size == 0 and result.behind == usual
  }

  entries = conversations.arrange(posts)
  if not posts.any(post => post.is_from(addresses)) { return Queue { ahead: [], behind: entries } }

  proof entries_match_posts(posts, entries)
  pressing = pressing_positions(entries, addresses, max_size)
  goes_ahead = links.with_answered(posts, pressing)
  proof marked_are_needed(posts, entries, addresses, max_size, pressing, goes_ahead)
  ahead = entries.filter(entry => goes_ahead[entry.post.position])

  // The rest is arranged again, since the posts that go ahead no longer begin or join anything.
  behind = conversations.arrange(posts.filter(post => not goes_ahead[post.position]))
  proof marks_divide(posts, entries, goes_ahead, behind)
  prove is_arranged(ahead), answers_none(ahead, behind)
  prove identical(
    posts.filter(post => not goes_ahead[post.position]),
    posts.filter(post => not has_post(ahead, post)),
  )
  prove plan.splits_none_that_fits(entries, ahead, max_size)
  Queue { ahead, behind }
}

// Returns the positions of the urgent posts, and of all the posts of their conversations that fit.
fn pressing_positions(entries: [Entry], addresses: [Text], max_size: ByteCount) -> List<Size> {
  claim are_pressing(result, entries, addresses, max_size)

  sizes = plan.conversation_sizes(entries)
  var whole = Set<Size>()
  for at, entry in entries {
    invariant every conversation: Size {
      whole.has(conversation)
        == (conversation_size(entries, conversation) <= max_size and any notice in entries[..at] {
          notice.conversation == conversation and is_urgent(notice.post, addresses)
        })
    }

    if entry.post.is_from(addresses) and sizes[entry.conversation] <= max_size {
      whole.add(entry.conversation)
    }
  }

  prove every entry in entries {
    (entry.post.is_from(addresses) or whole.has(entry.conversation))
      == is_pressing(entries, entry, addresses, max_size)
  }

  entries
    .filter(entry => entry.post.is_from(addresses) or whole.has(entry.conversation))
    .map(entry => entry.post.position)
}

// Cuts all the posts that are ahead into issues, and then those behind that are due.
pub fn Queue.make_plan(self, policy: Policy, now: Moment) -> Plan {
  // The issues of the posts that are ahead come first, and have them all and no others. The rest
  // is what those behind would give by themselves.
  spec hurried = plan.make(@ahead, Policy { ..policy, max_age: 0s }, now)
  spec usual = plan.make(@behind, policy, now)
  claim result.issues == hurried.issues + usual.issues and result.waiting == usual.waiting
  claim hurried.issues.flat_map(issue => issue) == @ahead
  claim if @ahead.size == 0 { result == usual }

  // Each post is in exactly one issue or is still waiting, and none is in an issue before one that
  // it answers.
  claim result.issues.flat_map(issue => issue) + result.waiting == @ahead + @behind
  claim every entry in result.waiting { @behind.has(entry) }
  claim every at, issue in result.issues {
    answers_none(issue, result.waiting)
      and every later in at + 1..result.issues.size { answers_none(issue, result.issues[later]) }
  }

  claim every issue in result.issues { plan.is_right_size(issue, policy.max_size) }

  first = plan.make(@ahead, Policy { ..policy, max_age: 0s }, now)
  rest = plan.make(@behind, policy, now)
  Plan { issues: first.issues + rest.issues, waiting: rest.waiting }
}

pub spec fn is_urgent(post: Post, addresses: [Text]) -> Bool {
  post.address is some(own) and any address in addresses { own.equals_no_case_ascii(address) }
}

spec fn has_post(entries: [Entry], post: Post) -> Bool {
  any entry in entries { entry.post == post }
}

spec fn is_in_fitting_conversation(
  entries: [Entry],
  one: Entry,
  other: Entry,
  max_size: Int,
) -> Bool {
  one.conversation == other.conversation
    and conversation_size(entries, one.conversation) <= max_size
}

// An urgent post is in the entry's conversation and that fits, or it answers the entry, directly or
// through others, or is the entry.
spec fn is_needed(
  posts: [Post],
  entries: [Entry],
  entry: Entry,
  addresses: [Text],
  max_size: Int,
) -> Bool {
  opaque
  any notice in entries {
    is_urgent(notice.post, addresses)
      and (is_in_fitting_conversation(entries, entry, notice, max_size)
        or is_chained(posts, :answer, notice.post, entry.post))
  }
}
