// Puts the urgent posts ahead of the other mail, in issues of their own.
import ./conversations { Entry }
import ./links
import ./plan { ByteCount, Plan, Policy }
import ./post { Post }

// The posts that are published at once, and the other mail. Each is in reading order.
pub data Queue { ahead: List<Entry>, behind: List<Entry> }

// A post is urgent if it's from one of `addresses`. It takes along its whole conversation if that
// fits in an issue, and otherwise just the posts that it answers, directly or through others.
pub fn divide(posts: [Post], addresses: [Text], max_size: ByteCount) -> Queue {
  entries = conversations.arrange(posts)
  if not posts.any(post => post.is_from(addresses)) { return Queue { ahead: [], behind: entries } }

  goes_ahead = links.with_answered(posts, pressing_positions(entries, addresses, max_size))
  Queue {
    ahead: entries.filter(entry => goes_ahead[entry.post.position]),

    // These are arranged again, since the posts that go ahead no longer begin or join anything.
    behind: conversations.arrange(posts.filter(post => not goes_ahead[post.position])),
  }
}

// Returns the positions of the urgent posts, and of all the posts of their conversations that fit.
fn pressing_positions(entries: [Entry], addresses: [Text], max_size: ByteCount) -> List<Size> {
  sizes = plan.conversation_sizes(entries)
  var whole = Set<Size>()
  for entry in entries {
    if entry.post.is_from(addresses) and sizes[entry.conversation] <= max_size {
      whole.add(entry.conversation)
    }
  }

  entries
    .filter(entry => entry.post.is_from(addresses) or whole.has(entry.conversation))
    .map(entry => entry.post.position)
}

// Cuts all the posts that are ahead into issues, and then those behind that are due.
pub fn Queue.make_plan(self, policy: Policy, now: Moment) -> Plan {
  first = plan.make(@ahead, Policy { ..policy, max_age: 0s }, now)
  rest = plan.make(@behind, policy, now)
  Plan { issues: first.issues + rest.issues, waiting: rest.waiting }
}
