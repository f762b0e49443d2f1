// The lemmas for the claims of `divide`.
part of urgent

spec fn is_pressing(entries: [Entry], entry: Entry, addresses: [Text], max_size: Int) -> Bool {
  is_urgent(entry.post, addresses) or any notice in entries {
    is_urgent(notice.post, addresses)
      and is_in_fitting_conversation(entries, entry, notice, max_size)
  }
}

spec fn are_pressing(
  positions: [Size],
  entries: [Entry],
  addresses: [Text],
  max_size: Int,
) -> Bool {
  opaque
  (every entry in entries {
    if is_pressing(entries, entry, addresses, max_size) { positions.has(entry.post.position) }
  })
    and every position in positions {
      any entry in entries {
        entry.post.position == position and is_pressing(entries, entry, addresses, max_size)
      }
    }
}

// Each post has one entry, and is found by its position.
spec fn are_entries_of(entries: [Entry], posts: [Post]) -> Bool {
  (every at, post in posts { post.position == at and has_post(entries, post) })
    and every entry in entries {
      entry.post.position < posts.size
        and posts[entry.post.position] == entry.post
        and every other in entries {
          if other.post.position == entry.post.position { other == entry }
        }
    }
}

proof fn entries_match_posts(posts: [Post], entries: [Entry]) {
  require every at, post in posts { post.position == at }
  require is_permutation(entries.map(entry => entry.post), posts)
  claim are_entries_of(entries, posts)
}

proof fn chain_stays_in_conversation(posts: [Post], entries: [Entry], start: Entry, end: Entry) {
  require is_arranged(entries), are_entries_of(entries, posts), entries.size <= 1 << 48
  require entries.has(start), entries.has(end)
  claim if is_chained(posts, :answer, start.post, end.post) {
    start.conversation == end.conversation
  }

  inside =
    entries.filter(entry => entry.conversation == start.conversation).map(entry => entry.post)
  prove every entry in entries {
    inside.has(entry.post) == (entry.conversation == start.conversation)
  }

  prove links.is_closed(posts, :answer, inside)
}

proof fn marked_are_needed(
  posts: [Post],
  entries: [Entry],
  addresses: [Text],
  max_size: Int,
  pressing: [Size],
  marks: [Bool],
) {
  require is_arranged(entries), are_entries_of(entries, posts), entries.size <= 1 << 48
  require are_pressing(pressing, entries, addresses, max_size), marks.size == posts.size
  require every start in pressing { start < posts.size and marks[start] }
  require every at, post in posts {
    if marks[at] {
      any start in pressing { is_chained(posts, :answer, posts[start], post) }
    }
  }

  claim every entry in entries {
    if is_urgent(entry.post, addresses) { marks[entry.post.position] }
  }

  claim every entry in entries {
    if marks[entry.post.position] { is_needed(posts, entries, entry, addresses, max_size) }
  }

  claim plan.splits_none_that_fits(
    entries,
    entries.filter(entry => marks[entry.post.position]),
    max_size,
  )

  prove every start in entries {
    every end in entries {
      if is_chained(posts, :answer, start.post, end.post) { start.conversation == end.conversation }
    }
  } by {
    chain_stays_in_conversation(posts, entries, start, end)
  }

  // So each marked post is in a conversation that has an urgent one.
  prove every entry in entries {
    if marks[entry.post.position] {
      any notice in entries {
        is_urgent(notice.post, addresses) and notice.conversation == entry.conversation
      }
    }
  }

  // If that conversation fits in an issue, all of it is marked.
  prove every member in entries {
    every other in entries {
      if marks[member.post.position]
          and is_in_fitting_conversation(entries, member, other, max_size) {
        is_pressing(entries, other, addresses, max_size) and marks[other.post.position]
      }
    }
  }
}

proof fn marks_divide(posts: [Post], entries: [Entry], marks: [Bool], behind: [Entry]) {
  require is_arranged(entries), are_entries_of(entries, posts), marks.size == posts.size
  require is_permutation(entries.map(entry => entry.post), posts)
  require is_permutation(
    behind.map(entry => entry.post),
    posts.filter(post => not marks[post.position]),
  )
  require every one, reply in posts {
    every other in 0..posts.size {
      if marks[one] and answers(reply, posts[other]) { marks[other] }
    }
  }

  spec ahead = entries.filter(entry => marks[entry.post.position])
  claim is_arranged(ahead), answers_none(ahead, behind)
  claim is_permutation((ahead + behind).map(entry => entry.post), posts)
  claim every entry in behind { posts.has(entry.post) and not marks[entry.post.position] }
  claim ahead == entries.filter(entry => has_post(ahead, entry.post))
  claim posts.filter(post => not marks[post.position])
    == posts.filter(post => not has_post(ahead, post))

  prove every post in posts { has_post(ahead, post) == marks[post.position] }
  prove every entry in entries { has_post(ahead, entry.post) == marks[entry.post.position] }
  prove every at, entry in behind {
    behind.map(each_entry => each_entry.post)[at] == entry.post
      and posts.has(entry.post)
      and not marks[entry.post.position]
  }

  permutation_filter(entries.map(entry => entry.post), posts, post => marks[post.position])
  permutation_partition(posts, post => marks[post.position], post => not marks[post.position])
}
