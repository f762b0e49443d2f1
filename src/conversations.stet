// Groups posts into conversations, and puts them in reading order.
import ./links { answers, is_chained, shares_id }
import ./post { Post }

// A post, the number of its conversation, and its rank there. Posts in a circle share a rank.
pub data Entry { post: Post, conversation: Size, rank: Size }

// Returns the posts a conversation at a time, starting with the one whose first post came first.
pub fn arrange(take posts: List<Post>) -> List<Entry> {
  // No post is lost or repeated.
  claim is_permutation(result.map(entry => entry.post), posts)

  // A reply comes before what it answers only in a circle, where that post in turn answers the
  // reply, directly or through others.
  claim every later, answered in result {
    every reply in result[..later] {
      if answers(reply.post, answered.post) {
        is_chained(posts, :answer, answered.post, reply.post)
      }
    }
  }

  // Two posts are in one conversation if they share an ID, and only if a chain of such posts joins
  // them. They have one rank there only if they're in a circle.
  claim every one in result {
    every other in result {
      (if shares_id(one.post, other.post) { one.conversation == other.conversation })
        and (if one.conversation == other.conversation {
          is_chained(posts, :shared_id, one.post, other.post)
        })
        and if one.rank == other.rank { is_chained(posts, :answer, one.post, other.post) }
    }
  }

  claim is_arranged(result)

  conversations = links.number(posts, :shared_id)
  ranks = links.number(posts, :answer)
  entries = List.filled_by(posts.size, index => {
    Entry { post: posts[index], conversation: conversations[index], rank: ranks[index] }
  })

  entries.sorted_by(entry => (entry.conversation, entry.rank))
}

// They're sorted by conversation and then rank, and a reply is in the conversation of what it
// answers, with no lower a rank.
pub spec fn is_arranged(entries: [Entry]) -> Bool {
  (every later, entry in entries {
    every earlier in 0..later {
      entries[earlier].conversation < entry.conversation
        or (entries[earlier].conversation == entry.conversation
          and entries[earlier].rank <= entry.rank)
    }
  })
    and every reply in entries {
      every other in entries {
        if answers(reply.post, other.post) {
          other.conversation == reply.conversation and other.rank <= reply.rank
        }
      }
    }
}
