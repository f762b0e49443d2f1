// Follows the message IDs that tie posts to each other.
import ./components
import ./post { Post }

// A post has an `answer` tie to each post whose ID it names. It has a `shared_id` tie to each post
// that has or names an ID that it has or names, so replies to a post that has already been
// published are still tied to each other.
pub type Tie = answer | shared_id

// Returns a number for each post.
pub fn number(posts: [Post], tie: Tie) -> List<Size> {
  claim result.size == posts.size

  // No post is tied to one with a higher number.
  claim every one, post in posts {
    every other in 0..posts.size {
      if is_tied(tie, post, posts[other]) { result[other] <= result[one] }
    }
  }

  // Posts have the same number only if a chain of ties leads from each to the other.
  claim every one, post in posts {
    every other in 0..posts.size {
      if result[one] == result[other] { is_chained(posts, tie, post, posts[other]) }
    }
  }

  edges = link(posts, tie)
  var numbers = components.number(edges)
  proof paths_are_chains(posts, tie, edges)
  numbers.truncate(posts.size)
  numbers
}

// Returns, for each post, whether it's at one of `starts`, or one of those answers it, directly or
// through others.
pub fn with_answered(posts: [Post], starts: [Size]) -> List<Bool> {
  proved require every start in starts { start < posts.size }
  claim result.size == posts.size, every start in starts { result[start] }
  claim every one, reply in posts {
    every other in 0..posts.size {
      if result[one] and answers(reply, posts[other]) { result[other] }
    }
  }

  claim every at, post in posts {
    if result[at] {
      any start in starts { is_chained(posts, :answer, posts[start], post) }
    }
  }

  edges = link(posts, :answer)
  var is_reached = components.reached_from(edges, starts)
  proof paths_are_chains(posts, :answer, edges)
  is_reached.truncate(posts.size)
  is_reached
}

// Returns a graph whose first nodes are the posts, and whose others are message IDs. Each tie goes
// by way of an ID, which keeps the graph small when many posts have the same one.
fn link(posts: [Post], tie: Tie) -> List<List<Size>> {
  claim has_just_the_ties(posts, tie, result)

  var graph = Graph { post_count: posts.size, edges: List.filled(posts.size, List<Size>()) }
  for index, post in posts {
    invariant every at in 0..posts.size {
      every id: Text {
        graph.leads_out(at, id) == (at < index and seeks(tie, posts[at], id))
          and graph.leads_in(at, id) == (at < index and offers(tie, posts[at], id))
      }
    }

    graph.add_post(index, post, tie)
  }

  prove every one, post in posts {
    every node in graph.edges[one] {
      every other in graph.edges[node] { is_tied(tie, post, posts[other]) }
    }
  } by {
    id = graph.ids[node - posts.size]
    prove graph.leads_out(one, id), graph.leads_in(other, id)
  }

  graph.edges
}

type Graph {
  post_count: Size,
  edges: List<List<Size>>,
  id_nodes: Map<Text, Size> = Map(),
  ids: ProofOnly<List<Text>> = proof_only([]),
}
  // Each ID has a node of its own, and each edge has a post at one end and an ID at the other.
  claim @edges.size == @post_count + @ids.size
  claim every at, id in @ids { @id_nodes.get(id) == @post_count + at }
  claim every id, node in @id_nodes {
    @post_count <= node < @edges.size and @ids[node - @post_count] == id
  }
  claim alternates(@edges, @post_count)
  claim every method { @post_count == old @post_count }

fn Graph.add_post(edit self, index: Size, post: Post, tie: Tie) {
  proved require index < @post_count
  claim every at in 0..@post_count {
    every id: Text {
      @leads_out(at, id) == ((old self).leads_out(at, id) or (at == index and seeks(tie, post, id)))
        and @leads_in(at, id)
          == ((old self).leads_in(at, id) or (at == index and offers(tie, post, id)))
    }
  }

  is_mutual = tie is :shared_id
  if post.id is some(id) { @connect(index, id, is_outward: is_mutual, is_inward: true) }
  spec before = self
  for done, answered in post.answered_ids {
    invariant every at in 0..@post_count {
      every id: Text {
        is_new = at == index and post.answered_ids[..done].has(id)
        @leads_out(at, id) == (before.leads_out(at, id) or is_new)
          and @leads_in(at, id) == (before.leads_in(at, id) or (is_new and is_mutual))
      }
    }

    @connect(index, answered, is_outward: true, is_inward: is_mutual)
  }
}

// Adds an edge from a post out to an ID, in from the ID to the post, or both.
fn Graph.connect(edit self, index: Size, id: Str, is_outward: Bool, is_inward: Bool) {
  proved require index < @post_count
  claim every at in 0..@post_count {
    every other: Text {
      is_new = at == index and other == id
      @leads_out(at, other) == ((old self).leads_out(at, other) or (is_new and is_outward))
        and @leads_in(at, other) == ((old self).leads_in(at, other) or (is_new and is_inward))
    }
  }

  node = @id_nodes.get_or_insert(id, @edges.size)
  if node == @edges.size {
    @edges.push([])
    @ids = proof_only(@ids + [id])
  }

  if is_outward { @edges[index].push(node) }
  if is_inward { @edges[node].push(index) }
}

pub spec fn answers(reply: Post, other: Post) -> Bool {
  other.id is some(id) and reply.answered_ids.has(id)
}

pub spec fn shares_id(one: Post, other: Post) -> Bool {
  any id: Text { mentions(one, id) and mentions(other, id) }
}

spec fn mentions(post: Post, id: Text) -> Bool { post.id == id or post.answered_ids.has(id) }

pub spec fn is_tied(tie: Tie, one: Post, other: Post) -> Bool {
  match tie {
    :answer => answers(one, other)
    :shared_id => shares_id(one, other)
  }
}

// A chain of ties among `posts` leads from `start` to `end`: any set of posts that no tie leaves
// has `end` if it has `start`.
pub spec fn is_chained(posts: [Post], tie: Tie, start: Post, end: Post) -> Bool {
  opaque
  every inside: List<Post> {
    if is_closed(posts, tie, inside) and inside.has(start) { inside.has(end) }
  }
}

pub spec fn is_closed(posts: [Post], tie: Tie, inside: [Post]) -> Bool {
  every one in posts {
    every other in posts {
      if inside.has(one) and is_tied(tie, one, other) { inside.has(other) }
    }
  }
}

spec fn seeks(tie: Tie, post: Post, id: Text) -> Bool {
  if tie is :answer { post.answered_ids.has(id) } else { mentions(post, id) }
}

spec fn offers(tie: Tie, post: Post, id: Text) -> Bool {
  if tie is :answer { post.id == id } else { mentions(post, id) }
}

spec fn Graph.leads_out(self, post: Int, id: Text) -> Bool {
  @id_nodes.get(id) is some(node) and @edges.get(post) is some(targets) and targets.has(node)
}

spec fn Graph.leads_in(self, post: Int, id: Text) -> Bool {
  @id_nodes.get(id) is some(node)
    and @edges.get(node) is some(targets)
    and any target in targets { target == post }
}

spec fn alternates(edges: [List<Size>], post_count: Int) -> Bool {
  every node, targets in edges {
    every target in targets {
      target < edges.size and (node < post_count) != (target < post_count)
    }
  }
}

// A post is two edges away from each post that it's tied to, and from no other.
spec fn has_just_the_ties(posts: [Post], tie: Tie, edges: [List<Size>]) -> Bool {
  posts.size <= edges.size and alternates(edges, posts.size) and every one, post in posts {
    (every other in 0..posts.size {
      if is_tied(tie, post, posts[other]) {
        any node in edges[one] { edges[node].has(other) }
      }
    })
      and every node in edges[one] {
        every other in edges[node] { is_tied(tie, post, posts[other]) }
      }
  }
}

// Wherever the graph leads from one post to another, so does a chain of ties.
proof fn paths_are_chains(posts: [Post], tie: Tie, edges: [List<Size>]) {
  require has_just_the_ties(posts, tie, edges), edges.size <= 1 << 48
  claim every one in 0..posts.size {
    every other in 0..posts.size {
      if components.reaches(edges, one, other) { is_chained(posts, tie, posts[one], posts[other]) }
    }
  } by {
    path_is_chain(posts, tie, edges, one, other)
  }
}

proof fn path_is_chain(posts: [Post], tie: Tie, edges: [List<Size>], start: Int, end: Int) {
  require has_just_the_ties(posts, tie, edges), 0 <= start < posts.size, 0 <= end < posts.size
  require edges.size <= 1 << 48, components.reaches(edges, start, end)
  claim is_chained(posts, tie, posts[start], posts[end])

  prove every inside: List<Post> {
    if is_closed(posts, tie, inside) and inside.has(posts[start]) { inside.has(posts[end]) }
  } by {
    components.stays_inside(edges, nodes_of(posts, edges, inside), start, end)
  }
}

// Marks the posts that are inside, and the IDs that they lead to.
spec fn nodes_of(posts: [Post], edges: [List<Size>], inside: [Post]) -> [Bool] {
  opaque

  claim result.size == edges.size
  claim every node in 0..edges.size { result[node] == is_node_of(posts, edges, inside, node) }

  range_list(0, edges.size).map(node => is_node_of(posts, edges, inside, node))
}

// The node is one of the posts that are inside, or an ID that one of them leads to.
spec fn is_node_of(posts: [Post], edges: [List<Size>], inside: [Post], node: Int) -> Bool {
  opaque
  if posts.get(node) is some(post) { return inside.has(post) }
  any at in 0..min(posts.size, edges.size) {
    inside.has(posts[at]) and any target in edges[at] { target == node }
  }
}
