// Groups posts into conversations, and puts them in reading order.
import graph { Graph }
import ./post { Post }

// A post, the number of its conversation, and its rank there. Posts in a circle share a rank.
pub data Entry { post: Post, conversation: Size, rank: Size }

// Returns the posts a conversation at a time, starting with the one whose first post came first.
// A reply follows what it answers, unless they answer each other in a circle.
pub fn arrange(posts: [Post]) -> List<Entry> {
  // No post is lost or repeated.
  claim is_permutation(result.map(entry => entry.post), posts)

  links = link(posts)
  conversations = links.connected_components().labels
  ranks = links.strongly_connected_components().labels
  entries = List.filled_by(posts.size, index => {
    Entry { post: posts[index], conversation: conversations[index], rank: ranks[index] }
  })

  entries.sorted_by(entry => (entry.conversation, entry.rank))
}

// Returns a graph whose first nodes are the posts, and whose others are message IDs. A post leads
// to each ID that it answers, and an ID to each post that has it. So replies to a post that has
// already been published are still linked to each other.
fn link(posts: [Post]) -> Graph {
  var edges = List.filled(posts.size, List<Int>()), id_nodes = Map<Text, Int>()
  for index, post in posts {
    if post.id is some(id) {
      node = node_of(id, edit id_nodes, edit edges)
      edges[node].push(index)
    }

    for id in post.answered_ids {
      node = node_of(id, edit id_nodes, edit edges)
      edges[index].push(node)
    }
  }

  Graph.of_lists(edges)
}

fn node_of(id: Str, edit id_nodes: Map<Text, Int>, edit edges: List<List<Int>>) -> Int {
  node = id_nodes.get_or_insert(id, edges.size)
  if node == edges.size { edges.push([]) }
  node
}
