import ./samples { Sketch, conversations_of, posts_of, reachable }

fn grouped(sketches: [Sketch]) -> List<List<Int>> {
  arrange(posts_of(sketches))
    .chunks_by(entry => entry.conversation)
    .map(run => run.map(entry => Int(entry.post.position)))
}

test "replies join their conversation, in the order that they came" {
  expect grouped([
    Sketch { id: :a },
    Sketch { id: :b },
    Sketch { id: :c, answers: [:a] },
    Sketch { id: none, answers: [:b] },
    Sketch { id: :d, answers: [:a] },
    Sketch { id: :e, answers: [:c] },
  ]) == [[0, 2, 4, 5], [1, 3]]
}

test "a reply that overtook its question comes after it" {
  expect grouped([Sketch { id: :b, answers: [:a] }, Sketch { id: :c }, Sketch { id: :a }])
    == [[2, 0], [1]]
}

test "replies to a post that has gone stay together" {
  reply = Sketch { id: none, answers: [:a] }
  expect grouped([reply, Sketch { id: none }, reply]) == [[0, 2], [1]]
}

test "the conversations and their order match a plain search" (sketches: List<Sketch>) {
  var expected = List<List<Int>>()
  for members in conversations_of(sketches) { expected.push_unique(members) }
  groups = grouped(sketches)
  expect groups.map(group => group.sorted()) == expected

  ancestors = reachable(sketches, (reply, other) => reply.replies_to(other))
  for group in groups {
    for at, earlier in group {
      for later in group[at + 1..] {
        expect not sketches[earlier].replies_to(sketches[later]) or ancestors[later].has(earlier)
      }
    }
  }
}
