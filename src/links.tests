import ./samples { Sketch, posts_of, reachable }

test "a reply brings what it answers, but not the other replies" {
  posts = posts_of([
    Sketch { id: :c, answers: [:b] },
    Sketch { id: :a },
    Sketch { id: :b, answers: [:a] },
    Sketch { id: :d, answers: [:a] },
    Sketch { id: :e, answers: [:c] },
  ])
  expect with_answered(posts, [0]) == [true, true, true, false, false]
}

test "the answered posts match a plain search" (drawn: List<(Sketch, Bool)>) {
  sketches = drawn.map(pair => pair.0)
  starts = List.filled_by(drawn.size, at => Size(at)).filter(at => drawn[at].1)
  ancestors = reachable(sketches, (reply, other) => reply.replies_to(other))
  expect with_answered(posts_of(sketches), starts)
    == List.filled_by(drawn.size, at => starts.any(start => ancestors[start].has(at)))
}
