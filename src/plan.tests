import ./outcomes { Outcome, outcome_of, policy }
import ./samples { Sketch, posts_of, reachable, sample_now }

fn outcome(sketches: [Sketch], chosen: Policy = policy) -> Outcome {
  entries = conversations.arrange(posts_of(sketches))
  outcome_of(make(entries, chosen, sample_now()))
}

test "a little recent mail waits" {
  expect outcome([]) == Outcome {}
  expect outcome([Sketch { id: :a, size: 99, hours_old: 23 }]) == Outcome { waiting: [0] }
}

test "an issue is due once it's full" {
  expect outcome([Sketch { id: :a, size: 60 }, Sketch { id: :b, size: 40 }])
    == Outcome { issues: [[0, 1]] }
  expect outcome([Sketch { id: :a, size: 60 }, Sketch { id: :b, size: 41 }])
    == Outcome { issues: [[0]], waiting: [1] }
}

test "an overdue post takes recent ones along" {
  expect outcome([Sketch { id: :a }, Sketch { id: :b, hours_old: 24 }])
    == Outcome { issues: [[0, 1]] }
}

test "a post with no time, or one far in the future, is due at once" {
  expect outcome([Sketch { id: :a, hours_old: none }]) == Outcome { issues: [[0]] }
  expect outcome([Sketch { id: :a, hours_old: -27 }]) == Outcome { issues: [[0]] }

  ahead = Sketch { id: :a, hours_old: -5 }
  expect outcome([ahead]) == Outcome { waiting: [0] }
  expect outcome([ahead], Policy { ..policy, max_age: 0s }) == Outcome { issues: [[0]] }
}

test "a conversation that fits is kept whole, and a larger one is split" {
  other = Sketch { id: :a, size: 30 }
  question = Sketch { id: :b, size: 50 }
  expect outcome([other, question, Sketch { id: :c, answers: [:b], size: 50 }])
    == Outcome { issues: [[0], [1, 2]] }
  expect outcome([other, question, Sketch { id: :c, answers: [:b], size: 51 }])
    == Outcome { issues: [[0, 1]], waiting: [2] }
}

test "a post or a circle that's too large gets an issue of its own" {
  expect outcome([Sketch { id: :a }, Sketch { id: :b, size: 100 }], Policy {
    ..policy,
    max_size: 50,
  }) == Outcome { issues: [[0], [1]] }

  expect outcome([
    Sketch { id: :a, answers: [:b], size: 90 },
    Sketch { id: :b, answers: [:a], size: 90 },
    Sketch { id: :c, answers: [:b] },
  ]) == Outcome { issues: [[0, 1]], waiting: [2] }
}

test "any plan keeps the rules" (sketches: List<Sketch>) {
  planned = outcome(sketches)
  planned.expect_each_post_once(sketches)
  planned.expect_fitting_conversations_whole(sketches, policy.max_size)

  ancestors = reachable(sketches, (reply, other) => reply.replies_to(other))
  for issue in planned.issues {
    expect not issue.is_empty()
    if issue.sum(at => sketches[at].size) > policy.max_size {
      expect issue.all(one => issue.all(other => ancestors[one].has(other)))
    }
  }

  // A second run would find nothing to do.
  expect outcome(planned.waiting.sorted().map(at => sketches[at])).issues.is_empty()
}
