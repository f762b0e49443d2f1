import ./outcomes { Outcome, outcome_of, policy, positions }
import ./samples { Id, Sketch, conversations_of, posts_of, reachable, sample_now, urgent_address }

fn outcome(sketches: [Sketch], chosen: Policy = policy) -> Outcome {
  queue = divide(posts_of(sketches), [urgent_address], chosen.max_size)
  outcome_of(queue.make_plan(chosen, sample_now()))
}

// What a mailbox with just these posts gives when no post counts as urgent.
fn usual_outcome(posts: [Post], chosen: Policy) -> Outcome {
  entries = conversations.arrange(posts)
  outcome_of(plan.make(entries, chosen, sample_now()))
}

const notice = Sketch { id: :f, is_urgent: true }

test "an urgent post goes first and alone, and the rest only if it's due without it" {
  expect outcome([Sketch { id: :a, size: 99 }, Sketch { ..notice, hours_old: 48 }])
    == Outcome { issues: [[1]], waiting: [0] }
  expect outcome([Sketch { id: :a, hours_old: 24 }, Sketch { ..notice, hours_old: -5 }])
    == Outcome { issues: [[1], [0]] }
}

test "urgent posts go on in further issues, and the last isn't filled up" {
  half = Sketch { id: none, size: 50, is_urgent: true }
  expect outcome([half, Sketch { id: :a }, half, half])
    == Outcome { issues: [[0, 2], [3]], waiting: [1] }
}

test "an urgent post takes along a conversation that fits, or else just what it answers" {
  start = [Sketch { id: :a }, Sketch { id: :b, answers: [:a] }, Sketch { ..notice, answers: [:b] }]
  other = Sketch { id: :c }
  reply = Sketch { id: :d, answers: [each(Id.a, Id.f)], size: 70 }
  expect outcome(start + [other, reply]) == Outcome { issues: [[0, 1, 2, 4]], waiting: [3] }
  expect outcome(start + [other, Sketch { ..reply, size: 71 }])
    == Outcome { issues: [[0, 1, 2]], waiting: [3, 4] }
}

test "an urgent post follows what it answers, even if that fills an issue or answers it too" {
  question = Sketch { id: :a, size: 100 }
  reply = Sketch { ..notice, answers: [:a] }
  expect outcome([reply, question]) == Outcome { issues: [[1], [0]] }
  expect outcome([reply, Sketch { ..question, answers: [:f] }]) == Outcome { issues: [[0, 1]] }
}

// Returns the positions of the posts that have to go with the urgent ones, by a plain search.
fn needed(sketches: [Sketch], max_size: Int) -> List<Int> {
  ancestors = reachable(sketches, (reply, other) => reply.replies_to(other))
  var found = List<Int>()
  for at, members in conversations_of(sketches) {
    if sketches[at].is_urgent {
      fits = members.sum(member => sketches[member].size) <= max_size
      found.extend(if fits { members } else { ancestors[at] })
    }
  }

  found
}

type MaxSize = Int where 1 <= it <= 400

test "any plan has the needed posts first, and then goes on as if they had never come" (
  sketches: List<Sketch>,
  max_size: MaxSize,
) {
  (posts, chosen) = (posts_of(sketches), Policy { ..policy, max_size })
  first = needed(sketches, max_size)
  planned = outcome(sketches, chosen)
  rest = usual_outcome(posts.filter(post => not first.has(post.position)), chosen)
  count = planned.issues.size - rest.issues.size
  expect Outcome { issues: planned.issues[count..], waiting: planned.waiting } == rest

  usual_order = positions(conversations.arrange(posts))
  expect planned.issues[..count].flat_map(issue => issue) == usual_order.filter(at => first.has(at))
  if 0 < Set.of(first).keys().sum(at => sketches[at].size) <= max_size { expect count == 1 }
}

test "urgency never leaves a notice waiting, puts a reply early or splits what fits" (
  sketches: List<Sketch>,
  max_size: MaxSize,
) {
  planned = outcome(sketches, Policy { ..policy, max_size })
  expect not planned.waiting.any(at => sketches[at].is_urgent)
  planned.expect_each_post_once(sketches)
  planned.expect_fitting_conversations_whole(sketches, max_size)

  batches = planned.batches()
  for index, batch in batches {
    for later in batches[index + 1..] {
      expect not batch.any(at => later.any(other => sketches[at].replies_to(sketches[other])))
    }
  }
}
