// What the tests of src/plan.stet and src/urgent.stet expect of a plan.
import ./conversations { Entry }
import ./plan { Plan, Policy }
import ./samples { Sketch, conversations_of }

pub const policy = Policy { max_size: 100, max_age: 24h }

// The positions of the posts in each issue, and of those that wait.
pub data Outcome { issues: List<List<Int>> = [], waiting: List<Int> = [] }

pub fn outcome_of(planned: Plan) -> Outcome {
  Outcome {
    issues: planned.issues.map(issue => positions(issue)),
    waiting: positions(planned.waiting),
  }
}

pub fn positions(entries: [Entry]) -> List<Int> { entries.map(entry => Int(entry.post.position)) }

// Returns the posts of each issue, and last those that wait.
pub fn Outcome.batches(self) -> List<List<Int>> { @issues + [@waiting] }

pub fn Outcome.expect_each_post_once(self, sketches: [Sketch]) {
  expect @batches().flat_map(batch => batch).sorted()
    == List.filled_by(sketches.size, at => Int(at))
}

pub fn Outcome.expect_fitting_conversations_whole(self, sketches: [Sketch], max_size: Int) {
  batches = @batches()
  for members in conversations_of(sketches) {
    if members.sum(at => sketches[at].size) <= max_size {
      expect batches.any(batch => members.all(at => batch.has(at)))
    }
  }
}
