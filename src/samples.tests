// Made-up posts for the tests.
import ./post { Post }

const padding: [u8; 1000] = ['x'; 1000]

// With so few IDs, generated posts often share one, or answer each other in a circle.
pub type Id = a | b | c | d | e | f

pub const urgent_address = "notices@club"

pub data Sketch {
  id: Id?,
  answers: List<Id> = [],
  size: SketchSize = 10,
  hours_old: i8? = 0,
  is_urgent: Bool = false,
}

pub type SketchSize = Int where 1 <= it <= 100

pub fn sample_now() -> Moment { Moment.from_seconds(1_800_000_000) }

pub fn posts_of(sketches: [Sketch]) -> List<Post> {
  List.filled_by(sketches.size, position => {
    sketch = sketches[position]
    Post {
      position,
      bytes: padding[..sketch.size],
      arrival: sketch.hours_old.map(hours => sample_now() - 1h * Int(hours)),
      id: sketch.id.map(id => copy id.name),
      answered_ids: sketch.answers.map(id => copy id.name),
      address: if sketch.is_urgent { urgent_address } else { "ann@club" },
    }
  })
}

pub fn Sketch.replies_to(self, other: Sketch) -> Bool { other.id is some(id) and @answers.has(id) }

// Returns, for each post, the posts that are any number of steps away from it.
pub fn reachable(sketches: [Sketch], is_step: fn(Sketch, Sketch) -> Bool) -> List<List<Int>> {
  List.filled_by(sketches.size, start => {
    var found: List<Int> = [start], at = 0
    while at < found.size {
      for other, sketch in sketches {
        if is_step(sketches[found[at]], sketch) { found.push_unique(other) }
      }

      at += 1
    }

    found.sorted()
  })
}

// Returns, for each post, all the posts of its conversation.
pub fn conversations_of(sketches: [Sketch]) -> List<List<Int>> {
  reachable(sketches, (one, other) => {
    Sketch.mentions(one).any(id => Sketch.mentions(other).has(id))
  })
}

fn Sketch.mentions(self) -> List<Id> {
  if @id is some(id) { @answers + [id] } else { @answers }
}
