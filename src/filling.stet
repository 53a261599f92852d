// Makes a solid's filled form, which is the solid without the carves that its counts don't need.
import ./field { Field }
import ./geometry { longest_side }
import ./morph { Shape }

// `left_out` has the scene's lines for the carves that went, in rising order.
pub data Filled { field: Field, left_out: List<Size> }

// A filled form may be 1.5 times as long as its solid. The rest is for rounding, by which 0.9 is
// more than 1.5 times 0.6.
const most_length_ratio: F64 = 1.500001

// Whether it has this solid's counts and color, and contains all of it.
pub spec fn Filled.fills(self, field: Field, spacing: F64) -> Bool {
  Shape.of(@field).counts(spacing) == Shape.of(field).counts(spacing)
    and @field.solid.contains(field.solid)
    and identical(@field.solid.color, field.solid.color)
}

// Returns none if no carve can go.
pub fn fill(field: Field, spacing: F64) -> Filled? {
  claim if result is some(form) { form.fills(field, spacing) }

  counts = Shape.of(field).counts(spacing)
  limit = most_length_ratio * longest_side(field.bounds)

  var kept = field.solid, bounds = field.bounds, left_out = List<Size>()
  loop {
    // Whatever has gone so far, what's kept could be the filled form.
    invariant Shape.unblended(kept, bounds).counts(spacing) == counts
    invariant kept.contains(field.solid) and identical(kept.color, field.solid.color)

    before = left_out.size
    for at in reverse 0..kept.parts.size {
      // The same holds after each carve.
      invariant Shape.unblended(kept, bounds).counts(spacing) == counts
      invariant kept.contains(field.solid) and identical(kept.color, field.solid.color)

      if kept.parts[at].action is not :carve { continue }
      trial = kept.without_carve(at)
      box = trial.bounds()

      // The size comes first, since a sliver may be cut from something far too large to count.
      if longest_side(box) <= limit and Shape.unblended(trial, box).counts(spacing) == counts {
        left_out.push(kept.parts[at].line)
        (kept, bounds) = (trial, box)
      }
    }

    if left_out.size == before { break }
  }

  if left_out.is_empty() { return none }
  measured = Field.measure(kept, bounds, spacing) else panic("it has all of its solid's voxels")
  Filled { field: measured, left_out: left_out.sorted() }
}
