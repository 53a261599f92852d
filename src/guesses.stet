// Suggests alignments for the search to try.
import math { pi, tau }
import random { Rng }
import extra/space { Quat }
import ./alignment { Alignment }
import ./field { Field }
import ./geometry { Vec, origin, up, vec }
import ./holes { Hole }

pub table Idea | words: Str {
  supplied     | "as supplied"
  centers      | "center on center"
  holes        | "hole on hole"
}

pub data Guess { idea: Idea, alignment: Alignment, is_nudged: Bool = false }

// The pair doesn't glide, turn or grow, and the report says so.
pub spec fn Guess.is_as_supplied(self) -> Bool {
  @idea == :supplied
    and not @is_nudged
    and identical(@alignment, Alignment { from: @alignment.from, to: @alignment.from })
}

// Beyond this, either way, the frames in between would dwarf the solids at the ends.
const most_scaling: F64 = 2

// Returns up to `most` of the obvious alignments, with the solids as supplied first.
pub fn first_guesses(from: Field, to: Field, spacing: F64, most: Int) -> List<Guess> {
  require most > 0
  claim result.size > 0 and result[0].is_as_supplied()
  claim result.size <= most

  centered = Alignment { from: from.bounds.center(), to: to.bounds.center() }

  // This moves nothing, but a nudge will turn it about the solid, and not about a distant origin.
  unmoved = Alignment { from: centered.from, to: centered.from }
  var guesses: List<Guess> = [
    Guess { idea: :supplied, alignment: unmoved },
    Guess { idea: :centers, alignment: centered },
  ]

  // Two meshes have millions of pairs of holes, so this stops as soon as it has enough.
  to_holes = holes.find(to, spacing)
  for from_hole in holes.find(from, spacing) {
    for to_hole in to_holes {
      if guesses.size >= most { break }
      for alignment in hole_on_hole(from_hole, to_hole) {
        guesses.push(Guess { idea: :holes, alignment })
      }
    }
  }

  for axis in [vec(1, 0, 0), vec(0, 1, 0), up] {
    for angle in [pi / 2, -pi / 2, pi] {
      guesses.push(Guess {
        idea: :centers,
        alignment: Alignment { ..centered, turn: axis * angle },
      })
    }
  }

  guesses.truncate(most)
  guesses
}

// Lays one hole on the other, either way up and at each quarter turn. The least turn comes first,
// as it's the easiest to watch.
fn hole_on_hole(from: Hole, to: Hole) -> List<Alignment> {
  growth = (to.radius / from.radius).clamp(1 / most_scaling, most_scaling)
  var found = List<Alignment>()
  for axis in [to.axis, -to.axis] {
    tilt = Quat.rotation_between(from.axis, axis) else panic("an axis has length 1")
    for quarters in 0..4 {
      turn = Quat.from_rotation_vector(axis * (tau * F64(quarters) / 4)).times(tilt)
      same_size = Alignment { from: from.center, to: to.center, turn: turn.to_rotation_vector() }
      found.extend([same_size, Alignment { ..same_size, growth }])
    }
  }

  found.sorted_by(alignment => alignment.turn.length())
}

// Returns a guess near this one. `size` is the second solid's.
pub fn Guess.nudged(self, size: F64, edit rng: Rng) -> Guess {
  // Small steps polish a good guess, and large ones escape from a poor one.
  boldness = 0.1 + 0.9 * rng.float()
  var moved = @alignment
  moved.to += random_vector(edit rng) * (0.15 * size * boldness)
  moved.turn += random_vector(edit rng) * (0.3 * boldness)
  factor = (0.4 * boldness * (2 * rng.float() - 1)).exp()
  moved.growth = (moved.growth * factor).clamp(1 / most_scaling, most_scaling)
  Guess { idea: @idea, alignment: moved, is_nudged: true }
}

fn random_vector(edit rng: Rng) -> Vec { vec(rng.float(), rng.float(), rng.float()) * 2 - 1 }
