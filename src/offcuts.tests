// Draws many ways to add something and carve it away again. What's left is always the same puck,
// so its voxels have to be the same size too.
import random { Rng }
import ./geometry { Vec, up }
import ./samples { random_vec, words }

table Offcut {
  // The puck is cut from something larger.
  rod_end
  rod_in_two_bites
  disc_edge
  ball_but_a_cap

  // Something else is added a long way off, and all of it is carved away.
  ball_by_ball
  ball_by_cylinder
  ring_by_ring
  ring_by_cylinder
  ring_by_ball
  cylinder_by_cylinder
  cylinder_by_ball
}

// Parts are placed along a line from `center`, which is where the puck is.
data Line { center: Vec, axis: Vec }

fn Line.at(self, along: F64) -> Text { "at {words(@center + @axis * along)}" }
fn Line.ball(self, along: F64, radius: F64) -> Text { "ball radius {radius} {@at(along)}" }

fn Line.ring(self, along: F64, radius: F64, tube: F64) -> Text {
  "ring radius {radius} tube {tube} {@at(along)} axis {words(@axis)}"
}

// Its axis points from `start` to `end`.
fn Line.cylinder(self, start: F64, end: F64, radius: F64) -> Text {
  sizes = "radius {radius} height {(end - start).abs()}"
  "cylinder {sizes} {@at((start + end) / 2)} axis {words(@axis * (end - start))}"
}

fn Line.puck(self) -> Text { "add {@cylinder(-0.5, 0.5, 1)}" }

// What's carved away reaches about as far as `far`, and the carve sticks out past it by `spare`.
fn Line.parts(self, offcut: Offcut, far: F64, spare: F64) -> Text {
  rod = "add {@cylinder(-0.5, far, 1)}"
  ball = "{@puck()}; add {@ball(far, 3)}"
  ring = "{@puck()}; add {@ring(far, 3, 1)}"
  cylinder = "{@puck()}; add {@cylinder(far - 3, far + 3, 4)}"
  match offcut {
    :rod_end => "{rod}; carve {@cylinder(0.5, far + spare, 1 + spare)}"
    :rod_in_two_bites => {
      first = @cylinder(0.5, far / 3 + spare, 1 + spare)
      "{rod}; carve {first}; carve {@cylinder(far + spare, far / 3, 2)}"
    }
    :disc_edge => "add {@cylinder(-0.5, 0.5, far)}; carve {@ring(0, far + 1, far)}"
    :ball_but_a_cap => {
      // The cap is as wide as the puck and lies within it. Its rim is as shallow as three degrees.
      radius = min(far, 20)
      depth = (radius * radius - 1).sqrt()
      rest = @cylinder(-depth - radius - spare, 0, radius + spare)
      "add {@ball(-depth, radius)}; carve {rest}; {@puck()}"
    }
    :ball_by_ball => "{ball}; carve {@ball(far + 1, 4 + spare)}"
    :ball_by_cylinder => "{ball}; carve {@cylinder(far - 3 - spare, far + 3 + spare, 3 + spare)}"
    :ring_by_ring => "{ring}; carve {@ring(far, 3, 1 + spare)}"
    :ring_by_cylinder => "{ring}; carve {@cylinder(far + 1 + spare, far - 1 - spare, 4 + spare)}"
    :ring_by_ball => "{ring}; carve {@ball(far + 4, 6 + spare)}"
    :cylinder_by_cylinder =>
      "{cylinder}; carve {@cylinder(far + 3 + spare, far - 3 - spare, 4 + spare)}"
    :cylinder_by_ball => "{cylinder}; carve {@ball(far, 5 + spare)}"
  }
}

// One round in three is upright, and the last is far from the origin.
fn random_line(round: Int, edit rng: Rng) -> Line {
  slant = random_vec(edit rng) - 0.5
  Line {
    center: slant * if round == 5 { 900_000 } else { 3 },
    axis: if round % 3 == 0 { up } else { slant.normalize() else up },
  }
}

fn Line.expect_pucks_voxel(self, parts: Str) {
  plain = samples.morph_of([@puck(), @puck()]).spacing
  carved = samples.morph_of([parts, @puck()]).spacing
  expect (parts, carved.is_near(plain, 0.05 * plain)) == (parts, true)
}

test "what was carved away has no effect on the size of a voxel" {
  offcut = each(Offcut.all)
  spare = each(0.0, 0.001, 0.5)
  var rng = random.new(Int(offcut))
  for round in 0..6 {
    line = random_line(round, edit rng)
    line.expect_pucks_voxel(line.parts(offcut, 15 * 100.0.pow(rng.float()), spare))
  }
}

// Returns one carve that bites through the rod from `start` to `end`, or two that do side by side.
// Each may face either way, and may overlap the next bite.
fn Line.bite(self, start: F64, end: F64, edit rng: Rng) -> List<Text> {
  aside = @axis.unit_perpendicular() else panic("an axis has length 1")
  ways: List<List<(F64, F64)>> = [[(0, 1)], [(0, 2)], [(1, 3)], [(4, 4.7), (-4, 4.7)]]
  ways[rng.below(ways.size)].map(((offset, radius)) => {
    past = end + [0, 0, 0, 1e-6][rng.below(4)]
    (from, to) = if rng.below(2) == 0 { (start, past) } else { (past, start) }
    "carve {Line { ..self, center: @center + aside * offset }.cylinder(from, to, radius)}"
  })
}

test "a rod carved away in any number of bites, in any order, leaves the size of a voxel alone" {
  bites = each(2, 3, 4, 7, 40)
  var rng = random.new(each(0..4) + 4 * bites)
  for round in 0..6 {
    line = random_line(round, edit rng)

    // A bite may be far thinner than a voxel, and the puck may be at either end or in between.
    lengths = List.filled_by(bites, _ => [0.001, 0.1, 10, 10][rng.below(4)] * (1 + rng.float()))
    below = rng.below(bites + 1)
    var low = -0.5, high = 0.5, carves = List<Text>()
    for length in lengths[..below] {
      carves.append(line.bite(low - length, low, edit rng))
      low -= length
    }

    for length in lengths[below..] {
      carves.append(line.bite(high, high + length, edit rng))
      high += length
    }

    rng.shuffle(edit carves)
    line.expect_pucks_voxel("add {line.cylinder(low, high, 1)}; {carves.join("; ")}")
  }
}
