// Snug bounds must still hold everything that's left. src/offcuts.tests checks that they're snug.
import random { Rng }
import shading
import ./geometry { origin, up }
import ./random_morphs
import ./samples
import ./solids { Action, Form, Solid }

test "a wall that a carve leaves is in the bounds, however thin it is" {
  wall = each(0.01, 1e-6, 1e-12)
  (rod, ring) = ("add cylinder radius 1 height 10", "add ring radius 5 tube 1")
  bite = "carve cylinder radius 2 height 6 at 0 0"
  (parts, point) = each(
    ("{rod}; carve cylinder radius {1 - wall} height 11", vec(1 - wall / 2, 0, 4.9)),
    ("{rod}; carve cylinder radius 1 height 11 at {-wall} 0 0", vec(1 - wall / 2, 0, 4.9)),
    ("{rod}; carve cylinder radius 1 height 10 at 0 0 {-wall}", vec(0, 0, 5 - wall / 2)),
    ("{rod}; {bite} -3; {bite} {3 + wall}", vec(0, 0, wall / 2)),
    ("{samples.ball}; carve ball radius {1 - wall}", vec(0, 0, 1 - wall / 2)),
    ("{ring}; carve ring radius 5 tube {1 - wall}", vec(6 - wall / 2, 0, 0)),
    ("{ring}; carve ring radius 5 tube 1 axis {wall / 5} 0 1", vec(5, 0, 1 - wall / 2)),
  )

  solid = samples.solid(parts)
  expect solid.clearance(point) < 0 and solid.bounds().contains_point(point)
}

test "a thin wall between two slanting carves is in the bounds" {
  (wall, axis) = (each(0.01, 1e-6, 1e-12), vec(0.6, 0, 0.8))
  solid = samples.solid(samples.ball)
  bites = [-1, 1 + wall].map(along => {
    Part { action: :carve, form: :cylinder(2, 2), center: axis * along, axis }
  })

  expect bounds(solid.parts[0], bites).contains_point(vec(0, 0.99, 0) + axis * (wall / 2))
}

test "a thin wall among carves that otherwise meet end to end, in any order, is in the bounds" {
  (wall, after) = (each(0.01, 1e-6, 1e-12), each(0..6))
  var bites = List.filled_by(7, at => {
    "carve cylinder radius 2 height 2 at 0 0 {F64(2 * at - 6) + if at > after { wall } else { 0 }}"
  })

  var rng = random.new(after)
  rng.shuffle(edit bites)
  solid = samples.solid("add cylinder radius 1 height 14; {bites.join("; ")}")
  point = vec(0.99, 0, F64(2 * after - 5) + wall / 2)
  expect solid.clearance(point) < 0 and solid.bounds().contains_point(point)
}

test "the collar that a narrower carve leaves between two wide ones is in the bounds" {
  height = each(1.0, 0.001)
  bite = "carve cylinder radius 2 height 5 at 0 0"
  solid = samples.solid(
    "add cylinder radius 1 height 10; {bite} -2.5; {bite} {2.5 + height}; "
      + "carve cylinder radius 0.99 height {height} at 0 0 {height / 2}"
  )

  point = vec(0.995, 0, height / 2)
  expect solid.clearance(point) < 0 and solid.bounds().contains_point(point)
}

// With so few sizes and places to choose from, faces are often flush, or nearly so.
fn round_part(edit rng: Rng, action: Action) -> Part {
  sizes = List.filled_by(2, _ => [0.5, 1, 1, 2, 3][rng.below(5)] - [0, 0, 0.01][rng.below(3)])
  forms: List<Form> = [
    :ball(sizes[0]),
    :ring(sizes[0], sizes[1] / 2),
    :cylinder(sizes[0], 2 * sizes[1]),
    :cylinder(sizes[0], sizes[1]),
  ]
  axes = [up, up, -up, vec(1, 0, 0), vec(0.6, 0, 0.8)]
  center = [origin, origin, up, -up, up / 2, vec(1, 0, 0)][rng.below(6)]
  Part { action, form: forms[rng.below(4)], center, axis: axes[rng.below(5)] }
}

test "no point of a part sticks out through a face by more than its overhang" {
  var rng = random.new(each(0..500))
  part = round_part(edit rng, :add)
  for face in faces.of(round_part(edit rng, :carve)) {
    for _ in 0..200 {
      expect face.distance(random_morphs.point_on(part, edit rng)) <= face.overhang(part)
    }
  }
}

test "the bounds hold all that's left of parts whose faces are often flush" {
  var rng = random.new(each(0..300))
  parts = List.filled_by(2 + rng.below(4), at => {
    round_part(edit rng, if at == 0 or rng.below(4) == 0 { :add } else { :carve })
  })

  solid = Solid { name: "random", color: shading.white, parts }
  box = solid.bounds()
  for part in parts {
    for _ in 0..300 {
      // These are just inside the part, just outside it, and further in.
      under = random_morphs.point_on(part, edit rng)
      for point in [1, 1.002, rng.float()].map(share => part.center.mix(under, share)) {
        if solid.clearance(point) < -1e-9 { expect box.contains_point(point) }
      }
    }
  }
}
