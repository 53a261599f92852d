fn solid_of(take parts: List<Part>) -> Solid { Solid { name: "test", color: shading.white, parts } }

fn is_at(solid: Solid, point: Vec, distance: F64) -> Bool {
  solid.clearance(point).is_near(distance, 1e-12)
}

test "a ball's distances" {
  ball = solid_of([Part { action: :add, form: :ball(2), center: vec(1, 0, 0) }])
  expect is_at(ball, vec(1, 0, 0), -2)
  expect is_at(ball, vec(1, 3, 4), 3)
}

test "a ring's distances follow its axis" {
  ring = solid_of([Part { action: :add, form: :ring(3, 1), axis: vec(0, 1, 0) }])
  expect is_at(ring, origin, 2)
  expect is_at(ring, vec(0, 0, 3), -1)
  expect is_at(ring, vec(0, 4, 0), 4)
}

test "a cylinder's distances, from its side, its end and its rim" {
  cylinder = solid_of([Part { action: :add, form: :cylinder(1, 4) }])
  expect is_at(cylinder, origin, -1)
  expect is_at(cylinder, vec(0, 3, 1), 2)
  expect is_at(cylinder, vec(0.5, 0, -5), 3)
  expect is_at(cylinder, vec(4, 0, 6), 5)
}

test "parts apply in order" {
  nested = solid_of([
    Part { action: :add, form: :ball(3) },
    Part { action: :carve, form: :ball(2) },
    Part { action: :add, form: :ball(1) },
  ])

  inside = [0.5, 1.5, 2.5, 3.5].map(x => nested.clearance(vec(x, 0, 0)) < 0)
  expect inside == [true, false, true, false]
}

test "the bounds shrink to what carving has left" {
  cap = solid_of([
    Part { action: :add, form: :ball(10) },
    Part { action: :carve, form: :cylinder(11, 20), center: vec(0, 0, -1) },
  ])

  expect cap.bounds().contains_bounds(Bounds { low: vec(-4.3, -4.3, 9), high: vec(4.3, 4.3, 9.99) })
  expect cap.bounds().size().x < 11 and cap.bounds().size().z < 2
}

type Small = Int where -4 <= it <= 4
type Length = Int where 1 <= it <= 6
type Triple = (Small, Small, Small)

fn vec_of(triple: Triple) -> Vec { vec(F64(triple.0), F64(triple.1), F64(triple.2)) }

test "no point of a tilted part is outside the bounds" (axis: Triple, a: Length, b: Length) {
  forms: List<Form> = [:ball(F64(a)), :ring(F64(a), F64(b) / 4), :cylinder(F64(a), F64(b))]
  for form in forms {
    solid = solid_of([Part { action: :add, form, axis: vec_of(axis).normalize() else up }])
    bounds = solid.bounds()
    for i in 0..21 * 21 * 21 {
      point = vec(F64(i % 21 - 10), F64(i / 21 % 21 - 10), F64(i / 441 - 10)) * 0.73
      if solid.clearance(point) < 0 { expect bounds.contains_point(point) }
    }
  }
}
