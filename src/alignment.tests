import ./geometry { vec }

const twisted = Alignment {
  from: vec(1, 0, 0),
  to: vec(-2, 3, 1),
  turn: vec(0.3, -1, 2),
  growth: 1.7,
}

const point = vec(0.4, -1.2, 2)

fn is_near(a: Vec, b: Vec) -> Bool { (a - b).length() < 1e-12 }

test "the first solid starts, and the second ends, where it was supplied" {
  expect is_near(twisted.poses(0).0.undo(point), point)
  expect is_near(twisted.poses(1).1.undo(point), point)
}

test "the two solids move as one body" {
  // This is the point of the second solid that lies on `point` of the first, at the start.
  partner = twisted.poses(0).1.undo(point)
  (first, second) = twisted.poses(each(0.25, 0.5, 1.0))
  now_at = first.move_bounds(geometry.box_around(point, origin)).center()
  expect is_near(first.undo(now_at), point)
  expect is_near(second.undo(now_at), partner)
}

test "as supplied, nothing moves" {
  (first, second) = as_supplied.poses(0.3)
  expect first.undo(point) == point and second.undo(point) == point
}
