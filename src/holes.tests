import ./samples

fn holes_in(parts: Str) -> List<Hole> {
  solid = samples.solid(parts)
  find(Field.measure(solid, solid.bounds(), 0.1) else panic("the solid has voxels"), 0.1)
}

test "a tilted ring's hole is found" {
  hole = holes_in("add ring at 3 -1 2 radius 1 tube 0.4 axis 1 2 2")[0]
  expect (hole.center - vec(3, -1, 2)).length() < 0.1
  expect hole.axis.dot(vec(1, 2, 2) / 3) > 0.999
  expect hole.radius.is_near(0.6, 0.05)
}

test "a mug's one hole is the open part of its handle, and not its hollow" {
  found = holes_in(samples.mug)
  expect found.size == 1
  expect found[0].axis == vec(0, 1, 0)
  expect (found[0].center - vec(1.14, 0, 0)).length() < 0.1
}

test "drilled holes are found, the widest first" {
  drill = "carve cylinder height 9 radius"
  found = holes_in("add cylinder radius 2 height 1; {drill} 0.3 at 1 0 0; {drill} 0.6 at -1 0 0")
  expect found.map(hole => hole.center.x.round()) == [-1.0, 1.0]
}

test "a ball and a cup have no holes" {
  expect holes_in(each(samples.ball, samples.cup)).is_empty()
}

test "a sharp rim has no holes, though rays may slip through it" {
  (hollow, lift) = each((0.9, 0.3), (0.82, 0.34), (0.9, 0.2), (0.95, 0.15))
  at = each(vec(0, 0, 1), vec(0.6, 0, 0.8), vec(1, 2, 2) / 3) * lift
  expect holes_in("{samples.ball}; carve ball radius {hollow} at {at.x} {at.y} {at.z}").is_empty()
}
