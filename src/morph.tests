import shading
import ./alignment { as_supplied }
import ./geometry { vec }
import ./random_morphs
import ./samples { ball, cup, doughnut, morph_of, stages_of }
import ./timeline { straight }

test "halfway between two balls is a ball of the middle size" {
  morph = morph_of([ball, "add ball radius 2"])
  shape = morph.shape(:melting(straight(0), 1, 2), as_supplied)
  expect shape.distance(vec(0, 1.49, 0)) < 0 and shape.distance(vec(0, 1.51, 0)) > 0
}

test "a ball opens a tunnel on its way to a doughnut" {
  morph = morph_of([ball, doughnut])
  expect stages_of(6).map(stage => morph.counts(stage, as_supplied).tunnels) == [0, 0, 0, 0, 1, 1]
}

test "solids that are far apart vanish in between, and need no huge grid" {
  morph = morph_of([ball, "add ball radius 1 at 900000 900000 0"])
  expect stages_of(5).map(stage => morph.counts(stage, as_supplied).pieces) == [1, 0, 0, 0, 1]
}

test "a doughnut loses its hole as it melts into one that lies flat, unless it turns" {
  morph = morph_of([doughnut, "add ring radius 1 tube 0.45 axis z at 0 0 1"])
  turning = Alignment { to: vec(0, 0, 1), turn: vec(90.0.to_radians(), 0, 0) }
  stages = stages_of(9)
  expect stages.any(stage => morph.counts(stage, as_supplied).tunnels != 1)
  expect stages.all(stage => morph.counts(stage, turning) == morph.counts(stages[0], turning))
}

test "no blend reaches past its bounds" {
  morph = morph_of([each(doughnut, "add ball radius 0.4 at 1.5 0 1"), cup], 12)
  twisted = Alignment { to: vec(0.5, 0, 0.3), turn: vec(1, 0.5, 0), growth: 0.6 }
  shape = morph.shape(:melting(straight(0), each(1..6), 6), each(as_supplied, twisted))
  wide = Grid.covering(geometry.box_around(geometry.origin, vec(3, 3, 3)), morph.spacing)
  for at in 0..wide.size() {
    point = wide.point_at(at)
    if shape.distance(point) < 0 { expect shape.bounds().contains_point(point) }
  }
}

test "a blend that's counted is the very shape that's drawn" {
  morph = morph_of([each(doughnut, "{ball}; carve ball radius 0.95 at 0 0 0.1"), cup], 12)
  twisted = Alignment { to: vec(0.5, 0, 0.3), turn: vec(1, 0.5, 0), growth: 0.6 }
  shape = morph.shape(:melting(straight(0), each(1..6), 6), each(as_supplied, twisted))
  fine = Grid.covering(shape.bounds(), morph.spacing / 2)
  for at in 0..fine.size() {
    point = fine.point_at(at)
    expect (shape.clearance(point) < 0) == (shape.distance(point) < 0)
  }
}

test "a solid with no voxels is refused by name" {
  expect morph_of([ball, "add ball radius 0.01"]) fails EmptySolid { name: "s1" }
  expect morph_of(["", ""]) fails EmptySolid { name: "s0" }
}

test "a random morph's bounds hold all of every frame" {
  trial = random_morphs.trial(each(0..200))
  for frame in trial.frames {
    points = trial.points_in(frame)
    if frame.stage is :stop(:solid(_)) { expect points.size >= 30 }
    for point in points { expect trial.shape(frame).bounds().contains_point(point) }
  }
}

test "nothing of a random morph lies beyond its grid, and a wider one counts the same" {
  trial = random_morphs.trial(each(0..200))
  for frame in trial.frames {
    (shape, spacing) = (trial.shape(frame), trial.morph.spacing)
    around = Bounds.from_points(trial.points_in(frame)).union(shape.bounds()).expand(4 * spacing)
    wide = Grid.covering(around, spacing)
    expect wide.counts(point => shape.clearance(point)) == frame.counts

    // The grid's outermost voxels are all beyond the shape, so there's room for its coat.
    grid = Grid.covering(shape.bounds(), spacing)
    window = Bounds {
      low: grid.point(0, 0, 0),
      high: grid.point(grid.width - 1, grid.depth - 1, grid.height - 1),
    }

    centers = List.filled_by(wide.size(), at => wide.point_at(at))
    for point in trial.points_in(frame) + centers.filter(point => shape.distance(point) < 0) {
      expect window.expand(-1e-9).contains_point(point)
    }
  }
}

test "a random morph's clearance is negative just where its distance is" {
  trial = random_morphs.trial(each(0..100))
  for frame in trial.frames {
    shape = trial.shape(frame)
    grid = Grid.covering(shape.bounds(), trial.morph.spacing)
    for point in trial.points_in(frame) + List.filled_by(grid.size(), at => grid.point_at(at)) {
      expect (shape.clearance(point) < 0) == (shape.distance(point) < 0)
    }
  }
}

test "a blend's bounds allow for the depth of a solid that has been scaled up" {
  // Along the line through two balls, the bounds have the least to spare.
  morph = morph_of([ball, "{ball} at {each(1.5, 2.5, 4.0)} 0 0"], 32)
  shape = morph.shape(:melting(straight(0), each(1..8), 8), Alignment { growth: each(0.5, 2.0) })
  for at in -400..1000 {
    point = vec(F64(at) / 100, 0, 0)
    if shape.distance(point) < 0 { expect shape.bounds().contains_point(point) }
  }
}

test "a supplied solid has its own color, and a blend's is nearest to the nearer solid's" {
  morph = morph_of(["color ff0000; {ball}", "color 0000ff; {ball}"])
  colors = stages_of(4).map(stage => morph.shape(stage, as_supplied).color())
  expect colors[0] == shading.srgb(0xff0000) and colors[3] == shading.srgb(0x0000ff)
  expect colors[1].r > colors[1].b > 0 and colors[2].b > colors[2].r > 0
}

test "a voxel is the largest solid's longest side divided by the grid" {
  rod = "add cylinder radius 1 height 6 axis {each("x", "y", "z")}"
  var parts: List<Str> = [ball, doughnut]
  parts.insert(each(0..3), rod)
  expect morph_of(parts, 12).spacing.is_near(0.5, 1e-9)
}

test "a filled form can be shown and blended, and leaves the size of a voxel alone" {
  // The rod is 2 long once it's cut, and 2.8 when it's filled.
  rod =
    "color ff0000; add cylinder radius 0.5 height 2.8; carve cylinder radius 1 height 2 at 0 0 1.6"
  var morph = morph_of([ball, rod])
  spacing = morph.spacing
  expect morph.filled.all(form => form is none)

  morph.add_filled_forms()
  expect morph.filled.map(form => form is none) == [true, false] and morph.spacing == spacing

  growing = Ends { from: :solid(1), to: :filled(1) }
  stages: List<Stage> = [:stop(:solid(1)), :melting(growing, 1, 2), :stop(:filled(1))]
  for at, top in [0.6, 1.0, 1.4] {
    shape = morph.shape(stages[at], as_supplied)
    expect shape.distance(vec(0, 0, top - 0.1)) < 0 and shape.distance(vec(0, 0, top + 0.1)) > 0
    expect shape.color() == shading.srgb(0xff0000)
  }
}

test "two shapes have the same voxels just when the same ones are solid, whatever their bounds" {
  (other, is_same) = each(
    ("color 000000; {ball}", true),
    ("{ball}; add ball radius 0.5; carve ball radius 1 at 9 0 0", true),
    ("{ball}; add ball radius 0.001 at -2 -3 -1", true),
    ("{ball}; carve ball radius 0.1", false),
    ("{ball}; add cylinder radius 0.5 height 0.02 at 0 0 1.5", false),
    ("{ball} at 0.125 0 0", false),
    ("{ball} at 900000 900000 900000", false),
  )

  // The large ball makes a voxel 0.125 wide. The sheet has no voxel's center in it.
  morph = morph_of([ball, other, "add ball radius 4"], 64)
  expect morph.has_same_voxels(straight(0)) == is_same
  expect morph.has_same_voxels(Ends { from: :solid(1), to: :solid(0) }) == is_same
}
