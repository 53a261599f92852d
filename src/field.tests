import random
import ./geometry { vec }
import ./samples { random_vec }

const spacing: F64 = 0.1

fn field_of(parts: Str) -> Field? {
  solid = samples.solid(parts)
  Field.measure(solid, solid.bounds(), spacing)
}

fn measured(parts: Str) -> Field { field_of(parts) else panic("the solid has voxels") }

fn scattered_points() -> List<Vec> {
  var rng = random.new(7)
  List.filled_by(4000, _ => random_vec(edit rng) * 5 - 2.5)
}

test "a single part's exact distances are kept" {
  field =
    measured(each(samples.ball, samples.doughnut, "add cylinder radius 1 height 1 axis 1 2 3"))
  for point in scattered_points() {
    expect field.distance(point).is_near(field.solid.clearance(point), 1e-9)
  }
}

test "the face that was carved from a cup's mouth is forgotten" {
  cup = measured(samples.cup)
  expect cup.solid.clearance(vec(0, 0, 1)).is_near(0, 1e-9)

  // A voxel is held back as slack, and interpolating blunts the ridge on the axis by up to another.
  expect 0.7 - 2 * spacing <= cup.distance(vec(0, 0, 1)) <= 0.7
  expect cup.distance(vec(0, 0, 3.4)).is_near(2.5, 3 * spacing)
}

test "the seam between two stacked parts is forgotten" {
  stack = measured("add cylinder radius 1 height 2; add cylinder at 0 0 1.99 radius 1 height 2")
  expect stack.distance(vec(0, 0, 0.995)).is_near(-1, 2 * spacing)
}

test "the field has the solid's own sign, and keeps to its bounds and thickness" {
  field = measured(each(samples.cup, "add ball radius 2; carve ball at 1 0 0 radius 2"))
  for point in scattered_points() {
    distance = field.distance(point)
    expect (distance < 0) == (field.solid.clearance(point) < 0)
    expect distance >= -field.thickness
    if distance >= 0 {
      expect distance >= (point - field.bounds.closest_point(point)).length()
    }
  }
}

test "a solid with no voxels has no field" {
  expect field_of("carve ball radius 1") is none
  expect field_of("add ball radius 1; carve ball radius 1") is none
  expect field_of("add ball radius 0.01") is none
}

test "a speck that the grid misses is no deeper than it really is" {
  field = measured("{samples.ball}; add ball at 4 0 0 radius 0.01")
  expect field.distance(vec(4, 0, 0)).is_near(-0.01, 1e-9)
}

test "a bubble that the grid misses is no wider than it really is" {
  field = measured("{samples.ball}; carve ball radius 0.01")
  expect field.distance(geometry.origin).is_near(0.01, 1e-9)
}

test "a wall that's no thicker than the rounding of its place is left out of the field" {
  rod = "add cylinder radius 0.0001000015 height 0.0008 at 0 0 999999.7"
  solid = samples.solid("{rod}; carve cylinder radius 0.0001 height 0.0008 at 0 0 999999.6999")
  bounds = solid.bounds()
  expect bounds.size().z < 0.00011
  expect Field.measure(solid, bounds, bounds.size().x / F64(each(30..71))) is not none
}
