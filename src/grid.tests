import ./samples

fn counts_of(parts: Str, margin: F64 = 0) -> (Int, Int, Int) {
  solid = samples.solid(parts)
  counts = Grid.covering(solid.bounds().expand(margin), 0.125).counts(at => solid.clearance(at))
  (counts.pieces, counts.tunnels, counts.cavities)
}

test "familiar solids have their familiar counts, in any window that holds them" {
  margin = each(0.0, 0.31)
  expect counts_of(samples.ball, margin) == (1, 0, 0)
  expect counts_of(samples.doughnut, margin) == (1, 1, 0)
  expect counts_of("add ring radius 1 tube 0.3 axis 1 2 3", margin) == (1, 1, 0)
  expect counts_of("add ball radius 1; carve ball radius 0.6", margin) == (1, 0, 1)
  expect counts_of("add ring radius 1 tube 0.5; carve ring radius 1 tube 0.25", margin) == (1, 2, 1)
  expect counts_of("add ring radius 1 tube 0.2; add ring at 1 0 0 radius 1 tube 0.2 axis y", margin)
    == (2, 2, 0)
}

test "flush faces leave neither a crack nor a lid" {
  lower = "add cylinder at 0 0 -0.5 radius 1 height 1"
  expect counts_of("{lower}; add cylinder at 0 0 0.5 radius 1 height 1") == (1, 0, 0)
  expect counts_of("{lower}; carve cylinder at 0 0 -0.5 radius 0.5 height 1") == (1, 1, 0)
}

test "a wall that's far thinner than a voxel is whole" {
  margin = each(0.0, 0.31)
  expect counts_of("add ball radius 1; carve ball radius 0.995", margin) == (1, 0, 1)
  expect counts_of("add cylinder radius 1 height 0.005 axis {each("z", "1 2 9")}", margin)
    == (1, 0, 0)
}

test "a hole, gap or hollow that's under two voxels wide is too fine to count" {
  fine = each("cylinder radius 0.12 height 3", "cylinder radius 2 height 0.24", "ball radius 0.12")
  expect counts_of("{samples.ball}; carve {fine}") == (1, 0, 0)
}

test "a solid with nothing added has no voxels" {
  expect counts_of("carve ball radius 1") == (0, 0, 0)
}
