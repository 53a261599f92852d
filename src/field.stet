// A solid's distance field, as it's used for blending.
//
// A solid's clearance remembers faces that aren't there, such as the top of the cylinder that was
// carved to make a mug. Blending that would grow a lid over the mug and report a cavity. So the
// distance to the real surface is measured on the grid, and used wherever it's clearly larger.
import vectors
import ./geometry { Bounds, Vec, vec }
import ./grid { Grid }
import ./solids { Solid }

pub type Field {
  pub readonly solid: Solid,
  pub readonly bounds: Bounds,
  pub readonly thickness: F64,  // No point is deeper inside than this.
  grid: Grid,
  measured: List<F32>,  // the signed distance at each voxel
}

// Returns none if no voxel is inside the solid.
pub fn Field.measure(take solid: Solid, bounds: Bounds, spacing: F64) -> Field? {
  if bounds.is_empty() { return none }
  grid = Grid.covering(bounds.expand(3 * spacing), spacing)
  inside = List.filled_by(grid.size(), at => solid.clearance(grid.point_at(at)) < 0)
  if not inside.has(true) { return none }

  var nearest = surface_points(solid, grid, inside)
  spread(edit nearest, grid)
  measured = List.filled_by(grid.size(), at => {
    distance = (nearest[at] - place(grid, at)).length() * F32(spacing)
    if inside[at] { -distance } else { distance }
  })

  deepest = measured.min() else panic("a voxel is inside")
  Field { solid, bounds, thickness: spacing - F64(deepest), grid, measured }
}

// Returns the distance to the surface, negative inside. Its sign is exactly that of the solid's
// clearance, and outside it's never less than the distance to the bounds.
pub fn Field.distance(self, point: Vec) -> F64 {
  clearance = @solid.clearance(point)

  // The measurement may be a voxel out, so it never decides where the surface is.
  measured = @interpolate(point) - @grid.spacing
  if clearance < 0 { return min(clearance, -measured) }
  max(max(clearance, measured), (point - @bounds.closest_point(point)).length())
}

// Returns the unsigned distance that was measured around `point`, extended beyond the grid.
fn Field.interpolate(self, point: Vec) -> F64 {
  wanted = @grid.locate(point)
  last = vec(F64(@grid.width - 1), F64(@grid.depth - 1), F64(@grid.height - 1))
  within = wanted.max(geometry.origin).min(last)
  x = within.x.to_int_clamped(0, @grid.width - 2)
  y = within.y.to_int_clamped(0, @grid.depth - 2)
  z = within.z.to_int_clamped(0, @grid.height - 2)
  share = within - vec(F64(x), F64(y), F64(z))

  [_, row, layer] = @grid.strides()
  at = x + y * row + z * layer
  below = mix(@along_x(at, share.x), @along_x(at + row, share.x), share.y)
  above = mix(@along_x(at + layer, share.x), @along_x(at + layer + row, share.x), share.y)
  distance = mix(below, above, share.z)
  (distance * distance + ((wanted - within) * @grid.spacing).length_squared()).sqrt()
}

fn Field.along_x(self, at: Int, share: F64) -> F64 {
  mix(F64(@measured[at]), F64(@measured[at + 1]), share)
}

fn mix(from: F64, to: F64, share: F64) -> F64 { from + (to - from) * share }

// A position in voxels from the grid's first one. F32 halves the memory that a fine grid takes.
type Place = vectors.Vec3<F32>

fn place(grid: Grid, at: Int) -> Place { grid.locate(grid.point_at(at)).to_f32() }

// Gives each voxel that's next to the surface a point on it, and the others one that's far away.
fn surface_points(solid: Solid, grid: Grid, inside: [Bool]) -> List<Place> {
  far: Place = vectors.vec3(1e6, 1e6, 1e6)
  var nearest = List.filled(inside.size, far)
  for at, is_inside in inside {
    if not is_inside { continue }
    for stride in grid.strides() {
      for neighbor in [at - stride, at + stride] {
        if inside[neighbor] { continue }
        found = grid.locate(crossing(solid, grid.point_at(at), grid.point_at(neighbor))).to_f32()
        keep_nearer(edit nearest[at], found, place(grid, at))
        keep_nearer(edit nearest[neighbor], found, place(grid, neighbor))
      }
    }
  }

  nearest
}

// Finds the surface between a point inside and one outside, by halving.
fn crossing(solid: Solid, inner: Vec, outer: Vec) -> Vec {
  var low = inner, high = outer
  for _ in 0..8 {
    middle = low.mix(high, 0.5)
    if solid.clearance(middle) < 0 { low = middle } else { high = middle }
  }

  low.mix(high, 0.5)
}

fn keep_nearer(edit kept: Place, offered: Place, to: Place) {
  if (offered - to).length_squared() < (kept - to).length_squared() { kept = offered }
}

// Lets each voxel take its neighbors' surface points, in one sweep up the grid and one back down.
// A step that wraps around a row only offers a poor point, which is refused.
fn spread(edit nearest: [Place], grid: Grid) {
  [_, row, layer] = grid.strides()
  cube = List.filled_by(27, k => (k % 3 - 1) + (k / 3 % 3 - 1) * row + (k / 9 - 1) * layer)
  for at in 0..nearest.size { take_from_neighbors(edit nearest, grid, at, cube[..13]) }
  for at in reverse 0..nearest.size { take_from_neighbors(edit nearest, grid, at, cube[14..]) }
}

fn take_from_neighbors(edit nearest: [Place], grid: Grid, at: Int, steps: [Int]) {
  here = place(grid, at)
  for step in steps {
    if nearest.get(at + step) is some(offered) { keep_nearer(edit nearest[at], offered, here) }
  }
}
