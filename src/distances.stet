// Measures the distance from each voxel to a shape's surface, given only what's inside the shape.
import vectors
import ./geometry { Bounds, Vec, vec }
import ./grid { Grid }

// `measured` has each voxel's distance, which is negative inside.
pub type Distances { grid: Grid, measured: List<F32> }

// The shape is where `field` is negative within `bounds`. Beyond them, rounding may have left a
// trace of a face that was carved away. Returns none if no voxel is inside.
pub fn Distances.measure(bounds: Bounds, spacing: F64, field: fn(Vec) -> F64) -> Distances? {
  if bounds.is_empty() { return none }
  grid = Grid.covering(bounds.expand(3 * spacing), spacing)
  inside = List.filled_by(grid.size(), at => {
    point = grid.point_at(at)
    bounds.contains_point(point) and field(point) < 0
  })

  if not inside.has(true) { return none }

  var nearest = surface_points(field, grid, inside)
  spread(edit nearest, grid)
  measured = List.filled_by(grid.size(), at => {
    distance = (nearest[at] - place(grid, at)).length() * F32(spacing)
    if inside[at] { -distance } else { distance }
  })

  Distances { grid, measured }
}

// Returns how far the deepest voxel is inside the surface.
pub fn Distances.greatest_depth(self) -> F64 {
  -F64(@measured.min() else panic("a voxel is inside"))
}

// Returns how far `point` is from the surface, negative inside. Beyond the grid, it falls short.
pub fn Distances.signed_at(self, point: Vec) -> F64 {
  wanted = @grid.locate(point)
  last = vec(F64(@grid.width - 1), F64(@grid.depth - 1), F64(@grid.height - 1))
  within = wanted.max(geometry.origin).min(last)
  x = within.x.to_int_clamped(0, @grid.width - 2)
  y = within.y.to_int_clamped(0, @grid.depth - 2)
  z = within.z.to_int_clamped(0, @grid.height - 2)
  share = within - vec(F64(x), F64(y), F64(z))

  [_, row, layer] = @grid.strides()
  at = x + y * row + z * layer
  below = mix(@along_x(at, share.x), @along_x(at + row, share.x), share.y)
  above = mix(@along_x(at + layer, share.x), @along_x(at + layer + row, share.x), share.y)
  distance = mix(below, above, share.z)
  beyond = (wanted - within) * @grid.spacing
  (distance * distance + beyond.length_squared()).sqrt().copysign(distance)
}

fn Distances.along_x(self, at: Int, share: F64) -> F64 {
  mix(F64(@measured[at]), F64(@measured[at + 1]), share)
}

fn mix(from: F64, to: F64, share: F64) -> F64 { from + (to - from) * share }

// A position in voxels from the grid's first one. F32 halves the memory that a fine grid takes.
type Place = vectors.Vec3<F32>

fn place(grid: Grid, at: Int) -> Place { grid.locate(grid.point_at(at)).to_f32() }

// Gives each voxel that's next to the surface a point on it, and the others one that's far away.
fn surface_points(field: fn(Vec) -> F64, grid: Grid, inside: [Bool]) -> List<Place> {
  far: Place = vectors.vec3(1e6, 1e6, 1e6)
  var nearest = List.filled(inside.size, far)
  for at, is_inside in inside {
    if not is_inside { continue }
    for stride in grid.strides() {
      for neighbor in [at - stride, at + stride] {
        if inside[neighbor] { continue }
        found = grid.locate(crossing(field, grid.point_at(at), grid.point_at(neighbor))).to_f32()
        keep_nearer(edit nearest[at], found, place(grid, at))
        keep_nearer(edit nearest[neighbor], found, place(grid, neighbor))
      }
    }
  }

  nearest
}

// Finds the surface between a point inside and one outside, by halving.
pub fn crossing(field: fn(Vec) -> F64, inner: Vec, outer: Vec) -> Vec {
  var low = inner, high = outer
  for _ in 0..8 {
    middle = low.mix(high, 0.5)
    if field(middle) < 0 { low = middle } else { high = middle }
  }

  low.mix(high, 0.5)
}

fn keep_nearer(edit kept: Place, offered: Place, to: Place) {
  if (offered - to).length_squared() < (kept - to).length_squared() { kept = offered }
}

// Lets each voxel take its neighbors' surface points, in one sweep up the grid and one back down.
// A step that wraps around a row only offers a poor point, which is refused.
fn spread(edit nearest: [Place], grid: Grid) {
  [_, row, layer] = grid.strides()
  cube = List.filled_by(27, k => (k % 3 - 1) + (k / 3 % 3 - 1) * row + (k / 9 - 1) * layer)
  for at in 0..nearest.size { take_from_neighbors(edit nearest, grid, at, cube[..13]) }
  for at in reverse 0..nearest.size { take_from_neighbors(edit nearest, grid, at, cube[14..]) }
}

fn take_from_neighbors(edit nearest: [Place], grid: Grid, at: Int, steps: [Int]) {
  here = place(grid, at)
  for step in steps {
    if nearest.get(at + step) is some(offered) { keep_nearer(edit nearest[at], offered, here) }
  }
}
