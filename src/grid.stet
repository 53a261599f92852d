// The voxel grid. For a given spacing there's one endless lattice, and a Grid is a window on it, so
// a shape gets the same voxels from any window that holds it.
import ./coat { Fill }
import ./geometry { Bounds, Vec, vec }
import ./topology { Counts, Voxels }

// Where the lattice sits within a voxel. These are far from round, so that no sample lands on the
// seam between two parts that are flush, where it would be in neither.
const phase: Vec = vec(0.4142135624, 0.4494897428, 0.5413812651)

// `first` is the lowest voxel's place in the lattice, in whole numbers.
pub data Grid { spacing: F64, first: Vec, width: Size, depth: Size, height: Size }

// Returns a window that has every sample within `bounds`.
pub fn Grid.covering(bounds: Bounds, spacing: F64) -> Grid {
  if bounds.is_empty() {
    return Grid { spacing, first: geometry.origin, width: 0, depth: 0, height: 0 }
  }

  first = (bounds.low / spacing - phase).map(x => x.floor())
  size = (bounds.high / spacing - phase).map(x => x.ceil()) - first + 1
  Grid { spacing, first, width: whole(size.x), depth: whole(size.y), height: whole(size.z) }
}

fn whole(count: F64) -> Size { count.to_int() else panic("a scene's bounds are finite") }

// Returns the center of a voxel.
pub fn Grid.point(self, x: Int, y: Int, z: Int) -> Vec {
  (@first + vec(F64(x), F64(y), F64(z)) + phase) * @spacing
}

// Returns where a point is, in voxels from the first. This undoes `point`.
pub fn Grid.locate(self, point: Vec) -> Vec { point / @spacing - phase - @first }

// A list with an item for each voxel has this size, and steps this far for a voxel in x, y and z.
pub fn Grid.size(self) -> Size { @width * @depth * @height }
pub fn Grid.strides(self) -> [Int; 3] { [1, @width, @width * @depth] }

// Returns the center of the voxel at an index of such a list.
pub fn Grid.point_at(self, at: Int) -> Vec {
  @point(at % @width, at / @width % @depth, at / @width / @depth)
}

// Counts the shape that's where `clearance` is negative. Outside the shape, `clearance` mustn't
// overstate the distance to it, or a thin wall could be missed.
pub fn Grid.counts(self, clearance: fn(Vec) -> F64) -> Counts {
  fills = @fills(clearance)
  [_, row, layer] = @strides()
  Voxels(@width, @depth, @height, (x, y, z) => fills[x + y * row + z * layer]).counts()
}

// A row of solid voxels along x. `start` is the first one's center.
pub data VoxelRow { start: Vec, length: Size }

// Lists that shape's solid voxels, in a way that's the same for any window that holds it.
pub fn Grid.solid_rows(self, clearance: fn(Vec) -> F64) -> List<VoxelRow> {
  fills = @fills(clearance)
  var rows = List<VoxelRow>()
  for at, fill in fills {
    if fill is not :solid { continue }
    if at % @width > 0 and fills[at - 1] is :solid {
      rows[rows.size - 1].length += 1
    } else {
      rows.push(VoxelRow { start: @point_at(at), length: 1 })
    }
  }

  rows
}

// Wherever the shape meets the line between two neighbors' centers, the voxel that's nearer to it
// is solid, and the other is at least coat. So a thin wall can't slip between two voxels.
fn Grid.fills(self, clearance: fn(Vec) -> F64) -> List<Fill> {
  [_, row, layer] = @strides()
  var fills = List.filled(@size(), Fill.air)

  // Each column's clearance, in the last layer that it was sampled in.
  var latest = List.filled(layer, F64(0))
  for z in 0..@height {
    for y in 0..@depth {
      for x in 0..@width {
        column = x + y * row
        at = column + z * layer
        here = clearance(@point(x, y, z))
        if here < 0 { fills[at] = :solid }

        if x > 0 {
          @fill_pair(edit fills, clearance, (at, here), (at - 1, latest[column - 1]))
        }

        if y > 0 {
          @fill_pair(edit fills, clearance, (at, here), (at - row, latest[column - row]))
        }

        if z > 0 {
          @fill_pair(edit fills, clearance, (at, here), (at - layer, latest[column]))
        }

        latest[column] = here
      }
    }
  }

  fills
}

// A voxel's index, and the clearance at its center.
type Sample = (Int, F64)

// This runs three times for each voxel, and nearly always returns at once.
inline fn Grid.fill_pair(
  self,
  edit fills: [Fill],
  clearance: fn(Vec) -> F64,
  a: Sample,
  b: Sample,
) {
  ((near, least), (far, most)) = if a.1 < b.1 { (a, b) } else { (b, a) }
  if most < 0 or (least >= 0 and least + most >= @spacing) { return }
  if least < 0
      or find_wall(clearance, @point_at(near), least, @point_at(far), most, halvings) is not none {
    fills[near] = :solid
    if fills[far] is :air { fills[far] = :coat }
  }
}

// A wall is found if it's more than 1/32 of a voxel thick.
const halvings = 5

// Returns a point of the shape between two points outside it, whose clearances are `at_a` and
// `at_b`, if one turns up within `depth` halvings.
pub fn find_wall(
  clearance: fn(Vec) -> F64,
  a: Vec,
  at_a: F64,
  b: Vec,
  at_b: F64,
  depth: Int,
) -> Vec? {
  if depth == 0 or at_a + at_b >= (b - a).length() { return none }
  middle = a.mix(b, 0.5)
  at_middle = clearance(middle)
  if at_middle < 0 { return middle }
  find_wall(clearance, a, at_a, middle, at_middle, depth - 1)
    else find_wall(clearance, middle, at_middle, b, at_b, depth - 1)
}
