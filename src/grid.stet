// The voxel grid. For a given spacing there's one endless lattice, and a Grid is a window on it, so
// a shape gets the same voxels from any window that holds it.
import ./geometry { Bounds, Vec, vec }
import ./topology { Counts, Voxels }

// Where the lattice sits within a voxel. These are far from round, so that no sample lands on the
// seam between two parts that are flush, where it would be in neither.
const phase: Vec = vec(0.4142135624, 0.4494897428, 0.5413812651)

// `first` is the lowest voxel's place in the lattice, in whole numbers.
pub data Grid { spacing: F64, first: Vec, width: Size, depth: Size, height: Size }

// Returns a window that has every sample within `bounds`.
pub fn Grid.covering(bounds: Bounds, spacing: F64) -> Grid {
  if bounds.is_empty() {
    return Grid { spacing, first: geometry.origin, width: 0, depth: 0, height: 0 }
  }

  first = (bounds.low / spacing - phase).map(x => x.floor())
  size = (bounds.high / spacing - phase).map(x => x.ceil()) - first + 1
  Grid { spacing, first, width: whole(size.x), depth: whole(size.y), height: whole(size.z) }
}

fn whole(count: F64) -> Size { count.to_int() else panic("a scene's bounds are finite") }

// Returns the center of a voxel.
pub fn Grid.point(self, x: Int, y: Int, z: Int) -> Vec {
  (@first + vec(F64(x), F64(y), F64(z)) + phase) * @spacing
}

// Returns where a point is, in voxels from the first. This undoes `point`.
pub fn Grid.locate(self, point: Vec) -> Vec { point / @spacing - phase - @first }

// A list with an item for each voxel has this size, and steps this far for a voxel in x, y and z.
pub fn Grid.size(self) -> Size { @width * @depth * @height }
pub fn Grid.strides(self) -> [Int; 3] { [1, @width, @width * @depth] }

// Returns the center of the voxel at an index of such a list.
pub fn Grid.point_at(self, at: Int) -> Vec {
  @point(at % @width, at / @width % @depth, at / @width / @depth)
}

// A voxel is solid if `field` is negative at its center.
pub fn Grid.counts(self, field: fn(Vec) -> F64) -> Counts {
  Voxels(@width, @depth, @height, (x, y, z) => {
    if field(@point(x, y, z)) < 0 { :solid } else { :air }
  }).counts()
}
