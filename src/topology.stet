// Counts the pieces, tunnels and cavities of a set of voxels.
//
// A solid voxel is a closed cube, so cubes that share only an edge or a corner are joined, and air
// passes only through faces. The three counts are the Betti numbers of the union of those cubes.

pub data Counts { pieces: Size, tunnels: Size, cavities: Size }

// A block of voxels, in rows along x. There's a layer of air all around it, so every solid voxel
// has all of its neighbors, and all of the outside is connected.
pub type Voxels { row: Size, layer: Size, is_solid: List<Bool> }

pub fn Voxels.new(
  width: Size,
  depth: Size,
  height: Size,
  is_solid: fn(Int, Int, Int) -> Bool,
) -> Voxels {
  row = width + 2
  layer = row * (depth + 2)
  var cells = List.filled(layer * (height + 2), false)
  for z in 0..height {
    for y in 0..depth {
      start = (z + 1) * layer + (y + 1) * row + 1
      for x in 0..width { cells[start + x] = is_solid(x, y, z) }
    }
  }

  Voxels { row, layer, is_solid: cells }
}

pub fn Voxels.counts(self) -> Counts {
  var touching = List<Int>()
  for z in -1..=1 {
    for y in -1..=1 {
      for x in -1..=1 { touching.push(z * @layer + y * @row + x) }
    }
  }

  pieces = @count_regions(true, touching)

  // One region of air is the outside.
  cavities = @count_regions(false, [-1, 1, -@row, @row, -@layer, @layer]) - 1

  // The Euler characteristic is pieces - tunnels + cavities.
  Counts { pieces, tunnels: pieces + cavities - @euler_characteristic(), cavities }
}

// Counts the regions of solid, or of air, that `steps` connect. A step off the end of a row or a
// layer wraps around, but only from outside air to outside air.
fn Voxels.count_regions(self, solid: Bool, steps: [Int]) -> Size {
  var unvisited = @is_solid.map(cell => cell == solid), waiting = List<Int>(), regions = 0
  for seed in 0..unvisited.size {
    if not unvisited[seed] { continue }
    regions += 1
    unvisited[seed] = false
    waiting.push(seed)
    while waiting.pop() is some(at) {
      for step in steps {
        next = at + step
        if 0 <= next < unvisited.size and unvisited[next] {
          unvisited[next] = false
          waiting.push(next)
        }
      }
    }
  }

  regions
}

// Returns corners - edges + faces - cubes. Each voxel answers for itself, its lowest corner, and
// the three edges and three faces that meet there. Those exist if any cube around them is solid.
fn Voxels.euler_characteristic(self) -> Int {
  var total = 0
  for at in @layer + @row + 1..@is_solid.size {
    cube = @is_solid[at]
    face_x = cube | @is_solid[at - 1]
    face_y = cube | @is_solid[at - @row]
    face_z = cube | @is_solid[at - @layer]
    edge_x = face_y | face_z | @is_solid[at - @row - @layer]
    edge_y = face_x | face_z | @is_solid[at - 1 - @layer]
    edge_z = face_x | face_y | @is_solid[at - 1 - @row]
    corner = edge_x | edge_y | edge_z | @is_solid[at - 1 - @row - @layer]

    edges = Int(edge_x) + Int(edge_y) + Int(edge_z)
    faces = Int(face_x) + Int(face_y) + Int(face_z)
    total += Int(corner) - edges + faces - Int(cube)
  }

  total
}
