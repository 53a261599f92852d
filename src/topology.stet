// Counts the pieces, tunnels and cavities of a set of voxels that outlast a coat.
//
// A voxel is a closed cube, so cubes that share only an edge or a corner are joined, and air passes
// only through faces. What the coat joins, plugs or fills isn't counted, and nor is what the coat
// alone makes. So the counts are persistent Betti numbers, from the bare solid to the coated one.
import ./coat { Fill }

pub data Counts { pieces: Size, tunnels: Size, cavities: Size }

// A block of voxels, in rows along x. There's a layer of air all around it, so each of its own
// voxels has all of its neighbors, and all of the outside is connected.
pub type Voxels { row: Size, layer: Size, cells: List<Fill> }

pub fn Voxels.new(
  width: Size,
  depth: Size,
  height: Size,
  fill: fn(Int, Int, Int) -> Fill,
) -> Voxels {
  row = width + 2
  layer = row * (depth + 2)
  var cells = List.filled(layer * (height + 2), Fill.air)
  for z in 0..height {
    for y in 0..depth {
      start = (z + 1) * layer + (y + 1) * row + 1
      for x in 0..width { cells[start + x] = fill(x, y, z) }
    }
  }

  Voxels { row, layer, cells }
}

pub fn Voxels.counts(self) -> Counts {
  bare_pieces = @regions(:solid, with_coat: false)
  coated_pieces = @regions(:solid, with_coat: true)
  bare_air = @regions(:air, with_coat: true)
  coated_air = @regions(:air, with_coat: false)

  // The Euler characteristic is pieces - tunnels + cavities. One region of air is the outside.
  bare_tunnels = bare_pieces.all + (bare_air.all - 1) - @euler_characteristic()

  // Each passage that the coat shuts either cuts off a region of air, or plugs a tunnel.
  cut_off = coated_air.all - bare_air.lasting
  plugged = coat.count_passages(@cells, [1, @row, @layer]) - cut_off
  Counts {
    pieces: coated_pieces.lasting,
    tunnels: bare_tunnels - plugged,
    cavities: bare_air.lasting - 1,
  }
}

// `lasting` leaves out the regions that are nothing but coat.
data Regions { all: Size = 0, lasting: Size = 0 }

// Counts the regions of `kind`, which is solid or air, taking the coat as the same or as the other.
// It floods a whole run along x at a time. A run or a step that leaves a row or a layer wraps
// around, but only from outside air to outside air.
fn Voxels.regions(self, kind: Fill, with_coat: Bool) -> Regions {
  // Solid also spreads across edges and corners: to four more rows, and a voxel past a run's ends.
  var steps: List<Int> = [-@row, @row, -@layer, @layer]
  if kind is :solid {
    steps.extend([-@layer - @row, -@layer + @row, @layer - @row, @layer + @row])
  }

  overhang = Int(kind is :solid)

  var unvisited = @cells.map(cell => cell == kind or (with_coat and cell is :coat))
  var waiting = List<Int>(), found = Regions {}
  for seed in 0..unvisited.size {
    if not unvisited[seed] { continue }
    var is_lasting = false
    waiting.push(seed)
    while waiting.pop() is some(at) {
      if not unvisited[at] { continue }
      var start = at, end = at
      while start > 0 and unvisited[start - 1] { start -= 1 }
      while end < unvisited.size and unvisited[end] { end += 1 }
      unvisited[start..end].fill(false)
      is_lasting = is_lasting or @cells[start..end].has(kind)

      for step in steps {
        var was_unvisited = false
        for next in max(start + step - overhang, 0)..min(end + step + overhang, unvisited.size) {
          if unvisited[next] and not was_unvisited { waiting.push(next) }
          was_unvisited = unvisited[next]
        }
      }
    }

    found.all += 1
    found.lasting += Int(is_lasting)
  }

  found
}

fn Voxels.is_solid(self, at: Int) -> Bool { @cells[at] is :solid }

// Returns corners - edges + faces - cubes. Each voxel answers for itself, its lowest corner, and
// the three edges and three faces that meet there. Those exist if any cube around them is solid.
fn Voxels.euler_characteristic(self) -> Int {
  var total = 0
  for at in @layer + @row + 1..@cells.size {
    cube = @is_solid(at)
    face_x = cube | @is_solid(at - 1)
    face_y = cube | @is_solid(at - @row)
    face_z = cube | @is_solid(at - @layer)
    edge_x = face_y | face_z | @is_solid(at - @row - @layer)
    edge_y = face_x | face_z | @is_solid(at - 1 - @layer)
    edge_z = face_x | face_y | @is_solid(at - 1 - @row)
    corner = edge_x | edge_y | edge_z | @is_solid(at - 1 - @row - @layer)

    edges = Int(edge_x) + Int(edge_y) + Int(edge_z)
    faces = Int(face_x) + Int(face_y) + Int(face_z)
    total += Int(corner) - edges + faces - Int(cube)
  }

  total
}
