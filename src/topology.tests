import random

// Each picture is a layer, whose rows are separated by spaces.
fn counts_of(layers: [Str]) -> (Int, Int, Int) {
  rows = layers.map(layer => layer.words().list())
  voxels = Voxels(rows[0][0].size, rows[0].size, rows.size, (x, y, z) => rows[z][y][x] == '#')
  counts = voxels.counts()
  (counts.pieces, counts.tunnels, counts.cavities)
}

test "shapes drawn by hand" {
  expect counts_of(["."]) == (0, 0, 0)
  expect counts_of(["#"]) == (1, 0, 0)
  expect counts_of(["#.#"]) == (2, 0, 0)
  expect counts_of(["### #.# ###"]) == (1, 1, 0)
  expect counts_of(["##### #.#.# #####"]) == (1, 2, 0)
  expect counts_of(["### ### ###", "### #.# ###"]) == (1, 0, 0)
  expect counts_of(["### ### ###", "### #.# ###", "### ### ###"]) == (1, 0, 1)
}

test "cubes join at edges and corners, and air doesn't pass there" {
  expect counts_of(["#. ..", ".. .#"]) == (1, 0, 0)
  expect counts_of([".#. #.# .#."]) == (1, 1, 0)
  expect counts_of(["... .#. ...", ".#. #.# .#.", "... .#. ..."]) == (1, 0, 1)
}

test "a grid with no voxels has nothing to count" {
  expect Voxels(each(0, 2), 0, each(0, 2), (_, _, _) => true).counts()
    == Counts { pieces: 0, tunnels: 0, cavities: 0 }
}

// The model works out homology from its definition, by the ranks of boundary maps modulo 2. It
// floods nothing and doesn't use the Euler characteristic. A cell is a corner, edge, face or cube,
// named by twice the coordinates of its center, so it's long on the axes where those are odd.
type Cell = [Int; 3]

fn boundary(cell: Cell) -> Set<Cell> {
  var sides = Set<Cell>()
  for axis in 0..3 {
    if cell[axis] % 2 == 0 { continue }
    for step in [-1, 1] {
      var side = cell
      side[axis] += step
      sides.add(side)
    }
  }

  sides
}

fn boundary_rank(cells: Set<Cell>) -> Int {
  var pivots = Map<Cell, Set<Cell>>()
  for cell in cells {
    var column = boundary(cell)
    while column.keys().max_by(side => (side[0], side[1], side[2])) is some(highest) {
      pivot = pivots.get(highest) else {
        pivots[highest] = column
        break
      }

      column = column.union(pivot).difference(column.intersection(pivot))
    }
  }

  pivots.size
}

fn homology(cubes: Set<Cell>) -> Counts {
  var cells = [Set<Cell>(), Set<Cell>(), Set<Cell>(), cubes]
  for dimension in reverse 0..3 {
    for cell in cells[dimension + 1].keys() { cells[dimension].add_all(boundary(cell)) }
  }

  ranks = cells.map(boundary_rank)
  betti =
    [0, 1, 2].map(dimension => cells[dimension].size - ranks[dimension] - ranks[dimension + 1])
  Counts { pieces: betti[0], tunnels: betti[1], cavities: betti[2] }
}

test "the counts agree with homology, on blocks of noise from sparse to dense" {
  var rng = random.new(1), totals = [0, 0, 0]
  for round in 0..180 {
    (width, depth, height) = (2 + rng.below(4), 2 + rng.below(4), 2 + rng.below(4))
    var cubes = Set<Cell>()
    for at in 0..width * depth * height {
      if rng.below(10) <= round % 9 {
        cubes.add([at % width * 2 + 1, at / width % depth * 2 + 1, at / width / depth * 2 + 1])
      }
    }

    voxels = Voxels(width, depth, height, (x, y, z) => cubes.has([2 * x + 1, 2 * y + 1, 2 * z + 1]))
    counts = voxels.counts()
    expect counts == homology(cubes)
    totals[0] += Int(counts.pieces > 1)
    totals[1] += Int(counts.tunnels > 0)
    totals[2] += Int(counts.cavities > 0)
  }

  // The noise has to have plenty of all three for this to show anything.
  expect totals.all(total => total >= 10)
}
