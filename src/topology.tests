import random

table fill_of(mark: u8) -> Fill {
  '#'  => :solid
  '+'  => :coat
  else => :air
}

// Each picture is a layer, whose rows are separated by spaces.
fn counts_of(layers: [Str]) -> (Int, Int, Int) {
  rows = layers.map(layer => layer.words().list())
  voxels = Voxels(rows[0][0].size, rows[0].size, rows.size, (x, y, z) => fill_of(rows[z][y][x]))
  counts = voxels.counts()
  (counts.pieces, counts.tunnels, counts.cavities)
}

test "shapes that are drawn by hand get their counts" {
  expect counts_of(["."]) == (0, 0, 0)
  expect counts_of(["#"]) == (1, 0, 0)
  expect counts_of(["#.#"]) == (2, 0, 0)
  expect counts_of(["### #.# ###"]) == (1, 1, 0)
  expect counts_of(["##### #.#.# #####"]) == (1, 2, 0)
  expect counts_of(["### ### ###", "### #.# ###"]) == (1, 0, 0)
  expect counts_of(["### ### ###", "### #.# ###", "### ### ###"]) == (1, 0, 1)
}

test "cubes join at edges and corners, and air doesn't pass there" {
  expect counts_of(["#. ..", ".. .#"]) == (1, 0, 0)
  expect counts_of([".#. #.# .#."]) == (1, 1, 0)
  expect counts_of(["... .#. ...", ".#. #.# .#.", "... .#. ..."]) == (1, 0, 1)
}

test "what the coat joins, plugs or fills isn't counted" {
  expect counts_of(["#++#"]) == (1, 0, 0)
  expect counts_of(["##### #+#.# #####"]) == (1, 1, 0)
  expect counts_of(["### ### ###", "### #+# ###", "### ### ###"]) == (1, 0, 0)

  // A hole that it only narrows still counts.
  expect counts_of(["####### #+.#.+# #######"]) == (1, 2, 0)
}

test "what the coat alone makes isn't counted" {
  expect counts_of(["#.+"]) == (1, 0, 0)
  expect counts_of(["#+# #.# ###"]) == (1, 0, 0)
  expect counts_of(["### ### ###", "### #.# ###", "### #+# ###"]) == (1, 0, 0)

  // The coat plugs one tunnel and makes another, so neither is there both with it and without.
  expect counts_of(["###+# #+#.# #####"]) == (1, 0, 0)
}

test "a grid with no voxels has nothing to count" {
  expect Voxels(each(0, 2), 0, each(0, 2), (_, _, _) => :solid).counts()
    == Counts { pieces: 0, tunnels: 0, cavities: 0 }
}

// The model works out homology from its definition, by the ranks of boundary maps modulo 2. It
// floods nothing and doesn't use the Euler characteristic. A cell is a corner, edge, face or cube,
// named by twice the coordinates of its center, so it's long on the axes where those are odd.
type Cell = [Int; 3]

fn boundary(cell: Cell) -> Set<Cell> {
  var sides = Set<Cell>()
  for axis in 0..3 {
    if cell[axis] % 2 == 0 { continue }
    for step in [-1, 1] {
      var side = cell
      side[axis] += step
      sides.add(side)
    }
  }

  sides
}

// Returns the rank of the cells' boundaries, with the sides that are in `ignored` left out.
fn boundary_rank(cells: Set<Cell>, ignored: Set<Cell>) -> Int {
  var pivots = Map<Cell, Set<Cell>>()
  for cell in cells {
    var column = boundary(cell).difference(ignored)
    while column.keys().max_by(side => (side[0], side[1], side[2])) is some(highest) {
      pivot = pivots.get(highest) else {
        pivots[highest] = column
        break
      }

      column = column.union(pivot).difference(column.intersection(pivot))
    }
  }

  pivots.size
}

// Returns the corners, edges, faces and cubes.
fn cells_of(cubes: Set<Cell>) -> [Set<Cell>; 4] {
  var cells = [Set<Cell>(), Set<Cell>(), Set<Cell>(), cubes]
  for dimension in reverse 0..3 {
    for cell in cells[dimension + 1].keys() { cells[dimension].add_all(boundary(cell)) }
  }

  cells
}

// Counts the cycles of the bare cubes, less those that are boundaries in the coated ones.
fn homology(bare_cubes: Set<Cell>, coated_cubes: Set<Cell>) -> Counts {
  (bare, coated) = (cells_of(bare_cubes), cells_of(coated_cubes))
  betti = [0, 1, 2].map(dimension => {
    cycles = bare[dimension].size - boundary_rank(bare[dimension], Set())
    above = coated[dimension + 1]
    cycles - (boundary_rank(above, Set()) - boundary_rank(above, bare[dimension]))
  })

  Counts { pieces: betti[0], tunnels: betti[1], cavities: betti[2] }
}

fn counts_of_cubes(
  width: Size,
  depth: Size,
  height: Size,
  bare: Set<Cell>,
  coated: Set<Cell>,
) -> Counts {
  voxels = Voxels(width, depth, height, (x, y, z) => {
    cube = [2 * x + 1, 2 * y + 1, 2 * z + 1]
    if bare.has(cube) { :solid } else if coated.has(cube) { :coat } else { :air }
  })

  voxels.counts()
}

test "the counts agree with homology, on blocks of noise from sparse to dense" {
  var rng = random.new(1), totals = [0, 0, 0]
  for round in 0..180 {
    (width, depth, height) = (2 + rng.below(4), 2 + rng.below(4), 2 + rng.below(4))
    var cubes = Set<Cell>()
    for at in 0..width * depth * height {
      if rng.below(10) <= round % 9 {
        cubes.add([at % width * 2 + 1, at / width % depth * 2 + 1, at / width / depth * 2 + 1])
      }
    }

    counts = counts_of_cubes(width, depth, height, cubes, cubes)
    expect counts == homology(cubes, cubes)
    totals[0] += Int(counts.pieces > 1)
    totals[1] += Int(counts.tunnels > 0)
    totals[2] += Int(counts.cavities > 0)
  }

  // The noise has to have plenty of all three for this to show anything.
  expect totals.all(total => total >= 10)
}

test "the counts agree with homology under a coat of noise, from patchy to thick" {
  set_time_limit(120s)
  var rng = random.new(2), partly_lost = [0, 0, 0]
  for round in 0..270 {
    (width, depth, height) = (4 + rng.below(3), 4 + rng.below(3), 4 + rng.below(2))
    var bare = Set<Cell>(), coated = Set<Cell>()
    for at in 0..width * depth * height {
      cube = [at % width * 2 + 1, at / width % depth * 2 + 1, at / width / depth * 2 + 1]
      if rng.below(11) <= round % 9 { bare.add(cube) }
      if bare.has(cube) or rng.below(10) <= round / 9 % 3 * 3 { coated.add(cube) }
    }

    counts = counts_of_cubes(width, depth, height, bare, coated)
    expect counts == homology(bare, coated)
    uncoated = counts_of_cubes(width, depth, height, bare, bare)
    partly_lost[0] += Int(1 < counts.pieces < uncoated.pieces)
    partly_lost[1] += Int(0 < counts.tunnels < uncoated.tunnels)
    partly_lost[2] += Int(0 < counts.cavities < uncoated.cavities)
  }

  // The coat has to take some of each count and leave some, for this to show anything.
  expect partly_lost.all(total => total >= 10)
}
