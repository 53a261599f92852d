// A coat is a layer of voxels around the solid ones, which covers whatever is too fine for the
// grid. This counts the passages that it shuts, so that topology.stet can tell which tunnels
// outlast it.
import bitset { BitSet }

pub type Fill = air | coat | solid

// A link joins two voxels that share a face. It's named by 3 * the lower one's index + its axis.
type Link = Size

fn link(lower: Int, axis: Int) -> Link { 3 * lower + axis }

// `open` has the links that may yet turn out to complete a passage.
type Maze { cells: [Fill], strides: [Int; 3], open: BitSet }

// A passage is a path through the coat from air to air, or a loop within it, that the solid keeps
// from being pulled out into the air or shrunk to nothing. Returns how many independent ones there
// are, which is the first Betti number of all that isn't solid, relative to the air.
//
// `cells` has a layer of air all around it, and steps by `strides` for a voxel in x, y and z.
pub fn count_passages(cells: [Fill], strides: [Int; 3]) -> Size {
  var maze = Maze { cells, strides, open: BitSet() }
  var links = maze.links_beyond_a_forest()
  maze.open = BitSet.of(links)

  // A path can slide across any square of four voxels that aren't solid. That settles nearly every
  // link one at a time, and leaves just a few that have to be solved together.
  loop {
    before = links.size
    links.retain(side => not maze.close_if_slack(side))
    if links.size == before { break }
  }

  var squares = List<Set<Link>>()
  for side in links {
    for turn in 0..4 {
      others = maze.other_sides(side, turn) else continue
      squares.push(Set.of([side] + others.filter(other => maze.open.has(other))))
    }
  }

  links.size - rank(squares)
}

// Returns the six voxels that share a face with this one, and the link to each.
fn Maze.neighbors(self, at: Int) -> [(Int, Link); 6] {
  [x, y, z] = @strides
  [
    (at - x, link(at - x, 0)),
    (at + x, link(at, 0)),
    (at - y, link(at - y, 1)),
    (at + y, link(at, 1)),
    (at - z, link(at - z, 2)),
    (at + z, link(at, 2)),
  ]
}

// Reaches each voxel of the coat by one link, from the air wherever it can. Returns the coat's
// other links, since each of those completes a path or a loop.
fn Maze.links_beyond_a_forest(self) -> List<Link> {
  var coat = List<Int>(), queue = List<Int>(), reached = BitSet(), seen = BitSet()
  for at, fill in @cells {
    if fill is not :coat { continue }
    coat.push(at)
    (_, way_in) = @neighbors(at).first_where(((next, _)) => @cells[next] is :air) else continue
    seen.add(way_in)
    reached.add(at)
    queue.push(at)
  }

  var others = List<Link>(), done = 0
  loop {
    if done == queue.size {
      // Some coat may be sealed off from the air.
      root = coat.pop() else break
      if not reached.add(root) { continue }
      queue.push(root)
    }

    for (next, way) in @neighbors(queue[done]) {
      if @cells[next] is :solid or not seen.add(way) { continue }
      if @cells[next] is :coat and reached.add(next) { queue.push(next) } else { others.push(way) }
    }

    done += 1
  }

  others
}

// Four squares lie around a link. Returns the other sides of one, unless a corner is solid.
fn Maze.other_sides(self, side: Link, turn: Int) -> [Link; 3]? {
  (low, along) = (side / 3, side % 3)
  high = low + @strides[along]
  across = (along + 1 + turn / 2) % 3
  step = if turn % 2 == 0 { @strides[across] } else { -@strides[across] }
  if @cells[low + step] is :solid or @cells[high + step] is :solid { return none }
  [
    link(low + step, along),
    link(min(low, low + step), across),
    link(min(high, high + step), across),
  ]
}

// Closes a link if it's the only open side of some square, and returns whether it did.
fn Maze.close_if_slack(edit self, side: Link) -> Bool {
  for turn in 0..4 {
    if @other_sides(side, turn) is some(others) and others.all(other => not @open.has(other)) {
      @open.remove(side)
      return true
    }
  }

  false
}

// Returns how many of the squares are independent, by Gaussian elimination modulo 2.
fn rank(take squares: List<Set<Link>>) -> Size {
  var pivots = Map<Link, Set<Link>>()
  for square in take squares {
    var sides = square
    while sides.keys().max() is some(highest) {
      pivot = pivots.get(highest) else {
        pivots[highest] = sides
        break
      }

      for side in pivot {
        if not sides.swap_remove(side) { sides.add(side) }
      }
    }
  }

  pivots.size
}
