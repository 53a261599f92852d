// Finds a snug box around what carving leaves of one added part. The size of a voxel comes from it,
// so it mustn't reach out to anything that's gone, nor cut off a wall or a wire, however thin.
import ./faces { Face }
import ./geometry { Bounds, Vec, nowhere, vec }
import ./solids { Part }

// A cut removes whatever is behind all of its faces. It has only those that pass through the part,
// so with none it removes everything.
type Cut = List<Face>

// Two faces that are within `rounding` of each other are flush.
type Remnant { part: Part, cuts: List<Cut>, rounding: F64 }

// `later` has the parts that follow this one. The box is empty if they leave nothing of it.
pub fn bounds(part: Part, later: [Part]) -> Bounds {
  var box = part.bounds()
  carves = later.filter(other => other.action is :carve and other.bounds().intersects(box))
  if carves.is_empty() { return box }

  // Only a small piece may be left, such as a lens from a huge ball, and that needs a closer look.
  remnant = Remnant(part, carves)
  loop {
    before = longest_side(box)
    box = remnant.shrink(box)
    if box.is_empty() or longest_side(box) >= 0.8 * before { return box }
  }
}

fn longest_side(box: Bounds) -> F64 { box.size().max_abs_component() }

fn Remnant.new(part: Part, carves: [Part]) -> Remnant {
  var all = part.bounds()
  for carve in carves { all = all.union(carve.bounds()) }
  rounding = 8 * F64.epsilon() * all.low.abs().max(all.high.abs()).max_abs_component()

  var cuts = carves.map(carve => faces.of(carve).filter(face => face.overhang(part) > rounding))
  for one, carve in carves {
    for other in 0..one {
      if carve.bounds().expand(rounding).intersects(carves[other].bounds())
          and across_seam(cuts[one], cuts[other], rounding) is some(cut) {
        cuts.push(cut)
      }
    }
  }

  Remnant { part, cuts, rounding }
}

// If two cuts meet end to end, returns one that runs through both, and so has no seam.
fn across_seam(one: Cut, other: Cut, rounding: F64) -> Cut? {
  for end in one {
    for start in other {
      if end.gap_to(start) is some(gap) and gap <= rounding {
        return one.filter(face => face != end) + other.filter(face => face != start)
      }
    }
  }

  none
}

// Given a box that holds the remnant, returns one that's within about 1/128 of that size of it.
fn Remnant.shrink(self, box: Bounds) -> Bounds {
  slack = max(longest_side(box) / 128, 32 * @rounding)
  var kept = nowhere
  @enclose(box, slack, edit kept)
  geometry.overlap(box, kept.expand(slack))
}

// Grows `kept` to within `slack` of whatever of `cell` the remnant might reach. Cells get much
// smaller than that, since beyond a shallow rim the air is near to both of its faces.
fn Remnant.enclose(self, cell: Bounds, slack: F64, edit kept: Bounds) {
  if kept.expand(slack).contains_bounds(cell) or @misses(cell) { return }
  if longest_side(cell) <= slack / 16 {
    kept = kept.union(cell)
    return
  }

  size = cell.size()
  half = [vec(size.x / 2, 0, 0), vec(0, size.y / 2, 0), vec(0, 0, size.z / 2)][size.dominant_axis()]
  @enclose(Bounds { ..cell, high: cell.high - half }, slack, edit kept)
  @enclose(Bounds { ..cell, low: cell.low + half }, slack, edit kept)
}

fn Remnant.misses(self, cell: Bounds) -> Bool {
  (center, reach) = (cell.center(), cell.size().length() / 2)
  @part.distance(center) > reach
    or @cuts.any(cut => cut.all(face => face.distance(center) < -reach))
}
