// Finds a snug box around what carving leaves of one added part. The size of a voxel comes from it,
// so it mustn't reach out to anything that's gone, nor cut off a wall or a wire, however thin.
import ./faces { Face }
import ./geometry { Bounds, Vec, longest_side, nowhere, vec }
import ./solids { Part }

// Two faces that are within `rounding` of each other are flush.
type Remnant { part: Part, stacks: List<Stack>, rounding: F64 }

// Carves with parallel axes, any number of which may meet end to end. Places along `axis` are
// measured from `base`, and the cuts are in order of where they start.
type Stack { base: Vec, axis: Vec, cuts: List<Cut> = [] }

// One carve removes whatever is behind its curved side, from `start` to `end` along the axis. A
// face that doesn't pass through the part is left out, and so sets no limit.
type Cut { side: Face? = none, start: F64 = -F64.infinity(), end: F64 = F64.infinity() }

// `later` has the parts that follow this one. The box is empty if they leave nothing of it.
pub fn bounds(part: Part, later: [Part]) -> Bounds {
  var box = part.bounds()
  carves = later.filter(other => other.action is :carve and other.bounds().intersects(box))
  if carves.is_empty() { return box }

  // Only a small piece may be left, such as a lens from a huge ball, and that needs a closer look.
  remnant = Remnant(part, carves)
  loop {
    before = longest_side(box)
    box = remnant.shrink(box)
    if box.is_empty() or longest_side(box) >= 0.8 * before { return box }
  }
}

fn Remnant.new(part: Part, carves: [Part]) -> Remnant {
  var all = part.bounds()
  for carve in carves { all = all.union(carve.bounds()) }
  rounding = 8 * F64.epsilon() * all.low.abs().max(all.high.abs()).max_abs_component()

  var stacks = List<Stack>()
  for carve in carves {
    at = stacks.find_where(stack => is_parallel(stack.axis, carve.axis)) else stacks.size
    if at == stacks.size { stacks.push(Stack { base: part.center, axis: carve.axis }) }
    stacks[at].add(faces.of(carve).filter(face => face.overhang(part) > rounding), rounding)
  }

  Remnant { part, stacks, rounding }
}

fn is_parallel(one: Vec, other: Vec) -> Bool {
  min((one - other).length(), (one + other).length()) <= 4 * F64.epsilon()
}

// A cut ends late by `rounding`, so that it overlaps one that's flush with it.
fn Stack.add(edit self, carve: [Face], rounding: F64) {
  var cut = Cut {}
  for face in carve {
    match face {
      :plane(on, outward) if outward.dot(@axis) < 0 => cut.start = @along(on)
      :plane(on, _) => cut.end = @along(on) + rounding
      else => cut.side = face
    }
  }

  @cuts.insert(@cuts.partition_point(other => other.start <= cut.start), cut)
}

fn Stack.along(self, point: Vec) -> F64 { (point - @base).dot(@axis) }

// Whether the cuts that are wide enough for a ball leave no gap from one end of it to the other.
fn Stack.removes(self, center: Vec, radius: F64) -> Bool {
  middle = @along(center)
  var reached = middle - radius
  for cut in @cuts {
    if cut.start >= reached { break }
    if cut.end <= reached { continue }
    if cut.side is some(side) and side.distance(center) >= -radius { continue }
    reached = cut.end
    if reached > middle + radius { return true }
  }

  false
}

// Given a box that holds the remnant, returns one that's within about 1/128 of that size of it.
fn Remnant.shrink(self, box: Bounds) -> Bounds {
  slack = max(longest_side(box) / 128, 32 * @rounding)
  var kept = nowhere
  @enclose(box, slack, edit kept)
  geometry.overlap(box, kept.expand(slack))
}

// Grows `kept` to within `slack` of whatever of `cell` the remnant might reach. Cells get much
// smaller than that, since beyond a shallow rim the air is near to both of its faces.
fn Remnant.enclose(self, cell: Bounds, slack: F64, edit kept: Bounds) {
  if kept.expand(slack).contains_bounds(cell) or @misses(cell) { return }
  if longest_side(cell) <= slack / 16 {
    kept = kept.union(cell)
    return
  }

  size = cell.size()
  half = [vec(size.x / 2, 0, 0), vec(0, size.y / 2, 0), vec(0, 0, size.z / 2)][size.dominant_axis()]
  @enclose(Bounds { ..cell, high: cell.high - half }, slack, edit kept)
  @enclose(Bounds { ..cell, low: cell.low + half }, slack, edit kept)
}

fn Remnant.misses(self, cell: Bounds) -> Bool {
  (center, reach) = (cell.center(), cell.size().length() / 2)
  @part.distance(center) > reach or @stacks.any(stack => stack.removes(center, reach))
}
