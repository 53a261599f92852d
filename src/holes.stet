// Finds the holes that can be seen straight through a solid, so that two solids' can be lined up.
// They're only hints for the search: no count depends on them.
import graph { UnionFind }
import math { pi }
import ./field { Field }
import ./geometry { Vec, up, vec }

pub data Hole { center: Vec, axis: Vec, radius: F64 }

// Looks along x, y, z and each part's axis. The widest hole comes first.
pub fn find(field: Field, spacing: F64) -> List<Hole> {
  var axes = List<Vec>()
  for axis in field.solid.parts.map(part => part.axis) + [vec(1, 0, 0), vec(0, 1, 0), up] {
    if axes.all(seen => seen.dot(axis).abs() < 0.99) { axes.push(axis) }
  }

  axes.flat_map(axis => seen_along(field, axis, spacing)).sorted_by(hole => -hole.radius)
}

// The rays that pass through one gap in a silhouette, and those that strike its rim. It's wide
// if a coat of one voxel would leave it open. Otherwise it's too fine for the grid, as in the
// counts.
data Gap {
  rays: Int = 0,
  starts: Vec = geometry.origin,
  rim_rays: Int = 0,
  rim_depths: F64 = 0,
  is_wide: Bool = false,
}

// Casts a square of parallel rays through the solid, and finds the gaps that its silhouette
// encloses.
fn seen_along(field: Field, axis: Vec, spacing: F64) -> List<Hole> {
  across = axis.unit_perpendicular() else panic("an axis has length 1")
  down = axis.cross(across)
  reach = field.bounds.size().length() / 2 + spacing
  side = ((2 * reach / spacing).to_int() else panic("the bounds are finite")) + 2
  corner = field.bounds.center() - (across + down + axis) * reach
  starts = List.filled_by(side * side, ray => {
    corner + (across * F64(ray % side) + down * F64(ray / side)) * spacing
  })

  depths = starts.map(start => middle_depth(field, start, axis, 2 * reach, spacing))

  var regions = UnionFind()
  for ray in 0..depths.size {
    for before in [ray - 1, ray - side] {
      if before >= 0 and depths[ray] is none and depths[before] is none {
        _ = regions.union(ray, before)
      }
    }
  }

  // The rays around the square's edge all miss, so they're in the same region as the first.
  var gaps = Map<Int, Gap>()
  for ray, start in starts {
    if depths[ray] is not none or regions.find(ray) == regions.find(0) { continue }
    edit gap = gaps.get_or_insert(regions.find(ray), Gap {})
    gap.rays += 1
    gap.starts += start
    neighbors = [ray - 1, ray + 1, ray - side, ray + side]
    if neighbors.all(beside => depths[beside] is none) { gap.is_wide = true }
    for beside in neighbors {
      depth = depths[beside] else continue
      gap.rim_rays += 1
      gap.rim_depths += depth
    }
  }

  gaps.retain((_, gap) => gap.is_wide)
  gaps.map((_, gap) => Hole {
    center: gap.starts / F64(gap.rays) + axis * (gap.rim_depths / F64(gap.rim_rays)),
    axis,
    radius: (F64(gap.rays) / pi).sqrt() * spacing,
  })
}

// Returns the depth halfway between where a ray first and last meets the solid, if it does.
fn middle_depth(field: Field, start: Vec, axis: Vec, length: F64, spacing: F64) -> F64? {
  // Beyond the bounds, rounding may have left a trace of a face that was carved away. The margin
  // lets in a hit on their very edge, and is too small to reach the square's outermost rays.
  within = field.bounds.expand(spacing / 2)
  var depth: F64 = 0, first: F64? = none, last: F64 = 0
  while depth < length {
    point = start + axis * depth
    clearance = field.solid.clearance(point)
    if clearance < 0 and within.contains_point(point) {
      if first is none { first = depth }
      last = depth
    }

    depth += max(clearance.abs(), spacing / 2)
  }

  ((try first) + last) / 2
}
