// Solids that are built from balls, rings and cylinders, and their distance fields.
import shading { Rgb }
import ./geometry { Bounds, Vec, box_around, nowhere, origin, up, vec }
import ./remnant

pub type Form =
  | ball(radius: F64)
  | ring(radius: F64, tube: F64)  // a tube of radius `tube`, bent around a circle
  | cylinder(radius: F64, height: F64)

pub table Action {
  add
  carve
}

// `axis` has length 1. `line` is the scene's line that gave the part, or 0 if none did.
pub data Part { action: Action, form: Form, center: Vec = origin, axis: Vec = up, line: Size = 0 }

// The parts apply in order, so one that's added later can fill what was carved earlier.
pub data Solid { name: Text, color: Rgb, parts: List<Part> }

// Returns the distance to the part's surface, which is negative inside it.
pub fn Part.distance(self, point: Vec) -> F64 {
  offset = point - @center
  along = offset.dot(@axis)
  across = (offset - @axis * along).length()
  match @form {
    :ball(radius) => offset.length() - radius
    :ring(radius, tube) => hypotenuse(across - radius, along) - tube
    :cylinder(radius, height) => {
      past_side = across - radius
      past_end = along.abs() - height / 2
      if past_side > 0 and past_end > 0 {
        hypotenuse(past_side, past_end)
      } else {
        max(past_side, past_end)
      }
    }
  }
}

// This is quicker than F64.hypot, whose care about overflow isn't needed at a scene's sizes.
fn hypotenuse(a: F64, b: F64) -> F64 { (a * a + b * b).sqrt() }

pub fn Part.bounds(self) -> Bounds {
  // How far a circle of radius 1 around the axis reaches in x, y and z.
  circle = @axis.map(cosine => max(1 - cosine * cosine, 0).sqrt())
  box_around(@center, match @form {
    :ball(radius) => vec(radius, radius, radius)
    :ring(radius, tube) => circle * radius + vec(tube, tube, tube)
    :cylinder(radius, height) => circle * radius + @axis.abs() * (height / 2)
  })
}

// Returns a number that's negative exactly inside the solid. Its size is never more than the
// distance to the surface, but it's less near a face that another part has buried or carved away.
pub fn Solid.clearance(self, point: Vec) -> F64 {
  claim identical(result, clearance_of(@parts, point))

  var nearest = F64.infinity()
  for part in @parts {
    distance = part.distance(point)
    nearest = match part.action {
      :add => min(nearest, distance)
      :carve => max(nearest, -distance)
    }
  }

  nearest
}

spec fn clearance_of(parts: [Part], point: Vec) -> F64 {
  last = parts.last() else return F64.infinity()
  before = clearance_of(parts[..parts.size - 1], point)
  if last.action is :add {
    min(before, last.distance(point))
  } else {
    max(before, -last.distance(point))
  }
}

pub spec fn Solid.contains(self, other: Solid) -> Bool {
  every point: Vec {
    if clearance_of(other.parts, point) < 0 { clearance_of(@parts, point) < 0 }
  }
}

pub fn Solid.without_carve(self, at: Size) -> Solid {
  require at < @parts.size, @parts[at].action is :carve
  claim result.contains(self)

  parts = @parts[..at] + @parts[at + 1..]
  prove every point: Vec {
    if clearance_of(@parts, point) < 0 { clearance_of(parts, point) < 0 }
  } by {
    a_carve_adds_nothing(@parts, at, point)
  }

  Solid { ..self, parts }
}

proof fn a_carve_adds_nothing(parts: [Part], at: Int, point: Vec) {
  require 0 <= at < parts.size, parts[at].action is :carve

  spec others = parts[..at] + parts[at + 1..]
  claim clearance_of(parts, point).is_nan()
    or clearance_of(others, point) <= clearance_of(parts, point)

  last = parts.size - 1
  if at < last { a_carve_adds_nothing(parts[..last], at, point) }
}

// Returns a snug box that holds all of the solid. It may be empty if everything was carved away.
pub fn Solid.bounds(self) -> Bounds {
  var kept = nowhere
  for at, part in @parts {
    if part.action is :add and not kept.contains_bounds(part.bounds()) {
      kept = kept.union(remnant.bounds(part, @parts[at + 1..]))
    }
  }

  kept
}
