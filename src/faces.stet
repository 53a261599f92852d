// The surfaces that enclose a part. A point is in the part if it's behind all of them.
//
// Sampling can't tell a carve that's flush with a part from one that leaves a very thin wall, but
// comparing their faces can.
import ./geometry { Vec }
import ./solids { Part }

pub type Face =
  | plane(point: Vec, outward: Vec)
  | sphere(center: Vec, radius: F64)
  | pipe(center: Vec, axis: Vec, radius: F64)  // a cylinder's side, with no ends
  | torus(center: Vec, axis: Vec, radius: F64, tube: F64)

pub fn of(part: Part) -> List<Face> {
  (center, axis) = (part.center, part.axis)
  match part.form {
    :ball(radius) => [:sphere(center, radius)]
    :ring(radius, tube) => [:torus(center, axis, radius, tube)]
    :cylinder(radius, height) => [
      :pipe(center, axis, radius),
      :plane(center + axis * (height / 2), axis),
      :plane(center - axis * (height / 2), -axis),
    ]
  }
}

// Returns the distance to the face, which is negative behind it.
pub fn Face.distance(self, point: Vec) -> F64 {
  match self {
    :plane(on, outward) => (point - on).dot(outward)
    :sphere(center, radius) => (point - center).length() - radius
    :pipe(center, axis, radius) => (point - center).cross(axis).length() - radius
    :torus(center, axis, radius, tube) => {
      offset = point - center
      (offset.cross(axis).length() - radius).hypot(offset.dot(axis)) - tube
    }
  }
}

// Returns how far the part sticks out through the face. That's never understated, and it's exact
// for a part that could lie flush with the face.
pub fn Face.overhang(self, part: Part) -> F64 {
  // Every part lies within a cylinder of this radius and half height, with padding all around it.
  (radius, half_height, padding) = match part.form {
    :ball(radius) => (F64(0), F64(0), radius)
    :ring(radius, tube) => (radius, F64(0), tube)
    :cylinder(radius, height) => (radius, height / 2, F64(0))
  }

  at_center = @distance(part.center)
  padding + match self {
    :plane(_, outward) => {
      (sine, cosine) = (part.axis.cross(outward).length(), part.axis.dot(outward).abs())
      at_center + radius * sine + half_height * cosine
    }
    :sphere(center, size) => {
      offset = part.center - center
      across = offset.cross(part.axis).length() + radius
      across.hypot(offset.dot(part.axis).abs() + half_height) - size
    }
    :pipe(_, axis, _) => at_center + radius + half_height * part.axis.cross(axis).length()
    :torus(center, axis, size, tube) if part.form is :ring(_, _) => {
      tilt = min((part.axis - axis).length(), (part.axis + axis).length())
      (part.center - center).length() + (radius - size).abs() + radius * tilt - tube
    }
    :torus(_, _, _, _) => at_center + radius.hypot(half_height)
  }
}
