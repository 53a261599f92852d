// Short names for the library's geometry, which is all in F64 here. The z axis points up.
import vectors
import extra/space

pub type Vec = vectors.Vec3<F64>
pub type Bounds = space.Bounds<F64>

pub fn vec(x: F64, y: F64, z: F64) -> Vec { vectors.vec3(x, y, z) }

pub const origin: Vec = vec(0, 0, 0)
pub const up: Vec = vec(0, 0, 1)
pub const nowhere: Bounds = space.Bounds.empty<F64>()

pub fn box_around(center: Vec, reach: Vec) -> Bounds {
  Bounds { low: center - reach, high: center + reach }
}

pub fn longest_side(box: Bounds) -> F64 { box.size().max_abs_component() }

// Returns what's in both boxes, which may be empty.
pub fn overlap(a: Bounds, b: Bounds) -> Bounds {
  both = Bounds { low: a.low.max(b.low), high: a.high.min(b.high) }
  if both.low.min(both.high) == both.low { both } else { nowhere }
}
