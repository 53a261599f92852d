// How two solids are laid over each other while they blend.
//
// The first solid starts where it was supplied, and the second ends where it was supplied. In
// between, the pair glides, turns and grows as one body, so neither end of the morph is moved.
import extra/space { Mat3, Quat }
import ./geometry { Bounds, Vec, origin }

pub data Alignment {
  from: Vec = origin,  // This point of the first solid lies on
  to: Vec = origin,    // this point of the second.
  turn: Vec = origin,  // The pair turns about this vector, by its length in radians,
  growth: F64 = 1,     // and grows by this factor.
}

pub const as_supplied = Alignment {}

// Where one solid is at one moment: its `pivot` is at `position`, and it's turned and scaled there.
pub type Pose { pivot: Vec, position: Vec, turn_back: Mat3<F64>, pub readonly scale: F64 }

// Returns the poses of the first and second solids, when `share` of the blend is done.
pub fn Alignment.poses(self, share: F64) -> (Pose, Pose) {
  position = @from.mix(@to, share)
  (@pose(@from, position, share), @pose(@to, position, share - 1))
}

fn Alignment.pose(self, pivot: Vec, position: Vec, share: F64) -> Pose {
  turn_back = Mat3.from_quat(Quat.from_rotation_vector(@turn * -share))
  Pose { pivot, position, turn_back, scale: @growth.pow(share) }
}

// Returns the point of the supplied solid that's now at `point`.
pub fn Pose.undo(self, point: Vec) -> Vec {
  @pivot + @turn_back.apply(point - @position) * (1 / @scale)
}

// Returns a box around where `bounds` is now.
pub fn Pose.move_bounds(self, bounds: Bounds) -> Bounds {
  linear = @turn_back.transpose() * @scale
  space.Affine { linear, at: @position - linear.apply(@pivot) }.transform_bounds(bounds)
}
