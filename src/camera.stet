// One view for all the frames. Its rays are parallel, so sizes can be compared across a picture.
import parallel
import ./film { Frame }
import ./geometry { Bounds, Vec, nowhere, vec }
import ./grid { Grid }
import ./morph { Morph, Shape }

pub type Turn = Int where -360 <= it <= 360
pub type Tilt = Int where -90 <= it <= 90

// These three have length 1, and are at right angles.
pub data View { right: Vec, up: Vec, forward: Vec }

// With no turn or tilt, the view is along y, and x is to the right. Both are in degrees.
pub fn View.new(turn: Turn, tilt: Tilt) -> View {
  (around, above) = (F64(turn).to_radians(), F64(tilt).to_radians())
  right = vec(around.cos(), around.sin(), 0)
  forward = geometry.up.cross(right) * above.cos() - geometry.up * above.sin()
  View { right, up: right.cross(forward), forward }
}

fn View.project(self, point: Vec) -> Vec {
  vec(point.dot(@right), point.dot(@up), point.dot(@forward))
}

// `center` is in the middle of the picture, which is `span` wide. `floor` is a height.
pub data Camera { view: View, center: Vec, span: F64, floor: F64 }

// How much of the picture's width and height the shapes may fill. The rest is for the caption.
const filled_width: F64 = 0.86
const filled_height: F64 = 0.68

// Returns a camera that has all of every frame in its picture.
pub fn Camera.fit(morph: Morph, frames: [Frame], view: View) -> Camera {
  var seen = nowhere, floor = F64.infinity()
  for (box, lowest) in parallel.map(film.shots(frames), shot => {
    frame = frames[shot.first]
    extent(morph.shape(frame.stage, frame.alignment), morph.spacing, view)
  }) {
    seen = seen.union(box)
    floor = min(floor, lowest)
  }

  span = max(seen.size().x / filled_width, seen.size().y / filled_height)
  middle = seen.center()
  center = view.right * middle.x + view.up * (middle.y - 0.04 * span) + view.forward * middle.z
  Camera { view, center, span, floor }
}

// Returns the box around a shape as the view sees it, and the height of its lowest point. Voxels
// that are near it count too, so that a part too thin to have any is still in the picture.
fn extent(shape: Shape, spacing: F64, view: View) -> (Bounds, F64) {
  grid = Grid.covering(shape.bounds(), spacing)
  var seen = nowhere, lowest = F64.infinity()
  for at in 0..grid.size() {
    point = grid.point_at(at)
    if shape.clearance(point) < spacing {
      seen = seen.expand_to_point(view.project(point))
      lowest = min(lowest, point.z)
    }
  }

  (seen.expand(spacing), lowest - spacing)
}

// Returns a point on the ray for a place in the picture, from (0, 0) at its top left to (1, 1).
pub fn Camera.point(self, x: F64, y: F64) -> Vec {
  @center + (@view.right * (x - 0.5) + @view.up * (0.5 - y)) * @span
}
