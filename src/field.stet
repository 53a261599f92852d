// A solid's distance field, as it's used for blending.
//
// A solid's clearance remembers faces that aren't there, such as the top of the cylinder that was
// carved to make a mug. Blending that would grow a lid over the mug and report a cavity. So the
// distance to the real surface is measured on the grid, and used wherever it's clearly larger.
import ./distances { Distances }
import ./geometry { Bounds, Vec }
import ./solids { Solid }

pub type Field {
  pub readonly solid: Solid,
  pub readonly bounds: Bounds,
  pub readonly thickness: F64,  // No point is deeper inside than this.
  spacing: F64,
  measured: Distances,
}

// Returns none if no voxel is inside the solid.
pub fn Field.measure(take solid: Solid, bounds: Bounds, spacing: F64) -> Field? {
  claim if result is some(field) {
    identical(field.solid, old solid) and identical(field.bounds, bounds)
  }

  measured = try Distances.measure(bounds, spacing, point => solid.clearance(point))
  Field { solid, bounds, thickness: measured.greatest_depth() + spacing, spacing, measured }
}

// Returns the distance to the surface, negative inside. Its sign is exactly that of the solid's
// clearance, and outside it's never less than the distance to the bounds.
pub fn Field.distance(self, point: Vec) -> F64 { @distance_given(point, @solid.clearance(point)) }

// The same, for a caller that already has the solid's clearance at `point`.
pub fn Field.distance_given(self, point: Vec, clearance: F64) -> F64 {
  // The measurement may be a voxel out, so it never decides where the surface is. It's on the wrong
  // side altogether in a part or a gap that's too thin for the grid, and is then ignored.
  measured = @measured.signed_at(point)
  if clearance < 0 { return min(clearance, measured + @spacing) }
  max(max(clearance, measured - @spacing), (point - @bounds.closest_point(point)).length())
}
