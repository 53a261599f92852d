// Blends a scene's distance fields into frames, and counts each frame on the grid.
import parallel
import shading { Rgb }
import ./alignment { Alignment, Pose }
import ./field { Field }
import ./filling { Filled }
import ./geometry { Bounds, Vec }
import ./grid { Grid, VoxelRow }
import ./scene { Solids }
import ./solids { Solid }
import ./timeline { Ends, Stage, Stop }
import ./topology { Counts }

// The scene's solids, and each one's filled form if it has been given one. They're all measured
// with one size of voxel.
pub type Morph {
  pub readonly fields: List<Field>,
  pub readonly filled: List<Filled?>,
  pub readonly spacing: F64,
}

pub data EmptySolid { name: Text }

// `voxels` is how many lie along the longest side of the largest solid.
pub fn Morph.new(solids: Solids, voxels: Int) -> Morph {
  claim if succeeds {
    result.fields.size == solids.size
      and every index, solid in solids { identical(result.fields[index].solid, solid) }
  }

  claim if succeeds {
    result.filled.size == solids.size and result.filled.all(form => form is none)
  }

  bounds = solids.map(solid => solid.bounds())
  var longest: F64 = 0
  for box in bounds {
    if not box.is_empty() { longest = max(longest, geometry.longest_side(box)) }
  }

  spacing = longest / F64(voxels)
  fields = parallel.filled_by(solids.size, index => {
    solid = solids[index]
    Field.measure(solid, bounds[index], spacing) else fail EmptySolid { name: solid.name }
  })

  Morph { fields, filled: List.filled(solids.size, none), spacing }
}

pub fn Morph.add_filled_forms(edit self) {
  // The supplied solids and the voxel stay as they are.
  claim identical(self, Morph { ..old self, filled: @filled })
  claim @filled.size == @fields.size
  claim every index, filled in @filled {
    if filled is some(form) { form.fills(@fields[index], @spacing) }
  }

  @filled = parallel.map(@fields, field => filling.fill(field, @spacing))
}

// The shape in one frame. Its `distance` defines it, and it's counted and drawn by its `clearance`.
pub type Shape = unblended(solid: read Solid, bounds: Bounds) | blended(Blend)

// `share` runs from 0, for all of `from`, to 1.
pub type Blend { from: Posed, to: Posed, share: F64 }

type Posed { field: read Field, pose: Pose }

// This is in the supplied solid's own scale.
fn Posed.distance(self, point: Vec) -> F64 { @field.distance(@pose.undo(point)) }

fn Posed.bounds(self) -> Bounds { @pose.move_bounds(@field.bounds) }
fn Posed.thickness(self) -> F64 { @field.thickness * @pose.scale }

pub fn Morph.field(self, stop: Stop) -> read Field {
  claim if stop is :solid(index) { identical(result, @fields[index]) }
  claim if stop is :filled(index) {
    @filled[index] is some(form) and identical(result, form.field)
  }

  match stop {
    :solid(index) => @fields[index]
    :filled(index) => {
      some(form) = @filled[index] else panic("only a filled form that exists is a stop")
      form.field
    }
  }
}

// `alignment` is that of the stage's stretch. It has no effect on a stop.
pub fn Morph.shape(self, stage: Stage, alignment: Alignment) -> Shape {
  claim if stage is :stop(:solid(index)) { result.is_just(@fields[index]) }
  claim if stage is :stop(:filled(index)) {
    @filled[index] is some(form) and result.is_just(form.field)
  }

  claim if stage is :melting(ends, _, _) {
    result is :blended(blend)
      and identical(blend.from.field, @field(ends.from))
      and identical(blend.to.field, @field(ends.to))
  }

  match stage {
    :stop(stop) => Shape.of(@field(stop))
    :melting(ends, done, parts) => {
      share = ease(F64(done) / F64(parts))
      (from_pose, to_pose) = alignment.poses(share)
      from = Posed { field: @field(ends.from), pose: from_pose }
      :blended(Blend { from, to: Posed { field: @field(ends.to), pose: to_pose }, share })
    }
  }
}

pub fn Shape.of(field: Field) -> Shape { :unblended(field.solid, field.bounds) }

spec fn Shape.is_just(self, field: Field) -> Bool {
  self is :unblended(solid, bounds)
    and identical(solid, field.solid)
    and identical(bounds, field.bounds)
}

// Thin walls come and go near the ends of a blend, so it moves slowly there.
fn ease(time: F64) -> F64 { time * time * (3 - 2 * time) }

// Returns a number that's negative inside the shape, and is roughly the distance to its surface.
pub fn Shape.distance(self, point: Vec) -> F64 {
  claim if self is :unblended(solid, _) { identical(result, solid.clearance(point)) }

  match self {
    :unblended(solid, _) => solid.clearance(point)
    :blended(blend) => blend.mix(blend.from.distance(point), blend.to.distance(point))
  }
}

// Returns a number that's negative just where `distance` is, but never overlooks a thin wall.
pub fn Shape.clearance(self, point: Vec) -> F64 {
  claim if self is :unblended(solid, _) { identical(result, solid.clearance(point)) }

  match self {
    :unblended(solid, _) => solid.clearance(point)
    :blended(blend) => blend.clearance(point)
  }
}

fn Blend.clearance(self, point: Vec) -> F64 {
  (in_from, in_to) = (@from.pose.undo(point), @to.pose.undo(point))
  (from, to) = (@from.field.solid.clearance(in_from), @to.field.solid.clearance(in_to))

  // A blend has all that's in both solids, and nothing that's in neither.
  if (from < 0) == (to < 0) { return @mix(from, to) }

  // A field jumps at a wall that was too thin to measure, so it says nothing of what lies beyond
  // the surface of the solid that the point is outside.
  distance = @mix(@from.field.distance_given(in_from, from), @to.field.distance_given(in_to, to))
  min(distance, max(from * @from.pose.scale, to * @to.pose.scale))
}

// Blends two lengths, each of which is in its own solid's scale.
fn Blend.mix(self, from: F64, to: F64) -> F64 {
  (1 - @share) * (from * @from.pose.scale) + @share * (to * @to.pose.scale)
}

pub fn Shape.color(self) -> Rgb {
  match self {
    :unblended(solid, _) => solid.color
    :blended(blend) =>
      blend.from.field.solid.color.mix(blend.to.field.solid.color, F32(blend.share))
  }
}

// Returns a box that holds all of the shape.
pub fn Shape.bounds(self) -> Bounds {
  match self {
    :unblended(_, bounds) => bounds
    :blended(blend) => blend.bounds()
  }
}

// A point of a blend is inside one of the solids, and deep enough to outweigh its distance from the
// other. So the box stays small even if the solids are far apart.
fn Blend.bounds(self) -> Bounds {
  odds = @share / (1 - @share)
  near_from = @from.bounds().expand(@to.thickness() * odds)
  near_to = @to.bounds().expand(@from.thickness() / odds)
  either = @from.bounds().union(@to.bounds())
  geometry.overlap(either, geometry.overlap(near_from, near_to))
}

// The one rule by which every shape is counted, on voxels that are `spacing` wide.
pub fn Shape.counts(self, spacing: F64) -> Counts {
  Grid.covering(@bounds(), spacing).counts(point => @clearance(point))
}

pub fn Morph.counts(self, stage: Stage, alignment: Alignment) -> Counts {
  // The search's and the film's claims use this, and the pictures are drawn from that shape.
  claim result == @shape(stage, alignment).counts(@spacing)

  @shape(stage, alignment).counts(@spacing)
}

// Whether a stretch would start and end on the very same voxels.
pub fn Morph.has_same_voxels(self, ends: Ends) -> Bool { @voxels(ends.from) == @voxels(ends.to) }

fn Morph.voxels(self, stop: Stop) -> List<VoxelRow> {
  shape = Shape.of(@field(stop))
  Grid.covering(shape.bounds(), @spacing).solid_rows(point => shape.clearance(point))
}
