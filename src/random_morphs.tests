// Draws morphs at random, with parts of all proportions, and finds points of their shapes without
// using any of the program's bounds.
import math { pi }
import random { Rng }
import shading
import extra/space { Quat }
import ./alignment { Alignment }
import ./film { Frame }
import ./geometry { Vec, origin, up }
import ./morph { Morph, Shape }
import ./samples { random_vec }
import ./solids { Form, Part, Solid }
import ./timeline { Stage, straight }

// There's a frame for each of two solids, and two blends between them.
pub data Trial { morph: Morph, frames: List<Frame> }

fn between(edit rng: Rng, low: F64, high: F64) -> F64 { low + (high - low) * rng.float() }

fn scatter(edit rng: Rng) -> Vec { random_vec(edit rng) * 2 - 1 }
fn direction(edit rng: Rng) -> Vec { scatter(edit rng).normalize() else up }

// A part that's added may be a wire, a sheet or a speck that has no voxel's center in it.
fn random_part(edit rng: Rng, near: Vec) -> Part {
  (long, thin) = (between(edit rng, 0.4, 1.6), between(edit rng, -5, -0.5).exp())
  forms: List<Form> = [
    :ball(long / 2),
    :ball(thin),
    :ring(long, thin),
    :cylinder(long, thin),
    :cylinder(thin, 3 * long),
  ]
  Part {
    action: if rng.below(4) == 0 { :carve } else { :add },
    form: forms[rng.below(forms.size)],
    center: near + scatter(edit rng) * 1.5,
    axis: if rng.below(3) == 0 { up } else { direction(edit rng) },
  }
}

// The last part is too thick to slip between the voxels, so the solid is never refused.
fn random_solid(edit rng: Rng, near: Vec) -> Solid {
  var parts = List<Part>()
  for _ in 0..rng.below(4) { parts.push(random_part(edit rng, near)) }
  forms: List<Form> = [:ball(0.8), :ring(1, 0.7), :cylinder(0.7, 2)]
  parts.push(Part {
    action: :add,
    form: forms[rng.below(3)],
    center: near,
    axis: direction(edit rng),
  })

  Solid { name: "random", color: shading.srgb(0x4f9fd8), parts }
}

// Returns the copy of a solid that the alignment lays it exactly on.
fn carried(solid: Solid, by: Alignment) -> Solid {
  (turn, growth) = (Quat.from_rotation_vector(by.turn), by.growth)
  parts = solid.parts.map(part => Part {
    action: part.action,
    form: match part.form {
      :ball(radius) => :ball(radius * growth)
      :ring(radius, tube) => :ring(radius * growth, tube * growth)
      :cylinder(radius, height) => :cylinder(radius * growth, height * growth)
    },
    center: by.to + turn.rotate(part.center - by.from) * growth,
    axis: turn.rotate(part.axis),
  })

  Solid { ..solid, parts }
}

// In half of the morphs a solid melts into a copy of itself, so that its thin parts last
// throughout.
pub fn trial(seed: Int) -> Trial {
  var rng = random.new(seed)
  near = if rng.below(4) == 0 { scatter(edit rng) * 900_000 } else { origin }
  alignment = Alignment {
    from: near + scatter(edit rng),
    to: near + scatter(edit rng) * 2,
    turn: direction(edit rng) * between(edit rng, 0, pi),
    growth: 2.0.pow(between(edit rng, -1, 1)),
  }

  first = random_solid(edit rng, near)
  last = if seed % 2 == 0 {
    carried(first, alignment)
  } else {
    random_solid(edit rng, alignment.to)
  }

  morph = Morph([first, last], 14) catch _ { panic("each solid has a thick part") }
  stages: List<Stage> = [
    :stop(:solid(0)),
    :melting(straight(0), 1 + rng.below(8), 16),
    :melting(straight(0), 8 + rng.below(8), 16),
    :stop(:solid(1)),
  ]
  frames = samples.counted_frames(morph, stages, alignment)
  Trial { morph, frames }
}

pub fn Trial.shape(self, frame: Frame) -> Shape { @morph.shape(frame.stage, frame.alignment) }

// Returns a point of the part that's just under its surface. For a cylinder, it's at a rim.
pub fn point_on(part: Part, edit rng: Rng) -> Vec {
  outward = direction(edit rng)
  radial = part.axis.cross(outward).normalize() else origin
  part.center + match part.form {
    :ball(radius) => outward * (0.999 * radius)
    :ring(radius, tube) => radial * radius + outward * (0.999 * tube)
    :cylinder(radius, height) =>
      (radial * radius + part.axis * (height / 2).copysign(outward.z)) * 0.999
  }
}

// Returns points that are in a frame's shape, as far out as they can be found. They're tried on the
// surface of each part of either solid, and on the way from there to the solid's thick part.
pub fn Trial.points_in(self, frame: Frame) -> List<Vec> {
  time = match frame.stage {
    :stop(:solid(index) | :filled(index)) => F64(index)
    :melting(_, done, parts) => F64(done) / F64(parts)
  }

  (first, last) = frame.alignment.poses(time * time * (3 - 2 * time))
  shape = @shape(frame)
  var rng = random.new(0), found = List<Vec>()
  for index, pose in [first, last] {
    parts = @morph.fields[index].solid.parts
    for part in parts {
      for _ in 0..60 {
        (outer, inner) = (point_on(part, edit rng), parts[parts.size - 1].center)
        for step in 0..16 {
          supplied = outer.mix(inner, F64(step) / 16)
          point = pose.move_bounds(geometry.box_around(supplied, origin)).center()
          if shape.distance(point) < 0 {
            found.push(point)
            break
          }
        }
      }
    }
  }

  found
}
