// Solids and helpers that several modules' tests share.
//
// All the tests write scenes in one shorthand, in which a semicolon ends a line.
import random { Rng }
import ./alignment { Alignment }
import ./film { Frame }
import ./geometry { Vec, vec }
import ./morph { Morph }
import ./scene
import ./solids { Solid }
import ./timeline { Stage, straight }

pub const doughnut = "add ring radius 1 tube 0.45 axis y"
pub const cup = "add cylinder radius 1 height 2; carve cylinder at 0 0 0.2 radius 0.7 height 1.6"

pub const mug = "add cylinder radius 0.9 height 2; add ring at 1 0 0 radius 0.65 tube 0.2 axis y; "
  + "carve cylinder at 0 0 0.3 radius 0.6 height 2"

pub const ball = "add ball radius 1"

// Returns the scene file that the shorthand stands for.
pub fn scene_text(lines: Str) -> Text { lines.replace(";", "\n") }

// Returns a scene, in shorthand, whose solids have these parts and are named s0, s1 and so on.
pub fn numbered(parts: [Str]) -> Text {
  List.filled_by(parts.size, index => "solid s{index}; {parts[index]}").join("; ")
}

// Returns a vector's three numbers as a scene has them, exactly unless `places` rounds them.
pub fn words(v: Vec, places: Int? = none) -> Text {
  [v.x, v.y, v.z].map(n => if places is some(count) { n.to_fixed(count) } else { "{n}" }).join(" ")
}

// Each of its numbers is from 0 to 1.
pub fn random_vec(edit rng: Rng) -> Vec { vec(rng.float(), rng.float(), rng.float()) }

pub fn solid(parts: Str) -> Solid { scene.parse(scene_text(numbered([parts, ball])))[0] }

pub fn morph_of(parts: [Str], voxels: Int = 16) -> Morph {
  Morph(scene.parse(scene_text(numbered(parts))), voxels)
}

// Returns what each frame shows, in a morph of two solids.
pub fn stages_of(frames: Size) -> List<Stage> {
  between: List<Stage> = List.filled_by(frames - 2, at => :melting(straight(0), at + 1, frames - 1))
  [Stage.stop(:solid(0))] + between + [Stage.stop(:solid(1))]
}

// Returns a frame for each stage, with its own counts and no checked moments.
pub fn counted_frames(morph: Morph, stages: [Stage], alignment: Alignment) -> List<Frame> {
  stages.map(stage => Frame { stage, alignment, counts: morph.counts(stage, alignment) })
}
