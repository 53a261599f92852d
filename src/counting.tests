// Draws solids whose true counts are known, in all proportions and at all angles to the grid. Each
// has to get those counts wherever it's counted: as supplied, in a blend and in the closer look.
import random
import ./alignment { Alignment }
import ./doubts
import ./film { Film }
import ./geometry { Vec }
import ./samples { random_vec, words }
import ./topology { Counts }

table Kind | pieces: Size | tunnels: Size | cavities: Size {
  // The solid tapers to nothing.
  bowl     | 1            | 0             | 0
  teacup   | 1            | 1             | 0
  bead     | 1            | 1             | 0
  bubble   | 1            | 0             | 1  // Its wall thins to a fraction of a voxel.

  // The air does.
  snowman  | 1            | 0             | 0
  rattle   | 1            | 0             | 1
  egg_cup  | 1            | 0             | 0

  // A feature is as small as has to count: air that's four voxels wide, or solid that's two thick.
  pinhole  | 1            | 1             | 0
  slit     | 2            | 0             | 0
  pocket   | 1            | 0             | 1
  pea      | 2            | 0             | 0
  wire     | 1            | 1             | 0
  shell    | 1            | 0             | 1
}

fn placed(center: Vec) -> Text { "at {words(center, places: 6)}" }
fn aimed(axis: Vec) -> Text { "axis {words(axis, places: 6)}" }

// Returns the parts of a solid about `center`, whose own axis is `axis`. `share` is from 0 to 1.
fn parts_of(kind: Kind, center: Vec, axis: Vec, share: F64, voxel: F64) -> Text {
  side = axis.unit_perpendicular() else panic("an axis has length 1")
  at = placed(center)
  ball = "add ball radius 1 {at}"
  along = "{at} {aimed(axis)}"

  // The rim of a bowl is from 5 to 40 degrees.
  hollow = 0.95 - 0.25 * share
  bowl = "carve ball radius {hollow} {placed(center + axis * (0.1 + 0.5 * share))}"
  match kind {
    :bowl => "{ball}; {bowl}"
    :teacup => {
      place = "{placed(center + side - axis * 0.15)} {aimed(axis.cross(side))}"
      "{ball}; add ring radius 0.5 tube 0.1 {place}; {bowl}"
    }
    :bead => "{ball}; carve cylinder radius {0.6 + 0.37 * share} height 3 {along}"
    :bubble => {
      "{ball}; carve ball radius {hollow} {placed(center + axis * (1 - hollow - voxel / 8))}"
    }
    :snowman => "{ball}; add ball radius 1 {placed(center + axis * (1.9 + 0.1 * share))}"
    :rattle => {
      inner = "add ball radius 0.6 {placed(center + axis * (0.2 + 0.1 * share))}"
      "{ball}; carve ball radius 0.8 {at}; {inner}"
    }
    :egg_cup =>
      "{ball}; {bowl}; add ball radius 0.6 {placed(center - axis * (0.26 - 0.75 * share))}"
    :pinhole => "{ball}; {bowl}; carve cylinder radius {2 * voxel} height 3 {along}"
    :slit => "{ball}; carve cylinder radius 2 height {4 * voxel} {along}"
    :pocket => "{ball}; carve ball radius {2 * voxel} {placed(center + axis * (share / 2))}"
    :pea => "{ball}; {bowl}; add ball radius {voxel} {placed(center + axis * 0.4)}"
    :wire => "add ring radius {1 - voxel} tube {voxel} {along}"
    :shell => "{ball}; carve ball radius {1 - 2 * voxel} {at}"
  }
}

test "solids get their true counts, supplied or blended, and raise no doubt" {
  set_time_limit(120s)
  kind = each(Kind.all)
  truth = Counts { pieces: kind.pieces, tunnels: kind.tunnels, cavities: kind.cavities }
  var rng = random.new(Int(kind))
  for round in 0..8 {
    // A wall that lies along the grid's planes is the hardest to see, so some axes are upright.
    slant = random_vec(edit rng) - 0.5
    axis = if round % 4 == 0 { geometry.up } else { slant.normalize() else geometry.up }
    (share, voxels) = (rng.float(), 32 + rng.below(9))
    (from, to) = (slant * 3, slant * -2)
    parts = [from, to].map(center => parts_of(kind, center, axis, share, 2 / F64(voxels)))
    morph = samples.morph_of([parts[0], parts[1]], voxels)

    // The solid glides across the grid, so every frame is the same solid in a new place.
    alignment = Alignment { from, to }
    frames = samples.counted_frames(morph, samples.stages_of(4), alignment)
    for frame in frames { expect (parts[0], frame.counts) == (parts[0], truth) }
    expect doubts.find(morph, Film { legs: [], frames }).is_empty()
  }
}
