// Runs the whole program on random scenes whose faces are flush. Rounding can leave a trace of such
// a face where it was carved away, far from what's left of the solid.
import random { Rng }
import server/scenarios { read_file_bytes, run_command }
import ../geometry { Vec, vec }
import ../samples { numbered, random_vec, words }
import ./helpers { with_scene }

// Most of a part is carved away, and what's left has some bulk however the numbers fall.
fn remnant(center: Vec, edit rng: Rng) -> Text {
  axis = [vec(1, 0, 1), vec(1, 1, 1), vec(3, 0, 4), vec(1, -2, 2), vec(0, 0, 1)][rng.below(5)]
  along = axis.normalize_or_zero()
  aside = along.unit_perpendicular() else panic("an axis has length 1")
  (height, radius) = ([0.3, 0.5, 1][rng.below(3)], 2.5 + 3 * rng.float())
  here = "axis {words(axis)} at {words(center)}"

  // This reaches to within about 0.6 of the far rim of a disc of radius 2.
  beside = "axis {words(axis)} at {words(center + aside * (radius - 1.2 - 0.4 * rng.float()))}"
  crescent = "carve cylinder radius {radius} height {height} {beside}"
  above = "axis {words(axis)} at {words(center + along * height)}"
  match rng.below(4) {
    0 | 1 => "add cylinder radius 2 height {height} {here}; {crescent}"
    2 => "add ring radius {2 - height / 2} tube {height / 2} {here}; {crescent}"
    else => "add cylinder radius 2 height {3 * height} {above}; {crescent}; "
      + "carve cylinder radius 2 height {2 * height} axis {words(-axis)} "
      + "at {words(center + along * (1.5 * height))}"
  }
}

test "a scene with flush carves gets all of its frames and a verdict" with scenarios {
  set_time_limit(120s)
  var rng = random.new(each(0..80))
  center = random_vec(edit rng) * [0.0, 0, 3, 900_000][rng.below(4)]
  solids = [remnant(center, edit rng), "add ring radius 0.8 tube 0.35 at {words(center)}"]
  first = rng.below(2)
  lines = numbered([solids[first], solids[1 - first]])
  options = "--grid {20 + rng.below(20)} {["", "--halfway"][rng.below(2)]}"
  with_scene(lines, () => {
    ran = run_command("in out --size 64 --tilt 0 --frames 3 --tries 6 {options}")
    expect (ran.exit_code, ran.stderr) == (0, "")
    expect ran.stdout.contains("\nNot tear-free. ")
    expect read_file_bytes("out/frame-0002.ppm") is not none
  })
}
