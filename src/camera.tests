import math { pi }
import ./alignment { Alignment }
import ./random_morphs
import ./samples

// Whether a point is above the floor, and in the picture between the frame's number and its counts.
fn Camera.shows(self, point: Vec) -> Bool {
  corner = @point(0, 0)
  across = (point - corner).dot(@view.right) / @span
  down = (corner - point).dot(@view.up) / @span
  0.05 < across < 0.95 and 0.07 < down < 0.87 and point.z > @floor
}

test "the picture holds all of every frame of a random morph, from any side" {
  // 2054 has a thin part that was once left out.
  seed = each(2000..2300)
  trial = random_morphs.trial(seed)
  camera = Camera.fit(trial.morph, trial.frames, View(seed * 47 % 721 - 360, seed * 29 % 181 - 90))
  for frame in trial.frames {
    for point in trial.points_in(frame) { expect camera.shows(point) }
  }
}

test "a wire that's too thin to have a voxel stays in the picture as it swings round" {
  wire = "add cylinder radius 0.005 height 6 axis x at"
  morph = samples.morph_of(["{samples.ball}; {wire} 3 0 0", "{samples.ball}; {wire} -3 0 0"])
  alignment = Alignment { turn: vec(0, -pi, 0) }
  stages = samples.stages_of(3)
  frames = samples.counted_frames(morph, stages, alignment)

  tip = vec(0, 0, 5.9)
  expect morph.shape(stages[1], alignment).distance(tip) < 0
  expect Camera.fit(morph, frames, View(90, 0)).shows(tip)
}

test "turning takes the camera around to the right, and tilting has it look down" {
  (turn, tilt, right, forward) = each(
    (0, 0, vec(1, 0, 0), vec(0, 1, 0)),
    (90, 0, vec(0, 1, 0), vec(-1, 0, 0)),
    (0, 90, vec(1, 0, 0), vec(0, 0, -1)),
  )

  view = View(turn, tilt)
  expect (view.right - right).length() < 1e-12 and (view.forward - forward).length() < 1e-12
}
