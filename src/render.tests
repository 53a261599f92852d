import ./alignment { Alignment }
import ./camera { View }
import ./film
import ./morph { Morph }
import ./random_morphs
import ./samples { ball, cup, doughnut, morph_of }
import ./timeline { straight }

const side: Side = 64

// From level, the floor is hidden, so whatever isn't the backdrop is the shape.
fn level_camera(morph: Morph) -> Camera {
  Camera.fit(morph, film.plan(morph, 2, 1).frames, View(0, 0))
}

fn is_backdrop(color: Rgb) -> Bool {
  change = color - backdrop
  change.r.abs() + change.g.abs() + change.b.abs() < 1e-4
}

test "the first and last pictures have the supplied outlines, whatever the alignment" {
  morph = morph_of([doughnut, "add ball at 1 0 0.5 radius 0.8"])
  camera = level_camera(morph)
  twisted = Alignment { from: vec(1, 2, 3), turn: vec(1, 0, 1), growth: 2 }
  first = draw(morph.shape(:stop(:solid(0)), twisted), camera, side)
  last = draw(morph.shape(:stop(:solid(1)), twisted), camera, side)

  // Only a pixel that the outline passes through may go either way.
  pixel = camera.span / 64
  for at in 0..side * side {
    point = camera.point((F64(at % side) + 0.5) / 64, (F64(at / side) + 0.5) / 64)
    from_ring = (point.x.hypot(point.z) - 1).abs() - 0.45
    from_ball = (point.x - 1).hypot(point.z - 0.5) - 0.8
    if from_ring.abs() > pixel { expect is_backdrop(first.pixels[at]) == (from_ring > 0) }
    if from_ball.abs() > pixel { expect is_backdrop(last.pixels[at]) == (from_ball > 0) }
  }
}

test "a face that was carved away isn't drawn" {
  morph = morph_of([
    "add cylinder radius 1 height 1 axis y; carve cylinder radius 0.5 height 1 axis y",
    ball,
  ])
  camera = Camera { ..level_camera(morph), center: geometry.origin }
  picture = draw(morph.shape(:stop(:solid(0)), alignment.as_supplied), camera, side)
  expect is_backdrop(picture.pixels[32 * side + 32])
}

test "a ball is lit from the upper left" {
  morph = morph_of([ball, ball])
  picture = draw(morph.shape(:stop(:solid(0)), alignment.as_supplied), level_camera(morph), side)
  expect picture.pixels[22 * side + 24].r > 1.5 * picture.pixels[38 * side + 40].r
}

test "no frame touches the edge of its picture, from any side" {
  morph = morph_of([cup, "add ring at 3 0 2 radius 1 tube 0.4"], 10)
  frames = film.plan(morph, 3, 8).frames
  camera = Camera.fit(morph, frames, View(each(0, 130), each(-90, -20)))
  for frame in frames {
    pixels = draw(morph.shape(frame.stage, frame.alignment), camera, side).pixels
    expect not pixels.all(is_backdrop)
    for k in 0..side {
      expect [k, k * side, k * side + 63, 63 * side + k].all(at => is_backdrop(pixels[at]))
    }
  }
}

test "a shape that has vanished leaves only the backdrop" {
  morph = morph_of([ball, "add ball radius 1 at 9 0 0"])
  shape = morph.shape(:melting(straight(0), 1, 2), alignment.as_supplied)
  expect draw(shape, level_camera(morph), side).pixels.all(is_backdrop)
}

test "a brim that's too thin to have a voxel is drawn whole, supplied or blended" {
  // It faces the camera, and a pixel is about 0.06 wide.
  brim = "add cylinder radius 1 height {each(0.05, 0.005)} axis y"
  morph = morph_of(["add ball radius 0.3; {brim}", "add ball radius 0.4; {brim}"])
  camera = level_camera(morph)
  shape = morph.shape(each(samples.stages_of(4)), alignment.as_supplied)
  pixels = draw(shape, camera, side).pixels
  for at in 0..side * side {
    point = camera.point((F64(at % side) + 0.5) / 64, (F64(at / side) + 0.5) / 64)
    past_rim = point.x.hypot(point.z) - 1
    if past_rim.abs() > camera.span / 64 { expect is_backdrop(pixels[at]) == (past_rim > 0) }
  }
}

test "a ray stops at or before every point of a random morph" {
  seed = each(0..200)
  trial = random_morphs.trial(seed)
  camera = Camera.fit(trial.morph, trial.frames, View(seed * 47 % 721 - 360, seed * 29 % 181 - 90))
  for frame in trial.frames {
    shape = trial.shape(frame)
    pixel = camera.span / 512
    studio = Studio { shape, bounds: shape.bounds(), camera, pixel, sun: up, distances: none }
    for point in trial.points_in(frame) {
      // A ray that only grazes the shape may miss it.
      deeper = point + camera.view.forward * pixel
      if shape.distance(deeper) >= 0 or shape.distance(point.mix(deeper, 0.5)) >= 0 { continue }
      expect studio.first_hit(point) is some(hit) and (hit - deeper).dot(camera.view.forward) <= 0
    }
  }
}
