import ./samples { ball, doughnut, morph_of, mug }
import ./timeline { Ends, straight }
import ./verdict

test "the legs share the frames, and the earlier gets the one that's left over" {
  expect plan(morph_of([ball, ball]), 2, 1).frames.map(frame => frame.stage)
    == [:stop(:solid(0)), :stop(:solid(1))]

  // A leg between two balls is cut into 96 parts for its checked moments.
  expect plan(morph_of([ball, ball, ball]), 6, 1).frames.map(frame => frame.stage) == [
    :stop(:solid(0)),
    :melting(straight(0), 32, 96),
    :melting(straight(0), 64, 96),
    :stop(:solid(1)),
    :melting(straight(1), 48, 96),
    :stop(:solid(2)),
  ]
}

test "each leg's frames change just as much as its best attempt did" {
  morph = morph_of([doughnut, "add ring at 1 0 1 radius 0.7 tube 0.3", ball])
  film = plan(morph, 14, 10)
  expect film.legs.map(leg => leg.kept.changes()) == [0, 1]
  expect film.legs[0].kept.searches[0].tried[0].changes > 0

  tunnels = film.frames.map(frame => frame.counts.tunnels)
  expect tunnels[..8].all(count => count == 1)
  expect tunnels.reversed().is_sorted() and tunnels[13] == 0
  expect film.frames.all(frame => frame.counts.pieces == 1 and frame.counts.cavities == 0)
}

test "a tear that falls between two frames offends" {
  film = plan(morph_of([ball, ball, "{ball} at 4 0 0"], 12), 3, 1)
  expect verdict.judge(film.frames) == :torn([2])
}

test "the moments between frames are checked with the alignment that was kept" {
  // As supplied, the ball would vanish.
  film = plan(morph_of([ball, "{ball} at 4 0 0"], 12), 3, 10)
  expect verdict.judge(film.frames) == :tear_free
}

test "a leg whose solids agree is cut into the fewest parts that make 96, and any other isn't cut" {
  (steps, cuts) = each((1, 96), (5, 20), (23, 5), (24, 4), (47, 4), (100, 4))
  film = plan(morph_of([doughnut, ball, ball], 12), 2 * steps + 1, 1)
  expect film.frames.map(frame => frame.between.size)
    == List.filled(steps + 1, 0) + List.filled(steps, cuts - 1)
}

test "a filled form has a frame on each route that it's on, and the solids keep theirs" {
  var morph = morph_of(["add ball radius 1.4", mug, "add ball radius 1.3"], 24)
  morph.add_filled_forms()
  expect plan(morph, 6, 1).frames.map(frame => frame.stage) == [
    :stop(:solid(0)),
    :melting(Ends { from: :solid(0), to: :filled(1) }, 1, 2),
    :stop(:filled(1)),
    :stop(:solid(1)),
    :stop(:filled(1)),
    :stop(:solid(2)),
  ]
}

test "each solid stays for the pause, and the legs share the steps that are left" {
  expect plan(morph_of([ball, ball, ball]), 9, 1, pause: 1).frames.map(frame => frame.stage) == [
    :stop(:solid(0)),
    :stop(:solid(0)),
    :melting(straight(0), 32, 96),
    :melting(straight(0), 64, 96),
    :stop(:solid(1)),
    :stop(:solid(1)),
    :melting(straight(1), 48, 96),
    :stop(:solid(2)),
    :stop(:solid(2)),
  ]
}

test "a filled form's pause comes out of its own leg, so the solids keep their frames" {
  var morph = morph_of(["add ball radius 1.4", mug, "add ball radius 1.3"], 24)
  morph.add_filled_forms()

  // The second leg is a frame too short for the filled mug and its pause.
  expect plan(morph, 9, 1, pause: 1).frames.map(frame => frame.stage) == [
    :stop(:solid(0)),
    :stop(:solid(0)),
    :stop(:filled(1)),
    :stop(:filled(1)),
    :stop(:solid(1)),
    :stop(:solid(1)),
    :melting(straight(1), 1, 2),
    :stop(:solid(2)),
    :stop(:solid(2)),
  ]
}

test "a tear just before a pause offends once" {
  film = plan(morph_of([ball, ball, "{ball} at 4 0 0"], 12), 9, 1, pause: 2)
  expect verdict.judge(film.frames) == :torn([6])
}

test "a shape and its pause are one shot, and each frame of a melt is another" {
  frames = plan(morph_of([ball, ball]), 8, 1, pause: 2).frames
  expect shots(frames).map(shot => (shot.first, shot.end)) == [(0, 3), (3, 4), (4, 5), (5, 8)]
}
