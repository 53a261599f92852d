import ./samples { ball, doughnut, morph_of }

fn doubts_about(parts: [Str], frames: timeline.FrameCount) -> List<Doubt> {
  morph = morph_of(parts, 12)
  find(morph, film.plan(morph, frames, 1))
}

test "a sound morph, or one that's already called torn, raises no doubt" {
  expect doubts_about([doughnut, each(doughnut, ball)], 3).is_empty()
}

test "a tear that falls between two frames is noticed" {
  expect doubts_about([ball, ball, "{ball} at 4 0 0"], 3) == [:hidden_change(1)]
}

test "a hole that the grid misses is noticed" {
  pierced = "{ball}; carve cylinder radius 0.15 height 3"
  expect doubts_about([ball, pierced], 2)
    == [:coarse_grid(1, Counts { pieces: 1, tunnels: 1, cavities: 0 })]
}

test "the moments between frames are checked with the alignment that was kept" {
  // As supplied, the ball would vanish.
  morph = morph_of([ball, "{ball} at 4 0 0"], 12)
  expect find(morph, film.plan(morph, 3, 10)).is_empty()
}
