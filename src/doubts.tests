import ./timeline
import ./samples { ball, doughnut, morph_of }

fn doubts_about(parts: [Str], frames: timeline.FrameCount) -> List<Doubt> {
  morph = morph_of(parts, 12)
  find(morph, film.plan(morph, frames, 1))
}

test "a sound morph, or one that's already called torn, raises no doubt" {
  expect doubts_about([doughnut, each(doughnut, ball)], 3).is_empty()
}

test "a hole that the grid misses is noticed" {
  pierced = "{ball}; carve cylinder radius 0.15 height 3"
  expect doubts_about([ball, pierced], 2)
    == [Doubt { solid: 1, finer: Counts { pieces: 1, tunnels: 1, cavities: 0 } }]
}
