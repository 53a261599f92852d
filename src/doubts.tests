import ./alignment
import ./timeline
import ./samples { ball, doughnut, morph_of }

fn doubts_about(parts: [Str], frames: timeline.FrameCount) -> List<Doubt> {
  morph = morph_of(parts, 12)
  find(morph, film.plan(morph, frames, 1))
}

test "a sound morph, or one that's already called torn, raises no doubt" {
  expect doubts_about([doughnut, each(doughnut, ball)], 3).is_empty()
}

test "a hole that the grid misses is noticed" {
  pierced = "{ball}; carve cylinder radius 0.15 height 3"
  expect doubts_about([ball, pierced], 2)
    == [Doubt { solid: 1, finer: Counts { pieces: 1, tunnels: 1, cavities: 0 } }]
}

test "a filled form raises no doubt, even if the grid misses a hole in it" {
  // The grid is too coarse for the small ring's hole, which no filling takes away.
  dented =
    "{ball}; add ring radius 0.25 tube 0.1 at 0 0 1.25 axis y; carve ball radius 0.5 at 1 0 0"
  var morph = morph_of([dented, "add ball radius 1.2"], 16)
  morph.add_filled_forms()
  best = film.plan(morph, 3, 1)
  expect best.frames[1].stage == :stop(:filled(0))
  expect morph.shape(:stop(:filled(0)), alignment.as_supplied).counts(morph.spacing / 2).tunnels
    == 1
  expect find(morph, best)
    == [Doubt { solid: 0, finer: Counts { pieces: 1, tunnels: 1, cavities: 0 } }]
}

test "a solid raises its doubt once, however long it stays" {
  pierced = "{ball}; carve cylinder radius 0.15 height 3"
  morph = morph_of([pierced, pierced], 12)
  expect find(morph, film.plan(morph, 6, 1, pause: 2)).map(doubt => doubt.solid) == [0, 1]
}
