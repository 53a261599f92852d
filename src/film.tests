import ./samples { ball, doughnut, morph_of }

test "each leg's frames change just as much as its best attempt did" {
  morph = morph_of([doughnut, "add ring at 1 0 1 radius 0.7 tube 0.3", ball])
  film = plan(morph, 14, 10)
  expect film.searches.map(search => search.best.changes) == [0, 1]
  expect film.searches[0].tried[0].changes > 0

  tunnels = film.frames.map(frame => frame.counts.tunnels)
  expect tunnels[..8].all(count => count == 1)
  expect tunnels.reversed().is_sorted() and tunnels[13] == 0
  expect film.frames.all(frame => frame.counts.pieces == 1 and frame.counts.cavities == 0)
}
