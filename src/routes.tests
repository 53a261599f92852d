import ./samples { ball, doughnut, morph_of, mug }

// It has a cavity for a moment, on its way to or from the ball that it's carved from.
const vase = "{ball}; carve ball radius 0.6; carve cylinder at 0 0 1 radius 0.45 height 2"

const urn =
  "add ball radius 1.1; carve ball radius 0.7; carve cylinder at 0 0 1 radius 0.5 height 2"

fn chosen(from: Str, to: Str, span: Size, pause: Pause = 0) -> Leg {
  var morph = morph_of([from, to], 24)
  morph.add_filled_forms()
  choose(morph, 0, span, 1, pause)
}

// Returns the filled forms that each route went by way of.
fn Leg.halfway_stops(self) -> List<List<Stop>> {
  @tried.map(route => copy route.stops[1..route.stops.size - 1])
}

test "the routes are tried in order, and the one with the fewest changes is kept" {
  leg = chosen(vase, urn, 3)
  expect leg.halfway_stops() == [[:filled(0), :filled(1)], [:filled(1)], [:filled(0)], []]
  expect leg.kept.stops == [:solid(0), :solid(1)] and leg.kept.changes() == 0
}

test "the earlier route wins a tie" {
  leg = chosen("add ball radius 1.2", vase, 3)
  expect leg.halfway_stops() == [[:filled(1)], []]
  expect leg.tried.map(route => route.changes()) == [2, 2] and leg.kept.stops.size == 3
}

test "a route that has just the changes that are forced is the last to be tried" {
  leg = chosen(mug, "add ball radius 1.4", 4)
  expect leg.halfway_stops() == [[:filled(0)]] and leg.kept.changes() == 1
}

test "a route is skipped if it has more stretches than the leg has steps" {
  expect chosen(vase, urn, 2).halfway_stops() == [[:filled(1)], [:filled(0)], []]
  expect chosen(vase, urn, 1).halfway_stops() == [[]]
}

test "a route is skipped if two shapes in a row have the same voxels, unless it's straight" {
  expect chosen(ball, vase, 3).halfway_stops() == [[]]
  expect chosen(vase, ball, 3).halfway_stops() == [[]]
  expect chosen(vase, vase, 3).halfway_stops() == [[:filled(1)], [:filled(0)], []]
  expect chosen(doughnut, doughnut, 3).halfway_stops() == [[]]
}

test "the stretches share the steps, and the earlier get any left over" {
  (steps, shares) = each((3, [1, 1, 1]), (7, [3, 2, 2]), (8, [3, 3, 2]))
  expect chosen(vase, urn, steps).tried[0].searches.map(found => found.stretch.steps) == shares
}

test "a route is skipped unless each stretch has room for a pause and a step" {
  (span, routes) = each((3, 1), (5, 1), (6, 3), (8, 3), (9, 4))
  expect chosen(vase, urn, span, pause: 2).tried.size == routes
}

test "the stretches share the steps that the pauses leave" {
  steps = chosen(vase, urn, 13, pause: 2).tried
    .map(route => { route.searches.map(found => found.stretch.steps) })

  expect steps == [[3, 2, 2], [5, 4], [5, 4], [11]]
}

test "the first route that's skipped only for too few steps is remembered" {
  expect chosen(vase, urn, 3).too_few_frames_for is none
  expect chosen(vase, urn, 1).too_few_frames_for == [:solid(0), :filled(0), :filled(1), :solid(1)]

  // Two filled vases have the same voxels, and a filled vase has the ball's.
  expect chosen(vase, vase, 2).too_few_frames_for is none
  expect chosen(vase, vase, 1).too_few_frames_for == [:solid(0), :filled(1), :solid(1)]
  expect chosen(vase, ball, 1).too_few_frames_for is none
}
