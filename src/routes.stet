// Tries a leg by way of its solids' filled forms, and keeps the route whose counts change least.
import ./morph { Morph }
import ./search { Search, Tries }
import ./timeline { Ends, Pause, Stop }

// There's a search for the stretch from each stop to the next.
pub data Route { stops: List<Stop>, searches: List<Search> }

pub fn Route.changes(self) -> Int {
  claim if @searches.size == 1 { result == @searches[0].best.changes }

  @searches.sum(found => found.best.changes)
}

// Whether each stretch's steps are its share of the span, less a pause, and it's searched as any
// other is, with all of the tries to itself.
pub spec fn Route.has_every_stretch(
  self,
  morph: Morph,
  span: Size,
  tries: Tries,
  pause: Pause,
) -> Bool {
  1 <= @searches.size <= span
    and @stops.size == @searches.size + 1
    and every at, found in @searches {
      found.stretch.ends.from == @stops[at]
        and found.stretch.ends.to == @stops[at + 1]
        and found.stretch.steps == timeline.share(at, @searches.size, span) - pause
        and identical(found, search.align(morph, found.stretch.ends, found.stretch.steps, tries))
        and found.has_best_attempt(morph)
    }
}

// Whether it also runs from a leg's first solid to its second.
pub spec fn Route.crosses(
  self,
  morph: Morph,
  leg: Size,
  span: Size,
  tries: Tries,
  pause: Pause,
) -> Bool {
  @has_every_stretch(morph, span, tries, pause)
    and @stops[0] == :solid(leg)
    and @stops[@searches.size] is :solid(last)
    and last == leg + 1
}

// Of equally good routes, the one that's kept is the earliest. `too_few_frames_for` has the stops
// of the first route that was skipped only because it doesn't fit in the leg.
pub data Leg { tried: List<Route>, kept: Route, too_few_frames_for: List<Stop>? = none }

pub spec fn Leg.has_best_route(
  self,
  morph: Morph,
  leg: Size,
  span: Size,
  tries: Tries,
  pause: Pause,
) -> Bool {
  @kept.crosses(morph, leg, span, tries, pause)
    and any route in @tried { identical(route, @kept) }
    and every route in @tried {
      route.crosses(morph, leg, span, tries, pause) and @kept.changes() <= route.changes()
    }
}

// With no filled forms, only the straight route is tried.
pub fn choose(morph: Morph, leg: Size, span: Size, tries: Tries, pause: Pause = 0) -> Leg {
  require span > pause
  claim result.has_best_route(morph, leg, span, tries, pause)

  // The leg is never worse than it would be straight, even if that route wasn't tried.
  claim if search.align(morph, timeline.straight(leg), span - pause, tries) returns straight {
    result.kept.changes() <= straight.best.changes
  }

  claim if morph.filled.all(form => form is none) {
    result.tried.size == 1 and result.kept.searches.size == 1
  }

  var tried = List<Route>(), too_few_frames_for: List<Stop>? = none, is_settled = false
  for stops in detours(leg) {
    invariant every route in tried { route.crosses(morph, leg, span, tries, pause) }

    // Every detour needs a filled form.
    invariant if morph.filled.all(form => form is none) { tried.is_empty() }

    if not fits(stops, span, pause) {
      if too_few_frames_for is none and is_usable(morph, stops) { too_few_frames_for = stops }
    } else if is_usable(morph, stops) {
      route = follow(morph, stops, span, tries, pause)
      tried.push(route)
      prove route.crosses(morph, leg, span, tries, pause)

      // No other route can do better than this.
      if route.changes() <= route.forced_changes() {
        prove route.changes() <= search.least_changes(morph, timeline.straight(leg))
        is_settled = true
        break
      }
    }
  }

  if not is_settled {
    tried.push(follow(morph, [:solid(leg), :solid(leg + 1)], span, tries, pause))
  }

  // The last route tried was either the straight one, or one that can't be beaten.
  prove if search.align(morph, timeline.straight(leg), span - pause, tries) returns straight {
    tried[tried.size - 1].changes() <= straight.best.changes
  }

  kept = best_of(tried)
  Leg { tried, kept, too_few_frames_for }
}

// Returns the stops of each route but the straight one, in the order that they're tried. None is
// longer than the one before, so all that don't fit are met before the trying can stop.
fn detours(leg: Size) -> List<List<Stop>> {
  [
    [:solid(leg), :filled(leg), :filled(leg + 1), :solid(leg + 1)],
    [:solid(leg), :filled(leg + 1), :solid(leg + 1)],
    [:solid(leg), :filled(leg), :solid(leg + 1)],
  ]
}

fn best_of(tried: [Route]) -> Route {
  require tried.size > 0
  claim any route in tried { identical(route, result) }
  claim every route in tried { result.changes() <= route.changes() }

  tried.min_by(route => route.changes()) else panic("a route was tried")
}

// Whether each stretch has room for a pause and a step.
fn fits(stops: [Stop], span: Size, pause: Pause) -> Bool { (stops.size - 1) * (pause + 1) <= span }

// Whether its filled forms exist, and no two shapes in a row have the very same voxels.
fn is_usable(morph: Morph, stops: [Stop]) -> Bool {
  not stops.any(stop => stop is :filled(index) and morph.filled[index] is none)
    and not stretches(stops).any(ends => morph.has_same_voxels(ends))
}

fn stretches(stops: [Stop]) -> List<Ends> {
  List.filled_by(stops.size - 1, at => Ends { from: stops[at], to: stops[at + 1] })
}

fn follow(morph: Morph, stops: [Stop], span: Size, tries: Tries, pause: Pause) -> Route {
  proved require stops.size >= 2 and (stops.size - 1) * (pause + 1) <= span
  claim result.stops == stops and result.has_every_stretch(morph, span, tries, pause)

  all = stretches(stops)
  searches = List.filled_by(all.size, at => {
    search.align(morph, all[at], timeline.share(at, all.size, span) - pause, tries)
  })

  Route { stops, searches }
}

// The changes that its two solids' own counts force on any route.
fn Route.forced_changes(self) -> Int {
  (first, last) = (@searches[0].moments, @searches[@searches.size - 1].moments)
  search.difference(first[0], last[last.size - 1])
}
