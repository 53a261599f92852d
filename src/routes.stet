// Tries a leg by way of its solids' filled forms, and keeps the route whose counts change least.
import ./morph { Morph }
import ./search { Search, Tries }
import ./timeline { Ends, Stop }

// There's a search for the stretch from each stop to the next.
pub data Route { stops: List<Stop>, searches: List<Search> }

pub fn Route.changes(self) -> Int { @searches.sum(found => found.best.changes) }

// Whether the route runs from a leg's first solid to its second, and each stretch has its share of
// the steps and its best attempt.
pub spec fn Route.crosses(self, morph: Morph, leg: Size, steps: Size) -> Bool {
  1 <= @searches.size <= steps
    and @stops.size == @searches.size + 1
    and @stops[0] == :solid(leg)
    and @stops[@searches.size] is :solid(last)
    and last == leg + 1
    and every at, found in @searches {
      found.stretch.ends == Ends { from: @stops[at], to: @stops[at + 1] }
        and found.stretch.steps == timeline.share(at, @searches.size, steps)
        and found.has_best_attempt(morph)
    }
}

// Of equally good routes, the one that's kept is the earliest.
pub data Leg { tried: List<Route>, kept: Route }

pub spec fn Leg.has_best_route(self, morph: Morph, leg: Size, steps: Size) -> Bool {
  @kept.crosses(morph, leg, steps)
    and any route in @tried { identical(route, @kept) }
    and every route in @tried {
      route.crosses(morph, leg, steps) and @kept.changes() <= route.changes()
    }
}

// With no filled forms, only the straight route is tried.
pub fn choose(morph: Morph, leg: Size, steps: Size, tries: Tries) -> Leg {
  require steps > 0
  claim result.has_best_route(morph, leg, steps)

  var tried = List<Route>()
  for stops in ways(leg) {
    if stops.size > 2 and is_skipped(morph, stops, steps) { continue }
    route = follow(morph, stops, steps, tries)
    tried.push(route)
    if route.changes() <= route.forced_changes() { break }
  }

  kept = tried.min_by(route => route.changes()) else panic("the straight route is never skipped")
  Leg { tried, kept }
}

// Returns each route's stops, in the order that they're tried.
fn ways(leg: Size) -> List<List<Stop>> {
  [
    [:solid(leg), :filled(leg), :filled(leg + 1), :solid(leg + 1)],
    [:solid(leg), :filled(leg + 1), :solid(leg + 1)],
    [:solid(leg), :filled(leg), :solid(leg + 1)],
    [:solid(leg), :solid(leg + 1)],
  ]
}

fn is_skipped(morph: Morph, stops: [Stop], steps: Size) -> Bool {
  stops.any(stop => stop is :filled(index) and morph.filled[index] is none)
    or stops.size - 1 > steps
    or stretches(stops).any(ends => morph.has_same_voxels(ends))
}

fn stretches(stops: [Stop]) -> List<Ends> {
  List.filled_by(stops.size - 1, at => Ends { from: stops[at], to: stops[at + 1] })
}

fn follow(morph: Morph, stops: [Stop], steps: Size, tries: Tries) -> Route {
  all = stretches(stops)
  searches = List.filled_by(all.size, at => {
    search.align(morph, all[at], timeline.share(at, all.size, steps), tries)
  })

  Route { stops, searches }
}

// The changes that its two solids' own counts force on any route.
fn Route.forced_changes(self) -> Int {
  (first, last) = (@searches[0].moments, @searches[@searches.size - 1].moments)
  search.difference(first[0], last[last.size - 1])
}
