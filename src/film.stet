// The frames of a morph's best attempt.
import ./alignment { Alignment, as_supplied }
import ./morph { Morph }
import ./routes { Leg, Route }
import ./search { Search, Tries }
import ./timeline { FrameCount, Stage }
import ./topology { Counts }

pub data Frame {
  stage: Stage,
  alignment: Alignment,
  counts: Counts,
  between: List<Counts> = [],  // the counts at each checked moment since the frame before
}

pub data Film { legs: List<Leg>, frames: List<Frame> }

// Whether the frames from `first` on are all of a stretch's steps, in order and aligned as in its
// best attempt, with all the moments that the attempt was scored on.
spec fn shows(frames: [Frame], first: Int, search: Search) -> Bool {
  (ends, steps, cuts) = (search.stretch.ends, search.stretch.steps, search.stretch.cuts)
  0 <= first
    and first + steps < frames.size
    and search.moments.size == steps * cuts + 1
    and frames[first].stage == ends.from.stage()
    and frames[first + steps].stage == ends.to.stage()
    and every step in 1..steps {
      frames[first + step].stage == :melting(ends, step, steps)
        and identical(frames[first + step].alignment, search.best.guess.alignment)
    }
    and every step in 0..=steps { frames[first + step].counts == search.moments[step * cuts] }
    and every step in 1..=steps {
      frames[first + step].between == search.moments[(step - 1) * cuts + 1..step * cuts]
    }
}

spec fn shows_route(frames: [Frame], first: Int, route: Route, steps: Int) -> Bool {
  every at, found in route.searches {
    shows(frames, first + timeline.start(at, route.searches.size, steps), found)
  }
}

// Every leg starts and ends on a supplied solid, so the best of each makes the best of the whole.
pub fn plan(morph: Morph, frame_count: FrameCount, tries: Tries) -> Film {
  require 2 <= morph.fields.size <= frame_count
  claim result.frames.size == frame_count
  claim result.frames[0].stage == :solid(0)
  claim result.frames[frame_count - 1].stage == :solid(morph.fields.size - 1)
  claim every index in 0..morph.fields.size {
    result.frames.any(frame => frame.stage == :solid(index))
  }

  // Each frame's counts are those of its own shape, on the morph's one grid.
  claim every frame in result.frames {
    frame.counts == morph.shape(frame.stage, frame.alignment).counts(morph.spacing)
  }

  // Each leg has its share of the steps, and is shown by the route that was kept for it.
  claim result.legs.size == morph.fields.size - 1
  claim every index, leg in result.legs {
    steps = timeline.share(index, result.legs.size, frame_count - 1)
    leg.has_best_route(morph, index, steps, tries)
      and shows_route(
        result.frames,
        timeline.start(index, result.legs.size, frame_count - 1),
        leg.kept,
        steps,
      )
  }

  legs = List.filled_by(morph.fields.size - 1, leg => {
    routes.choose(morph, leg, timeline.share(leg, morph.fields.size - 1, frame_count - 1), tries)
  })

  counts = legs[0].kept.searches[0].moments[0]
  var frames: List<Frame> = [Frame { stage: :solid(0), alignment: as_supplied, counts }]
  for leg in legs {
    for found in leg.kept.searches { frames.append(frames_after_start(found)) }
  }

  Film { legs, frames }
}

// Returns a frame for each step of a search's best attempt.
fn frames_after_start(search: Search) -> List<Frame> {
  stretch = search.stretch
  List.filled_by(stretch.steps, done => {
    step = done + 1
    Frame {
      stage: if step < stretch.steps {
        stretch.stage(step * stretch.cuts)
      } else {
        stretch.ends.to.stage()
      },
      alignment: if step < stretch.steps { search.best.guess.alignment } else { as_supplied },
      counts: search.moments[step * stretch.cuts],
      between: search.moments_before(step),
    }
  })
}
