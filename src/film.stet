// The frames of a morph's best attempt.
import ./alignment { Alignment, as_supplied }
import ./morph { Morph }
import ./routes { Leg, Route }
import ./search { Search, Tries }
import ./timeline { FrameCount, Pause, Stage, Stop }
import ./topology { Counts }

pub data Frame {
  stage: Stage,
  alignment: Alignment,
  counts: Counts,
  between: List<Counts> = [],  // the counts at each checked moment since the frame before
}

pub data Film { legs: List<Leg>, frames: List<Frame> }

// The frames from `first` up to `end`, which are one frame and any that pause on it.
pub data Shot { first: Size, end: Size }

// Whether both show the very same solid or filled form, with the same counts.
pub fn Frame.repeats(self, other: Frame) -> Bool {
  @stage is :stop(_) and @stage == other.stage and @counts == other.counts
}

// Returns how many frames these shots, which start at the first, come to.
pub spec fn frames_in(shots: [Shot]) -> Int {
  if shots.last() is some(shot) { shot.end } else { 0 }
}

// Whether each shot starts where the one before it ends, and nothing moves during it.
spec fn are_shots_of(shots: [Shot], frames: [Frame]) -> Bool {
  every at, shot in shots {
    shot.first == frames_in(shots[..at])
      and shot.first < shot.end <= frames.size
      and every later in shot.first + 1..shot.end { frames[later].repeats(frames[shot.first]) }
  }
}

pub fn shots(frames: [Frame]) -> List<Shot> {
  claim are_shots_of(result, frames) and frames_in(result) == frames.size

  var found = List<Shot>(), first = 0
  for last in 0..frames.size {
    invariant are_shots_of(found, frames) and first == frames_in(found)
    invariant first <= last and (last < frames.size or first == last)
    invariant every later in first + 1..min(last + 1, frames.size) {
      frames[later].repeats(frames[first])
    }

    end = last + 1
    if end < frames.size and frames[end].repeats(frames[first]) { continue }
    found.push(Shot { first, end })
    first = end
  }

  found
}

// Whether the frames from `first` on are all of a stretch's steps, in order and aligned as in its
// best attempt, with all the moments that the attempt was scored on.
spec fn shows(frames: [Frame], first: Int, search: Search) -> Bool {
  (ends, steps, cuts) = (search.stretch.ends, search.stretch.steps, search.stretch.cuts)
  0 <= first
    and first + steps < frames.size
    and search.moments.size == steps * cuts + 1
    and frames[first].stage == :stop(ends.from)
    and frames[first + steps].stage == :stop(ends.to)
    and every step in 1..steps {
      frames[first + step].stage == :melting(ends, step * cuts, steps * cuts)
        and identical(frames[first + step].alignment, search.best.guess.alignment)
    }
    and every step in 0..=steps { frames[first + step].counts == search.moments[step * cuts] }
    and every step in 1..=steps {
      frames[first + step].between == search.moments[(step - 1) * cuts + 1..step * cuts]
    }
}

// Whether the `pause` frames after `first` repeat it, with no checked moment between them.
spec fn stays(frames: [Frame], first: Int, pause: Pause) -> Bool {
  0 <= first and first + pause < frames.size and every at in first + 1..=first + pause {
    frames[at].stage == frames[first].stage
      and identical(frames[at].alignment, frames[first].alignment)
      and frames[at].counts == frames[first].counts
      and frames[at].between.is_empty()
  }
}

// Whether each shape that's reached before frame `end` stays for the pause.
spec fn shapes_stay(frames: [Frame], end: Int, pause: Pause) -> Bool {
  end <= frames.size and every at in 0..end {
    is_new = at == 0 or frames[at - 1].stage != frames[at].stage
    if is_new and frames[at].stage is :stop(_) { stays(frames, at, pause) }
  }
}

spec fn shows_after_pause(frames: [Frame], first: Int, search: Search, pause: Pause) -> Bool {
  stays(frames, first, pause) and shows(frames, first + pause, search)
}

spec fn shows_route(frames: [Frame], first: Int, route: Route, span: Int, pause: Pause) -> Bool {
  every at, found in route.searches {
    shows_after_pause(frames, first + timeline.start(at, route.searches.size, span), found, pause)
  }
}

// Every leg starts and ends on a supplied solid, so the best of each makes the best of the whole.
pub fn plan(morph: Morph, frame_count: FrameCount, tries: Tries, pause: Pause = 0) -> Film {
  require morph.fields.size >= 2 and morph.fields.size * (pause + 1) <= frame_count
  claim result.frames.size == frame_count
  claim result.frames[0].stage == :stop(:solid(0))
  claim result.frames[frame_count - 1].stage == :stop(:solid(morph.fields.size - 1))

  // Every supplied solid has a frame and a pause, whose numbers don't depend on the routes.
  claim every index in 0..morph.fields.size {
    number = timeline.start(index, morph.fields.size - 1, frame_count - 1 - pause)
    stays(result.frames, number, pause) and result.frames[number].stage == :stop(:solid(index))
  }

  // Wherever a solid or a filled form comes on the screen, nothing moves until its pause is over.
  claim shapes_stay(result.frames, frame_count, pause)

  // Each frame's counts are those of its own shape, on the morph's one grid.
  claim every frame in result.frames { frame.counts == morph.counts(frame.stage, frame.alignment) }

  // Each leg has its share of the frames, and is shown by the route that was kept for it.
  claim result.legs.size == morph.fields.size - 1
  claim every index, leg in result.legs {
    span = timeline.share(index, result.legs.size, frame_count - 1 - pause)
    leg.has_best_route(morph, index, span, tries, pause)
      and shows_route(
        result.frames,
        timeline.start(index, result.legs.size, frame_count - 1 - pause),
        leg.kept,
        span,
        pause,
      )
  }

  // The last solid's pause is in no leg.
  (leg_count, span) = (morph.fields.size - 1, frame_count - 1 - pause)
  legs = List.filled_by(leg_count, leg => {
    routes.choose(morph, leg, timeline.share(leg, leg_count, span), tries, pause)
  })

  prove every index, leg in legs {
    leg.kept.crosses(morph, index, timeline.share(index, leg_count, span), tries, pause)
  }

  counts = legs[0].kept.searches[0].moments[0]
  var frames: List<Frame> = [Frame { stage: :stop(:solid(0)), alignment: as_supplied, counts }]
  for index, leg in legs {
    invariant frames.size == 1 + timeline.start(index, leg_count, span)
    invariant frames[0].stage == :stop(:solid(0)) and ends_on(frames, morph, :solid(index))
    invariant are_counted(frames, morph) and shapes_stay(frames, frames.size - 1, pause)
    invariant every done in 0..index {
      shows_route(
        frames,
        timeline.start(done, leg_count, span),
        legs[done].kept,
        timeline.share(done, leg_count, span),
        pause,
      )
    }

    add_route(edit frames, leg.kept, morph, timeline.share(index, leg_count, span), tries, pause)
  }

  add_pause(edit frames, pause)
  Film { legs, frames }
}

spec fn are_counted(frames: [Frame], morph: Morph) -> Bool {
  every frame in frames { frame.counts == morph.counts(frame.stage, frame.alignment) }
}

spec fn ends_on(frames: [Frame], morph: Morph, stop: Stop) -> Bool {
  frames.size > 0
    and frames[frames.size - 1].stage == :stop(stop)
    and frames[frames.size - 1].counts == morph.counts(:stop(stop), as_supplied)
}

// All but `frames`, `route` and `pause` are only for the proof.
fn add_route(
  edit frames: List<Frame>,
  route: Route,
  morph: Morph,
  _span: Size,
  _tries: Tries,
  pause: Pause,
) {
  proved require route.has_every_stretch(morph, _span, _tries, pause)
  proved require ends_on(frames, morph, route.stops[0]) and are_counted(frames, morph)
  proved require shapes_stay(frames, frames.size - 1, pause)
  claim shapes_stay(frames, frames.size - 1, pause)
  claim frames.size == old frames.size + _span and identical(frames[..old frames.size], old frames)
  claim ends_on(frames, morph, route.stops[route.searches.size]) and are_counted(frames, morph)
  claim shows_route(frames, old frames.size - 1, route, _span, pause)

  spec before = frames
  for at, found in route.searches {
    invariant frames.size == before.size + timeline.start(at, route.searches.size, _span)
    invariant frames.size >= before.size and identical(frames[..before.size], before)
    invariant ends_on(frames, morph, route.stops[at]) and are_counted(frames, morph)
    invariant shapes_stay(frames, frames.size - 1, pause)
    invariant every done in 0..at {
      shows_after_pause(
        frames,
        before.size - 1 + timeline.start(done, route.searches.size, _span),
        route.searches[done],
        pause,
      )
    }

    add_pause(edit frames, pause)
    add_stretch(edit frames, found, morph)
  }
}

// Repeats the last frame, but not the checked moments that led up to it.
fn add_pause(edit frames: List<Frame>, pause: Pause) {
  proved require frames.size > 0 and shapes_stay(frames, frames.size - 1, pause)
  claim frames.size == old frames.size + pause and identical(frames[..old frames.size], old frames)
  claim stays(frames, old frames.size - 1, pause) and shapes_stay(frames, frames.size, pause)

  paused = Frame { ..frames[frames.size - 1], between: [] }
  frames.grow_by(pause, paused)
}

// Adds a frame for each step of a search's best attempt.
fn add_stretch(edit frames: List<Frame>, found: Search, _morph: Morph) {
  proved require search.are_counts_along(
    found.moments, _morph, found.stretch, found.best.guess.alignment,
  )
  proved require ends_on(frames, _morph, found.stretch.ends.from) and are_counted(frames, _morph)
  claim frames.size == old frames.size + found.stretch.steps
  claim identical(frames[..old frames.size], old frames)
  claim ends_on(frames, _morph, found.stretch.ends.to) and are_counted(frames, _morph)
  claim shows(frames, old frames.size - 1, found)

  (stretch, alignment) = (found.stretch, found.best.guess.alignment)
  frames.append(List.filled_by(stretch.steps, done => {
    step = done + 1
    moment = step * stretch.cuts
    Frame {
      stage: if step < stretch.steps { stretch.stage(moment) } else { :stop(stretch.ends.to) },
      alignment: if step < stretch.steps { alignment } else { as_supplied },
      counts: found.moments[moment],
      between: found.moments_before(step),
    }
  }))
}
