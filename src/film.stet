// The frames of a morph's best attempt.
import parallel
import ./alignment { Alignment, as_supplied }
import ./morph { Morph }
import ./search { Search, Tries }
import ./timeline { FrameCount, Stage }
import ./topology { Counts }

pub data Frame {
  stage: Stage,
  alignment: Alignment,
  counts: Counts,
  between: List<Counts> = [],  // the counts at each checked moment since the frame before
}

// There's a search for each leg.
pub data Film { searches: List<Search>, frames: List<Frame> }

// Whether a leg's frames, and the checked moments between them, are all the moments that its best
// attempt was scored on.
spec fn Film.has_every_moment(self, leg: Size) -> Bool {
  first = timeline.frame_of_solid(leg, @searches.size, @frames.size)
  last = timeline.frame_of_solid(leg + 1, @searches.size, @frames.size)
  if not (leg < @searches.size and 0 <= first < last < @frames.size) { return false }
  (moments, cuts) = (@searches[leg].moments, @searches[leg].leg.cuts)
  moments.size == (last - first) * cuts + 1
    and every step in 0..=last - first { @frames[first + step].counts == moments[step * cuts] }
    and every step in 1..=last - first {
      @frames[first + step].between == moments[(step - 1) * cuts + 1..step * cuts]
    }
}

// Every leg starts and ends on a supplied solid, so the best of each makes the best of the whole.
pub fn plan(morph: Morph, frame_count: FrameCount, tries: Tries) -> Film {
  require 2 <= morph.fields.size <= frame_count
  claim result.frames.size == frame_count
  claim result.frames[0].stage == :solid(0)
  claim result.frames[frame_count - 1].stage == :solid(morph.fields.size - 1)
  claim every index in 0..morph.fields.size {
    result.frames.any(frame => frame.stage == :solid(index))
  }

  claim result.frames.map(frame => frame.stage) == timeline.stages(morph.fields.size, frame_count)

  // Each frame's counts are those of its own shape, on the morph's one grid.
  claim every frame in result.frames {
    frame.counts == morph.shape(frame.stage, frame.alignment).counts(morph.spacing)
  }

  // Each blend is aligned as in the attempt that its leg's search kept.
  claim result.searches.size == morph.fields.size - 1
  claim every frame in result.frames {
    if frame.stage is :melting(leg, _, _) {
      leg < result.searches.size
        and identical(frame.alignment, result.searches[leg].best.guess.alignment)
    }
  }

  // Each leg is counted at the very moments that its best attempt was scored on.
  claim every leg, found in result.searches {
    found.leg.index == leg
      and found.leg.steps == timeline.steps_in_leg(leg, result.searches.size, frame_count)
      and found.has_best_attempt(morph)
  }

  claim every leg in 0..result.searches.size { result.has_every_moment(leg) }

  legs = morph.fields.size - 1
  searches = List.filled_by(legs, leg => {
    search.align(morph, leg, timeline.steps_in_leg(leg, legs, frame_count), tries)
  })

  frames = parallel.map(timeline.stages(morph.fields.size, frame_count), stage => {
    alignment = if stage is :melting(leg, _, _) {
      searches[leg].best.guess.alignment
    } else {
      as_supplied
    }

    Frame {
      stage,
      alignment,
      counts: morph.counts(stage, alignment),
      between: moments_before(searches, stage),
    }
  })

  prove every leg in 0..legs {
    searches[leg].leg.index == leg
      and searches[leg].leg.steps == timeline.steps_in_leg(leg, legs, frame_count)
      and search.are_counts_along(
        searches[leg].moments,
        morph,
        searches[leg].leg,
        searches[leg].best.guess.alignment,
      )
  }

  prove every leg in 0..legs {
    first = timeline.frame_of_solid(leg, legs, frame_count)
    every step in 0..=searches[leg].leg.steps {
      frames[first + step].counts == searches[leg].moments[step * searches[leg].leg.cuts]
    }
  } by {
    search.frames_are_moments(
      searches[leg].moments,
      morph,
      searches[leg].leg,
      searches[leg].best.guess.alignment,
    )
  }

  prove every leg in 0..legs {
    first = timeline.frame_of_solid(leg, legs, frame_count)
    cuts = searches[leg].leg.cuts
    every step in 1..=searches[leg].leg.steps {
      frames[first + step].between == searches[leg].moments[(step - 1) * cuts + 1..step * cuts]
    }
  }

  Film { searches, frames }
}

fn moments_before(searches: [Search], stage: Stage) -> [Counts] {
  match stage {
    :solid(0) => []
    :solid(index) => searches[index - 1].moments_before(searches[index - 1].leg.steps)
    :melting(leg, step, _) => searches[leg].moments_before(step)
  }
}
