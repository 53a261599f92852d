// The frames of a morph's best attempt.
import parallel
import ./alignment { Alignment, as_supplied }
import ./morph { Morph }
import ./search { Search, Tries }
import ./timeline { FrameCount, Stage }
import ./topology { Counts }

pub data Frame { stage: Stage, alignment: Alignment, counts: Counts }

// There's a search for each leg.
pub data Film { searches: List<Search>, frames: List<Frame> }

// Whether a leg's frames change just as much as its best attempt's score says, and no more than
// they would with any alignment that was tried.
spec fn Film.has_best_attempt(self, morph: Morph, leg: Size) -> Bool {
  first = timeline.frame_of_solid(leg, @searches.size, @frames.size)
  last = timeline.frame_of_solid(leg + 1, @searches.size, @frames.size)
  if not (leg < @searches.size and 0 <= first < last < @frames.size) { return false }
  changes = search.changes_in(@frames[first..last + 1].map(frame => frame.counts))
  changes == @searches[leg].best.changes and every attempt in @searches[leg].tried {
    attempt.is_fairly_scored(morph, leg, last - first) and changes <= attempt.changes
  }
}

// Every leg starts and ends on a supplied solid, so the best of each makes the best of the whole.
pub fn plan(morph: Morph, frame_count: FrameCount, tries: Tries) -> Film {
  require 2 <= morph.fields.size <= frame_count
  claim result.frames.size == frame_count
  claim result.frames[0].stage == :solid(0)
  claim result.frames[frame_count - 1].stage == :solid(morph.fields.size - 1)
  claim every index in 0..morph.fields.size {
    result.frames.any(frame => frame.stage == :solid(index))
  }

  claim result.frames.map(frame => frame.stage) == timeline.stages(morph.fields.size, frame_count)

  // Each frame's counts are those of its own shape, on the morph's one grid.
  claim every frame in result.frames {
    frame.counts == morph.shape(frame.stage, frame.alignment).counts(morph.spacing)
  }

  // Each blend is aligned as in the attempt that its leg's search kept.
  claim result.searches.size == morph.fields.size - 1
  claim every frame in result.frames {
    if frame.stage is :melting(leg, _, _) {
      leg < result.searches.size
        and identical(frame.alignment, result.searches[leg].best.guess.alignment)
    }
  }

  claim every leg in 0..result.searches.size { result.has_best_attempt(morph, leg) }

  legs = morph.fields.size - 1
  searches = List.filled_by(legs, leg => {
    search.align(morph, leg, timeline.steps_in_leg(leg, legs, frame_count), tries)
  })

  frames = parallel.map(timeline.stages(morph.fields.size, frame_count), stage => {
    alignment = if stage is :melting(leg, _, _) {
      searches[leg].best.guess.alignment
    } else {
      as_supplied
    }

    Frame { stage, alignment, counts: morph.counts(stage, alignment) }
  })

  // The frames of a leg are the very ones that its best attempt was scored on.
  prove every leg in 0..legs {
    first = timeline.frame_of_solid(leg, legs, frame_count)
    last = timeline.frame_of_solid(leg + 1, legs, frame_count)
    counts = frames[first..last + 1].map(frame => frame.counts)
    search.are_counts_along(counts, morph, leg, last - first, searches[leg].best.guess.alignment)
  }

  Film { searches, frames }
}
