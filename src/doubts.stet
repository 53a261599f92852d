// Takes a closer look, for what the grid or the frames were too coarse to show. A doubt is told to
// the user, but the verdict stays with the frames and their grid.
import parallel
import ./film { Film }
import ./morph { Morph }
import ./timeline
import ./topology { Counts }
import ./verdict

pub type Doubt =
  | coarse_grid(solid: Size, finer: Counts)  // A grid twice as fine counts this solid differently.
  | hidden_change(after_frame: Size)  // The counts change and change back between two frames.

pub fn find(morph: Morph, film: Film) -> List<Doubt> {
  var found = List<Doubt>()
  for frame in film.frames {
    :solid(index) = frame.stage else continue
    finer = morph.shape(frame.stage, frame.alignment).counts(morph.spacing / 2)
    if finer != frame.counts { found.push(:coarse_grid(index, finer)) }
  }

  if verdict.judge(film.frames.map(frame => frame.counts)) is :tear_free {
    found.extend(hidden_changes(morph, film).map(frame => Doubt.hidden_change(frame)))
  }

  found
}

// Returns the frames after which the counts aren't the first frame's, at some moment before the
// next.
fn hidden_changes(morph: Morph, film: Film) -> List<Size> {
  var found = List<Size>(), first_frame = 0
  for leg, search in film.searches {
    steps = timeline.steps_in_leg(leg, film.searches.size, film.frames.size)

    // Each step is cut in four or more, so that a leg is counted at least 96 times.
    cuts = max(4, 96.ceil_div(steps))
    counts = parallel.filled_by(steps * cuts - 1, at => {
      morph.counts(:melting(leg, at + 1, steps * cuts), search.best.guess.alignment)
    })

    for at, seen in counts {
      if seen != film.frames[0].counts { found.push(first_frame + (at + 1) / cuts) }
    }

    first_frame += steps
  }

  found.dedup()
  found
}
