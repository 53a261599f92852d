// Tries alignments for one leg of a morph, and keeps the one whose counts change least.
import parallel
import random
import ./alignment { Alignment }
import ./guesses { Guess }
import ./morph { Morph }
import ./topology { Counts }

pub type Tries = Int where it >= 1

// `changes` is how many pieces, tunnels and cavities come or go, from each frame to the next.
// `strays` is how many frames are unlike both ends, so that a brief tear beats a long one.
pub data Attempt { guess: Guess, changes: Size, strays: Size }

fn Attempt.beats(self, other: Attempt) -> Bool {
  (@changes, @strays) < (other.changes, other.strays)
}

fn difference(a: Counts, b: Counts) -> Int {
  (a.pieces - b.pieces).abs() + (a.tunnels - b.tunnels).abs() + (a.cavities - b.cavities).abs()
}

// How many pieces, tunnels and cavities come or go in a run of frames.
pub spec fn changes_in(frames: [Counts]) -> Int {
  range_list(1, frames.size).sum(frame => {
    (was, now) = (frames[frame - 1], frames[frame])
    come_or_go(was.pieces, now.pieces)
      + come_or_go(was.tunnels, now.tunnels)
      + come_or_go(was.cavities, now.cavities)
  })
}

spec fn come_or_go(was: Int, now: Int) -> Int { max(was, now) - min(was, now) }

// Whether these are the counts of a leg's frames, both ends included, when it's aligned this way.
pub spec fn are_counts_along(
  counts: [Counts],
  morph: Morph,
  leg: Size,
  steps: Size,
  aligned: Alignment,
) -> Bool {
  counts.size == steps + 1
    and counts[0] == morph.counts(:solid(leg), alignment.as_supplied)
    and counts[steps] == morph.counts(:solid(leg + 1), alignment.as_supplied)
    and every step in 1..steps {
      counts[step] == morph.counts(:melting(leg, step, steps), aligned)
    }
}

// Whether the attempt's score is what its own alignment does to the leg's frames.
pub spec fn Attempt.is_fairly_scored(self, morph: Morph, leg: Size, steps: Size) -> Bool {
  every counts: List<Counts> {
    if are_counts_along(counts, morph, leg, steps, @guess.alignment) {
      @changes == changes_in(counts)
    }
  }
}

fn count_changes(frames: [Counts]) -> Size {
  claim result == changes_in(frames)

  // So a tear-free attempt beats every torn one.
  claim (result == 0) == every frame in 1..frames.size { frames[frame] == frames[frame - 1] }

  var changes = 0
  for frame in 1..frames.size {
    invariant changes >= 0

    changes += difference(frames[frame - 1], frames[frame])
  }

  changes
}

// All that has been tried. Of equally good attempts, the best is the earliest.
pub type Search { pub readonly tried: List<Attempt>, pub readonly best: Attempt }
  claim any attempt in @tried { identical(attempt, @best) }
  claim every attempt in @tried { @best.changes <= attempt.changes }
  claim @tried.size > 0 and @tried[0].guess.is_as_supplied()

fn Search.record(edit self, attempt: Attempt) {
  claim identical(@tried, old @tried + [attempt])

  if attempt.beats(@best) { @best = attempt }
  @tried.push(attempt)
}

// Tries the obvious alignments, and then nudges the best. It stops once none could do better.
pub fn align(morph: Morph, leg: Size, steps: Size, tries: Tries) -> Search {
  require steps > 0
  claim 1 <= result.tried.size <= tries

  claim every attempt in result.tried { attempt.is_fairly_scored(morph, leg, steps) }

  (from, to) = (morph.fields[leg], morph.fields[leg + 1])
  start = morph.counts(:solid(leg), alignment.as_supplied)
  end = morph.counts(:solid(leg + 1), alignment.as_supplied)

  // At least half of the tries are left for nudging.
  obvious = guesses.first_guesses(from, to, morph.spacing, tries.ceil_div(2))
  size = to.bounds.size().max_abs_component()

  first = measure(morph, leg, steps, start, end, obvious[0])
  var search = Search { tried: [first], best: first }, rng = random.new(1)
  while search.tried.size < tries and search.best.changes > difference(start, end) {
    guess = obvious.get(search.tried.size) else search.best.guess.nudged(size, edit rng)
    search.record(measure(morph, leg, steps, start, end, guess))
  }

  search
}

fn measure(
  morph: Morph,
  leg: Size,
  steps: Size,
  start: Counts,
  end: Counts,
  guess: Guess,
) -> Attempt {
  proved require steps > 0
  proved require start == morph.counts(:solid(leg), alignment.as_supplied)
  proved require end == morph.counts(:solid(leg + 1), alignment.as_supplied)
  claim identical(result.guess, guess)
  claim result.is_fairly_scored(morph, leg, steps)

  between = parallel.filled_by(steps - 1, index => {
    morph.counts(:melting(leg, index + 1, steps), guess.alignment)
  })

  prove every counts: List<Counts> {
    if are_counts_along(counts, morph, leg, steps, guess.alignment) {
      counts == [start] + between + [end]
    }
  }

  strays = between.count(counts => counts != start and counts != end)
  Attempt { guess, changes: count_changes([start] + between + [end]), strays }
}
