// Tries alignments for one leg of a morph, and keeps the one whose counts change least.
import parallel
import random
import ./alignment
import ./guesses { Guess }
import ./morph { Morph }
import ./topology { Counts }

pub type Tries = Int where it >= 1

// `changes` is how many pieces, tunnels and cavities come or go, from each frame to the next.
// `strays` is how many frames are unlike both ends, so that a brief tear beats a long one.
pub data Attempt { guess: Guess, changes: Size, strays: Size }

fn Attempt.beats(self, other: Attempt) -> Bool {
  (@changes, @strays) < (other.changes, other.strays)
}

fn difference(a: Counts, b: Counts) -> Int {
  (a.pieces - b.pieces).abs() + (a.tunnels - b.tunnels).abs() + (a.cavities - b.cavities).abs()
}

fn count_changes(frames: [Counts]) -> Size {
  // So a tear-free attempt beats every torn one.
  claim (result == 0) == every frame in 1..frames.size { frames[frame] == frames[frame - 1] }

  var changes = 0
  for frame in 1..frames.size {
    invariant changes >= 0

    changes += difference(frames[frame - 1], frames[frame])
  }

  changes
}

// All that has been tried. Of equally good attempts, the best is the earliest.
pub type Search { pub readonly tried: List<Attempt>, pub readonly best: Attempt }
  claim any attempt in @tried { identical(attempt, @best) }
  claim every attempt in @tried { @best.changes <= attempt.changes }

fn Search.record(edit self, attempt: Attempt) {
  claim identical(@tried, old @tried + [attempt])

  if attempt.beats(@best) { @best = attempt }
  @tried.push(attempt)
}

// Tries the obvious alignments, and then nudges the best. It stops once none could do better.
pub fn align(morph: Morph, leg: Size, steps: Size, tries: Tries) -> Search {
  claim 1 <= result.tried.size <= tries

  (from, to) = (morph.fields[leg], morph.fields[leg + 1])
  start = morph.counts(:solid(leg), alignment.as_supplied)
  end = morph.counts(:solid(leg + 1), alignment.as_supplied)

  // At least half of the tries are left for nudging.
  obvious = guesses.first_guesses(from, to, morph.spacing).first_items(tries.ceil_div(2))
  size = to.bounds.size().max_abs_component()

  first = measure(morph, leg, steps, start, end, obvious[0])
  var search = Search { tried: [first], best: first }, rng = random.new(1)
  while search.tried.size < tries and search.best.changes > difference(start, end) {
    guess = obvious.get(search.tried.size) else search.best.guess.nudged(size, edit rng)
    search.record(measure(morph, leg, steps, start, end, guess))
  }

  search
}

fn measure(
  morph: Morph,
  leg: Size,
  steps: Size,
  start: Counts,
  end: Counts,
  guess: Guess,
) -> Attempt {
  between = parallel.filled_by(steps - 1, index => {
    morph.counts(:melting(leg, index + 1, steps), guess.alignment)
  })

  strays = between.count(counts => counts != start and counts != end)
  Attempt { guess, changes: count_changes([start] + between + [end]), strays }
}
