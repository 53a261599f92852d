// Tries alignments for one stretch of a morph, and keeps the one whose counts change least.
import parallel
import random
import ./alignment { Alignment }
import ./geometry
import ./guesses { Guess }
import ./morph { Morph }
import ./timeline { Ends, Stretch }
import ./topology { Counts }

pub type Tries = Int where it >= 1

// `changes` is how many pieces, tunnels and cavities come or go, from each moment to the next.
// `strays` is how many frames are unlike both ends, so that a brief tear beats a long one.
// A partial attempt was given up once it was sure to lose, and has only those seen by then.
pub data Attempt { guess: Guess, changes: Size, strays: Size, is_partial: Bool = false }

fn Attempt.beats(self, other: Attempt) -> Bool {
  (@changes, @strays) < (other.changes, other.strays)
}

pub fn difference(a: Counts, b: Counts) -> Int {
  claim result == changes_between(a, b)

  (a.pieces - b.pieces).abs() + (a.tunnels - b.tunnels).abs() + (a.cavities - b.cavities).abs()
}

// How many pieces, tunnels and cavities come or go in a run of moments.
pub spec fn changes_in(moments: [Counts]) -> Int {
  range_list(1, moments.size).sum(at => changes_between(moments[at - 1], moments[at]))
}

spec fn changes_between(was: Counts, now: Counts) -> Int {
  come_or_go(was.pieces, now.pieces)
    + come_or_go(was.tunnels, now.tunnels)
    + come_or_go(was.cavities, now.cavities)
}

spec fn come_or_go(was: Int, now: Int) -> Int { max(was, now) - min(was, now) }

// How many changes the counts of two shapes force on any melt from one to the other.
pub spec fn least_changes(morph: Morph, ends: Ends) -> Int {
  start = morph.counts(:stop(ends.from), alignment.as_supplied)
  changes_between(start, morph.counts(:stop(ends.to), alignment.as_supplied))
}

// Whether a stretch is checked between its frames, if its two ends have the same counts, and
// otherwise only at them.
spec fn is_cut_as_needed(morph: Morph, stretch: Stretch) -> Bool {
  start = morph.counts(:stop(stretch.ends.from), alignment.as_supplied)
  end = morph.counts(:stop(stretch.ends.to), alignment.as_supplied)
  stretch.cuts == if start == end { timeline.cuts_to_check(stretch.steps) } else { 1 }
}

// Whether these are the counts at all of a stretch's moments, when it's aligned this way.
pub spec fn are_counts_along(
  counts: [Counts],
  morph: Morph,
  stretch: Stretch,
  aligned: Alignment,
) -> Bool {
  counts.size == stretch.steps * stretch.cuts + 1
    and counts[0] == morph.counts(:stop(stretch.ends.from), alignment.as_supplied)
    and counts[counts.size - 1] == morph.counts(:stop(stretch.ends.to), alignment.as_supplied)
    and every at in 1..counts.size - 1 { counts[at] == morph.counts(stretch.stage(at), aligned) }
}

// Whether the attempt's score is what its own alignment does at the stretch's moments. If it's
// partial, the alignment does at least that much.
pub spec fn Attempt.is_fairly_scored(self, morph: Morph, stretch: Stretch) -> Bool {
  every counts: List<Counts> {
    if are_counts_along(counts, morph, stretch, @guess.alignment) {
      if @is_partial { @changes <= changes_in(counts) } else { @changes == changes_in(counts) }
    }
  }
}

fn count_changes(moments: [Counts]) -> Size {
  claim result == changes_in(moments)

  // So a tear-free attempt beats every torn one.
  claim (result == 0) == every at in 1..moments.size { moments[at] == moments[at - 1] }

  var changes = 0
  for at in 1..moments.size { changes += difference(moments[at - 1], moments[at]) }

  changes
}

// All that has been tried. Of equally good attempts, the best is the earliest.
pub type Search {
  pub readonly stretch: Stretch,
  pub readonly tried: List<Attempt>,
  pub readonly best: Attempt,
  pub readonly moments: List<Counts>,  // the best attempt's counts at each of the stretch's moments
}
  claim any attempt in @tried { identical(attempt, @best) }
  claim every attempt in @tried { @best.changes <= attempt.changes }
  claim @tried.size > 0 and @tried[0].guess.is_as_supplied()

  // The two scores that are printed are complete.
  claim not @best.is_partial and not @tried[0].is_partial

// Whether `moments` are counted with the best attempt's alignment, and change just as much as its
// score says, and no more than they would with any alignment that was tried.
pub spec fn Search.has_best_attempt(self, morph: Morph) -> Bool {
  opaque

  is_cut_as_needed(morph, @stretch)
    and are_counts_along(@moments, morph, @stretch, @best.guess.alignment)
    and changes_in(@moments) == @best.changes
    and every attempt in @tried {
      attempt.is_fairly_scored(morph, @stretch) and changes_in(@moments) <= attempt.changes
    }
}

fn Search.record(edit self, attempt: Attempt, take moments: List<Counts>) {
  proved require not (attempt.is_partial and attempt.beats(@best))
  claim identical(@tried, old @tried + [attempt]) and @stretch == old @stretch
  claim if attempt.beats(old @best) {
    identical(@best, attempt) and @moments == old moments
  } else {
    identical(@best, old @best) and @moments == old @moments
  }

  if attempt.beats(@best) {
    @best = attempt
    @moments = moments
  }

  @tried.push(attempt)
}

// Returns the best attempt's counts at the checked moments that lead up to a step's frame.
pub fn Search.moments_before(self, step: Size) -> [Counts] {
  @moments[(step - 1) * @stretch.cuts + 1..step * @stretch.cuts]
}

// Tries the obvious alignments, and then nudges the best. It stops once none could do better.
pub fn align(morph: Morph, ends: Ends, steps: Size, tries: Tries) -> Search {
  require steps > 0
  claim 1 <= result.tried.size <= tries
  claim result.stretch.ends == ends and result.stretch.steps == steps
  claim result.has_best_attempt(morph)
  claim result.best.changes >= least_changes(morph, ends)

  (from, to) = (morph.field(ends.from), morph.field(ends.to))
  start = morph.counts(:stop(ends.from), alignment.as_supplied)
  end = morph.counts(:stop(ends.to), alignment.as_supplied)

  // If the ends' counts differ, the stretch has to tear anyway, and only its frames are counted.
  stretch = Stretch {
    ends,
    steps,
    cuts: if start == end { timeline.cuts_to_check(steps) } else { 1 },
  }

  // At least half of the tries are left for nudging.
  obvious = guesses.first_guesses(from, to, morph.spacing, tries.ceil_div(2))
  size = geometry.longest_side(to.bounds)

  between = parallel.filled_by(
    stretch.last() - 1,
    at => morph.counts(stretch.stage(at + 1), obvious[0].alignment),
  )
  moments = [start] + between + [end]
  first = score(obvious[0], stretch, moments.map(counts => some(counts)))
  prove are_counts_along(moments, morph, stretch, obvious[0].alignment)
  prove every counts: List<Counts> {
    if are_counts_along(counts, morph, stretch, obvious[0].alignment) { counts == moments }
  }

  prove first.is_fairly_scored(morph, stretch)
  var search = Search { stretch, tried: [first], best: first, moments }, rng = random.new(1)
  while search.tried.size < tries and search.best.changes > difference(start, end) {
    invariant are_counts_along(search.moments, morph, stretch, search.best.guess.alignment)
    invariant every attempt in search.tried { attempt.is_fairly_scored(morph, stretch) }

    guess = obvious.get(search.tried.size) else search.best.guess.nudged(size, edit rng)
    (attempt, counts) = search.measure(morph, guess)
    search.record(attempt, counts)
  }

  prove is_cut_as_needed(morph, search.stretch)
  prove search.best.is_fairly_scored(morph, stretch)
  prove changes_in(search.moments) == search.best.changes
  proof ends_force_changes(search.moments)
  search
}

// Returns a guess's score and its counts, or gives up once it can't beat the best attempt. Most
// guesses tear about where the best one does, so the counting starts there and spreads out.
fn Search.measure(self, morph: Morph, guess: Guess) -> (Attempt, List<Counts>) {
  proved require are_counts_along(@moments, morph, @stretch, @best.guess.alignment)
  claim identical(result.0.guess, guess)
  claim result.0.is_fairly_scored(morph, @stretch)
  claim if result.0.is_partial {
    not result.0.beats(@best)
  } else {
    are_counts_along(result.1, morph, @stretch, guess.alignment)
  }

  last = @stretch.last()
  inner = List.filled_by(last - 1, at => at + 1)
  tears = List.filled_by(last, at => at + 1).filter(at => @moments[at] != @moments[at - 1])
  var seen = List.filled_by(last + 1, at => if 0 < at < last { none } else { some(@moments[at]) })
  var reach = 2
  loop {
    attempt = score(guess, @stretch, seen)
    if not (attempt.is_partial and attempt.beats(@best)) { return (attempt, counted(seen)) }

    due = inner.filter(
      at => seen[at] is none and tears.any(tear => tear - reach <= at < tear + reach)
    )
    found = parallel.map(due, at => morph.counts(@stretch.stage(at), guess.alignment))
    for at, counts in found {
      invariant seen.size == last + 1 and seen[0] == @moments[0] and seen[last] == @moments[last]
      invariant every moment in 1..last {
        if seen[moment] is some(known) {
          known == morph.counts(@stretch.stage(moment), guess.alignment)
        }
      }

      seen[due[at]] = counts
    }

    reach *= 2
  }
}

// `seen` has none for a moment that hasn't been counted. Counting it can only raise the score.
fn score(guess: Guess, stretch: Stretch, seen: [Counts?]) -> Attempt {
  proved require seen.size > 0 and seen[0] is not none
  claim identical(result.guess, guess) and result.is_partial == seen.has(none)
  claim every counts: List<Counts> {
    if is_part_of(seen, counts) {
      if result.is_partial {
        result.changes <= changes_in(counts)
      } else {
        result.changes == changes_in(counts)
      }
    }
  }

  prove every counts: List<Counts> {
    if is_part_of(seen, counts) {
      changes_in(seen.filter_map(known => known)) <= changes_in(counts)
    }
  } by {
    if is_part_of(seen, counts) { skipping_adds_no_changes(seen, counts) }
  }

  frames = List.filled_by(stretch.steps, step => seen[step * stretch.cuts])
  strays = frames.count(
    counts => counts is not none and counts != seen[0] and counts != seen[stretch.last()]
  )
  Attempt { guess, changes: count_changes(counted(seen)), strays, is_partial: seen.has(none) }
}

fn counted(seen: [Counts?]) -> List<Counts> {
  claim result == seen.filter_map(known => known)
  claim if not seen.has(none) { is_part_of(seen, result) }

  seen.filter_map(known => known)
}

// Whether each moment that has been counted has the same counts in both.
spec fn is_part_of(seen: [Counts?], counts: [Counts]) -> Bool {
  seen.size == counts.size and every at in 0..seen.size {
    if seen[at] is some(known) { known == counts[at] }
  }
}

// Going straight from one counted moment to the next is never the longer way.
proof fn skipping_adds_no_changes(seen: [Counts?], counts: [Counts]) {
  require is_part_of(seen, counts), seen.size > 0, seen[0] is not none

  spec kept = seen.filter_map(known => known)
  claim kept.size > 0
  claim changes_in(kept) + changes_between(kept[kept.size - 1], counts[counts.size - 1])
    <= changes_in(counts)

  if seen.size > 1 {
    last = seen.size - 1
    skipping_adds_no_changes(seen[..last], counts[..last])
    one_more_moment(counts)
    if seen[last] is not none { one_more_moment(kept) }
  }
}

proof fn ends_force_changes(moments: [Counts]) {
  require moments.size > 0
  claim changes_between(moments[0], moments[moments.size - 1]) <= changes_in(moments)

  if moments.size > 1 { ends_force_changes(moments[..moments.size - 1]) }
}

proof fn one_more_moment(moments: [Counts]) {
  require moments.size > 1

  spec last = moments.size - 1
  claim changes_in(moments)
    == changes_in(moments[..last]) + changes_between(moments[last - 1], moments[last])
}
