// Compares the search and the verdict with a plain version, which counts every checked moment of
// every alignment. It shares only the guesses and the rule for counting one shape.
import random { Rng }
import ./alignment { as_supplied }
import ./film
import ./guesses { Guess }
import ./morph { Morph }
import ./report
import ./samples { morph_of, random_vec }
import ./timeline { straight }
import ./topology { Counts }

// `moments` has a leg's counts from end to end, and every `cuts`th of them is a frame's.
pub data PlainAttempt { guess: Guess, moments: List<Counts>, cuts: Int }

fn plain_attempt(morph: Morph, leg: Size, steps: Size, guess: Guess) -> PlainAttempt {
  (start, end) = (
    morph.counts(:stop(:solid(leg)), as_supplied),
    morph.counts(:stop(:solid(leg + 1)), as_supplied),
  )
  var cuts = 1
  while start == end and (cuts < 4 or steps * cuts < 96) { cuts += 1 }

  var moments: List<Counts> = [start]
  for at in 1..steps * cuts {
    moments.push(morph.counts(:melting(straight(leg), at, steps * cuts), guess.alignment))
  }

  PlainAttempt { guess, moments: moments + [end], cuts }
}

fn named(counts: Counts) -> [(Str, Int); 3] {
  [("pieces", counts.pieces), ("tunnels", counts.tunnels), ("cavities", counts.cavities)]
}

pub fn changes(moments: [Counts]) -> Int {
  var total = 0
  for at in 1..moments.size {
    for kind in 0..3 {
      total += (named(moments[at])[kind].1 - named(moments[at - 1])[kind].1).abs()
    }
  }

  total
}

fn PlainAttempt.ends(self) -> List<Counts> { [@moments[0], @moments[@moments.size - 1]] }

fn PlainAttempt.score(self) -> (Int, Int) {
  frames = @moments.chunks(@cuts).map(step => step[0])
  (changes(@moments), frames.count(counts => not @ends().has(counts)))
}

// Returns the best attempt, and the words for how it was found.
pub fn plain_search(morph: Morph, leg: Size, steps: Size, tries: Int) -> (PlainAttempt, Text) {
  (from, to) = (morph.fields[leg], morph.fields[leg + 1])
  obvious = guesses.first_guesses(from, to, morph.spacing, tries.ceil_div(2))
  supplied = plain_attempt(morph, leg, steps, obvious[0])
  var best = supplied, tried = 1, rng = random.new(1)
  while tried < tries and changes(best.moments) > changes(best.ends()) {
    guess =
      obvious.get(tried) else best.guess.nudged(to.bounds.size().max_abs_component(), edit rng)
    attempt = plain_attempt(morph, leg, steps, guess)
    if attempt.score() < best.score() { best = attempt }
    tried += 1
  }

  var words = best.guess.idea.words + if best.guess.is_nudged { ", then nudged" } else { "" }
  if tried > 1 {
    kept = changes(best.moments).with_noun("change", "changes")
    words.add(
      " ({tried} alignments tried; {kept}, against {changes(supplied.moments)} as supplied)"
    )
  }

  (best, words)
}

fn change_words(was: Counts, now: Counts) -> Text {
  var words = List<Text>()
  for kind, (name, count) in named(was) {
    if count != named(now)[kind].1 { words.push("{name} go from {count} to {named(now)[kind].1}") }
  }

  words.join(", ")
}

// `first` is the number of the frame that the attempt starts on.
pub fn PlainAttempt.offending_lines(self, first: Int) -> List<Text> {
  var lines = List<Text>()
  for step in 0..(@moments.size - 1) / @cuts {
    frame = first + step + 1
    moments = @moments[step * @cuts..(step + 1) * @cuts + 1]
    (was, now) = (moments[0], moments[@cuts])
    if now != was {
      lines.push("  frame {frame}: {change_words(was, now)}")
    } else if moments.first_where(counts => counts != was) is some(brief) {
      when = "briefly, between frames {frame - 1} and {frame}"
      lines.push("  frame {frame}: {change_words(was, brief)} ({when})")
    }
  }

  lines
}

// Returns the report's lines on each leg, and those on each offending frame.
fn plain_lines(morph: Morph, frames: Size, tries: Int) -> (List<Text>, List<Text>) {
  legs = morph.fields.size - 1
  var searches = List<Text>(), offending = List<Text>(), frame = 0
  for leg in 0..legs {
    steps = (frames - 1 - frame).ceil_div(legs - leg)
    (attempt, words) = plain_search(morph, leg, steps, tries)
    searches.push("s{leg} into s{leg + 1}: {words}")
    offending.append(attempt.offending_lines(frame))
    frame += steps
  }

  (searches, offending)
}

// Returns the notes that go with a report's lines on its legs and on its offending frames.
pub fn nudge_notes(legs: [Text], offending: [Text]) -> List<Text> {
  legs.filter(line => offending.is_empty() and line.contains(", then nudged")).map(line => {
    "Note: {line.cut(':').0.trim()} had to be nudged, so it may hide a tear that wasn't counted."
  })
}

// Returns a ball, a ring, a hollow ball or a pair of balls, somewhere near the origin.
fn random_solid(kind: Int, edit rng: Rng) -> Text {
  center = random_vec(edit rng) * 2 - 1
  (x, y, z) = (center.x, center.y, center.z)
  axis = samples.words(random_vec(edit rng) - 0.5)
  match kind {
    0 => "add ball radius 1 at {2 * x} {y} {z}"
    1 => "add ring radius 1 tube 0.35 at {x} {y} {z} axis {axis}"
    2 => "add ball radius 1.3 at {x} 0 0; carve ball radius 0.7 at {x} {y / 2} {z / 2}"
    else => "add ball radius 0.5 at {x} {y} 0.9; add ball radius 0.5 at {-x} {-y} -0.9"
  }
}

test "a random morph is searched and judged by every frame and checked moment" {
  seed = each(0..100)
  var rng = random.new(seed), kind = seed % 4, solids = List<Text>()
  for _ in 0..2 + Int(seed % 3 == 0) {
    solids.push(random_solid(kind, edit rng))
    if rng.below(4) == 0 { kind = rng.below(4) }
  }

  morph = morph_of(solids.map(parts => parts[..]), 10)
  (frames, tries) = (solids.size + [0, 1, 4, 9, 22, 38][rng.below(6)], 1 + rng.below(6))
  lines = report.text(["s0", "s1", "s2"], morph.filled, film.plan(morph, frames, tries), []).lines()

  (searches, offending) = plain_lines(morph, frames, tries)
  expect lines.filter(line => line.starts_with("  frame ")).join("\n") == offending.join("\n")
  expect lines.any(line => line.starts_with("Tear-free")) == offending.is_empty()
  expect lines[..searches.size].join("\n") == searches.join("\n")
  expect lines.filter(line => line.starts_with("Note")).join("\n")
    == nudge_notes(searches, offending).join("\n")
}
