import ./samples { ball, doughnut, morph_of }
import ./timeline { straight }

const tilted_ring = "add ring at 1 0.5 0 radius 0.7 tube 0.3 axis 1 0.2 1"

test "rings that tear as supplied are laid hole on hole" {
  search = align(morph_of([doughnut, tilted_ring]), straight(0), 8, 20)
  expect search.tried[0].guess.idea == :supplied and search.tried[0].changes > 0
  expect search.best.guess.idea == :holes and search.best.changes == 0
}

test "balls that are apart are laid center on center" {
  search = align(morph_of([ball, "add ball radius 1 at 5 0 0"]), straight(0), 4, 20)
  expect search.tried.map(attempt => attempt.changes) == [2, 0]
  expect search.best.guess.idea == :centers
}

test "the search stops at the one change that can't be avoided" {
  search = align(morph_of([ball, doughnut]), straight(0), 6, 20)
  expect search.tried.size == 1 and search.best.changes == 1
}

test "a hopeless search uses all of its tries, half on nudges, and repeats exactly" {
  // Linked rings can't come apart without tearing.
  ring = "add ring radius 1 tube 0.3"
  morph = morph_of(["{ring}; {ring} at 1 0 0 axis y", "{ring}; {ring} at 3 0 0 axis y"], 24)
  search = align(morph, straight(0), 8, 6)
  expect search.tried.map(attempt => attempt.guess.is_nudged)
    == [false, false, false, true, true, true]
  expect search.best.changes > 0
  expect align(morph, straight(0), 8, 6).tried == search.tried
}

test "the first guess moves nothing, and its nudges stay close, however far off the origin is" {
  morph = morph_of(["{ball} at 5000 0 0", "{ball} at 5001 0 0"])
  first = align(morph, straight(0), 2, 1).best.guess
  point = geometry.vec(5000, 1, 0)
  expect (first.alignment.poses(0).1.undo(point) - point).length() < 1e-9

  var rng = random.new(each(0..5))
  expect (first.nudged(2, edit rng).alignment.poses(0).1.undo(point) - point).length() < 2
}

test "of attempts that change equally, the briefer tear wins, and then the earlier" {
  guess = Guess { idea: :supplied, alignment: alignment.as_supplied }
  long = Attempt { guess, changes: 2, strays: 5 }
  brief = Attempt { ..long, strays: 1 }
  var search = Search {
    stretch: Stretch { ends: straight(0), steps: 8, cuts: 1 },
    tried: [long],
    best: long,
    moments: [],
  }

  search.record(brief, [])
  search.record(Attempt { ..brief, guess: Guess { ..guess, is_nudged: true } }, [])
  expect search.best == brief
}

test "a frame strays only if it's unlike both solids" {
  // The ball vanishes for three frames in the first morph, and opens its hole once in the second.
  expect align(morph_of([ball, "{ball} at 9 0 0"]), straight(0), 4, 1).best.strays == 3
  expect align(morph_of([ball, doughnut]), straight(0), 12, 1).best.strays == 0
}

test "no guess more than doubles or halves a solid, however often it's nudged" {
  (wide, narrow) = ("add ring radius 2 tube 0.3", "add ring radius 0.6 tube 0.3")
  morph = morph_of(each([wide, narrow], [narrow, wide]), 40)
  obvious = guesses.first_guesses(morph.fields[0], morph.fields[1], morph.spacing, 50)
  expect obvious.any(guess => guess.alignment.growth != 1)
  expect obvious.all(guess => 0.5 <= guess.alignment.growth <= 2)

  var rng = random.new(1), guess = obvious[0]
  for _ in 0..1000 {
    guess = guess.nudged(1, edit rng)
    expect 0.5 <= guess.alignment.growth <= 2
  }
}

test "guesses are given up, but only those that would have lost" {
  // The coat joins the thicker rings while they're linked, so that leg is counted only at its
  // frames.
  (tube, steps, cuts) = each((0.3, 30, 1), (0.2, 3, 32), (0.2, 30, 4))
  ring = "add ring radius 1 tube {tube}"
  morph = morph_of(["{ring}; {ring} at 1 0 0 axis y", "{ring}; {ring} at 3 0 0 axis y"], 32)
  search = align(morph, straight(0), steps, 12)
  expect search.stretch.cuts == cuts and search.tried.count(attempt => attempt.is_partial) >= 4

  var replayed = search.tried[0]
  for attempt in search.tried {
    moments = List.filled_by(search.moments.size, at => {
      if 0 < at < search.stretch.last() {
        morph.counts(search.stretch.stage(at), attempt.guess.alignment)
      } else {
        search.moments[at]
      }
    })

    in_full = score(attempt.guess, search.stretch, moments.map(counts => some(counts)))
    if in_full.beats(replayed) {
      replayed = in_full
      expect not attempt.is_partial
    }

    expect attempt.changes <= in_full.changes and attempt.strays <= in_full.strays
  }

  expect replayed == search.best
}

// Returns a search that kept its second attempt, for other modules' tests.
pub fn sample(ends: Ends, is_nudged: Bool) -> Search {
  first = Attempt {
    guess: Guess { idea: :supplied, alignment: alignment.as_supplied },
    changes: 0,
    strays: 0,
  }

  best = Attempt { ..first, guess: Guess { ..first.guess, is_nudged } }
  Search { stretch: Stretch { ends, steps: 1, cuts: 1 }, tried: [first, best], best, moments: [] }
}
