// Compares --halfway and --pause with a plain version. That edits the scene's text to make a filled
// form, and melts each stretch as a leg between two supplied solids.
import random { Rng }
import ./alignment { as_supplied }
import ./checked_moments { changes, nudge_notes, plain_search }
import ./film
import ./geometry { vec }
import ./grid { Grid }
import ./morph { Morph }
import ./report
import ./samples { morph_of, random_vec, solid }
import ./topology { Counts }

// This ends every scene. It's longer than any filled form, so the voxel is always the same.
const ruler = "add cylinder radius 0.3 height 4.5"
const voxels = 22

// `line` is the scene's line for the first part.
data Form { name: Text, parts: List<Text>, line: Int, note: Text? = none }

fn measured(forms: [Form]) -> Morph {
  texts = forms.map(form => form.parts.join("\n"))
  morph_of(texts.map(text => text[..]) + [ruler], voxels)
}

fn Form.counts(self) -> Counts { measured([self]).counts(:stop(:solid(0)), as_supplied) }
fn Form.length(self) -> F64 { solid(@parts.join("\n")).bounds().size().max_abs_component() }

fn Form.filled(self) -> Form? {
  var filled = Form { ..self, name: "filled {@name}" }
  for _ in @parts {
    for at in reverse 0..@parts.size {
      if not filled.parts[at].starts_with("carve") { continue }
      var trial = filled
      trial.parts[at] = "# left out"
      if trial.length() <= 1.5 * @length() and trial.counts() == @counts() { filled = trial }
    }
  }

  gone = List.filled_by(@parts.size, at => at).filter(at => filled.parts[at] != @parts[at])
  if gone.is_empty() { return none }
  lines = gone.map(at => "{@line + at}").join(", ")
  filled.note = "  {filled.name} is {@name} without line{"s".repeat(Int(gone.size > 1))} {lines}"
  filled
}

// The two are sampled in one window, which holds any form.
fn is_repeated(one: Form, other: Form) -> Bool {
  morph = measured([one, other])
  grid = Grid.covering(geometry.box_around(geometry.origin, vec(2.5, 2.5, 2.5)), morph.spacing)
  grid.solid_rows(point => morph.fields[0].solid.clearance(point))
    == grid.solid_rows(point => morph.fields[1].solid.clearance(point))
}

// What a route adds to each part of the report. A row is a table's, without its padding.
data Account {
  lines: List<Text>,
  rows: List<Text>,
  offending: List<Text>,
  changes: Int,
  notes: List<Text> = [],
}

fn row(frame: Int, counts: Counts, name: Str) -> Text {
  "{frame} {counts.pieces} {counts.tunnels} {counts.cavities} {name}".trim()
}

// Returns the rows of a shape that's reached at this frame.
fn Form.rows(self, frame: Int, pause: Int) -> List<Text> {
  counts = @counts()
  List.filled_by(1 + pause, later => row(frame + later, counts, @name))
}

// The melting starts from frame `first`, and the last form is reached at frame `last`.
fn plain_route(forms: [Form], first: Int, last: Int, tries: Int, pause: Int) -> Account {
  var account = Account { lines: [], rows: [], offending: [], changes: 0 }, frame = first
  var steps_left = last - first - pause * (forms.size - 2)
  for at in 1..forms.size {
    steps = steps_left.ceil_div(forms.size - at)
    (attempt, words) = plain_search(measured(forms[at - 1..at + 1]), 0, steps, tries)
    account.lines.push("{forms[at - 1].name} into {forms[at].name}: {words}")
    account.offending.append(attempt.offending_lines(frame))
    account.changes += changes(attempt.moments)
    for step in 1..steps {
      account.rows.push(row(frame + step, attempt.moments[step * attempt.cuts], ""))
    }

    account.rows.append(forms[at].rows(frame + steps, pause))
    frame += steps + pause
    steps_left -= steps
  }

  account
}

fn plain_leg(a: Form, b: Form, first: Int, last: Int, tries: Int, pause: Int) -> Account {
  (filled_a, filled_b) = (a.filled(), b.filled())
  var ways = List<List<Form>>()
  if filled_a is some(one) and filled_b is some(other) { ways.push([a, one, other, b]) }
  if filled_b is some(form) { ways.push([a, form, b]) }
  if filled_a is some(form) { ways.push([a, form, b]) }
  ways.retain(way => {
    not List.filled_by(way.size - 1, at => is_repeated(way[at], way[at + 1])).has(true)
  })

  too_long = ways.filter(way => way.size - 1 > last - first - pause * (way.size - 2))
  notes = too_long.first_items(1).map(way => {
    forms = way[1..way.size - 1].map(form => copy form.name).join(" and ")
    "Note: {a.name} into {b.name} has too few frames to try going by way of {forms}."
  })

  ways.retain(way => not too_long.has(way))
  if ways.is_empty() {
    return Account { ..plain_route([a, b], first, last, tries, pause), notes }
  }

  ways.push([a, b])

  var best = plain_route(ways[0], first, last, tries, pause), winner = 0, tried = 1
  while tried < ways.size and best.changes > changes([a.counts(), b.counts()]) {
    account = plain_route(ways[tried], first, last, tries, pause)
    if account.changes < best.changes { (best, winner) = (account, tried) }
    tried += 1
  }

  names = ways[winner].filter(form => form.note is not none).map(form => copy form.name)
  way = if names.is_empty() { "straight" } else { "by way of {names.join(" and ")}" }
  score =
    "{tried.with_noun("route", "routes")} tried; {best.changes.with_noun("change", "changes")}"
  var lines: List<Text> = ["{a.name} into {b.name}: {way} ({score})"]
  lines.append(ways[winner].filter_map(form => form.note))
  Account { ..best, lines: lines + best.lines.map(line => "  {line}"), notes }
}

// Returns a ball or a cylinder, with some dents, bores, hollows, cuts, handles and misses.
fn random_parts(edit rng: Rng) -> List<Text> {
  var parts: List<Text> = [["add ball radius 1", "add cylinder radius 0.8 height 2"][rng.below(2)]]
  for _ in 0..rng.below(5) {
    side = samples.words((random_vec(edit rng) - 0.5).normalize_or_zero())
    parts.push(match rng.below(7) {
      0 | 1 => "carve ball radius 0.6 at {side}"
      2 => "carve cylinder radius 0.45 height 4 axis {side}"
      3 => "carve ball radius 0.55"
      4 => "carve cylinder radius 2 height 1.2 at {side} axis {side}"
      5 => "add ring radius 0.55 tube 0.15 at 0.7 0 0 axis y"
      else => "carve ball radius 1 at 5 0 0"
    })
  }

  parts
}

fn random_forms(edit rng: Rng) -> List<Form> {
  first = Form { name: "s0", parts: random_parts(edit rng), line: 2 }
  [first, Form { name: "s1", parts: random_parts(edit rng), line: first.parts.size + 3 }]
}

fn expect_plain_report(forms: [Form], frames: Int, tries: Int, pause: Int) {
  var morph = measured(forms)
  morph.add_filled_forms()
  text = report.text(["s0", "s1", "s2"], morph.filled, film.plan(morph, frames, tries, pause), [])
  [legs, rows, verdict] = text.split_text("\n\n").list() else panic("a report has three parts")

  end = Form { name: "s2", parts: [ruler], line: 0 }
  middle = pause + (frames - 3 * pause) / 2
  one = plain_leg(forms[0], forms[1], pause, middle, tries, pause)
  other = plain_leg(forms[1], end, middle + pause, frames - 1 - pause, tries, pause)
  expect legs == (one.lines + other.lines).join("\n")
  expect rows.lines()[1..].map(line => line.words().list().join(" "))
    == forms[0].rows(0, pause) + one.rows + other.rows

  offending = one.offending + other.offending
  notes = one.notes + other.notes + nudge_notes(one.lines + other.lines, offending)
  expect verdict.lines()[1..].join("\n") == (offending + notes).join("\n")
}

test "a random morph's routes, table and verdict are those of the plain version" {
  set_time_limit(120s)
  var rng = random.new(each(0..60))
  forms = random_forms(edit rng)
  (frames, tries) = ([3, 4, 6, 9, 16][rng.below(5)], 1 + rng.below(3))
  expect_plain_report(forms, frames, tries, pause: 0)
}

test "with a pause, a random morph's report is still that of the plain version" {
  set_time_limit(120s)
  var rng = random.new(each(300..350))
  forms = random_forms(edit rng)
  pause = 1 + rng.below(3)

  // A leg may have room for neither filled form, or for one, or for both.
  frames = 3 * (pause + 1) + rng.below(6 * (pause + 1))
  expect_plain_report(forms, frames, 1 + rng.below(3), pause)
}

test "no leg of a random morph is worse than without the option, and no solid moves" {
  set_time_limit(120s)
  var rng = random.new(each(100..130))
  var morph = measured(random_forms(edit rng))
  pause = each(0, 1)
  frames = 5 + rng.below(8) + 3 * pause
  without = film.plan(morph, frames, 2, pause)
  morph.add_filled_forms()
  halfway = film.plan(morph, frames, 2, pause)

  for at, leg in halfway.legs { expect leg.kept.changes() <= without.legs[at].kept.changes() }
  for at, frame in without.frames {
    if frame.stage is :stop(:solid(_)) { expect halfway.frames[at].stage == frame.stage }
  }
}

test "a random solid's filled form has its counts, holds all of it, and is within its own bounds" {
  var rng = random.new(each(200..300))
  var morph = measured(random_forms(edit rng))
  morph.add_filled_forms()
  for index, filled in morph.filled {
    some(form) = filled else continue
    expect morph.counts(:stop(:filled(index)), as_supplied)
      == morph.counts(:stop(:solid(index)), as_supplied)
    for _ in 0..2000 {
      point = random_vec(edit rng) * 3 - 1.5
      is_in_form = form.field.solid.clearance(point) < 0
      if morph.fields[index].solid.clearance(point) < 0 { expect is_in_form }
      if is_in_form { expect form.field.bounds.contains_point(point) }
    }
  }
}
