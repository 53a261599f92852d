// Words the result for the user.
import ./doubts { Doubt }
import ./filling { Filled }
import ./film { Film, Frame }
import ./routes { Leg }
import ./search { Search }
import ./timeline { Ends, Stop }
import ./topology { Counts }
import ./verdict

// Returns how each leg was made, a row for each frame, the verdict, and any notes.
// `names` and `filled` have an item for each solid.
pub fn text(names: [Text], filled: [Filled?], film: Film, doubts: [Doubt]) -> Text {
  claim result.contains(verdict_text(film.frames))
  claim result.contains(table_text(names, film.frames))
  claim result.starts_with(legs_text(names, filled, film.legs))

  // A morph with a nudged stretch is never called tear-free without its note.
  claim if verdict_text(film.frames).starts_with("Tear-free") {
    every leg in film.legs {
      every search in leg.kept.searches {
        if search.best.guess.is_nudged { result.contains(nudge_note(names, search)) }
      }
    }
  }

  legs = legs_text(names, filled, film.legs)
  notes = notes_text(names, film, doubts)
  "{legs}\n{table_text(names, film.frames)}\n{verdict_text(film.frames)}{notes}"
}

fn legs_text(names: [Text], filled: [Filled?], legs: [Leg]) -> Text {
  claim every index, leg in legs { result.contains(leg_text(names, filled, index, leg)) }

  var lines = ""
  for index, leg in legs { lines.add(leg_text(names, filled, index, leg)) }
  lines
}

fn leg_text(names: [Text], filled: [Filled?], index: Size, leg: Leg) -> Text {
  claim every search in leg.kept.searches { result.contains(search_text(search)) }
  claim if leg.tried.size > 1 or leg.kept.searches.size > 1 { result.contains(score_text(leg)) }

  // The straight route comes last, so it's the only one tried just when the others were skipped.
  if leg.tried.size == 1 and leg.kept.searches is [only] { return stretch_text(names, only) }

  way = way_text(names, leg.kept.stops)
  var lines = "{names[index]} into {names[index + 1]}: {way} {score_text(leg)}\n"
  for solid in filled_solids(leg.kept.stops) {
    invariant lines.contains(score_text(leg))

    some(form) = filled[solid] else panic("only a filled form that exists is a stop")
    name = stop_name(names, :filled(solid))
    lines.add("  {name} is {names[solid]} without {lines_text(form.left_out)}\n")
  }

  for at, search in leg.kept.searches {
    invariant every done in leg.kept.searches[..at] { lines.contains(search_text(done)) }

    lines.add("  {stretch_text(names, search)}")
  }

  lines
}

// Returns the solids whose filled forms a route goes by way of.
fn filled_solids(stops: [Stop]) -> List<Size> {
  stops.filter_map(stop => if stop is :filled(solid) { some(solid) } else { none })
}

fn way_text(names: [Text], stops: [Stop]) -> Text {
  forms = filled_solids(stops).map(solid => stop_name(names, :filled(solid)))
  if forms.is_empty() { "straight" } else { "by way of {forms.join(" and ")}" }
}

fn score_text(leg: Leg) -> Text {
  tried = leg.tried.size.with_noun("route", "routes")
  "({tried} tried; {leg.kept.changes().with_noun("change", "changes")})"
}

fn lines_text(lines: [Size]) -> Text {
  "{if lines.size == 1 { "line" } else { "lines" }} {lines.map(line => "{line}").join(", ")}"
}

fn stretch_text(names: [Text], search: Search) -> Text {
  claim result.contains(search_text(search))

  "{melt_name(names, search.stretch.ends)}: {search_text(search)}\n"
}

fn melt_name(names: [Text], ends: Ends) -> Text {
  "{stop_name(names, ends.from)} into {stop_name(names, ends.to)}"
}

fn stop_name(names: [Text], stop: Stop) -> Text {
  match stop {
    :solid(index) => names[index]
    :filled(index) => "filled {names[index]}"
  }
}

fn search_text(search: Search) -> Text {
  claim result.starts_with(search.best.guess.idea.words)
  claim result[search.best.guess.idea.words.size..].starts_with(", then nudged")
    == search.best.guess.is_nudged

  // The kept attempt's score is set against the first one's, which is always as supplied.
  claim if search.tried.size > 1 {
    kept = search.best.changes.with_noun("change", "changes")
    result.ends_with("; {kept}, against {search.tried[0].changes} as supplied)")
  }

  guess = search.best.guess
  how = guess.idea.words + if guess.is_nudged { ", then nudged" } else { "" }
  if search.tried.size == 1 { return how }

  tried = "{search.tried.size} alignments tried"
  changes = search.best.changes.with_noun("change", "changes")
  "{how} ({tried}; {changes}, against {search.tried[0].changes} as supplied)"
}

fn table_text(names: [Text], frames: [Frame]) -> Text {
  var rows = "frame  pieces  tunnels  cavities\n"
  for number, frame in frames {
    counts = frame.counts
    rows.add(cell(number, 5) + cell(counts.pieces, 8) + cell(counts.tunnels, 9))
    rows.add(cell(counts.cavities, 10))
    if frame.stage is :stop(stop) { rows.add("  {stop_name(names, stop)}") }
    rows.add("\n")
  }

  rows
}

fn cell(number: Int, width: Size) -> Text { "{number}".pad_start(width) }

fn verdict_text(frames: [Frame]) -> Text {
  claim result.starts_with("Tear-free") == (verdict.judge(frames) is :tear_free)
  claim result.starts_with("Tear-free") == every at in 1..frames.size {
    frames[at].counts == frames[0].counts
      and every moment in frames[at].between { moment == frames[0].counts }
  }

  // Otherwise it lists just the offending frames, and then each one has a line.
  claim if not result.starts_with("Tear-free") {
    offending = verdict.offending_frames(frames)
    numbers = offending.map(frame => "{frame}").join(", ")
    result.starts_with("Not tear-free. Offending frames: {numbers}\n")
      and every frame in offending { result.contains("  frame {frame}: ") }
  }

  :torn(offending) = verdict.judge(frames)
    else return "Tear-free: all {frames.size} frames have {counts_text(frames[0].counts)}.\n"

  var lines = "Not tear-free. Offending frames: {offending.map(frame => "{frame}").join(", ")}\n"
  spec heading = lines
  for at, frame in offending {
    invariant lines.starts_with(heading)
    invariant every listed in offending[..at] { lines.contains("  frame {listed}: ") }

    lines.add("  frame {frame}: {offense_text(frames, frame)}\n")
  }

  lines
}

fn offense_text(frames: [Frame], number: Int) -> Text {
  (before, frame) = (frames[number - 1], frames[number])
  if frame.counts != before.counts { return change_text(before.counts, frame.counts) }

  brief = verdict.brief_change(frame, before) else panic("the frame offends")
  "{change_text(before.counts, brief)} (briefly, between frames {number - 1} and {number})"
}

fn counts_text(counts: Counts) -> Text {
  pieces = counts.pieces.with_noun("piece", "pieces")
  tunnels = counts.tunnels.with_noun("tunnel", "tunnels")
  "{pieces}, {tunnels} and {counts.cavities.with_noun("cavity", "cavities")}"
}

fn change_text(before: Counts, after: Counts) -> Text {
  var changes = List<Text>()
  for (name, was, now) in [
    ("pieces", before.pieces, after.pieces),
    ("tunnels", before.tunnels, after.tunnels),
    ("cavities", before.cavities, after.cavities),
  ] {
    if was != now { changes.push("{name} go from {was} to {now}") }
  }

  changes.join(", ")
}

// Returns the lines that follow the verdict, in order.
fn notes_text(names: [Text], film: Film, doubts: [Doubt]) -> Text {
  claim if verdict.judge(film.frames) is :tear_free {
    every leg in film.legs {
      every search in leg.kept.searches {
        if search.best.guess.is_nudged { result.contains(nudge_note(names, search)) }
      }
    }
  }

  var notes = ""
  for doubt in doubts { notes.add(finer_grid_note(names, doubt)) }

  for index, leg in film.legs {
    if leg.too_few_frames_for is some(stops) { notes.add(too_few_frames_note(names, index, stops)) }
  }

  if verdict.judge(film.frames) is :tear_free {
    for leg in film.legs {
      for search in leg.kept.searches {
        if search.best.guess.is_nudged { notes.add(nudge_note(names, search)) }
      }
    }
  }

  notes
}

fn finer_grid_note(names: [Text], doubt: Doubt) -> Text {
  (name, counts) = (names[doubt.solid], counts_text(doubt.finer))
  "Note: on a grid twice as fine, {name} has {counts}. Try a larger --grid.\n"
}

fn too_few_frames_note(names: [Text], leg: Size, stops: [Stop]) -> Text {
  melt = melt_name(names, timeline.straight(leg))
  "Note: {melt} has too few frames to try going {way_text(names, stops)}.\n"
}

// The search stops at the first nudge whose counts never change, which favors a tear that's missed.
fn nudge_note(names: [Text], search: Search) -> Text {
  stretch = melt_name(names, search.stretch.ends)
  "Note: {stretch} had to be nudged, so it may hide a tear that wasn't counted.\n"
}
