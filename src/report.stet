// Words the result for the user.
import ./timeline { Stage }
import ./topology { Counts }
import ./verdict

// Returns a table with a row for each frame, and then the verdict.
pub fn frames_text(names: [Text], stages: [Stage], frames: [Counts]) -> Text {
  require stages.size == frames.size

  var text = "frame  pieces  tunnels  cavities\n"
  for frame, counts in frames {
    text.add(cell(frame, 5) + cell(counts.pieces, 8) + cell(counts.tunnels, 9))
    text.add(cell(counts.cavities, 10))
    if stages[frame] is :solid(index) { text.add("  {names[index]}") }
    text.add("\n")
  }

  "{text}\n{verdict_text(frames)}"
}

fn cell(number: Int, width: Size) -> Text { "{number}".pad_start(width) }

fn verdict_text(frames: [Counts]) -> Text {
  :torn(offending) = verdict.judge(frames)
    else return "Tear-free: all {frames.size} frames have {counts_text(frames[0])}.\n"

  var text = "Not tear-free. Offending frames: {offending.map(frame => "{frame}").join(", ")}\n"
  for frame in offending {
    text.add("  frame {frame}: {change_text(frames[frame - 1], frames[frame])}\n")
  }

  text
}

pub fn counts_text(counts: Counts) -> Text {
  pieces = counts.pieces.with_noun("piece", "pieces")
  tunnels = counts.tunnels.with_noun("tunnel", "tunnels")
  "{pieces}, {tunnels} and {counts.cavities.with_noun("cavity", "cavities")}"
}

fn change_text(before: Counts, after: Counts) -> Text {
  var changes = List<Text>()
  for (name, was, now) in [
    ("pieces", before.pieces, after.pieces),
    ("tunnels", before.tunnels, after.tunnels),
    ("cavities", before.cavities, after.cavities),
  ] {
    if was != now { changes.push("{name} go from {was} to {now}") }
  }

  changes.join(", ")
}
