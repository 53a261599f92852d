// Writes a frame's number and counts on its picture, over a timeline of the whole morph.
import shading { Rgb, vec2 }
import ./film { Frame }
import ./pen { Pen }
import ./picture { Picture, backdrop }
import ./verdict

const ink: Rgb = shading.srgb(0x33373d)
const faint: Rgb = shading.srgb(0x9a9890)
const alarm: Rgb = shading.srgb(0xd62f2f)

spec fn is_written(wanted: [u8]) -> Bool {
  any Pen.write(_, _, text, _, _) returned _ { text.bytes == wanted }
}

spec fn is_count_written(count: Size, one: Str, many: Str) -> Bool {
  is_written("{count} {if count == 1 { one } else { many }}")
}

pub fn add(take picture: Picture, frames: [Frame], number: Size) -> Picture {
  // It writes this frame's own number and counts, and nothing else.
  claim Pen.write.calls.size == 4
  claim is_written("FRAME {number}")
  claim is_count_written(frames[number].counts.pieces, "PIECE", "PIECES")
  claim is_count_written(frames[number].counts.tunnels, "TUNNEL", "TUNNELS")
  claim is_count_written(frames[number].counts.cavities, "CAVITY", "CAVITIES")

  Pen { color: faint, width: 0.0035 }.write(edit picture, "FRAME {number}", vec2(0.04, 0.04), 0.02)
  add_counts(edit picture, frames, number)
  add_timeline(edit picture, frames, number)
  picture
}

// A count is red while it isn't what the morph began with.
fn add_counts(edit picture: Picture, frames: [Frame], number: Size) {
  (now, first) = (frames[number].counts, frames[0].counts)
  for (center, count, began, one, many) in [
    (F32(0.19), now.pieces, first.pieces, "PIECE", "PIECES"),
    (F32(0.49), now.tunnels, first.tunnels, "TUNNEL", "TUNNELS"),
    (F32(0.80), now.cavities, first.cavities, "CAVITY", "CAVITIES"),
  ] {
    text = "{count} {if count == 1 { one } else { many }}"
    height = min(0.026, 0.28 / pen.text_width(text, 1))
    top_left = vec2(center - pen.text_width(text, height) / 2, 0.885)
    color = if count == began { ink } else { alarm }
    Pen { color, width: height / 6 }.write(edit picture, text, top_left, height)
  }
}

// Supplied solids are gray dots, filled forms are hollow ones, offending frames are red ticks, and
// this frame is a dark dot.
fn add_timeline(edit picture: Picture, frames: [Frame], number: Size) {
  places =
    List.filled_by(frames.size, at => vec2(0.08 + 0.84 * F32(at) / F32(frames.size - 1), 0.955))
  Pen { color: faint, width: 0.003 }.line(edit picture, places[0], places[frames.size - 1])

  // These come first, so that on a crowded timeline they don't hollow out a solid's dot.
  for alike in List.filled_by(frames.size, at => at).chunks_by(at => frames[at].stage) {
    if frames[alike[0]].stage is not :filled(_) { continue }

    // All of a pause's rims come before its hollows, which they would otherwise paint over.
    for layer in [Pen { color: faint, width: 0.014 }, Pen { color: backdrop, width: 0.008 }] {
      for at in alike { layer.line(edit picture, places[at], places[at]) }
    }
  }

  for at, frame in frames {
    if frame.stage is :solid(_) {
      Pen { color: faint, width: 0.014 }.line(edit picture, places[at], places[at])
    }
  }

  tick = vec2(0, 0.014)
  for at in verdict.offending_frames(frames) {
    Pen { color: alarm, width: 0.005 }.line(edit picture, places[at] - tick, places[at] + tick)
  }

  Pen { color: ink, width: 0.02 }.line(edit picture, places[number], places[number])
}
