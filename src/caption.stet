// Writes a frame's number and counts on its picture, over a timeline of the whole morph.
import shading { Rgb, Vec2, vec2 }
import ./film { Frame }
import ./pen { Pen }
import ./picture { Canvas, Picture, backdrop }
import ./topology { Counts }
import ./verdict

const ink: Rgb = shading.srgb(0x33373d)
const faint: Rgb = shading.srgb(0x9a9890)
const alarm: Rgb = shading.srgb(0xd62f2f)

spec fn is_written(wanted: [u8]) -> Bool {
  any Pen.write(_, _, text, _, _) returned _ { text.bytes == wanted }
}

spec fn is_count_written(count: Size, one: Str, many: Str) -> Bool {
  is_written("{count} {if count == 1 { one } else { many }}")
}

// Adds the part of a caption that's the same in every frame of a shot.
pub fn add_counts_and_timeline(take picture: Picture, frames: [Frame], counts: Counts) -> Picture {
  // It writes these counts, and nothing else.
  claim Pen.write.calls.size == 3
  claim is_count_written(counts.pieces, "PIECE", "PIECES")
  claim is_count_written(counts.tunnels, "TUNNEL", "TUNNELS")
  claim is_count_written(counts.cavities, "CAVITY", "CAVITIES")

  add_counts(edit picture, counts, frames[0].counts)
  add_timeline(edit picture, frames)
  picture
}

// Adds the rest, which is the frame's number and a dark dot for it on the timeline.
pub fn add_number<C: Canvas>(take canvas: C, number: Size, frame_count: Size) -> C {
  claim Pen.write.calls.size == 1 and is_written("FRAME {number}")

  Pen { color: faint, width: 0.0035 }.write(edit canvas, "FRAME {number}", vec2(0.04, 0.04), 0.02)
  dot = place(number, frame_count)
  Pen { color: ink, width: 0.02 }.line(edit canvas, dot, dot)
  canvas
}

// A count is red while it isn't what the morph began with.
fn add_counts(edit picture: Picture, now: Counts, first: Counts) {
  for (center, count, began, one, many) in [
    (F32(0.19), now.pieces, first.pieces, "PIECE", "PIECES"),
    (F32(0.49), now.tunnels, first.tunnels, "TUNNEL", "TUNNELS"),
    (F32(0.80), now.cavities, first.cavities, "CAVITY", "CAVITIES"),
  ] {
    text = "{count} {if count == 1 { one } else { many }}"
    height = min(0.026, 0.28 / pen.text_width(text, 1))
    top_left = vec2(center - pen.text_width(text, height) / 2, 0.885)
    color = if count == began { ink } else { alarm }
    Pen { color, width: height / 6 }.write(edit picture, text, top_left, height)
  }
}

fn place(number: Size, frame_count: Size) -> Vec2 {
  vec2(0.08 + 0.84 * F32(number) / F32(frame_count - 1), 0.955)
}

// Supplied solids are gray dots, filled forms are hollow ones, and offending frames are red ticks.
fn add_timeline(edit picture: Picture, frames: [Frame]) {
  places = List.filled_by(frames.size, at => place(at, frames.size))
  Pen { color: faint, width: 0.003 }.line(edit picture, places[0], places[frames.size - 1])

  // These come first, so that on a crowded timeline they don't hollow out a solid's dot.
  for shot in film.shots(frames) {
    if frames[shot.first].stage is not :stop(:filled(_)) { continue }

    // All of a pause's rims come before its hollows, which they would otherwise paint over.
    for layer in [Pen { color: faint, width: 0.014 }, Pen { color: backdrop, width: 0.008 }] {
      for at in shot.first..shot.end { layer.line(edit picture, places[at], places[at]) }
    }
  }

  for at, frame in frames {
    if frame.stage is :stop(:solid(_)) {
      Pen { color: faint, width: 0.014 }.line(edit picture, places[at], places[at])
    }
  }

  tick = vec2(0, 0.014)
  for at in verdict.offending_frames(frames) {
    Pen { color: alarm, width: 0.005 }.line(edit picture, places[at] - tick, places[at] + tick)
  }
}
