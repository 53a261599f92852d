import random
import ./alignment
import ./picture { Overlay, Still }
import ./plain_caption
import ./timeline { Stage, straight }

const side = 256

// Returns the caption of one frame of a morph that has this many tunnels in each frame.
fn captioned(tunnels: [Int], number: Size) -> List<Rgb> {
  frames = tunnels.map(count => Frame {
    stage: :stop(:solid(0)),
    alignment: alignment.as_supplied,
    counts: Counts { pieces: 1, tunnels: count, cavities: count % 2 },
  })

  plain_caption.paint(
    Picture { side, pixels: List.filled(side * side, shading.white) },
    frames,
    number,
  ).pixels
}

fn count_rows(pixels: [Rgb]) -> [Rgb] { pixels[220 * side..238 * side] }
fn timeline_rows(pixels: [Rgb]) -> [Rgb] { pixels[238 * side..] }
fn has_red(pixels: [Rgb]) -> Bool { pixels.any(pixel => pixel.r > pixel.g + 0.3) }

test "a tear-free morph has no red" { expect not has_red(captioned([1, 1, 1], each(0..3))) }

test "a count is red only while it differs, and the timeline always shows the tear" {
  number = each(0..3)
  pixels = captioned([1, 2, 1], number)
  expect has_red(count_rows(pixels)) == (number == 1)
  expect has_red(timeline_rows(pixels))
}

test "only the count that differs is red" {
  changed = each(0..3)
  began = Counts { pieces: 1, tunnels: 1, cavities: 1 }
  now = [
    Counts { ..began, pieces: 2 },
    Counts { ..began, tunnels: 2 },
    Counts { ..began, cavities: 2 },
  ][changed]
  frames = [began, now].map(counts => Frame {
    stage: :stop(:solid(0)),
    alignment: alignment.as_supplied,
    counts,
  })

  pixels = plain_caption.paint(
    Picture { side, pixels: List.filled(side * side, shading.white) },
    frames,
    1,
  ).pixels
  for third in 0..3 {
    is_red = count_rows(pixels)
      .chunks(side)
      .any(row => has_red(row[third * side / 3..(third + 1) * side / 3]))
    expect is_red == (third == changed)
  }
}

test "every digit looks different, and a huge count can be written" {
  shown =
    [0, 1, 2, 3, 4, 5, 6, 7, 8, 9, 123_456_789].map(n => copy count_rows(captioned([n, n], 0)))
  for pixels in shown { expect shown.count(other => other == pixels) == 1 }
}

test "the middle of the picture is left alone" {
  expect captioned([1, 2], 1)[20 * side..220 * side].all(pixel => pixel == shading.white)
}

type Few = Int where 0 <= it <= 2
type TunnelCounts = List<Few> where 2 <= it.size <= 12

test "the timeline marks this frame and each offending one, and no other" (
  tunnels: TunnelCounts,
  pick: u8,
) {
  number = Int(pick) % tunnels.size
  pixels = captioned(tunnels.map(count => Int(count)), number)
  for at in 0..tunnels.size {
    x = (F64(side) * (0.08 + 0.84 * F64(at) / F64(tunnels.size - 1))).to_int_clamped(0, side)

    // The line is on row 244, and a tick reaches above a dot.
    above = pixels[241 * side + x]
    expect (above.r > above.g + 0.2) == (at > 0 and tunnels[at] != tunnels[at - 1])
    expect pixels[244 * side + x].r.is_near(ink.r, 1e-6) == (at == number)
  }
}

test "a supplied solid is a gray dot, and a filled form is a hollow one" {
  stages: List<Stage> = [
    :stop(:solid(0)),
    :melting(straight(0), 1, 2),
    :stop(:filled(1)),
    :stop(:solid(1)),
  ]
  counts = Counts { pieces: 1, tunnels: 0, cavities: 0 }
  frames = stages.map(stage => Frame { stage, alignment: alignment.as_supplied, counts })
  pixels = plain_caption.paint(
    Picture { side: 512, pixels: List.filled(512 * 512, backdrop) },
    frames,
    0,
  ).pixels

  // The line is on rows 488 and 489, and only a dot reaches row 486.
  for (x, has_rim, has_middle) in [(184, false, true), (327, true, false), (471, true, true)] {
    expect pixels[486 * 512 + x].r.is_near(if has_rim { faint.r } else { backdrop.r }, 0.05)
    expect pixels[488 * 512 + x].r.is_near(if has_middle { faint.r } else { backdrop.r }, 0.15)
  }
}

// Returns the timeline of 200 frames, which are 2 pixels apart. These stages start at frame 100.
fn crowded(stages: [Stage]) -> List<Rgb> {
  counts = Counts { pieces: 1, tunnels: 0, cavities: 0 }
  frames = List.filled_by(200, at => Frame {
    stage: stages.get(at - 100) else :melting(straight(0), 1, 2),
    alignment: alignment.as_supplied,
    counts,
  })

  plain_caption.paint(
    Picture { side: 512, pixels: List.filled(512 * 512, backdrop) },
    frames,
    0,
  ).pixels
}

test "on a crowded timeline, a solid's pause is a gray bar, and a filled form's is hollow" {
  (stage, middle) = each((Stage.stop(:solid(1)), faint), (Stage.stop(:filled(1)), backdrop))
  pixels = crowded(List.filled(21, stage))
  for x in 257..300 {
    // A hollow's smooth edge covers up to 9% of a pixel in row 486.
    expect pixels[486 * 512 + x].r <= faint.mix(middle, 0.09).r + 1e-6
    expect pixels[488 * 512 + x].r.is_near(middle.r, 0.15)
  }
}

test "on a crowded timeline, a filled form's dot is drawn over that of the one before" {
  // The second dot is at x = 259, and its rim crosses the middle of the first.
  expect crowded([:stop(:filled(0)), :stop(:filled(1))])[488 * 512 + 256].r.is_near(faint.r, 0.05)
}

test "a number that's laid over a still gives the same bytes as one that's painted on the picture" {
  (width, count) = (each(64, 101, 256), each(2, 37, 10_000))
  var rng = random.new(width), pixels = List<Rgb>()
  for _ in 0..width * width { pixels.push(shading.srgb(u32(rng.below(1 << 24)))) }

  noise = Picture { side: width, pixels }
  still = Still(noise)
  for number in [0, rng.below(count), count - 1] {
    laid_over = add_number(Overlay(still), number, count).to_ppm()
    expect laid_over == add_number(noise, number, count).to_ppm() and laid_over != noise.to_ppm()
  }
}
