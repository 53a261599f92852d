import ./alignment
import ./topology { Counts }

const side = 256

// Returns the caption of one frame of a morph that has this many tunnels in each frame.
fn captioned(tunnels: [Int], number: Size) -> List<Rgb> {
  frames = tunnels.map(count => Frame {
    stage: :solid(0),
    alignment: alignment.as_supplied,
    counts: Counts { pieces: 1, tunnels: count, cavities: count % 2 },
  })

  add(Picture { side, pixels: List.filled(side * side, shading.white) }, frames, number).pixels
}

fn count_rows(pixels: [Rgb]) -> [Rgb] { pixels[220 * side..238 * side] }
fn timeline_rows(pixels: [Rgb]) -> [Rgb] { pixels[238 * side..] }
fn has_red(pixels: [Rgb]) -> Bool { pixels.any(pixel => pixel.r > pixel.g + 0.3) }

test "a tear-free morph has no red" { expect not has_red(captioned([1, 1, 1], each(0..3))) }

test "a count is red only while it differs, and the timeline always shows the tear" {
  number = each(0..3)
  pixels = captioned([1, 2, 1], number)
  expect has_red(count_rows(pixels)) == (number == 1)
  expect has_red(timeline_rows(pixels))
}

test "every digit looks different, and a huge count can be written" {
  shown =
    [0, 1, 2, 3, 4, 5, 6, 7, 8, 9, 123_456_789].map(n => copy count_rows(captioned([n, n], 0)))
  for pixels in shown { expect shown.count(other => other == pixels) == 1 }
}

test "the middle of the picture is left alone" {
  expect captioned([1, 2], 1)[20 * side..220 * side].all(pixel => pixel == shading.white)
}
