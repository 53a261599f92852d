// Reads the saved pictures back, and compares them with the report and with each other.
import shading
import server/scenarios { read_file_bytes, run_command }
import ../picture { Picture }
import ../plain_caption
import ../samples { ball, doughnut, numbered }
import ./helpers { printed_frames, with_scene }

// From level the floor is hidden, so whatever isn't the backdrop is the shape or its caption.
const from_level = "--size 128 --turn 0 --tilt 0"
const backdrop: List<u8> = [0xf4, 0xf1, 0xea]

fn saved_frame(number: Int) -> List<u8> {
  read_file_bytes("out/frame-{number.zero_pad(4)}.ppm") else panic("frame {number} is missing")
}

// Returns some rows of a picture that's 128 pixels wide, with three bytes for each pixel.
fn rows_of(ppm: [u8], top: Int, bottom: Int) -> List<u8> {
  copy ppm.last_items(128 * 128 * 3)[top * 128 * 3..bottom * 128 * 3]
}

// Returns how far across the picture the shape's middle is, and how wide it is, in pixels.
fn middle_and_width(ppm: [u8]) -> (F64, F64) {
  pixels = rows_of(ppm, 59, 60).chunks(3).map(pixel => pixel != backdrop)
  left = pixels.find(true) else return (0, 0)
  width = pixels.count(is_shape => is_shape)
  (F64(left) + F64(width) / 2, F64(width))
}

test "the saved pictures show the alignment that was reported" with scenarios {
  // As supplied, the ball would vanish in between. Center on center, it glides across whole.
  with_scene(numbered([ball, "{ball} at 4 0 0"]), () => {
    stdout = run_command("in out {from_level} --grid 12 --frames 6").stdout
    expect stdout.starts_with(
      "s0 into s1: center on center (2 alignments tried; 0 changes, against 2 as supplied)\n"
    )

    (start, diameter) = middle_and_width(saved_frame(0))
    (end, _) = middle_and_width(saved_frame(5))
    expect diameter > 30 and (end - start).is_near(2 * diameter, 3)
    for number, share in [0, 0.104, 0.352, 0.648, 0.896, 1] {
      (middle, width) = middle_and_width(saved_frame(number))
      expect middle.is_near(start + share * (end - start), 1) and width.is_near(diameter, 1)
    }
  })
}

test "the pictures show all of a filled form, though it's larger than either solid" with scenarios {
  // The rod is cut from 2.8 long to 2.
  rod =
    "add cylinder radius 0.5 height 2.8 axis x; carve cylinder radius 1 height 2 at 1.6 0 0 axis x"
  with_scene(numbered([rod, "add ball radius 0.5"]), () => {
    stdout = run_command("in out {from_level} --grid 16 --frames 3 --halfway").stdout
    expect stdout.starts_with("s0 into s1: by way of filled s0")

    (_, cut) = middle_and_width(saved_frame(0))
    (middle, whole) = middle_and_width(saved_frame(1))
    expect whole.is_near(1.4 * cut, 2) and middle.is_near(64, 3) and whole < 0.86 * 128
  })
}

test "a filled form that's on no winning route leaves the pictures as they were" with scenarios {
  // Filled, the vase would have a cavity for a moment, and it would have its foot back.
  foot = "carve cylinder radius 2 height 1 at 0 0 -1.3"
  vase = "{ball}; {foot}; carve ball radius 0.5; carve cylinder at 0 0 1 radius 0.35 height 2"
  with_scene(numbered([vase, vase]), () => {
    command = "in out {from_level} --grid 24 --frames 3 --tries 1"
    expect run_command(command).stdout.starts_with("s0 into s1: as supplied\n")
    before = List.filled_by(3, number => saved_frame(number))

    stdout = run_command("{command} --halfway").stdout
    expect stdout.starts_with("s0 into s1: straight (3 routes tried; 0 changes)\n")
    expect List.filled_by(3, number => saved_frame(number)) == before
  })
}

test "each saved picture has the caption and timeline of its own row in the report" with scenarios {
  with_scene(numbered([doughnut, ball, "{ball}; carve ball radius 0.6"]), () => {
    frames = printed_frames(run_command("in out {from_level} --grid 16 --frames 10").stdout)
    expect frames.size == 10

    blank = Picture { side: 128, pixels: List.filled(128 * 128, shading.srgb(0xf4f1ea)) }
    for number in 0..10 {
      (saved, expected) = (saved_frame(number), plain_caption.paint(blank, frames, number).to_ppm())
      expect rows_of(saved, 0, 12) == rows_of(expected, 0, 12)
      expect rows_of(saved, 108, 128) == rows_of(expected, 108, 128)
    }
  })
}

test "a brief tear puts a red tick on the timeline, and leaves the rest of the caption alone"
    with scenarios {
  with_scene(numbered([ball, ball, "{ball} at 4 0 0", "{ball} at 4 0 0"]), () => {
    command = "in out {from_level} --grid 12 --frames 4 --tries"
    expect run_command("{command} 3").stdout.contains("Tear-free")
    whole = List.filled_by(4, number => saved_frame(number))

    expect run_command("{command} 1").stdout.contains("Offending frames: 2\n")
    for number in 0..4 {
      torn = saved_frame(number)
      expect rows_of(torn, 0, 119) == rows_of(whole[number], 0, 119)

      // The frames are at x = 10, 46, 82 and 118, and a tick reaches above a dot.
      above = rows_of(torn, 120, 121).chunks(3).map(pixel => Int(pixel[0]) > Int(pixel[1]) + 20)
      expect above.has(true) and not above[..81].has(true) and not above[84..].has(true)
    }
  })
}

test "a paused frame's picture differs from the last only in its number and timeline"
    with scenarios {
  dented = "{ball}; carve ball radius 0.6 at 0 -1 0"
  with_scene(numbered([dented, "add ring at 1 0 0 radius 1 tube 0.45 axis y"]), () => {
    stdout = run_command("in out --size 128 --grid 16 --frames 11 --pause 2 --halfway").stdout
    expect stdout.contains("    4       1        0         0  filled s0\n")

    for number in 1..11 {
      (before, saved) = (saved_frame(number - 1), saved_frame(number))
      is_paused = [1, 2, 5, 6, 9, 10].has(number)
      expect (rows_of(saved, 12, 119) == rows_of(before, 12, 119)) == is_paused
      expect rows_of(saved, 0, 12) != rows_of(before, 0, 12)
      expect rows_of(saved, 119, 128) != rows_of(before, 119, 128)
    }

    expect read_file_bytes("out/frame-0011.ppm") is none
  })
}
