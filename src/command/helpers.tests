// The tests in this folder run the whole command on a simulated machine, and have a file for each
// topic. These helpers run it, and read back what it printed and saved.
import server/scenarios { CommandResult, read_file_bytes, run_command }
import ../alignment
import ../film { Frame }
import ../main
import ../samples { scene_text }
import ../timeline { straight }
import ../topology { Counts }

// These options make a run cheap, for a test that doesn't look at the counts closely.
pub const quickly = "--size 64 --grid 10"

// From level the floor is hidden, so whatever isn't the backdrop is the shape or its caption.
pub const from_level = "--size 128 --turn 0 --tilt 0"
const backdrop: List<u8> = [0xf4, 0xf1, 0xea]

// Runs a test's commands on a machine that has a scene, given in shorthand, in the file "in".
pub fn with_scene(lines: Str, commands: fn()) {
  scenarios.run(main.main, autostart: false, files: [("in", scene_text(lines))], commands)
}

// Checks the whole report on a scene.
pub fn expect_report(lines: Str, options: Str, stdout: Str) {
  with_scene(lines, () => {
    expect run_command("in out --size 64 {options}") == CommandResult { stdout }
  })
}

// Reads the frames back from the report's table. A caption shows no alignment, and of a stage it
// only shows whether it's a supplied solid.
pub fn printed_frames(stdout: Str) -> List<Frame> {
  stdout.lines().filter_map(line => {
    cells = line.words().list()
    [_, pieces, tunnels, cavities] =
      cells.first_items(4).filter_map(cell => cell.to_int()) else return none
    Frame {
      stage: if cells.size > 4 { :solid(0) } else { :melting(straight(0), 1, 2) },
      alignment: alignment.as_supplied,
      counts: Counts { pieces, tunnels, cavities },
    }
  })
}

pub fn saved_frame(number: Int) -> List<u8> {
  read_file_bytes("out/frame-{number.zero_pad(4)}.ppm") else panic("frame {number} is missing")
}

// Returns some rows of a picture that's 128 pixels wide, with three bytes for each pixel.
pub fn rows_of(ppm: [u8], top: Int, bottom: Int) -> List<u8> {
  copy ppm.last_items(128 * 128 * 3)[top * 128 * 3..bottom * 128 * 3]
}

// Returns how far across the picture the shape's middle is, and how wide it is, in pixels.
pub fn middle_and_width(ppm: [u8]) -> (F64, F64) {
  pixels = rows_of(ppm, 59, 60).chunks(3).map(pixel => pixel != backdrop)
  left = pixels.find(true) else return (0, 0)
  width = pixels.count(is_shape => is_shape)
  (F64(left) + F64(width) / 2, F64(width))
}
