// melt SCENE
import cli
import io
import printf
import system
import ./film
import ./morph { Morph }
import ./report
import ./scene
import ./search
import ./timeline

// Melts each solid in SCENE into the next, and counts every frame's pieces, tunnels and cavities.
data Options {
  scene: cli.File,
  frames: timeline.FrameCount = 48,  // how many frames to make, from 2 to 10000
  grid: GridSize = 64,  // voxels along the longest side of the largest solid, from 8 to 256
  tries: search.Tries = 100,  // the most alignments to try from each solid to the next
}

type GridSize = Int where 8 <= it <= 256

Options is cli.Cli {
  scene as "SCENE", frames as "--frames N", grid as "--grid N", tries as "--tries N"
}

// The ways that a run can fail. Each holds the message for the user.
type Failure = bad_scene(Text) | read_failed(Text) | write_failed(Text)

fn read_scene(path: Path) -> scene.Solids {
  text = io.read_text(path) catch e { fail Failure.read_failed("{e}") }
  scene.parse(text) catch mistake {
    place = if mistake.line is some(line) { "line {line}: " } else { "" }
    fail Failure.bad_scene("{place}{mistake.message}")
  }
}

fn run(options: Options) {
  solids = read_scene(options.scene.path())
  if options.frames < solids.size {
    fail Failure.bad_scene("each solid needs a frame, so --frames must be at least {solids.size}")
  }

  morph = Morph(solids, options.grid) catch empty {
    fail Failure.bad_scene(
      "{empty.name} has no voxels: nothing of it is left, or it needs a larger --grid"
    )
  }

  best = film.plan(morph, options.frames, options.tries)
  names = solids.map(solid => printf.replace_control_chars(solid.name))
  io.write_stdout(report.text(names, best)) catch e { fail Failure.write_failed("{e}") }
}

// Prints the message on standard error, with any control characters escaped, and returns the code.
fn report_error(exit_code: u8, message: Str) -> u8 {
  io.report(exit_code, "melt: {system.unquoted_line(message)}")
}

fn main() -> u8 {
  options = cli.read<Options>("melt") catch e { return cli.report(e) }
  run(options) catch failure {
    return match failure {
      :bad_scene(message) => report_error(1, message)
      :read_failed(message) => report_error(2, message)
      :write_failed(message) => report_error(3, message)
    }
  }

  0
}
