// melt SCENE
import cli
import io
import system
import ./grid { Grid }
import ./scene

// Counts the pieces, tunnels and cavities of the solids in SCENE.
data Options {
  scene: cli.File,
  grid: GridSize = 64,  // voxels along the longest side of the largest solid, from 8 to 256
}

type GridSize = Int where 8 <= it <= 256

Options is cli.Cli { scene as "SCENE", grid as "--grid N" }

// The ways that a run can fail. Each holds the message for the user.
type Failure = bad_scene(Text) | read_failed(Text) | write_failed(Text)

fn read_scene(path: Path) -> scene.Solids {
  text = io.read_text(path) catch e { fail Failure.read_failed("{e}") }
  scene.parse(text) catch mistake {
    place = if mistake.line is some(line) { "line {line}: " } else { "" }
    fail Failure.bad_scene("{place}{mistake.message}")
  }
}

fn run(options: Options) {
  var report = ""
  for solid in read_scene(options.scene.path()) {
    bounds = solid.bounds()
    grid = Grid.covering(bounds, bounds.size().max_abs_component() / F64(options.grid))
    counts = grid.counts(point => solid.clearance(point))
    report.add("{solid.name} {counts.pieces} {counts.tunnels} {counts.cavities}\n")
  }

  io.write_stdout(report) catch e { fail Failure.write_failed("{e}") }
}

// Prints the message on standard error, with any control characters escaped, and returns the code.
fn report_error(exit_code: u8, message: Str) -> u8 {
  io.report(exit_code, "melt: {system.unquoted_line(message)}")
}

fn main() -> u8 {
  options = cli.read<Options>("melt") catch e { return cli.report(e) }
  run(options) catch failure {
    return match failure {
      :bad_scene(message) => report_error(1, message)
      :read_failed(message) => report_error(2, message)
      :write_failed(message) => report_error(3, message)
    }
  }

  0
}
