// The tests in this folder run the whole command on a simulated machine, and have a file for each
// topic. These helpers run it, and read back what it printed.
import server/scenarios { CommandResult, run_command }
import ../alignment
import ../film { Frame }
import ../main
import ../samples { scene_text }
import ../timeline { straight }
import ../topology { Counts }

// These options make a run cheap, for a test that doesn't look at the counts closely.
pub const quickly = "--size 64 --grid 10"

// Runs a test's commands on a machine that has a scene, given in shorthand, in the file "in".
pub fn with_scene(lines: Str, commands: fn()) {
  scenarios.run(main.main, autostart: false, files: [("in", scene_text(lines))], commands)
}

// Checks the whole report on a scene.
pub fn expect_report(lines: Str, options: Str, stdout: Str) {
  with_scene(lines, () => {
    expect run_command("in out --size 64 {options}") == CommandResult { stdout }
  })
}

// Reads the frames back from the report's table. A caption shows no alignment, and of a stage it
// only shows whether it's a supplied solid.
pub fn printed_frames(stdout: Str) -> List<Frame> {
  stdout.lines().filter_map(line => {
    cells = line.words().list()
    [_, pieces, tunnels, cavities] =
      cells.first_items(4).filter_map(cell => cell.to_int()) else return none
    Frame {
      stage: if cells.size > 4 { :stop(:solid(0)) } else { :melting(straight(0), 1, 2) },
      alignment: alignment.as_supplied,
      counts: Counts { pieces, tunnels, cavities },
    }
  })
}
