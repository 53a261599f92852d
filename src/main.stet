// melt SCENE FOLDER
import cli
import io
import printf
import system
import ./camera { View }
import ./doubts
import ./export
import ./film
import ./folder
import ./morph { Morph }
import ./picture
import ./report
import ./scene
import ./search
import ./timeline

// Nothing else changes a file.
claim never uses files except [files.read, folder.prepare, folder.save_frame]
claim never uses folder.prepare except [export.save_pictures]
claim never uses folder.save_frame except [export.save_pictures]

// Melts each solid in SCENE into the next, prints every frame's pieces, tunnels and cavities, and
// saves the frames in FOLDER, in place of any that are there.
data Options {
  scene: cli.File,
  folder: cli.File,
  frames: timeline.FrameCount = 48,  // how many frames to make
  pause: timeline.Pause = 0,         // how many of them each shape stays for, after its own
  halfway: Bool,                     // try going by way of the solids with their carves filled in
  grid: GridSize = 64,               // voxels along the largest solid's longest side
  tries: search.Tries = 100,         // the most alignments to try from each shape to the next
  size: picture.Side = 512,          // each picture's width and height, in pixels
  turn: camera.Turn = 15,            // how far the camera is around to the right
  tilt: camera.Tilt = 28,            // how far the camera looks down
}

type GridSize = Int where 8 <= it <= 256

Options is cli.Cli {
  scene as "SCENE",
  folder as "FOLDER",
  frames as "--frames N",
  pause as "--pause N",
  halfway as "--halfway",
  grid as "--grid N",
  tries as "--tries N",
  size as "--size N",
  turn as "--turn DEGREES",
  tilt as "--tilt DEGREES"
}

// The ways that a run can fail. Each holds the message for the user.
type Failure = bad_scene(Text) | read_failed(Text) | write_failed(Text)

fn read_scene(path: Path) -> scene.Solids {
  text = io.read_text(path) catch e { fail Failure.read_failed("{e}") }
  scene.parse(text) catch mistake {
    place = if mistake.line is some(line) { "line {line}: " } else { "" }
    fail Failure.bad_scene("{place}{mistake.message}")
  }
}

fn check_frame_count(solids: scene.Solids, options: Options) {
  least = solids.size * (options.pause + 1)
  if options.frames < least {
    needed = if options.pause == 0 { "a frame" } else { "{options.pause + 1} frames" }
    fail Failure.bad_scene("each solid needs {needed}, so --frames must be at least {least}")
  }
}

fn make_morph(solids: scene.Solids, options: Options) -> Morph {
  var morph = Morph(solids, options.grid) catch empty {
    fail Failure.bad_scene(
      "{empty.name} has no voxels: nothing of it is left, or it needs a larger --grid"
    )
  }

  if options.halfway { morph.add_filled_forms() }
  morph
}

fn check_scene_is_no_frame(options: Options) {
  if folder.has_as_frame(options.folder.path(), options.scene.path()) {
    fail Failure.write_failed("the scene is named like a frame, and would be replaced")
  }
}

fn run(options: Options) {
  // There's one film, of the scene's own solids, and made as the options ask.
  claim film.plan.calls.size <= 1
  claim before Morph.new(_, voxels) { voxels == options.grid }
  claim before film.plan(morph, frame_count, tries, pause) {
    frame_count == options.frames
      and tries == options.tries
      and pause == options.pause
      and any scene.parse(_) returned solids {
        morph.fields.size == solids.size
          and every index, solid in solids { identical(morph.fields[index].solid, solid) }
      }
  }

  // Only the option gives it filled forms.
  claim before film.plan(morph, _, _, _) {
    options.halfway or morph.filled.all(form => form is none)
  }

  // Each one has its solid's counts, and contains all of it.
  claim before film.plan(morph, _, _, _) {
    morph.filled.size == morph.fields.size and every index, filled in morph.filled {
      if filled is some(form) { form.fills(morph.fields[index], morph.spacing) }
    }
  }

  // Its frames are the ones that are saved, as the options ask.
  claim before export.save_pictures(morph, frames, view, side, out) {
    identical(view, View(options.turn, options.tilt))
      and side == options.size
      and out == options.folder.path()
      and any film.plan(planned, _, _, _) returned best {
        identical(planned, morph) and identical(best.frames, frames)
      }
  }

  // The scene is never cleared away with an earlier run's frames.
  claim before folder.prepare(_) { folder.has_as_frame returned false }

  // The same film is reported, once its frames are all saved.
  claim before report.text(_, _, reported, _) {
    any film.plan(_, _, _, _) returned best { identical(best, reported) }
  }

  claim before io.write_stdout(_) { export.save_pictures returned _ }
  claim if succeeds {
    any report.text(_, _, _, _) returned text { io.printed() == text.bytes }
  }

  solids = read_scene(options.scene.path())
  check_frame_count(solids, options)
  morph = make_morph(solids, options)
  best = film.plan(morph, options.frames, options.tries, options.pause)
  view = View(options.turn, options.tilt)
  names = solids.map(solid => printf.replace_control_chars(solid.name))
  {
    check_scene_is_no_frame(options)
    export.save_pictures(morph, best.frames, view, options.size, options.folder.path())
    io.write_stdout(report.text(names, morph.filled, best, doubts.find(morph, best)))
  } catch io.Error(e) {
    fail Failure.write_failed("{e}")
  }
}

// Prints the message on standard error, with any control characters escaped, and returns the code.
fn report_error(exit_code: u8, message: Str) -> u8 {
  io.report(exit_code, "melt: {system.unquoted_line(message)}")
}

fn main() -> u8 {
  options = cli.read<Options>("melt") catch e { return cli.report(e) }
  run(options) catch failure {
    return match failure {
      :bad_scene(message) => report_error(1, message)
      :read_failed(message) => report_error(2, message)
      :write_failed(message) => report_error(3, message)
    }
  }

  0
}
