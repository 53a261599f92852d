// These tests run the real main on a simulated machine.
import server/scenarios { CommandResult, read_file, read_file_bytes, run_command, write_file }
import ./samples { ball, doughnut, scene_text }

// Runs a test's commands on a machine that has a scene in the file "in".
fn with_scene(text: Str, commands: fn()) {
  scenarios.run(main, autostart: false, files: [("in", text)], commands)
}

test "a morph whose counts never change is called tear-free" with scenarios {
  with_scene(scene_text([doughnut, "add ring radius 1 tube 0.3 axis y"]), () => {
    stdout = """
      s0 into s1: as supplied

      frame  pieces  tunnels  cavities
          0       1        1         0  s0
          1       1        1         0
          2       1        1         0  s1

      Tear-free: all 3 frames have 1 piece, 1 tunnel and 0 cavities.

      """
    expect run_command("in out --size 64 --grid 16 --frames 3") == CommandResult { stdout }
  })
}

test "a halfway shape with no hole makes frames offend, though the ends agree" with scenarios {
  with_scene(scene_text([doughnut, ball, doughnut]), () => {
    stdout = """
      s0 into s1: as supplied
      s1 into s2: as supplied

      frame  pieces  tunnels  cavities
          0       1        1         0  s0
          1       1        0         0
          2       1        0         0  s1
          3       1        0         0
          4       1        1         0  s2

      Not tear-free. Offending frames: 1, 4
        frame 1: tunnels go from 1 to 0
        frame 4: tunnels go from 0 to 1

      """
    expect run_command("in out --size 64 --grid 16 --frames 5") == CommandResult { stdout }
  })
}

test "an empty solid, or too few frames for the solids, is refused" with scenarios {
  with_scene(scene_text([ball, "", ball]), () => {
    expect run_command("in out --size 64 --grid 8 --frames 2") == CommandResult {
      exit_code: 1,
      stderr: "melt: each solid needs a frame, so --frames must be at least 3\n",
    }

    expect run_command("in out --size 64 --grid 8") == CommandResult {
      exit_code: 1,
      stderr: "melt: s1 has no voxels: nothing of it is left, or it needs a larger --grid\n",
    }
  })
}

test "a mistake in the scene exits with 1, and one in the command with 2" with scenarios {
  with_scene("solid a\nadd ball", () => {
    expect run_command("in out")
      == CommandResult { exit_code: 1, stderr: "melt: line 2: a ball needs a radius\n" }
    expect run_command("x out")
      == CommandResult { exit_code: 2, stderr: "melt: \"x\": no such file or folder\n" }
    expect run_command("in out --size 64 --grid 7").exit_code == 2
  })
}

const quickly = "--size 64 --grid 10"

test "a run replaces all of an earlier run's frames, and no other file" with scenarios {
  with_scene(scene_text([ball, doughnut]), () => {
    expect run_command("in out {quickly} --frames 6").exit_code == 0
    first = read_file_bytes("out/frame-0000.ppm")
    last = read_file_bytes("out/frame-0005.ppm")
    expect first is some(ppm) and ppm.starts_with("P6\n64 64\n255\n") and first != last

    write_file("out/frame-best.ppm", "mine")
    expect run_command("in out {quickly} --frames 2").exit_code == 0
    kept = [0, 1, 2, 3, 4, 5].filter(n => read_file_bytes("out/frame-000{n}.ppm") is not none)
    expect kept == [0, 1]
    expect read_file("out/frame-best.ppm") == "mine"
  })
}

test "a mistake in the scene leaves the earlier frames alone" with scenarios {
  with_scene(scene_text([ball, ""]), () => {
    write_file("out/frame-0000.ppm", "earlier")
    expect run_command("in out {quickly}").exit_code == 1
    expect read_file("out/frame-0000.ppm") == "earlier"
  })
}

test "frames that can't be saved exit with 3, and never replace the scene" with scenarios {
  text = scene_text([ball, ball])
  with_scene(text, () => {
    write_file("out/frame-0000.ppm", text)
    expect run_command("in in {quickly} --frames 2").exit_code == 3
    expect run_command("out/frame-0000.ppm out {quickly} --frames 2").exit_code == 3
    expect read_file("in") == text and read_file("out/frame-0000.ppm") == text
  })
}

test "a tear that's hidden between frames gets a note after the verdict" with scenarios {
  with_scene(scene_text([ball, "{ball} at 4 0 0"]), () => {
    ending = """
      Tear-free: all 2 frames have 1 piece, 0 tunnels and 0 cavities.
      Note: the counts change briefly between frames 0 and 1. Try more --frames.

      """
    expect run_command("in out {quickly} --frames 2").stdout.ends_with(ending)
  })
}
