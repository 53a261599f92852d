// These tests run the real main on a simulated machine.
import server/scenarios { CommandResult, run_command }
import ./samples { ball, doughnut, scene_text }

// Runs a test's commands on a machine that has a scene in the file "in".
fn with_scene(text: Str, commands: fn()) {
  scenarios.run(main, autostart: false, files: [("in", text)], commands)
}

test "a morph whose counts never change is called tear-free" with scenarios {
  with_scene(scene_text([doughnut, "add ring radius 1 tube 0.3 axis y"]), () => {
    stdout = """
      s0 into s1: as supplied

      frame  pieces  tunnels  cavities
          0       1        1         0  s0
          1       1        1         0
          2       1        1         0  s1

      Tear-free: all 3 frames have 1 piece, 1 tunnel and 0 cavities.

      """
    expect run_command("in --grid 16 --frames 3") == CommandResult { stdout }
  })
}

test "a halfway shape with no hole makes frames offend, though the ends agree" with scenarios {
  with_scene(scene_text([doughnut, ball, doughnut]), () => {
    stdout = """
      s0 into s1: as supplied
      s1 into s2: as supplied

      frame  pieces  tunnels  cavities
          0       1        1         0  s0
          1       1        0         0
          2       1        0         0  s1
          3       1        0         0
          4       1        1         0  s2

      Not tear-free. Offending frames: 1, 4
        frame 1: tunnels go from 1 to 0
        frame 4: tunnels go from 0 to 1

      """
    expect run_command("in --grid 16 --frames 5") == CommandResult { stdout }
  })
}

test "an empty solid, or too few frames for the solids, is refused" with scenarios {
  with_scene(scene_text([ball, "", ball]), () => {
    expect run_command("in --grid 8 --frames 2") == CommandResult {
      exit_code: 1,
      stderr: "melt: each solid needs a frame, so --frames must be at least 3\n",
    }

    expect run_command("in --grid 8") == CommandResult {
      exit_code: 1,
      stderr: "melt: s1 has no voxels: nothing of it is left, or it needs a larger --grid\n",
    }
  })
}

test "a mistake in the scene exits with 1, and one in the command with 2" with scenarios {
  with_scene("solid a\nadd ball", () => {
    expect run_command("in")
      == CommandResult { exit_code: 1, stderr: "melt: line 2: a ball needs a radius\n" }
    expect run_command("x")
      == CommandResult { exit_code: 2, stderr: "melt: \"x\": no such file or folder\n" }
    expect run_command("in --grid 7").exit_code == 2
  })
}
