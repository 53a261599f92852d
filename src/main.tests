// These tests run the real main on a simulated machine.
import server/scenarios { CommandResult, run_command }
import ./samples { ball, doughnut, scene_text }

// Runs a test's commands on a machine that has a scene in the file "in".
fn with_scene(text: Str, commands: fn()) {
  scenarios.run(main, autostart: false, files: [("in", text)], commands)
}

test "each solid is counted" with scenarios {
  with_scene(scene_text([doughnut, ball]), () => {
    expect run_command("in --grid 16") == CommandResult { stdout: "s0 1 1 0\ns1 1 0 0\n" }
  })
}

test "a mistake in the scene exits with 1, and one in the command with 2" with scenarios {
  with_scene("solid a\nadd ball", () => {
    expect run_command("in")
      == CommandResult { exit_code: 1, stderr: "melt: line 2: a ball needs a radius\n" }
    expect run_command("x")
      == CommandResult { exit_code: 2, stderr: "melt: \"x\": no such file or folder\n" }
    expect run_command("in --grid 7").exit_code == 2
  })
}
