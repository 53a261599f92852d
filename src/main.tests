// The command's options, messages and exit codes. The folder command/ has its other tests.
import server/scenarios { CommandResult, read_file, read_file_bytes, run_command, write_file }
import ./samples { ball, numbered }
import ./command/helpers { with_scene }
import ./command/scenes { ball_and_can, three_solids }

test "an empty solid, or too few frames for the solids, is refused" with scenarios {
  with_scene(numbered([ball, "", ball]), () => {
    expect run_command("in out --size 64 --grid 8 --frames 2") == CommandResult {
      exit_code: 1,
      stderr: "melt: each solid needs a frame, so --frames must be at least 3\n",
    }

    expect run_command("in out --size 64 --grid 8") == CommandResult {
      exit_code: 1,
      stderr: "melt: s1 has no voxels: nothing of it is left, or it needs a larger --grid\n",
    }
  })
}

test "a mistake in the scene exits with 1, and one in the command with 2" with scenarios {
  with_scene("solid a; add ball", () => {
    expect run_command("in out")
      == CommandResult { exit_code: 1, stderr: "melt: line 2: a ball needs a radius\n" }
    expect run_command("x out")
      == CommandResult { exit_code: 2, stderr: "melt: \"x\": no such file or folder\n" }
    expect run_command("in out --size 64 --grid 7").exit_code == 2
  })
}

test "a scene that's wrong or missing is refused with its reason, and saves no frame"
    with scenarios {
  (lines, path, exit_code, message) = each(
    (
      "# The ring lacks a size.; solid ball; {ball}; ; solid doughnut; add ring radius 1",
      "in",
      1,
      "line 6: a ring needs a tube",
    ),
    (
      "solid ball; {ball}; solid ghost; {ball}; carve ball radius 1",
      "in",
      1,
      "ghost has no voxels: nothing of it is left, or it needs a larger --grid",
    ),
    (ball_and_can, "missing.scene", 2, "\"missing.scene\": no such file or folder"),
  )

  with_scene(lines, () => {
    expect run_command("{path} out") == CommandResult { exit_code, stderr: "melt: {message}\n" }
    expect read_file_bytes("out/frame-0000.ppm") is none
  })
}

test "too few frames for the pauses is refused, and the folder is left alone" with scenarios {
  (options, message) = each(
    ("--frames 8 --pause 2", "3 frames, so --frames must be at least 9"),
    ("--frames 5 --pause 1", "2 frames, so --frames must be at least 6"),
    ("--frames 2 --pause 0", "a frame, so --frames must be at least 3"),
    ("--pause 1000", "1001 frames, so --frames must be at least 3003"),
  )

  with_scene(three_solids, () => {
    write_file("out/frame-0000.ppm", "earlier")
    expect run_command("in out {options} --grid 24 --tries 1 --size 64")
      == CommandResult { exit_code: 1, stderr: "melt: each solid needs {message}\n" }
    expect read_file("out/frame-0000.ppm") == "earlier"
  })
}

test "a pause that's out of range is a wrong option, and --help has the range too" with scenarios {
  pause = each(1001, -1)
  with_scene(ball_and_can, () => {
    ran = run_command("in out --frames 4000 --pause {pause} --grid 24 --tries 1 --size 64")
    expect (ran.exit_code, ran.stdout) == (2, "") and ran.stderr.contains("0 to 1000")

    help = run_command("--help").stdout
    expect help.lines().any(line => line.starts_with("  --pause N") and line.contains("0 to 1000"))
  })
}
