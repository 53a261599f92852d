// What a run does to the user's folder, and what it leaves alone.
import server/scenarios {
  CommandResult, DiskFault, check_concurrent, read_file, read_file_bytes, run_command,
  set_disk_fault, write_file,
}
import ../samples { ball, doughnut, numbered, scene_text }
import ./helpers { quickly, with_scene }

test "a run replaces all of an earlier run's frames, and no other file" with scenarios {
  with_scene(numbered([ball, doughnut]), () => {
    expect run_command("in out {quickly} --frames 6").exit_code == 0
    first = read_file_bytes("out/frame-0000.ppm")
    last = read_file_bytes("out/frame-0005.ppm")
    expect first is some(ppm) and ppm.starts_with("P6\n64 64\n255\n") and first != last

    write_file("out/frame-best.ppm", "mine")
    expect run_command("in out {quickly} --frames 2").exit_code == 0
    kept = [0, 1, 2, 3, 4, 5].filter(n => read_file_bytes("out/frame-000{n}.ppm") is not none)
    expect kept == [0, 1]
    expect read_file("out/frame-best.ppm") == "mine"
  })
}

test "two runs into one folder leave one run's frames, and not some of each" with scenarios {
  set_time_limit(120s)
  with_scene(numbered([ball, ball]), () => {
    write_file("other", scene_text(numbered([doughnut, doughnut])))
    check_concurrent("in out {quickly} --frames 3", "other out {quickly} --frames 2")
  })
}

test "a mistake in the scene leaves the earlier frames alone" with scenarios {
  with_scene(numbered([ball, ""]), () => {
    write_file("out/frame-0000.ppm", "earlier")
    expect run_command("in out {quickly}").exit_code == 1
    expect read_file("out/frame-0000.ppm") == "earlier"
  })
}

test "if the disk fails, there's no report, and two runs' frames aren't mixed" with scenarios {
  // The first fault comes as the folder is made, and the second as the first frame is written.
  (fault, frames_left) = each((DiskFault.error, 3), (DiskFault.full, 0))
  with_scene(numbered([ball, ball]), () => {
    frames = [0, 1, 2].map(number => "out/frame-000{number}.ppm")
    others: List<Text> = ["out/frame-00000.ppm", "out/frame-0000.png", "out/old/frame-0000.ppm"]
    for path in frames + others { write_file(path, "earlier") }

    set_disk_fault(fault, checks_next_run: false)
    ran = run_command("in out {quickly} --frames 2")
    expect (ran.exit_code, ran.stdout) == (3, "")
    expect frames.filter_map(path => read_file(path)) == List.filled(frames_left, "earlier")
    expect others.all(path => read_file(path) == "earlier")
  })
}

test "frames that can't be saved exit with 3, and never replace the scene" with scenarios {
  text = scene_text(numbered([ball, ball]))
  with_scene(numbered([ball, ball]), () => {
    write_file("out/frame-0000.ppm", text)
    expect run_command("in in {quickly} --frames 2").exit_code == 3
    expect run_command("out/frame-0000.ppm out {quickly} --frames 2").exit_code == 3
    expect read_file("in") == text and read_file("out/frame-0000.ppm") == text
  })
}

test "a scene that's named like a frame is refused in its own folder, and melts into another"
    with scenarios {
  lines = "solid ball; {ball}; solid pea; add ball radius 0.5"
  stdout = """
    ball into pea: as supplied

    frame  pieces  tunnels  cavities
        0       1        0         0  ball
        1       1        0         0  pea

    Tear-free: all 2 frames have 1 piece, 0 tunnels and 0 cavities.

    """
  with_scene(lines, () => {
    write_file("out/frame-0001.ppm", scene_text(lines))
    options = "--frames 2 --grid 16 --size 64"
    expect run_command("out/frame-0001.ppm out {options}") == CommandResult {
      exit_code: 3,
      stderr: "melt: the scene is named like a frame, and would be replaced\n",
    }

    expect read_file_bytes("out/frame-0000.ppm") is none
    expect run_command("out/frame-0001.ppm elsewhere {options}") == CommandResult { stdout }
  })
}
