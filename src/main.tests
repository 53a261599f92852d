// These tests run the real main on a simulated machine.
import shading
import server/scenarios {
  CommandResult, DiskFault, check_concurrent, read_file, read_file_bytes, run_command,
  set_disk_fault, write_file,
}
import ./picture { Picture }
import ./command/helpers {
  expect_report, from_level, middle_and_width, printed_frames, quickly, rows_of, saved_frame,
  with_scene,
}
import ./command/scenes {
  ball_and_can, ball_and_doughnut, balls_apart, bowl, crossed_rings, lump, plain_doughnut,
  round_teacup, thin_mug, three_solids,
}
import ./samples { ball, doughnut, numbered, scene_text }

test "an empty solid, or too few frames for the solids, is refused" with scenarios {
  with_scene(numbered([ball, "", ball]), () => {
    expect run_command("in out --size 64 --grid 8 --frames 2") == CommandResult {
      exit_code: 1,
      stderr: "melt: each solid needs a frame, so --frames must be at least 3\n",
    }

    expect run_command("in out --size 64 --grid 8") == CommandResult {
      exit_code: 1,
      stderr: "melt: s1 has no voxels: nothing of it is left, or it needs a larger --grid\n",
    }
  })
}

test "a mistake in the scene exits with 1, and one in the command with 2" with scenarios {
  with_scene("solid a; add ball", () => {
    expect run_command("in out")
      == CommandResult { exit_code: 1, stderr: "melt: line 2: a ball needs a radius\n" }
    expect run_command("x out")
      == CommandResult { exit_code: 2, stderr: "melt: \"x\": no such file or folder\n" }
    expect run_command("in out --size 64 --grid 7").exit_code == 2
  })
}

test "the saved pictures show the alignment that was reported" with scenarios {
  // As supplied, the ball would vanish in between. Center on center, it glides across whole.
  with_scene(numbered([ball, "{ball} at 4 0 0"]), () => {
    stdout = run_command("in out {from_level} --grid 12 --frames 6").stdout
    expect stdout.starts_with(
      "s0 into s1: center on center (2 alignments tried; 0 changes, against 2 as supplied)\n"
    )

    (start, diameter) = middle_and_width(saved_frame(0))
    (end, _) = middle_and_width(saved_frame(5))
    expect diameter > 30 and (end - start).is_near(2 * diameter, 3)
    for number, share in [0, 0.104, 0.352, 0.648, 0.896, 1] {
      (middle, width) = middle_and_width(saved_frame(number))
      expect middle.is_near(start + share * (end - start), 1) and width.is_near(diameter, 1)
    }
  })
}

test "each saved picture has the caption and timeline of its own row in the report" with scenarios {
  with_scene(numbered([doughnut, ball, "{ball}; carve ball radius 0.6"]), () => {
    frames = printed_frames(run_command("in out {from_level} --grid 16 --frames 10").stdout)
    expect frames.size == 10

    blank = Picture { side: 128, pixels: List.filled(128 * 128, shading.srgb(0xf4f1ea)) }
    for number in 0..10 {
      (saved, expected) = (saved_frame(number), caption.add(blank, frames, number).to_ppm())
      expect rows_of(saved, 0, 12) == rows_of(expected, 0, 12)
      expect rows_of(saved, 108, 128) == rows_of(expected, 108, 128)
    }
  })
}

test "a brief tear puts a red tick on the timeline, and leaves the rest of the caption alone"
    with scenarios {
  with_scene(numbered([ball, ball, "{ball} at 4 0 0", "{ball} at 4 0 0"]), () => {
    command = "in out {from_level} --grid 12 --frames 4 --tries"
    expect run_command("{command} 3").stdout.contains("Tear-free")
    whole = List.filled_by(4, number => saved_frame(number))

    expect run_command("{command} 1").stdout.contains("Offending frames: 2\n")
    for number in 0..4 {
      torn = saved_frame(number)
      expect rows_of(torn, 0, 119) == rows_of(whole[number], 0, 119)

      // The frames are at x = 10, 46, 82 and 118, and a tick reaches above a dot.
      above = rows_of(torn, 120, 121).chunks(3).map(pixel => Int(pixel[0]) > Int(pixel[1]) + 20)
      expect above.has(true) and not above[..81].has(true) and not above[84..].has(true)
    }
  })
}

test "the pictures show all of a filled form, though it's larger than either solid" with scenarios {
  // The rod is cut from 2.8 long to 2.
  rod =
    "add cylinder radius 0.5 height 2.8 axis x; carve cylinder radius 1 height 2 at 1.6 0 0 axis x"
  with_scene(numbered([rod, "add ball radius 0.5"]), () => {
    stdout = run_command("in out {from_level} --grid 16 --frames 3 --halfway").stdout
    expect stdout.starts_with("s0 into s1: by way of filled s0")

    (_, cut) = middle_and_width(saved_frame(0))
    (middle, whole) = middle_and_width(saved_frame(1))
    expect whole.is_near(1.4 * cut, 2) and middle.is_near(64, 3) and whole < 0.86 * 128
  })
}

test "a filled form that's on no winning route leaves the pictures as they were" with scenarios {
  // Filled, the vase would have a cavity for a moment, and it would have its foot back.
  foot = "carve cylinder radius 2 height 1 at 0 0 -1.3"
  vase = "{ball}; {foot}; carve ball radius 0.5; carve cylinder at 0 0 1 radius 0.35 height 2"
  with_scene(numbered([vase, vase]), () => {
    command = "in out {from_level} --grid 24 --frames 3 --tries 1"
    expect run_command(command).stdout.starts_with("s0 into s1: as supplied\n")
    before = List.filled_by(3, number => saved_frame(number))

    stdout = run_command("{command} --halfway").stdout
    expect stdout.starts_with("s0 into s1: straight (3 routes tried; 0 changes)\n")
    expect List.filled_by(3, number => saved_frame(number)) == before
  })
}

test "the first solid and the last both stay for the pause" with scenarios {
  stdout = """
    ball into can: as supplied

    frame  pieces  tunnels  cavities
        0       1        0         0  ball
        1       1        0         0  ball
        2       1        0         0  ball
        3       1        0         0
        4       1        0         0
        5       1        0         0  can
        6       1        0         0  can
        7       1        0         0  can

    Tear-free: all 8 frames have 1 piece, 0 tunnels and 0 cavities.

    """
  expect_report(ball_and_can, "--frames 8 --pause 2 --grid 24 --tries 1", stdout)
}

test "the legs share the frames that the pauses leave" with scenarios {
  stdout = """
    ball into can: as supplied
    can into pea: as supplied

    frame  pieces  tunnels  cavities
        0       1        0         0  ball
        1       1        0         0  ball
        2       1        0         0  ball
        3       1        0         0
        4       1        0         0
        5       1        0         0
        6       1        0         0  can
        7       1        0         0  can
        8       1        0         0  can
        9       1        0         0
       10       1        0         0
       11       1        0         0  pea
       12       1        0         0  pea
       13       1        0         0  pea

    Tear-free: all 14 frames have 1 piece, 0 tunnels and 0 cavities.

    """
  expect_report(three_solids, "--frames 14 --pause 2 --grid 24 --tries 1", stdout)
}

test "an offending frame's number counts the paused frames before it" with scenarios {
  stdout = """
    ball into doughnut: as supplied

    frame  pieces  tunnels  cavities
        0       1        0         0  ball
        1       1        0         0  ball
        2       1        0         0  ball
        3       1        0         0  ball
        4       1        0         0
        5       1        0         0
        6       1        0         0
        7       1        0         0
        8       1        1         0
        9       1        1         0
       10       1        1         0  doughnut
       11       1        1         0  doughnut
       12       1        1         0  doughnut
       13       1        1         0  doughnut

    Not tear-free. Offending frames: 8
      frame 8: tunnels go from 0 to 1

    """
  expect_report(ball_and_doughnut, "--frames 14 --pause 3 --grid 24 --tries 1", stdout)
}

test "the pauses may leave a melt just one step" with scenarios {
  stdout = """
    ball into doughnut: as supplied

    frame  pieces  tunnels  cavities
        0       1        0         0  ball
        1       1        0         0  ball
        2       1        0         0  ball
        3       1        1         0  doughnut
        4       1        1         0  doughnut
        5       1        1         0  doughnut

    Not tear-free. Offending frames: 3
      frame 3: tunnels go from 0 to 1

    """
  expect_report(ball_and_doughnut, "--frames 6 --pause 2 --grid 24 --tries 1", stdout)
}

test "a filled form stays for the pause too" with scenarios {
  set_time_limit(240s)
  stdout = """
    doughnut into mug: by way of filled mug (1 route tried; 0 changes)
      filled mug is mug without line 6
      doughnut into filled mug: hole on hole (3 alignments tried; 0 changes, against 2 as supplied)
      filled mug into mug: as supplied

    frame  pieces  tunnels  cavities
        0       1        1         0  doughnut
        1       1        1         0  doughnut
        2       1        1         0  doughnut
        3       1        1         0
        4       1        1         0
        5       1        1         0  filled mug
        6       1        1         0  filled mug
        7       1        1         0  filled mug
        8       1        1         0
        9       1        1         0  mug
       10       1        1         0  mug
       11       1        1         0  mug

    Tear-free: all 12 frames have 1 piece, 1 tunnel and 0 cavities.

    """
  expect_report("{plain_doughnut}; {thin_mug}", "--halfway --frames 12 --pause 2 --grid 48", stdout)
}

test "a pause of 0 adds no frames" with scenarios {
  stdout = """
    ball into can: as supplied

    frame  pieces  tunnels  cavities
        0       1        0         0  ball
        1       1        0         0
        2       1        0         0
        3       1        0         0  can

    Tear-free: all 4 frames have 1 piece, 0 tunnels and 0 cavities.

    """
  expect_report(ball_and_can, "--frames 4 --pause 0 --grid 24 --tries 1", stdout)
}

test "too few frames for the pauses is refused, and the folder is left alone" with scenarios {
  (options, message) = each(
    ("--frames 8 --pause 2", "3 frames, so --frames must be at least 9"),
    ("--frames 5 --pause 1", "2 frames, so --frames must be at least 6"),
    ("--frames 2 --pause 0", "a frame, so --frames must be at least 3"),
    ("--pause 1000", "1001 frames, so --frames must be at least 3003"),
  )

  with_scene(three_solids, () => {
    write_file("out/frame-0000.ppm", "earlier")
    expect run_command("in out {options} --grid 24 --tries 1 --size 64")
      == CommandResult { exit_code: 1, stderr: "melt: each solid needs {message}\n" }
    expect read_file("out/frame-0000.ppm") == "earlier"
  })
}

test "a pause that's out of range is a wrong option, and --help has the range too" with scenarios {
  pause = each(1001, -1)
  with_scene(ball_and_can, () => {
    ran = run_command("in out --frames 4000 --pause {pause} --grid 24 --tries 1 --size 64")
    expect (ran.exit_code, ran.stdout) == (2, "") and ran.stderr.contains("0 to 1000")

    help = run_command("--help").stdout
    expect help.lines().any(line => line.starts_with("  --pause N") and line.contains("0 to 1000"))
  })
}

test "a paused frame's picture differs from the last only in its number and timeline"
    with scenarios {
  dented = "{ball}; carve ball radius 0.6 at 0 -1 0"
  with_scene(numbered([dented, "add ring at 1 0 0 radius 1 tube 0.45 axis y"]), () => {
    stdout = run_command("in out --size 128 --grid 16 --frames 11 --pause 2 --halfway").stdout
    expect stdout.contains("    4       1        0         0  filled s0\n")

    for number in 1..11 {
      (before, saved) = (saved_frame(number - 1), saved_frame(number))
      is_paused = [1, 2, 5, 6, 9, 10].has(number)
      expect (rows_of(saved, 12, 119) == rows_of(before, 12, 119)) == is_paused
      expect rows_of(saved, 0, 12) != rows_of(before, 0, 12)
      expect rows_of(saved, 119, 128) != rows_of(before, 119, 128)
    }

    expect read_file_bytes("out/frame-0011.ppm") is none
  })
}
