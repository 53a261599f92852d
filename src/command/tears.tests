// The verdict, and the frames that it lists, for tears at a frame and between two.
import server/scenarios { CommandResult, run_command }
import ../samples { ball, doughnut, numbered }
import ./helpers { expect_report, quickly, with_scene }
import ./scenes { balls_apart, crossed_rings }

test "a morph whose counts never change is called tear-free" with scenarios {
  with_scene(numbered([doughnut, "add ring radius 1 tube 0.3 axis y"]), () => {
    stdout = """
      s0 into s1: as supplied

      frame  pieces  tunnels  cavities
          0       1        1         0  s0
          1       1        1         0
          2       1        1         0  s1

      Tear-free: all 3 frames have 1 piece, 1 tunnel and 0 cavities.

      """
    expect run_command("in out --size 64 --grid 16 --frames 3") == CommandResult { stdout }
  })
}

test "a halfway shape with no hole makes frames offend, though the ends agree" with scenarios {
  with_scene(numbered([doughnut, ball, doughnut]), () => {
    stdout = """
      s0 into s1: as supplied
      s1 into s2: as supplied

      frame  pieces  tunnels  cavities
          0       1        1         0  s0
          1       1        0         0
          2       1        0         0  s1
          3       1        0         0
          4       1        1         0  s2

      Not tear-free. Offending frames: 1, 4
        frame 1: tunnels go from 1 to 0
        frame 4: tunnels go from 0 to 1

      """
    expect run_command("in out --size 64 --grid 16 --frames 5") == CommandResult { stdout }
  })
}

test "a leg that has to tear is scored and listed by its frames alone" with scenarios {
  stdout = """
    ball into doughnut: as supplied

    frame  pieces  tunnels  cavities
        0       1        0         0  ball
        1       1        1         0  doughnut

    Not tear-free. Offending frames: 1
      frame 1: tunnels go from 0 to 1

    """
  expect_report(
    "solid ball; {ball} at -3 0 0; solid doughnut; add ring radius 0.7 tube 0.3 at 3 0 0",
    "--frames 2 --grid 24",
    stdout,
  )
}

test "an empty frame has 0 pieces, and both it and the next frame offend" with scenarios {
  stdout = """
    left into right: as supplied

    frame  pieces  tunnels  cavities
        0       1        0         0  left
        1       0        0         0
        2       1        0         0  right

    Not tear-free. Offending frames: 1, 2
      frame 1: pieces go from 1 to 0
      frame 2: pieces go from 0 to 1

    """
  expect_report(balls_apart, "--frames 3 --grid 24 --tries 1", stdout)
}

test "a ball that vanishes between two frames tears" with scenarios {
  stdout = """
    left into right: as supplied

    frame  pieces  tunnels  cavities
        0       1        0         0  left
        1       1        0         0  right

    Not tear-free. Offending frames: 1
      frame 1: pieces go from 1 to 0 (briefly, between frames 0 and 1)

    """
  expect_report(balls_apart, "--frames 2 --grid 24 --tries 1", stdout)
}

test "a tear that's hidden between frames is in the verdict, and gets no note" with scenarios {
  with_scene(numbered([ball, "{ball} at 4 0 0"]), () => {
    ending = """
      Not tear-free. Offending frames: 1
        frame 1: pieces go from 1 to 0 (briefly, between frames 0 and 1)

      """
    expect run_command("in out {quickly} --frames 2 --tries 1").stdout.ends_with(ending)
  })
}

test "a brief tear's line gives the first moment that differs" with scenarios {
  stdout = """
    flat into upright: as supplied

    frame  pieces  tunnels  cavities
        0       1        1         0  flat
        1       1        1         0
        2       1        1         0
        3       1        1         0  upright

    Not tear-free. Offending frames: 2
      frame 2: pieces go from 1 to 2, tunnels go from 1 to 0 (briefly, between frames 1 and 2)

    """
  expect_report(crossed_rings, "--frames 4 --grid 32 --tries 1", stdout)
}

test "a brief tear is listed in order among frames that differ" with scenarios {
  ring = "add ring radius 1 tube 0.4"
  stdout = """
    here into there: as supplied

    frame  pieces  tunnels  cavities
        0       1        1         0  here
        1       1        1         0
        2       1        0         0
        3       1        0         0
        4       2        0         0
        5       1        1         0
        6       1        1         0  there

    Not tear-free. Offending frames: 2, 3, 4, 5
      frame 2: tunnels go from 1 to 0
      frame 3: pieces go from 1 to 2 (briefly, between frames 2 and 3)
      frame 4: pieces go from 1 to 2
      frame 5: pieces go from 2 to 1, tunnels go from 0 to 1

    """
  expect_report(
    "solid here; {ring}; solid there; {ring} at 1.5 0 0 axis y",
    "--frames 7 --grid 32 --tries 1",
    stdout,
  )
}

test "a leg is checked between its frames even if another leg has to tear" with scenarios {
  stdout = """
    doughnut into left: as supplied
    left into right: as supplied

    frame  pieces  tunnels  cavities
        0       1        1         0  doughnut
        1       1        0         0  left
        2       1        0         0  right

    Not tear-free. Offending frames: 1, 2
      frame 1: tunnels go from 1 to 0
      frame 2: pieces go from 1 to 0 (briefly, between frames 1 and 2)

    """
  expect_report(
    "solid doughnut; add ring radius 0.7 tube 0.3 at -3 0 0; {balls_apart}",
    "--frames 3 --grid 24 --tries 1",
    stdout,
  )
}
