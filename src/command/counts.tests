// The counts of solids that are hard to count: sharp rims, small features and flush carves.
import server/scenarios
import ../samples { ball }
import ./helpers { expect_report }
import ./scenes { bowl }

test "a bowl's sharp rim adds no pieces or tunnels" with scenarios {
  stdout = """
    bowl into doughnut: as supplied

    frame  pieces  tunnels  cavities
        0       1        0         0  bowl
        1       1        1         0  doughnut

    Not tear-free. Offending frames: 1
      frame 1: tunnels go from 0 to 1

    """
  expect_report(
    "solid bowl; {bowl}; solid doughnut; add ring radius 0.7 tube 0.3",
    each("--frames 2", "--frames 2 --grid 96"),
    stdout,
  )
}

test "a bowl melts into itself without tearing" with scenarios {
  stdout = """
    bowl into again: as supplied

    frame  pieces  tunnels  cavities
        0       1        0         0  bowl
        1       1        0         0
        2       1        0         0
        3       1        0         0  again

    Tear-free: all 4 frames have 1 piece, 0 tunnels and 0 cavities.

    """
  expect_report("solid bowl; {bowl}; solid again; {bowl}", "--frames 4 --grid 32", stdout)
}

test "a teacup's one tunnel is its handle" with scenarios {
  handle = "add ring at 1 0 -0.15 radius 0.45 tube 0.1 axis y"
  teacup = "{ball}; {handle}; carve ball radius 0.82 at 0 0 0.34"
  stdout = """
    teacup into ball: as supplied

    frame  pieces  tunnels  cavities
        0       1        1         0  teacup
        1       1        0         0  ball

    Not tear-free. Offending frames: 1
      frame 1: tunnels go from 1 to 0

    """
  expect_report("solid teacup; {teacup}; solid ball; {ball}", "--frames 2", stdout)
}

test "a bead with a wide, slanting bore has one tunnel" with scenarios {
  bead = "{ball}; carve cylinder radius 0.76 height 3 axis 0.34 0.88 1"
  stdout = """
    bead into again: as supplied

    frame  pieces  tunnels  cavities
        0       1        1         0  bead
        1       1        1         0  again

    Tear-free: all 2 frames have 1 piece, 1 tunnel and 0 cavities.

    """
  expect_report("solid bead; {bead}; solid again; {bead}", "--frames 2", stdout)
}

test "a small hole in a bowl counts" with scenarios {
  flowerpot = "{bowl}; carve cylinder radius 0.07 height 3"
  stdout = """
    bowl into flowerpot: as supplied

    frame  pieces  tunnels  cavities
        0       1        0         0  bowl
        1       1        1         0  flowerpot

    Not tear-free. Offending frames: 1
      frame 1: tunnels go from 0 to 1

    """
  expect_report("solid bowl; {bowl}; solid flowerpot; {flowerpot}", "--frames 2", stdout)
}

test "a small piece and a small hollow count" with scenarios {
  (pea, bubble) = ("add ball radius 0.06", "{ball}; carve ball radius 0.08")
  stdout = """
    bowl-and-pea into bubble: as supplied

    frame  pieces  tunnels  cavities
        0       2        0         0  bowl-and-pea
        1       1        0         1  bubble

    Not tear-free. Offending frames: 1
      frame 1: pieces go from 2 to 1, cavities go from 0 to 1

    """
  expect_report("solid bowl-and-pea; {bowl}; {pea}; solid bubble; {bubble}", "--frames 2", stdout)
}

test "a washer's hole counts, whatever was carved away to make it" with scenarios {
  // The washer is 2 wide, so its hole is 4.5 voxels wide.
  blank = each(
    "add cylinder radius 1 height 10; carve cylinder radius 1 height 9.2 at 0 0 0.6",
    "add cylinder radius 1 height 1000 at 0 0 495; carve cylinder radius 2 height 2000 at 0 0 996",
  )

  washer = "{blank}; carve cylinder radius 0.07 height 3 at 0 0 -4.5"
  stdout = """
    washer into ball: as supplied

    frame  pieces  tunnels  cavities
        0       1        1         0  washer
        1       1        0         0  ball

    Not tear-free. Offending frames: 1
      frame 1: tunnels go from 1 to 0

    """
  expect_report("solid washer; {washer}; solid ball; {ball} at 0 0 -4.5", "--frames 2", stdout)
}

test "a washer's hole counts, though it was cut from a rod in several bites" with scenarios {
  bite = "carve cylinder height 10 radius"
  (name, washer, other) = each(
    (
      "puck",
      "add cylinder radius 1 height 31 at 0 0 15.5; carve cylinder radius 0.1 height 70; "
        + "{bite} 2 at 0 0 6; {bite} 2 at 0 0 16; {bite} 2 at 0 0 26",
      "add cylinder radius 1 height 1 at 0 0 0.5",
    ),
    (
      "ball",
      "add cylinder radius 1 height 41 at 20.5 0 0 axis x; "
        + "carve cylinder radius 0.1 height 90 axis x; "
        + "{bite} 2 at 36 0 0 axis x; {bite} 3 at 16 0 0 axis x; "
        + "{bite} 2 at 6 0 0 axis x; {bite} 2.5 at 26 0 0 axis x",
      "add ball radius 0.8",
    ),
  )

  stdout = """
    washer into {name}: as supplied

    frame  pieces  tunnels  cavities
        0       1        1         0  washer
        1       1        0         0  {name}

    Not tear-free. Offending frames: 1
      frame 1: tunnels go from 1 to 0

    """
  expect_report("solid washer; {washer}; solid {name}; {other}", "--frames 2", stdout)
}

test "a tilted crescent melts, though its carve is flush" with scenarios {
  moon = "add cylinder radius 2 height 0.3 axis 1 0 1; "
    + "carve cylinder radius 3 height 0.3 axis 1 0 1 at -0.9 0 0.9"
  stdout = """
    moon into doughnut: as supplied

    frame  pieces  tunnels  cavities
        0       1        0         0  moon
        1       1        1         0  doughnut

    Not tear-free. Offending frames: 1
      frame 1: tunnels go from 0 to 1

    """
  expect_report(
    "solid moon; {moon}; solid doughnut; add ring radius 0.8 tube 0.3",
    each("--frames 2", "--frames 2 --grid 48"),
    stdout,
  )
}

test "a hollow ball keeps its cavity as its wall thins" with scenarios {
  lines = """
    # Each has one hollow.

    solid thick
      color d8574f
      add ball radius 1
      carve ball radius 0.4  # the hollow
    solid thin
      add ball radius 1
      carve ball radius 0.7
    """
  stdout = """
    thick into thin: as supplied

    frame  pieces  tunnels  cavities
        0       1        0         1  thick
        1       1        0         1
        2       1        0         1
        3       1        0         1  thin

    Tear-free: all 4 frames have 1 piece, 0 tunnels and 1 cavity.

    """
  expect_report(lines, "--frames 4 --grid 24 --turn -120 --tilt -30", stdout)
}
