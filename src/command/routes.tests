// The filled forms that --halfway makes, and the routes that go by way of them.
import server/scenarios
import ./helpers { expect_report }
import ./scenes { lump, plain_doughnut, round_teacup, thin_mug }

test "a doughnut goes by way of the filled mug" with scenarios {
  set_time_limit(240s)
  stdout = """
    doughnut into mug: by way of filled mug (1 route tried; 0 changes)
      filled mug is mug without line 6
      doughnut into filled mug: hole on hole (3 alignments tried; 0 changes, against 2 as supplied)
      filled mug into mug: as supplied

    frame  pieces  tunnels  cavities
        0       1        1         0  doughnut
        1       1        1         0
        2       1        1         0
        3       1        1         0  filled mug
        4       1        1         0
        5       1        1         0  mug

    Tear-free: all 6 frames have 1 piece, 1 tunnel and 0 cavities.

    """
  expect_report("{plain_doughnut}; {thin_mug}", "--halfway --frames 6 --grid 48", stdout)
}

test "a leg can go by way of both filled forms" with scenarios {
  set_time_limit(240s)
  stdout = """
    doughnut into mug: by way of filled mug (1 route tried; 0 changes)
      filled mug is mug without line 6
      doughnut into filled mug: hole on hole (3 alignments tried; 0 changes, against 2 as supplied)
      filled mug into mug: as supplied
    mug into teacup: by way of filled mug and filled teacup (1 route tried; 0 changes)
      filled mug is mug without line 6
      filled teacup is teacup without line 10
      mug into filled mug: as supplied
      filled mug into filled teacup: hole on hole (3 alignments tried; 0 changes, against 2 as supplied)
      filled teacup into teacup: as supplied

    frame  pieces  tunnels  cavities
        0       1        1         0  doughnut
        1       1        1         0
        2       1        1         0
        3       1        1         0  filled mug
        4       1        1         0
        5       1        1         0  mug
        6       1        1         0
        7       1        1         0  filled mug
        8       1        1         0  filled teacup
        9       1        1         0  teacup

    Tear-free: all 10 frames have 1 piece, 1 tunnel and 0 cavities.

    """
  expect_report(
    "{plain_doughnut}; {thin_mug}; {round_teacup}",
    "--halfway --frames 10 --grid 48",
    stdout,
  )
}

test "a leg that has to tear goes by way of a filled form too" with scenarios {
  stdout = """
    ball into mug: by way of filled mug (1 route tried; 1 change)
      filled mug is mug without line 6
      ball into filled mug: as supplied
      filled mug into mug: as supplied

    frame  pieces  tunnels  cavities
        0       1        0         0  ball
        1       1        0         0
        2       1        1         0  filled mug
        3       1        1         0
        4       1        1         0  mug

    Not tear-free. Offending frames: 2
      frame 2: tunnels go from 0 to 1

    """
  expect_report(
    "solid ball; add ball radius 1.4; {thin_mug}",
    "--halfway --frames 5 --grid 40",
    stdout,
  )
}

test "a route can win a tie, or lose to the straight one" with scenarios {
  set_time_limit(240s)
  lines = """
    solid ball
      add ball radius 1.2
    solid vase
      add ball radius 1
      carve ball radius 0.6
      carve cylinder at 0 0 1 radius 0.45 height 2
    solid urn
      add ball radius 1.1
      carve ball radius 0.7
      carve cylinder at 0 0 1 radius 0.5 height 2
    """
  stdout = """
    ball into vase: by way of filled vase (2 routes tried; 2 changes)
      filled vase is vase without lines 5, 6
      ball into filled vase: as supplied
      filled vase into vase: as supplied
    vase into urn: straight (4 routes tried; 0 changes)
      vase into urn: as supplied

    frame  pieces  tunnels  cavities
        0       1        0         0  ball
        1       1        0         0
        2       1        0         0  filled vase
        3       1        0         0  vase
        4       1        0         0
        5       1        0         0
        6       1        0         0  urn

    Not tear-free. Offending frames: 3
      frame 3: cavities go from 0 to 1 (briefly, between frames 2 and 3)

    """
  expect_report(lines, "--halfway --frames 7 --grid 28 --tries 1", stdout)
}

test "a halfway shape that's supplied isn't made again" with scenarios {
  set_time_limit(240s)
  stdout = """
    doughnut into lump: hole on hole (3 alignments tried; 0 changes, against 2 as supplied)
    lump into mug: as supplied

    frame  pieces  tunnels  cavities
        0       1        1         0  doughnut
        1       1        1         0
        2       1        1         0  lump
        3       1        1         0
        4       1        1         0  mug

    Tear-free: all 5 frames have 1 piece, 1 tunnel and 0 cavities.

    """
  expect_report(
    "{plain_doughnut}; solid lump; {lump}; {thin_mug}",
    "--halfway --frames 5 --grid 48",
    stdout,
  )
}

test "a filled form keeps the carve that makes its hole" with scenarios {
  stdout = """
    bead into doughnut: by way of filled bead (1 route tried; 0 changes)
      filled bead is bead without lines 5, 8
      bead into filled bead: as supplied
      filled bead into doughnut: as supplied

    frame  pieces  tunnels  cavities
        0       1        1         0  bead
        1       1        1         0
        2       1        1         0  filled bead
        3       1        1         0
        4       1        1         0  doughnut

    Tear-free: all 5 frames have 1 piece, 1 tunnel and 0 cavities.

    """
  expect_report(
    "# The bore makes the hole, and the dents don't.; solid bead; color 7dbb6a; add ball radius 1; carve ball radius 0.4 at 0 -1.1 0; carve cylinder radius 0.45 height 3; ; carve ball radius 0.4 at 1.1 0 0; {plain_doughnut}",
    "--halfway --frames 5 --grid 32",
    stdout,
  )
}

test "a form that's too long, or has its solid's voxels, isn't tried" with scenarios {
  lines = """
    solid cap
      add ball radius 2
      carve cylinder at 0 0 -0.7 radius 3 height 4.6
    solid ball
      add ball radius 1.3
      carve ball radius 1 at 9 0 0
    """
  stdout = """
    cap into ball: center on center (2 alignments tried; 0 changes, against 2 as supplied)

    frame  pieces  tunnels  cavities
        0       1        0         0  cap
        1       1        0         0
        2       1        0         0  ball

    Tear-free: all 3 frames have 1 piece, 0 tunnels and 0 cavities.

    """
  expect_report(lines, "--halfway --frames 3 --grid 32", stdout)
}
