// The notes that follow the verdict, and their order.
import server/scenarios
import ./helpers { expect_report }
import ./scenes { plain_doughnut, round_teacup, thin_mug }

test "a short leg tries only the routes that it has steps for, and gets a note" with scenarios {
  set_time_limit(240s)
  stdout = """
    mug into teacup: by way of filled mug (3 routes tried; 2 changes)
      filled mug is mug without line 4
      mug into filled mug: as supplied
      filled mug into teacup: center on center (4 alignments tried; 2 changes, against 48 as supplied)
    teacup into doughnut: center on center, then nudged (3 alignments tried; 0 changes, against 4 as supplied)

    frame  pieces  tunnels  cavities
        0       1        1         0  mug
        1       1        1         0  filled mug
        2       1        1         0  teacup
        3       1        1         0  doughnut

    Not tear-free. Offending frames: 2
      frame 2: tunnels go from 1 to 0 (briefly, between frames 1 and 2)
    Note: mug into teacup has too few frames to try going by way of filled mug and filled teacup.
    Note: teacup into doughnut has too few frames to try going by way of filled teacup.

    """
  expect_report(
    "{thin_mug}; {round_teacup}; {plain_doughnut}",
    "--halfway --frames 4 --grid 48 --tries 4",
    stdout,
  )
}

test "a pause that leaves room for one filled form but not both gets a note" with scenarios {
  set_time_limit(240s)
  stdout = """
    mug into teacup: by way of filled mug (3 routes tried; 2 changes)
      filled mug is mug without line 4
      mug into filled mug: as supplied
      filled mug into teacup: center on center (4 alignments tried; 2 changes, against 18 as supplied)

    frame  pieces  tunnels  cavities
        0       1        1         0  mug
        1       1        1         0  mug
        2       1        1         0
        3       1        1         0  filled mug
        4       1        1         0  filled mug
        5       1        1         0  teacup
        6       1        1         0  teacup

    Not tear-free. Offending frames: 5
      frame 5: tunnels go from 1 to 0 (briefly, between frames 4 and 5)
    Note: mug into teacup has too few frames to try going by way of filled mug and filled teacup.

    """
  expect_report(
    "{thin_mug}; {round_teacup}",
    "--halfway --frames 7 --pause 1 --grid 48 --tries 4",
    stdout,
  )
}

test "a pause that leaves no room for the filled mug gets a note, before a nudge's" with scenarios {
  set_time_limit(240s)
  stdout = """
    doughnut into mug: hole on hole, then nudged (42 alignments tried; 0 changes, against 28 as supplied)

    frame  pieces  tunnels  cavities
        0       1        1         0  doughnut
        1       1        1         0  doughnut
        2       1        1         0  doughnut
        3       1        1         0  doughnut
        4       1        1         0
        5       1        1         0
        6       1        1         0  mug
        7       1        1         0  mug
        8       1        1         0  mug
        9       1        1         0  mug

    Tear-free: all 10 frames have 1 piece, 1 tunnel and 0 cavities.
    Note: doughnut into mug has too few frames to try going by way of filled mug.
    Note: doughnut into mug had to be nudged, so it may hide a tear that wasn't counted.

    """
  expect_report("{plain_doughnut}; {thin_mug}", "--halfway --frames 10 --pause 3 --grid 48", stdout)
}

test "a tear-free morph that had to be nudged gets a note" with scenarios {
  set_time_limit(240s)
  stdout = """
    doughnut into mug: hole on hole, then nudged (69 alignments tried; 0 changes, against 4 as supplied)

    frame  pieces  tunnels  cavities
        0       1        1         0  doughnut
        1       1        1         0
        2       1        1         0
        3       1        1         0
        4       1        1         0
        5       1        1         0
        6       1        1         0
        7       1        1         0  mug

    Tear-free: all 8 frames have 1 piece, 1 tunnel and 0 cavities.
    Note: doughnut into mug had to be nudged, so it may hide a tear that wasn't counted.

    """
  expect_report("{plain_doughnut}; {thin_mug}", "--frames 8 --grid 48", stdout)
}

test "a note on a finer grid comes once for a paused solid, before one on too few frames"
    with scenarios {
  bead = "solid bead; add ball radius 1; carve cylinder radius 0.125 height 3"
  stdout = """
    bead into doughnut: as supplied

    frame  pieces  tunnels  cavities
        0       1        0         0  bead
        1       1        0         0  bead
        2       1        1         0  doughnut
        3       1        1         0  doughnut

    Not tear-free. Offending frames: 2
      frame 2: tunnels go from 0 to 1
    Note: on a grid twice as fine, bead has 1 piece, 1 tunnel and 0 cavities. Try a larger --grid.
    Note: bead into doughnut has too few frames to try going by way of filled bead.

    """
  expect_report(
    "{bead}; solid doughnut; add ring radius 0.7 tube 0.3",
    "--halfway --frames 4 --pause 1 --grid 16",
    stdout,
  )
}
