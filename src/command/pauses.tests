// The frames that --pause adds, and the steps that it leaves for melting.
import server/scenarios
import ./helpers { expect_report }
import ./scenes { ball_and_can, ball_and_doughnut, plain_doughnut, thin_mug, three_solids }

test "a pause of 0 adds no frames" with scenarios {
  stdout = """
    ball into can: as supplied

    frame  pieces  tunnels  cavities
        0       1        0         0  ball
        1       1        0         0
        2       1        0         0
        3       1        0         0  can

    Tear-free: all 4 frames have 1 piece, 0 tunnels and 0 cavities.

    """
  expect_report(ball_and_can, "--frames 4 --pause 0 --grid 24 --tries 1", stdout)
}

test "the first solid and the last both stay for the pause" with scenarios {
  stdout = """
    ball into can: as supplied

    frame  pieces  tunnels  cavities
        0       1        0         0  ball
        1       1        0         0  ball
        2       1        0         0  ball
        3       1        0         0
        4       1        0         0
        5       1        0         0  can
        6       1        0         0  can
        7       1        0         0  can

    Tear-free: all 8 frames have 1 piece, 0 tunnels and 0 cavities.

    """
  expect_report(ball_and_can, "--frames 8 --pause 2 --grid 24 --tries 1", stdout)
}

test "a filled form stays for the pause too" with scenarios {
  set_time_limit(240s)
  stdout = """
    doughnut into mug: by way of filled mug (1 route tried; 0 changes)
      filled mug is mug without line 6
      doughnut into filled mug: hole on hole (3 alignments tried; 0 changes, against 2 as supplied)
      filled mug into mug: as supplied

    frame  pieces  tunnels  cavities
        0       1        1         0  doughnut
        1       1        1         0  doughnut
        2       1        1         0  doughnut
        3       1        1         0
        4       1        1         0
        5       1        1         0  filled mug
        6       1        1         0  filled mug
        7       1        1         0  filled mug
        8       1        1         0
        9       1        1         0  mug
       10       1        1         0  mug
       11       1        1         0  mug

    Tear-free: all 12 frames have 1 piece, 1 tunnel and 0 cavities.

    """
  expect_report("{plain_doughnut}; {thin_mug}", "--halfway --frames 12 --pause 2 --grid 48", stdout)
}

test "the legs share the frames that the pauses leave" with scenarios {
  stdout = """
    ball into can: as supplied
    can into pea: as supplied

    frame  pieces  tunnels  cavities
        0       1        0         0  ball
        1       1        0         0  ball
        2       1        0         0  ball
        3       1        0         0
        4       1        0         0
        5       1        0         0
        6       1        0         0  can
        7       1        0         0  can
        8       1        0         0  can
        9       1        0         0
       10       1        0         0
       11       1        0         0  pea
       12       1        0         0  pea
       13       1        0         0  pea

    Tear-free: all 14 frames have 1 piece, 0 tunnels and 0 cavities.

    """
  expect_report(three_solids, "--frames 14 --pause 2 --grid 24 --tries 1", stdout)
}

test "the pauses may leave a melt just one step" with scenarios {
  stdout = """
    ball into doughnut: as supplied

    frame  pieces  tunnels  cavities
        0       1        0         0  ball
        1       1        0         0  ball
        2       1        0         0  ball
        3       1        1         0  doughnut
        4       1        1         0  doughnut
        5       1        1         0  doughnut

    Not tear-free. Offending frames: 3
      frame 3: tunnels go from 0 to 1

    """
  expect_report(ball_and_doughnut, "--frames 6 --pause 2 --grid 24 --tries 1", stdout)
}

test "an offending frame's number counts the paused frames before it" with scenarios {
  stdout = """
    ball into doughnut: as supplied

    frame  pieces  tunnels  cavities
        0       1        0         0  ball
        1       1        0         0  ball
        2       1        0         0  ball
        3       1        0         0  ball
        4       1        0         0
        5       1        0         0
        6       1        0         0
        7       1        0         0
        8       1        1         0
        9       1        1         0
       10       1        1         0  doughnut
       11       1        1         0  doughnut
       12       1        1         0  doughnut
       13       1        1         0  doughnut

    Not tear-free. Offending frames: 8
      frame 8: tunnels go from 0 to 1

    """
  expect_report(ball_and_doughnut, "--frames 14 --pause 3 --grid 24 --tries 1", stdout)
}
