// Which alignment the search keeps, and the scores that the report gives for it.
import server/scenarios { run_command }
import ../samples { doughnut, numbered }
import ./helpers { expect_report, printed_frames, with_scene }
import ./scenes { balls_apart, crossed_rings }

// Returns how many pieces, tunnels and cavities come or go in the report's table.
fn printed_changes(stdout: Str) -> Int {
  rows = printed_frames(stdout).map(frame => frame.counts)
  var changes = 0
  for at in 1..rows.size {
    (was, now) = (rows[at - 1], rows[at])
    changes += (now.pieces - was.pieces).abs() + (now.tunnels - was.tunnels).abs()
    changes += (now.cavities - was.cavities).abs()
  }

  changes
}

test "the search goes on until the ball is whole between the frames too" with scenarios {
  stdout = """
    left into right: center on center (2 alignments tried; 0 changes, against 2 as supplied)

    frame  pieces  tunnels  cavities
        0       1        0         0  left
        1       1        0         0  right

    Tear-free: all 2 frames have 1 piece, 0 tunnels and 0 cavities.

    """
  expect_report(balls_apart, "--frames 2 --grid 24", stdout)
}

test "the score as supplied has every change from one checked moment to the next" with scenarios {
  stdout = """
    flat into upright: hole on hole (3 alignments tried; 0 changes, against 4 as supplied)

    frame  pieces  tunnels  cavities
        0       1        1         0  flat
        1       1        1         0
        2       1        1         0
        3       1        1         0  upright

    Tear-free: all 4 frames have 1 piece, 1 tunnel and 0 cavities.

    """
  expect_report(crossed_rings, "--frames 4 --grid 32", stdout)
}

test "the report's two scores are those of its tables, plus any changes between frames"
    with scenarios {
  // With the ball, the leg has to tear, and so is scored by its frames alone.
  (extra, in_tables, line) = each(
    ("", [8, 4, 0], "hole on hole (3 alignments tried; 0 changes, against 16 as supplied)"),
    (
      "add ball radius 0.4 at 4 0 1.2",
      [9, 3, 1],
      "center on center (3 alignments tried; 1 change, against 9 as supplied)",
    ),
  )

  // The three attempts all score differently, so none could pass for another.
  with_scene(numbered([doughnut, "add ring at 4 0 0 radius 0.7 tube 0.3; {extra}"]), () => {
    command = "in out --size 64 --grid 16 --frames 9 --tries"
    as_supplied = run_command("{command} 1").stdout
    centered = run_command("{command} 3").stdout
    searched = run_command("{command} 20").stdout
    expect as_supplied.starts_with("s0 into s1: as supplied\n")
    expect [as_supplied, centered, searched].map(stdout => printed_changes(stdout)) == in_tables
    expect searched.starts_with("s0 into s1: {line}\n")
  })
}
