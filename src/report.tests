import ./alignment
import ./timeline { straight }

// With so few counts to choose from, neighboring frames often agree and often don't.
type Few = Int where 0 <= it <= 2
type Row = (Few, Few, Few)
type Stretches = List<(Row, Few)> where 1 <= it.size <= 20

// Returns the report on a film that has these counts, from "first" to "last".
fn report_on(rows: [Row], doubts: [Doubt] = []) -> Text {
  frames = List.filled_by(rows.size, at => {
    (pieces, tunnels, cavities) = rows[at]
    Frame {
      stage: if at == 0 {
        :solid(0)
      } else if at == rows.size - 1 {
        :solid(1)
      } else {
        :melting(straight(0), at, rows.size - 1)
      },
      alignment: alignment.as_supplied,
      counts: Counts { pieces, tunnels, cavities },
    }
  })

  text(["first", "last"], [], Film { legs: [], frames }, doubts)
}

// The lines that README.md describes, worked out without any of the report's or verdict's code.
fn plain_lines(rows: [Row]) -> List<Text> {
  var lines: List<Text> = ["", "frame  pieces  tunnels  cavities"]
  var offending = List<Text>(), details = List<Text>()
  for at, (pieces, tunnels, cavities) in rows {
    name = if at == 0 { "  first" } else if at == rows.size - 1 { "  last" } else { "" }
    lines.push("{at}".pad_start(5) + "       {pieces}        {tunnels}         {cavities}{name}")
    if at == 0 or rows[at] == rows[at - 1] { continue }

    var changes = ""
    was = rows[at - 1]
    if was.0 != pieces { changes.add(", pieces go from {was.0} to {pieces}") }
    if was.1 != tunnels { changes.add(", tunnels go from {was.1} to {tunnels}") }
    if was.2 != cavities { changes.add(", cavities go from {was.2} to {cavities}") }
    offending.push("{at}")
    details.push("  frame {at}: {changes[2..]}")
  }

  lines.push("")
  if offending.is_empty() {
    pieces = ["0 pieces", "1 piece", "2 pieces"][rows[0].0]
    tunnels = ["0 tunnels", "1 tunnel", "2 tunnels"][rows[0].1]
    cavities = ["0 cavities", "1 cavity", "2 cavities"][rows[0].2]
    lines.push("Tear-free: all {rows.size} frames have {pieces}, {tunnels} and {cavities}.")
  } else {
    lines.push("Not tear-free. Offending frames: {offending.join(", ")}")
  }

  lines + details
}

test "the table and the verdict agree with a plain version" (stretches: Stretches) {
  rows = stretches.flat_map(((row, extra)) => List.filled(extra + 1, row))
  expect report_on(rows) == plain_lines(rows).join("\n") + "\n"
}

test "all 9999 offending frames of the longest morph are listed" {
  rows = List.filled_by(10_000, at => (Few(1), Few(at % 2), Few(0)))
  expect report_on(rows) == plain_lines(rows).join("\n") + "\n"
}

test "each doubt gets a note after the verdict" {
  doubts: List<Doubt> = [
    Doubt { solid: 0, finer: Counts { pieces: 2, tunnels: 0, cavities: 1 } },
    Doubt { solid: 1, finer: Counts { pieces: 1, tunnels: 2, cavities: 0 } },
  ]
  rows: List<Row> = [(1, 0, 0), (1, 0, 0), (1, 0, 0)]
  expect report_on(rows, doubts) == report_on(rows) + """
    Note: on a grid twice as fine, first has 2 pieces, 0 tunnels and 1 cavity. Try a larger --grid.
    Note: on a grid twice as fine, last has 1 piece, 2 tunnels and 0 cavities. Try a larger --grid.

    """
}
