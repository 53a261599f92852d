import ./alignment
import ./routes
import ./samples
import ./search
import ./timeline { straight }

// With so few counts to choose from, neighboring frames often agree and often don't.
type Few = Int where 0 <= it <= 2
type Row = (Few, Few, Few)
type Stretches = List<(Row, Few)> where 1 <= it.size <= 20

// Returns the report on a film that has these counts, from "first" to "last".
fn report_on(rows: [Row], doubts: [Doubt] = []) -> Text {
  text(["first", "last"], [], Film { legs: [], frames: frames_of(rows) }, doubts)
}

fn frames_of(rows: [Row]) -> List<Frame> {
  List.filled_by(rows.size, at => {
    (pieces, tunnels, cavities) = rows[at]
    Frame {
      stage: if at == 0 {
        :stop(:solid(0))
      } else if at == rows.size - 1 {
        :stop(:solid(1))
      } else {
        :melting(straight(0), at, rows.size - 1)
      },
      alignment: alignment.as_supplied,
      counts: Counts { pieces, tunnels, cavities },
    }
  })
}

// The lines that README.md describes, worked out without any of the report's or verdict's code.
fn plain_lines(rows: [Row]) -> List<Text> {
  var lines: List<Text> = ["", "frame  pieces  tunnels  cavities"]
  var offending = List<Text>(), details = List<Text>()
  for at, (pieces, tunnels, cavities) in rows {
    name = if at == 0 { "  first" } else if at == rows.size - 1 { "  last" } else { "" }
    lines.push("{at}".pad_start(5) + "       {pieces}        {tunnels}         {cavities}{name}")
    if at == 0 or rows[at] == rows[at - 1] { continue }

    var changes = ""
    was = rows[at - 1]
    if was.0 != pieces { changes.add(", pieces go from {was.0} to {pieces}") }
    if was.1 != tunnels { changes.add(", tunnels go from {was.1} to {tunnels}") }
    if was.2 != cavities { changes.add(", cavities go from {was.2} to {cavities}") }
    offending.push("{at}")
    details.push("  frame {at}: {changes[2..]}")
  }

  lines.push("")
  if offending.is_empty() {
    pieces = ["0 pieces", "1 piece", "2 pieces"][rows[0].0]
    tunnels = ["0 tunnels", "1 tunnel", "2 tunnels"][rows[0].1]
    cavities = ["0 cavities", "1 cavity", "2 cavities"][rows[0].2]
    lines.push("Tear-free: all {rows.size} frames have {pieces}, {tunnels} and {cavities}.")
  } else {
    lines.push("Not tear-free. Offending frames: {offending.join(", ")}")
  }

  lines + details
}

test "the table and the verdict agree with a plain version" (stretches: Stretches) {
  rows = stretches.flat_map(((row, extra)) => List.filled(extra + 1, row))
  expect report_on(rows) == plain_lines(rows).join("\n") + "\n"
}

test "all 9999 offending frames of the longest morph are listed" {
  rows = List.filled_by(10_000, at => (Few(1), Few(at % 2), Few(0)))
  expect report_on(rows) == plain_lines(rows).join("\n") + "\n"
}

test "each doubt gets a note after the verdict" {
  doubts: List<Doubt> = [
    Doubt { solid: 0, finer: Counts { pieces: 2, tunnels: 0, cavities: 1 } },
    Doubt { solid: 1, finer: Counts { pieces: 1, tunnels: 2, cavities: 0 } },
  ]
  rows: List<Row> = [(1, 0, 0), (1, 0, 0), (1, 0, 0)]
  expect report_on(rows, doubts) == report_on(rows) + """
    Note: on a grid twice as fine, first has 2 pieces, 0 tunnels and 1 cavity. Try a larger --grid.
    Note: on a grid twice as fine, last has 1 piece, 2 tunnels and 0 cavities. Try a larger --grid.

    """
}

// Whether each stretch of a route was nudged. It has one for each filled form, and one more.
type Nudges = List<Bool> where 1 <= it.size <= 3
type Legs = List<(Nudges, Nudges)> where 1 <= it.size <= 4

fn route_of(leg: Size, nudges: Nudges) -> routes.Route {
  halfway: List<Stop> = [:filled(leg), :filled(leg + 1)]
  stops = [Stop.solid(leg)] + halfway.last_items(nudges.size - 1) + [Stop.solid(leg + 1)]
  searches = List.filled_by(nudges.size, at => {
    search.sample(Ends { from: stops[at], to: stops[at + 1] }, nudges[at])
  })

  routes.Route { stops, searches }
}

test "each nudged stretch that's shown gets a note, in order, if the morph is tear-free" (
  drawn: Legs,
  is_torn: Bool,
) {
  names: List<Text> = ["a", "b", "c", "d", "e"]
  field = samples.morph_of([samples.ball, samples.ball], 8).fields[0]
  filled = List.filled(names.size, some(Filled { field, left_out: [3] }))
  var legs = List<Leg>(), notes = List<Text>()
  for index, (kept, lost) in drawn {
    route = route_of(index, kept)
    legs.push(Leg { tried: [route_of(index, lost), route], kept: route })

    (from, to) = (names[index], names[index + 1])
    ways: List<List<Text>> = [
      [from, to],
      [from, "filled {to}", to],
      [from, "filled {from}", "filled {to}", to],
    ]
    for at, is_nudged in kept {
      if is_torn or not is_nudged { continue }
      stretch = ways[kept.size - 1][at..at + 2].join(" into ")
      notes.push("Note: {stretch} had to be nudged, so it may hide a tear that wasn't counted.")
    }
  }

  frames = frames_of([(1, 0, 0), (1, Few(Int(is_torn)), 0)])
  doubt = Doubt { solid: 0, finer: Counts { pieces: 2, tunnels: 0, cavities: 0 } }
  report = text(names, filled, Film { legs, frames }, [doubt])
  expect report.cut_text("Try a larger --grid.\n").1 == notes.map(note => "{note}\n").join("")
}

test "a note on too few frames comes after the doubts, and before any leg's nudges" {
  (nudged, plain) = (route_of(0, [true]), route_of(1, [false]))
  legs: List<Leg> = [
    Leg { tried: [nudged], kept: nudged },
    Leg { tried: [plain], kept: plain, too_few_frames_for: route_of(1, [false, false]).stops },
  ]

  film = Film { legs, frames: frames_of([(1, 0, 0), (1, 0, 0)]) }
  doubt = Doubt { solid: 2, finer: Counts { pieces: 2, tunnels: 0, cavities: 0 } }
  ending = """
    Tear-free: all 2 frames have 1 piece, 0 tunnels and 0 cavities.
    Note: on a grid twice as fine, c has 2 pieces, 0 tunnels and 0 cavities. Try a larger --grid.
    Note: b into c has too few frames to try going by way of filled c.
    Note: a into b had to be nudged, so it may hide a tear that wasn't counted.

    """
  expect text(["a", "b", "c"], [], film, [doubt]).ends_with(ending)
}
