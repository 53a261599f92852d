const sample = """
  # A comment, and a blank line.

  solid doughnut
    color ff0000
    add ring radius 1 tube 0.4 axis y  # Settings come in any order.
  solid bead
    add ball at 1 -2 3.5 radius 2
    carve cylinder height 5 radius 0.5 axis 0 0 -7
  """

test "a scene is read into its solids" {
  found = parse(sample)
  expect found.map(solid => copy solid.name) == ["doughnut", "bead"]
  expect found[0].color == shading.srgb(0xff0000)
  expect found[0].parts == [Part { action: :add, form: :ring(1, 0.4), axis: vec(0, 1, 0), line: 5 }]
  expect found[1].parts == [
    Part { action: :add, form: :ball(2), center: vec(1, -2, 3.5), line: 7 },
    Part { action: :carve, form: :cylinder(0.5, 5), axis: vec(0, 0, -1), line: 8 },
  ]
}

fn complaint(line: Str) -> Text {
  _ = parse("solid a\n{line}\nsolid b") catch mistake {
    expect mistake.line == 2
    return mistake.message
  }

  "accepted"
}

test "each mistake is explained, with its line" {
  expect complaint("melt") == `expected solid, color, add or carve, but found "melt"`
  expect complaint("solid") == "expected the solid's name, but the line ended"
  expect complaint("solid coffee mug") == `expected the end of the line, but found "mug"`
  expect complaint("add cube") == `expected ball, ring or cylinder, but found "cube"`
  expect complaint("add ball") == "a ball needs a radius"
  expect complaint("add ring radius 1") == "a ring needs a tube"
  expect complaint("add cylinder radius 1") == "a cylinder needs a height"
  expect complaint("add ball tube 1") == `expected a ball's setting (at, radius), but found "tube"`
  expect complaint("add ball radius 1 radius 2") == "radius is given twice"
  expect complaint("add ball radius 0") == `expected a size of at least 0.0001, but found "0"`
  expect complaint("add ball at 1 2 radius 1") == `expected a number, but found "radius"`
  expect complaint("add ring axis 0 0 0") == "the axis has no direction"
  expect complaint("color fff").starts_with("expected six hex digits")
  expect complaint("color #ffffff").starts_with("expected six hex digits")
}

test "numbers that aren't finite, or are huge, are refused" {
  expect complaint("add ball radius {each("nan", "inf", "1e999", "1000001")}")
    .starts_with("expected a number")
}

test "a scene begins with a solid, and has at least two" {
  expect parse("add ball radius 1") fails Mistake { line: some(1), .. }
  expect parse(each("", "solid a\nadd ball radius 1")) fails Mistake { line: none, .. }
}

test "a damaged scene is read or refused, with no panic" (position: u16, new_byte: u8?) {
  var input = copy sample.bytes
  index = Int(position) % input.size
  if new_byte is some(byte) { input[index] = byte } else { input.truncate(index) }
  _ = parse(input.utf8_lossy()) catch _ { return }
}

fn axis_read_from(numbers: Str) -> Vec {
  parse("solid a\nadd ring radius 1 tube 0.3 axis {numbers}\nsolid b")[0].parts[0].axis
}

test "a tiny axis doesn't distort its part" { expect axis_read_from("0 0 1.7e-162") == up }

test "only an axis's direction matters, at every scale that a scene allows" {
  power = each(-300..6)
  expect (axis_read_from("1e{power} -2e{power} 2e{power}") - vec(1, -2, 2) / 3).length() < 1e-15
}
