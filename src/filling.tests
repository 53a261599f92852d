import ./samples { ball, cup, doughnut, morph_of, mug }

// The solid's first part is on line 2.
fn lines_left_out(parts: Str) -> List<Size>? {
  morph = morph_of([parts, "add ball radius 0.25"], 28)
  fill(morph.fields[0], morph.spacing)?.left_out
}

const bore = "carve cylinder radius 0.45 height 3"

test "a filled mug is the mug before it's hollowed, in the same color" {
  morph = morph_of(["color 123456; {mug}", ball])
  solid = morph.fields[0].solid
  some(filled) = fill(morph.fields[0], morph.spacing) else panic("a mug can be filled")
  expect filled.left_out == [5]
  expect filled.field.solid.parts == solid.parts[..2] and filled.field.solid.color == solid.color
}

test "a solid with no carve, or only those that its counts need, has no filled form" {
  expect lines_left_out(
    each(
      doughnut,
      "{ball}; {bore}",
      "{ball}; carve ball radius 0.6",
      "{ball}; carve cylinder radius 2 height 0.5",
    )
  ) is none
}

test "the dents go and the bore stays" {
  dent = "carve ball radius 0.4 at"
  expect lines_left_out("{ball}; {dent} 0 -1.1 0; {bore}; {dent} 1.1 0 0") == [3, 5]
}

test "of two carves that would each do, the last goes" {
  expect lines_left_out("{ball}; {bore}; carve cylinder radius 0.3 height 3") == [4]
  expect lines_left_out("{ball}; carve cylinder radius 0.3 height 3; {bore}") == [4]
}

test "a carve that was needed in one round can go in the next" {
  // Without its neck, the vase would have a cavity, until its hollow has gone.
  neck = "carve cylinder at 0 0 1 radius 0.45 height 2"
  expect lines_left_out("{ball}; carve ball radius 0.6; {neck}") == [3, 4]
}

test "a part that's added after a carve stays" {
  expect lines_left_out("{cup}; add ball radius 0.3 at 0 0 -0.5") == [3]
}

test "a filled form is at most one and a half times as long as its solid" {
  // The stub is 0.6 wide and 0.4 tall, however tall the rod was.
  (height, goes) = each((0.89, true), (0.9, true), (0.91, false), (900_000.0, false))
  rod = "add cylinder radius 0.3 height {height}"
  cut = "carve cylinder radius 1 height {height} at 0 0 0.4"
  expect (lines_left_out("{rod}; {cut}") == [3]) == goes
}

test "the limit on a filled form's length goes by the solid, and not by what has been filled so far" {
  // Either cut can go from a rod that's then 2.8 long, but not both.
  cut = "carve cylinder radius 1 height 2 at 0 0"
  expect lines_left_out("add cylinder radius 0.5 height 3.6; {cut} 2; {cut} -2") == [4]
}
