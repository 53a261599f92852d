import ./samples

// Returns a mesh of wires that has `side` * `side` holes.
fn mesh(side: Int) -> Text {
  wire = "add cylinder radius 0.2 height {side}"
  List
    .filled_by(side + 1, at => {
      "{wire} axis x at {F64(side) / 2} {at} 0; {wire} axis y at {at} {F64(side) / 2} 0"
    })
    .join(";")
}

test "a mesh gets no more guesses than a search has tries for" {
  morph = samples.morph_of([mesh(6), mesh(6)], 48)
  expect first_guesses(morph.fields[0], morph.fields[1], morph.spacing, 50).size == 50
}
