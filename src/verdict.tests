import ./alignment

fn frame_of(counts: Counts, between: [Counts] = []) -> Frame {
  Frame { stage: :stop(:solid(0)), alignment: alignment.as_supplied, counts, between }
}

fn one_piece(tunnels: Size) -> Counts { Counts { pieces: 1, tunnels, cavities: 0 } }

fn with_tunnels(tunnels: [Int]) -> List<Frame> { tunnels.map(count => frame_of(one_piece(count))) }

test "counts that never change are tear-free" {
  expect judge(with_tunnels([1, 1, 1])) == :tear_free
  expect judge(with_tunnels([])) == :tear_free
}

test "a tear that heals offends twice, though the ends agree" {
  expect judge(with_tunnels([1, 1, 0, 0, 1])) == :torn([2, 4])
}

test "a change in the second or the last frame is listed" {
  expect judge(with_tunnels([0, 1, 1, 2])) == :torn([1, 3])
}

test "changes that cancel in the Euler characteristic still offend" {
  after = each(
    Counts { pieces: 2, tunnels: 1, cavities: 0 },
    Counts { pieces: 1, tunnels: 1, cavities: 1 },
  )
  expect judge([frame_of(one_piece(0)), frame_of(after)]) == :torn([1])
}

test "a change at any one checked moment makes the next frame offend, and no other" {
  var frames = List.filled(4, frame_of(one_piece(1), List.filled(3, one_piece(1))))
  expect judge(frames) == :tear_free

  number = each(1..4)
  frames[number].between[each(0..3)] = one_piece(2)
  expect judge(frames) == :torn([number])
}
