fn with_tunnels(tunnels: [Int]) -> List<Counts> {
  tunnels.map(count => Counts { pieces: 1, tunnels: count, cavities: 0 })
}

test "counts that never change are tear-free" {
  expect judge(with_tunnels([1, 1, 1])) == :tear_free
  expect judge(with_tunnels([])) == :tear_free
}

test "a tear that heals offends twice, though the ends agree" {
  expect judge(with_tunnels([1, 1, 0, 0, 1])) == :torn([2, 4])
}

test "a change in the second or the last frame is listed" {
  expect judge(with_tunnels([0, 1, 1, 2])) == :torn([1, 3])
}

test "changes that cancel in the Euler characteristic still offend" {
  before = Counts { pieces: 1, tunnels: 0, cavities: 0 }
  expect judge([before, Counts { pieces: 2, tunnels: 1, cavities: 0 }]) == :torn([1])
  expect judge([before, Counts { pieces: 1, tunnels: 1, cavities: 1 }]) == :torn([1])
}
