import ./helpers { group_of }

// A holds B, which holds F. C holds B, D holds A, and E holds F.
fn sample() -> Group {
  group_of(6, [(0, 1, 60), (1, 5, 30), (2, 1, 20), (3, 0, 10), (4, 5, 10)])
}

test "the walk lists the farthest holders first, and the target last" {
  expect upstream_avoiding_bloc(sample(), List.filled(6, false), 5) == [3, 2, 0, 4, 1, 5]
}

test "avoiding the parent leaves out its holders, but not those of its subsidiary" {
  expect upstream_avoiding_parent(sample(), 0, 5) == [2, 4, 1, 5]
}

test "avoiding a bloc leaves out all that's behind it, and everything if the target is in it" {
  bloc = [true, true, false, false, false, false]
  expect upstream_avoiding_bloc(sample(), bloc, 5) == [4, 5]
  expect upstream_avoiding_bloc(sample(), bloc, 1).is_empty()
}
