import ./helpers { group_of }

test "exactly half of the votes isn't control, and one more is" {
  expect not trace(group_of(2, [(0, 1, 50)]), 0).has(1)
  expect trace(group_of(2, [(0, 1, 51)]), 0).has(1)
}

test "with an odd number of shares, the larger part controls" {
  expect not trace(group_of(2, [(0, 1, 50)], issued: 101), 0).has(1)
  expect trace(group_of(2, [(0, 1, 51)], issued: 101), 0).has(1)
}

test "a subsidiary's votes count in full, round by round" {
  control = trace(group_of(4, [(0, 3, 51), (3, 2, 30), (0, 2, 21), (2, 1, 51)]), 0)
  expect List.filled_by(4, at => control.round_of(at)) == [0, 3, 2, 1]
}

test "the votes of a company that's half owned don't count at all" {
  group = group_of(3, [(0, 1, 50), (1, 2, 90), (0, 2, 10)])
  control = trace(group, 0)
  expect control.bloc() == [true, false, false]
  expect votes_in(group.companies[2], control.bloc()) == 10
}

test "two companies can't vote each other into the bloc" {
  group = group_of(3, [(0, 1, 30), (0, 2, 30), (1, 2, 30), (2, 1, 30)])
  expect trace(group, 0).bloc() == [true, false, false]
}

test "a subsidiary's shares in its parent change nothing" {
  expect trace(group_of(2, [(0, 1, 60), (1, 0, 60)]), 0).rounds == [[true, false], [true, true]]
}
