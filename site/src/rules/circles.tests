import ./helpers { Sketch, group_of }

test "two companies that own all of each other are a closed circle" {
  expect closed_circles(group_of(3, [(1, 2, 100), (2, 1, 100)])) == [[1, 2]]
}

test "one outside share opens a circle" {
  expect closed_circles(group_of(2, [(0, 1, 100), (1, 0, 99)])).is_empty()
}

test "so does one share that's held by a company with outside owners" {
  expect closed_circles(group_of(3, [(0, 1, 100), (1, 0, 99), (2, 0, 1)])).is_empty()
}

test "a circle's subsidiary has no owner, but isn't named as part of the circle" {
  group = group_of(4, [(0, 1, 100), (1, 0, 100), (1, 2, 100), (1, 3, 99)])
  expect ownerless(group) == [true, true, true, false]
  expect closed_circles(group) == [[0, 1]]
}

test "each of several circles is listed" {
  group = group_of(4, [(0, 2, 100), (2, 0, 100), (1, 3, 100), (3, 1, 100)])
  expect closed_circles(group) == [[0, 2], [1, 3]]
}

test "there's a circle to name just when some company has no owner" (sketch: Sketch) {
  group = sketch.group()
  expect closed_circles(group).is_empty() != ownerless(group).has(true)
}
