import ./helpers { Sketch, group_of, web_of }

test "two companies that own all of each other are a closed circle" {
  expect closed_circles(group_of(3, [(1, 2, 100), (2, 1, 100)])) == [[1, 2]]
}

test "one outside share opens a circle" {
  expect closed_circles(group_of(2, [(0, 1, 100), (1, 0, 99)])).is_empty()
}

test "a circle is opened by one share that's held by a company with outside owners" {
  expect closed_circles(group_of(3, [(0, 1, 100), (1, 0, 99), (2, 0, 1)])).is_empty()
}

test "a circle's subsidiary has no owner, but isn't named as part of the circle" {
  group = group_of(4, [(0, 1, 100), (1, 0, 100), (1, 2, 100), (1, 3, 99)])
  expect ownerless(group) == [true, true, true, false]
  expect closed_circles(group) == [[0, 1]]
}

test "each of several circles is listed" {
  group = group_of(4, [(0, 2, 100), (2, 0, 100), (1, 3, 100), (3, 1, 100)])
  expect closed_circles(group) == [[0, 2], [1, 3]]
}

test "there's a circle to name just when some company has no owner" (sketch: Sketch) {
  group = sketch.group()
  expect closed_circles(group).is_empty() != ownerless(group).has(true)
}

// Tries every set of companies, and keeps the smallest of those that hold all of each other.
fn circles_by_trying_all(group: Group) -> List<List<Size>> {
  closed = List
    .filled_by(1 << group.size(), set => group.positions().filter(at => (set >> at) & 1 == 1))
    .filter(
      members => not members.is_empty()
        and members.all(
          at => members.sum(owner => Int(group.held(owner, at))) == group.companies[at].issued
        )
    )
  closed
    .filter(
      members => not closed.any(other => other != members and other.all(at => members.has(at)))
    )
    .sorted()
}

test "the circles that are named are the smallest sets that hold all of each other" {
  var found = 0
  for seed in 0..1500 {
    group = web_of(2 + seed % 5, seed)
    expect closed_circles(group) == circles_by_trying_all(group)
    found += closed_circles(group).size
  }

  expect found >= 30
}

test "the circles that are named in a sketch match trying every set" (sketch: Sketch) {
  expect closed_circles(sketch.group()) == circles_by_trying_all(sketch.group())
}
