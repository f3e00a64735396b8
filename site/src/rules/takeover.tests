import ./group { max_companies, max_shares }
import ./helpers { Position, Sketch, group_of }

fn plan_for(group: Group, target: Size) -> List<(Size, Shares)>? {
  smallest_plan(group, 0, target).map(plan => plan.map(it => (it.company, it.shares)))
}

expect shortfall(group_of(2, [(0, 1, 50)]), 0, 1) == 1
expect shortfall(group_of(2, [(0, 1, 51)]), 0, 1) == 0
expect shortfall(group_of(2, [], issued: 101), 0, 1) == 51
expect shortfall(group_of(3, [(0, 1, 51), (1, 2, 30), (0, 2, 5)]), 0, 2) == 16

test "purchases add to what the parent holds, up to the last outside share" {
  group = group_of(3, [(1, 2, 10), (0, 2, 60)])
  twice = [Purchase { company: 2, shares: 20 }, Purchase { company: 2, shares: 10 }]
  expect after_buying(group, 1, twice) == group_of(3, [(1, 2, 40), (0, 2, 60)])
  expect after_buying(group, 1, [
    Purchase { company: 2, shares: 31 },
  ]) fails Refusal.more_than_issued(40)
  expect after_buying(group, 1, [
    Purchase { company: 2, shares: max_shares },
  ]) fails Refusal.more_than_issued(40)
}

test "there's nothing to buy for a company that's controlled" {
  expect plan_for(group_of(2, [(0, 1, 51)]), 1) == some([])
}

test "winning a holder can take fewer shares than buying the target's" {
  group = group_of(3, [(0, 1, 45), (1, 2, 30), (0, 2, 10)])
  expect shortfall(group, 0, 2) == 41
  expect plan_for(group, 2) == some([(1, 6), (2, 11)])
}

test "on a tie, the target's own shares are bought" {
  expect plan_for(group_of(3, [(0, 1, 41), (1, 2, 10)]), 2) == some([(2, 51)])
}

test "a target with too few outside shares is won through its holder" {
  expect plan_for(group_of(3, [(1, 2, 50)]), 2) == some([(1, 51), (2, 1)])
}

test "companies that hold half of each other can't be won" {
  expect plan_for(group_of(3, [(1, 2, 50), (2, 1, 50)]), 2) is none
}

test "the largest search ends, where the target needs most of eighteen holders" {
  var group = group_of(max_companies, [], issued: 1800)
  for holder in 2..max_companies {
    group.hold(0, holder, 900 - holder)
    group.hold(holder, 1, 100)
  }

  expect plan_for(group, 1)?.sum(((_, shares)) => shares)
    == 3 + 4 + 5 + 6 + 7 + 8 + 9 + 10 + 11 + 12
}

// Tries every number of outside shares in every company from `next` on.
fn fewest_by_trying_all(group: Group, target: Size, next: Size) -> Int? {
  if trace(group, 0).has(target) { return 0 }
  if next == group.size() { return none }

  var totals = List<Int>()
  for shares in 0..=group.companies[next].outside_shares() {
    var after = copy group
    after.hold(0, next, group.held(0, next) + shares) catch _ { panic("those shares are outside") }
    if fewest_by_trying_all(after, target, next + 1) is some(rest) { totals.push(shares + rest) }
  }

  totals.min()
}

test "no way to control takes fewer shares than the plan" (sketch: Sketch, target: Position) {
  group = sketch.group()
  expect plan_for(group, target)?.sum(((_, shares)) => shares)
    == fewest_by_trying_all(group, target, 1)
}
