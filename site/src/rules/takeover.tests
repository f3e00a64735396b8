import ./group { Refusal, max_companies, max_shares }
import ./helpers { Position, Sketch, group_of, web_of, with_drawn_terms, with_terms }

fn plan_for(group: Group, target: Size) -> List<(Size, Shares)>? {
  smallest_plan(group, 0, target).map(plan => plan.map(it => (it.company, it.shares)))
}

expect shortfall(group_of(2, [(0, 1, 50)]), 0, 1) == 1
expect shortfall(group_of(2, [(0, 1, 51)]), 0, 1) == 0
expect shortfall(group_of(2, [], issued: 101), 0, 1) == 51
expect shortfall(group_of(3, [(0, 1, 51), (1, 2, 30), (0, 2, 5)]), 0, 2) == 16

test "purchases add to what the parent holds, up to the last outside share" {
  group = group_of(3, [(1, 2, 10), (0, 2, 60)])
  twice = [Purchase { company: 2, shares: 20 }, Purchase { company: 2, shares: 10 }]
  expect after_buying(group, 1, twice) == group_of(3, [(1, 2, 40), (0, 2, 60)])
  expect after_buying(group, 1, [
    Purchase { company: 2, shares: 31 },
  ]) fails Refusal.more_than_issued(40, 0)
  expect after_buying(group, 1, [
    Purchase { company: 2, shares: max_shares },
  ]) fails Refusal.more_than_issued(40, 0)
}

test "there's nothing to buy for a company that's controlled" {
  expect plan_for(group_of(2, [(0, 1, 51)]), 1) == some([])
}

test "winning a holder can take fewer shares than buying the target's" {
  group = group_of(3, [(0, 1, 45), (1, 2, 30), (0, 2, 10)])
  expect shortfall(group, 0, 2) == 41
  expect plan_for(group, 2) == some([(1, 6), (2, 11)])
}

test "on a tie, the target's own shares are bought" {
  expect plan_for(group_of(3, [(0, 1, 41), (1, 2, 10)]), 2) == some([(2, 51)])
}

test "a target with too few outside shares is won through its holder" {
  expect plan_for(group_of(3, [(1, 2, 50)]), 2) == some([(1, 51), (2, 1)])
}

test "companies that hold half of each other can't be won" {
  expect plan_for(group_of(3, [(1, 2, 50), (2, 1, 50)]), 2) is none
}

test "no plan buys a share that isn't for sale" {
  group = group_of(3, [(0, 1, 20), (0, 2, 50), (1, 2, 10)])
  expect plan_for(with_terms(group, 2, none, 39), 2) == some([(2, 1)])

  locked = with_terms(group, 2, none, 40)
  expect direct_plan(locked, 0, 2) is none
  expect after_buying(locked, 0, [
    Purchase { company: 2, shares: 1 },
  ]) fails Refusal.more_than_issued(50, 40)
  expect plan_for(with_terms(locked, 1, none, 49), 2) == some([(1, 31)])
  expect plan_for(with_terms(locked, 1, none, 50), 2) is none
}

test "the largest search ends, where the target needs most of eighteen holders" {
  var group = group_of(max_companies, [], issued: 1800)
  for holder in 2..max_companies {
    group.hold(0, holder, 900 - holder)
    group.hold(holder, 1, 100)
  }

  expect plan_for(group, 1)?.sum(((_, shares)) => shares)
    == 3 + 4 + 5 + 6 + 7 + 8 + 9 + 10 + 11 + 12
}

// Which companies the parent controls once it has bought `bought[at]` shares of each. This shares
// no code with the rules.
fn controlled_after(group: Group, parent: Size, bought: [Int]) -> List<Bool> {
  var won = List.filled_by(group.size(), at => at == parent), has_grown = true
  while has_grown {
    has_grown = false
    for at, company in group.companies {
      if won[at] { continue }
      var votes = bought[at]
      for owner, shares in company.held_by {
        if won[owner] { votes += shares }
      }

      if votes > company.issued - votes { (won[at], has_grown) = (true, true) }
    }
  }

  won
}

// Tries every number of the shares for sale in every other company, and gives the fewest for each
// target.
fn fewest_by_trying_all(group: Group, parent: Size) -> List<Int?> {
  var fewest = List<Int?>.filled(group.size(), none), bought = List.filled(group.size(), 0)
  for_sale = List.filled_by(group.size(), at => if at == parent {
    0
  } else {
    company = group.companies[at]
    company.issued - company.held_by.sum() - company.terms.not_for_sale
  })

  loop {
    for target, is_won in controlled_after(group, parent, bought) {
      if is_won {
        fewest[target] = min(bought.sum(), fewest[target] else bought.sum())
      }
    }

    next = group.positions().first_where(at => bought[at] < for_sale[at]) else return fewest
    bought[..next].fill(0)
    bought[next] += 1
  }
}

// Returns the plans for every target.
fn expect_fewest(group: Group, parent: Size) -> List<List<Purchase>?> {
  plans = group.positions().map(target => smallest_plan(group, parent, target))
  expect plans.map(plan => plan.map(it => shares_in(it))) == fewest_by_trying_all(group, parent)
  for target, found in plans {
    plan = found else continue
    var bought = List.filled(group.size(), 0)
    for purchase in plan {
      // The purchases come in the order in which they take effect, and each wins its company.
      expect not controlled_after(group, parent, bought)[purchase.company]
      bought[purchase.company] = purchase.shares
      expect controlled_after(group, parent, bought)[purchase.company]
    }

    expect controlled_after(group, parent, bought)[target]
  }

  plans
}

test "no way to control takes fewer shares than the plan" (sketch: Sketch) {
  for parent in 0..5 { _ = expect_fewest(sketch.group(), parent) }
}

test "nor does one in a web of up to ten companies, whichever is the parent" {
  set_time_limit(120s)
  var plans = List<List<Purchase>?>()
  for seed in 0..450 {
    group = web_of(2 + seed % 9, seed)
    for parent in group.positions() { plans.append(expect_fewest(group, parent)) }
  }

  // These webs have to be hard enough to tell something.
  expect plans.count(plan => plan is none) >= 100
  expect plans.count(plan => (plan?.size else 0) >= 4) >= 100
}

test "nor does one where some shares aren't for sale" {
  set_time_limit(120s)
  for seed in 0..200 {
    group = with_drawn_terms(web_of(2 + seed % 8, seed), seed)
    for parent in group.positions() { _ = expect_fewest(group, parent) }
  }
}

test "in the largest groups, the order of the companies makes no difference to the fewest" (
  seed: u16,
) {
  group = web_of(max_companies, seed)
  last = max_companies - 1
  var mirrored = Group()
  for company in group.companies.reversed() {
    mirrored.add(company.name, company.issued, company.profit)
  }

  for it in group.holdings() { mirrored.hold(last - it.owner, last - it.company, it.shares) }
  parent = Int(seed) % last
  expect smallest_plan(group, parent, last).map(it => shares_in(it))
    == smallest_plan(mirrored, last - parent, 0).map(it => shares_in(it))
}
