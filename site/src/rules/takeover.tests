import ./group { Refusal, max_companies, max_shares }
import ./helpers {
  Sketch, group_of, listed_group, priced_group, web_of, with_drawn_lots, with_drawn_terms,
  with_lots, with_terms,
}

fn plan_for(group: Group, target: Size) -> List<(Size, Shares)>? {
  fewest_plan(group, 0, target).map(plan => plan.map(it => (it.company, it.shares)))
}

expect shortfall(group_of(2, [(0, 1, 50)]), 0, 1) == 1
expect shortfall(group_of(2, [(0, 1, 51)]), 0, 1) == 0
expect shortfall(group_of(2, [], issued: 101), 0, 1) == 51
expect shortfall(group_of(3, [(0, 1, 51), (1, 2, 30), (0, 2, 5)]), 0, 2) == 16

test "purchases add to what the parent holds, up to the last outside share" {
  group = group_of(3, [(1, 2, 10), (0, 2, 60)])
  twice = [Purchase { company: 2, shares: 20 }, Purchase { company: 2, shares: 10 }]
  expect after_buying(group, 1, twice) == group_of(3, [(1, 2, 40), (0, 2, 60)])
  expect after_buying(group, 1, [
    Purchase { company: 2, shares: 31 },
  ]) fails Refusal.more_than_issued(40, 0)
  expect after_buying(group, 1, [
    Purchase { company: 2, shares: max_shares },
  ]) fails Refusal.more_than_issued(40, 0)
}

test "there's nothing to buy for a company that's controlled" {
  expect plan_for(group_of(2, [(0, 1, 51)]), 1) == some([])
}

test "winning a holder can take fewer shares than buying the target's" {
  group = group_of(3, [(0, 1, 45), (1, 2, 30), (0, 2, 10)])
  expect shortfall(group, 0, 2) == 41
  expect plan_for(group, 2) == some([(1, 6), (2, 11)])
}

test "on a tie, the target's own shares are bought" {
  expect plan_for(group_of(3, [(0, 1, 41), (1, 2, 10)]), 2) == some([(2, 51)])
}

test "a target with too few outside shares is won through its holder" {
  expect plan_for(group_of(3, [(1, 2, 50)]), 2) == some([(1, 51), (2, 1)])
}

test "companies that hold half of each other can't be won" {
  expect plan_for(group_of(3, [(1, 2, 50), (2, 1, 50)]), 2) is none
}

test "no plan buys a share that isn't for sale" {
  group = group_of(3, [(0, 1, 20), (0, 2, 50), (1, 2, 10)])
  expect plan_for(with_terms(group, 2, none, 39), 2) == some([(2, 1)])

  locked = with_terms(group, 2, none, 40)
  expect direct_plan(locked, 0, 2) is none
  expect after_buying(locked, 0, [
    Purchase { company: 2, shares: 1 },
  ]) fails Refusal.more_than_issued(50, 40)
  expect plan_for(with_terms(locked, 1, none, 49), 2) == some([(1, 31)])
  expect plan_for(with_terms(locked, 1, none, 50), 2) is none
}

test "the largest search ends, where the target needs most of eighteen holders" {
  var group = group_of(max_companies, [], issued: 1800)
  for holder in 2..max_companies {
    group.hold(0, holder, 900 - holder)
    group.hold(holder, 1, 100)
  }

  expect plan_for(group, 1)?.sum(((_, shares)) => shares)
    == 3 + 4 + 5 + 6 + 7 + 8 + 9 + 10 + 11 + 12
}

// Which companies the parent controls once it has bought `bought[at]` shares of each. This shares
// no code with the rules.
fn controlled_after(group: Group, parent: Size, bought: [Int]) -> List<Bool> {
  var won = List.filled_by(group.size(), at => at == parent), has_grown = true
  while has_grown {
    has_grown = false
    for at, company in group.companies {
      if won[at] { continue }
      var votes = bought[at]
      for owner, shares in company.held_by {
        if won[owner] { votes += shares }
      }

      if votes > company.issued - votes { (won[at], has_grown) = (true, true) }
    }
  }

  won
}

// Every number of the shares for sale that makes whole lots, in every other company that may be
// bought.
fn every_way_to_buy(group: Group, parent: Size, needs_price: Bool) -> List<List<Int>> {
  var ways: List<List<Int>> = [[]]
  for at, company in group.companies {
    is_barred = at == parent or needs_price and company.terms.price is none
    most = if is_barred {
      0
    } else {
      company.issued - company.held_by.sum() - company.terms.not_for_sale
    }

    counts =
      List.filled_by(most + 1, shares => shares).filter(it => it % company.terms.lot_size == 0)
    ways = ways.flat_map(way => counts.map(shares => way + [shares]))
  }

  ways
}

// Gives the least cost in sen and then the fewest shares, for each target. Without prices, every
// share is free.
fn best_by_trying_all(group: Group, parent: Size, has_prices: Bool) -> List<(Int, Int)?> {
  var best = List<(Int, Int)?>.filled(group.size(), none)
  for bought in every_way_to_buy(group, parent, has_prices) {
    cost = group.positions().sum(at => bought[at] * (group.companies[at].terms.price else 0))
    score = (if has_prices { cost } else { 0 }, bought.sum())
    for target, is_won in controlled_after(group, parent, bought) {
      if is_won and score <= (best[target] else score) { best[target] = score }
    }
  }

  best
}

// Returns the plans for every target.
fn expect_fewest(group: Group, parent: Size) -> List<List<Purchase>?> {
  plans = group.positions().map(target => fewest_plan(group, parent, target))
  expect plans.map(plan => plan.map(it => (0, shares_in(it))))
    == best_by_trying_all(group, parent, false)
  expect_in_order(group, parent, plans)
  plans
}

fn expect_cheapest(group: Group, parent: Size) -> List<List<Purchase>?> {
  plans = group.positions().map(target => cheapest_plan(group, parent, target))
  expect plans.map(
    plan => plan.map(it => (Int(cost_of(group, it) else panic("it has no total")), shares_in(it)))
  ) == best_by_trying_all(group, parent, true)
  expect_in_order(group, parent, plans)
  plans
}

fn expect_in_order(group: Group, parent: Size, plans: [List<Purchase>?]) {
  for target, found in plans {
    plan = found else continue
    var bought = List.filled(group.size(), 0)
    for purchase in plan {
      expect purchase.shares % group.companies[purchase.company].terms.lot_size == 0

      // The purchases come in the order in which they take effect, and each wins its company.
      expect not controlled_after(group, parent, bought)[purchase.company]
      bought[purchase.company] = purchase.shares
      expect controlled_after(group, parent, bought)[purchase.company]
    }

    expect controlled_after(group, parent, bought)[target]
  }
}

test "no way to control takes fewer shares than the fewest" (sketch: Sketch) {
  for parent in 0..5 { _ = expect_fewest(sketch.group(), parent) }
}

test "no plan beats the fewest shares in a web of up to ten companies, whichever is the parent" {
  set_time_limit(120s)
  var plans = List<List<Purchase>?>()
  for seed in 0..450 {
    group = web_of(2 + seed % 9, seed)
    for parent in group.positions() { plans.append(expect_fewest(group, parent)) }
  }

  // These webs have to be hard enough to tell something.
  expect plans.count(plan => plan is none) >= 100
  expect plans.count(plan => (plan?.size else 0) >= 4) >= 100
}

test "no plan beats the fewest shares where some shares aren't for sale" {
  set_time_limit(120s)
  for seed in 0..200 {
    group = with_drawn_terms(web_of(2 + seed % 8, seed), seed)
    for parent in group.positions() { _ = expect_fewest(group, parent) }
  }
}

test "in the largest groups, the order of the companies makes no difference to the fewest" (
  seed: u16,
) {
  group = web_of(max_companies, seed)
  last = max_companies - 1
  var mirrored = Group()
  for company in group.companies.reversed() { mirrored.add(company.details()) }

  for it in group.holdings() { mirrored.hold(last - it.owner, last - it.company, it.shares) }
  parent = Int(seed) % last
  expect fewest_plan(group, parent, last).map(it => shares_in(it))
    == fewest_plan(mirrored, last - parent, 0).map(it => shares_in(it))
}

fn cheapest_for(group: Group) -> (List<(Size, Shares)>, i128?)? {
  plan = try cheapest_plan(group, 0, group.size() - 1)
  (plan.map(it => (it.company, it.shares)), cost_of(group, plan))
}

test "the cheapest plan may take more shares, and goes round what can't be bought" {
  group = priced_group()
  expect cheapest_for(group) == some(([(2, 5001), (3, 501)], 701_470_50))
  expect cheapest_for(with_terms(group, 3, 1200_50, 2499)) == cheapest_for(group)
  expect cheapest_for(with_terms(group, 3, 1200_50, 2500)) == some(([(1, 101)], 5_050_000_00))
  expect cheapest_for(with_terms(group, 2, none)) == some(([(3, 2001)], 2_402_200_50))
  expect cheapest_for(with_terms(with_terms(group, 1, none), 3, none)) is none
}

test "the cheapest plan has the fewest shares on equal cost, but a sen outweighs any number of them" {
  group = with_terms(with_terms(priced_group(), 2, none), 3, 101_00)
  expect cheapest_for(with_terms(group, 1, 2001_00)) == some(([(1, 101)], 202_101_00))
  expect cheapest_for(with_terms(group, 1, 2001_01)) == some(([(3, 2001)], 202_101_00))

  // Fifty shares of B cost one sen more than nearly half a trillion of C.
  var vast =
    group_of(3, [(0, 1, 499_999_999_951), (1, 2, 499_999_999_999), (0, 2, 2)], issued: max_shares)
  vast = with_terms(with_terms(vast, 1, 100_000_000_00), 2, 1)
  expect cheapest_for(vast) == some(([(2, 499_999_999_999)], 499_999_999_999))
}

test "no way to control costs less than the cheapest plan" (sketch: Sketch, seed: u16) {
  for parent in 0..5 {
    _ = expect_cheapest(with_drawn_terms(sketch.group(), seed), parent)
  }
}

test "no plan costs less than the cheapest in a priced web of up to ten companies" {
  set_time_limit(120s)
  var differ = 0, unpriced = 0
  for seed in 0..450 {
    group = with_drawn_terms(web_of(2 + seed % 9, seed), seed)
    for parent in group.positions() {
      for target, plan in expect_cheapest(group, parent) {
        fewest = fewest_plan(group, parent, target) else continue
        if plan is none { unpriced += 1 }
        if plan is some(it) and shares_in(it) > shares_in(fewest) { differ += 1 }
      }
    }
  }

  // The prices have to matter often enough to tell something.
  expect differ >= 100 and unpriced >= 100
}

test "each purchase has to be in whole lots, though the holding that it leaves needn't be" {
  group = with_lots(group_of(2, [(0, 1, 7)]), [1, 10])
  expect after_buying(group, 0, [Purchase { company: 1, shares: 20 }]).held(0, 1) == 27
  for counts in [List.filled(1, 3), List.filled(2, 5)] {
    purchases = counts.map(shares => Purchase { company: 1, shares })
    expect after_buying(group, 0, purchases) fails Refusal.part_of_a_lot(10)
  }
}

test "the cheapest plan is chosen once its purchases are rounded up, and not before" {
  expect cheapest_for(listed_group()) == some(([(2, 5100), (3, 600)], 822_300_00))
  expect cheapest_for(with_lots(priced_group(), [1, 1, 1000, 1]))
    == some(([(2, 6000), (3, 501)], 721_450_50))

  // Through K, 1,000 of T would be needed and not 501, which makes H the cheaper way.
  group = with_terms(priced_group(), 1, 10_000_00)
  expect cheapest_for(group) == some(([(2, 5001), (3, 501)], 701_470_50))
  expect cheapest_for(with_lots(group, [1, 1, 1, 1000])) == some(([(1, 101)], 1_010_000_00))
}

test "the plan with the fewest shares is chosen once its purchases are rounded up" {
  group = group_of(3, [(0, 1, 50), (0, 2, 45), (1, 2, 10)])
  expect plan_for(group, 2) == some([(1, 1)])
  expect plan_for(with_lots(group, [1, 10, 1]), 2) == some([(2, 6)])
}

test "shares for sale that don't fill a lot can't be bought" {
  group = with_lots(group_of(2, [(0, 1, 40)]), [1, 10])
  expect plan_for(with_terms(group, 1, 1, 40), 1) == some([(1, 20)])
  expect direct_plan(with_terms(group, 1, 1, 40), 0, 1)
    == some([Purchase { company: 1, shares: 20 }])
  for short in [with_terms(group, 1, 1, 41), with_lots(group, [1, 1000])] {
    expect direct_plan(short, 0, 1) is none and plan_for(short, 1) is none
    expect cheapest_for(short) is none
  }
}

test "no way to control in whole lots beats the cheapest plan or the fewest shares" (
  sketch: Sketch,
  seed: u16,
) {
  group = with_drawn_lots(with_drawn_terms(sketch.group(), seed), seed)
  for parent in 0..5 {
    _ = (expect_fewest(group, parent), expect_cheapest(group, parent))
  }
}

fn companies_in(plan: List<Purchase>?) -> List<Size>? {
  plan.map(purchases => purchases.map(it => it.company).sorted())
}

test "no plan beats the cheapest or the fewest shares in a web of up to ten companies with lots" {
  set_time_limit(120s)
  var rerouted = 0, lost = 0
  for seed in 0..450 {
    singly = with_drawn_terms(web_of(2 + seed % 9, seed), seed)
    group = with_drawn_lots(singly, seed)
    for parent in group.positions() {
      _ = expect_fewest(group, parent)
      for target, plan in expect_cheapest(group, parent) {
        if companies_in(plan) == companies_in(cheapest_plan(singly, parent, target)) { continue }
        if plan is none { lost += 1 } else { rerouted += 1 }
      }
    }
  }

  // Rounding up the old plan has to be wrong often enough to tell something.
  expect rerouted >= 100 and lost >= 100
}
