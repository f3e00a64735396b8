import ./group { Details }
import ./helpers {
  group_of, listed_group, priced_group, report_of, web_of, with_drawn_lots, with_drawn_terms,
  with_terms,
}
import ./study { Study }
import ./takeover { cost_of }

// The first company is the parent, and the last is the target.
fn listed(group: Group) -> List<Text> {
  offers_for(group, 0, group.size() - 1).map(offer => {
    var line = offer.purchases.map(it => "{it.shares} {group.name(it.company)}").join(", ")
    if offer.is_cheapest { line.add(" cheapest") }
    if offer.is_fewest { line.add(" fewest") }
    if offer.is_direct { line.add(" direct") }
    line
  })
}

test "the plans are offered in order, and one that's several of them only once" {
  group = priced_group()
  expect listed(group) == ["5001 K, 501 T cheapest", "101 H fewest", "2001 T direct"]
  expect listed(with_terms(group, 3, 1200_50, 2500)) == ["101 H cheapest fewest"]
  expect listed(with_terms(group, 2, none)) == ["2001 T cheapest direct", "101 H fewest"]
  expect listed(with_terms(group, 1, none, 500))
    == ["5001 K, 501 T cheapest", "2001 T fewest direct"]
  expect listed(with_terms(with_terms(group, 1, none), 3, none))
    == ["101 H fewest", "2001 T direct"]
  expect listed(with_terms(group_of(2, []), 1, 1)) == ["51 B cheapest fewest direct"]
  expect listed(with_terms(with_terms(group, 1, 1, 500), 3, 1, 2500)).is_empty()
}

test "all three plans are rounded up to whole lots" {
  expect listed(listed_group()) == ["5100 K, 600 T cheapest", "200 H fewest", "2100 T direct"]
  expect gains(listed_group()) == [some(323), 290, 1050]
}

test "of two holders that take as many shares, only the cheaper is offered" {
  group = group_of(4, [(0, 1, 50), (0, 2, 50), (0, 3, 20), (1, 3, 40), (2, 3, 40)])
  expect listed(with_terms(with_terms(group, 1, 5), 2, 6)) == ["1 B cheapest fewest"]
  expect listed(with_terms(with_terms(group, 1, 6), 2, 5)) == ["1 C cheapest fewest"]
}

fn gains(group: Group) -> List<Int?> {
  now = report_of(Study(group, 0, group.size() - 1))
  offers_for(group, 0, group.size() - 1).map(offer => now.after(offer.purchases).gain_since(now))
}

test "the change in profit is rounded only once, and needs a group that's solvable" {
  expect gains(priced_group()) == [some(273), 146, 1001]

  // The total goes from 1,000.4 to 1,000.6, or from 999.6 to 999.4.
  var group = group_of(2, [(0, 1, 2)], issued: 5)
  group.amend(1, Details { name: "B", issued: 5, profit: each(1, -1) })
  expect gains(group) == [some(0)]
  expect gains(group_of(2, [(0, 1, 1), (1, 0, 2)], issued: 2)) == [none]
  expect gains(group_of(4, [(1, 2, 100), (2, 1, 100)])) == [none]
}

fn webs() -> List<Group> {
  List.filled_by(200, seed => with_drawn_terms(web_of(2 + seed % 6, seed), seed))
}

// Tries every chain that doesn't go back through `passed`.
fn reaches_freely(
  group: Group,
  bloc: [Bool],
  from: Size,
  target: Size,
  passed: List<Size>,
) -> Bool {
  if bloc[from] or passed.has(from) { return false }
  from == target
    or group.investees_of(from)
      .any(next => reaches_freely(group, bloc, next, target, passed + [from]))
}

test "the prices that are named as missing match trying every chain" {
  for group in webs() {
    bloc = trace(group, 0).bloc()
    for target in 1..group.size() {
      expect missing_prices(group, 0, target) == group.positions().filter(at => {
        company = group.companies[at]
        company.terms.price is none
          and company.held_by.sum() + company.terms.not_for_sale < company.issued
          and reaches_freely(group, bloc, at, target, [])
      })
    }
  }
}

test "a price that isn't named couldn't lower the cost, even if it were one sen" {
  for group in webs() {
    for target in 1..group.size() {
      named = missing_prices(group, 0, target)
      var filled = copy group
      for at, company in group.companies {
        if company.terms.price is none and not named.has(at) {
          filled = with_terms(filled, at, 1, company.terms.not_for_sale)
        }
      }

      expect cheapest_plan(filled, 0, target).map(plan => cost_of(filled, plan))
        == cheapest_plan(group, 0, target).map(plan => cost_of(group, plan))
    }
  }
}

test "no price, shares not for sale or lot size changes a share of profit, the votes or the circles" (
  seed: u16,
) {
  plain = web_of(2 + seed % 6, seed)
  with_all = with_drawn_lots(with_drawn_terms(plain, seed), seed)
  (before, after) = (report_of(Study(plain)), report_of(Study(with_all)))
  expect after.standings.map(it => (it.share, it.votes, it.grip))
    == before.standings.map(it => (it.share, it.votes, it.grip))
  expect after.circles == before.circles
}
