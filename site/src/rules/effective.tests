import ./group { max_companies, max_shares }
import ./helpers { Position, Sketch, group_of, web_of, with_mutual_holdings }

fn shares_of(group: Group, parent: Size) -> List<Text> {
  stakes = solve(group, parent) else panic("it's unsolvable")
  List.filled_by(group.size(), at => stakes.share_of(at).text())
}

test "shares multiply along a chain, and chains add up" {
  group = group_of(4, [(0, 1, 60), (1, 2, 50), (0, 2, 10)])
  expect shares_of(group, 0) == ["1", "3/5", "2/5", "0"]
  expect shares_of(group, 1) == ["0", "1", "1/2", "0"]
}

test "a circle adds to the shares that enter it" {
  // b = 1/2 + c/5 and c = b/2.
  expect shares_of(group_of(3, [(0, 1, 50), (1, 2, 50), (2, 1, 20)]), 0) == ["1", "5/9", "5/18"]
}

test "a circle's only outside owner has all of it" {
  expect shares_of(group_of(3, [(0, 1, 1), (1, 2, 100), (2, 1, 99)]), 0) == ["1", "1", "1"]
}

test "profit that returns to the parent isn't counted again" {
  expect shares_of(group_of(2, [(0, 1, 90), (1, 0, 90)]), 0) == ["1", "9/10"]
}

test "a circle with no outside owner is unsolvable for every parent" {
  group = group_of(3, [(0, 1, 100), (1, 0, 100)])
  for parent in 0..3 { expect solve(group, parent) is none }
}

test "the largest group is solved, with a holding between every pair" {
  group = with_mutual_holdings(
    group_of(max_companies, [], issued: max_shares),
    max_companies,
    (owner, company) => 52_000_000_001 + owner * company * 7919,
  )

  expect shares_of(group, 0)[1].size > 300
}

// Pays a company's profit out again and again, and adds up what reaches the parent.
fn paid_to_parent(group: Group, parent: Size, source: Size) -> F64 {
  var cash = List.filled_by(group.size(), at => if at == source { 1.0 } else { 0.0 })
  while cash.sum() - cash[parent] > 1e-10 {
    for at, company in group.companies {
      if at == parent { continue }
      each_share = replace(edit cash[at], 0.0) / F64(company.issued)
      for owner, shares in company.held_by { cash[owner] += each_share * F64(shares) }
    }
  }

  cash[parent]
}

test "a share is what paying the profit round would give" (
  sketch: Sketch,
  parent: Position,
  target: Position,
) {
  group = sketch.group()
  stakes = solve(group, parent) else return
  expect (stakes.share_of(target).to_float() - paid_to_parent(group, parent, target)).abs() < 1e-9
}

test "every share in a web of any size is what paying the profit round would give" {
  for seed in 0..57 {
    group = web_of(2 + seed % 19, seed)
    parent = seed / 3 % group.size()
    stakes = solve(group, parent) else continue
    for target in group.positions() {
      expect (stakes.share_of(target).to_float() - paid_to_parent(group, parent, target)).abs()
        < 1e-9
    }
  }
}
