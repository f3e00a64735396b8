import ./chains { carriers_of }
import ./helpers { web_of }
import ./takeover { fewest_plan }

// Tries every chain that goes on from this one, and visits no company twice.
fn leads_on(group: Group, chain: [Size], parent: Size, target: Size) -> Bool {
  last = chain[chain.size - 1]
  last == target
    or group.investees_of(last).any(
      next => next != parent
        and not chain.has(next)
        and leads_on(group, chain + [next], parent, target)
    )
}

test "a company is drawn just when it has a chain to the target that avoids the parent" {
  var partly_drawn = 0
  for seed in 0..200 {
    (group, parent, target) = (web_of(9 + seed % 4, seed), seed % 4, 4 + seed % 5)
    drawn = companies_to_draw(group, parent, target, false)
    expect drawn
      == group.positions().filter(it => it == parent or leads_on(group, [it], parent, target))
    if 2 < drawn.size < group.size() { partly_drawn += 1 }
  }

  expect partly_drawn >= 50
}

test "no company that carries profit, or that the plan buys into, is left out" {
  for seed in 0..200 {
    group = web_of(10, seed)
    drawn = companies_to_draw(group, 0, 1, false)
    expect carriers_of(group, 0, 1).all(company => drawn.has(company))
    expect (fewest_plan(group, 0, 1) else []).all(purchase => drawn.has(purchase.company))
  }
}
