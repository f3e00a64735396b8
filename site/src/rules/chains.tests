import random
import ./effective
import ./helpers { Position, Sketch, group_of, web_of, with_mutual_holdings }

fn breakdown_of(group: Group, target: Size, parent: Size = 0) -> Breakdown? {
  break_down(group, parent, target, (try effective.solve(group, parent)).share_of(target))
}

test "the largest chain comes first, and a circle's part is left over" {
  group = group_of(3, [(0, 2, 10), (0, 1, 50), (1, 2, 50), (2, 1, 20)])
  expect breakdown_of(group, 2) == Breakdown {
    chains: [
      Chain { companies: [0, 1, 2], share: Fraction(1, 4) },
      Chain { companies: [0, 2], share: Fraction(1, 10) },
    ],
    rest: Fraction(7, 180),
    has_every_chain: true,
  }
}

test "there are no chains to a company that the parent has no part of" {
  group = group_of(3, [(1, 2, 50), (2, 0, 50)])
  expect breakdown_of(group, 2)
    == Breakdown { chains: [], rest: Fraction(0), has_every_chain: true }
  expect carriers_of(group, 0, 2).is_empty()
}

test "a company that only holds the parent, or is only held, carries nothing" {
  group = group_of(5, [(0, 1, 50), (1, 2, 50), (0, 3, 50), (3, 0, 50), (2, 4, 50)])
  expect carriers_of(group, 0, 2) == [0, 1, 2]
}

test "a tangled group lists only its largest chains" {
  group = with_mutual_holdings(group_of(20, []), 20, (_, _) => 4)
  breakdown = breakdown_of(group, 1) else panic("it has outside owners")
  expect breakdown.chains.map(chain => chain.companies.size) == [2, 3, 3, 3, 3, 3, 3, 3]
  expect not breakdown.has_every_chain
}

test "the chains to a small holding are found behind a tangle of larger ones" {
  small_chain = group_of(17, [(1, 14, 10), (14, 15, 10), (15, 16, 2)])
  group = with_mutual_holdings(small_chain, 14, (_, _) => 7)
  breakdown = breakdown_of(group, 16) else panic("it has outside owners")
  expect breakdown.chains.first()?.companies == [0, 1, 14, 15, 16]
  expect breakdown.chains.size == max_chains
}

test "the chains never come to more than the share" (
  sketch: Sketch,
  parent: Position,
  target: Position,
) {
  breakdown = breakdown_of(sketch.group(), target, parent: parent) else return
  expect not breakdown.rest.is_less_than(Fraction(0))
}

test "with no circles, the chains are the whole share" (
  sketch: Sketch,
  parent: Position,
  target: Position,
) {
  downward = Sketch { ..sketch, holdings: sketch.holdings.filter(it => it.0 < it.1) }
  expect breakdown_of(downward.group(), target, parent: parent)?.rest == Fraction(0)
}

// The share of every chain that begins with these companies.
fn every_share(group: Group, start: List<Size>, share: Fraction, target: Size) -> List<Fraction> {
  last = start[start.size - 1]
  if last == target { return [share] }

  var shares = List<Fraction>()
  for next in group.positions() {
    if group.held(last, next) == 0 or start.has(next) { continue }
    shares.append(every_share(group, start + [next], share.times(group.stake(last, next)), target))
  }

  shares
}

fn expect_largest_chains(group: Group, parent: Size, target: Size) {
  breakdown = breakdown_of(group, target, parent: parent) else return
  var shares = every_share(group, [parent], Fraction(1), target)
  shares.sort_with((first, second) => second.is_less_than(first))
  expect breakdown.chains.map(chain => chain.share) == shares[..min(shares.size, max_chains)]
  expect breakdown.has_every_chain == (shares.size <= max_chains)
  expect Set.of(breakdown.chains.map(chain => chain.companies)).size == breakdown.chains.size
  for chain in breakdown.chains {
    expect chain.companies.first() == parent and chain.companies.last() == target
    expect Set.of(chain.companies).size == chain.companies.size
  }
}

test "the chains that are listed are the largest of all, for every parent and target" {
  for seed in 0..100 {
    group = web_of(3 + seed % 6, seed)
    for parent in group.positions() {
      for target in group.positions() { expect_largest_chains(group, parent, target) }
    }
  }
}

test "the largest chains are listed where all hold each other, however little of the target" {
  set_time_limit(120s)
  for seed in 0..12 {
    var dice = random.new(seed), group = group_of(4 + seed % 6, [], issued: 1_000_000_000)
    target = group.size() - 1
    group = with_mutual_holdings(group, target, (_, _) => 50_000_000 + dice.below(50_000_000))
    group.hold(1, target, if seed < 6 { 1 } else { 400_000_000 })
    group.hold(2, target, 1)
    expect_largest_chains(group, 0, target)
  }
}
