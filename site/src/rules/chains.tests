import ./effective
import ./helpers { Position, Sketch, group_of }

fn breakdown_of(group: Group, target: Size, parent: Size = 0) -> Breakdown? {
  break_down(group, parent, target, (try effective.solve(group, parent)).share_of(target))
}

test "the largest chain comes first, and a circle's part is left over" {
  group = group_of(3, [(0, 2, 10), (0, 1, 50), (1, 2, 50), (2, 1, 20)])
  expect breakdown_of(group, 2) == Breakdown {
    chains: [
      Chain { companies: [0, 1, 2], share: Fraction(1, 4) },
      Chain { companies: [0, 2], share: Fraction(1, 10) },
    ],
    rest: Fraction(7, 180),
    has_every_chain: true,
  }
}

test "there are no chains to a company that the parent has no part of" {
  group = group_of(3, [(1, 2, 50), (2, 0, 50)])
  expect breakdown_of(group, 2)
    == Breakdown { chains: [], rest: Fraction(0), has_every_chain: true }
  expect carriers_of(group, 0, 2).is_empty()
}

test "a company that only holds the parent, or is only held, carries nothing" {
  group = group_of(5, [(0, 1, 50), (1, 2, 50), (0, 3, 50), (3, 0, 50), (2, 4, 50)])
  expect carriers_of(group, 0, 2) == [0, 1, 2]
}

test "a tangled group lists only its largest chains" {
  var group = group_of(20, [])
  for owner in 0..20 {
    for company in 0..20 {
      if owner != company { group.hold(owner, company, 4) }
    }
  }

  breakdown = breakdown_of(group, 1) else panic("it has outside owners")
  expect breakdown.chains.map(chain => chain.companies.size) == [2, 3, 3, 3, 3, 3, 3, 3]
  expect not breakdown.has_every_chain
}

test "the chains to a small holding are found behind a tangle of larger ones" {
  var group = group_of(17, [(1, 14, 10), (14, 15, 10), (15, 16, 2)])
  for owner in 0..14 {
    for company in 0..14 {
      if owner != company { group.hold(owner, company, 7) }
    }
  }

  breakdown = breakdown_of(group, 16) else panic("it has outside owners")
  expect breakdown.chains.first()?.companies == [0, 1, 14, 15, 16]
  expect breakdown.chains.size == max_chains
}

test "the chains never come to more than the share" (
  sketch: Sketch,
  parent: Position,
  target: Position,
) {
  breakdown = breakdown_of(sketch.group(), target, parent: parent) else return
  expect not breakdown.rest.is_less_than(Fraction(0))
}

test "with no circles, the chains are the whole share" (
  sketch: Sketch,
  parent: Position,
  target: Position,
) {
  downward = Sketch { ..sketch, holdings: sketch.holdings.filter(it => it.0 < it.1) }
  expect breakdown_of(downward.group(), target, parent: parent)?.rest == Fraction(0)
}
