// Explains an effective share by the chains of holdings that make it up.
import graph
import ./fraction { Fraction, total }
import ./group { Group }

pub const max_chains = 8

// A tangled group has more chains than could ever be listed, so the search gives up after this.
const max_steps = 5000

// It runs from the parent to the target, and visits no company twice.
pub data Chain { companies: List<Size>, share: Fraction }

// `rest` is the part of the share that the chains leave over. If there are no other chains, it all
// comes from going round circles.
pub data Breakdown { chains: List<Chain>, rest: Fraction, has_every_chain: Bool }

data Path { companies: List<Size>, weight: F64 }

// Lists the largest chains first. `share` is the parent's effective share of the target.
pub fn break_down(group: Group, parent: Size, target: Size, share: Fraction) -> Breakdown {
  carriers = carriers_of(group, parent, target)
  var paths = Heap<Path>(), chains = List<Chain>(), has_every_chain = false
  paths.push(Path { companies: [parent], weight: 1.0 }, is_heavier)
  for _ in 0..max_steps {
    some(path) = paths.pop(is_heavier) else {
      has_every_chain = true
      break
    }

    if path.end() != target {
      for longer in path.extensions(group, carriers) { paths.push(longer, is_heavier) }
    } else if chains.size < max_chains {
      chains.push(chain_along(group, path.companies))
    } else {
      break
    }
  }

  rest = share.minus(total(chains.map(chain => chain.share)))
  Breakdown { chains, rest, has_every_chain }
}

// The companies that some of the target's profit passes through on its way to the parent, including
// both of those. It's empty if none arrives.
pub fn carriers_of(group: Group, parent: Size, target: Size) -> List<Size> {
  owned = graph.reachable([parent], company => group.investees_of(company))
  paid = graph.reachable([target], company => if company == parent {
    []
  } else {
    group.holders_of(company)
  })

  group.positions().filter(company => owned.has(company) and paid.has(company))
}

fn is_heavier(path: Path, other: Path) -> Bool { path.weight > other.weight }

fn Path.end(self) -> Size { @companies[@companies.size - 1] }

fn Path.extensions(self, group: Group, carriers: [Size]) -> List<Path> {
  carriers
    .filter(next => group.held(@end(), next) > 0 and not @companies.has(next))
    .map(next => Path {
      companies: @companies + [next],
      weight: @weight * F64(group.held(@end(), next)) / F64(group.companies[next].issued),
    })
}

fn chain_along(group: Group, companies: [Size]) -> Chain {
  var share = Fraction(1)
  for at in 1..companies.size {
    share = share.times(group.stake(companies[at - 1], companies[at]))
  }

  Chain { companies, share }
}
