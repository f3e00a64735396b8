// Explains an effective share by the chains of holdings that make it up.
import graph
import ./fraction { Fraction, total }
import ./group { Group }
import ./upstream { upstream_avoiding_parent }

pub const max_chains = 8

// It runs from the parent to the target, and visits no company twice.
pub data Chain { companies: List<Size>, share: Fraction }

// `rest` is the part of the share that the chains leave over. If there are no other chains, it all
// comes from going round circles.
pub data Breakdown { chains: List<Chain>, rest: Fraction, has_every_chain: Bool }

// A way to the target. It stands for all the chains that begin with its first `shared` companies,
// and is the heaviest of them.
data Path { companies: List<Size>, weight: F64, shared: Size = 1 }

// Lists the largest chains first. `share` is the parent's effective share of the target. A tangled
// group has far too many to try, so each is found as a turning off one that's already listed.
pub fn break_down(group: Group, parent: Size, target: Size, share: Fraction) -> Breakdown {
  var paths = Heap<Path>(), chains = List<Chain>()
  for path in heaviest_paths(group, target, []) {
    if path.start() == parent { paths.push(path, is_heavier) }
  }

  while chains.size < max_chains and paths.pop(is_heavier) is some(path) {
    chains.push(chain_along(group, path.companies))
    for turning in path.turnings(group, target) { paths.push(turning, is_heavier) }
  }

  rest = share.minus(total(chains.map(chain => chain.share)))
  Breakdown { chains, rest, has_every_chain: paths.is_empty() }
}

// The companies that some of the target's profit passes through on its way to the parent, including
// both of those. It's empty if none arrives.
pub fn carriers_of(group: Group, parent: Size, target: Size) -> List<Size> {
  owned = graph.reachable([parent], company => group.investees_of(company))
  if not owned.has(target) { return [] }

  paid = upstream_avoiding_parent(group, parent, target)
  group.positions()
    .filter(company => company == parent or (owned.has(company) and paid.has(company)))
}

fn is_heavier(path: Path, other: Path) -> Bool { path.weight > other.weight }

fn Path.start(self) -> Size { @companies[0] }

fn path_along(group: Group, companies: [Size], shared: Size = 1) -> Path {
  var weight = 1.0
  for at in 1..companies.size {
    held = group.held(companies[at - 1], companies[at])
    weight *= F64(held) / F64(group.companies[companies[at]].issued)
  }

  Path { companies, weight, shared }
}

// Divides the other chains that this stands for by where they leave it, and for which company.
fn Path.turnings(self, group: Group, target: Size) -> List<Path> {
  var turnings = List<Path>()
  for at in @shared..@companies.size {
    kept = @companies[..at]
    for rest in heaviest_paths(group, target, kept) {
      if rest.start() != @companies[at] and group.held(kept[at - 1], rest.start()) > 0 {
        turnings.push(path_along(group, kept + rest.companies, shared: at + 1))
      }
    }
  }

  turnings
}

// The heaviest path from each company that can reach the target without the avoided ones. No step
// makes a path heavier, so the first that's taken from the heap for a company is its best.
fn heaviest_paths(group: Group, target: Size, avoided: [Size]) -> List<Path> {
  var found = List<Path>(), waiting = Heap<Path>(), closed = Set.of(avoided)
  waiting.push(path_along(group, [target]), is_heavier)
  while waiting.pop(is_heavier) is some(path) {
    if closed.has(path.start()) { continue }
    closed.add(path.start())
    for owner in group.holders_of(path.start()) {
      waiting.push(path_along(group, [owner] + path.companies[..]), is_heavier)
    }

    found.push(path)
  }

  found
}

fn chain_along(group: Group, companies: [Size]) -> Chain {
  var share = Fraction(1)
  for at in 1..companies.size {
    share = share.times(group.stake(companies[at - 1], companies[at]))
  }

  Chain { companies, share }
}
