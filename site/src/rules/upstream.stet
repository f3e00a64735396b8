// The walk from the target up through its holders. A company is upstream if it's the target, or has
// a chain of holdings to it.
import ./control { is_within }
import ./group { Group }

// Lists the companies whose chain has no member of the bloc on it, even at either end. The farthest
// come first, and that order settles which of two equal plans is found.
pub fn upstream_avoiding_bloc(group: Group, bloc: [Bool], target: Size) -> List<Size> {
  require target < group.size() and bloc.size == group.size()
  claim terminates
  claim if bloc[target] { result.is_empty() } else { result.last() == target }
  claim every company in result {
    company < group.size() and every owner, shares in group.companies[company].held_by {
      shares == 0 or bloc[owner] or result.has(owner)
    }
  }

  // There's nothing else in it, since no smaller set would do.
  claim every flags: List<Bool> {
    if has_free_holders(group, bloc, flags) and flags[target] {
      every company in result { flags[company] }
    }
  }

  if bloc[target] { return [] }

  // This isn't `graph.reachable`, which can't be proved to end.
  var found: List<Size> = [target], walked = 0
  var is_found = List.filled_by(group.size(), at => at == target)
  while walked < found.size {
    decreases found.size - walked + is_found.count(it => not it)
    invariant 0 <= walked <= found.size
      and found.first() == target
      and flags_just(group, found, is_found)
    invariant every at in 0..walked { has_holders_of(group, bloc, found[at], is_found) }

    company = copy found[walked]
    spec most = found.size + is_found.count(it => not it)
    for owner, shares in group.companies[company].held_by {
      invariant found.size + is_found.count(it => not it) == most
      invariant are_all_needed(group, bloc, target, is_found)

      if shares > 0 and not bloc[owner] and not is_found[owner] {
        is_found[owner] = true
        found.push(owner)
      }
    }

    walked += 1
  }

  found.reversed()
}

// The same, for a bloc of the parent alone. So it goes through the parent's subsidiaries.
pub fn upstream_avoiding_parent(group: Group, parent: Size, target: Size) -> List<Size> {
  upstream_avoiding_bloc(group, List.filled_by(group.size(), at => at == parent), target)
}

// With each company that it flags, it flags every holder that's outside the bloc.
pub spec fn has_free_holders(group: Group, bloc: [Bool], flags: [Bool]) -> Bool {
  flags.size == group.size()
    and bloc.size == group.size()
    and every at, company in group.companies {
      every owner, shares in company.held_by {
        if flags[at] and shares > 0 and not bloc[owner] { flags[owner] }
      }
    }
}

spec fn flags_just(group: Group, found: [Size], flags: [Bool]) -> Bool {
  flags.size == group.size()
    and (every company in found { company < flags.size })
    and every at, flag in flags { flag == found.has(at) }
}

spec fn has_holders_of(group: Group, bloc: [Bool], company: Size, flags: [Bool]) -> Bool {
  every owner, shares in group.companies[company].held_by {
    shares == 0 or bloc[owner] or flags[owner]
  }
}

// No set that has the target and its free holders can leave out one that was found.
spec fn are_all_needed(group: Group, bloc: [Bool], target: Size, found: [Bool]) -> Bool {
  every flags: List<Bool> {
    if has_free_holders(group, bloc, flags) and flags[target] { is_within(found, flags) }
  }
}
