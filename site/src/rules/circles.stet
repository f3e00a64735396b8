// Circles of companies that have no outside owner. Profit that enters one goes round for ever, so
// nobody can be said to own it.
import graph
import ./control { Bloc, cast_by, is_within, votes_in }
import ./group { Group }

// The members of a closed bloc hold every share in each other.
pub spec fn is_closed(group: Group, bloc: [Bool]) -> Bool {
  bloc.size == group.size() and every at, company in group.companies {
    not bloc[at] or cast_by(bloc, company.held_by) == company.issued
  }
}

// Flags the companies that no outsider owns any part of, by however long a chain.
pub fn ownerless(group: Group) -> Bloc {
  claim terminates
  claim is_closed(group, result)
  claim every other: Bloc {
    if is_closed(group, other) { is_within(other, result) }
  }

  var bloc = List.filled(group.size(), true)
  loop {
    decreases bloc.count(is_member => is_member)

    narrower = wholly_held(group, bloc)
    if narrower == bloc { return bloc }
    bloc = narrower
  }
}

fn wholly_held(group: Group, bloc: [Bool]) -> Bloc {
  List.filled_by(group.size(), at => {
    company = group.companies[at]
    bloc[at] and votes_in(company, bloc) == company.issued
  })
}

// Lists the members of each circle that has no outside owner. A subsidiary that hangs from such a
// circle is left out, since it isn't what has to be put right.
pub fn closed_circles(group: Group) -> List<List<Size>> {
  links = group.holdings().map(holding => (holding.owner, holding.company))
  graph.strongly_connected_components(group.positions(), links)
    .filter(members => holds_all_of_itself(group, members))
    .map(members => members.sorted())
    .sorted()
}

fn holds_all_of_itself(group: Group, members: [Size]) -> Bool {
  bloc = List.filled_by(group.size(), at => members.has(at))
  wholly_held(group, bloc) == bloc
}
