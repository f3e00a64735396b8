// Proves that prices, shares not for sale and lot sizes change no share of profit or votes. None of
// this runs.
import ./circles { is_closed }
import ./control { Bloc, cast_by, trace }
import ./effective
import ./group { Group }

// The same shares are issued and held in both. Their terms may differ.
pub spec fn have_the_same_shares(group: Group, other: Group) -> Bool {
  group.size() == other.size() and every at, company in group.companies {
    other.companies[at].issued == company.issued
      and identical(other.companies[at].held_by, company.held_by)
  }
}

pub proof fn terms_change_no_votes(group: Group, other: Group, parent: Size) {
  require parent < group.size() and have_the_same_shares(group, other)

  spec (bloc, other_bloc) = (trace(group, parent).bloc(), trace(other, parent).bloc())
  claim bloc == other_bloc
  claim every at, company in group.companies {
    cast_by(bloc, company.held_by) == cast_by(other_bloc, other.companies[at].held_by)
  }
}

pub proof fn terms_change_no_profit(group: Group, other: Group, parent: Size) {
  require parent < group.size() and have_the_same_shares(group, other)
  claim if effective.solve(group, parent) returns stakes
      and effective.solve(other, parent) returns other_stakes {
    identical(stakes, other_stakes)
  }

  prove every bloc: Bloc { is_closed(group, bloc) == is_closed(other, bloc) }
}
