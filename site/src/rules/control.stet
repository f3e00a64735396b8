// Who controls whom. A parent casts its own votes and all the votes of each company that it
// controls, and it controls a company in which those come to more than half.
import ./group { Company, Group }

// A bloc votes as one. It has a flag for each company, which is set for its members.
pub type Bloc = List<Bool>

// The first round's bloc is the parent alone, and each later one adds the companies in which the
// one before has a majority.
pub type Control { pub readonly rounds: List<Bloc> }
  claim @rounds.size > 0

pub fn Control.bloc(self) -> [Bool] { @rounds[@rounds.size - 1] }

pub fn Control.has(self, company: Size) -> Bool { @bloc()[company] }

// This is 0 for the parent, and none for a company that it doesn't control.
pub fn Control.round_of(self, company: Size) -> Size? { @rounds.find_where(bloc => bloc[company]) }

// Whether both are in the bloc, and the votes of `owner` came in time to help win `company`.
pub fn Control.comes_before(self, owner: Size, company: Size) -> Bool {
  (@round_of(owner) else return false) < (@round_of(company) else return false)
}

pub fn majority_of(company: Company) -> Int {
  claim 2 * result > company.issued and 2 * (result - 1) <= company.issued

  company.issued / 2 + 1
}

pub fn votes_in(company: Company, bloc: [Bool]) -> Int {
  require bloc.size == company.held_by.size
  claim result == cast_by(bloc, company.held_by)
  claim 0 <= result <= company.held_by.sum()

  var votes = 0
  for owner, shares in company.held_by {
    if bloc[owner] { votes += shares }
  }

  votes
}

fn widen(group: Group, bloc: [Bool]) -> Bloc {
  require bloc.size == group.size()
  claim follows(group, bloc, result)

  List.filled_by(group.size(), at => {
    company = group.companies[at]
    bloc[at] or votes_in(company, bloc) >= majority_of(company)
  })
}

pub fn trace(group: Group, parent: Size) -> Control {
  require parent < group.size()
  claim terminates
  claim result.bloc().size == group.size() and result.has(parent)

  // Control takes more than half of the votes, so exactly half is never enough.
  claim every at, company in group.companies {
    at == parent or result.has(at) == outvotes_the_rest(result.bloc(), company)
  }

  // Companies in a circle can't vote each other in: no smaller bloc round the parent is complete.
  claim every other: Bloc {
    if is_complete(group, other) and other[parent] { is_within(result.bloc(), other) }
  }

  claim every at, is_member in result.rounds[0] { is_member == (at == parent) }
  claim every round in 1..result.rounds.size {
    follows(group, result.rounds[round - 1], result.rounds[round])
  }

  var rounds: List<List<Bool>> = [List.filled_by(group.size(), at => at == parent)]
  loop {
    decreases rounds[rounds.size - 1].count(is_member => not is_member)

    bloc = rounds[rounds.size - 1]
    wider = widen(group, bloc)
    if wider == bloc { return Control { rounds } }
    rounds.push(wider)
  }
}

pub spec fn cast_by(bloc: [Bool], held_by: [Int]) -> Int {
  range_list(0, held_by.size).sum(owner => if bloc.get(owner) == true { held_by[owner] } else { 0 })
}

pub spec fn outvotes_the_rest(bloc: [Bool], company: Company) -> Bool {
  cast_by(bloc, company.held_by) > company.issued - cast_by(bloc, company.held_by)
}

spec fn follows(group: Group, bloc: [Bool], wider: [Bool]) -> Bool {
  bloc.size == group.size()
    and wider.size == group.size()
    and every at, company in group.companies {
      wider[at] == (bloc[at] or outvotes_the_rest(bloc, company))
    }
}

// A bloc is complete if it has every company in which it has a majority.
pub spec fn is_complete(group: Group, bloc: [Bool]) -> Bool {
  bloc.size == group.size()
    and every at, company in group.companies { bloc[at] or not outvotes_the_rest(bloc, company) }
}

pub spec fn is_within(bloc: [Bool], other: [Bool]) -> Bool {
  bloc.size == other.size and every at, is_member in bloc { other[at] or not is_member }
}
