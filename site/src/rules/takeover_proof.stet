// Proves that the number of shares to buy is neither too small nor too large. None of this runs.
import ./control { cast_by, is_complete, trace }
import ./group { Group, Shares }
import ./takeover { shortfall }

// Buying the shortfall gives control, and buying any less doesn't.
pub proof fn shortfall_is_exact(
  before: Group,
  after: Group,
  parent: Size,
  target: Size,
  bought: Shares,
) {
  require parent < before.size() and target < before.size()
  require is_after_buying(before, after, parent, target, bought)
  claim trace(after, parent).has(target) == (bought >= shortfall(before, parent, target))

  old_bloc = trace(before, parent).bloc()
  new_bloc = trace(after, parent).bloc()
  purchase_adds_votes(before, after, parent, target, bought, old_bloc)
  purchase_adds_votes(before, after, parent, target, bought, new_bloc)

  // Buying shares never loses a company.
  prove is_complete(before, new_bloc)
  if bought < shortfall(before, parent, target) {
    // Too few shares win nothing new, so the old bloc is still complete.
    prove is_complete(after, old_bloc)
  }
}

// The parent has `bought` more shares of the target, and no other holding has changed.
spec fn is_after_buying(
  before: Group,
  after: Group,
  parent: Int,
  target: Int,
  bought: Int,
) -> Bool {
  after.size() == before.size() and every at, company in before.companies {
    after.companies[at].issued == company.issued
      and has_more(
        company.held_by,
        after.companies[at].held_by,
        parent,
        if at == target { bought } else { 0 },
      )
  }
}

spec fn has_more(before: [Int], after: [Int], buyer: Int, bought: Int) -> Bool {
  after.size == before.size and every owner, shares in before {
    after[owner] == if owner == buyer { shares + bought } else { shares }
  }
}

proof fn purchase_adds_votes(
  before: Group,
  after: Group,
  parent: Size,
  target: Size,
  bought: Shares,
  bloc: [Bool],
) {
  require bloc.size == before.size() and parent < bloc.size and bloc[parent]
  require is_after_buying(before, after, parent, target, bought)
  claim every at, company in before.companies {
    cast_by(bloc, after.companies[at].held_by)
      == cast_by(bloc, company.held_by) + if at == target { bought } else { 0 }
  } by {
    member_adds_votes(
      bloc,
      company.held_by,
      after.companies[at].held_by,
      parent,
      if at == target { bought } else { 0 },
    )
  }
}

proof fn member_adds_votes(bloc: [Bool], before: [Int], after: [Int], buyer: Int, bought: Int) {
  require bloc.size == before.size and 0 <= buyer < bloc.size and bloc[buyer]
  require has_more(before, after, buyer, bought)
  claim cast_by(bloc, after) == cast_by(bloc, before) + bought
}
