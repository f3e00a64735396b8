// What it means for purchases to give control, and the proofs about that. None of this runs.
import ./control { Bloc, cast_by, is_complete, trace }
import ./group { Group, Shares, max_shares }
import ./search { Rate, are_rated, charge, rate_in }
import ./takeover {
  Purchase, are_priced, sen_in_shares, total_bought, total_cost, after_buying, bought_in, has_more,
  is_after_buying, is_for_sale, shortfall, are_whole_lots, lot_in, on_sale_in_lots, shares_needed,
}

// The shares are for sale in those lots, and with their votes the parent's bloc can't stop short of
// the target.
pub spec fn gives_control(group: Group, parent: Int, target: Int, purchases: [Purchase]) -> Bool {
  0 <= parent < group.size()
    and 0 <= target < group.size()
    and is_for_sale(group, parent, purchases)
    and every bloc: Bloc {
      if is_complete_with(group, purchases, bloc) and bloc[parent] { bloc[target] }
    }
}

// The bloc has every company in which its votes and the bought ones come to more than half.
pub spec fn is_complete_with(group: Group, purchases: [Purchase], bloc: [Bool]) -> Bool {
  bloc.size == group.size() and every at, company in group.companies {
    bloc[at] or 2 * (cast_by(bloc, company.held_by) + bought_in(purchases, at)) <= company.issued
  }
}

// The page shows control after some purchases just when they give it.
pub proof fn buying_is_traced(before: Group, after: Group, parent: Size, purchases: [Purchase]) {
  require parent < before.size()
  require is_for_sale(before, parent, purchases)
    and is_after_buying(before, after, parent, purchases)
  claim every target in 0..before.size() {
    trace(after, parent).has(target) == gives_control(before, parent, target, purchases)
  }

  prove every bloc: Bloc {
    if bloc.size == before.size() and bloc[parent] {
      is_complete(after, bloc) == is_complete_with(before, purchases, bloc)
    }
  } by {
    purchases_add_votes(before, after, parent, purchases, bloc)
  }
}

// Buying whole lots that make up the shortfall gives control, and buying any less doesn't.
pub proof fn shortfall_is_exact(group: Group, parent: Size, target: Size, bought: Shares) {
  require parent < group.size() and target < group.size()

  spec direct = [Purchase { company: target, shares: bought }]
  claim gives_control(group, parent, target, direct)
    == (target != parent
      and bought % lot_in(group, target) == 0
      and shortfall(group, parent, target) <= bought <= group.companies[target].shares_for_sale())
  claim if after_buying(group, parent, direct) returns after {
    trace(after, parent).has(target) == (bought >= shortfall(group, parent, target))
  }

  claim if gives_control(group, parent, target, direct) {
    bought >= shares_needed(group, parent, target)
  }

  old_bloc = trace(group, parent).bloc()

  // Only the target gains votes.
  prove every at in 0..group.size() {
    bought_in(direct, at) == if at == target { bought } else { 0 }
  }

  // Buying shares never loses a company.
  prove every bloc: Bloc {
    if is_complete_with(group, direct, bloc) { is_complete(group, bloc) }
  }

  if bought < shortfall(group, parent, target) {
    // Too few shares win nothing new, so the old bloc is still complete.
    prove is_complete_with(group, direct, old_bloc)
  }
}

// Purchases of whole lots come to whole lots in each company.
pub proof fn lots_add_up(group: Group, purchases: [Purchase], company: Size) {
  require are_whole_lots(group, purchases)
  claim bought_in(purchases, company) % lot_in(group, company) == 0

  if purchases.size > 0 { lots_add_up(group, purchases[..purchases.size - 1], company) }
}

// So they leave the shares that don't fill a lot.
pub proof fn odd_shares_are_left(group: Group, parent: Size) {
  claim every purchases: List<Purchase> {
    every at, company in group.companies {
      if is_for_sale(group, parent, purchases) {
        bought_in(purchases, at) <= on_sale_in_lots(company)
      }
    }
  } by {
    if is_for_sale(group, parent, purchases) { lots_add_up(group, purchases, at) }
  }
}

// Purchases that give control still do if more is bought.
pub proof fn more_never_hurts(group: Group, parent: Size, target: Size, more: [Purchase]) {
  require is_for_sale(group, parent, more)
  claim every fewer: List<Purchase> {
    if gives_control(group, parent, target, fewer)
        and every at in 0..group.size() { bought_in(fewer, at) <= bought_in(more, at) } {
      gives_control(group, parent, target, more)
    }
  }
}

// At these rates, a charge is the cost and then the shares, like the two digits of a number.
pub proof fn cost_comes_first(group: Group, parent: Size, rates: [Rate?]) {
  require are_price_rates(group, rates)
  claim every purchases: List<Purchase> {
    are_rated(purchases, rates) == are_priced(group, purchases)
      and if is_for_sale(group, parent, purchases) and are_priced(group, purchases) {
        0 <= total_bought(purchases) < sen_in_shares
          and charge(purchases, rates)
            == sen_in_shares * total_cost(group, purchases) + total_bought(purchases)
      }
  } by {
    if is_for_sale(group, parent, purchases) and are_priced(group, purchases) {
      few_are_for_sale(group, parent, purchases, group.size())
    }
  }
}

pub spec fn are_price_rates(group: Group, rates: [Rate?]) -> Bool {
  rates.size == group.size() and every at, company in group.companies {
    (rates[at] is none) == (company.terms.price is none)
      and if company.terms.price is some(price) { rate_in(rates, at) == price * sen_in_shares + 1 }
  }
}

spec fn bought_below(purchases: [Purchase], count: Int) -> Int {
  purchases.sum(purchase => if purchase.company < count { purchase.shares } else { 0 })
}

proof fn few_are_for_sale(group: Group, parent: Size, purchases: [Purchase], count: Size) {
  require is_for_sale(group, parent, purchases) and count <= group.size()
  claim bought_below(purchases, count) <= count * max_shares
  decreases count

  if count > 0 {
    few_are_for_sale(group, parent, purchases, count - 1)
    prove bought_below(purchases, count)
      == bought_below(purchases, count - 1) + bought_in(purchases, count - 1)
  }
}

proof fn purchases_add_votes(
  before: Group,
  after: Group,
  parent: Size,
  purchases: [Purchase],
  bloc: [Bool],
) {
  require bloc.size == before.size() and parent < bloc.size and bloc[parent]
  require is_after_buying(before, after, parent, purchases)
  claim every at, company in before.companies {
    cast_by(bloc, after.companies[at].held_by)
      == cast_by(bloc, company.held_by) + bought_in(purchases, at)
  } by {
    member_adds_votes(
      bloc,
      company.held_by,
      after.companies[at].held_by,
      parent,
      bought_in(purchases, at),
    )
  }
}

proof fn member_adds_votes(bloc: [Bool], before: [Int], after: [Int], buyer: Int, bought: Int) {
  require bloc.size == before.size and 0 <= buyer < bloc.size and bloc[buyer]
  require has_more(before, after, buyer, bought)
  claim cast_by(bloc, after) == cast_by(bloc, before) + bought
}
