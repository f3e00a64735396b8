// Works backward from control to the outside shares that a parent has to buy.
import ./control { majority_of, trace, votes_in }
import ./group { Group, Shares }
import ./search
import ./takeover_proof { buying_is_traced, gives_control, more_never_hurts }

pub data Purchase { company: Size, shares: Shares }

// How many more of the target's own shares would give the parent control. There may not be that
// many for sale.
pub fn shortfall(group: Group, parent: Size, target: Size) -> Int {
  require parent < group.size() and target < group.size()
  claim result >= 0 and (result == 0) == trace(group, parent).has(target)

  control = trace(group, parent)
  if control.has(target) { return 0 }

  company = group.companies[target]
  majority_of(company) - votes_in(company, control.bloc())
}

// The fewest of the target's own shares that give control. Returns none if too few are for sale.
pub fn direct_plan(group: Group, parent: Size, target: Size) -> List<Purchase>? {
  require parent < group.size() and target < group.size()
  claim if result is some(plan) {
    gives_control(group, parent, target, plan)
      and is_direct(plan, target)
      and bought_in(plan, target) == shortfall(group, parent, target)
  }

  claim if result is none {
    every shares: Shares {
      not gives_control(group, parent, target, [Purchase { company: target, shares }])
    }
  }

  needed = shortfall(group, parent, target)
  if needed == 0 { return [] }
  if needed > group.companies[target].shares_for_sale() { return none }
  [Purchase { company: target, shares: needed }]
}

// Fails if that many shares aren't for sale.
pub fn after_buying(group: Group, parent: Size, purchases: [Purchase]) -> Group {
  require parent < group.size() and purchases.all(purchase => purchase.company < group.size())
  claim succeeds == is_for_sale(group, parent, purchases)
  claim if succeeds { is_after_buying(group, result, parent, purchases) }
  claim if succeeds {
    every target in 0..group.size() {
      trace(result, parent).has(target) == gives_control(group, parent, target, purchases)
    }
  }

  var after = copy group
  for done, purchase in purchases {
    invariant every at, company in group.companies {
      after.companies[at].held_by.sum() == company.held_by.sum() + bought_in(purchases[..done], at)
    }

    shares = Shares.of(after.held(parent, purchase.company) + purchase.shares)
      else fail after.refusal_of_more(parent, purchase.company)
    after.hold(parent, purchase.company, shares)
  }

  proof buying_is_traced(group, after, parent, purchases)
  after
}

// The purchases that give control with the fewest shares in all, in the order in which they take
// effect. Winning one of the target's holders brings its votes too, so they may be in any company.
// Returns none if even every share that's for sale wouldn't be enough.
pub fn smallest_plan(group: Group, parent: Size, target: Size) -> List<Purchase>? {
  require parent < group.size() and target < group.size()
  claim if result is some(plan) { gives_control(group, parent, target, plan) }
  claim if result is some(plan) {
    every purchases: List<Purchase> {
      if gives_control(group, parent, target, purchases) {
        total_bought(plan) <= total_bought(purchases)
      }
    }
  }

  // The page takes an empty plan to mean that the parent has control already.
  claim if trace(group, parent) returns control { (result is some([])) == control.has(target) }

  claim if result is none {
    every purchases: List<Purchase> { not gives_control(group, parent, target, purchases) }
  }

  everything = every_share_for_sale(group, parent)

  // If buying everything doesn't give control, then nothing does.
  proof more_never_hurts(group, parent, target, everything)
  if not wins(group, parent, target, everything) { return none }

  // The search is proved not to buy too many. That it buys enough is tried out.
  plan = search.fewest_shares(group, parent, target)
  if not wins(group, parent, target, plan) { panic("the plan doesn't give control") }
  plan
}

pub fn shares_in(plan: [Purchase]) -> Int {
  claim result == total_bought(plan)

  plan.sum(purchase => Int(purchase.shares))
}

pub fn is_direct(plan: [Purchase], target: Size) -> Bool {
  plan.all(purchase => purchase.company == target)
}

fn wins(group: Group, parent: Size, target: Size, plan: [Purchase]) -> Bool {
  require parent < group.size() and target < group.size()
  claim result == gives_control(group, parent, target, plan)

  after = after_buying(group, parent, plan) catch _ { return false }
  trace(after, parent).has(target)
}

fn every_share_for_sale(group: Group, parent: Size) -> List<Purchase> {
  claim is_for_sale(group, parent, result)
  claim every at, company in group.companies {
    at == parent or bought_in(result, at) == company.shares_for_sale()
  }

  var purchases = List<Purchase>()
  for next, company in group.companies {
    invariant every at, each in group.companies {
      bought_in(purchases, at)
        == if at < next and at != parent { each.shares_for_sale() } else { 0 }
    }

    if next != parent {
      purchases.push(Purchase { company: next, shares: company.shares_for_sale() })
    }
  }

  purchases
}

pub spec fn total_bought(purchases: [Purchase]) -> Int {
  purchases.sum(purchase => purchase.shares)
}

pub spec fn bought_in(purchases: [Purchase], company: Int) -> Int {
  purchases.sum(purchase => if purchase.company == company { purchase.shares } else { 0 })
}

// Only outsiders sell, and they keep the shares that are not for sale. A company can't hold itself.
pub spec fn is_for_sale(group: Group, parent: Int, purchases: [Purchase]) -> Bool {
  (every purchase in purchases {
    purchase.company < group.size() and purchase.company != parent
  })
    and every at, company in group.companies {
      company.held_by.sum() + bought_in(purchases, at) + company.terms.not_for_sale
        <= company.issued
    }
}

// The parent has the shares that it bought, and nothing else has changed.
pub spec fn is_after_buying(
  before: Group,
  after: Group,
  parent: Int,
  purchases: [Purchase],
) -> Bool {
  after.has_the_companies_of(before) and every at, company in before.companies {
    has_more(company.held_by, after.companies[at].held_by, parent, bought_in(purchases, at))
  }
}

pub spec fn has_more(before: [Int], after: [Int], buyer: Int, bought: Int) -> Bool {
  after.size == before.size and every owner, shares in before {
    after[owner] == if owner == buyer { shares + bought } else { shares }
  }
}
