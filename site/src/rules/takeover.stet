// Works backward from control to the outside shares that a parent has to buy.
import ./control { majority_of, trace, votes_in }
import ./group { Company, Group, Refusal, Shares, max_companies, max_shares }
import ./lots { rounded_down, rounded_up }
import ./search { Rate, are_rated, charge }
import ./takeover_proof {
  buying_is_traced, cost_comes_first, gives_control, more_never_hurts, odd_shares_are_left,
}

// No plan has this many shares, so a sen outweighs any difference in their number.
pub const sen_in_shares = max_companies * max_shares + 1

pub data Purchase { company: Size, shares: Shares }

// How many more votes in the target would give the parent control.
pub fn shortfall(group: Group, parent: Size, target: Size) -> Int {
  require parent < group.size() and target < group.size()
  claim result >= 0 and (result == 0) == trace(group, parent).has(target)

  control = trace(group, parent)
  if control.has(target) { return 0 }

  company = group.companies[target]
  majority_of(company) - votes_in(company, control.bloc())
}

// How many of the target's own shares would make that up, in whole lots. There may not be that many
// for sale.
pub fn shares_needed(group: Group, parent: Size, target: Size) -> Int {
  require parent < group.size() and target < group.size()
  claim result % lot_in(group, target) == 0
  claim 0 <= result - shortfall(group, parent, target) < lot_in(group, target)

  rounded_up(shortfall(group, parent, target), group.companies[target].terms.lot_size)
}

// The fewest of the target's own shares that give control. Returns none if too few are for sale.
pub fn direct_plan(group: Group, parent: Size, target: Size) -> List<Purchase>? {
  require parent < group.size() and target < group.size()
  claim if result is some(plan) {
    gives_control(group, parent, target, plan)
      and is_direct(plan, target)
      and bought_in(plan, target) == shares_needed(group, parent, target)
  }

  claim if result is none {
    every shares: Shares {
      not gives_control(group, parent, target, [Purchase { company: target, shares }])
    }
  }

  needed = shares_needed(group, parent, target)
  if needed == 0 { return [] }
  if needed > group.companies[target].shares_for_sale() { return none }
  [Purchase { company: target, shares: needed }]
}

// Fails if that many shares aren't for sale, or if a purchase isn't in whole lots.
pub fn after_buying(group: Group, parent: Size, purchases: [Purchase]) -> Group {
  require parent < group.size() and purchases.all(purchase => purchase.company < group.size())
  claim succeeds == is_for_sale(group, parent, purchases)
  claim if succeeds { is_after_buying(group, result, parent, purchases) }
  claim if succeeds {
    every target in 0..group.size() {
      trace(result, parent).has(target) == gives_control(group, parent, target, purchases)
    }
  }

  var after = copy group
  for done, purchase in purchases {
    invariant every at, company in group.companies {
      after.companies[at].held_by.sum() == company.held_by.sum() + bought_in(purchases[..done], at)
    }

    lot_size = group.companies[purchase.company].terms.lot_size
    if purchase.shares % lot_size != 0 { fail Refusal.part_of_a_lot(lot_size) }
    shares = Shares.of(after.held(parent, purchase.company) + purchase.shares)
      else fail after.refusal_of_more(parent, purchase.company)
    after.hold(parent, purchase.company, shares)
  }

  proof buying_is_traced(group, after, parent, purchases)
  after
}

// The purchases that give control with the fewest shares in all, in the order in which they take
// effect. Winning one of the target's holders brings its votes too, so they may be in any company.
// Returns none if even every lot that's for sale wouldn't be enough.
pub fn fewest_plan(group: Group, parent: Size, target: Size) -> List<Purchase>? {
  require parent < group.size() and target < group.size()
  claim if result is some(plan) { gives_control(group, parent, target, plan) }
  claim if result is some(plan) {
    every purchases: List<Purchase> {
      if gives_control(group, parent, target, purchases) {
        total_bought(plan) <= total_bought(purchases)
      }
    }
  }

  // The plan is empty just when the parent has control already.
  claim if trace(group, parent) returns control { (result is some([])) == control.has(target) }

  claim if result is none {
    every purchases: List<Purchase> { not gives_control(group, parent, target, purchases) }
  }

  plan_at(group, parent, target, List.filled(group.size(), some(Rate(1))))
}

// The purchases that give control for the fewest yen, and on equal cost with the fewest shares.
// Returns none if the companies that have a price don't have enough for sale.
pub fn cheapest_plan(group: Group, parent: Size, target: Size) -> List<Purchase>? {
  require parent < group.size() and target < group.size()
  claim if result is some(plan) {
    gives_control(group, parent, target, plan) and are_priced(group, plan)
  }

  claim if result is some(plan) {
    every purchases: List<Purchase> {
      if gives_control(group, parent, target, purchases) and are_priced(group, purchases) {
        total_cost(group, plan) < total_cost(group, purchases)
          or total_cost(group, plan) == total_cost(group, purchases)
            and total_bought(plan) <= total_bought(purchases)
      }
    }
  }

  claim if trace(group, parent) returns control { (result is some([])) == control.has(target) }
  claim if result is none {
    every purchases: List<Purchase> {
      not (gives_control(group, parent, target, purchases) and are_priced(group, purchases))
    }
  }

  rates = group.companies.map(
    company => company.terms.price.map(price => Rate(i128(price) * sen_in_shares + 1))
  )
  proof cost_comes_first(group, parent, rates)
  plan_at(group, parent, target, rates)
}

// The purchases that give control for the least, at these rates.
fn plan_at(group: Group, parent: Size, target: Size, rates: [Rate?]) -> List<Purchase>? {
  require parent < group.size() and target < group.size() and rates.size == group.size()
  claim if result is some(plan) {
    gives_control(group, parent, target, plan) and are_rated(plan, rates)
  }

  claim every purchases: List<Purchase> {
    if gives_control(group, parent, target, purchases) and are_rated(purchases, rates) {
      result is some(plan) and charge(plan, rates) <= charge(purchases, rates)
    }
  }

  claim if trace(group, parent) returns control { (result is some([])) == control.has(target) }

  everything = every_lot_for_sale(group, parent, rates)

  // Nothing more can be bought, since the rest doesn't fill a lot.
  proof odd_shares_are_left(group, parent)

  // If buying everything doesn't give control, then nothing does.
  proof more_never_hurts(group, parent, target, everything)
  if not wins(group, parent, target, everything) { return none }

  // The search is proved not to pay too much. That it buys enough, and only what it may, is tried
  // out.
  plan = search.best_at_rates(group, parent, target, rates)
  if not wins(group, parent, target, plan) { panic("the plan doesn't give control") }
  if plan.any(purchase => rates[purchase.company] is none) { panic("the plan has no price") }
  plan
}

// This is in sen, and is none if a price is missing.
pub fn cost_of(group: Group, plan: [Purchase]) -> i128? {
  require plan.all(purchase => purchase.company < group.size())
  claim (result is not none) == are_priced(group, plan)
  claim if result is some(cost) { cost == total_cost(group, plan) }

  var cost: i128 = 0
  for purchase in plan {
    cost += i128(purchase.shares) * try group.companies[purchase.company].terms.price
  }

  cost
}

pub fn shares_in(plan: [Purchase]) -> Int {
  claim result == total_bought(plan)

  plan.sum(purchase => Int(purchase.shares))
}

fn wins(group: Group, parent: Size, target: Size, plan: [Purchase]) -> Bool {
  require parent < group.size() and target < group.size()
  claim result == gives_control(group, parent, target, plan)

  after = after_buying(group, parent, plan) catch _ { return false }
  trace(after, parent).has(target)
}

fn every_lot_for_sale(group: Group, parent: Size, rates: [Rate?]) -> List<Purchase> {
  require rates.size == group.size()
  claim is_for_sale(group, parent, result) and are_rated(result, rates)
  claim every at, company in group.companies {
    at == parent or rates[at] is none or bought_in(result, at) == on_sale_in_lots(company)
  }

  var purchases = List<Purchase>()
  for next, company in group.companies {
    invariant every at, each in group.companies {
      bought_in(purchases, at)
        == if at < next and at != parent and rates[at] is not none {
          on_sale_in_lots(each)
        } else {
          0
        }
    }

    if next != parent and rates[next] is not none {
      shares = rounded_down(company.shares_for_sale(), company.terms.lot_size)
      purchases.push(Purchase { company: next, shares })
    }
  }

  purchases
}

spec fn is_direct(plan: [Purchase], target: Size) -> Bool {
  plan.all(purchase => purchase.company == target)
}

pub spec fn total_bought(purchases: [Purchase]) -> Int {
  purchases.sum(purchase => purchase.shares)
}

pub spec fn total_cost(group: Group, purchases: [Purchase]) -> Int {
  purchases.sum(purchase => purchase.shares * (price_in(group, purchase.company) else 0))
}

pub spec fn are_priced(group: Group, purchases: [Purchase]) -> Bool {
  every purchase in purchases { price_in(group, purchase.company) is not none }
}

pub spec fn price_in(group: Group, company: Int) -> Int? {
  group.companies.get(company)?.terms.price
}

pub spec fn bought_in(purchases: [Purchase], company: Int) -> Int {
  purchases.sum(purchase => if purchase.company == company { purchase.shares } else { 0 })
}

pub spec fn on_sale(company: Company) -> Int {
  company.issued - company.held_by.sum() - company.terms.not_for_sale
}

pub spec fn on_sale_in_lots(company: Company) -> Int {
  on_sale(company) - on_sale(company) % company.terms.lot_size
}

pub spec fn lot_in(group: Group, company: Int) -> Int {
  group.companies.get(company)?.terms.lot_size else 1
}

pub spec fn are_whole_lots(group: Group, purchases: [Purchase]) -> Bool {
  every purchase in purchases { purchase.shares % lot_in(group, purchase.company) == 0 }
}

// Only outsiders sell, in whole lots, and they keep the shares that are not for sale. A company
// can't hold itself.
pub spec fn is_for_sale(group: Group, parent: Int, purchases: [Purchase]) -> Bool {
  (every purchase in purchases {
    purchase.company < group.size() and purchase.company != parent
  })
    and are_whole_lots(group, purchases)
    and every at, company in group.companies {
      company.held_by.sum() + bought_in(purchases, at) + company.terms.not_for_sale
        <= company.issued
    }
}

// The parent has the shares that it bought, and nothing else has changed.
pub spec fn is_after_buying(
  before: Group,
  after: Group,
  parent: Int,
  purchases: [Purchase],
) -> Bool {
  after.has_the_companies_of(before) and every at, company in before.companies {
    has_more(company.held_by, after.companies[at].held_by, parent, bought_in(purchases, at))
  }
}

pub spec fn has_more(before: [Int], after: [Int], buyer: Int, bought: Int) -> Bool {
  after.size == before.size and every owner, shares in before {
    after[owner] == if owner == buyer { shares + bought } else { shares }
  }
}
