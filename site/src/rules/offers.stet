// The plans that the page offers, and the prices that it would need to be sure of the cheapest.
import ./control { trace }
import ./group { Group }
import ./takeover {
  Purchase, cheapest_plan, direct_plan, fewest_plan, on_sale, shares_in, total_bought,
}
import ./takeover_proof { gives_control }
import ./upstream { has_free_holders, upstream_avoiding_bloc }

pub data Offer { purchases: List<Purchase>, is_cheapest: Bool, is_fewest: Bool, is_direct: Bool }

// The cheapest plan, the fewest shares and buying directly, in that order, and each plan only once.
// It's empty if control is out of reach. If the parent has control, its one offer buys nothing.
pub fn offers_for(group: Group, parent: Size, target: Size) -> List<Offer> {
  require parent < group.size() and target < group.size()
  claim every offer in result { gives_control(group, parent, target, offer.purchases) }

  // A broker would take every order.
  claim every offer in result {
    every purchase in offer.purchases {
      purchase.shares % group.companies[purchase.company].terms.lot_size == 0
    }
  }

  claim if result.is_empty() {
    every purchases: List<Purchase> { not gives_control(group, parent, target, purchases) }
  }

  claim every later in 0..result.size {
    every earlier in 0..later { result[earlier].purchases != result[later].purchases }
  }

  // The third answer is the first offer, which is the cheapest plan whenever there is one.
  claim if cheapest_plan(group, parent, target) returns cheapest and result.first() is some(first) {
    if cheapest is some(plan) {
      first.is_cheapest and first.purchases == plan
    } else {
      first.is_fewest
    }
  }

  // No offer is called what it isn't.
  claim every offer in result {
    (not offer.is_cheapest or cheapest_plan(group, parent, target) == some(offer.purchases))
      and offer.is_direct == (direct_plan(group, parent, target) == some(offer.purchases))
      and every purchases: List<Purchase> {
        if offer.is_fewest and gives_control(group, parent, target, purchases) {
          total_bought(offer.purchases) <= total_bought(purchases)
        }
      }
  }

  // None of the three is left out.
  claim result.is_empty() or result.any(offer => offer.is_fewest)
  claim if direct_plan(group, parent, target) returns some(_) {
    result.any(offer => offer.is_direct)
  }

  var fewest = fewest_plan(group, parent, target) else return []
  (cheapest, direct) = (cheapest_plan(group, parent, target), direct_plan(group, parent, target))

  // Nobody would want a dearer plan that has just as many shares.
  if cheapest is some(plan) and shares_in(plan) == shares_in(fewest) { fewest = plan }

  var plans = List<List<Purchase>>()
  if cheapest is some(plan) and plan != fewest { plans.push(plan) }
  plans.push(fewest)
  if direct is some(plan) and not plans.has(plan) { plans.push(plan) }
  plans.map(plan => Offer {
    purchases: plan,
    is_cheapest: cheapest == some(plan),
    is_fewest: fewest == plan,
    is_direct: direct == some(plan),
  })
}

// The companies that have shares for sale and no price, and whose votes could help win the target.
pub fn missing_prices(group: Group, parent: Size, target: Size) -> List<Size> {
  require parent < group.size() and target < group.size()
  claim every at: Size {
    result.has(at)
      == (at < group.size()
        and group.companies[at].terms.price is none
        and on_sale(group.companies[at]) > 0
        and has_free_chain(group, trace(group, parent).bloc(), at, target))
  }

  control = trace(group, parent)
  if control.has(target) { return [] }

  helpful = upstream_avoiding_bloc(group, control.bloc(), target)
  spec flags = range_list(0, group.size()).map(at => helpful.has(at))
  prove has_free_holders(group, control.bloc(), flags) and flags[target]
  prove every at: Size {
    helpful.has(at) == has_free_chain(group, control.bloc(), at, target)
  }

  group.positions().filter(at => {
    company = group.companies[at]
    helpful.has(at) and company.terms.price is none and company.shares_for_sale() > 0
  })
}

// The company is the target or has a chain of holdings to it, and nothing on the chain is in the
// bloc. That's so just when no set can have the target and its free holders, and leave it out.
spec fn has_free_chain(group: Group, bloc: [Bool], company: Size, target: Size) -> Bool {
  bloc.get(target) == false and every flags: List<Bool> {
    if has_free_holders(group, bloc, flags) and flags[target] { flags.get(company) == true }
  }
}
