// Finds the purchases that give a parent control for the least charge, at any given rates. With
// prices as the rates that's the cheapest plan, and with every rate 1 it has the fewest shares.
// What a company takes to win depends only on the set of companies that were won before it, so this
// works out the best way to each set.
import ./control { cast_by, majority_of, trace, votes_in }
import ./group { Group, LotSize }
import ./lots { in_whole_lots, rounded_up, rounding_up_is_least }
import ./takeover { Purchase, are_whole_lots, bought_in, on_sale }
import ./takeover_proof { gives_control, is_complete_with, lots_add_up }
import ./upstream { upstream_avoiding_bloc }

part search_proof

const unreachable: i128 = 1 << 126

// What one share of a company counts for. A company that has no rate can't be bought.
pub type Rate = i128 where it >= 0

// A company that isn't controlled yet. `held_by` has the shares of the other prospects, and `gap`
// is how far the votes of the bloc, with the set that's being tried, are from a majority.
data Prospect {
  company: Size,
  for_sale: Int,
  lot_size: LotSize,
  rate: i128,
  held_by: List<Int>,
  gap: Int,
}

// The best way that's been found to win a set of prospects ends by buying `bought` of `last`.
data Way { total: i128, last: Size = 0, bought: Int = 0 }

// The caller has to know that control can be won.
pub fn best_at_rates(group: Group, parent: Size, target: Size, rates: [Rate?]) -> List<Purchase> {
  require parent < group.size() and target < group.size() and rates.size == group.size()
  claim every purchases: List<Purchase> {
    if gives_control(group, parent, target, purchases) and are_rated(purchases, rates) {
      charge(result, rates) <= charge(purchases, rates)
    }
  }

  claim are_whole_lots(group, result)
  claim if trace(group, parent) returns control and control.has(target) { result.is_empty() }

  var prospects = find_prospects(group, parent, target, rates)
  if prospects.is_empty() { return [] }
  spec start = prospects

  // A set is a bit for each prospect. The target has the top bit, and ends the search.
  target_bit = 1 << (prospects.size - 1)
  var ways = List.filled(2 * target_bit, Way { total: unreachable })
  ways[0] = Way { total: 0 }
  var best = target_bit
  for set in 0..target_bit {
    invariant ways.size == 2 * target_bit
      and target_bit <= best < ways.size
      and can_be_followed(ways, start)
    invariant are_moved(prospects, start, max(set - 1, 0))
    invariant has_searched(ways, start, set, ways[best].total)

    proof adding_a_member(set, start.size - 1, start.size - 1)
    if set > 0 {
      proof counting_up_moves_gaps(set, start)
      move_votes(edit prospects, set)
    }

    if ways[set].total >= ways[best].total { continue }
    extend(edit ways, prospects, set)
    if ways[set | target_bit].total < ways[best].total { best = set | target_bit }
  }

  proof nothing_is_better(group, parent, target, rates, start, ways, ways[best].total)
  purchases_for(best, ways, prospects)
}

// Only the companies that have a chain of holdings to the target can help. The target comes last.
fn find_prospects(group: Group, parent: Size, target: Size, rates: [Rate?]) -> List<Prospect> {
  require parent < group.size() and target < group.size() and rates.size == group.size()
  claim result.is_empty() == trace(group, parent).has(target)
  claim result.is_empty() or are_prospects(group, trace(group, parent).bloc(), target, result)
  claim are_on_offer(group, rates, result)

  control = trace(group, parent)
  if control.has(target) { return [] }

  companies = upstream_avoiding_bloc(group, control.bloc(), target)
  companies.map(at => {
    company = group.companies[at]
    Prospect {
      company: at,
      for_sale: if rates[at] is none { 0 } else { company.shares_for_sale() },
      lot_size: company.terms.lot_size,
      rate: rates[at] else 0,
      held_by: companies.map(owner => Int(company.held_by[owner])),
      gap: majority_of(company) - votes_in(company, control.bloc()),
    }
  })
}

// Changes the gaps from those of `set - 1` to those of `set`, whose lowest bit has just been set.
fn move_votes(edit prospects: List<Prospect>, set: Int) {
  claim prospects.size == old prospects.size and every at, before in old prospects {
    joined = set.trailing_zeros()
    joined < before.held_by.size
      and identical(prospects[at], Prospect { ..before, gap: prospects[at].gap })
      and prospects[at].gap == before.gap + before.held_by[..joined].sum() - before.held_by[joined]
  }

  joined = set.trailing_zeros()
  for edit prospect in prospects {
    prospect.gap += prospect.held_by[..joined].sum() - prospect.held_by[joined]
  }
}

fn extend(edit ways: List<Way>, prospects: [Prospect], set: Int) {
  proved require 0 < prospects.size <= max_bits and ways.size == 2 * (1 << (prospects.size - 1))
  proved require 0 <= set < ways.size / 2 and can_be_followed(ways, prospects)
  claim can_be_followed(ways, prospects) and is_improved(old ways, ways, set)
  claim every at, prospect in prospects { has_tried(ways, set, at, prospect.gap, prospect) }

  for at, prospect in prospects {
    proof adding_a_member(set, at, prospects.size - 1)
    larger = set | (1 << at)
    if larger == set { continue }
    bought = rounded_up(max(prospect.gap, 0), prospect.lot_size)
    if bought > prospect.for_sale { continue }
    total = ways[set].total + prospect.rate * bought
    if total < ways[larger].total { ways[larger] = Way { total, last: at, bought } }
  }
}

fn purchases_for(won: Int, ways: [Way], prospects: [Prospect]) -> List<Purchase> {
  proved require 0 <= won < ways.size and can_be_followed(ways, prospects)
  claim every rates: List<Rate?> {
    if have_rates(prospects, rates) { charge(result, rates) <= ways[won].total }
  }

  claim every purchase in result { is_in_lots(purchase, prospects) }

  var purchases = List<Purchase>(), set = won
  while set > 0 {
    invariant 0 <= set <= won and every rates: List<Rate?> {
      if have_rates(prospects, rates) {
        charge(purchases, rates) + ways[set].total <= ways[won].total
      }
    }

    way = ways[set]
    if way.total == unreachable { panic("control can't be won") }
    if way.bought > 0 {
      purchases.push(Purchase { company: prospects[way.last].company, shares: way.bought })
    }

    set -= 1 << way.last
  }

  purchases.reversed()
}

pub spec fn are_rated(purchases: [Purchase], rates: [Rate?]) -> Bool {
  every purchase in purchases { rates.get(purchase.company) is some(some(_)) }
}

pub spec fn charge(purchases: [Purchase], rates: [Rate?]) -> Int {
  purchases.sum(purchase => purchase.shares * rate_in(rates, purchase.company))
}

pub spec fn rate_in(rates: [Rate?], company: Int) -> Int {
  if rates.get(company) is some(some(rate)) { rate } else { 0 }
}
