// Proves that the search misses no better way to control. None of this runs.
//
// Take any purchases that give control. They win the prospects in some order, and pay at least each
// one's gap, in whole lots, as they go. The search tried each of those steps, so its best way costs
// no more.
part of search

// Sets of prospects.

const max_bits = 60

spec fn is_in(set: Int, at: Int) -> Bool { at >= 0 and (set >> at) & 1 == 1 }

spec fn votes_of(set: Int, held_by: [Int]) -> Int {
  range_list(0, held_by.size).sum(at => if is_in(set, at) { held_by[at] } else { 0 })
}

proof fn adding_a_member(set: Int, at: Int, top: Int) {
  require 0 <= at <= top < max_bits and 0 <= set < 1 << top

  spec larger = set | (1 << at)
  claim larger == if is_in(set, at) { set } else { set + (1 << at) }
  claim if at < top { larger < 1 << top } else { not is_in(set, at) }
  claim every other in 0..max_bits { is_in(larger, other) == (other == at or is_in(set, other)) }
}

// Counting up sets one bit, and clears all those below it.
proof fn counting_up(set: Int, top: Int) {
  require 0 <= top < max_bits and 0 < set < 1 << top

  spec joined = set.trailing_zeros()
  claim joined < top
  claim every at in 0..max_bits {
    if at <= joined {
      is_in(set, at) == (at == joined) and is_in(set - 1, at) == (at < joined)
    } else {
      is_in(set, at) == is_in(set - 1, at)
    }
  }
}

proof fn counting_up_moves_votes(set: Int, held_by: [Int]) {
  require 0 < held_by.size <= max_bits and 0 < set < 1 << (held_by.size - 1)

  spec joined = set.trailing_zeros()
  claim joined < held_by.size
    and votes_of(set, held_by)
      == votes_of(set - 1, held_by) + held_by[joined] - held_by[..joined].sum()

  counting_up(set, held_by.size - 1)
  prove every done in 0..=held_by.size {
    votes_of(set, held_by[..done])
      == votes_of(set - 1, held_by[..done])
        + (if done > joined { held_by[joined] } else { 0 })
        - held_by[..min(done, joined)].sum()
  }
}

// What the search knows.

spec fn is_prospect(prospects: [Prospect], company: Int) -> Bool {
  any prospect in prospects { prospect.company == company }
}

spec fn are_true_to(group: Group, target: Int, prospects: [Prospect]) -> Bool {
  prospects.size > 0
    and prospects[prospects.size - 1].company == target
    and (every prospect in prospects { prospect.company < group.size() })
    and every prospect in prospects {
      company = group.companies[prospect.company]
      prospect.held_by.size == prospects.size and every at, holder in prospects {
        prospect.held_by[at] == company.held_by[holder.company]
      }
    }
}

spec fn have_rates(prospects: [Prospect], rates: [Rate?]) -> Bool {
  every prospect in prospects { prospect.rate == rate_in(rates, prospect.company) }
}

// Nothing is for sale in a company that has no rate.
spec fn are_on_offer(group: Group, rates: [Rate?], prospects: [Prospect]) -> Bool {
  rates.size == group.size() and have_rates(prospects, rates) and every prospect in prospects {
    at = prospect.company
    at < group.size()
      and prospect.lot_size == group.companies[at].terms.lot_size
      and prospect.for_sale == if rates[at] is none { 0 } else { on_sale(group.companies[at]) }
  }
}

// Each gap is counted from the bloc's votes, and each holder that isn't in the bloc is a prospect
// too.
spec fn are_prospects(group: Group, bloc: [Bool], target: Int, prospects: [Prospect]) -> Bool {
  bloc.size == group.size()
    and are_true_to(group, target, prospects)
    and every prospect in prospects {
      company = group.companies[prospect.company]
      prospect.gap == company.issued / 2 + 1 - cast_by(bloc, company.held_by)
        and every owner, shares in company.held_by {
          shares == 0 or bloc[owner] or is_prospect(prospects, owner)
        }
    }
}

spec fn gap_with(set: Int, prospect: Prospect) -> Int {
  prospect.gap - votes_of(set, prospect.held_by)
}

proof fn counting_up_moves_gaps(set: Int, start: [Prospect]) {
  require 0 < start.size <= max_bits and 0 < set < 1 << (start.size - 1)
  require every prospect in start { prospect.held_by.size == start.size }

  spec joined = set.trailing_zeros()
  claim every prospect in start {
    joined < start.size
      and gap_with(set, prospect)
        == gap_with(set - 1, prospect) + prospect.held_by[..joined].sum() - prospect.held_by[joined]
  } by {
    counting_up_moves_votes(set, prospect.held_by)
  }
}

// `prospects` are those of `start`, with the gaps that they have once the set is won.
spec fn are_moved(prospects: [Prospect], start: [Prospect], set: Int) -> Bool {
  prospects.size == start.size and every at, first in start {
    prospects[at].company == first.company
      and prospects[at].for_sale == first.for_sale
      and prospects[at].lot_size == first.lot_size
      and prospects[at].rate == first.rate
      and identical(prospects[at].held_by, first.held_by)
      and first.held_by.size == start.size
      and prospects[at].gap == gap_with(set, first)
  }
}

// The search has tried winning this set first, and then buying the gap in one more prospect.
spec fn has_tried(ways: [Way], set: Int, at: Int, gap: Int, prospect: Prospect) -> Bool {
  bought = in_whole_lots(gap, prospect.lot_size)
  is_in(set, at)
    or bought > prospect.for_sale
    or 0 <= set
      and 0 <= at < max_bits
      and set + (1 << at) < ways.size
      and ways[set + (1 << at)].total <= ways[set].total + prospect.rate * bought
}

// Each of the first `count` sets has been extended, unless it costs `least` already. No set that
// has the target costs less.
spec fn has_searched(ways: [Way], start: [Prospect], count: Int, least: Int) -> Bool {
  count <= ways.size
    and (every set in ways.size / 2..ways.size { ways[set].total >= least })
    and every set in 0..count {
      ways[set].total >= least or every at, prospect in start {
        has_tried(ways, set, at, gap_with(set, prospect), prospect)
      }
    }
}

// Only sets after this one have got cheaper, and of those that have the target, only the next.
spec fn is_improved(before: [Way], after: [Way], set: Int) -> Bool {
  after.size == before.size and every other, way in before {
    after[other].total == way.total
      or after[other].total < way.total
        and other > set
        and (other < before.size / 2 or other == set + before.size / 2)
  }
}

// Following a way back to the empty set buys whole lots, and costs no more than its total.
spec fn can_be_followed(ways: [Way], prospects: [Prospect]) -> Bool {
  ways.size > 0 and ways[0].total == 0 and every set in 1..ways.size {
    way = ways[set]
    way.total == unreachable
      or way.last < max_bits
        and way.last < prospects.size
        and way.bought >= 0
        and way.bought % prospects[way.last].lot_size == 0
        and 1 << way.last <= set
        and ways[set - (1 << way.last)].total + prospects[way.last].rate * way.bought <= way.total
  }
}

spec fn is_in_lots(purchase: Purchase, prospects: [Prospect]) -> Bool {
  any prospect in prospects {
    prospect.company == purchase.company and purchase.shares % prospect.lot_size == 0
  }
}

// Why that's enough.

proof fn nothing_is_better(
  group: Group,
  parent: Size,
  target: Size,
  rates: [Rate?],
  start: [Prospect],
  ways: [Way],
  least: Int,
) {
  require parent < group.size() and target < group.size()

  spec bloc = trace(group, parent).bloc()

  require are_prospects(group, bloc, target, start) and not bloc[target]
  require are_on_offer(group, rates, start)
  require start.size <= max_bits and ways.size == 2 * (1 << (start.size - 1)) and ways[0].total == 0
  require has_searched(ways, start, ways.size / 2, least)

  claim every purchases: List<Purchase> {
    if gives_control(group, parent, target, purchases) and are_rated(purchases, rates) {
      charge(purchases, rates) >= least
    }
  } by {
    starts_in_step(group, bloc, target, start)
    follow(
      group,
      parent,
      target,
      purchases,
      rates,
      start,
      ways,
      least,
      0,
      won_at_first(bloc, start),
    )
  }
}

// Counts the companies that can't help as won already.
spec fn won_at_first(bloc: [Bool], start: [Prospect]) -> List<Bool> {
  range_list(0, bloc.size).map(company => bloc[company] or not is_prospect(start, company))
}

proof fn starts_in_step(group: Group, bloc: [Bool], target: Size, start: [Prospect]) {
  require are_prospects(group, bloc, target, start)

  spec won = won_at_first(bloc, start)
  claim is_in_step(group, start, 0, won) and won[target] == bloc[target]
  claim every company, is_member in bloc { won[company] or not is_member }

  prove every prospect in start { votes_of(0, prospect.held_by) == 0 }
}

spec fn still_to_pay(purchases: [Purchase], rates: [Rate?], won: [Bool]) -> Int {
  purchases.sum(purchase => if won.get(purchase.company) == true {
    0
  } else {
    purchase.shares * rate_in(rates, purchase.company)
  })
}

proof fn winning_pays(purchases: [Purchase], rates: [Rate?], won: [Bool], company: Size) {
  require company < won.size and not won[company]

  spec wider = won.with_item_at(company, true)
  claim still_to_pay(purchases, rates, won)
    == still_to_pay(purchases, rates, wider)
      + rate_in(rates, company) * bought_in(purchases, company)

  if purchases.size > 0 {
    winning_pays(purchases[..purchases.size - 1], rates, won, company)
  }
}

// The purchases have won the companies in `won`, and the search has those that matter in `set`.
spec fn is_in_step(group: Group, start: [Prospect], set: Int, won: [Bool]) -> Bool {
  won.size == group.size()
    and (every company, is_won in won {
      is_won or any at, prospect in start { prospect.company == company and not is_in(set, at) }
    })
    and every prospect in start {
      prospect.company < group.size()
        and gap_with(set, prospect)
          == group.companies[prospect.company].issued / 2
            + 1
            - cast_by(won, group.companies[prospect.company].held_by)
    }
}

// Goes on from there a company at a time, until the target is won.
proof fn follow(
  group: Group,
  parent: Size,
  target: Size,
  purchases: [Purchase],
  rates: [Rate?],
  start: [Prospect],
  ways: [Way],
  least: Int,
  set: Int,
  won: [Bool],
) {
  require gives_control(group, parent, target, purchases) and are_rated(purchases, rates)
  require are_true_to(group, target, start) and are_on_offer(group, rates, start)
  require start.size <= max_bits and ways.size == 2 * (1 << (start.size - 1))
  require has_searched(ways, start, ways.size / 2, least)
  require 0 <= set < ways.size / 2
    and is_in_step(group, start, set, won)
    and won[parent]
    and not won[target]
  claim ways[set].total + still_to_pay(purchases, rates, won) >= least
  decreases ways.size - set

  prove not is_complete_with(group, purchases, won)

  spec next = range_list(0, group.size()).first_where(
    company => not won[company]
      and 2 * (cast_by(won, group.companies[company].held_by) + bought_in(purchases, company))
        > group.companies[company].issued
  ) else 0
  spec top = start.size - 1
  spec at = if next == target {
    top
  } else {
    range_list(0, start.size)
        .first_where(place => start[place].company == next and not is_in(set, place))
      else 0
  }

  prove not won[next] and start[at].company == next
  adding_a_member(set, at, top)
  if rates[next] is none { prove bought_in(purchases, next) == 0 }
  prove gap_with(set, start[at]) <= bought_in(purchases, next) <= start[at].for_sale
  lots_add_up(group, purchases, next)
  rounding_up_is_least(gap_with(set, start[at]), bought_in(purchases, next), start[at].lot_size)
  prove start[at].rate * in_whole_lots(gap_with(set, start[at]), start[at].lot_size)
    <= start[at].rate * bought_in(purchases, next)
  spec wider = won.with_item_at(next, true)
  winning_pays(purchases, rates, won, next)
  prove still_to_pay(purchases, rates, wider) >= 0 and bought_in(purchases, next) >= 0
  if ways[set].total < least and next != target {
    stays_in_step(group, target, start, set, won, at)
    follow(group, parent, target, purchases, rates, start, ways, least, set + (1 << at), wider)
  }
}

proof fn stays_in_step(
  group: Group,
  target: Int,
  start: [Prospect],
  set: Int,
  won: [Bool],
  at: Int,
) {
  require are_true_to(group, target, start) and is_in_step(group, start, set, won)
  require 0 <= at < start.size <= max_bits and 0 <= set < 1 << (start.size - 1)
  require not is_in(set, at) and not won[start[at].company]

  spec (larger, wider) = (set + (1 << at), won.with_item_at(start[at].company, true))
  claim is_in_step(group, start, larger, wider)

  adding_a_member(set, at, start.size - 1)
  prove every prospect in start {
    votes_of(larger, prospect.held_by) == votes_of(set, prospect.held_by) + prospect.held_by[at]
  } by {
    member_brings_votes(set, larger, at, prospect.held_by)
  }

  prove every company in group.companies {
    cast_by(wider, company.held_by)
      == cast_by(won, company.held_by) + company.held_by[start[at].company]
  } by {
    company_brings_votes(won, wider, start[at].company, company.held_by)
  }
}

proof fn member_brings_votes(set: Int, larger: Int, at: Int, held_by: [Int]) {
  require 0 <= at < held_by.size and not is_in(set, at)
  require every other in 0..held_by.size {
    is_in(larger, other) == (other == at or is_in(set, other))
  }

  claim votes_of(larger, held_by) == votes_of(set, held_by) + held_by[at]
}

proof fn company_brings_votes(won: [Bool], wider: [Bool], company: Int, held_by: [Int]) {
  require 0 <= company < held_by.size and won.size == held_by.size and not won[company]
  require wider == won.with_item_at(company, true)
  claim cast_by(wider, held_by) == cast_by(won, held_by) + held_by[company]
}
