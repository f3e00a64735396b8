// Finds the fewest shares that give a parent control. What a company costs to win depends only on
// the set of companies that were won before it, so this works out the cheapest way to each set.
import graph
import ./control { majority_of, trace, votes_in }
import ./group { Group }
import ./takeover { Purchase }

const unreachable = 1 << 52

// A company that isn't controlled yet. `held_by` has the shares of the other prospects, and `gap`
// is how far the votes of the bloc, with the set that's being tried, are from a majority.
data Prospect { company: Size, outside: Int, held_by: List<Int>, gap: Int }

// The cheapest way that's been found to win a set of prospects ends by buying `bought` of `last`.
data Way { total: Int, last: Size = 0, bought: Int = 0 }

// The caller has to know that control can be won.
pub fn fewest_shares(group: Group, parent: Size, target: Size) -> List<Purchase> {
  var prospects = find_prospects(group, parent, target)
  if prospects.is_empty() { return [] }

  // A set is a bit for each prospect. The target has the top bit, and ends the search.
  target_bit = 1 << (prospects.size - 1)
  var ways = List.filled(2 * target_bit, Way { total: unreachable })
  ways[0] = Way { total: 0 }
  var best = target_bit
  for set in 0..target_bit {
    if set > 0 { move_votes(edit prospects, set) }
    if ways[set].total >= ways[best].total { continue }
    extend(edit ways, prospects, set)
    if ways[set | target_bit].total < ways[best].total { best = set | target_bit }
  }

  purchases_for(best, ways, prospects)
}

// Only the companies that have a chain of holdings to the target can help. The target comes last.
fn find_prospects(group: Group, parent: Size, target: Size) -> List<Prospect> {
  control = trace(group, parent)
  if control.has(target) { return [] }

  companies = graph
    .reachable([target], company => {
      group.holders_of(company).filter(holder => not control.has(holder))
    })
    .keys()
    .reversed()

  companies.map(at => {
    company = group.companies[at]
    Prospect {
      company: at,
      outside: company.outside_shares(),
      held_by: companies.map(owner => Int(company.held_by[owner])),
      gap: majority_of(company) - votes_in(company, control.bloc()),
    }
  })
}

// Changes the gaps from those of `set - 1` to those of `set`, whose lowest bit has just been set.
fn move_votes(edit prospects: List<Prospect>, set: Int) {
  joined = set.trailing_zeros()
  for edit prospect in prospects {
    prospect.gap += prospect.held_by[..joined].sum() - prospect.held_by[joined]
  }
}

fn extend(edit ways: List<Way>, prospects: [Prospect], set: Int) {
  for at, prospect in prospects {
    larger = set | (1 << at)
    if larger == set or prospect.gap > prospect.outside { continue }
    bought = max(prospect.gap, 0)
    total = ways[set].total + bought
    if total < ways[larger].total { ways[larger] = Way { total, last: at, bought } }
  }
}

fn purchases_for(won: Int, ways: [Way], prospects: [Prospect]) -> List<Purchase> {
  var purchases = List<Purchase>(), set = won
  while set > 0 {
    way = ways[set]
    if way.total == unreachable { panic("control can't be won") }
    if way.bought > 0 {
      purchases.push(Purchase { company: prospects[way.last].company, shares: way.bought })
    }

    set -= 1 << way.last
  }

  purchases.reversed()
}
