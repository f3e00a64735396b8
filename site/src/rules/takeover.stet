// Works backward from control to the outside shares that a parent has to buy.
import ./control { majority_of, trace, votes_in }
import ./group { Group, Shares }
import ./search

pub data Purchase { company: Size, shares: Shares }

// How many more of the target's own shares would give the parent control. There may not be that
// many left outside.
pub fn shortfall(group: Group, parent: Size, target: Size) -> Int {
  require parent < group.size() and target < group.size()
  claim result >= 0 and (result == 0) == trace(group, parent).has(target)

  control = trace(group, parent)
  if control.has(target) { return 0 }

  company = group.companies[target]
  majority_of(company) - votes_in(company, control.bloc())
}

// Fails if the outsiders don't have that many shares.
pub fn after_buying(group: Group, parent: Size, purchases: [Purchase]) -> Group {
  var after = copy group
  for purchase in purchases {
    after.hold(parent, purchase.company, after.held(parent, purchase.company) + purchase.shares)
  }

  after
}

// The purchases that give control with the fewest shares in all, in the order in which they take
// effect. Winning one of the target's holders brings its votes too, so they may be in any company.
// Returns none if even every outside share wouldn't be enough.
pub fn smallest_plan(group: Group, parent: Size, target: Size) -> List<Purchase>? {
  require parent < group.size() and target < group.size()
  claim if result is some(plan) { wins(group, parent, target, plan) }
  claim if result is none {
    not wins(group, parent, target, every_outside_share(group, parent))
  }

  if not wins(group, parent, target, every_outside_share(group, parent)) { return none }

  // The search isn't proved, so its plan is tried out.
  plan = search.fewest_shares(group, parent, target)
  if not wins(group, parent, target, plan) { panic("the plan doesn't give control") }
  plan
}

pub fn is_direct(plan: [Purchase], target: Size) -> Bool {
  plan.all(purchase => purchase.company == target)
}

fn wins(group: Group, parent: Size, target: Size, plan: [Purchase]) -> Bool {
  after = after_buying(group, parent, plan) catch _ { return false }
  trace(after, parent).has(target)
}

fn every_outside_share(group: Group, parent: Size) -> List<Purchase> {
  List
    .filled_by(group.size(), at => Purchase {
      company: at,
      shares: group.companies[at].outside_shares(),
    })
    .filter(purchase => purchase.company != parent)
}
