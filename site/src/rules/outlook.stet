// The third answer, which its card, its panel and the diagram all show.
import ./control { trace }
import ./group { Group }
import ./offers { Offer, offers_for }
import ./takeover { Purchase, shares_needed, shortfall }
import ./takeover_proof { gives_control }

pub type Outlook =
  | has_control
  | within_reach(gap: Gap, offers: List<Offer>)
  | out_of_reach(gap: Gap, obstacles: Obstacles)

// The votes that are short in the target, and how many of its shares cover them in whole lots.
pub data Gap { votes: Int, shares: Int }

// What keeps outside shares from being bought. These are about the whole group, so one may have no
// bearing on the target.
pub data Obstacles { has_shares_not_for_sale: Bool, has_odd_lots: Bool }

pub fn outlook_for(group: Group, parent: Size, target: Size) -> Outlook {
  require parent < group.size() and target < group.size()
  claim (result is :has_control) == trace(group, parent).has(target)
  claim if result is :within_reach(_, offers) {
    offers == offers_for(group, parent, target) and not offers.is_empty()
  }

  claim if result is :out_of_reach(_, _) {
    every purchases: List<Purchase> { not gives_control(group, parent, target, purchases) }
  }

  claim if result is :within_reach(gap, _) | :out_of_reach(gap, _) {
    gap.votes == shortfall(group, parent, target)
      and gap.shares == shares_needed(group, parent, target)
  }

  votes = shortfall(group, parent, target)
  if votes == 0 { return :has_control }

  gap = Gap { votes, shares: shares_needed(group, parent, target) }
  offers = offers_for(group, parent, target)
  if not offers.is_empty() { return :within_reach(gap, offers) }
  :out_of_reach(gap, Obstacles {
    has_shares_not_for_sale: not group.is_all_for_sale(),
    has_odd_lots: group.has_odd_lots(),
  })
}

// The purchases that lead to control, which the diagram marks.
pub fn Outlook.plan(self) -> List<Purchase>? {
  match self {
    :has_control => []
    :within_reach(_, offers) => offers[0].purchases
    :out_of_reach(_, _) => none
  }
}
