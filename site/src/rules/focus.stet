// Picks the companies that the diagram starts with.
import ./control { is_within }
import ./group { Group }
import ./upstream { has_free_holders, upstream_avoiding_parent }

pub const most_drawn_whole = 8

// Flags the parent, the target, and each company with a chain to the target that avoids the parent.
fn parent_and_upstream(group: Group, parent: Size, target: Size) -> List<Bool> {
  require parent < group.size() and target < group.size()
  claim terminates
  claim has_every_holder(group, parent, target, result)

  // Nothing else is flagged, since no smaller set would do.
  claim every other: List<Bool> {
    if has_every_holder(group, parent, target, other) { is_within(result, other) }
  }

  upstream = upstream_avoiding_parent(group, parent, target)

  // Without the parent, any such set is one of those that the walk stays within.
  spec alone = range_list(0, group.size()).map(at => at == parent)
  prove every other: List<Bool> {
    if has_every_holder(group, parent, target, other) {
      every company in upstream { other[company] }
    }
  } by {
    if has_every_holder(group, parent, target, other) {
      prove has_free_holders(group, alone, other.with_item_at(parent, false))
    }
  }

  List.filled_by(group.size(), at => at == parent or upstream.has(at))
}

// Besides the two picks, it flags each holder of a flagged company other than the parent.
spec fn has_every_holder(group: Group, parent: Size, target: Size, flags: [Bool]) -> Bool {
  flags.size == group.size()
    and flags[parent]
    and flags[target]
    and every company in 0..group.size() {
      every owner in 0..group.size() {
        if flags[company] and company != parent and group.held(owner, company) > 0 { flags[owner] }
      }
    }
}

pub fn companies_to_draw(group: Group, parent: Size, target: Size, is_whole: Bool) -> List<Size> {
  claim every company: Size {
    result.has(company)
      == (company < group.size()
        and (is_whole or group.size() <= 8 or parent_and_upstream(group, parent, target)[company]))
  }

  if is_whole or group.size() <= most_drawn_whole { return group.positions() }
  flags = parent_and_upstream(group, parent, target)
  group.positions().filter(company => flags[company])
}
