// Picks the companies that the diagram starts with.
import ./control { is_within }
import ./group { Group }

pub const most_drawn_whole = 8

// Flags the parent, the target, and each company with a chain to the target that avoids the parent.
fn behind_the_answer(group: Group, parent: Size, target: Size) -> List<Bool> {
  require parent < group.size() and target < group.size()
  claim terminates
  claim has_every_holder(group, parent, target, result)

  // Nothing else is flagged, since no smaller set would do.
  claim every other: List<Bool> {
    if has_every_holder(group, parent, target, other) { is_within(result, other) }
  }

  var flags = List.filled_by(group.size(), at => at == parent or at == target)
  loop {
    decreases flags.count(is_flagged => not is_flagged)

    wider = with_holders(group, parent, flags)
    if wider == flags { return flags }
    flags = wider
  }
}

fn with_holders(group: Group, parent: Size, flags: [Bool]) -> List<Bool> {
  require flags.size == group.size()
  claim is_within(flags, result)

  held = group.positions().filter(company => flags[company] and company != parent)
  List.filled_by(
    group.size(),
    owner => flags[owner] or held.any(company => group.held(owner, company) > 0),
  )
}

// Besides the two picks, it flags each holder of a flagged company other than the parent.
spec fn has_every_holder(group: Group, parent: Size, target: Size, flags: [Bool]) -> Bool {
  flags.size == group.size()
    and flags[parent]
    and flags[target]
    and every company in 0..group.size() {
      every owner in 0..group.size() {
        if flags[company] and company != parent and group.held(owner, company) > 0 { flags[owner] }
      }
    }
}

pub fn companies_to_draw(group: Group, parent: Size, target: Size, is_whole: Bool) -> List<Size> {
  claim every company: Size {
    result.has(company)
      == (company < group.size()
        and (is_whole or group.size() <= 8 or behind_the_answer(group, parent, target)[company]))
  }

  if is_whole or group.size() <= most_drawn_whole { return group.positions() }
  flags = behind_the_answer(group, parent, target)
  group.positions().filter(company => flags[company])
}
