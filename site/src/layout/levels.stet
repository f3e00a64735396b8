// Decides how far down the diagram each company goes.
import ../rules/group { Group }

// Gives a level for each company that's drawn. Two companies with a holding between them never
// share a level, and the owner is the higher one unless a circle prevents that.
pub fn levels_of(group: Group, drawn: [Size]) -> List<Int> {
  var levels = List.filled(group.size(), 0), placed = List<Size>(), waiting: List<Size> = drawn

  // Taking the least held company next cuts each circle at a small holding.
  while waiting.min_by(company => part_held(group, waiting, company)) is some(found) {
    next = copy found
    above = placed.filter(other => group.held(other, next) > 0 or group.held(next, other) > 0)
    levels[next] = above.map(other => levels[other] + 1).max() else 0
    placed.push(next)
    waiting.retain(company => company != next)
  }

  drawn.map(company => levels[company])
}

// This is in millionths of the company.
fn part_held(group: Group, owners: [Size], company: Size) -> Int {
  held = owners.sum(owner => Int(group.held(owner, company)))
  (held * 1_000_000).ceil_div(group.companies[company].issued)
}
