// Places a group's companies and holdings for the diagram. Rows of cards alternate with rows of
// labels, and a holding has a slot in every row that it crosses, so it never runs behind a card.
import ../rules/group { Group, Holding }
import ./grid { Grid }
import ./levels { levels_of }

pub const card_width = 176.0
pub const card_height = 72.0
pub const label_width = 58.0
pub const label_height = 22.0

const card_spacing = 32.0
const row_gap = 28.0

pub data Point { x: F64, y: F64 }

// The line runs from the owner to the company.
pub data Link { holding: Holding, line: List<Point>, label: Point }

// Cards and labels are given by their middles, and the cards are kept by their companies'
// positions.
pub data Layout { width: F64, height: F64, cards: Map<Size, Point>, links: List<Link> }

// A holding's slots from the top down, including the two cards.
data Route { holding: Holding, slots: List<Size>, label: Size, is_downward: Bool }

// Places the companies in `drawn`, and every holding among them.
pub fn lay_out(group: Group, drawn: [Size]) -> Layout {
  var grid = Grid(), slots = Map<Size, Size>(), routes = List<Route>()
  for at, level in levels_of(group, drawn) {
    slots[drawn[at]] = grid.add(2 * level, card_width + card_spacing)
  }

  for holding in group.holdings() {
    if slots.get(holding.owner) is some(owner) and slots.get(holding.company) is some(company) {
      routes.push(add_route(edit grid, holding, owner, company))
    }
  }

  width = grid.arrange()

  Layout {
    width,
    height: middle_of(max(grid.row_count() - 1, 0)) + card_height / 2.0,
    cards: Map.of(drawn, company => (company, point_of(grid, slots[company]))),
    links: routes.map(route => link_along(grid, route)),
  }
}

// The label goes in the row next to the company that's held, since it's a part of that company.
fn add_route(edit grid: Grid, holding: Holding, owner_slot: Size, company_slot: Size) -> Route {
  is_downward = grid.slots[owner_slot].row < grid.slots[company_slot].row
  (upper, lower) = if is_downward { (owner_slot, company_slot) } else { (company_slot, owner_slot) }

  (first_row, last_row) = (grid.slots[upper].row + 1, grid.slots[lower].row - 1)
  label_row = if is_downward { last_row } else { first_row }

  var slots: List<Size> = [upper]
  for row in first_row..=last_row {
    slots.push(grid.add(row, if row == label_row { label_width } else { 8.0 }))
  }

  slots.push(lower)
  for at in 1..slots.size { grid.join(slots[at - 1], slots[at]) }
  Route { holding, label: slots[1 + label_row - first_row], slots, is_downward }
}

fn link_along(grid: Grid, route: Route) -> Link {
  (slots, last) = (route.slots, route.slots.size - 1)
  (upper, lower) = (point_of(grid, slots[0]), point_of(grid, slots[last]))

  var line = List<Point>()
  line.push(Point {
    x: upper.x + port(grid, grid.slots[slots[0]].below, slots[1]),
    y: upper.y + card_height / 2.0,
  })

  for slot in slots[1..last] {
    middle = point_of(grid, slot)
    reach = if grid.slots[slot].row % 2 == 0 { card_height / 2.0 } else { 0.0 }
    line.push(Point { ..middle, y: middle.y - reach })
    if reach > 0.0 { line.push(Point { ..middle, y: middle.y + reach }) }
  }

  line.push(Point {
    x: lower.x + port(grid, grid.slots[slots[last]].above, slots[last - 1]),
    y: lower.y - card_height / 2.0,
  })

  if not route.is_downward { line.reverse() }
  Link { holding: route.holding, line, label: point_of(grid, route.label) }
}

// How far from a card's middle the line to `neighbor` meets its edge. The lines keep their order.
fn port(grid: Grid, neighbors: [Size], neighbor: Size) -> F64 {
  rank = neighbors.count(other => grid.slots[other].x < grid.slots[neighbor].x)
  card_width * ((F64(rank) + 0.5) / F64(neighbors.size) - 0.5)
}

fn point_of(grid: Grid, slot: Size) -> Point {
  Point { x: grid.slots[slot].x, y: middle_of(grid.slots[slot].row) }
}

fn middle_of(row: Int) -> F64 {
  card_height / 2.0 + F64(row) * ((card_height + label_height) / 2.0 + row_gap)
}
