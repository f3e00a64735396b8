import ../rules/group { max_companies }
import ../rules/helpers { Position, Sketch, group_of, with_mutual_holdings }

data Area { middle: Point, width: F64, height: F64 }

fn card_at(middle: Point) -> Area { Area { middle, width: card_width, height: card_height } }

fn areas_of(layout: Layout) -> List<Area> {
  layout.cards.values().map(card_at) + layout.links.map(link => Area {
    middle: link.label,
    width: label_width,
    height: label_height,
  })
}

fn Area.overlaps(self, other: Area) -> Bool {
  (@middle.x - other.middle.x).abs() < (@width + other.width) / 2.0
    and (@middle.y - other.middle.y).abs() < (@height + other.height) / 2.0
}

fn is_on_edge(point: Point, card: Point) -> Bool {
  (point.x - card.x).abs() < card_width / 2.0 and (point.y - card.y).abs() == card_height / 2.0
}

fn expect_tidy(layout: Layout) {
  areas = areas_of(layout)
  for at, area in areas {
    expect not areas[..at].any(other => area.overlaps(other))
    expect area.width / 2.0 - 0.01 <= area.middle.x <= layout.width - area.width / 2.0 + 0.01
    expect area.height / 2.0 <= area.middle.y <= layout.height - area.height / 2.0
  }
}

// The positions of a sketch's other companies.
fn all_but(hidden: [Position]) -> List<Size> {
  group_of(5, []).positions().filter(at => not hidden.any(it => it == at))
}

test "an owner goes above its company, and a circle is cut at its smallest holding" {
  expect levels_of(group_of(4, [(2, 0, 60), (0, 1, 40), (1, 2, 5)]), [0, 1, 2, 3]) == [1, 2, 0, 0]
}

test "a plain chain is drawn straight down" {
  layout = lay_out(group_of(3, [(0, 1, 60), (1, 2, 60)]), [0, 1, 2])
  expect layout.links.all(link => link.line.all(point => point.x == layout.width / 2.0))
}

test "cards and labels stay inside the picture, and never overlap" (
  sketch: Sketch,
  hidden: List<Position>,
) {
  expect_tidy(lay_out(sketch.group(), all_but([])))
  expect_tidy(lay_out(sketch.group(), all_but(hidden)))
}

test "each line runs from its owner's card, through its label, to its company's" (
  sketch: Sketch,
  hidden: List<Position>,
) {
  for drawn in [all_but([]), all_but(hidden)] {
    layout = lay_out(sketch.group(), drawn)
    expect layout.cards.keys() == drawn
    expect layout.links.map(link => link.holding)
      == sketch.group().holdings().filter(it => drawn.has(it.owner) and drawn.has(it.company))
    for link in layout.links {
      expect is_on_edge(link.line[0], layout.cards[link.holding.owner])
      expect link.line.has(link.label)
      expect is_on_edge(link.line[link.line.size - 1], layout.cards[link.holding.company])
    }
  }
}

test "the most tangled group is still tidy" {
  group = with_mutual_holdings(group_of(max_companies, []), max_companies, (_, _) => 4)
  expect_tidy(lay_out(group, group.positions()))
}
