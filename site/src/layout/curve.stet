// Turns a line's points into a smooth SVG path.
import ./layout { Point }

// The curve is upright at both ends, and never swings wide of the points on either side.
pub fn curve_through(points: [Point]) -> Text {
  var path = "M {points[0].x} {points[0].y}"
  for at in 1..points.size {
    (from, to) = (points[at - 1], points[at])
    third = (to.y - from.y) / 3.0
    path.add(" C {from.x + lean_at(points, at - 1) * third} {from.y + third}")
    path.add(" {to.x - lean_at(points, at) * third} {to.y - third} {to.x} {to.y}")
  }

  path
}

// How far the curve moves across for each step down, as it passes this point.
fn lean_at(points: [Point], at: Int) -> F64 {
  if at == 0 or at == points.size - 1 { return 0.0 }

  (before, after) = (lean(points[at - 1], points[at]), lean(points[at], points[at + 1]))
  if before * after <= 0.0 { 0.0 } else { 2.0 * before * after / (before + after) }
}

fn lean(from: Point, to: Point) -> F64 { (to.x - from.x) / (to.y - from.y) }

test "a curve leans through a point that's on its way" {
  points = [Point { x: 0.0, y: 0.0 }, Point { x: 3.0, y: 3.0 }, Point { x: 6.0, y: 6.0 }]
  expect curve_through(points) == "M 0 0 C 0 1 2 2 3 3 C 4 4 6 5 6 6"
}
