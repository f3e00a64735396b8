// How a drawing sits in its frame. Before it's zoomed, it's as large as fits, and at the top.
import extra/zoomable/zoom { Zoom }
import ./layout { Layout }

// The blank edge round a drawing.
pub const margin = 16.0

// This keeps a small group's cards from becoming huge.
pub const most_scale = 1.25

// In pixels.
pub data Area { width: F64, height: F64 }

pub fn area_of(layout: Layout) -> Area {
  Area { width: layout.width + 2.0 * margin, height: layout.height + 2.0 * margin }
}

fn fitted_scale(layout: Layout, frame: Area) -> F64 {
  drawing = area_of(layout)
  min(min(frame.width / drawing.width, frame.height / drawing.height), most_scale)
}

// Shows the cards at no less than their full size, starting from the parent's if that's in the top
// row, and otherwise from the first that is.
pub fn readable_zoom(layout: Layout, parent: Size, frame: Area) -> Zoom {
  fitted = fitted_scale(layout, frame)
  if fitted >= 1.0 { return Zoom() }

  var first = layout.cards[parent]
  for _, card in layout.cards {
    if card.y < first.y { first = card }
  }

  overhang = max(area_of(layout).width - frame.width, 0.0) / 2.0
  off_center = (first.x - layout.width / 2.0).clamp(-overhang, overhang)
  Zoom(1.0 / fitted, 0.5 + off_center * fitted / frame.width, fitted / 2.0)
}

// A wide drawing fills only the top of its frame, so zooming in on the middle would lose it.
pub fn kept_in_sight(zoom: Zoom, layout: Layout, frame: Area) -> Zoom {
  bottom = area_of(layout).height * fitted_scale(layout, frame) / frame.height
  reach = 0.5 / zoom.scale
  Zoom(zoom.scale, zoom.x, min(zoom.y, max(bottom - reach, reach)))
}
