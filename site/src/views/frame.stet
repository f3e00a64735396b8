// The frame in which the drawing is panned and zoomed.
import page
import extra/zoomable { Zoomable }
import extra/zoomable/zoom { Zoom }
import ../desk
import ../layout/framing { Area, area_of, kept_in_sight, readable_zoom }

// This is enough for any drawing to reach twice its full size, in a frame of 320 pixels.
live most_zoom = max(max(area_of(desk.layout).width, area_of(desk.layout).height) / 160.0, 8.0)

pub view Frame(children: view()) {
  var zoom = Zoom()
  var phone_width = width_of_phone()

  live names = desk.drawn.map(company => Text(desk.group.name(company)))

  // A phone's zoom is worked out from these. Its height comes and goes with the browser's toolbar.
  live phone_sizes = if @phone_width is some(width) { (width, area_of(desk.layout)) } else { none }

  task follow_window {
    loop {
      await Window.wait_for(["resize"])
      @phone_width = width_of_phone()
    }
  }

  task start_over {
    restart on @names, @phone_sizes

    @zoom = Zoom()
    if @phone_width is none { return }
    await next_draw()
    @zoom = readable_zoom(desk.layout, desk.study.parent, measured() else return)
  }

  task keep_in_sight {
    run while @zoom.scale > 1.0
    restart on @zoom

    @zoom = kept_in_sight(@zoom, desk.layout, measured() else return)
  }

  <div class="frame">
    <Zoomable label="Diagram of the group" zoom={edit @zoom} most={@most_zoom} fills>
      <div class="canvas">children()</div>
    </Zoomable>
  </div>
}

// It's none on any larger screen. diagram.css has the same query.
fn width_of_phone() -> Int? {
  if Window.matches_media("(width < 46rem), (height < 30rem)") { Window.size().0 } else { none }
}

fn measured() -> Area? {
  rect = try page.rect(".diagram .frame")
  Area { width: rect.width, height: rect.height }
}
