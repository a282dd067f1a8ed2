// Which part of the picture is in its frame. Nothing in this file knows of lies.
import browser
import extra/zoomable { Zoom, Zoomable }
import ../paint/framing { frame_for, most_zoom }
import ../paint/tile { Tile, pixels_across, pixels_down }
import ../world/bounds { Bounds }
import ../world/camera
import ../world/figure { Figure }
import ../world/silhouette { Body }

// A pan leaves this much room between a figure and the frame's edge, so that its focus ring shows.
const margin: F32 = 8

var zoom = Zoom.new()

// This view is here because only a var's own file can let a widget change it.
pub view Frame(children: view()) {
  <Zoomable label="The camp" most={F64(most_zoom)} zoom={edit @zoom} style.--zoom="{@zoom.scale}">
    children()
  </Zoomable>
}

pub fn show_all() { @zoom = Zoom.new() }

pub fn toggle_close_up(box: Tile) {
  frame = frame_for(box)
  close_up = Zoom.new(
    scale: F64(pixels_across) / F64(frame.width()),
    x: F64(frame.left + frame.right) / (2 * pixels_across),
    y: F64(frame.top + frame.bottom) / (2 * pixels_down),
  )

  if is_showing(close_up) { show_all() } else { @zoom = close_up }
  Window.scroll_into_view("stage")
}

// A close-up is showing only while its whole frame is in the window. A zoom or a drag that has been
// undone leaves rounding errors, and a scroll may leave a fraction of a pixel.
fn is_showing(wanted: Zoom) -> Bool {
  stage = document.get_element_by_id("stage")?.get_bounding_client_rect() else return false
  errors = [@zoom.scale - wanted.scale, @zoom.x - wanted.x, @zoom.y - wanted.y]
  errors.all(it => it.abs() < 0.001)
    and stage.top > -1
    and stage.bottom < F64(window.inner_height) + 1
}

// Nothing moves if the figure and its number are in view already.
pub fn bring_into_view(figure: Figure) {
  body = Body(figure)
  wanted = body.button().joined(body.number())
  if panned_to(wanted) != @zoom { @zoom = panned_to(wanted.grown(margin)) }
  if is_scrolled_away(wanted.low.y) or is_scrolled_away(wanted.high.y) {
    Window.scroll_into_view("stage")
  }
}

// The least pan that brings a part of the picture into the frame.
fn panned_to(part: Bounds) -> Zoom {
  Zoom.new(
    scale: @zoom.scale,
    x: nearest(@zoom.x, part.low.x / camera.width, part.high.x / camera.width),
    y: nearest(@zoom.y, part.low.y / camera.height, part.high.y / camera.height),
  )
}

fn nearest(middle: F64, low: F32, high: F32) -> F64 {
  reach = 0.5 / @zoom.scale
  min(max(middle, F64(high) - reach), F64(low) + reach)
}

// Whether a row of the picture is out of a short window. The picture itself can't be measured,
// since it's still gliding.
fn is_scrolled_away(row: F32) -> Bool {
  stage = document.get_element_by_id("stage")?.get_bounding_client_rect() else return false
  share = 0.5 + (F64(row) / camera.height - @zoom.y) * @zoom.scale
  not (0 <= stage.top + share * stage.height <= F64(window.inner_height))
}
