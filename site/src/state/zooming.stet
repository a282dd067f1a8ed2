// Which part of the picture is in its frame. Nothing in this file knows of lies.
import extra/zoomable { Zoom, Zoomable }
import ../paint/framing { frame_for, most_zoom }
import ../paint/tile { Tile, pixels_across, pixels_down }
import ./scrolling

pub var zoom = Zoom.new()

// This view is here because only a var's own file can let a widget change it.
pub view Frame(children: view()) {
  <Zoomable label="The camp" most={F64(most_zoom)} zoom={edit @zoom} style.--zoom="{@zoom.scale}">
    children()
  </Zoomable>
}

pub fn show(wanted: Zoom) { @zoom = wanted }

pub fn show_all() { show(Zoom.new()) }

pub fn toggle_close_up(box: Tile) {
  frame = frame_for(box)
  close_up = Zoom.new(
    scale: F64(pixels_across) / F64(frame.width()),
    x: F64(frame.left + frame.right) / (2 * pixels_across),
    y: F64(frame.top + frame.bottom) / (2 * pixels_down),
  )

  if is_showing(close_up) { show_all() } else { show(close_up) }
  scrolling.scroll_to_stage()
}

// A close-up is showing only while its whole frame is in the window. A zoom or a drag that has been
// undone leaves rounding errors.
fn is_showing(wanted: Zoom) -> Bool {
  errors = [@zoom.scale - wanted.scale, @zoom.x - wanted.x, @zoom.y - wanted.y]
  errors.all(it => it.abs() < 0.001) and scrolling.is_frame_in_window()
}
