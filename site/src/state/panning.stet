// Pans the picture to a figure that the keyboard has reached, and keeps its zoom.
import extra/zoomable { Zoom }
import ../world/bounds { Bounds }
import ../world/camera
import ../world/figure { Figure }
import ../world/silhouette { Body }
import ./scrolling
import ./zooming

// A pan leaves this much room between a figure and the frame's edge, so that its focus ring shows.
const margin: F32 = 8

// Nothing moves if the figure and its number are in view already.
pub fn bring_into_view(figure: Figure) {
  body = Body(figure)
  wanted = body.button().joined(body.number())
  if panned_to(wanted) != zooming.zoom { zooming.show(panned_to(wanted.grown(margin))) }
  if [wanted.low.y, wanted.high.y].any(row => scrolling.is_scrolled_away(place_in_frame(row))) {
    scrolling.scroll_to_stage()
  }
}

// The least pan that brings a part of the picture into the frame.
fn panned_to(part: Bounds) -> Zoom {
  Zoom.new(
    scale: zooming.zoom.scale,
    x: nearest(zooming.zoom.x, part.low.x / camera.width, part.high.x / camera.width),
    y: nearest(zooming.zoom.y, part.low.y / camera.height, part.high.y / camera.height),
  )
}

fn nearest(middle: F64, low: F32, high: F32) -> F64 {
  reach = 0.5 / zooming.zoom.scale
  min(max(middle, F64(high) - reach), F64(low) + reach)
}

// How far down the frame a row of the picture will be, from 0 to 1. The picture itself can't be
// measured, since it's still gliding.
fn place_in_frame(row: F32) -> F64 {
  0.5 + (F64(row) / camera.height - zooming.zoom.y) * zooming.zoom.scale
}
