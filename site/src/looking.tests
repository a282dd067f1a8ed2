// Steps that are shared by the tests of what's in the frame and in the window.
import shading { Vec2, vec2 }
import test_tabs { BoundingBox, BrowserTab, css, wait }
import ./world/bounds { Bounds }

pub fn on_desk(tab: BrowserTab) -> BrowserTab {
  tab.resize(1440, 900)
  wait(1s)
  tab
}

pub fn zoom_right_in(tab: BrowserTab) {
  while tab.is_enabled("Zoom in") { tab.click("Zoom in") }
  wait(1s)
}

// The frame that the picture is zoomed in.
pub fn frame_of(tab: BrowserTab) -> BoundingBox { tab.bounding_box(css(".zoomable-frame")) }

pub fn window_of(width: Int, height: Int) -> BoundingBox {
  BoundingBox { x: 0, y: 0, width: F64(width), height: F64(height) }
}

// A figure's button and its number.
pub fn parts_of_figure(number: Int) -> List<Text> {
  [".marker", ".marker span"].map(selector => css(selector, text: "{number}"))
}

// Whether all of these are wholly inside the frame or the window. Not even a fraction of a pixel
// may be out.
pub fn are_inside(tab: BrowserTab, targets: [Text], room: BoundingBox) -> Bool {
  targets.all(target => {
    box = tab.bounding_box(target)
    room.x <= box.x
      and box.x + box.width <= room.x + room.width
      and room.y <= box.y
      and box.y + box.height <= room.y + room.height
  })
}

// The part of the picture that's in the frame, in the picture's units.
pub fn part_in_frame(tab: BrowserTab) -> Bounds {
  (canvas, frame) = (tab.bounding_box(css("canvas")), frame_of(tab))
  scale = F32(1600.0 / canvas.width)
  low = vec2(F32(frame.x - canvas.x), F32(frame.y - canvas.y)) * scale
  Bounds { low, high: low + vec2(F32(frame.width), F32(frame.height)) * scale }
}

pub fn zoom(tab: BrowserTab) -> F64 {
  scale = tab.bounding_box(css("canvas")).width / frame_of(tab).width
  (scale * 1000.0).round() / 1000.0
}

pub fn middle(part: Bounds) -> Vec2 { part.low.mix(part.high, 0.5) }

// The frame's middle has to be within 15 units of this point of the picture.
pub fn expect_view(tab: BrowserTab, least_zoom: F64, most_zoom: F64, x: F32, y: F32) {
  expect least_zoom <= zoom(tab) <= most_zoom
  expect (middle(part_in_frame(tab)) - vec2(x, y)).length() <= 15
}

pub fn expect_whole_picture(tab: BrowserTab) { expect_view(tab, 1, 1, 800, 500) }
