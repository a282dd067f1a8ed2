// Steps that the tests of close-ups share.
import shading { Vec2, vec2 }
import test_tabs { BoundingBox, BrowserTab, css, wait }
import ./world/bounds { Bounds }

pub fn on_desk(tab: BrowserTab) -> BrowserTab {
  tab.resize(1440, 900)
  wait(1s)
  tab
}

// Where something on the screen is, in the picture's units.
pub fn in_picture(tab: BrowserTab, box: BoundingBox) -> Bounds {
  canvas = tab.bounding_box(css("canvas"))
  scale = F32(1600.0 / canvas.width)
  low = vec2(F32(box.x - canvas.x), F32(box.y - canvas.y)) * scale
  Bounds { low, high: low + vec2(F32(box.width), F32(box.height)) * scale }
}

// The part of the picture that's in the frame.
pub fn part_in_frame(tab: BrowserTab) -> Bounds {
  in_picture(tab, tab.bounding_box(css(".zoomable-frame")))
}

pub fn zoom(tab: BrowserTab) -> F64 {
  scale = tab.bounding_box(css("canvas")).width / tab.bounding_box(css(".zoomable-frame")).width
  (scale * 1000.0).round() / 1000.0
}

pub fn middle(part: Bounds) -> Vec2 { part.low.mix(part.high, 0.5) }

// The frame's middle has to be within 15 units of this point of the picture.
pub fn expect_view(tab: BrowserTab, least_zoom: F64, most_zoom: F64, x: F32, y: F32) {
  expect least_zoom <= zoom(tab) <= most_zoom
  expect (middle(part_in_frame(tab)) - vec2(x, y)).length() <= 15
}

pub fn expect_whole_picture(tab: BrowserTab) { expect_view(tab, 1, 1, 800, 500) }

pub fn is_framed(tab: BrowserTab, target: Str) -> Bool {
  (part, frame) = (in_picture(tab, tab.bounding_box(target)), part_in_frame(tab))
  frame.has(part.low) and frame.has(part.high)
}

// Whether a figure's button and its number are both in the frame.
pub fn shows_figure(tab: BrowserTab, number: Int) -> Bool {
  [".marker", ".marker span"].all(selector => is_framed(tab, css(selector, text: "{number}")))
}
