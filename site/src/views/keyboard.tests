// The keyboard in a picture that's zoomed in.
import test_tabs { BoundingBox, BrowserTab, css, wait }
import ../playing { fresh_journey, resume }

with test_tabs

fn zoom_right_in(tab: BrowserTab) {
  while tab.is_enabled("Zoom in") { tab.click("Zoom in") }
  wait(1s)
}

fn zoomed_first_camp() -> BrowserTab {
  tab = resume(fresh_journey)
  tab.resize(1440, 900)
  zoom_right_in(tab)
  tab
}

fn picture(tab: BrowserTab) -> BoundingBox { tab.bounding_box(css("canvas")) }

// Whether a figure and its number are both inside a part of the window.
fn is_within(tab: BrowserTab, number: Int, room: BoundingBox) -> Bool {
  [".marker", ".marker span"].all(selector => {
    box = tab.bounding_boxes(css(selector))[number - 1]
    room.x <= box.x
      and box.x + box.width <= room.x + room.width
      and room.y <= box.y
      and box.y + box.height <= room.y + room.height
  })
}

fn is_in_frame(tab: BrowserTab, number: Int) -> Bool {
  is_within(tab, number, tab.bounding_box(css(".zoomable-frame")))
}

fn press(tab: BrowserTab, key: Str) {
  tab.press(key)
  wait(1s)
}

test "a number key brings its figure into the frame, and then moves nothing" {
  set_time_limit(120s)
  tab = zoomed_first_camp()
  before = picture(tab)
  expect not is_in_frame(tab, 1)
  press(tab, "1")
  after = picture(tab)
  expect is_in_frame(tab, 1) and after.width == before.width
  expect tab.is_enabled("Accuse the house wagon")
  press(tab, "1")
  expect picture(tab) == after
}

test "Tab brings each figure into the frame, and picks none" {
  set_time_limit(120s)
  tab = zoomed_first_camp()
  tab.focus(css(".zoomable-frame"))
  for number in 1..=6 {
    press(tab, "tab")
    expect tab.is_focused(css(".marker", text: "{number}")) and is_in_frame(tab, number)
  }

  expect tab.is_disabled("Pick a shadow in the picture")
}
