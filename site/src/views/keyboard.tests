// The keyboard in a picture that's zoomed in.
import test_tabs { BoundingBox, BrowserTab, css, wait }
import ../playing { fresh_journey, press_each, resume, resume_late }

with test_tabs

fn zoom_right_in(tab: BrowserTab) {
  while tab.is_enabled("Zoom in") { tab.click("Zoom in") }
  wait(1s)
}

fn zoomed_first_camp() -> BrowserTab {
  tab = resume(fresh_journey)
  tab.resize(1440, 900)
  zoom_right_in(tab)
  tab
}

fn canvas_box(tab: BrowserTab) -> BoundingBox { tab.bounding_box(css("canvas")) }

// Whether a figure and its number are both inside a part of the window.
fn is_within(tab: BrowserTab, number: Int, room: BoundingBox) -> Bool {
  [".marker", ".marker span"].all(selector => {
    box = tab.bounding_boxes(css(selector))[number - 1]
    room.x <= box.x
      and box.x + box.width <= room.x + room.width
      and room.y <= box.y
      and box.y + box.height <= room.y + room.height
  })
}

fn is_in_frame(tab: BrowserTab, number: Int) -> Bool {
  is_within(tab, number, tab.bounding_box(css(".zoomable-frame")))
}

test "a number key brings its figure into the frame, and then moves nothing" {
  set_time_limit(120s)
  tab = zoomed_first_camp()
  before = canvas_box(tab)
  expect not is_in_frame(tab, 1)
  press_each(tab, "1")
  after = canvas_box(tab)
  expect is_in_frame(tab, 1) and after.width == before.width
  expect tab.is_enabled("Accuse the house wagon")
  press_each(tab, "1")
  expect canvas_box(tab) == after
}

test "Tab brings each figure into the frame, and picks none" {
  set_time_limit(120s)
  tab = zoomed_first_camp()
  tab.focus(css(".zoomable-frame"))
  for number in 1..=6 {
    press_each(tab, "tab")
    expect tab.is_focused(css(".marker", text: "{number}")) and is_in_frame(tab, number)
  }

  expect tab.is_disabled("Pick a shadow in the picture")
}

// The key has to leave the figure in the frame at the same zoom, and to move only if it must.
fn expect_to_reach(tab: BrowserTab, key: Str, number: Int) {
  (before, was_in_frame) = (canvas_box(tab), is_in_frame(tab, number))
  press_each(tab, key)
  expect is_in_frame(tab, number) and (canvas_box(tab).width - before.width).abs() < 0.01
  expect (canvas_box(tab) == before) == was_in_frame
}

test "however the keyboard reaches a figure, and from whichever side, it's in the frame" {
  set_time_limit(240s)
  (width, height, zooms) = each((1440, 900, 2), (390, 800, 1))
  tab = resume_late(10)
  tab.resize(width, height)
  for _ in 0..zooms { tab.click("Zoom in") }
  wait(1s)
  for number in [9, 1, 5, 6, 2, 8, 7, 3, 4] { expect_to_reach(tab, "{number}", number) }

  tab.focus(css(".marker", text: "9"))
  wait(1s)
  for number in reverse 1..=8 { expect_to_reach(tab, "shift+tab", number) }

  // Number 1 keeps the focus while the picture goes elsewhere.
  for key in ["enter", "space"] {
    expect_to_reach(tab, "9", 9)
    expect not is_in_frame(tab, 1)
    expect_to_reach(tab, key, 1)
  }

  // It's picked already, and the arrows leave it behind.
  tab.focus(css(".zoomable-frame"))
  for arrow in ["up", "down", "right"] {
    for _ in 0..12 { tab.press(arrow) }
    expect not is_in_frame(tab, 1)
    expect_to_reach(tab, "1", 1)
  }
}

test "a click or a tap on a figure that's half out of the frame moves nothing" {
  set_time_limit(120s)
  tab = zoomed_first_camp()
  (before, frame) = (canvas_box(tab), tab.bounding_box(css(".zoomable-frame")))
  [.., banner, wagon, _, _] = tab.bounding_boxes(css(".marker span")) else panic("there are six")
  expect not is_in_frame(tab, 3) and not is_in_frame(tab, 4)
  tab.point_at(css(".zoomable-frame"), banner.x + 40.0 - frame.x, banner.y + 40.0 - frame.y)
  tab.pointer_down()
  tab.pointer_up()
  wait(1s)
  expect tab.is_enabled("Accuse the banner mast") and canvas_box(tab) == before
  tab.finger_down(css(".zoomable-frame"), wagon.x + 40.0 - frame.x, wagon.y + 40.0 - frame.y)
  tab.finger_up()
  wait(1s)
  expect tab.is_enabled("Accuse the sail wagon") and canvas_box(tab) == before
}

test "in a short window, a figure that the keyboard picks is in the window too" {
  set_time_limit(120s)
  tab = resume(fresh_journey)
  tab.resize(568, 360)
  zoom_right_in(tab)
  window = BoundingBox { x: 0, y: -1, width: 568, height: 362 }
  for number in [1, 4] {
    tab.hover(css(".fault-outline dl"))
    expect not is_within(tab, number, window)
    press_each(tab, "{number}")
    expect is_in_frame(tab, number) and is_within(tab, number, window)
  }
}
