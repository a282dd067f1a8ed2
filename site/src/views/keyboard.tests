// The keyboard in a picture that's zoomed in.
import test_tabs { BoundingBox, BrowserTab, css, wait }
import ../looking { are_inside, frame_of, on_desk, parts_of_figure, zoom_right_in }
import ../playing { fresh_journey, press_each, resume, resume_late }

with test_tabs

fn zoomed_first_camp() -> BrowserTab {
  tab = on_desk(resume(fresh_journey))
  zoom_right_in(tab)
  tab
}

fn canvas_box(tab: BrowserTab) -> BoundingBox { tab.bounding_box(css("canvas")) }

test "a number key brings its figure into the frame, and then moves nothing" {
  set_time_limit(120s)
  tab = zoomed_first_camp()
  before = canvas_box(tab)
  expect not are_inside(tab, parts_of_figure(1), frame_of(tab))
  press_each(tab, "1")
  after = canvas_box(tab)
  expect are_inside(tab, parts_of_figure(1), frame_of(tab))
  expect after.width == before.width
  expect tab.is_enabled("Accuse the house wagon")
  press_each(tab, "1")
  expect canvas_box(tab) == after
}

test "Tab brings each figure into the frame, and picks none" {
  set_time_limit(120s)
  tab = zoomed_first_camp()
  tab.focus(css(".zoomable-frame"))
  for number in 1..=6 {
    press_each(tab, "tab")
    expect tab.is_focused(css(".marker", text: "{number}"))
    expect are_inside(tab, parts_of_figure(number), frame_of(tab))
  }

  expect tab.is_disabled("Pick a shadow in the picture")
}

// The key has to leave the figure in the frame at the same zoom, and to move only if it must.
fn expect_to_reach(tab: BrowserTab, key: Str, number: Int) {
  (before, was_in_frame) =
    (canvas_box(tab), are_inside(tab, parts_of_figure(number), frame_of(tab)))
  press_each(tab, key)
  expect are_inside(tab, parts_of_figure(number), frame_of(tab))
  expect (canvas_box(tab).width - before.width).abs() < 0.01
  expect (canvas_box(tab) == before) == was_in_frame
}

test "however the keyboard reaches a figure, and from whichever side, it's in the frame" {
  set_time_limit(240s)
  (width, height, zooms) = each((1440, 900, 2), (390, 800, 1))
  tab = resume_late(10)
  tab.resize(width, height)
  for _ in 0..zooms { tab.click("Zoom in") }
  wait(1s)
  for number in [9, 1, 5, 6, 2, 8, 7, 3, 4] { expect_to_reach(tab, "{number}", number) }

  tab.focus(css(".marker", text: "9"))
  wait(1s)
  for number in reverse 1..=8 { expect_to_reach(tab, "shift+tab", number) }

  // Number 1 keeps the focus while the picture goes elsewhere.
  for key in ["enter", "space"] {
    expect_to_reach(tab, "9", 9)
    expect not are_inside(tab, parts_of_figure(1), frame_of(tab))
    expect_to_reach(tab, key, 1)
  }

  // It's picked already, and the arrows leave it behind.
  tab.focus(css(".zoomable-frame"))
  for arrow in ["up", "down", "right"] {
    for _ in 0..12 { tab.press(arrow) }
    expect not are_inside(tab, parts_of_figure(1), frame_of(tab))
    expect_to_reach(tab, "1", 1)
  }
}

test "a click or a tap on a figure that's half out of the frame moves nothing" {
  set_time_limit(120s)
  tab = zoomed_first_camp()
  (before, frame) = (canvas_box(tab), frame_of(tab))
  [.., banner, wagon, _, _] = tab.bounding_boxes(css(".marker span")) else panic("there are six")
  expect not are_inside(tab, parts_of_figure(3), frame_of(tab))
  expect not are_inside(tab, parts_of_figure(4), frame_of(tab))
  tab.point_at(css(".zoomable-frame"), banner.x + 40.0 - frame.x, banner.y + 40.0 - frame.y)
  tab.pointer_down()
  tab.pointer_up()
  wait(1s)
  expect tab.is_enabled("Accuse the banner mast") and canvas_box(tab) == before
  tab.finger_down(css(".zoomable-frame"), wagon.x + 40.0 - frame.x, wagon.y + 40.0 - frame.y)
  tab.finger_up()
  wait(1s)
  expect tab.is_enabled("Accuse the sail wagon") and canvas_box(tab) == before
}
