// How the picture and its buttons fit the window, and are scrolled into it.
import test_tabs { BrowserTab, css, wait }
import ../looking {
  are_inside, expect_view, expect_whole_picture, frame_of, part_in_frame, parts_of_figure,
  window_of, zoom, zoom_right_in,
}
import ../playing {
  accuse, first_plan, fresh_journey, press_each, reload, resume, resume_in, touch_screen, travel_on,
}
import ../rules/construction { Construction }
import ../rules/finding { scene_of }

with test_tabs

// The stage is the picture's frame and the buttons below it.
fn expect_stage_in_window(tab: BrowserTab, width: Int, height: Int) {
  stage = [css(".zoomable-frame"), css(".zoomable-buttons"), css(".closer")]
  expect are_inside(tab, stage, window_of(width, height))
  expect not tab.overflows_horizontally(css("html"))
}

fn expect_the_masts_close_up(tab: BrowserTab) {
  scene = scene_of(first_plan)
  expect_view(tab, 1.7, 2.1, 572, 706)
  expect are_inside(tab, parts_of_figure(3), frame_of(tab))
    and part_in_frame(tab).has(Construction(scene.camp, scene.casters()[2]).tip)
}

fn swipe_up_beside_the_picture(tab: BrowserTab) {
  top = -tab.bounding_box(css("body")).y
  tab.finger_down(css("body"), 50, top + 240.0)
  tab.finger_move(css("body"), 50, top + 10.0)
  tab.finger_up()
  wait(1s)
}

// Turns the wheel until the picture's top is at this row of the window.
fn scroll_picture_to(tab: BrowserTab, row: F64) {
  tab.scroll_by(css("html"), 0, frame_of(tab).y - row)
  wait(1s)
  expect (frame_of(tab).y - row).abs() <= 1
}

test "on a short touch screen, a close-up and a verdict are in the window with their buttons" {
  set_time_limit(180s)
  (width, height) = each((640, 280), (568, 260), (915, 300), (1280, 260))
  tab = resume_in(touch_screen(width, height), fresh_journey)
  tab.tap("3: banner mast")
  tab.tap("Look closer")
  wait(1s)
  expect_the_masts_close_up(tab)
  expect_stage_in_window(tab, width, height)

  // In a wider window, the panel is beside the picture.
  if width <= 640 { swipe_up_beside_the_picture(tab) }
  expect are_inside(tab, ["Accuse the banner mast"], window_of(width, height))
  tab.tap("Accuse the banner mast")
  wait(1s)
  expect_whole_picture(tab)
  expect_stage_in_window(tab, width, height)
}

test "in a short window, the keys leave the picture and its buttons in view" {
  set_time_limit(120s)
  tab = resume(fresh_journey)
  tab.resize(640, 300)
  press_each(tab, "3 z")
  expect_the_masts_close_up(tab)
  expect_stage_in_window(tab, 640, 300)
  press_each(tab, "a")
  expect_whole_picture(tab)
  expect_stage_in_window(tab, 640, 300)
}

test "Z brings back a close-up of which only a sliver shows, and then zooms out" {
  set_time_limit(120s)
  tab = resume(fresh_journey)
  tab.resize(390, 500)
  press_each(tab, "3 z")
  scroll_picture_to(tab, 5.0 - frame_of(tab).height)
  press_each(tab, "z")
  expect_the_masts_close_up(tab)
  expect_stage_in_window(tab, 390, 500)
  press_each(tab, "z")
  expect_whole_picture(tab)
  expect tab.is_enabled("Accuse the banner mast")
}

// These lie on both sides of each width and shape at which the layout changes.
const widths = [320, 390, 568, 640, 641, 740, 915, 1440]
const heights = [240, 281, 340, 395, 500]

fn scroll_to_the_end(tab: BrowserTab, direction: F64) {
  tab.scroll_by(css("html"), 0, direction * 2000.0)
  wait(0.3s)
}

test "in any window, from either end of the page, a close-up brings its buttons into view" {
  set_time_limit(240s)
  tab = resume(fresh_journey)
  for width in widths {
    for height in heights {
      tab.resize(width, height)
      for (key, direction) in [("3", -1.0), ("5", 1.0)] {
        tab.press(key)
        scroll_to_the_end(tab, direction)
        press_each(tab, "z")
        expect zoom(tab) > 1
        expect_stage_in_window(tab, width, height)
      }

      // The picture is narrower than its column only if it needs all of the window's height.
      (frame, panel) = (frame_of(tab), tab.bounding_box(css("aside")))
      (left, button) = (tab.bounding_box(css("main")).x, tab.bounding_box("Look closer"))
      column = if panel.x == left { panel.width } else { panel.x - left - 24.0 }
      expect frame.width == column or button.y + button.height - frame.y > F64(height) - 1.1
    }
  }
}

test "from either end of the page, a verdict and a new camp bring the buttons into view" {
  set_time_limit(240s)
  (width, height, direction) = each((320, 240, -1.0), (640, 240, 1.0), (1280, 400, -1.0))
  tab = resume(fresh_journey)
  tab.resize(width, height)
  press_each(tab, "3")
  for key in ["a", "n"] {
    scroll_to_the_end(tab, direction)
    press_each(tab, key)
    expect_stage_in_window(tab, width, height)
  }

  expect tab.is_visible("The White Pan")
}

test "Z zooms out just when all of the close-up's frame is in the window" {
  set_time_limit(120s)
  tab = resume(fresh_journey)
  tab.resize(390, 300)
  press_each(tab, "3")
  spare = 300.0 - frame_of(tab).height
  for row in [-300.0, -100.0, -2.0, 1.0, spare - 1.0, spare + 2.0, spare + 40.0] {
    if zoom(tab) == 1 { press_each(tab, "z") }
    scroll_picture_to(tab, row)
    press_each(tab, "z")
    if 0 <= row <= spare { expect_whole_picture(tab) } else { expect_the_masts_close_up(tab) }
    expect_stage_in_window(tab, 390, 300)
  }
}

test "on a phone that's held sideways, a verdict leaves the lines in view" {
  set_time_limit(120s)
  tab = resume(fresh_journey)
  tab.resize(667, 375)
  accuse(tab, 1)
  expect_whole_picture(tab)
  expect_stage_in_window(tab, 667, 375)
  expect tab.is_focused("Travel on")
}

test "whatever the window, the whole picture is in view after each move that changes it" {
  set_time_limit(180s)
  (width, height) = each((320, 480), (568, 360), (740, 340), (1280, 420))
  tab = resume(fresh_journey)
  tab.resize(width, height)
  tab.click("I can't find it")
  wait(1s)
  expect_whole_picture(tab)
  expect_stage_in_window(tab, width, height)
  reload(tab)
  expect_whole_picture(tab)
  expect_stage_in_window(tab, width, height)
  expect tab.is_visible("Travel on")
  travel_on(tab)
  expect_whole_picture(tab)
  expect_stage_in_window(tab, width, height)
  expect tab.is_visible("The White Pan")
}

test "a close-up brings back a picture that was scrolled out of the window" {
  set_time_limit(120s)
  tab = resume(fresh_journey)
  tab.resize(390, 360)
  press_each(tab, "5")

  // The second time, the close-up is there already, but it isn't showing.
  for _ in 0..2 {
    tab.hover(css(".fault-outline dl"))
    expect tab.bounding_box(css(".closer")).y < 0
    press_each(tab, "z")
    expect_stage_in_window(tab, 390, 360)
    expect_view(tab, 2.1, 2.7, 1005, 638)
  }

  press_each(tab, "z")
  expect_whole_picture(tab)
}

test "in a short window, a figure that the keyboard picks is in the window too" {
  set_time_limit(120s)
  tab = resume(fresh_journey)
  tab.resize(568, 360)
  zoom_right_in(tab)
  window = window_of(568, 360)
  for number in [1, 4] {
    tab.hover(css(".fault-outline dl"))
    expect not are_inside(tab, parts_of_figure(number), window)
    press_each(tab, "{number}")
    expect are_inside(tab, parts_of_figure(number), frame_of(tab))
    expect are_inside(tab, parts_of_figure(number), window)
  }
}
