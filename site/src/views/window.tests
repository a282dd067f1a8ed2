// How the picture and its buttons fit a short window.
import test_tabs { BrowserTab, css, wait }
import ../looking { expect_view, expect_whole_picture, part_in_frame, shows_figure, zoom }
import ../playing { first_scene, fresh_journey, press_each, resume, resume_in, touch_screen }
import ../rules/construction { Construction }

with test_tabs

fn expect_all_in_window(tab: BrowserTab, width: Int, height: Int) {
  for target in [css(".zoomable-frame"), css(".zoomable-buttons"), css(".closer")] {
    box = tab.bounding_box(target)
    expect box.y >= 0 and box.y + box.height <= F64(height)
    expect box.x >= 0 and box.x + box.width <= F64(width)
  }

  expect not tab.overflows_horizontally(css("html"))
}

fn expect_the_masts_close_up(tab: BrowserTab) {
  scene = first_scene()
  expect_view(tab, 1.7, 2.1, 572, 706)
  expect shows_figure(tab, 3)
    and part_in_frame(tab).has(Construction(scene.camp, scene.casters()[2]).tip)
}

fn swipe_up_beside_the_picture(tab: BrowserTab) {
  top = -tab.bounding_box(css("body")).y
  tab.finger_down(css("body"), 50, top + 240.0)
  tab.finger_move(css("body"), 50, top + 10.0)
  tab.finger_up()
  wait(1s)
}

// Turns the wheel until the picture's top is at this row of the window.
fn scroll_picture_to(tab: BrowserTab, row: F64) {
  tab.scroll_by(css("html"), 0, tab.bounding_box(css(".zoomable-frame")).y - row)
  wait(1s)
  expect (tab.bounding_box(css(".zoomable-frame")).y - row).abs() <= 1
}

test "on a short touch screen, a close-up and a verdict are in the window with their buttons" {
  set_time_limit(180s)
  (width, height) = each((640, 280), (568, 260), (915, 300), (1280, 260))
  tab = resume_in(touch_screen(width, height), fresh_journey)
  tab.tap("3: banner mast")
  tab.tap("Look closer")
  wait(1s)
  expect_the_masts_close_up(tab)
  expect_all_in_window(tab, width, height)

  // In a wider window, the panel is beside the picture.
  if width <= 640 { swipe_up_beside_the_picture(tab) }
  button = tab.bounding_box("Accuse the banner mast")
  expect button.y >= 0 and button.y + button.height <= F64(height)
  tab.tap("Accuse the banner mast")
  wait(1s)
  expect_whole_picture(tab)
  expect_all_in_window(tab, width, height)
}

test "in a short window, the keys leave the picture and its buttons in view" {
  set_time_limit(120s)
  tab = resume(fresh_journey)
  tab.resize(640, 300)
  press_each(tab, "3 z")
  expect_the_masts_close_up(tab)
  expect_all_in_window(tab, 640, 300)
  press_each(tab, "a")
  expect_whole_picture(tab)
  expect_all_in_window(tab, 640, 300)
}

test "Z brings back a close-up of which only a sliver shows, and then zooms out" {
  set_time_limit(120s)
  tab = resume(fresh_journey)
  tab.resize(390, 500)
  press_each(tab, "3 z")
  scroll_picture_to(tab, 5.0 - tab.bounding_box(css(".zoomable-frame")).height)
  press_each(tab, "z")
  expect_the_masts_close_up(tab)
  expect_all_in_window(tab, 390, 500)
  press_each(tab, "z")
  expect_whole_picture(tab)
  expect tab.is_enabled("Accuse the banner mast")
}

// These lie on both sides of each width and shape at which the layout changes.
const widths = [320, 390, 568, 640, 641, 740, 915, 1440]
const heights = [240, 281, 340, 395, 500]

fn scroll_to_the_end(tab: BrowserTab, direction: F64) {
  tab.scroll_by(css("html"), 0, direction * 2000.0)
  wait(0.3s)
}

test "in any window, from either end of the page, a close-up brings its buttons into view" {
  set_time_limit(240s)
  tab = resume(fresh_journey)
  for width in widths {
    for height in heights {
      tab.resize(width, height)
      for (key, direction) in [("3", -1.0), ("5", 1.0)] {
        tab.press(key)
        scroll_to_the_end(tab, direction)
        press_each(tab, "z")
        expect zoom(tab) > 1
        expect_all_in_window(tab, width, height)
      }

      // The picture is narrower than its column only if it needs all of the window's height.
      (frame, panel) = (tab.bounding_box(css(".zoomable-frame")), tab.bounding_box(css("aside")))
      (left, button) = (tab.bounding_box(css("main")).x, tab.bounding_box("Look closer"))
      column = if panel.x == left { panel.width } else { panel.x - left - 24.0 }
      expect frame.width == column or button.y + button.height - frame.y > F64(height) - 1.1
    }
  }
}

test "from either end of the page, a verdict and a new camp bring the buttons into view" {
  set_time_limit(240s)
  (width, height, direction) = each((320, 240, -1.0), (640, 240, 1.0), (1280, 400, -1.0))
  tab = resume(fresh_journey)
  tab.resize(width, height)
  press_each(tab, "3")
  for key in ["a", "n"] {
    scroll_to_the_end(tab, direction)
    press_each(tab, key)
    expect_all_in_window(tab, width, height)
  }

  expect tab.is_visible("The White Pan")
}

test "Z zooms out just when all of the close-up's frame is in the window" {
  set_time_limit(120s)
  tab = resume(fresh_journey)
  tab.resize(390, 300)
  press_each(tab, "3")
  spare = 300.0 - tab.bounding_box(css(".zoomable-frame")).height
  for row in [-300.0, -100.0, -2.0, 1.0, spare - 1.0, spare + 2.0, spare + 40.0] {
    if zoom(tab) == 1 { press_each(tab, "z") }
    scroll_picture_to(tab, row)
    press_each(tab, "z")
    if 0 <= row <= spare { expect_whole_picture(tab) } else { expect_the_masts_close_up(tab) }
    expect_all_in_window(tab, 390, 300)
  }
}
