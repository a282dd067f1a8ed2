// How a close-up gets on with the rest of the page.
import test_tabs { BrowserTab, css, wait }
import ../looking { expect_view, expect_whole_picture, middle, on_desk, part_in_frame, zoom }
import ../playing { click_at, first_plan, fresh_journey, press_each, resume, resume_after }
import ../rules/construction { Construction }
import ../rules/finding { scene_of }

with test_tabs

// Number 4 lies. Its false shadow reaches 1188 across, and its true one reaches 826 down.
test "in a hunt, the liar's close-up leaves no room for its true shadow" {
  set_time_limit(120s)
  tab = on_desk(resume_after([], seed: 424242))
  press_each(tab, "4 z")
  expect_view(tab, 2.7, 3.2, 950, 630)
  expect part_in_frame(tab).high.x > 1188 and part_in_frame(tab).high.y < 826
  press_each(tab, "a z")
  expect_view(tab, 2.3, 2.8, 950, 655)
}

// All that the page says and has saved, and what it has picked and drawn.
fn state_of_play(tab: BrowserTab) -> List<Text> {
  saved = ["journey", "watches"].filter_map(key => tab.stored(:tab, key))
  saved + tab.texts(css("aside, [aria-pressed=true]")) + ["{tab.count(css(".sunline, .proof"))}"]
}

test "looking closer changes no pick, verdict, sunline or record" {
  set_time_limit(120s)
  tab = resume(fresh_journey)
  for moves in ["2 s 3", "a t"] {
    press_each(tab, moves)
    before = state_of_play(tab)
    press_each(tab, "z")
    expect zoom(tab) > 1 and state_of_play(tab) == before
    tab.click("Look closer")
    wait(1s)
    expect zoom(tab) == 1 and state_of_play(tab) == before
  }
}

test "a close-up can be dragged, zoomed and picked from, and Z returns to it" {
  set_time_limit(120s)
  (tab, scene) = (on_desk(resume(fresh_journey)), scene_of(first_plan))
  press_each(tab, "2 z")
  close_up = part_in_frame(tab)
  tab.point_at(css(".zoomable-frame"), 300, 100)
  tab.pointer_down()
  tab.point_at(css(".zoomable-frame"), 250, 100)
  wait(1s)
  tab.pointer_up()
  wait(1s)
  expect middle(part_in_frame(tab)).x > middle(close_up).x + 10
  press_each(tab, "z")
  expect part_in_frame(tab) == close_up
  tab.click("Zoom in")
  wait(1s)
  expect zoom(tab) == 4
  press_each(tab, "z")
  expect part_in_frame(tab) == close_up

  click_at(tab, Construction(scene.camp, scene.casters()[0]).tip)
  expect tab.is_enabled("Accuse the house wagon") and part_in_frame(tab) == close_up

  // A step aside and back leaves the close-up showing.
  press_each(tab, "2")
  tab.focus(css(".zoomable-frame"))
  press_each(tab, "right left z")
  expect_whole_picture(tab)
}

test "the keys go on working when a new camp disables the button that had the focus" {
  set_time_limit(120s)
  tab = resume(fresh_journey)
  press_each(tab, "1 a")
  tab.press_in("Look closer", "enter")
  wait(1s)
  expect zoom(tab) > 1
  press_each(tab, "n")
  expect tab.is_disabled("Look closer")
  press_each(tab, "2 z")
  expect_view(tab, 4, 4, 541, 549)
}
