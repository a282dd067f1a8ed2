// What "Look closer" shows in a hunt and in a review, where its button is, and its line in the
// help.
import shading { vec2 }
import test_tabs { css, wait }
import ../looking {
  are_inside, expect_view, expect_whole_picture, frame_of, on_desk, part_in_frame, parts_of_figure,
  zoom, zoom_right_in,
}
import ../playing {
  first_plan, fresh_journey, press_each, resume, resume_after, resume_in, resume_late, touch_screen,
}
import ../rules/construction { Construction }
import ../rules/finding { scene_of }
import ../watching { choose, give_verdict, open_book, watch_in }
import ../rules/course { Course }

with test_tabs

test "Z shows the picked figure's close-up, and then the whole picture" {
  set_time_limit(120s)
  (tab, scene) = (on_desk(resume(fresh_journey)), scene_of(first_plan))
  expect tab.is_disabled("Look closer")
  press_each(tab, "z")
  expect_whole_picture(tab)
  press_each(tab, "2 z")
  expect_view(tab, 2.2, 2.8, 448, 643)
  expect are_inside(tab, parts_of_figure(2), frame_of(tab))
    and part_in_frame(tab).has(Construction(scene.camp, scene.casters()[1]).tip)
  press_each(tab, "z")
  expect_whole_picture(tab)
  expect tab.is_enabled("Accuse the covered wagon")
  expect tab.is_enabled("Test it with a sunline (5 left)")
}

test "a close-up is the same from any view, a held Z acts once, and a pick keeps the zoom" {
  set_time_limit(120s)
  tab = on_desk(resume(fresh_journey))
  zoom_right_in(tab)
  for _ in 0..3 {
    tab.point_at(css(".zoomable-frame"), 1000, 50)
    tab.pointer_down()
    tab.point_at(css(".zoomable-frame"), 100, 600)
    wait(1s)
    tab.pointer_up()
  }

  expect_view(tab, 4, 4, 1400, 125)
  press_each(tab, "3")
  tab.key_down("z")
  for _ in 0..4 {
    wait(1s)
    expect_view(tab, 1.7, 2.1, 572, 706)
    tab.key_repeat("z")
  }

  tab.key_up("z")
  before = zoom(tab)
  press_each(tab, "4")
  expect zoom(tab) == before
  press_each(tab, "z")
  expect_view(tab, 2.2, 2.8, 798, 697)
  expect are_inside(tab, parts_of_figure(4), frame_of(tab))
}

test "a small figure's close-up stops at 4 times, and a verdict shows the whole picture" {
  set_time_limit(120s)
  tab = on_desk(resume(fresh_journey))
  press_each(tab, "1 a n 2 z")
  expect tab.is_enabled("Accuse the dune ox")
  expect_view(tab, 4, 4, 541, 549)
  tab.click("Zoom out")
  press_each(tab, "z")
  expect_view(tab, 4, 4, 541, 549)
  press_each(tab, "a")
  expect tab.is_visible("Travel on")
  expect_whole_picture(tab)
}

test "a close-up stops at the picture's edge, and in a review it holds all of the fill" {
  set_time_limit(120s)
  tab = on_desk(resume_late(10))
  press_each(tab, "1 z")
  expect_view(tab, 4, 4, 200, 534)
  expect part_in_frame(tab).low.x.abs() < 0.1
  press_each(tab, "2 a z")
  tab.click("The lie")
  expect 2.7 <= zoom(tab) <= 3.4
  expect are_inside(tab, [css(".fill")], frame_of(tab))
}

test "a review's close-up is the liar's, and holds still for both of its shadows" {
  set_time_limit(120s)
  tab = on_desk(resume_after([], seed: 424242))
  press_each(tab, "1 a z")
  expect_view(tab, 2.3, 2.8, 950, 655)
  frame = part_in_frame(tab)
  expect are_inside(tab, parts_of_figure(4), frame_of(tab))
  expect frame.has(vec2(1188, 826))
  expect are_inside(tab, [css(".outline")], frame_of(tab))
  for _ in 0..2 {
    press_each(tab, "t")
    expect part_in_frame(tab) == frame
  }
}

test "on a phone, two taps make a figure large enough to judge" {
  set_time_limit(120s)
  tab = resume_in(touch_screen(390, 800), fresh_journey)
  tab.tap("5: strider")
  tab.tap("Look closer")
  wait(1s)
  expect_view(tab, 2.1, 2.7, 1005, 638)
  expect tab.bounding_box(css(".marker span", text: "5")).width >= 15
  expect not tab.overflows_horizontally(css("html"))
}

test "a watch has close-ups too, but not behind its book or in the next camp" {
  set_time_limit(180s)
  tab = on_desk(resume(fresh_journey))
  choose(tab, :outline)
  give_verdict(tab, 'G')
  press_each(tab, "z")
  tab.click("The lie")
  liar = watch_in(tab).verdict()?.liar else panic("there's no verdict")
  expect zoom(tab) > 1
  expect are_inside(tab, parts_of_figure(liar + 1), frame_of(tab))
  expect are_inside(tab, [css(".fill")], frame_of(tab))
  expect tab.is_visible("Escapes: 1 of 3")

  frame = part_in_frame(tab)
  open_book(tab)
  press_each(tab, "z")
  expect part_in_frame(tab) == frame
  press_each(tab, "escape n")
  expect tab.is_visible("I can't find it") and tab.is_disabled("Look closer")
  expect_whole_picture(tab)
}

test "the button is in line with the zoom buttons, between the picture and the panel" {
  set_time_limit(120s)
  tab = resume(fresh_journey)
  for (width, height) in [(1440, 900), (667, 375), (390, 800), (320, 480)] {
    tab.resize(width, height)
    wait(1s)
    (button, frame) = (tab.bounding_box("Look closer"), frame_of(tab))
    others = tab.bounding_box(css(".zoomable-buttons"))
    expect button.y == others.y and button.height == others.height
    expect 0 < button.x - (others.x + others.width) < 12
    expect not button.overlaps(frame) and not button.overlaps(tab.bounding_box(css("aside")))
    expect others.x > 0 and button.x + button.width < F64(width)
    expect not tab.overflows_horizontally(css("html"))
      and not tab.overflows_horizontally("Look closer")
  }
}

test "the help gives Z, which does nothing behind it" {
  set_time_limit(120s)
  tab = on_desk(resume(fresh_journey))
  press_each(tab, "2")
  tab.click("How to play")
  expect tab.texts(css(".keys > span"))[1] == "Z look closer"
  press_each(tab, "z")
  expect_whole_picture(tab)
}
