import test_tabs { BrowserTab, css, wait }
import ../playing {
  click_at, first_scene, fresh_journey, late_scene, on_canvas, past, resume, resume_after,
  resume_late,
}

with test_tabs

test "a click on a shadow picks its figure, whether or not the view is zoomed" {
  set_time_limit(120s)
  (tab, scene) = (resume(fresh_journey), first_scene())
  tips = scene.casters().map(caster => camera.project(caster.tip(scene.camp.terrain).point))
  for i, tip in reverse tips {
    click_at(tab, tip)
    expect tab.texts(css(".marker[aria-pressed=true]")) == ["{i + 1}"]
  }

  tab.click("Zoom in")
  wait(1s)
  bases = scene.casters().map(caster => camera.project(caster.spine(scene.camp.terrain)[6].point))
  central = bases.find_last_where(at => 420 < at.x < 1180 and at.y < 740) else panic("none shows")
  click_at(tab, bases[central])
  expect central > 0 and tab.texts(css(".marker[aria-pressed=true]")) == ["{central + 1}"]
}

// In this camp the shadow of number 4 passes behind the chimney of number 3.
fn resume_crowded() -> BrowserTab {
  resume_after(List.filled(5, past(:length, 60, none)) + [past(:length, 60, 0)], seed: 310)
}

test "a click on a shadow that passes close by another figure picks the shadow's own" {
  set_time_limit(120s)
  tab = resume_crowded()
  click_at(tab, vec2(1016, 647))
  expect tab.is_enabled("Accuse the covered wagon")
  click_at(tab, vec2(1000, 647))
  expect tab.is_enabled("Accuse the house wagon")
}

// Ground under a label isn't counted as visible, which is only right if the number is drawn there.
test "each number stays within the room that's kept for it, on a desk and on a phone" {
  set_time_limit(120s)
  (tab, scene) = (resume_late(10), late_scene(10))
  for (width, height) in [(1280, 800), (390, 800)] {
    tab.resize(width, height)
    wait(1s)
    (canvas, numbers) = (tab.bounding_box(css("canvas")), tab.bounding_boxes(css(".marker span")))
    expect numbers.size == 9
    for i, number in numbers {
      label = Body(scene.camp.figures[i]).label()
      ((left, top), (right, bottom)) = (on_canvas(tab, label.low), on_canvas(tab, label.high))
      (x, y) = (number.x - canvas.x, number.y - canvas.y)
      expect left <= x and x + number.width <= right
      expect top <= y and y + number.height <= bottom
    }
  }
}
