import shading { Vec2 }
import test_tabs { BrowserTab, css, wait }
import ../looking { on_desk }
import ../playing {
  click_at, first_plan, fresh_journey, late_plan, on_canvas, past, press_each, resume, resume_after,
  resume_late,
}
import ../rules/finding { scene_of }
import ../rules/plan { Plan }
import ../world/profile { ground_at }
import ../world/shadow { Shadow }

with test_tabs

fn picked_numbers(tab: BrowserTab) -> List<Text> { tab.texts(css(".marker[aria-pressed=true]")) }

test "a click on a shadow picks its figure, whether or not the view is zoomed" {
  set_time_limit(120s)
  (tab, scene) = (resume(fresh_journey), scene_of(first_plan))
  tips = scene.casters().map(caster => camera.project(caster.tip(scene.camp.terrain).point))
  for i, tip in reverse tips {
    click_at(tab, tip)
    expect picked_numbers(tab) == ["{i + 1}"]
  }

  tab.click("Zoom in")
  wait(1s)
  bases = scene.casters().map(caster => camera.project(caster.spine(scene.camp.terrain)[6].point))
  central = bases.find_last_where(at => 420 < at.x < 1180 and at.y < 740) else panic("none shows")
  click_at(tab, bases[central])
  expect central > 0 and picked_numbers(tab) == ["{central + 1}"]
}

test "a click on the sky or on bare ground picks nobody, and nor does any click in a review" {
  set_time_limit(120s)
  tab = on_desk(resume(fresh_journey))
  (sky, bare_ground) = (vec2(800, 100), vec2(1450, 900))
  for point in [sky, bare_ground] {
    click_at(tab, point)
    expect picked_numbers(tab) == []
  }

  press_each(tab, "3")
  for point in [sky, bare_ground] {
    click_at(tab, point)
    expect picked_numbers(tab) == ["3"]
  }

  click_at(tab, vec2(450, 740))
  expect tab.is_enabled("Accuse the covered wagon")
  press_each(tab, "a")
  click_at(tab, vec2(740, 800))
  expect picked_numbers(tab) == []
    and tab.texts(css(".finding"))[0].starts_with("Number 2 was honest.")
}

// In this camp the shadow of number 4 passes behind the chimney of number 3.
fn resume_crowded() -> BrowserTab {
  resume_after(List.filled(5, past(:length, 60, none)) + [past(:length, 60, 0)], seed: 310)
}

test "a click on a shadow that passes close by another figure picks the shadow's own" {
  set_time_limit(120s)
  tab = resume_crowded()
  click_at(tab, vec2(1016, 647))
  expect tab.is_enabled("Accuse the covered wagon")
  click_at(tab, vec2(1000, 647))
  expect tab.is_enabled("Accuse the house wagon")

  // The keyboard still picks the figure whose button it's on.
  tab.press("1")
  tab.press_in("3: house wagon", "enter")
  expect tab.is_enabled("Accuse the house wagon")
}

// The figure that's painted at a point, or else the one whose shadow is.
fn owner_of(scene: Scene, point: Vec2) -> Size? {
  spot = try ground_at(scene.camp.terrain, point)
  scene.camp.figures.find_where(figure => Body(figure).surface(point) is not none)
    else try scene.casters().find_where(caster => Shadow(caster).covers(spot.point))
}

test "a click on any part of a figure or a shadow picks its owner" {
  set_time_limit(180s)
  (tab, scene) = (resume_crowded(), scene_of(Plan(310, 6, 1)))
  var clicks = 0
  for x in 440..1500 by 24 {
    for y in 490..940 by 32 {
      point = vec2(F32(x), F32(y))
      owner = owner_of(scene, point) else continue

      // A click is only as exact as a pixel of the screen.
      around = [vec2(-2, -2), vec2(-2, 2), vec2(2, -2), vec2(2, 2)]
      if around.any(offset => owner_of(scene, point + offset) != owner) { continue }
      tab.press(if owner == 0 { "2" } else { "1" })
      click_at(tab, point)
      expect picked_numbers(tab) == ["{owner + 1}"]
      clicks += 1
    }
  }

  expect clicks > 40
}

// Ground under a label isn't counted as visible, which is only right if the number is drawn there.
test "each number stays within the room that's kept for it, on a desk and on a phone" {
  set_time_limit(120s)
  (tab, scene) = (resume_late(10), scene_of(late_plan(10)))
  for (width, height) in [(1280, 800), (390, 800)] {
    tab.resize(width, height)
    wait(1s)
    (canvas, numbers) = (tab.bounding_box(css("canvas")), tab.bounding_boxes(css(".marker span")))
    expect numbers.size == 9
    for i, number in numbers {
      label = Body(scene.camp.figures[i]).label()
      ((left, top), (right, bottom)) = (on_canvas(tab, label.low), on_canvas(tab, label.high))
      (x, y) = (number.x - canvas.x, number.y - canvas.y)
      expect left <= x and x + number.width <= right
      expect top <= y and y + number.height <= bottom
    }
  }
}
