import test_tabs { css, wait }
import ../playing { click_at, first_scene, fresh_journey, resume }

with test_tabs

test "a click on the tip of a shadow picks its figure, whether or not the view is zoomed" {
  set_time_limit(120s)
  (tab, scene) = (resume(fresh_journey), first_scene())
  tips = scene.casters().map(caster => camera.project(caster.tip(scene.camp.terrain).point))
  for i, tip in reverse tips {
    click_at(tab, tip)
    expect tab.texts(css(".marker[aria-pressed=true]")) == ["{i + 1}"]
  }

  tab.click("Zoom in")
  wait(1s)
  central =
    tips.find_last_where(tip => 420 < tip.x < 1180 and tip.y < 740) else panic("none is in view")
  click_at(tab, tips[central])
  expect central > 0 and tab.texts(css(".marker[aria-pressed=true]")) == ["{central + 1}"]
}
